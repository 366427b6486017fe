// Works out one minute of one call from its saved reports.
import ./causes { Cause }
import ./episodes { Episode, Names }
import ./flows { Flow, Outputs }
import ./reports { Report, Span }
import ./seconds { Whereabouts }
import ./state { State }
import ./streams

pub data Degraded { participant: Text, cause: Cause, seconds: Int }
pub data Analysis { episodes: List<Episode>, degraded: List<Degraded> }

// Only the reports that overlap this span can change what's found in `span`, and the other way
// round. It takes a loss's own interval, those that clear or accuse its links, the seconds in which
// a surplus can make up for those, and the interval at the end of such a run.
pub fn reach(state: State, call: Str, span: Span) -> Span {
  span.widened(3 * longest_interval(state, call) + streams.surplus_reach)
}

pub fn longest_interval(state: State, call: Str) -> Size {
  state.calls.get(call)?.longest_interval else 0
}

pub fn analyze(state: State, call: Str, period: Span) -> Analysis {
  participants = state.participants.all().under(call).keys().map(((_, name)) => copy name)

  // A loss that overlaps the period lies within this.
  window = period.widened(longest_interval(state, call))
  flows = read_flows(state, call, participants, window, reach(state, call, period))
  (whereabouts, relays) = read_attachments(state, call, participants, window)
  found = seconds.findings(flows, whereabouts, period)

  var degraded = List<Degraded>()
  for number, participant in participants {
    for cause, count in causes.degraded_seconds(found, number) {
      degraded.push(Degraded { participant, cause, seconds: count })
    }
  }

  names = Names { participants, relays }
  Analysis { episodes: names.episodes(found, period.start), degraded }
}

// Each participant's reports are read twice, so that only one's are ever in memory.
fn read_flows(
  state: State,
  call: Str,
  participants: [Text],
  window: Span,
  needed: Span,
) -> List<Flow> {
  var outputs = Outputs(), flows = List<Flow>()
  for number, name in participants {
    for report in read_reports(state, call, name, needed) { outputs.add(name, number, report) }
  }

  for number, name in participants {
    flows.append(outputs.flows_to(number, read_reports(state, call, name, needed), window))
  }

  flows
}

fn read_reports(state: State, call: Str, name: Str, span: Span) -> List<Report> {
  earliest = span.start - longest_interval(state, call)
  state.reports.all().after((call, name, earliest)).before((call, name, span.end)).values()
}

// Also returns the relays' names, by number.
fn read_attachments(
  state: State,
  call: Str,
  participants: [Text],
  window: Span,
) -> (Whereabouts, List<Text>) {
  var whereabouts = Whereabouts(), relays = List<Text>()
  first_minute = window.minutes()[0]
  for row in state.attachments.all().from((call, first_minute.start)).before((call, window.end)) {
    (_, start, participant, relay) = row.key()
    relays.push_unique(relay)
    whereabouts.add(
      participants.find(participant) else panic("only participants are attached"),
      relays.find(relay) else panic("it was just added"),
      Span { start, end: row.value() },
    )
  }

  (whereabouts, relays)
}
