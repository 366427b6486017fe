// Works out one minute of one call from its saved reports.
part proofs/analysis

import ./analysis_rule { is_saved, seconds_of, was_owed_packets }
import ./blame_rule { is_degraded }
import ./causes { Cause }
import ./episodes { Episode }
import ./faults { Finding }
import ./flows { Flow, Output, Outputs }
import ./named { Names }
import ./reach_rule { bears_on, is_in_reach, longest_of }
import ./reports { Report, Span }
import ./seconds
import ./state { State }
import ./streams
import ./summaries { Summary }
import ./summary_rule { degraded_of }
import ./whereabouts { Whereabouts }

// Raise this when the same reports would give other results, so that stored calls get those too.
pub const version = 1

pub data Degraded { participant: Text, cause: Cause, seconds: Int }

// `summaries` has one for each participant who was degraded.
pub data Analysis {
  episodes: List<Episode>,
  degraded: List<Degraded>,
  summaries: Map<Text, Summary>,
}

// Only the reports that overlap this span can change what's found in `span`, and the other way
// round. It takes a loss's own interval, those that clear or accuse its links, the seconds in which
// a surplus can make up for those, and the interval at the end of such a run.
pub fn reach(state: State, call: Str, span: Span) -> Span {
  claim every other: Span {
    if is_in_reach(other, span, longest_of(state, call)) { other.meets(result.start, result.end) }
  }

  span.widened(3 * longest_interval(state, call) + streams.surplus_reach)
}

pub fn longest_interval(state: State, call: Str) -> Size {
  claim result == longest_of(state, call)

  state.calls.get(call)?.longest_interval else 0
}

pub fn analyze(state: State, call: Str, period: Span) -> Analysis {
  // A participant's second counts once at most, and only if both ends reported a stream to them as
  // active for all of the sender's interval that has it. So no second counts, here or in the
  // episodes, for packets that may have been sent while they were muted, paused or not reporting.
  claim every name: Text {
    seconds_of(name, result.degraded) <= range_list(period.start, period.end)
      .count(second => was_owed_packets(state, call, name, second))
  }

  claim every episode in result.episodes {
    every second in episode.span.start..episode.span.end {
      any name: Text { was_owed_packets(state, call, name, second) }
    }
  }

  // A participant's summary has just as many degraded seconds as the timeline gets.
  claim every name: Text {
    degraded_of(name, result.summaries) == seconds_of(name, result.degraded)
  }

  // It asks for every report in reach, and for every flow that bears on the period.
  claim before read_reports(_, _, _, asked) {
    every span: Span {
      if is_in_reach(span, period, longest_of(state, call)) { span.meets(asked.start, asked.end) }
    }
  }

  claim before Outputs.flows_to(_, _, _, asked) {
    every span: Span {
      if bears_on(span, period, longest_of(state, call)) { span.meets(asked.start, asked.end) }
    }
  }

  participants = participants_of(state, call)

  // A loss that overlaps the period lies within this.
  window = period.widened(longest_interval(state, call))
  needed = reach(state, call, period)
  outputs = read_outputs(state, call, participants, needed)
  flows = read_flows(state, call, participants, outputs, window, needed)
  (whereabouts, relays) = read_attachments(state, call, participants, window)
  found = seconds.findings(flows, whereabouts, period)

  // Each loss goes back to saved reports, which both of the first two claims rest on.
  prove are_owed(found, state, call, participants, period)
  prove every findings in found {
    every finding in findings { not finding.losses.is_empty() }
  }

  degraded = degraded_in(found, participants)
  prove every name: Text {
    seconds_of(name, degraded) <= range_list(period.start, period.end)
      .count(second => was_owed_packets(state, call, name, second))
  } by {
    if participants.find_where(one => one == name) is some(number) {
      only_owed_seconds_count(number, found, state, call, participants, period)
    }
  }

  prove every second in period.start..period.end {
    if not found[second - period.start].is_empty() {
      any name: Text { was_owed_packets(state, call, name, second) }
    }
  }

  names = Names { participants, relays }
  Analysis {
    episodes: episodes.of_findings(found, period.start, names),
    degraded,
    summaries: summaries_in(found, period.start, names),
  }
}

fn participants_of(state: State, call: Str) -> List<Text> {
  claim are_distinct(result)

  state.participants.all().under(call).keys().map(((_, name)) => copy name)
}

fn degraded_in(found: [List<Finding>], participants: [Text]) -> List<Degraded> {
  proved require are_distinct(participants)

  // Each participant has just the seconds in which they lost anything.
  claim counts_each(result, found, participants)

  var degraded = List<Degraded>()
  for number, participant in participants {
    by_cause = causes.degraded_seconds(found, number)
    theirs = by_cause.entry_list()
      .map(entry => Degraded { participant, cause: entry.key, seconds: entry.value })
    prove every name: Text {
      seconds_of(name, theirs) == if name == participant { by_cause.values().sum() } else { 0 }
    }

    degraded.append(theirs)
  }

  degraded
}

fn summaries_in(found: [List<Finding>], start: Int, names: Names) -> Map<Text, Summary> {
  proved require are_distinct(names.participants)
  claim summarizes_each(result, found, names.participants)

  var all = Map<Text, Summary>()
  for number, participant in names.participants {
    summary = summaries.of_receiver(found, start, number, names)
    if summary.degraded_seconds() > 0 { all[participant] = summary }
  }

  all
}

fn read_outputs(state: State, call: Str, participants: [Text], needed: Span) -> Outputs {
  claim are_saved(result.added, state, call)

  var outputs = Outputs()
  for number, name in participants {
    for report in read_reports(state, call, name, needed) { outputs.add(name, number, report) }
  }

  outputs
}

// Each participant's reports are read again, so that only one's are ever in memory.
fn read_flows(
  state: State,
  call: Str,
  participants: [Text],
  outputs: Outputs,
  window: Span,
  needed: Span,
) -> List<Flow> {
  proved require are_saved(outputs.added, state, call)
  claim every flow in result { is_owed(flow, state, call, participants) }

  var flows = List<Flow>()
  for number, name in participants {
    flows.append(outputs.flows_to(number, read_reports(state, call, name, needed), window))
  }

  flows
}

fn read_reports(state: State, call: Str, name: Str, span: Span) -> List<Report> {
  claim every report in result { is_saved(state, call, name, report) }

  earliest = span.start - longest_interval(state, call)
  theirs = state.reports.all().under((call, name))
  theirs.after((call, name, earliest)).before((call, name, span.end)).values()
}

// Also returns the relays' names, by number.
fn read_attachments(
  state: State,
  call: Str,
  participants: [Text],
  window: Span,
) -> (Whereabouts, List<Text>) {
  var whereabouts = Whereabouts(), relays = List<Text>()
  first_minute = window.minutes()[0]
  for row in state.attachments.all().from((call, first_minute.start)).before((call, window.end)) {
    (_, start, participant, relay) = row.key()
    relays.push_unique(relay)
    whereabouts.add(
      participants.find(participant) else panic("only participants are attached"),
      relays.find(relay) else panic("it was just added"),
      Span { start, end: row.value() },
    )
  }

  (whereabouts, relays)
}
