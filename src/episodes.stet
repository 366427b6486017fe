// A call's trouble as support staff read it, with names in place of numbers.
import json { Json }
import ./faults { Finding, Outcome }
import ./network { Link }
import ./reports { Span }

pub data OfParticipant { participant: Text }
pub data OfRelay { relay: Text }
pub data Between { from: Text, to: Text }

pub type Suspect =
  | uplink(OfParticipant)
  | downlink(OfParticipant)
  | relay(OfRelay)
  | relay_link(Between)

pub Suspect is Json { tag = :member("kind") }

// An unbroken run of seconds whose losses have the same explanations.
pub data Episode {
  span: Span,
  outcome: Outcome,
  explanations: List<List<Suspect>>,
  senders: List<Text>,
  receivers: List<Text>,
  worst_loss_percent: Int,
}

// The names that participants' and relays' numbers stand for.
pub data Names { participants: List<Text>, relays: List<Text> }

// One second's finding. Everything in it is sorted, so that equal findings make equal episodes.
pub fn Names.episode(self, finding: Finding, second: Int) -> Episode {
  explanations = finding.explanations.map(links => {
    links.map(link => @suspect(link)).sorted_by(suspect => suspect.order())
  })

  Episode {
    span: Span { start: second, end: second + 1 },
    outcome: finding.outcome,
    explanations: explanations.sorted_by(suspects => suspects.map(suspect => suspect.order())),
    senders: @people(finding.losses.map(loss => loss.route.sender)),
    receivers: @people(finding.losses.map(loss => loss.route.receiver)),
    worst_loss_percent: finding.losses.map(loss => loss.percent).max()
      else panic("a finding has a loss"),
  }
}

fn Names.people(self, numbers: [Int]) -> List<Text> {
  Set.of(numbers).map(number => copy @participants[number]).sorted()
}

fn Names.suspect(self, link: Link) -> Suspect {
  match link {
    :uplink(who) => :uplink(OfParticipant { participant: @participants[who] })
    :downlink(who) => :downlink(OfParticipant { participant: @participants[who] })
    :relay(which) => :relay(OfRelay { relay: @relays[which] })
    :between(from, to) => :relay_link(Between { from: @relays[from], to: @relays[to] })
  }
}

// The order in which a packet meets them.
fn Suspect.order(self) -> (Int, Text, Text) {
  match self {
    :uplink(link) => (0, link.participant, "")
    :relay(link) => (1, link.relay, "")
    :relay_link(link) => (2, link.from, link.to)
    :downlink(link) => (3, link.participant, "")
  }
}

// Episodes in the order that they began. `latest` has the position of each diagnosis's last one.
pub type Timeline {
  pub readonly episodes: List<Episode> = [],
  latest: Map<(Outcome, List<List<Suspect>>), Int> = Map(),
}

pub fn Timeline.new() -> Timeline { Timeline {} }

// Add episodes in the order that they began. One that carries on from an earlier one extends it.
pub fn Timeline.add(edit self, take next: Episode) {
  diagnosis = (next.outcome, copy next.explanations)
  if @latest.get(diagnosis) is some(at) and @episodes[at].span.end >= next.span.start {
    @episodes[at].extend(next)
    return
  }

  @latest[diagnosis] = @episodes.size
  @episodes.push(next)
}

fn Episode.extend(edit self, next: Episode) {
  @span = Span { start: @span.start, end: max(@span.end, next.span.end) }
  @senders = merged(@senders, next.senders)
  @receivers = merged(@receivers, next.receivers)
  @worst_loss_percent = max(@worst_loss_percent, next.worst_loss_percent)
}

fn merged(some_names: [Text], more_names: [Text]) -> List<Text> {
  var names = (some_names + more_names).sorted()
  names.dedup()
  names
}
