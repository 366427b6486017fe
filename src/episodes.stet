// A call's trouble as support staff read it, with names in place of numbers.
import json { Json }
import ./faults { Finding, Outcome }
import ./network { Link }
import ./reports { Span }

pub data OfParticipant { participant: Text }
pub data OfRelay { relay: Text }
pub data Between { from: Text, to: Text }

pub type Suspect =
  | uplink(OfParticipant)
  | downlink(OfParticipant)
  | relay(OfRelay)
  | relay_link(Between)

pub Suspect is Json { tag = :member("kind") }

// An unbroken run of seconds whose losses have the same explanations.
pub data Episode {
  span: Span,
  outcome: Outcome,
  explanations: List<List<Suspect>>,
  senders: List<Text>,
  receivers: List<Text>,
  worst_loss_percent: Int,
}

// The names that participants' and relays' numbers stand for.
pub data Names { participants: List<Text>, relays: List<Text> }

// The episodes of `found`, which has the findings for each second from `start`.
pub fn Names.episodes(self, found: [List<Finding>], start: Int) -> List<Episode> {
  // Each finding is told in full by an episode that has its second, and an episode has no others.
  claim every at, findings in found {
    every finding in findings { @is_told(finding, start + at, result) }
  }

  claim every episode in result { is_troubled(episode.span, found, start) }

  var timeline = Timeline()
  for at, findings in found {
    for done, finding in findings {
      invariant every i in 0..at {
        every one in found[i] { @is_told(one, start + i, timeline.episodes) }
      }

      invariant every one in findings[..done] { @is_told(one, start + at, timeline.episodes) }
      invariant every episode in timeline.episodes {
        episode.span.start <= start + at and is_troubled(episode.span, found, start)
      }

      timeline.add(@episode(finding, start + at))
    }
  }

  timeline.episodes
}

spec fn Names.is_told(self, finding: Finding, second: Int, episodes: [Episode]) -> Bool {
  any episode in episodes {
    episode.span.start <= second < episode.span.end
      and episode.outcome == finding.outcome
      and @names_all(episode.explanations, finding.explanations)
  }
}

// Whether `named` has each of the explanations, and no other.
spec fn Names.names_all(self, named: [List<Suspect>], explanations: [List<Link>]) -> Bool {
  opaque
  named.size == explanations.size
    and every links in explanations {
      any suspects in named { @names_links(suspects, links) }
    }
    and every suspects in named {
      any links in explanations { @names_links(suspects, links) }
    }
}

spec fn Names.names_links(self, suspects: [Suspect], links: [Link]) -> Bool {
  every link in links {
    any suspect in suspects { @is_name_of(suspect, link) }
  }
    and every suspect in suspects {
      any link in links { @is_name_of(suspect, link) }
    }
}

spec fn Names.is_name_of(self, suspect: Suspect, link: Link) -> Bool {
  match (suspect, link) {
    (:uplink(named), :uplink(who)) | (:downlink(named), :downlink(who)) =>
      @participants.get(who) == named.participant
    (:relay(named), :relay(which)) => @relays.get(which) == named.relay
    (:relay_link(named), :between(from, to)) =>
      @relays.get(from) == named.from and @relays.get(to) == named.to
    else => false
  }
}

// Whether each second of the span has a finding.
pub spec fn is_troubled(span: Span, found: [List<Finding>], start: Int) -> Bool {
  every second in span.start..span.end {
    found.get(second - start) is some(findings) and not findings.is_empty()
  }
}

// One second's finding. Everything in it is sorted, so that equal findings make equal episodes.
fn Names.episode(self, finding: Finding, second: Int) -> Episode {
  claim result.span.start == second and result.span.end == second + 1
  claim result.outcome == finding.outcome and @names_all(result.explanations, finding.explanations)

  explanations = finding.explanations.map(links => @suspects(links))
  Episode {
    span: Span { start: second, end: second + 1 },
    outcome: finding.outcome,
    explanations: explanations.sorted_by(suspects => suspects.map(suspect => suspect.order())),
    senders: @people(finding.losses.map(loss => loss.route.sender)),
    receivers: @people(finding.losses.map(loss => loss.route.receiver)),
    worst_loss_percent: finding.losses.map(loss => loss.percent).max()
      else panic("a finding has a loss"),
  }
}

fn Names.people(self, numbers: [Int]) -> List<Text> {
  Set.of(numbers).map(number => copy @participants[number]).sorted()
}

fn Names.suspects(self, links: [Link]) -> List<Suspect> {
  claim @names_links(result, links)

  links.map(link => @suspect(link)).sorted_by(suspect => suspect.order())
}

pub fn Names.suspect(self, link: Link) -> Suspect {
  match link {
    :uplink(who) => :uplink(OfParticipant { participant: @participants[who] })
    :downlink(who) => :downlink(OfParticipant { participant: @participants[who] })
    :relay(which) => :relay(OfRelay { relay: @relays[which] })
    :between(from, to) => :relay_link(Between { from: @relays[from], to: @relays[to] })
  }
}

// The order in which a packet meets them.
pub fn Suspect.order(self) -> (Int, Text, Text) {
  match self {
    :uplink(link) => (0, link.participant, "")
    :relay(link) => (1, link.relay, "")
    :relay_link(link) => (2, link.from, link.to)
    :downlink(link) => (3, link.participant, "")
  }
}

// Episodes in the order that they began. `latest` has the position of each diagnosis's last one.
pub type Timeline {
  pub readonly episodes: List<Episode> = [],
  latest: Map<(Outcome, List<List<Suspect>>), Int> = Map(),
}
  claim every diagnosis, at in @latest {
    @episodes.get(at) is some(episode)
      and episode.outcome == diagnosis.0
      and episode.explanations == diagnosis.1
  }

pub fn Timeline.new() -> Timeline { Timeline {} }

// Add episodes in the order that they began. One that carries on from an earlier one extends it.
pub fn Timeline.add(edit self, take next: Episode) {
  diagnosis = (next.outcome, copy next.explanations)
  if @latest.get(diagnosis) is some(at) and @episodes[at].span.end >= next.span.start {
    @episodes[at].extend(next)
    return
  }

  @latest[diagnosis] = @episodes.size
  @episodes.push(next)
}

fn Episode.extend(edit self, next: Episode) {
  @span = Span { start: @span.start, end: max(@span.end, next.span.end) }
  @senders = merged(@senders, next.senders)
  @receivers = merged(@receivers, next.receivers)
  @worst_loss_percent = max(@worst_loss_percent, next.worst_loss_percent)
}

fn merged(some_names: [Text], more_names: [Text]) -> List<Text> {
  var names = (some_names + more_names).sorted()
  names.dedup()
  names
}
