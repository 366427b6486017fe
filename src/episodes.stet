// A call's trouble as support staff read it, with names in place of numbers.
import ./faults { Finding, Outcome }
import ./named { NamedLink, Names }
import ./network { Link }
import ./reports { Span }

// An unbroken run of seconds whose losses have the same explanations.
pub data Episode {
  span: Span,
  outcome: Outcome,
  explanations: List<List<NamedLink>>,
  senders: List<Text>,
  receivers: List<Text>,
  worst_loss_percent: Int,
}

// The episodes of `found`, which has the findings for each second from `start`.
pub fn of_findings(found: [List<Finding>], start: Int, names: Names) -> List<Episode> {
  // Each finding is told in full by an episode that has its second, and an episode has no others.
  claim every at, findings in found {
    every finding in findings { is_told(finding, start + at, result, names) }
  }

  claim every episode in result { is_troubled(episode.span, found, start) }

  var timeline = Timeline()
  for at, findings in found {
    for done, finding in findings {
      invariant every i in 0..at {
        every one in found[i] { is_told(one, start + i, timeline.episodes, names) }
      }

      invariant every one in findings[..done] { is_told(one, start + at, timeline.episodes, names) }
      invariant every episode in timeline.episodes {
        episode.span.start <= start + at and is_troubled(episode.span, found, start)
      }

      timeline.add(of_finding(finding, start + at, names))
    }
  }

  timeline.episodes
}

spec fn is_told(finding: Finding, second: Int, episodes: [Episode], names: Names) -> Bool {
  any episode in episodes {
    episode.span.start <= second < episode.span.end
      and episode.outcome == finding.outcome
      and names_all(episode.explanations, finding.explanations, names)
  }
}

// Whether `shown` has each of the explanations, and no other.
spec fn names_all(shown: [List<NamedLink>], explanations: [List<Link>], names: Names) -> Bool {
  opaque
  shown.size == explanations.size
    and every links in explanations {
      any listed in shown { names_links(listed, links, names) }
    }
    and every listed in shown {
      any links in explanations { names_links(listed, links, names) }
    }
}

spec fn names_links(listed: [NamedLink], links: [Link], names: Names) -> Bool {
  every link in links {
    any one in listed { is_name_of(one, link, names) }
  }
    and every one in listed {
      any link in links { is_name_of(one, link, names) }
    }
}

spec fn is_name_of(one: NamedLink, link: Link, names: Names) -> Bool {
  match (one, link) {
    (:uplink(name), :uplink(who)) | (:downlink(name), :downlink(who)) =>
      names.participants.get(who) == name.participant
    (:relay(name), :relay(which)) => names.relays.get(which) == name.relay
    (:relay_link(name), :between(from, to)) =>
      names.relays.get(from) == name.from and names.relays.get(to) == name.to
    else => false
  }
}

// Whether each second of the span has a finding.
pub spec fn is_troubled(span: Span, found: [List<Finding>], start: Int) -> Bool {
  every second in span.start..span.end {
    found.get(second - start) is some(findings) and not findings.is_empty()
  }
}

// One second's finding. Everything in it is sorted, so that equal findings make equal episodes.
fn of_finding(finding: Finding, second: Int, names: Names) -> Episode {
  claim result.span.start == second and result.span.end == second + 1
  claim result.outcome == finding.outcome
    and names_all(result.explanations, finding.explanations, names)

  explanations = finding.explanations.map(links => named_links(links, names))
  Episode {
    span: Span { start: second, end: second + 1 },
    outcome: finding.outcome,
    explanations: explanations.sorted_by(links => links.map(link => link.order())),
    senders: people(finding.losses.map(loss => loss.route.sender), names),
    receivers: people(finding.losses.map(loss => loss.route.receiver), names),
    worst_loss_percent: finding.losses.map(loss => loss.percent).max()
      else panic("a finding has a loss"),
  }
}

fn people(numbers: [Int], names: Names) -> List<Text> {
  Set.of(numbers).map(number => copy names.participants[number]).sorted()
}

fn named_links(links: [Link], names: Names) -> List<NamedLink> {
  claim names_links(result, links, names)

  links.map(link => names.link(link)).sorted_by(link => link.order())
}

// Episodes in the order that they began. `latest` has the position of each diagnosis's last one.
pub type Timeline {
  pub readonly episodes: List<Episode> = [],
  latest: Map<(Outcome, List<List<NamedLink>>), Int> = Map(),
}
  claim every diagnosis, at in @latest {
    @episodes.get(at) is some(episode)
      and episode.outcome == diagnosis.0
      and episode.explanations == diagnosis.1
  }

pub fn Timeline.new() -> Timeline { Timeline {} }

// Add episodes in the order that they began. One that carries on from an earlier one extends it.
pub fn Timeline.add(edit self, take next: Episode) {
  diagnosis = (next.outcome, copy next.explanations)
  if @latest.get(diagnosis) is some(at) and @episodes[at].span.end >= next.span.start {
    @episodes[at].extend(next)
    return
  }

  @latest[diagnosis] = @episodes.size
  @episodes.push(next)
}

fn Episode.extend(edit self, next: Episode) {
  @span = Span { start: @span.start, end: max(@span.end, next.span.end) }
  @senders = merged(@senders, next.senders)
  @receivers = merged(@receivers, next.receivers)
  @worst_loss_percent = max(@worst_loss_percent, next.worst_loss_percent)
}

fn merged(some_names: [Text], more_names: [Text]) -> List<Text> {
  var names = (some_names + more_names).sorted()
  names.dedup()
  names
}
