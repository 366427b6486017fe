// The parts of the network that a stream crosses. Participants and relays are numbered.

// A relay's own forwarding counts as a link. `between` goes from one relay to another.
pub type Link = uplink(Int) | downlink(Int) | relay(Int) | between(Int, Int)

// Where a fault is. Both directions of a connection are one place, because bad Wi-Fi is one fault.
// If they counted as two, every two-person call with bad Wi-Fi would be blamed on its relay.
pub type Place = participant(Int) | relay(Int) | between(Int, Int)

pub fn Link.place(self) -> Place {
  match self {
    :uplink(participant) | :downlink(participant) => :participant(participant)
    :relay(relay) => :relay(relay)
    :between(from, to) => :between(min(from, to), max(from, to))
  }
}

// `relays` is the sender's and then the receiver's. Each is none if it isn't known.
pub data Route { sender: Int, receiver: Int, relays: (Int?, Int?) }

pub fn Route.is_known(self) -> Bool { @relays is (some(_), some(_)) }

// The links that the route is known to cross.
pub fn Route.links(self) -> List<Link> {
  claim every link: Link { result.has(link) == @crosses(link) }

  (up, down) = (Link.uplink(@sender), Link.downlink(@receiver))
  match @relays {
    (some(first), some(last)) if first != last => [
      up,
      :relay(first),
      :between(first, last),
      :relay(last),
      down,
    ]
    (some(only), _) | (_, some(only)) => [up, :relay(only), down]
    (none, none) => [up, down]
  }
}

pub spec fn Route.crosses(self, link: Link) -> Bool {
  match link {
    :uplink(participant) => participant == @sender
    :downlink(participant) => participant == @receiver
    :relay(relay) => @relays.0 == relay or @relays.1 == relay
    :between(from, to) => from != to and @relays.0 == from and @relays.1 == to
  }
}

// The name of a stream, and the route that it took.
pub data Carried { stream: Str, route: Route }

// The links that can't be behind one second's losses.
pub type Cleared { pub readonly links: Set<Link> = Set() }

// A link may drop one kind of stream and carry the rest. So it takes a clean stream with the name
// of one that was lossy on its way over that link to clear it.
pub fn Cleared.new(lossy: [Carried], clean: [Carried]) -> Cleared {
  claim every link: Link { result.links.has(link) == clears(clean, link, lossy) }

  suffered = streams_by_link(lossy)
  var links = Set<Link>()
  for witness in clean {
    spec before = links
    crossed = witness.route.links()
    for at, link in crossed {
      invariant every one: Link {
        links.has(one)
          == (before.has(one)
            or (crossed[..at].has(one) and is_carried(witness.stream, one, lossy)))
      }

      if suffered.has((link, witness.stream)) { links.add(link) }
    }
  }

  Cleared { links }
}

fn streams_by_link(all: [Carried]) -> Set<(Link, Str)> {
  claim every key: (Link, Str) { result.has(key) == is_carried(key.1, key.0, all) }

  var found = Set<(Link, Str)>()
  for one in all {
    for link in one.route.links() { found.add((link, one.stream)) }
  }

  found
}

pub spec fn clears(clean: [Carried], link: Link, lossy: [Carried]) -> Bool {
  any witness in clean {
    witness.route.crosses(link) and is_carried(witness.stream, link, lossy)
  }
}

pub spec fn is_carried(stream: Str, link: Link, all: [Carried]) -> Bool {
  any one in all { one.stream == stream and one.route.crosses(link) }
}

// The links that could have lost a route's packets. If either relay isn't known, nothing is blamed,
// since a relay that's too sick to report would otherwise put the blame on its users.
pub fn Cleared.suspects(self, lossy: Route) -> List<Link> {
  claim every link: Link {
    result.has(link) == (lossy.is_known() and lossy.crosses(link) and not @links.has(link))
  }

  if not lossy.is_known() { return [] }
  lossy.links().filter(link => not @links.has(link))
}
