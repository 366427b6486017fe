// The parts of the network that a stream crosses. Participants and relays are numbered.

// A relay's own forwarding counts as a link. `between` goes from one relay to another.
pub type Link = uplink(Int) | downlink(Int) | relay(Int) | between(Int, Int)

// Where a fault is. Both directions of a connection are one place, because bad Wi-Fi is one fault.
// If they counted as two, every two-person call with bad Wi-Fi would be blamed on its relay.
pub type Place = participant(Int) | relay(Int) | between(Int, Int)

pub fn Link.place(self) -> Place {
  match self {
    :uplink(participant) | :downlink(participant) => :participant(participant)
    :relay(relay) => :relay(relay)
    :between(from, to) => :between(min(from, to), max(from, to))
  }
}

// `relays` is the sender's and then the receiver's, and is none unless both are known.
pub data Route { sender: Int, receiver: Int, relays: (Int, Int)? }

// The links that the route is known to cross.
pub fn Route.links(self) -> List<Link> {
  claim every link: Link { result.has(link) == @crosses(link) }

  (first, last) = @relays else return [:uplink(@sender), :downlink(@receiver)]
  if first == last {
    return [:uplink(@sender), :relay(first), :downlink(@receiver)]
  }

  [:uplink(@sender), :relay(first), :between(first, last), :relay(last), :downlink(@receiver)]
}

pub spec fn Route.crosses(self, link: Link) -> Bool {
  match link {
    :uplink(participant) => participant == @sender
    :downlink(participant) => participant == @receiver
    :relay(relay) => @relays is some((first, last)) and (relay == first or relay == last)
    :between(from, to) => from != to and @relays == some((from, to))
  }
}

// What one second's clean routes say about the network.
pub type Cleared { pub readonly links: Set<Link> = Set() }

pub fn Cleared.new() -> Cleared { Cleared {} }

// A route that delivered its packets clears every link on it.
pub fn Cleared.add(edit self, clean: Route) {
  claim every link: Link {
    @links.has(link) == ((old @links).has(link) or clean.crosses(link))
  }

  for link in clean.links() { @links.add(link) }
}

// The links that could have lost a route's packets. If its relays aren't known, nothing is blamed,
// since a relay that's too sick to report would otherwise put the blame on its users.
pub fn Cleared.suspects(self, lossy: Route) -> List<Link> {
  claim every link: Link {
    result.has(link) == (lossy.relays is not none and lossy.crosses(link) and not @links.has(link))
  }

  if lossy.relays is none { return [] }
  lossy.links().filter(link => not @links.has(link))
}
