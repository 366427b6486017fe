// The links and places of src/network.stet as they're saved and shown, with names and not numbers.
import json { Json }
import ./network { Link }

pub data OfParticipant { participant: Text }
pub data OfRelay { relay: Text }
pub data Between { from: Text, to: Text }
pub data OfPair { relays: (Text, Text) }

pub type NamedLink =
  | uplink(OfParticipant)
  | downlink(OfParticipant)
  | relay(OfRelay)
  | relay_link(Between)

pub NamedLink is Json { tag = :member("kind") }

// The order in which a packet meets them.
pub fn NamedLink.order(self) -> (Int, Text, Text) {
  match self {
    :uplink(link) => (0, link.participant, "")
    :relay(link) => (1, link.relay, "")
    :relay_link(link) => (2, link.from, link.to)
    :downlink(link) => (3, link.participant, "")
  }
}

pub fn NamedLink.place(self) -> NamedPlace {
  match self {
    :uplink(whose) | :downlink(whose) => :participant(whose)
    :relay(which) => :relay(which)
    :relay_link(ends) => :relay_pair(OfPair {
      relays: if ends.from < ends.to { (ends.from, ends.to) } else { (ends.to, ends.from) },
    })
  }
}

pub type NamedPlace = participant(OfParticipant) | relay(OfRelay) | relay_pair(OfPair)
pub NamedPlace is Json { tag = :member("kind") }

// The order of places that rank equally.
pub fn NamedPlace.order(self) -> (Int, Text, Text) {
  match self {
    :participant(whose) => (0, whose.participant, "")
    :relay(which) => (1, which.relay, "")
    :relay_pair(pair) => (2, pair.relays.0, pair.relays.1)
  }
}

// The names that participants' and relays' numbers stand for.
pub data Names { participants: List<Text>, relays: List<Text> }

pub fn Names.link(self, link: Link) -> NamedLink {
  match link {
    :uplink(who) => :uplink(OfParticipant { participant: @participants[who] })
    :downlink(who) => :downlink(OfParticipant { participant: @participants[who] })
    :relay(which) => :relay(OfRelay { relay: @relays[which] })
    :between(from, to) => :relay_link(Between { from: @relays[from], to: @relays[to] })
  }
}
