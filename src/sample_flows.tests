// Flows for the tests of evidence.stet and seconds.stet.
import ./flows { Flow, Judged }
import ./reports { Span }
import ./streams { Count, Rating, Track }
import ./whereabouts { Whereabouts }

pub const period = Span { start: 0, end: 10 }
pub const some_loss = Rating.lossy(percent: 20, lost: 20)

fn sending(packets: Int) -> Track {
  var sent = Track()
  sent.push(Count { span: period, packets, state: :active })
  sent
}

const steady = sending(1000)

pub fn judged(take name: Text, rating: Rating) -> Judged {
  Judged { name: Frozen.of(name), rating, sent: steady }
}

pub fn flow(sender: Int, receiver: Int, start: Int, end: Int, is_lossy: Bool) -> Flow {
  rating: Rating = if is_lossy { some_loss } else { :clean }
  Flow { sender, receiver, span: Span { start, end }, rating, streams: [judged("mic", rating)] }
}

pub fn on_one_relay(people: Int) -> Whereabouts {
  var whereabouts = Whereabouts()
  for participant in 0..people { whereabouts.add(participant, 0, period) }
  whereabouts
}
