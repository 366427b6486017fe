import ./flows { Judged }
import ./sample_flows { flow, judged, on_one_relay, period, some_loss }
import ./streams { Rating }

// A flow with these ratings of its cam and its mic.
fn video(sender: Int, receiver: Int, cam: Rating, mic: Rating) -> Flow {
  both: List<Judged> = [judged("cam", cam), judged("mic", mic)]
  Flow { sender, receiver, span: period, rating: streams.worse(cam, mic), streams: both }
}

fn is_uplink_cleared(all: [Flow], second: Int = 0, attached: Int = 4) -> Bool {
  evidence_at(all, on_one_relay(attached), second).cleared.links.has(:uplink(0))
}

test "it takes a clean stream of the lost kind, on a clean route, to clear a link" {
  ratings: List<Rating> = [:unknown, :clean, :doubtful]
  (cam, mic) = (each(ratings), each(ratings))
  expect is_uplink_cleared([video(0, 1, some_loss, :clean), video(0, 2, cam, mic)])
    == (cam == :clean and mic != :doubtful)
}

test "a clean stream on a lossy route clears nothing" {
  expect not is_uplink_cleared([video(0, 1, some_loss, :clean), video(0, 2, :clean, some_loss)])
}

test "a stream that's only doubtful isn't one that was lost" {
  expect not is_uplink_cleared([video(0, 1, some_loss, :doubtful), flow(0, 2, 0, 10, false)])
}

test "audio clears a link in just the seconds when any route over it lost audio" {
  all = [video(0, 1, some_loss, :clean), flow(0, 2, 0, 10, false), flow(0, 3, 3, 6, true)]

  // A route crosses its sender's uplink even if its receiver's relay isn't known.
  (second, attached) = (each(0..10), each(3, 4))
  expect is_uplink_cleared(all, second, attached) == (3 <= second < 6)
}

test "audio that's lost elsewhere doesn't let audio clear a link" {
  all = [video(0, 1, some_loss, :clean), flow(0, 2, 0, 10, false), flow(2, 3, 0, 10, true)]
  expect not is_uplink_cleared(all)
}
