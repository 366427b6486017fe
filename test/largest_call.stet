// Runs the largest call through the built server, with real sockets and files: 100 participants,
// who each report 198 streams every second. The server is killed before it has analyzed them all.
import exec
import json { Json }
import ./support/built { at, client, Count, Report, settled_totals, start_server, token }

const people = 100
const seconds = 60

data Suspect { kind: Text, participant: Text? }
data Episode { explanations: List<List<Suspect>> }
data Timeline is Json { episodes: List<Episode> }
data Row { place: Suspect, certain_seconds: Int }
data Faults is Json { rows: List<Row> }

// p0's uplink and p1's downlink are bad throughout.
fn report(receiver: Int, second: Int) -> Report {
  streams: List<Text> = ["cam", "mic"]
  var received = List<Count>()
  for sender in 0..people {
    if sender == receiver { continue }
    packets = if sender == 0 or receiver == 1 { 70 } else { 100 }
    for stream in streams {
      received.push(Count { sender: "p{sender}", stream, packets })
    }
  }

  sent = streams.map(stream => Count { stream, packets: 100 })
  Report { start: at(second), end: at(second + 1), sent, received }
}

fn post_call() {
  names = List.filled_by(people, i => "p{i}")
  keys = names.map(name => built.enroll("big", name))
  built.attach("big", names, 3_600)
  for receiver, key in keys {
    built.post_reports(key, List.filled_by(seconds, second => report(receiver, second)))
  }
}

fn main() {
  var server = start_server()
  post_call()
  _ = exec.stop(server, :kill, 0s)
  server = start_server()

  if settled_totals().degraded_seconds != (people - 1) * seconds { panic("the total is wrong") }
  episodes = client(token("SUPPORT")).get_json<Timeline>("/calls/big/timeline").episodes
  blamed = [("uplink", "p0"), ("downlink", "p1")].all(((kind, participant)) => {
    episodes.any(episode => episode.explanations == [[Suspect { kind, participant }]])
  })

  if episodes.size != 2 or not blamed { panic("the timeline is wrong") }

  rows = client(token("SUPPORT")).get_json<Faults>("/calls/big/faults").rows
  expected = [("p0", (people - 1) * seconds), ("p1", seconds)].map(
    ((participant, certain_seconds)) => {
      Row { place: Suspect { kind: "participant", participant }, certain_seconds }
    }
  )

  if rows != expected { panic("the faults are wrong") }
  if exec.stop(server, :term, 10s) is not :exited(0) { panic("the server didn't stop cleanly") }
}
