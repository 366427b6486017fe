// Runs the largest call through the built server, with real sockets and files: 100 participants,
// who each report 198 streams every second. The server is killed before it has analyzed them all.
import exec
import json { Json }
import settings
import tasks
import web

const people = 100
const seconds = 60
const start = 1_700_000_040  // a whole minute

data Enrollment is Json { participant: Text, region: Text, client_version: Text }
data Enrolled is Json { key: Text }
data Attached is Json { start: Moment, end: Moment, participants: List<Text> }
data Count { sender: Text? = none, stream: Text, packets: Int, state: Text = "active" }
data Report { start: Moment, end: Moment, sent: List<Count>, received: List<Count> }
data Batch is Json { reports: List<Report> }
data Receipt is Json { added: Int }
data Suspect { kind: Text, participant: Text? }
data Episode { explanations: List<List<Suspect>> }
data Timeline is Json { episodes: List<Episode> }
data Totals is Json { pending_minutes: Int, degraded_seconds: Int }

fn token(role: Str) -> Text { "a-token-for-tests-{role}" }

// Starts the server, and waits until it says that it's ready.
fn start_server() -> exec.Child {
  program = settings.program("PROGRAM") else panic("PROGRAM isn't set")
  env: List<exec.Variable> = [
    exec.Variable { name: "SIGNALING_TOKENS", value: "hub:{token("SIGNALING")}" },
    exec.Variable { name: "RELAY_TOKENS", value: "fra:{token("RELAY")}" },
    exec.Variable { name: "SUPPORT_TOKENS", value: "sue:{token("SUPPORT")}" },
    exec.Variable { name: "ENGINEER_TOKENS", value: "eve:{token("ENGINEER")}" },
  ]

  options = exec.Start { output: :pipe, error: :inherit, env, overrides: exec.any_environment() }
  :started(server) = exec.start(program, options) else panic("the server didn't start")
  if Exec.stream(server, :output)?.next() is none { panic("the server didn't start") }
  server
}

fn client(take secret: Text) -> web.Client {
  url = settings.url("URL") else panic("URL isn't set")
  web.Client { site: web.site(url), auth: web.bearer_from_secret(secret, url) }
}

fn at(second: Int) -> Moment { Moment.from_seconds(start + second) }

// p0's uplink and p1's downlink are bad throughout.
fn report(receiver: Int, second: Int) -> Report {
  streams: List<Text> = ["cam", "mic"]
  var received = List<Count>()
  for sender in 0..people {
    if sender == receiver { continue }
    packets = if sender == 0 or receiver == 1 { 70 } else { 100 }
    for stream in streams {
      received.push(Count { sender: "p{sender}", stream, packets })
    }
  }

  sent = streams.map(stream => Count { stream, packets: 100 })
  Report { start: at(second), end: at(second + 1), sent, received }
}

fn post_call() {
  names = List.filled_by(people, i => "p{i}")
  keys = names.map(participant => {
    enrollment = Enrollment { participant, region: "eu", client_version: "1.0" }
    client(token("SIGNALING")).post_json<Enrolled>(
      "/calls/big/participants",
      json.encode(enrollment),
    ).key
  })

  attached = Attached { start: at(0), end: at(3_600), participants: names }
  _ = client(token("RELAY")).post("/calls/big/attachments", :json(json.encode(attached)))
  for receiver, key in keys {
    batch = Batch { reports: List.filled_by(seconds, second => report(receiver, second)) }
    receipt = client(key).post_json<Receipt>("/reports", json.encode(batch))
    if receipt.added != seconds { panic("a report wasn't added") }
  }
}

fn settled_totals() -> Totals {
  for _ in 0..600 {
    totals = client(token("ENGINEER")).get_json<Totals>("/degraded-minutes")
    if totals.pending_minutes == 0 { return totals }
    _ = tasks.sleep(200ms)
  }

  panic("the analysis didn't finish")
}

fn main() {
  var server = start_server()
  post_call()
  _ = exec.stop(server, :kill, 0s)
  server = start_server()

  if settled_totals().degraded_seconds != (people - 1) * seconds { panic("the total is wrong") }
  episodes = client(token("SUPPORT")).get_json<Timeline>("/calls/big/timeline").episodes
  blamed = [("uplink", "p0"), ("downlink", "p1")].all(((kind, participant)) => {
    episodes.any(episode => episode.explanations == [[Suspect { kind, participant }]])
  })

  if episodes.size != 2 or not blamed { panic("the timeline is wrong") }
  if exec.stop(server, :term, 10s) is not :exited(0) { panic("the server didn't stop cleanly") }
}
