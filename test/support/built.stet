// What the scripts share, to run the built server and call it.
import exec
import json { Json }
import settings
import tasks
import web

const start = 1_700_000_040  // a whole minute

data Enrollment is Json { participant: Text, region: Text, client_version: Text }
data Enrolled is Json { key: Text }
data Attached is Json { start: Moment, end: Moment, participants: List<Text> }
pub data Count { sender: Text? = none, stream: Text, packets: Int, state: Text = "active" }
pub data Report { start: Moment, end: Moment, sent: List<Count>, received: List<Count> }
data Batch is Json { reports: List<Report> }
data Receipt is Json { added: Int }
pub data Totals is Json { pending_minutes: Int, degraded_seconds: Int }

pub fn token(role: Str) -> Text { "a-token-for-tests-{role}" }

// Starts the server, and waits until it says that it's ready.
pub fn start_server() -> exec.Child {
  program = settings.program("PROGRAM") else panic("PROGRAM isn't set")
  env: List<exec.Variable> = [
    exec.Variable { name: "SIGNALING_TOKENS", value: "hub:{token("SIGNALING")}" },
    exec.Variable { name: "RELAY_TOKENS", value: "fra:{token("RELAY")}" },
    exec.Variable { name: "SUPPORT_TOKENS", value: "sue:{token("SUPPORT")}" },
    exec.Variable { name: "ENGINEER_TOKENS", value: "eve:{token("ENGINEER")}" },
  ]

  options = exec.Start { output: :pipe, error: :inherit, env, overrides: exec.any_environment() }
  :started(server) = exec.start(program, options) else panic("the server didn't start")
  if Exec.stream(server, :output)?.next() is none { panic("the server didn't start") }
  server
}

pub fn client(take secret: Text) -> web.Client {
  url = settings.url("URL") else panic("URL isn't set")
  web.Client { site: web.site(url), auth: web.bearer_from_secret(secret, url) }
}

pub fn at(second: Int) -> Moment { Moment.from_seconds(start + second) }

// Returns the participant's key.
pub fn enroll(call: Str, participant: Str) -> Text {
  enrollment = Enrollment { participant, region: "eu", client_version: "1.0" }
  client(token("SIGNALING")).post_json<Enrolled>(
    "/calls/{call}/participants",
    json.encode(enrollment),
  ).key
}

pub fn attach(call: Str, participants: [Text], seconds: Int) {
  attached = Attached { start: at(0), end: at(seconds), participants }
  _ = client(token("RELAY")).post("/calls/{call}/attachments", :json(json.encode(attached)))
}

pub fn post_reports(key: Str, reports: [Report]) {
  receipt = client(key).post_json<Receipt>("/reports", json.encode(Batch { reports }))
  if receipt.added != reports.size { panic("a report wasn't added") }
}

pub fn settled_totals() -> Totals {
  for _ in 0..1_500 {
    totals = client(token("ENGINEER")).get_json<Totals>("/degraded-minutes")
    if totals.pending_minutes == 0 { return totals }
    _ = tasks.sleep(200ms)
  }

  panic("the analysis didn't finish")
}
