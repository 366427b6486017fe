// The requests that scenes make, and their bodies.
import json
import time
import server/scenarios { Reply, TestClient, as_user, becomes_true }

pub fn caller(name: Str) -> TestClient {
  as_user(name).with_header("authorization", "Bearer [REDACTED]{name}")
}

// A time, counted in seconds from an hour before the scene begins.
pub fn at(second: Int) -> Text {
  "{(time.parse("2027-03-01T08:00:00Z") else panic("it's a time")) + Duration.from_seconds(second)}"
}

pub fn enroll(call: Str, name: Str, region: Str = "eu", version: Str = "1.0") -> Reply {
  body = json.object().put("participant", name).put("region", region).put("client_version", version)
  caller("hub").post("/calls/{call}/participants", body.finish())
}

pub fn join(call: Str, name: Str, region: Str = "eu", version: Str = "1.0") -> TestClient {
  as_user(name).with_login(enroll(call, name, region, version), token_at: "key")
}

pub fn sent(stream: Str, packets: Int, state: Str = "active") -> Text {
  json.object().put("stream", stream).put("packets", packets).put("state", state).finish()
}

pub fn got(sender: Str, stream: Str, packets: Int, state: Str = "active") -> Text {
  "\{\"sender\":\"{sender}\",{sent(stream, packets, state)[1..]}"
}

pub fn report(from: Int, to: Int, sends: [Text] = [], receives: [Text] = []) -> Text {
  lists = "\"sent\":[{sends.join(",")}],\"received\":[{receives.join(",")}]"
  "\{\"start\":\"{at(from)}\",\"end\":\"{at(to)}\",{lists}}"
}

pub fn post_reports(client: TestClient, batch: [Text]) -> Reply {
  client.post("/reports", "\{\"reports\":[{batch.join(",")}]}")
}

pub fn attachment(from: Int, to: Int, names: [Text]) -> Text {
  json.object().put("start", at(from)).put("end", at(to)).put("participants", names).finish()
}

pub fn attach(relay: Str, call: Str, from: Int, to: Int, names: [Text]) -> Reply {
  caller(relay).post("/calls/{call}/attachments", attachment(from, to, names))
}

// What `reader` gets from `path`, once every report has been analyzed.
fn settled(reader: Str, path: Str) -> Reply {
  expect becomes_true(30m, () => caller(reader).get(path).int_at("pending_minutes") == 0)
  caller(reader).get(path)
}

pub fn timeline_of(call: Str, query: Str = "") -> Reply {
  settled("sue", "/calls/{call}/timeline{query}")
}

pub fn faults_of(call: Str, query: Str = "") -> Reply {
  settled("sue", "/calls/{call}/faults{query}")
}

pub fn totals(query: Str = "") -> Reply { settled("eve", "/degraded-minutes{query}") }

pub fn relays(query: Str = "") -> Reply { settled("eve", "/relay-faults{query}") }
