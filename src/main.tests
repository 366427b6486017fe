// These tests run the real server on a simulated network, disk and clock.
import json
import tasks
import server/scenarios { Reply, TestClient, anonymous, as_user, kill, start }

with scenarios

fn with_server(scenario: fn()) {
  scenarios.run(main, settings: ["SIGNALING_TOKENS=hub:[REDACTED]hub"], scenario)
}

fn server(name: Str) -> TestClient {
  as_user(name).with_header("authorization", "Bearer [REDACTED]{name}")
}

fn enroll(call: Str, name: Str, region: Str = "eu", version: Str = "1.0") -> Reply {
  body = json.object().put("participant", name).put("region", region).put("client_version", version)
  server("hub").post("/calls/{call}/participants", body.finish())
}

test "a participant can be enrolled again, but not with other labels, even after a crash" {
  with_server(() => {
    expect enroll("standup", "ann").status() == 201
    kill()
    start([])
    expect enroll("standup", "ann").status() == 201
    expect enroll("standup", "ann", region: "us").text_at("error") == "already_enrolled"
    expect enroll("standup", "ann", version: "2.0").text_at("error") == "already_enrolled"
    expect enroll("retro", "ann", region: "us").status() == 201
  })
}

test "enrolling takes a token and a proper name" {
  with_server(() => {
    expect anonymous().post("/calls/standup/participants", `{}`).status() == 401
    expect server("stranger").post("/calls/standup/participants", `{}`).status() == 401
    expect enroll("standup", "ann/bo").status() == 400
  })
}

test "when two people want the last place in a call, only one gets it" {
  with_server(() => {
    for i in 0..99 { expect enroll("town-hall", "p{i}").status() == 201 }
    replies = tasks.map_index(2, i => enroll("town-hall", "late{i}").status())
    expect replies.sorted() == [201, 409]
    expect enroll("town-hall", "p0").status() == 201
  })
}
