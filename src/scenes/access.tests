// Who may call each route, and what they can learn or change.
import tasks
import server/access_test { Customer }
import server/request_search
import server/scenarios { anonymous, day, wait }
import server/two_worlds
import ../main { with_server }
import ./support/calls { Call, trio }
import ./support/requests {
  at, attachment, caller, enroll, faults_of, got, join, post_reports, relays, report, sent,
  timeline_of, totals,
}

with scenarios

test "a key works until it's replaced or a day old" {
  with_server(() => {
    (first, second) = (join("standup", "ann"), join("standup", "ann"))
    expect post_reports(first, [report(0, 5)]).status() == 401
    expect post_reports(second, [report(0, 5)]).status() == 200
    wait(day)
    expect post_reports(second, [report(5, 10)]).status() == 401
  })
}

test "a key that's replaced while its request is under way saves nothing" {
  with_server(() => {
    // The report is signed in before the new key is saved, and its change comes after.
    ann = join("standup", "ann")
    replies = tasks.map_index(2, i => {
      if i == 0 { enroll("standup", "ann") } else { post_reports(ann, [report(0, 5)]) }
    })

    expect replies[1].status() == 401 and replies[1].text_at("error") == "key_revoked"
    expect post_reports(join("standup", "ann"), [report(0, 5)]).int_at("added") == 1
  })
}

test "each route is for one kind of caller" {
  with_server(() => {
    var callers = Call("standup", ["ann"], relay: none).clients
    for name in ["hub", "fra", "sue", "eve"] { callers[name] = caller(name) }
    bo = `{"participant":"bo","region":"eu","client_version":"1"}`
    routes: List<(Text, Text, Text, Text, Int)> = [
      ("hub", "POST", "/calls/standup/participants", bo, 201),
      ("ann", "POST", "/reports", `{"reports":[]}`, 200),
      ("fra", "POST", "/calls/standup/attachments", attachment(0, 5, ["ann"]), 204),
      ("sue", "GET", "/calls/standup/timeline", "", 200),
      ("sue", "GET", "/calls/standup/faults", "", 200),
      ("eve", "GET", "/degraded-minutes", "", 200),
      ("eve", "GET", "/relay-faults", "", 200),
    ]

    for (owner, method, path, body, status) in routes {
      expect anonymous().call(method, path, body).status() == 401
      for name, client in callers {
        expect client.call(method, path, body).status() == if name == owner { status } else { 403 }
      }
    }
  })
}

// A call in which Ann's uplink is bad. Its participants' names have the call's in them.
fn customer_of(id: Str) -> Customer {
  (ann, bo) = ("ann-{id}", "bo-{id}")
  call = Call(id, [ann, bo, "quiet-{id}"], relay: none)
  call.attach("fra", 0, 10, [ann, bo])
  call.post(ann, [report(0, 10, [sent("mic", 500)])])
  call.post(bo, [report(0, 10, [], [got(ann, "mic", 100)])])
  call.post(bo, [report(10, 20, [sent("mic", 0, "muted"), sent("cam", 0, "paused")])])
  call.post(bo, [report(20, 30, [], [got(ann, "mic", 0, "muted"), got(ann, "cam", 0, "paused")])])
  _ = timeline_of(id)
  _ = caller("sue").get("/calls/{id}/timeline?from={at(0)}")
  _ = faults_of(id, "?participant={bo}")
  _ = totals("?from={at(0)}&to={at(3600)}")
  _ = relays("?from={at(0)}&to={at(3600)}")
  Customer {
    people: call.clients.values(),
    staff: ["hub", "fra", "sue", "eve"].map(name => caller(name)),
    staff_only: ["/calls/*", "/degraded-minutes", "/relay-faults"],
  }
}

test "one call's clients can't see or change another call" {
  set_time_limit(5m)
  access_test.run(with_server, customer_of)
}

test "only support staff can tell who lost packets" {
  set_time_limit(5m)
  two_worlds.run(with_server, worlds => {
    call = Call("standup", trio)
    call.post_round("ann", 0, [("bo", 0), ("cy", 0)])
    [ann, bo, cy] = call.clients.values() else panic("there are three")
    lossy = report(0, 10, [], [got("ann", "mic", 100)])
    _ = worlds.secretly_either(
      owner: caller("sue"),
      outsiders: [ann, caller("hub"), caller("fra"), caller("eve"), anonymous()],
      () => post_reports(bo, [lossy]),
      () => post_reports(cy, [lossy]),
    )

    expect totals().int_at("degraded_seconds") == 10
    worlds.also_get(["/calls/standup/timeline", "/calls/standup/faults", "/relay-faults"])
  })
}

test "no sequence of requests breaks a rule" (seed: request_search.Seed) {
  set_time_limit(5m)
  request_search.run(with_server, seed, customer_of)
}
