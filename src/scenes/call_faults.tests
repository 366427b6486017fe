// The places at fault in one call, as support staff read them.
import server/scenarios
import ../main { with_server }
import ./support/calls { Call, quartet, trio }
import ./support/replies { downlink, expect_faults, list_of, person, relay_fra, row, uplink }
import ./support/requests { caller, faults_of, relays, timeline_of }

with scenarios

test "a call's faults add up its episodes, for everyone or for one participant" {
  with_server(() => {
    call = Call("standup", trio)
    for from in [0, 55] { call.play_round(from, (_, sender) => sender == "ann") }
    call.play_round(10, (receiver, _) => receiver == "bo")

    ann = person("ann")
    bo = row(person("bo"), (10, 0), 10, 20, [downlink("bo")])
    whole = faults_of("standup")
    expect_faults(whole, [50, 0, 0], [row(ann, (40, 0), 0, 65, [uplink("ann")]), bo], [ann])
    for_bo = faults_of("standup", "?participant=bo")
    expect_faults(for_bo, [30, 0, 0], [row(ann, (20, 0), 0, 65, [uplink("ann")]), bo], [ann])
    expect_faults(faults_of("standup", "?participant=ann"), [0, 0, 0], [], [])
    expect relays().json_at("rows") == "[]"
  })
}

test "one second can count for two places" {
  with_server(() => {
    call = Call("standup", quartet)
    call.play_round(0, (receiver, sender) => sender == "ann" or receiver == "bo")
    (ann, bo) = (person("ann"), person("bo"))
    var rows = [
      row(ann, (30, 0), 0, 10, [uplink("ann")]),
      row(bo, (10, 0), 0, 10, [downlink("bo")]),
    ]
    expect_faults(faults_of("standup"), [30, 0, 0], rows, [ann])
    rows[0] = row(ann, (10, 0), 0, 10, [uplink("ann")])
    expect_faults(faults_of("standup", "?participant=bo"), [10, 0, 0], rows, [ann, bo])
  })
}

test "a second counts only for the places on its own participant's lossy routes" {
  with_server(() => {
    call = Call("standup", quartet)
    call.post_round("ann", 0, [("bo", 500)])
    call.post_round("bo", 0, [("ann", 400)])
    call.post_round("cy", 0, [("ann", 400), ("di", 400)])
    call.post_round("di", 0)
    expect timeline_of("standup").int_at("episodes.0.explanations.size") == 3
    places = quartet.map(name => person(name))
    var rows = [
      row(places[0], (0, 20), 0, 10, [uplink("ann")]),
      row(places[1], (0, 10), 0, 10, [downlink("bo")]),
      row(places[2], (0, 10), 0, 10, [downlink("cy")]),
      row(places[3], (0, 10), 0, 10, [uplink("di")]),
    ]
    expect_faults(faults_of("standup"), [0, 20, 0], rows, places)
    rows[0] = row(places[0], (0, 10), 0, 10, [uplink("ann")])
    expect_faults(faults_of("standup", "?participant=bo"), [0, 10, 0], rows[..2], places[..2])
  })
}

test "a call's rows go by all of their seconds, and then by the certain ones" {
  with_server(() => {
    // Cy's downlink is certain for as long as Ann, Bo and fra are possible, and then for less.
    call = Call("standup", trio)
    call.play_round(0, (receiver, _) => receiver == "cy")
    for (from, position) in [(10, 0), (20, 3)] {
      call.post_round("ann", from)
      call.post_round("bo", from, [("ann", 400)])
      expect faults_of("standup").json_at("rows.{position}.place") == person("cy")
    }
  })
}

test "a verdict takes half of the degraded seconds, counting the unexplained ones" {
  with_server(() => {
    var call = Call("standup", ["ann"])
    call.add(["bo"], relay: none)
    call.attach("fra", 0, 10, ["bo"])
    for from in [0, 10] { call.play_round(from, (_, _) => true) }

    (ann, bo) = (person("ann"), person("bo"))
    rows = [
      row(ann, (0, 20), 0, 10, [uplink("ann"), downlink("ann")]),
      row(bo, (0, 20), 0, 10, [uplink("bo"), downlink("bo")]),
      row(relay_fra, (0, 20), 0, 10, [relay_fra]),
    ]
    expect_faults(faults_of("standup"), [0, 20, 20], rows, [ann, bo, relay_fra])
    expect faults_of("standup", "?participant=bo").json_at("rows.0.links")
      == list_of([uplink("ann")])

    call.play_round(20, (receiver, _) => receiver == "bo")
    expect_faults(faults_of("standup"), [0, 20, 30], rows, [])
  })
}

test "a call's faults are only of someone who is in it" {
  with_server(() => {
    _ = (Call("standup", ["ann"]), Call("retro", ["zed"]))
    for name in ["zed", "", "a%2Fb", "a".repeat(10_000)] {
      expect caller("sue").get("/calls/standup/faults?participant={name}").status() == 404
    }

    expect caller("sue").get("/calls/unknown/faults").status() == 404
  })
}

test "a call's faults count all of its own pending minutes, whoever they're for" {
  with_server(() => {
    _ = Call("retro", ["cy"], relay: none)
    Call("standup", ["ann", "bo"], relay: none).post_round("ann", 0)
    expect caller("sue").get("/calls/standup/faults?participant=bo").int_at("pending_minutes") == 3
    expect caller("sue").get("/calls/retro/faults").int_at("pending_minutes") == 0
  })
}
