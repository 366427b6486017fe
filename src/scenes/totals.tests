// The degraded minutes that engineers read.
import server/scenarios
import ../main { with_server }
import ./support/calls { Call, trio, trio_report }
import ./support/requests { at, caller, totals }

with scenarios

test "engineers see degraded minutes by cause, region and client version" {
  with_server(() => {
    for (id, from) in [("standup", -10), ("retro", 0)] {
      var call = Call(id, ["ann"], start: -10)
      call.add(["bo"], version: id)
      call.add(["cy"], region: "us")
      for name in trio { call.post(name, [trio_report(name, from)]) }
    }

    all = totals()
    expect all.int_at("degraded_seconds") == 40 and all.json_at("degraded_minutes") == "0.67"
    expect all.int_at("rows.size") == 3
    expect all.json_at("rows.0")
      == `{"cause":"uplink","region":"us","client_version":"1.0","degraded_seconds":20,"degraded_minutes":0.33}`
    expect totals("?by=region").json_at("rows.0")
      == `{"region":"eu","degraded_seconds":20,"degraded_minutes":0.33}`
    for (range, version) in [("from", "retro"), ("to", "standup")] {
      hour = totals("?{range}={at(0)}&by=client_version&by=cause")
      expect hour.int_at("degraded_seconds") == 20
        and hour.text_at("rows.1.client_version") == version
    }

    for query in ["from={at(60)}", "from={at(0)}&to={at(0)}", "by=call"] {
      expect caller("eve").get("/degraded-minutes?{query}").status() == 400
    }
  })
}

test "two kinds of fault at once are one cause, and equal rows go by cause and then region" {
  with_server(() => {
    var call = Call("standup", ["ann", "cy"])
    call.add(["bo"], region: "us")
    call.add(["di"], region: "ap")
    call.play_round(0, (receiver, sender) => sender == "ann" or receiver == "bo")
    shown = totals()
    expect shown.int_at("rows.size") == 3
    for i, (cause, region) in [("multiple", "us"), ("uplink", "ap"), ("uplink", "eu")] {
      expect shown.text_at("rows.{i}.cause") == cause and shown.text_at("rows.{i}.region") == region
      expect shown.text_at("rows.{i}.client_version") == "1.0"
      expect shown.int_at("rows.{i}.degraded_seconds") == 10
    }
  })
}
