// Stores 1,000 ten-minute calls of three people on a bad relay, and times the two routes for
// faults.
import exec
import json { Json }
import ./support/built { at, client, Count, Report, token }

const calls = 1_000
const seconds = 600
const interval = 30
const names: List<Text> = ["ann", "bo", "cy"]

data Row { certain_seconds: Int, calls: Int? }
data Faults is Json { rows: List<Row> }
data Place { relay: Text }

data CallVerdict {
  call: Text,
  degraded_seconds: Int,
  verdict: List<Place>,
  participants_in_verdict: Int,
}

data RelayFaults is Json { rows: List<Row>, call_verdicts: List<CallVerdict> }

fn report(receiver: Str, start: Int) -> Report {
  senders = names.filter(name => name != receiver)
  Report {
    start: at(start),
    end: at(start + interval),
    sent: [Count { stream: "mic", packets: 500 }],
    received: senders.map(sender => Count { sender, stream: "mic", packets: 400 }),
  }
}

fn post_call(call: Str) {
  keys = names.map(name => built.enroll(call, name))
  built.attach(call, names, seconds)
  for who, key in keys {
    built.post_reports(
      key,
      List.filled_by(seconds / interval, i => report(names[who], i * interval)),
    )
  }
}

fn main() {
  var server = built.start_server()
  for call in 0..calls { post_call("c{call}") }
  _ = built.settled_totals()

  // A new process has cached no rows.
  _ = exec.stop(server, :kill, 0s)
  server = built.start_server()

  began = Clock.monotonic()
  of_all = client(token("ENGINEER")).get_json<RelayFaults>("/relay-faults")
  of_one = client(token("SUPPORT")).get_json<Faults>("/calls/c7/faults").rows
  if Clock.monotonic() - began > 1s { panic("the routes took over a second") }

  per_call = names.size * seconds
  if of_all.rows != [Row { certain_seconds: calls * per_call, calls }] {
    panic("the relay's row is wrong")
  }

  verdicts = ["c0", "c1", "c10", "c100", "c101"].map(call => {
    CallVerdict {
      call,
      degraded_seconds: per_call,
      verdict: [Place { relay: "fra" }],
      participants_in_verdict: 0,
    }
  })

  if of_all.call_verdicts != verdicts { panic("the worst calls' verdicts are wrong") }
  if of_one != [Row { certain_seconds: per_call, calls: none }] { panic("the call's row is wrong") }
  if exec.stop(server, :term, 10s) is not :exited(0) { panic("the server didn't stop cleanly") }
}
