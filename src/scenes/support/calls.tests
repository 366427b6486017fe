// Sets a call up and plays it. Every request that's made here has to be accepted.
import server/scenarios { TestClient }
import ./requests { attach, got, join, post_reports, report, sent }

pub const trio: List<Text> = ["ann", "bo", "cy"]

pub const quartet: List<Text> = ["ann", "bo", "cy", "di"]

pub type Call { id: Text, start: Int, pub readonly clients: Map<Text, TestClient> = Map() }

// A call that begins at the second `start`, with `names` added to it.
pub fn Call.new(id: Str, names: [Text], relay: Str? = "fra", start: Int = 0) -> Call {
  var call = Call { id, start }
  call.add(names, relay)
  call
}

// Enrolls them, and attaches them to `relay`, unless that's none, for the call's first two minutes.
pub fn Call.add(
  edit self,
  names: [Text],
  relay: Str? = "fra",
  region: Str = "eu",
  version: Str = "1.0",
) {
  for name in names { @clients[name] = join(@id, name, region, version) }
  if relay is some(known) { @attach(known, @start, @start + 120, names) }
}

pub fn Call.attach(self, relay: Str, from: Int, to: Int, names: [Text]) {
  expect attach(relay, @id, from, to, names).status() == 204
}

pub fn Call.post(self, name: Str, batch: [Text]) {
  expect post_reports(@clients[name], batch).status() == 200
}

// Each interval's start, end and packets.
pub type Counts = List<(Int, Int, Int)>

// Intervals that follow one another from second 0.
pub fn intervals(packets: [Int], length: Int = 5) -> Counts {
  List.filled_by(packets.size, i => (i * length, (i + 1) * length, packets[i]))
}

// Reports Ann's mic: what she sent, or else what someone got.
pub fn Call.post_counts(self, name: Str, counts: [(Int, Int, Int)], muted_at: Int? = none) {
  @post(name, counts.map(((from, to, packets)) => {
    state = if from == muted_at { "muted" } else { "active" }
    if name == "ann" { return report(from, to, [sent("mic", packets, state)]) }
    report(from, to, [], [got("ann", "mic", packets, state)])
  }))
}

// Only Ann sends. `counts` is hers, and then Bo's and perhaps Cy's and Di's.
pub fn Call.play_counts(self, counts: [Counts], muted_at: Int? = none) {
  for i, theirs in counts { @post_counts(quartet[i], theirs, muted_at) }
}

// A report of not listening to Ann's mic.
pub fn idle_report(from: Int, to: Int, state: Str = "paused") -> Text {
  report(from, to, [], [got("ann", "mic", 0, state)])
}

// What someone got of Ann's two streams. They've paused her cam if that's none.
pub fn from_ann(mic: Int, cam: Int?) -> List<Text> {
  video = if cam is some(packets) {
    got("ann", "cam", packets)
  } else {
    got("ann", "cam", 0, "paused")
  }

  [got("ann", "mic", mic), video]
}

// Reports ten seconds of sending 500 packets. `heard` has each sender, and how many of theirs came.
pub fn Call.post_round(self, name: Str, from: Int, heard: [(Text, Int)] = []) {
  receives = heard.map(((sender, packets)) => got(sender, "mic", packets))
  @post(name, [report(from, from + 10, [sent("mic", 500)], receives)])
}

// Everyone reports ten seconds of everyone else. `loses` is given a receiver and a sender.
pub fn Call.play_round(self, from: Int, loses: fn(Str, Str) -> Bool) {
  names = @clients.keys()
  for name in names {
    others = names.filter(other => other != name)
    heard = others.map(other => (copy other, if loses(name, other) { 400 } else { 500 }))
    @post_round(name, from, heard)
  }
}

// What one of the trio reports for 10 s in which Ann's uplink drops 30% of both her streams.
pub fn trio_report(name: Str, from: Int) -> Text {
  receives = trio.filter(other => other != name).flat_map(other => {
    ["cam", "mic"].map(stream => got(other, stream, if other == "ann" { 700 } else { 1000 }))
  })

  report(from, from + 10, [sent("cam", 1000), sent("mic", 1000)], receives)
}
