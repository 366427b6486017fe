# Reviews

The three bugs in the first two reviews are fixed. The owner has decided that their nine questions all
stand as built, and README.md gives those limits.

## 2027-01-08, of bc2b752

One bug was found. In the cases below, times are seconds from a whole hour, everyone is attached to
fra, and Ann sends one stream, mic, which is active unless a case says otherwise.

### Bug: a loss is put in seconds when nothing was sent, and the wrong places are blamed

**Input.** Ann is silent, but not muted, for the first ten seconds.

| Who | Reports |
|-|-|
| Ann | sends 0 in 0–10, and 1,000 in 10–30 |
| Cy | gets 0 in 0–10, and 1,000 in 10–30 |
| Bo and Di | each get 800 in 0–30 |

**The right answer** is Bo's downlink and Di's downlink. Cy got every packet that Ann sent, so neither
her uplink nor fra dropped any. All 200 of each one's lost packets were sent in 10–30, and step 3 in
README.md says that a loss isn't left in seconds that are "too few to have lost so much". No packet
can have been lost in 0–10.

**What it did.** There's one episode, from 0 to 10, at 20%, in which Ann's uplink and fra tie. There's
none in 10–30, and neither downlink is named anywhere. Bo and Di each have 10 `ambiguous` seconds. The
call's verdict is Ann and fra, and engineers see fra as its verdict. It does the same if Ann sends 10
or 19 packets in 0–10 and everyone gets that many more. With 20, it names both downlinks.

- **It happens with 5-second intervals too,** which README.md recommends. For ten minutes, Ann sends
  250 packets in 10–15, 25–30 and so on, and 0 in her other intervals. Cy's counts are the same as
  hers. Bo and Di report 2–7, 7–12 and so on, and get 80% of what she sent in those seconds. The
  episodes are 7–10, 15–17, 22–25 and so on, when she's silent. Ann and fra each get 390 possible
  seconds and are the verdict. Bo and Di get no row.
- **One bad downlink is enough to spoil a verdict.** Ann sends 0 in 0–20 and 500 in 20–30, Cy's counts
  are the same, and Bo gets 400 in 0–30. The verdict should be Bo. It's Bo, Ann and fra.

### For the owner to decide

These follow the rules as they're written, but could mislead a user. Each was seen on the built server.

1. **Should a gap in one person's reports shorten other people's trouble, and move the blame?** Ann
   sends 1,500 in 0–30. Bo and Di each get 1,350. Cy gets everything, in 5-second intervals. That's two
   bad downlinks, for 30 seconds each. If Cy's 10–15 is missing or paused, it's 5 seconds each, the
   verdict is Ann and fra, and no downlink is named. Without Di, the same happens to Bo if Cy loses 25
   packets in 10–15, though Bo lost 150. README.md doesn't list this among its limits.
2. **Should a healthy call be able to count against a relay?** Three people send 50 packets a second
   for a minute, and report every second. Everything arrives 100 ms late, so everyone gets 45 in 0–1,
   and 50 after that. fra gets 3 *certain* seconds, and is the call's verdict. This is the settled limit
   on a long remark's start, but every such call would add to the engineers' ranking. With 5-second
   intervals, that delay shows nothing. A delay that grows by 300 ms for a minute does show, as 6% loss.
3. **Should a surplus that's only an estimate excuse real loss?** Ann unmutes at 2, so she reports 150,
   muted, for 0–5, and then 250 every 5 seconds. Bo reports 2–7, 7–12 and so on, and gets 250 in each,
   but 190 in 27–32. Nothing is shown. Without the mute, it's 24% loss. With a muted interval of 30
   seconds, 25 seconds of 20% loss after it were missed. README.md's limit for a pause sounds shorter.
4. **Should "certain" be said when a likely explanation has one more place?** Ann and Bo each have a bad
   uplink, and Cy only listens. fra gets 30 certain seconds, and neither uplink is named.
5. **May an engineer work out who had trouble?** If a participant is the only one with their region or
   client version, a row of `/degraded-minutes` is theirs alone. No name is shown.
6. **Should a repeated attachment delay results?** Posting the same hour's attachment again has 62
   minutes analyzed again. In a call of 100, a new loss then took 14 seconds to show, or 47 with
   1-second intervals, in place of 5. A relay that keeps posting "from joining until now" would do that.

The other limits in README.md are as it says. Each of these gave a wrong answer with no warning: a
pause that hides a surplus (40% false loss), speech in 30-second intervals that don't line up (100%),
a clock that's 3 seconds off beside a mute (60%), a long clean interval and a second fault (both blame
a downlink for an uplink's loss), and a minute of total loss between a pause and a missing report (not
shown). The question in NOTES.md, about participants in an engineer's verdict, is still open.

### Tried, with nothing found

- 1,200 random calls were compared with a separate model of the rules in README.md and NOTES.md. They
  had 2 to 6 people, up to 3 relays, handovers, mutes, pauses, missing reports and uneven intervals.
  Their 22,000 posts were shuffled, partly repeated and sent by 8 callers at once, with 3 kills. Each
  second's explanations, the causes, the calls' rows, the totals, the worst calls and their verdicts all
  agreed, also with `from` and `to`. The model places a loss as the code does, so it shares the bug.
- 400 such calls agreed too when they were begun on the build from before places were ranked, and
  finished on this one, with a kill soon after the upgrade.
- Two-minute calls of 100 people, with 198 streams each, 1-second intervals and 7 patterns of heavy
  loss, had nothing pending within 13 seconds, in under 400 MB. A 24-hour call of 100, with 6 speakers,
  had the right total and 29 pages that missed nothing. Each route's first reply took under 0.2 seconds.
- Every route as a stranger and as each role, idempotency keys, overlapping reports, odd names, labels,
  times and queries, a token that's listed twice, a second server on the same data, and README.md's
  example.

A full disk and damaged data files weren't tried.

## 2027-01-08, a second review, of 2f44a39

Two more bugs were found. The code hasn't changed, so the one above is still there. The cases are
written as above.

### Bug 1: a relay is blamed though a clean stream went through it, if that stream's other end has no known relay

**Input.** Ann, Bo and Di are attached to fra. No relay has said that Cy is attached. For ten minutes,
in every 5-second interval, Ann sends 250, Cy gets all 250, and Bo and Di each get 225.

**The right answer** is Bo's downlink and Di's downlink. Ann is on fra alone, so every packet that Cy
got went through fra, wherever Cy was. By rule 4 in NOTES.md and step 2 in README.md, that clears fra.
The program gives this answer itself if Cy is on fra, and also if Cy is on iad.

**What it did.** There's one episode, 0–600, which is `explained`, by fra alone. fra gets 1,200
*certain* seconds, and is the verdict for both support and engineers. Bo's and Di's cause is `relay`,
and neither downlink is named. Nothing says that an attachment is missing. It does the same if both fra
and iad say that Cy is attached.

- **A short handover is enough.** Everyone reports 0–30. Ann sends 1,500, Cy gets them all, and Bo and
  Di each get 1,350. Cy is on fra for 0–13, and on iad for 10–30. The only episode is 10–13, and fra is
  certain and is the verdict. Bo and Di have 3 degraded seconds each. A gap in place of the overlap does
  the same. If Cy moves at exactly 10, or at 13, it names both downlinks, for 30 seconds each.
- **So is one fault.** Ann, Bo and Cy all send, and Bo's connection drops 20% each way. Ann and Cy get
  all of each other's, and Cy's relay isn't known. The verdict should be Bo. It's Bo and fra.

### Bug 2: a loss is put in too few seconds to hold it, and a bad downlink goes unnamed

**Input.** Ann sends 500 in each of 0–10, 10–20 and 20–30. Cy gets 500, 450 and 500 of those. Bo gets
950 in 0–30.

**The right answer** has Bo's downlink in 0–10 and 20–30, and 30 degraded seconds for him. He lost 550
packets, and only 500 were sent in 10–20. NOTES.md says that a loss lasts at least as long as its
packets took to send, which is exactly 11 seconds here, so by step 3 those ten are too few.

**What it did.** There's one episode, 10–20, in which Ann's uplink and fra tie. Bo has 10 `ambiguous`
seconds, and no row. It does the same if he gets 946. With 945 it's right, so the range is narrow.

- With 1-second intervals, Ann sends 50 in each from 0 to 30, and Cy gets them all but 5 in 10–11. Bo
  gets 1,400 in 0–30. His 100 lost packets are put in that one second, and the verdict is Ann and fra.
  It should be Bo alone, as it is if he gets 1,395.

### For the owner to decide

These follow the rules as they're written, but could mislead a user. Each was seen on the built server.

1. **Should a relay be certain just because no route counts as clean?** Four people each send 250 every
   5 seconds for a minute. Bo and Di get 125 of everyone's. If Ann and Cy get 248, it's the two
   downlinks. If they get 247, fra has 120 certain seconds, and no downlink is named. It's the same in a
   quiet call, where everyone sends 12, Ann and Cy get all 12, and Bo and Di get none.
2. **Should a slow stream's total loss be missed?** Three people each send 2 packets a second, and report
   every second. Bo gets nothing for two minutes, and nothing is shown, since no interval lost 3 packets.
   With 5-second intervals he has 120 degraded seconds. README.md recommends "5 seconds or less".
3. **Should support be told when someone's reports stop?** Bo's connection is dead in 10–40, and he never
   posts those intervals. Ann and Cy report 0 of his active stream. There's no episode, and the only sign
   is his `reported_seconds`. If a receiver lists `Mic` for the sender's `mic`, the report is accepted,
   and total loss leaves no sign at all.

### Tried, with nothing found

- 600 calls were simulated packet by packet, each with one known fault, in place of a model of the
  rules. They had 3 to 6 people, audio and video, one or two relays, and 5-second intervals, with
  staggering, mutes, joins and leaves, or a handover. In the 585 that showed loss, the verdict had the
  true place. In the other 15, the fault dropped just 10%, or the call had joins or a handover.
- Damaged data: the store's files were cut short, emptied, removed or had bits flipped, in 51 ways. Each
  time the server refused to start, answered with an error, or gave the same 698 sampled replies.
- A full disk, imitated by a limit on file size. Each of 102 accepted batches was kept, none of 258
  refused ones was, and analysis went on once there was room. A data folder that's reached through a
  link works, and one that's replaced while in use has writes refused with 503.
- 1,000 live calls of three, each posting every 5 seconds for 90, had results within 8 seconds on
  average, and the exact total. With 8,000 troubled half-hour calls stored, `/relay-faults` took 0.34
  seconds, which grows in step with the calls.
- 100 batches of nearly 2 MB at once were all accepted. A seven-minute call of 100 on four relays, with
  198 lossy streams each, and both 1-second and 30-second intervals, had the right total. It was posted
  in 29 seconds, and had nothing pending 65 seconds later, in under 420 MB.
