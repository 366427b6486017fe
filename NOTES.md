# Notes

## Open questions about the spec
None.

## Rules that must always hold
1. A muted or deliberately paused stream never counts as loss, and nor does a missing report. Nor do
   packets that may have been sent while a receiver had the stream muted or paused, or wasn't
   reporting it.
2. Packets that turn up within 30 seconds aren't counted as lost, and loss that nothing makes up for
   is found. README.md has the rule that decides which is which, and its limits.
3. A loss is put only in seconds that can hold it. In each of them, one of its lossy streams wasn't
   silent, as a stream is throughout a sender's interval of 0 packets. Together they have at least as
   many packets of each lossy stream as it lost. The lost packets are those behind its percentage, and
   the sent ones aren't rounded.
4. No link, not even a relay, is blamed in a second when it was cleared. A link is cleared by, and only
   by, a clean route over it with a clean stream of the same name as one that's lossy on any route
   over it, whoever sent it. So audio never clears a link on which only video was lost.
5. When the reports fit two of the tested explanations equally well, both are shown. A second is never
   certain for a place if an equally good explanation does without that place.
6. Each participant's degraded second counts once, however many streams suffered, and at most once for
   any one place.
7. An accepted report is never lost or changed, and sending reports or attachments twice, late or out
   of order gives the same answer.
8. Once nothing is pending, the replies agree. A call's `degraded_seconds` equals its timeline's total,
   and the engineers' rows add up the calls' rows. With no range given, an entry in `call_verdicts` has
   the `degraded_seconds` that support sees, just the relays and pairs that are in support's verdict,
   and the number of participants that are.
9. Every call in a row's `worst_calls` has exactly one entry in `call_verdicts`, and no other call has
   one.
10. Clients and relays report only as themselves. Only support staff read a call's timeline and
    faults, and only engineers read the totals and the relays' faults.
11. Nothing that engineers can read names a participant, but they can tell when a verdict includes
    some. They do see calls' ids, just as the signaling server chose them.

## Other rules
Judging streams:
- A stream is clean in an interval only if at least 20 packets were expected.
- A route is lossy if any of its streams is. It's clean if one is, and none that should have had 20
  packets or more is over 1% short. So a clean stream on a lossy route clears nothing.
- For an interval by itself, its share of each of the sender's intervals is rounded down. A longer
  run's shortfall is added up exactly, and rounded down once.
- In a run, an interval is muted or paused if either end says so for any of its seconds. A report that
  doesn't list the stream breaks a run, as a missing one does.
- An interval that only touches a mute or a pause is forgiven one second's packets at that end.
- Streams' names are compared exactly, so `Cam` isn't `cam`.

Explaining losses:
- An episode's edges are only as exact as the receivers' intervals.
- A loss's silent seconds have no say in which of its suspects are likeliest. In clearing links, and
  for other losses, its route counts as lossy in every second of its interval.
- A participant's uplink and downlink are one place, as are the two directions between two relays.
- Two relays are taken to be linked directly. A route crosses that link only if both are known.
- A place that's the only suspect for some loss gets its own episode, and doesn't count toward the
  limit of four. Unrelated faults get separate episodes too, so episodes can overlap.
- A degraded second belongs to the participant who missed packets, under their region and client
  version. A sender with a bad uplink is named as the cause, but isn't degraded unless they miss
  packets too.
- A participant's cause comes from the episodes that list them as a receiver. If a certain fault
  accounts for their losses, a tie over someone else's doesn't make it `ambiguous`.

Reporting:
- A key lasts 24 hours. Enrolling a participant again replaces their key, and is refused if the
  region or client version differs.
- A batch of reports is saved whole or not at all. A report that overlaps a different one from the
  same participant gets 409, and one that lists a stream twice, or names a sender who isn't enrolled,
  gets 400.
- A report or an attachment can't end over 5 minutes in the future.
- Attachments may be any age, and only add up. A relay can't take one back.
- Ids of calls, participants and streams have 1 to 64 letters, digits or `-_.@`. A region or a client
  version has 1 to 64 bytes.
- A call has up to 100 participants. A report lists up to 16 sent and 200 received streams, and a batch
  has up to 120 reports in 2 MB.

Reading:
- Results are never deleted.
- A timeline's page ends with the minute that takes it to 500 episodes, and an episode that goes on
  is continued on the next. `from` is rounded down to its minute.
- The participants' figures in a timeline are for the whole call, on every page.
- Degraded minutes are rounded to two places. Degraded seconds are exact.
- In a call's faults, an empty `participant` gets 404, like any other name that isn't in the call.
- The engineers' `pending_minutes` counts every call's, whatever `from` and `to` are.

Starting:
- The server won't start without all four lists of tokens, or if one token is in two of them.
- When stored calls' troubled minutes are analyzed again, so are those that were still pending, and the
  minute on each side of either kind. Their other minutes keep their results.
- That work survives a crash, and doesn't hold up new calls. A late report for one of those minutes
  shows when the minute's turn comes.
