# Notes

## Open questions about the spec
None.

## Rules that must always hold
1. A muted or deliberately paused stream never counts as loss. Nor do packets that may have been
   sent while a receiver had the stream muted or paused, or wasn't reporting it.
2. When the reports fit two of the tested explanations equally well, both are shown.
3. Each participant's degraded second counts once, however many streams suffered.
4. Nobody is blamed for a link that was cleared in that same second, and a missing report is never
   taken for loss. A link that lossy routes cross is cleared by, and only by, a clean route over it
   with a clean stream of the same name as one that's lossy on any of those routes, whoever sent it.
   So a link on which only video was lost is never cleared by audio, or by any stream of another name.
   For this, a route is lossy in every second of its lossy interval. A clean stream on a lossy route
   clears nothing.
5. An accepted report is never lost or changed, and sending reports twice, late or out of order
   gives the same answer.
6. Clients and relays report only as themselves. Only support staff read a call's timeline and
   faults, and only engineers read the totals and the relays' faults.
7. Packets that turn up within 30 seconds aren't counted as lost, and loss that nothing makes up for
   is found. README.md has the rule that decides which is which, and its limits.
8. A participant's degraded second counts at most once for a place, and is never certain for it if an
   equally good explanation does without that place.
9. Once nothing is pending, a call's `degraded_seconds` equals its timeline's total, and the
   engineers' rows add up the calls' rows, however late or often reports and attachments came.
10. Nothing that engineers can read names a participant, but they can tell when a verdict includes
    some. They do see calls' ids, just as the signaling server chose them.
11. Every call in a row's `worst_calls` has exactly one entry in `call_verdicts`, and no other call
    has one.
12. Once nothing is pending, and with no range given, an entry's `degraded_seconds` is the figure that
    support sees for that call, and a relay or a pair is in its verdict just when it's in support's.
    Its `participants_in_verdict` is the number of participants in support's.
13. A relay isn't blamed for losing a stream while one of that name came through it clean, on a clean
    route.
14. A loss's seconds each had packets sent, and together enough to hold it.

## Other rules
Judging streams:
- Trouble is the loss of 5% of a stream in an interval. Loss needs at least 3 lost packets, and a
  clean verdict at least 20 expected ones.
- Clients and relays stamp intervals by a clock that they share, and no skew is corrected.
- Intervals may be up to 30 seconds, and needn't line up.
- Where intervals don't line up, a sender's packets are taken as evenly spread over their interval.
  That's an estimate. For an interval by itself, the share of each of the sender's intervals is
  rounded down. A longer run's shortfall is added up exactly, and rounded down once.
- The start of a long remark can show as loss, if its late packets' surplus is over 30 seconds off.
- In a run, an interval is muted or paused if either end says so for any of its seconds. A report that
  doesn't list the stream breaks a run, as a missing one does.
- A receiver's whole interval is skipped for a stream if any second of it was muted, paused or not
  reported by the sender. So real loss right beside a mute can be missed.
- An interval that only touches a mute or a pause is forgiven one second's packets at that end.
- A route is lossy if any of its streams is. It's clean if one is, and none that should have had 20
  packets or more is over 1% short.
- An episode's edges are only as exact as the receivers' intervals.
- A stream is silent throughout a sender's interval of 0 packets. A loss is never put in a second in
  which all of its lossy streams were silent, and such a second has no say in which of that loss's
  suspects are likeliest. Its route still counts as lossy then, in clearing links and for other losses.
- Seconds are too few for a loss if any lossy stream lost more packets than were sent of it in them.
  The lost packets are those behind its percentage, and the sent ones aren't rounded.

Explaining losses:
- A clean interval can clear a link whatever its length.
- Explanations fit equally well if they explain the same losses with the same number of places. One
  that needs more places isn't shown, though it could be the true one.
- A degraded second belongs to the participant who missed packets, under their region and client
  version. A sender with a bad uplink is named as the cause, but isn't degraded unless they miss
  packets too.
- A participant's uplink and downlink are one place, as are the two directions between two relays.
- Two relays are taken to be linked directly.
- A route always crosses its uplink, its downlink, and the relay of each end whose relay is known, so
  its streams count in clearing those. Unless both are known, it crosses no link between relays, and its
  own losses are `route_unknown`.
- Streams' names are compared exactly, so `Cam` isn't `cam`.
- A place that's the only suspect for some loss gets its own episode, and doesn't count toward the
  limit of four. Unrelated faults get separate episodes too, so episodes can overlap.
- A loss that isn't explained still counts as degraded time.
- A participant's cause comes from the episodes that list them as a receiver. If a certain fault
  accounts for their losses, a tie over someone else's doesn't make it `ambiguous`.

Reporting:
- A signaling server enrolls each participant, and passes them their key.
- Reports and results are never deleted.
- A key lasts 24 hours. Enrolling a participant again replaces their key, and is refused if the
  region or client version differs.
- A batch of reports is saved whole or not at all. A report that overlaps a different one from the
  same participant gets 409, and one that names a sender who isn't enrolled gets 400.
- A report or an attachment may be any age, but can't end over 5 minutes in the future. A client's
  reports have no limit on their number but the 24 hours below.
- Attachments only add up. A relay can't take one back.
- Ids of calls, participants and streams have 1 to 64 letters, digits or `-_.@`. A region or a client
  version has 1 to 64 bytes.
- A call has up to 100 participants, who can each report up to 24 hours. A report lists up to 16 sent
  and 200 received streams, and a batch has up to 120 reports in 2 MB.

Reading:
- A timeline's page ends with the minute that takes it to 500 episodes, and an episode that goes on
  is continued on the next. `from` is rounded down to its minute.
- The participants' figures in a timeline are for the whole call, on every page.
- Degraded minutes are rounded to two places. Degraded seconds are exact.
- In a call's faults, an empty `participant` gets 404, like any other name that isn't in the call.
- The engineers' `pending_minutes` counts every call's, whatever `from` and `to` are.
- The server won't start without all four lists of tokens, or if one token is in two of them.

Calls that were analyzed by earlier rules:
- Their minutes that had trouble, or were still pending, are analyzed again by today's rules, once, and
  are pending until then. So is the minute on each side, since those rules may put a loss across a
  minute's edge. Their other minutes keep their results.
- That work survives a crash, and doesn't hold up new calls. A late report for one of those minutes
  shows when the minute's turn comes.
