# Notes

## Open questions about the spec
- **Whose second is degraded?** We count it for the participant who missed packets, under that
  participant's region and client version. A sender with a bad uplink is named as the cause, but
  isn't degraded unless they miss packets too.
- **How much loss is trouble?** The spec gives no threshold. We use 5% of a stream in an interval.
- **Where do clients get credentials?** We assume a signaling server, which enrolls each participant
  and passes them a key.
- **How long is data kept?** The spec doesn't say, so reports and results are never deleted.

## Rules that must always hold
1. A muted or deliberately paused stream never counts as loss.
2. When the reports fit two of the tested explanations equally well, both are shown.
3. Each participant's degraded second counts once, however many streams suffered.
4. Nobody is blamed for a link that carried a stream cleanly in that same second, and a missing
   report is never taken for loss.
5. An accepted report is never lost or changed, and sending reports twice, late or out of order
   gives the same answer.
6. Clients and relays report only as themselves. Only support staff read a call's timeline, and only
   engineers read the totals.
