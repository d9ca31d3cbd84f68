# Notes

## Open questions
- **Does the margin also apply when a leader fails?** SPEC.md says that a region tries only after
  leading by the margin, and gives no exception, so there is none here, even for the failed leader's
  own region. If no region leads, edits wait until one does or the leader is back.
- **What are "recent edits", and who has to be led?** Here they're the last few edits of the deal
  that a node knows of: the committed ones, and then those that it's still waiting on. Without the
  waiting ones, nobody could ever replace a failed leader. A region has to lead every other region
  by the margin, and not just the one that has the deal.

## Rules that must always hold
1. Every office sees the same history of a deal: each log position has one value, for good.
2. A takeover never loses a committed edit. It recovers them all before it adds its own.
3. An edit is committed only when a majority of the leader's region holds it, and needs no other
   region.
4. Nobody takes a deal over without a majority in every region, so a region that's wholly
   unreachable blocks takeovers.
5. A region tries to take a deal only when it leads the recent edits by the margin.
6. No edit is in a history twice, however often it's sent, and once the network works, every edit
   gets in.
