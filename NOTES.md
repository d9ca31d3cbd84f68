# Notes

## Rules that must always hold
1. Every office sees the same history of a deal: each log position has one value, for good.
2. A takeover never loses a committed edit. It recovers them all before it adds its own.
3. An edit is committed only when a majority of the leader's region holds it, and needs no other
   region.
4. Nobody takes a deal over or replaces a leader without a majority in every region. Votes don't
   expire, so a region that's wholly unreachable blocks every takeover that it hasn't voted for.
5. A region that doesn't have the deal tries for it only after leading recent edits by the margin,
   even when the leader has failed.
6. No edit is in a history twice, however often it's sent. Once a majority in every region can be
   reached, every edit gets in, whether or not staff gave up on it.
7. In every history, each office's edits are in the order that it made them, with none skipped,
   whatever the network does.
8. With three or more nodes to a region, if one node is cut off once and nothing else goes wrong,
   every edit is confirmed and every quote is answered within 10 seconds. Staff who give up sooner
   miss the answer, but their edit is still confirmed to their office in that time.
9. Whatever the network does, a quote is never stale or made up. It shows exactly the terms as of a
   committed position, which includes every edit committed before it was asked for, and every
   earlier edit that its office made to that deal.
10. A quote needs the leader and a majority of the leader's region, and no other region. It takes no
    position, isn't a recent edit, holds up no edit, and starts no takeover from another region.
11. With `--patience`, no reported wait is longer than that time, and nobody gives up sooner.
12. A run in which nobody gives up prints what it would without `--patience`, and one more line.
13. A replay covers all the activity that it was given, or is refused.

## Other rules

### Retries and waits
- An edit or a quote with no answer is sent again after a second, to its region's next node. Retries
  slow to a tenth of the time waited so far, and are at most a minute apart. From the first one it's
  *overdue*, until the node that it was sent to has the commit or the answer.
- Once staff give up, an edit keeps that schedule and stays overdue. It still counts as a recent
  edit, but starts no takeover from another region. A late answer to a quote has no line.
- A leader or a candidate reminds nodes that haven't answered on the same schedule, even of an idle
  deal.
- An edit that's stuck holds up only its own office's later edits and quotes of that deal. When it's
  confirmed, staff at once ask that node for those quotes, which isn't a retry and moves none.
- Between offices, edits commit as they reach the leader. A takeover may also commit edits that its
  predecessor had only begun to.
- A wait runs from when an edit is made until a node in its region confirms it. Patience is compared
  with the exact wait, before it's rounded.

### Takeovers
- Recent edits are the last ones that a node knows of, whatever their age: its history, then the
  commits that its roll call's answers tell of, then the edits that it's still waiting on. So a lead
  from before an outage doesn't take a deal.
- A node considers taking a deal from another region when its staff submit or retry an edit, and
  drops the attempt if its lead is gone by the end of the roll call.
- A roll call lasts a second, and each starts afresh. Without a majority in every region, the
  takeover is reported as blocked, and the leader is left alone.
- Once a node has asked for votes, it counts as the leader, and goes on until it wins or meets a
  higher ballot. A tie goes to the later region of Asia, Europe and the Americas.
- A region replaces its own leader just when an edit or a quote from any office is overdue, and that
  leader doesn't answer the roll call, even if only through lost messages. One that answers is left
  alone, however lately it came to lead. A replacement is counted as a takeover, but has no score.
- A replacement is dropped if the caller sees the overdue edit committed during the roll call. But a
  leader that fails between committing an edit from abroad and telling that region is replaced.
- A node that hears of an overdue edit or quote within a second of a change of leader starts no
  takeover from another region for a second. That keeps rule 8 when busy offices fight over a deal.

### The simulated day
- A region that's cut off still works inside. A node that's cut off reaches nobody, not even its
  staff, and keeps all its state.
- Made-up deals start in Asia, and take turns among its nodes. Shifts are 00:00 to 09:00, 08:00 to
  17:00 and 15:00 to 24:00 UTC. In a rush, the two offices that aren't on duty each make five edits
  at once, which keep the order that they're submitted in.
- Every deal's run ends an hour after the last day. Edits and quotes that are still waiting then are
  shown as unanswered and left out of the percentiles, and the exit code is still 0. If their
  patience runs out at that very moment, staff have given up.

### Input and output
- Any option but `--activity` may be repeated. Outages add up, and of the others the last counts.
- In an activity file, a comment may be indented, but can't follow an action. A number is only
  digits. A line at exactly `24h` is on day 2. A line is bad if it's after day 10,000,000, or if
  it's no comment and isn't UTF-8.
- In edits and terms, only a price has commas, and only 1 takes a singular unit. A replayed history
  with no committed edit ends with `Final terms: no terms`.
