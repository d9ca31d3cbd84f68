# Notes

## Rules that must always hold
1. Every office sees the same history of a deal: each log position has one value, for good.
2. A takeover never loses a committed edit. It recovers them all before it adds its own.
3. An edit is committed only when a majority of the leader's region holds it, and needs no other
   region.
4. Nobody takes a deal over or replaces a leader without a majority in every region. Votes don't
   expire, so a region that's wholly unreachable blocks every takeover that it hasn't voted for.
5. A region that doesn't have the deal tries for it only after leading recent edits by the margin,
   even when the leader has failed.
6. No edit is in a history twice, however often it's sent. Once a majority in every region can be
   reached, every edit gets in, whether or not staff gave up on it.
7. In every history, each office's edits are in the order that it made them, with none skipped,
   whatever the network does.
8. With three or more nodes to a region, if one node is cut off once and nothing else goes wrong,
   every edit is confirmed and every quote is answered within 10 seconds. Staff who give up sooner
   miss the answer, but their edit is still confirmed to their office in that time.
9. Whatever the network does, a quote is never stale or made up. It shows exactly the terms as of a
   committed position, which includes every edit committed before it was asked for, and every
   earlier edit that its office made to that deal.
10. A quote needs the leader and a majority of the leader's region, and no other region. It takes no
    position, isn't a recent edit, holds up no edit, and starts no takeover from another region.
11. With `--patience`, no reported wait is longer than that time, and nobody gives up sooner.
12. A run in which nobody gives up prints what it would without `--patience`, and one more line.
13. A replay covers all the activity that it was given, or is refused.

These hold for made-up and replayed deals alike.

## Other rules
- A deal's first leader takes no vote. Made-up deals start in Asia, and take turns among its nodes.
- Recent edits are the last ones that a node knows of, whatever their age: the committed ones, and
  then those that it's still waiting on. A region has to lead every other by the margin.
- Before it asks for votes, a node checks that a majority in every region answers within a second.
  If not, the takeover is reported as blocked, and the leader is left alone. Each check starts
  afresh, so with heavy loss and only a bare majority working, a replacement can take hours.
- The answers to that check tell the node of commits that it has missed, and those count as recent
  edits. So a lead from before an outage doesn't take a deal.
- If a region fails after that check and before it votes, the deal takes no edits until it's back,
  since the old leader has been deposed.
- A node considers a takeover when its staff submit or retry an edit. It drops the attempt if its
  lead is gone by the end of the check. Once it has asked for votes, it goes on until it wins or
  meets a higher ballot.
- A node that hears of an overdue edit within a second of a change of leader starts no takeover from
  another region for a second. That keeps rule 8 when busy offices fight over a deal.
- If two takeovers tie, the deal ends up in the later region of Asia, Europe and the Americas.
- The region that has a deal replaces its own silent leader when an edit from any office is overdue,
  at any margin. An edit is overdue once staff retry it, and with none overdue, nobody is replaced.
  A node counts as the leader from when it asks for votes, so it's replaced in the same way.
- A replacement's attempt is printed with no score, whether or not the region has a lead. Its win,
  loss or block is printed and counted as a takeover's is.
- A leader that answers the check is left alone, even one that asked for votes, or won them, during
  the check or while the caller was cut off. Lost messages can still make it look gone.
- A replacement goes ahead only once the node where staff retried answers that it still lacks the
  edit, and is dropped if the caller sees the edit committed by then. But a leader that fails
  between committing an edit from abroad and telling that region is replaced.
- An edit that's stuck holds up only its own office's later edits to that deal. Those that have
  reached the leader get in as soon as it does. Between offices, edits commit as they reach the
  leader. A takeover may also commit edits that its predecessor had only begun to.
- Edits that an office makes at one instant, as in a rush, are in the order that it submits them.
- Staff retry an unconfirmed edit at their region's next node after a second. Retries slow to a
  tenth of the time waited so far, and at most a minute apart.
- A leader or a candidate reminds nodes that haven't answered on the same schedule, even of an idle
  deal. So a node that's back from an outage hears from it within a minute.
- A wait runs from when an edit is made until a node in its region confirms it.
- A region that's cut off still works inside. A node that's cut off reaches nobody, not even its
  staff, and keeps all its state. Outage times count from midnight UTC on day 1.
- Shifts are 00:00 to 09:00, 08:00 to 17:00 and 15:00 to 24:00 UTC. In a rush, the two offices that
  aren't on duty each make five edits at once.
- A run ends an hour after its last day. Edits and quotes that are still waiting then are shown as
  unanswered and left out of the percentiles, and the exit code is still 0. If their patience runs
  out at that very moment, staff have given up.
- An edit that staff gave up on is resent when their retries would have been, until it's confirmed.
  So it holds up its office's later edits and quotes as any stuck edit does, which can be for up to
  a minute after an outage, and staff may give up on those too.
- A resend makes the edit overdue, as a retry does, however long ago staff gave up. It starts no
  takeover from another region, though the edit still counts as a recent one.
- A quote that staff gave up on isn't asked for again, and a later answer to it has no line.
- Patience is compared with the exact wait, which is then rounded for printing as usual. So with
  `--patience 1990ms`, a wait of 1.98 seconds is printed as `2.0 s`.
- A quote is retried like an edit. An overdue one has a silent leader replaced, and pauses a
  contest, as an overdue edit does. It's overdue until the node where staff retried has the answer.
- When an edit is confirmed, staff at once ask that node for any quote that was waiting for it. That
  isn't a retry, and doesn't change when the next one is due.
- Terms are written as in the edits' lines, so only a price has commas, and only 1 takes a singular
  unit. A history with no committed edit ends with `Final terms: no terms`.
- In an activity file, a comment may be indented, but can't follow an action. A number is only
  digits. A line is bad if it's after day 10,000,000, or if it's no comment and isn't UTF-8.
- Any option but `--activity` may be repeated. Outages add up, and of the others the last counts.
- A line at exactly `24h` is on day 2. Every deal runs to the same end, and a deal's earliest line
  chooses its first leader even if that line is a quote.
