# Notes

## Open questions
- **Does the margin also apply when a leader fails?** SPEC.md says that a region tries only after
  leading by the margin, and gives no exception, so there is none here, even for the failed leader's
  own region. If no region leads, edits wait until one does or the leader is back. With
  `--deals 1 --outage asia-1 8h 25h`, one failed node keeps staff waiting for over three hours. The
  alternative is to let the leader's own region replace it without a lead.
- **What are "recent edits", and who has to be led?** Here they're the last few edits of the deal
  that a node knows of: the committed ones, and then those that it's still waiting on. Without the
  waiting ones, nobody could ever replace a failed leader. A region has to lead every other region
  by the margin, and not just the one that has the deal. Age doesn't matter, so with
  `--deals 1 --outage europe 8h 22h`, Europe takes the deal at 22:00 on its backlog, five hours after
  it closed. The alternative is to count only the edits that were made last.
- **Does a region block a takeover that it has already voted for?** Here it doesn't. With
  `--deals 1 --outage asia 42995600ms 14h --outage americas 12h 18h`, Europe wins at 14:00, when the
  Americas have been unreachable for two hours. No edit is lost by that. The alternative is for votes
  to expire, which would put that takeover off until 18:00.

## Rules that must always hold
1. Every office sees the same history of a deal: each log position has one value, for good.
2. A takeover never loses a committed edit. It recovers them all before it adds its own.
3. An edit is committed only when a majority of the leader's region holds it, and needs no other
   region.
4. Nobody takes a deal over without a majority in every region, so a region that's wholly
   unreachable blocks takeovers.
5. A region tries to take a deal only when it leads the recent edits by the margin.
6. No edit is in a history twice, however often it's sent, and once the network works, every edit
   gets in.
7. In every history, each office's edits are in the order that it made them, with none skipped,
   whatever the network does.

## Other rules
- A deal starts with a leader in Asia, which takes no vote. Deals take turns among Asia's nodes.
- Before it asks for votes, a node checks that a majority in every region answers within a second.
  If not, the takeover is reported as blocked, and the leader is left alone.
- The answers to that check tell the node of commits that it has missed, and those count as recent
  edits. So a lead from before an outage doesn't take a deal.
- If a region fails after that check and before it votes, the deal takes no edits until it's back,
  since the old leader has been deposed. Votes that arrived before an outage still count.
- A node considers a takeover when its staff submit or retry an edit. It drops the attempt if its
  lead is gone by the end of the check. Once it has asked for votes, it goes on until it wins or
  meets a higher ballot.
- If two takeovers tie, the deal ends up in the later region of Asia, Europe and the Americas.
- A leader is replaced from its own region only if, at the end of the check, the node still hasn't
  seen the retried edit committed, and the leader hasn't answered. That also protects a neighbor
  that asked for votes, or won them, during the check or while the node was cut off. Lost messages
  can still make a working leader look gone.
- An edit that's stuck holds up only its own office's later edits to that deal. Those that have
  reached the leader get in as soon as it does. Between offices, edits commit as they reach the
  leader. A takeover may also commit edits that its predecessor had only begun to.
- Edits that an office makes at one instant, as in a rush, are in the order that it submits them.
- Staff retry an unconfirmed edit at their region's next node after a second. Retries slow to a
  tenth of the time waited so far, and at most a minute apart.
- A wait runs from when an edit is made until a node in its region confirms it.
- A region that's cut off still works inside. A node that's cut off reaches nobody, not even its
  staff, and keeps all its state. Outage times count from midnight UTC on day 1.
- Shifts are 00:00 to 09:00, 08:00 to 17:00 and 15:00 to 24:00 UTC. In a rush, the two offices that
  aren't on duty each make five edits at once.
- A run ends an hour after its last day. Edits that are unconfirmed then are shown as unanswered and
  left out of the percentiles, and the exit code is still 0.
