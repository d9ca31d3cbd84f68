// When a leader or a candidate asks again for the answers that it lacks.
import ./replica { Replica }
import ./steward { Action }

// Well above the slowest round trip between two regions.
pub const timeout = 1s

const longest_retry_delay = 1m

// Retries slow down during a long outage, but add at most a tenth to a wait of over ten seconds.
pub fn retry_delay(waited: Duration) -> Duration {
  (waited / 10).clamp(timeout, longest_retry_delay)
}

pub type Reminders { stalled_since: Duration = 0s, next_at: Duration? = none }

pub fn Reminders.new() -> Reminders { Reminders {} }

// Starts the schedule again, since the replica has made progress.
pub fn Reminders.restart(edit self, replica: Replica, now: Duration) -> List<Action> {
  @stalled_since = now
  @plan_next(replica, now)
}

pub fn Reminders.send_if_due(edit self, replica: Replica, now: Duration) -> List<Action> {
  if @next_at != now or replica.reminder() is none { return [] }
  var actions = @plan_next(replica, now)
  actions.push(:step(:remind))
  actions
}

fn Reminders.plan_next(edit self, replica: Replica, now: Duration) -> List<Action> {
  if replica.role is :follower { return [] }
  due = now + retry_delay(now - @stalled_since)
  @next_at = due
  [:wake_at(due)]
}

// A candidate that's back from a long outage answers roll calls, so nobody replaces it. Edits would
// wait for its next reminder, which may be a minute away.
pub fn Reminders.hurry_vote(edit self, replica: Replica, now: Duration) -> List<Action> {
  if replica.role is :candidate(_) { @hurry(now) } else { [] }
}

// A quote may be waiting for a leader to commit what it already has. Unlike an edit, it gives that
// leader no new reason to send its log.
pub fn Reminders.hurry_for_quote(edit self, replica: Replica, now: Duration) -> List<Action> {
  has_backlog = replica.role is :leader(_) and replica.committed < replica.log.edits.size
  if has_backlog { @hurry(now) } else { @hurry_vote(replica, now) }
}

fn Reminders.hurry(edit self, now: Duration) -> List<Action> {
  soon = now + timeout
  if @next_at is some(due) and due > soon {
    @next_at = soon
    return [:wake_at(soon)]
  }

  []
}

// Moves on as if those before `until` had been sent and lost, and says when the next is due.
// Returns none if there were none to skip.
pub fn Reminders.skip(edit self, until: Duration) -> Duration? {
  var due = try @next_at
  if due >= until { return none }
  while due < until {
    delay = retry_delay(due - @stalled_since)
    due += if delay == longest_retry_delay { (until - due).round_up(delay) } else { delay }
  }

  @next_at = due
  due
}
