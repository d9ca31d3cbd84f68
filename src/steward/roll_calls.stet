// A roll call: what a node asks before it tries for a deal, what the others answer, and what it
// makes of their answers.
part of steward

// The id of an edit or a quote that has had to be sent again, and the node that it was sent to.
pub data Retry { id: Int, node: NodeId, is_quote: Bool = false }

// Any node can see that an edit is committed, but only a quote's own node hears its answer.
fn Retry.is_settled(self, replica: Replica, clerk: Clerk) -> Bool {
  if @is_quote {
    @node == replica.id and not clerk.owed.has(@id)
  } else {
    replica.has_committed(@id)
  }
}

pub data Question {
  started: Duration,
  committed: Size,  // The length of the caller's history.
  retry: Retry?,
}

// The caller may have been cut off for hours, so an answer says what has happened without it.
pub data Answer {
  started: Duration,
  promised: Ballot,
  missed: List<Edit>,      // The sender's history, from where the caller's ended.
  is_retry_settled: Bool,  // Whether the sender has the retried edit, or the quote's answer.
}

fn answer_to(question: Question, replica: Replica, clerk: Clerk) -> Answer {
  Answer {
    started: question.started,
    promised: replica.promised,
    missed: replica.history()[min(question.committed, replica.committed)..],
    is_retry_settled: question.retry is some(retry) and retry.is_settled(replica, clerk),
  }
}

// Votes depose the leader even if there are too few of them to elect another. So before a node asks
// for any, it checks that enough nodes answer. A blocked takeover then leaves the leader working.
data RollCall {
  started: Duration,
  had_lead: Bool,  // Whether this region's staff started it, and the region seemed to lead.
  retry: Retry?,   // The retry that started it, until that retry's node says that it's settled.

  // Whether that retry is from abroad, of an edit that was in this node's history already. A leader
  // can fail after it has told its neighbors of a commit, and before other regions hear.
  is_unannounced: Bool,
  present: Set<NodeId> = Set(),
  promised: Ballot,         // The highest that this node began with, or any answer has had.
  missed: List<Edit> = [],  // The longest that any answer has had.
}

// The deal may have moved unnoticed, so the answers count too.
fn RollCall.latest(self, replica: Replica) -> Ballot { max(replica.promised, @promised) }

// A commit that only other answers have doesn't count, since a failed leader will never send it.
fn RollCall.is_overdue(self, replica: Replica, clerk: Clerk) -> Bool {
  @retry is some(retry) and (@is_unannounced or not retry.is_settled(replica, clerk))
}

// A leader in this region is as close as one can be, so it's only replaced if it seems to be gone.
fn RollCall.has_cause(self, replica: Replica, clerk: Clerk) -> Bool {
  leader = @latest(replica).leader
  if leader.region != replica.id.region { return @had_lead }
  @is_overdue(replica, clerk) and not @present.has(leader)
}

spec fn longer(a: [Edit], b: [Edit]) -> [Edit] {
  if b.size > a.size { b } else { a }
}

spec fn latest_leader(replica: Replica, call: RollCall, answer: Answer) -> NodeId {
  max(replica.promised, max(call.promised, answer.promised)).leader
}

// With this answer, a majority in every region is present.
spec fn completes(replica: Replica, call: RollCall, from: NodeId, answer: Answer) -> Bool {
  answer.started == call.started and every region in 0..replica.layout.regions {
    is_majority(replica.layout, region, node => node == from or call.present.has(node))
  }
}

// The node where staff retried says that it has their edit or answer now.
spec fn settles(call: RollCall, from: NodeId, answer: Answer) -> Bool {
  call.retry is some(retry) and retry.node == from and answer.is_retry_settled
}

spec fn knows_settled(replica: Replica, clerk: Clerk, retry: Retry) -> Bool {
  if not retry.is_quote { return has_id(replica.history(), retry.id) }
  retry.node == replica.id and not clerk.owed.has(retry.id)
}

// The leader is in this region and hasn't answered. The node where staff retried has answered that
// it lacks their edit or answer, and this node hasn't seen it arrive during the roll call.
spec fn is_neighbor_gone(
  replica: Replica,
  clerk: Clerk,
  call: RollCall,
  from: NodeId,
  answer: Answer,
) -> Bool {
  leader = latest_leader(replica, call, answer)
  retry = call.retry else return false
  leader.region == replica.id.region
    and not (from == leader or call.present.has(leader))
    and (from == retry.node or call.present.has(retry.node))
    and not settles(call, from, answer)
    and (call.is_unannounced or not knows_settled(replica, clerk, retry))
}

spec fn begins(replica: Replica, stimulus: Stimulus, call: RollCall) -> Bool {
  call.missed.is_empty() and match stimulus {
    :requested(:save(entry), sending) => {
      call.promised == replica.promised
        and not (call.had_lead and sending is :resend)
        and not call.is_unannounced
        and if sending is :first {
          call.retry is none
        } else {
          call.retry == Retry { id: entry.id, node: replica.id }
        }
    }
    :requested(:ask(quote), :retry | :resend) => {
      call.promised == replica.promised
        and not call.had_lead
        and call.retry == Retry { id: quote.id, node: replica.id, is_quote: true }
    }
    :heard(_, :overdue(retry, promised)) => {
      call.promised == max(replica.promised, promised)
        and not call.had_lead
        and call.is_unannounced
          == (retry.node.region != replica.id.region and has_id(replica.history(), retry.id))
        and call.retry == retry
    }
    else => false
  }
}

spec fn remembers(earlier: RollCall, stimulus: Stimulus, call: RollCall) -> Bool {
  call.started == earlier.started
    and call.had_lead == earlier.had_lead
    and call.is_unannounced == earlier.is_unannounced
    and call.present.has_all(earlier.present)
    and if stimulus is :heard(from, :present(answer)) and answer.started == call.started {
      call.present.has(from)
        and call.missed == longer(earlier.missed, answer.missed)
        and call.promised == max(earlier.promised, answer.promised)
        and if settles(earlier, from, answer) {
          call.retry is none
        } else {
          call.retry == earlier.retry
        }
    } else {
      call.missed == earlier.missed
        and call.promised == earlier.promised
        and call.retry == earlier.retry
    }
}
