// The ways in which a replica may change, and what it may say. Each step of a replica is proved to
// be one of these moves, and the safety proof knows nothing else about its code.
import ./edits { Edit, has_no_repeats, is_in_order }
import ./messages { Mark, Message, Tail }
import ./quorum { NodeId, is_wide_quorum }
import ./replica { Replica, is_held }

pub spec fn is_same_node(before: Replica, after: Replica) -> Bool {
  after.id == before.id and after.layout == before.layout
}

pub spec fn keeps_log(before: Replica, after: Replica) -> Bool {
  after.log.edits == before.log.edits and after.accepted == before.accepted
}

// A replica keeps its role until it gives way to a higher ballot.
pub spec fn stays_or_follows(before: Replica, after: Replica) -> Bool {
  (after.promised == before.promised and identical(after.role, before.role))
    or (after.promised > before.promised and after.role is :follower)
}

pub spec fn waits(before: Replica, after: Replica) -> Bool {
  keeps_log(before, after)
    and after.committed == before.committed
    and stays_or_follows(before, after)
}

pub spec fn campaigns(before: Replica, after: Replica) -> Bool {
  keeps_log(before, after)
    and after.committed == before.committed
    and after.promised > before.promised
    and after.promised.leader == before.id
    and after.role is :candidate(voters)
    and voters.is_empty()
}

pub spec fn appends(before: Replica, after: Replica) -> Bool {
  before.role is :leader(_)
    and identical(after.role, before.role)
    and after.promised == before.promised
    and after.accepted == before.accepted
    and after.committed == before.committed
    and before.log.edits.is_prefix_of(after.log.edits)
    and (not has_no_repeats(before.log.edits) or has_no_repeats(after.log.edits))
    and (not is_in_order(before.log.edits) or is_in_order(after.log.edits))
}

// `edits` is the replica's log or the one that the tail ends, whichever is further on.
pub spec fn merges(before: Replica, tail: Tail, edits: [Edit], reached: Mark) -> Bool {
  if tail.end <= before.mark() {
    return reached == before.mark() and edits == before.log.edits
  }

  kept = if tail.end.ballot == before.accepted { before.log.edits.size } else { before.committed }
  reached == tail.end
    and tail.from() <= kept <= tail.end.length
    and kept <= before.log.edits.size
    and edits == before.log.edits[..kept] + tail.excerpt.edits()[kept - tail.from()..]
}

pub spec fn accepts(before: Replica, after: Replica, tail: Tail, committed: Size) -> Bool {
  stays_or_follows(before, after)
    and after.promised == tail.end.ballot
    and merges(before, tail, after.log.edits, after.mark())
    and after.committed == max(before.committed, committed)
}

pub spec fn counts_vote(before: Replica, after: Replica, from: NodeId, tail: Tail) -> Bool {
  :candidate(earlier) = before.role else return false
  after.promised == before.promised and after.committed == before.committed and match after.role {
    :follower => false
    :candidate(voters) => {
      merges(before, tail, after.log.edits, after.mark())
        and every node in voters { node == from or earlier.has(node) }
    }
    :leader(term) => {
      merges(before, tail, after.log.edits, term.recovered)
        and (every node in term.voters { node == from or earlier.has(node) })
        and is_wide_quorum(after.layout, term.voters)
        and after.accepted == after.promised
        and term.held.is_empty()
    }
  }
}

pub spec fn counts_answer(before: Replica, after: Replica, from: NodeId, mark: Mark) -> Bool {
  :leader(earlier) = before.role else return false
  :leader(term) = after.role else return false
  keeps_log(before, after)
    and after.promised == before.promised
    and mark.ballot == after.promised
    and identical(term.voters, earlier.voters)
    and term.recovered == earlier.recovered
    and (every node, length in term.held {
      earlier.held.get(node) == length or (node == from and length == mark.length)
    })
    and after.committed >= before.committed
    and (after.committed == before.committed
      or is_held(after.layout, after.id.region, term.held, after.committed))
}

pub spec fn responds(before: Replica, after: Replica, from: NodeId, message: Message) -> Bool {
  waits(before, after) or match message {
    :promise(ballot, tail) => ballot == before.promised and counts_vote(before, after, from, tail)
    :accept(tail, committed) => accepts(before, after, tail, committed)
    :accepted(mark, _) => counts_answer(before, after, from, mark)
    :prepare(_, _) | :behind(_, _) | :refused(_) => false
  }
}

pub spec fn is_tail_of(sender: Replica, tail: Tail) -> Bool {
  tail.end == sender.mark() and tail.excerpt.edits() == sender.log.edits[tail.from()..]
}

// The message describes its sender, as it is when it sends it.
pub spec fn describes(sender: Replica, message: Message) -> Bool {
  match message {
    :promise(ballot, tail) => ballot == sender.promised and is_tail_of(sender, tail)
    :accept(tail, committed) => is_tail_of(sender, tail) and committed == sender.committed
    :accepted(mark, _) => mark == sender.mark() and sender.accepted == sender.promised
    :prepare(_, _) | :behind(_, _) | :refused(_) => true
  }
}
