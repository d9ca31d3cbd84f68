// Ties replicas and messages to the record of the past, and proves that whatever move a replica
// makes, the record can take it in.
import ./edits { Edit }
import ./messages { Ballot, Mark, Message, Tail }
import ./moves
import ./past { Holding, Past, Promise, Reign, agree, committed_edits_survive }
import ./quorum { NodeId }
import ./replica { Replica, Term, is_held }

pub spec fn has_log(past: Past, edits: [Edit], mark: Mark) -> Bool {
  past.has_mark(mark)
    and mark.length == edits.size
    and agree(edits, past.written(mark.ballot), mark.length)
}

pub spec fn has_tail(past: Past, tail: Tail) -> Bool {
  past.has_mark(tail.end)
    and tail.excerpt.edits() == past.written(tail.end.ballot)[tail.from()..tail.end.length]
}

// The record bears the message out.
pub spec fn is_true(past: Past, from: NodeId, message: Message) -> Bool {
  match message {
    :promise(ballot, tail) => {
      has_tail(past, tail) and tail.end.ballot <= ballot and past.vouches(from, ballot, tail.end)
    }
    :accept(tail, committed) => {
      has_tail(past, tail)
        and committed <= tail.end.length
        and past.has_committed(tail.end.ballot, committed)
    }
    :accepted(mark, _) => past.holdings.has(Holding { node: from, mark })
    :prepare(_, _) | :behind(_, _) | :refused(_) => true
  }
}

// The replica hasn't gone back on anything that the record has it doing.
pub spec fn stands_by(past: Past, replica: Replica) -> Bool {
  (every ballot: Ballot {
    if past.promises.has(Promise { node: replica.id, ballot }) { ballot <= replica.promised }
  })
    and (every mark: Mark {
      if past.holdings.has(Holding { node: replica.id, mark }) { mark <= replica.mark() }
    })
    and every ballot, _ in past.reigns { ballot.leader != replica.id or ballot <= replica.promised }
}

pub spec fn reign_of(replica: Replica, term: Term) -> Reign {
  Reign { voters: term.voters, recovered: term.recovered, edits: replica.log.edits }
}

// Only a leader commits under its ballot, so it knows of all such commits.
pub spec fn knows_own_commits(past: Past, leader: Replica) -> Bool {
  every commit, _ in past.commits {
    commit.ballot != leader.promised or commit.length <= leader.committed
  }
}

// The record has all that the replica knows.
pub spec fn fits(past: Past, replica: Replica) -> Bool {
  replica.layout == past.layout
    and past.layout.has(replica.id)
    and stands_by(past, replica)
    and has_log(past, replica.log.edits, replica.mark())
    and replica.committed <= replica.log.edits.size
    and past.has_committed(replica.accepted, replica.committed)
    and match replica.role {
      :follower => true
      :candidate(voters) => {
        replica.promised.leader == replica.id
          and not past.reigns.has(replica.promised)
          and every node in voters { past.vouches(node, replica.promised, replica.mark()) }
      }
      :leader(term) => {
        replica.promised.leader == replica.id
          and replica.accepted == replica.promised
          and identical(past.reigns[replica.accepted], reign_of(replica, term))
          and past.has_answers(replica.promised, term.held)
          and knows_own_commits(past, replica)
      }
    }
}

// A leader that has just won, appended or committed is ahead of the record, in a way that it
// allows.
pub spec fn leads_on(past: Past, replica: Replica) -> Bool {
  :leader(term) = replica.role else return false
  ballot = replica.promised
  replica.layout == past.layout
    and stands_by(past, replica)
    and ballot.leader == replica.id
    and replica.accepted == ballot
    and past.allows_reign(ballot, reign_of(replica, term))
    and (past.reigns.get(ballot) is not some(_)
      or (past.reigns[ballot].recovered == term.recovered
        and past.written(ballot).is_prefix_of(replica.log.edits)))
    and past.has_answers(ballot, term.held)
    and knows_own_commits(past, replica)
    and replica.committed <= replica.log.edits.size
    and (past.has_committed(ballot, replica.committed)
      or is_held(past.layout, replica.id.region, term.held, replica.committed))
}

pub spec fn is_recordable(past: Past, replica: Replica) -> Bool {
  if replica.role is :leader(_) { leads_on(past, replica) } else { fits(past, replica) }
}

// Merging a true tail gives a true log, and leaves the committed edits as they were.
proof fn merge_is_safe(past: Past, before: Replica, tail: Tail, edits: [Edit], reached: Mark) {
  require past.is_sound(), fits(past, before), has_tail(past, tail)
  require moves.merges(before, tail, edits, reached)
  claim has_log(past, edits, reached) and before.mark() <= reached and tail.end <= reached
  claim reached == before.mark() or reached == tail.end
  claim agree(before.log.edits, edits, before.committed)
  claim past.has_committed(reached.ballot, before.committed)

  if before.accepted < tail.end.ballot {
    committed_edits_survive(past, before.accepted, before.committed, tail.end)
  }
}

pub proof fn waiting_is_safe(past: Past, before: Replica, after: Replica) {
  require past.is_sound(), fits(past, before)
  require moves.is_same_node(before, after), moves.waits(before, after)
  claim is_recordable(past, after)
}

pub proof fn campaigning_is_safe(past: Past, before: Replica, after: Replica) {
  require fits(past, before), moves.is_same_node(before, after), moves.campaigns(before, after)
  claim is_recordable(past, after)
}

pub proof fn appending_is_safe(past: Past, before: Replica, after: Replica) {
  require past.is_sound(), fits(past, before)
  require moves.is_same_node(before, after),
    moves.waits(before, after) or moves.appends(before, after)
  claim is_recordable(past, after)
}

proof fn counting_a_vote_is_safe(
  past: Past,
  before: Replica,
  after: Replica,
  from: NodeId,
  tail: Tail,
) {
  require past.is_sound(), fits(past, before), is_true(past, from, :promise(before.promised, tail))
  require moves.is_same_node(before, after), moves.counts_vote(before, after, from, tail)
  claim is_recordable(past, after)

  if after.role is :leader(term) {
    merge_is_safe(past, before, tail, after.log.edits, term.recovered)
    prove past.allows_reign(term.recovered.ballot, past.reigns[term.recovered.ballot])
    prove every node in term.voters { past.vouches(node, after.promised, term.recovered) }
  }
}

proof fn counting_an_answer_is_safe(
  past: Past,
  before: Replica,
  after: Replica,
  from: NodeId,
  mark: Mark,
) {
  require past.is_sound(), fits(past, before), past.holdings.has(Holding { node: from, mark })
  require moves.is_same_node(before, after), moves.counts_answer(before, after, from, mark)
  claim is_recordable(past, after)

  if after.role is :leader(term) {
    prove every node, length in term.held { length <= after.log.edits.size }
  }
}

pub proof fn responding_is_safe(
  past: Past,
  before: Replica,
  after: Replica,
  from: NodeId,
  message: Message,
) {
  require past.is_sound(), fits(past, before), is_true(past, from, message)
  require moves.is_same_node(before, after), moves.responds(before, after, from, message)
  claim is_recordable(past, after)
  claim before.committed <= after.committed
    and agree(before.log.edits, after.log.edits, before.committed)

  if moves.waits(before, after) { return }

  if message is :promise(_, tail) { counting_a_vote_is_safe(past, before, after, from, tail) }

  // A follower may replace the end of its log, but never what it has committed.
  if message is :accept(tail, _) {
    merge_is_safe(past, before, tail, after.log.edits, after.mark())
  }

  if message is :accepted(mark, _) { counting_an_answer_is_safe(past, before, after, from, mark) }
}
