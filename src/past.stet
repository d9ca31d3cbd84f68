// A record of all that a deal's replicas have ever done, which exists only in proofs, and the proof
// that in a sound record a committed edit survives every later takeover.
import ./edits { Edit, has_no_repeats, is_in_order }
import ./messages { Ballot, Mark }
import ./quorum { Layout, NodeId, is_wide_quorum, quorums_meet }
import ./replica { is_held }

// A ballot that won its vote, with all that its leader has written.
pub data Reign { voters: Set<NodeId>, recovered: Mark, edits: List<Edit> }

pub data Promise { node: NodeId, ballot: Ballot }

// A node held this much of a leader's log, before it had promised any later ballot.
pub data Holding { node: NodeId, mark: Mark }

pub spec data Past {
  layout: Layout,
  first: Ballot,
  reigns: SpecMap<Ballot, Reign>,
  promises: SpecSet<Promise>,
  holdings: SpecSet<Holding>,
  commits: SpecMap<Mark, Map<NodeId, Size>>,  // Each with the answers that it was decided on.
}

pub spec fn agree(a: [Edit], b: [Edit], length: Int) -> Bool {
  length <= a.size and length <= b.size and every at in 0..length { a[at] == b[at] }
}

pub spec fn Past.written(self, ballot: Ballot) -> [Edit] {
  if @reigns.get(ballot) is some(reign) { reign.edits } else { [] }
}

// A log can be at this mark. It then has all that the mark's leader recovered.
pub spec fn Past.has_mark(self, mark: Mark) -> Bool {
  @reigns.get(mark.ballot) is some(reign)
    and reign.recovered.length <= mark.length <= reign.edits.size
}

// The node has promised `ballot`, and under lower ballots it never got further than `mark`.
pub spec fn Past.vouches(self, node: NodeId, ballot: Ballot, mark: Mark) -> Bool {
  @promises.has(Promise { node, ballot }) and every holding: Holding {
    if @holdings.has(holding) and holding.node == node and holding.mark.ballot < ballot {
      holding.mark <= mark
    }
  }
}

pub spec fn Past.allows_reign(self, ballot: Ballot, reign: Reign) -> Bool {
  @first <= ballot
    and @layout.has(ballot.leader)
    and reign.recovered.length <= reign.edits.size
    and has_no_repeats(reign.edits)
    and is_in_order(reign.edits)
    and (ballot == @first
      or (reign.recovered.ballot < ballot
        and @has_mark(reign.recovered)
        and agree(reign.edits, @written(reign.recovered.ballot), reign.recovered.length)
        and is_wide_quorum(@layout, reign.voters)
        and every node in reign.voters { @vouches(node, ballot, reign.recovered) }))
}

pub spec fn Past.has_answers(self, ballot: Ballot, held: Map<NodeId, Size>) -> Bool {
  every node, length in held {
    @holdings.has(Holding { node, mark: Mark { ballot, length } })
  }
}

pub spec fn Past.allows_commit(self, mark: Mark, held: Map<NodeId, Size>) -> Bool {
  0 < mark.length <= @written(mark.ballot).size
    and @has_answers(mark.ballot, held)
    and is_held(@layout, mark.ballot.leader.region, held, mark.length)
}

pub spec fn Past.is_sound(self) -> Bool {
  (every ballot, reign in @reigns { @allows_reign(ballot, reign) })
    and (every mark, held in @commits { @allows_commit(mark, held) })
    and every holding: Holding {
      if @holdings.has(holding) { @has_mark(holding.mark) }
    }
}

// The first `length` edits were committed under this ballot or an earlier one.
pub spec fn Past.has_committed(self, ballot: Ballot, length: Size) -> Bool {
  length == 0 or any commit: Mark {
    @commits.has(commit) and commit.ballot <= ballot and commit.length >= length
  }
}

// A log that's as far on as a commit has the committed edits. Its leader's voters met the commit's
// majority, so what it recovered was as far on too, and that's from an earlier ballot.
pub proof fn commit_survives(past: Past, commit: Mark, mark: Mark) {
  require past.is_sound(), past.commits.has(commit), past.has_mark(mark), commit <= mark
  decreases (mark.ballot.round, mark.ballot.leader.region, mark.ballot.leader.index)
  claim commit.length <= mark.length
  claim agree(past.written(commit.ballot), past.written(mark.ballot), commit.length)

  held = past.commits[commit]
  prove past.allows_commit(commit, held)
  if commit.ballot != mark.ballot {
    reign = past.reigns[mark.ballot]
    prove past.allows_reign(commit.ballot, past.reigns[commit.ballot])
    prove past.allows_reign(mark.ballot, reign)
    quorums_meet(
      past.layout,
      reign.voters,
      commit.ballot.leader.region,
      node => (held.get(node) else 0) >= commit.length,
    )

    // The shared node held the commit before it voted, and the winner caught up with each voter.
    prove commit <= reign.recovered
    commit_survives(past, commit, reign.recovered)
  }
}

// What one ballot's log has committed is in every log of a later ballot.
pub proof fn committed_edits_survive(past: Past, ballot: Ballot, length: Size, mark: Mark) {
  require past.is_sound(), past.reigns.has(ballot), past.has_committed(ballot, length)
  require past.has_mark(mark), ballot < mark.ballot
  claim length <= mark.length and agree(past.written(ballot), past.written(mark.ballot), length)

  prove every commit: Mark {
    if past.commits.has(commit) and commit.ballot <= ballot and commit.length >= length {
      length <= mark.length and agree(past.written(ballot), past.written(mark.ballot), length)
    }
  } by {
    commit_survives(past, commit, Mark { ballot, length: past.written(ballot).size })
    commit_survives(past, commit, mark)
  }
}
