// What holds of every cluster, however its messages were lost, delayed or repeated, and whenever
// its nodes chose to act. These claims speak only of the replicas' real state.
import ./cluster { Cluster }
import ./edits { Edit, has_no_repeats, is_in_order }
import ./messages { Ballot, Mark }
import ./past { Holding, Past, agree, commit_survives, committed_edits_survive }
import ./quorum { NodeId, is_majority, is_wide_quorum, quorums_meet }
import ./replica { Replica }
import ./safety { fits }

// Each log position has one value: of any two nodes' histories, one starts with the other.
pub proof fn histories_agree(cluster: Cluster, a: NodeId, b: NodeId) {
  require cluster.replicas.has(a), cluster.replicas.has(b)

  spec ours = cluster.replicas[a].history()
  spec theirs = cluster.replicas[b].history()
  claim ours.is_prefix_of(theirs) or theirs.is_prefix_of(ours)

  logs_agree(cluster.past, cluster.replicas[a], cluster.replicas[b])
  logs_agree(cluster.past, cluster.replicas[b], cluster.replicas[a])
}

// From the moment it wins, a leader's log starts with every edit that any node has committed under
// an earlier ballot. So it has them before it can add its own.
pub proof fn takeover_recovers_everything(cluster: Cluster, leader: NodeId, other: NodeId) {
  require cluster.replicas.has(leader), cluster.replicas.has(other)

  spec winner = cluster.replicas[leader]
  spec witness = cluster.replicas[other]
  claim if winner.role is :leader(term) and witness.accepted < winner.promised {
    witness.history().is_prefix_of(winner.log.edits[..term.recovered.length])
  }

  // That stays so once the other node has joined the new ballot.
  claim if winner.role is :leader(_) and witness.accepted == winner.promised {
    witness.history().is_prefix_of(winner.log.edits)
  }

  if winner.role is :leader(term) and witness.accepted < winner.promised {
    won_with = Mark { ballot: winner.promised, length: term.recovered.length }
    committed_edits_survive(cluster.past, witness.accepted, witness.committed, won_with)
  }
}

// Apart from the deal's first leader, each was elected by a majority in every region, and those
// nodes now refuse lower ballots.
pub proof fn leaders_have_a_wide_quorum(cluster: Cluster, leader: NodeId) {
  require cluster.replicas.has(leader)

  spec winner = cluster.replicas[leader]
  spec first = Ballot { round: 0, leader: cluster.founder }
  claim if winner.role is :leader(term) and winner.promised != first {
    is_wide_quorum(cluster.layout, term.voters) and every node in term.voters {
      cluster.replicas.get(node) is some(voter) and voter.promised >= winner.promised
    }
  }

  prove fits(cluster.past, winner)
  prove cluster.past.allows_reign(winner.accepted, cluster.past.reigns[winner.accepted])
}

pub spec fn is_stored(cluster: Cluster, region: Size, history: [Edit]) -> Bool {
  is_majority(cluster.layout, region, node => stores(cluster, node, history))
}

pub spec fn stores(cluster: Cluster, node: NodeId, history: [Edit]) -> Bool {
  cluster.replicas.get(node) is some(member) and history.is_prefix_of(member.log.edits)
}

// Whatever any node takes as committed is, right now, in the logs of a majority of some region.
pub proof fn committed_edits_are_stored(cluster: Cluster, id: NodeId) {
  require cluster.replicas.has(id), cluster.replicas[id].committed > 0

  spec member = cluster.replicas[id]
  claim any region in 0..cluster.layout.regions { is_stored(cluster, region, member.history()) }

  prove every commit: Mark {
    if cluster.past.commits.has(commit)
        and commit.ballot <= member.accepted
        and commit.length >= member.committed {
      commit.ballot.leader.region < cluster.layout.regions
        and is_stored(cluster, commit.ballot.leader.region, member.history())
    }
  } by {
    commit_is_stored(cluster, member, commit)
  }
}

pub proof fn no_edit_appears_twice(cluster: Cluster, id: NodeId) {
  require cluster.replicas.has(id)

  spec member = cluster.replicas[id]
  claim has_no_repeats(member.log.edits)
}

// No edit is committed ahead of the one that its office made before it, or without it.
pub proof fn offices_keep_their_order(cluster: Cluster, id: NodeId) {
  require cluster.replicas.has(id)

  spec member = cluster.replicas[id]
  claim is_in_order(member.history())
}

pub spec fn has_promised_at_most(cluster: Cluster, node: NodeId, ballot: Ballot) -> Bool {
  cluster.replicas.get(node) is not some(member) or member.promised <= ballot
}

// A majority of the leader's region has promised no ballot above the leader's.
pub spec fn is_unchallenged(cluster: Cluster, leader: Replica) -> Bool {
  is_majority(
    cluster.layout,
    leader.id.region,
    node => has_promised_at_most(cluster, node, leader.promised),
  )
}

// If a leader was unchallenged at some earlier time, and has committed what it recovered, then its
// history has every edit that any node had committed by that time.
pub proof fn unchallenged_leader_misses_nothing(
  earlier: Cluster,
  cluster: Cluster,
  id: NodeId,
  other: NodeId,
) {
  require cluster.comes_after(earlier), cluster.replicas.has(id), earlier.replicas.has(other)
  require cluster.replicas[id].is_up_to_date_leader(),
    is_unchallenged(earlier, cluster.replicas[id])

  spec leader = cluster.replicas[id]
  claim earlier.replicas[other].committed <= leader.committed

  prove fits(cluster.past, leader) and fits(earlier.past, earlier.replicas[other])
  prove cluster.past.allows_reign(leader.promised, cluster.past.reigns[leader.promised])
  prove every commit, _ in earlier.past.commits { commit.length <= leader.committed } by {
    prove earlier.past.allows_commit(commit, earlier.past.commits[commit])
    no_higher_ballot_has_won(earlier, leader, commit.ballot)
    if commit.ballot < leader.promised {
      commit_survives(cluster.past, commit, Mark {
        ballot: leader.promised,
        length: leader.committed,
      })
    }
  }
}

// A higher ballot's voters would meet the majority that hasn't promised one.
proof fn no_higher_ballot_has_won(cluster: Cluster, leader: Replica, ballot: Ballot) {
  require is_unchallenged(cluster, leader), cluster.past.reigns.has(ballot)
  require cluster.layout.has(leader.id), cluster.past.first <= leader.promised
  claim ballot <= leader.promised

  reign = cluster.past.reigns[ballot]
  prove cluster.past.allows_reign(ballot, reign)
  if ballot != cluster.past.first {
    quorums_meet(
      cluster.layout,
      reign.voters,
      leader.id.region,
      node => has_promised_at_most(cluster, node, leader.promised),
    )
  }
}

proof fn logs_agree(past: Past, earlier: Replica, later: Replica) {
  require past.is_sound(), fits(past, earlier), fits(past, later)
  claim if earlier.accepted <= later.accepted {
    agree(earlier.log.edits, later.log.edits, min(earlier.committed, later.committed))
  }

  if earlier.accepted < later.accepted {
    committed_edits_survive(past, earlier.accepted, earlier.committed, later.mark())
  }
}

proof fn commit_is_stored(cluster: Cluster, member: Replica, commit: Mark) {
  require fits(cluster.past, member), cluster.past.commits.has(commit)
  require commit.ballot <= member.accepted, commit.length >= member.committed
  claim commit.ballot.leader.region < cluster.layout.regions
  claim is_stored(cluster, commit.ballot.leader.region, member.history())

  past = cluster.past
  held = past.commits[commit]
  prove past.allows_commit(commit, held)
  commit_survives(past, commit, Mark {
    ballot: member.accepted,
    length: past.written(member.accepted).size,
  })

  prove every node, length in held {
    if length >= commit.length { stores(cluster, node, member.history()) }
  } by {
    prove fits(past, cluster.replicas[node])
    commit_survives(past, commit, cluster.replicas[node].mark())
  }
}
