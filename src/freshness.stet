// What has to be true of clerks and their memos so that no quote is stale or made up. A clerk is
// proved to keep all of this true, and the simulation keeps the facts, which exist only in proofs.
import ./clerk { Clerk, Memo }
import ./cluster { Cluster }
import ./edits { Edit }
import ./guarantees { has_promised_at_most, is_unchallenged, unchallenged_leader_misses_nothing }
import ./messages { Ballot }
import ./quorum { NodeId }
import ./replica { Replica }
import ./steward { Action, Stimulus }
import ./terms { Quotation, Quote, terms_of }

// The nodes when a quote was asked for, and the length of their longest history.
pub data Snapshot { cluster: Cluster, committed: Size }

pub spec fn Snapshot.is_from(self, cluster: Cluster) -> Bool {
  cluster.comes_after(@cluster)
    and (@committed == 0 or any _, member in @cluster.replicas { member.committed == @committed })
}

// The quotes that have been asked for, and the edits that have been committed.
pub spec data Facts { asked: SpecMap<Quote, Snapshot>, history: List<Edit> }

pub spec fn Facts.fit_quotation(self, quotation: Quotation) -> Bool {
  quotation.is_true_of(@history)
    and @asked.get(quotation.quote) is some(then)
    and then.committed <= quotation.position
}

// When the quote was asked for, the node had promised nothing above this ballot.
pub spec fn Facts.fit_backer(self, quote: Quote, node: NodeId, ballot: Ballot) -> Bool {
  @asked.get(quote) is some(then) and has_promised_at_most(then.cluster, node, ballot)
}

pub spec fn Facts.fit_memo(self, from: NodeId, memo: Memo) -> Bool {
  match memo {
    :inquire(inquiry) | :check(inquiry) => @asked.has(inquiry.quote)
    :checked(inquiry, promised) => @fit_backer(inquiry.quote, from, promised)
    :answer(quotation) => @fit_quotation(quotation)
  }
}

pub spec fn Facts.fit_stimulus(self, stimulus: Stimulus) -> Bool {
  match stimulus {
    :requested(:ask(quote), _) => @asked.has(quote)
    :heard(from, :memo(memo)) => @fit_memo(from, memo)
    else => true
  }
}

pub spec fn Facts.fit_action(self, node: NodeId, action: Action) -> Bool {
  match action {
    :send(_, :memo(memo)) => @fit_memo(node, memo)
    :answer(quotation) => @fit_quotation(quotation)
    else => true
  }
}

pub spec fn Facts.fit_clerk(self, clerk: Clerk, promised: Ballot) -> Bool {
  clerk.position <= @history.size
    and clerk.terms == terms_of(@history[..clerk.position])
    and every inquiry, backers in clerk.open {
      @asked.has(inquiry.quote)
        and every node in backers { @fit_backer(inquiry.quote, node, promised) }
    }
}

pub spec fn Facts.fit_replica(self, replica: Replica) -> Bool {
  replica.committed <= replica.log.edits.size
    and replica.history().is_prefix_of(@history)
    and every _, then in @asked {
      then.cluster.layout == replica.layout
        and has_promised_at_most(then.cluster, replica.id, replica.promised)
        and (then.committed <= replica.committed
          or not replica.is_up_to_date_leader()
          or not is_unchallenged(then.cluster, replica))
    }
}

pub spec fn Facts.fit_node(self, replica: Replica, clerk: Clerk) -> Bool {
  @fit_replica(replica) and @fit_clerk(clerk, replica.promised)
}

// The facts fit what a clerk has become, and all that it asks to be done.
pub spec fn Facts.fit_result(self, replica: Replica, clerk: Clerk, actions: [Action]) -> Bool {
  @fit_clerk(clerk, replica.promised)
    and every action in actions { @fit_action(replica.id, action) }
}

pub proof fn facts_fit_replica(facts: Facts, cluster: Cluster, id: NodeId) {
  require cluster.replicas.has(id), cluster.replicas[id].history().is_prefix_of(facts.history)
  require every _, then in facts.asked { then.is_from(cluster) }
  claim facts.fit_replica(cluster.replicas[id])

  leader = cluster.replicas[id]
  prove every _, then in facts.asked {
    if leader.is_up_to_date_leader() and is_unchallenged(then.cluster, leader) {
      then.committed <= leader.committed
    }
  } by {
    prove every other, member in then.cluster.replicas { member.committed <= leader.committed } by {
      unchallenged_leader_misses_nothing(then.cluster, cluster, id, other)
    }
  }
}

pub spec fn Facts.come_after(self, earlier: Facts) -> Bool {
  earlier.history.is_prefix_of(@history) and every quote, then in earlier.asked {
    @asked.get(quote) is some(kept) and identical(kept, then)
  }
}

// More quotes and more commits make nothing false.
pub proof fn facts_still_fit(earlier: Facts, later: Facts) {
  require later.come_after(earlier)
  claim every stimulus: Stimulus {
    if earlier.fit_stimulus(stimulus) { later.fit_stimulus(stimulus) }
  }

  claim every node: NodeId {
    every action: Action {
      if earlier.fit_action(node, action) { later.fit_action(node, action) }
    }
  }

  claim every clerk: Clerk {
    every promised: Ballot {
      if earlier.fit_clerk(clerk, promised) { later.fit_clerk(clerk, promised) }
    }
  }
}
