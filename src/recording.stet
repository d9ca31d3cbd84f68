// Adds a replica's state to the record of the past after each of its steps, and proves that the
// record stays sound, and still fits the other replicas and the messages that are in flight.
import ./messages { Ballot, Mark, Message }
import ./moves
import ./past { Holding, Past, Promise, Reign }
import ./quorum { Layout, NodeId }
import ./replica { Replica }
import ./safety { fits, is_recordable, is_true, reign_of, stands_by }

// The record of a new deal. No votes are needed for its first ballot, since none is lower.
pub spec fn founded(layout: Layout, founder: NodeId) -> Past {
  first = Ballot { round: 0, leader: founder }
  reign = Reign { voters: Set(), recovered: Mark { ballot: first, length: 0 }, edits: [] }
  Past {
    layout,
    first,
    reigns: SpecMap<Ballot, Reign>().with_entry(first, reign),
    promises: SpecSet<Promise>(),
    holdings: SpecSet<Holding>(),
    commits: SpecMap<Mark, Map<NodeId, Size>>(),
  }
}

pub spec fn recorded(past: Past, replica: Replica) -> Past {
  var next = past
  next.promises = past.promises.with_key(Promise { node: replica.id, ballot: replica.promised })
  if replica.accepted == replica.promised {
    next.holdings = past.holdings.with_key(Holding { node: replica.id, mark: replica.mark() })
  }

  if replica.role is :leader(term) {
    next.reigns = past.reigns.with_entry(replica.promised, reign_of(replica, term))
    if not past.has_committed(replica.promised, replica.committed) {
      commit = Mark { ballot: replica.promised, length: replica.committed }
      next.commits = past.commits.with_entry(commit, term.held)
    }
  }

  next
}

// What's true of the record stays true. Each node's promises bind what it holds later.
spec fn grows(past: Past, next: Past) -> Bool {
  next.layout == past.layout
    and next.first == past.first
    and (every ballot, reign in past.reigns {
      next.reigns.get(ballot) is some(later)
        and later.recovered == reign.recovered
        and reign.edits.is_prefix_of(later.edits)
    })
    and (every mark, _ in past.commits { next.commits.has(mark) })
    and (every holding: Holding {
      if past.holdings.has(holding) { next.holdings.has(holding) }
    })
    and every node: NodeId {
      every ballot: Ballot {
        every mark: Mark {
          if past.vouches(node, ballot, mark) { next.vouches(node, ballot, mark) }
        }
      }
    }
}

proof fn recording_grows(past: Past, replica: Replica) {
  require is_recordable(past, replica)
  claim grows(past, recorded(past, replica))
}

proof fn reign_stays_allowed(past: Past, next: Past, ballot: Ballot, reign: Reign) {
  require grows(past, next), past.allows_reign(ballot, reign)
  claim next.allows_reign(ballot, reign)
}

pub proof fn record_stays_sound(past: Past, replica: Replica) {
  require past.is_sound(), is_recordable(past, replica)
  claim recorded(past, replica).is_sound()

  next = recorded(past, replica)
  recording_grows(past, replica)
  prove every ballot, reign in next.reigns { next.allows_reign(ballot, reign) } by {
    reign_stays_allowed(past, next, ballot, reign)
  }

  prove every mark, held in next.commits { next.allows_commit(mark, held) }
}

pub proof fn replica_fits_its_record(past: Past, replica: Replica) {
  require is_recordable(past, replica)
  claim fits(recorded(past, replica), replica)

  recording_grows(past, replica)
}

pub proof fn others_still_fit(past: Past, replica: Replica, other: Replica) {
  require is_recordable(past, replica), fits(past, other), other.id != replica.id
  claim fits(recorded(past, replica), other)

  next = recorded(past, replica)
  prove stands_by(next, other)
}

pub proof fn messages_stay_true(past: Past, replica: Replica, from: NodeId, message: Message) {
  require is_recordable(past, replica), is_true(past, from, message)
  claim is_true(recorded(past, replica), from, message)
}

pub proof fn new_message_is_true(past: Past, sender: Replica, message: Message) {
  require is_recordable(past, sender), moves.describes(sender, message)
  claim is_true(recorded(past, sender), sender.id, message)
}
