// All the replicas of one deal, and the messages between them. The caller plays the network and
// decides when nodes act. It only holds tickets, so it can lose, delay, repeat or misdirect a
// message, but it can't forge one.
import ./edits { Edit }
import ./messages { Ballot, Message, Outgoing }
import ./past { Holding, Past, Promise }
import ./quorum { Layout, NodeId }
import ./recording { founded, recorded }
import ./replica { Replica }
import ./safety { fits, is_recordable, is_true }

pub type Ticket = Int

data Letter { from: NodeId, message: Message }

pub type Input = append(List<Edit>) | campaign | remind | follow(Ballot) | deliver(Ticket)

// A message that's waiting to be carried to one node, or to all of them if `to` is none.
pub data Post { ticket: Ticket, to: NodeId? }

pub type Cluster {
  pub readonly layout: Layout,
  pub readonly founder: NodeId,
  pub readonly replicas: Map<NodeId, Replica>,
  letters: Map<Ticket, Letter> = Map(),
  next_ticket: Ticket = 0,
  pub readonly past: ProofOnly<Past>,
}
  // guarantees.stet derives the rules of the deal from these.
  claim @past.is_sound() and @past.layout == @layout
  claim @past.first == Ballot { round: 0, leader: @founder }
  claim every id, member in @replicas { member.id == id and fits(@past, member) }
  claim every _, letter in @letters { is_true(@past, letter.from, letter.message) }
  claim every promise: Promise {
    if @past.promises.has(promise) { @replicas.has(promise.node) }
  }
  claim every holding: Holding {
    if @past.holdings.has(holding) { @replicas.has(holding.node) }
  }

pub fn Cluster.new(layout: Layout, founder: NodeId) -> Cluster {
  require layout.has(founder)
  claim every _, member in result.replicas { member.committed == 0 }
  claim every id: NodeId {
    if layout.has(id) { result.replicas.has(id) }
  }

  spec start = founded(layout, founder)
  var replicas = Map<NodeId, Replica>()
  for id in layout.nodes() {
    invariant every key, member in replicas { member.id == key and fits(start, member) }

    replicas[id] = Replica(id, layout, founder)
  }

  Cluster { layout, founder, replicas, past: proof_only(start) }
}

// This holds of a cluster and any earlier state of it: no promise or commit is taken back.
pub spec fn Cluster.comes_after(self, earlier: Cluster) -> Bool {
  @layout == earlier.layout
    and @founder == earlier.founder
    and (every id, before in earlier.replicas {
      @replicas.get(id) is some(after) and before.promised <= after.promised
    })
    and every commit, _ in earlier.past.commits { @past.commits.has(commit) }
}

// Has one node take one step. A letter can be delivered any number of times, until it's discarded.
pub fn Cluster.step(edit self, at: NodeId, input: Input) -> Post? {
  require @replicas.has(at)

  // What a node has committed is never changed or taken back.
  claim every id, before in old @replicas {
    @replicas.get(id) is some(after) and before.history().is_prefix_of(after.history())
  }

  claim @comes_after(old self)
  claim every id: NodeId {
    id == at or identical(@replicas.get(id), (old @replicas).get(id))
  }

  spec past = @past
  spec before = @replicas[at]
  prove every id, other in @replicas { id == at or (other.id != at and fits(past, other)) }

  var sender: NodeId? = none
  var outgoing: Outgoing? = none
  match input {
    :append(edits) => {
      outgoing = @replicas[at].append(edits)
      proof safety.appending_is_safe(past, before, @replicas[at])
    }
    :campaign => {
      outgoing = @replicas[at].campaign()
      proof safety.campaigning_is_safe(past, before, @replicas[at])
    }
    :remind => {
      outgoing = @replicas[at].reminder()
      proof safety.waiting_is_safe(past, before, before)
    }
    :follow(ballot) => {
      @replicas[at].follow(ballot)
      proof safety.waiting_is_safe(past, before, @replicas[at])
    }
    :deliver(ticket) => {
      letter = @letters.get(ticket) else panic("a letter was delivered after it was discarded")
      sender = letter.from
      outgoing = @replicas[at].receive(letter.from, letter.message)
      proof safety.responding_is_safe(past, before, @replicas[at], letter.from, letter.message)
    }
  }

  spec after = @replicas[at]
  prove is_recordable(past, after)
  prove before.history().is_prefix_of(after.history())
  @past = proof_only(recorded(past, after))
  proof recording.record_stays_sound(past, after)
  proof recording.replica_fits_its_record(past, after)
  prove every id, member in @replicas { member.id == id and fits(@past, member) } by {
    if id != at { recording.others_still_fit(past, after, member) }
  }

  prove every _, letter in @letters { is_true(@past, letter.from, letter.message) } by {
    recording.messages_stay_true(past, after, letter.from, letter.message)
  }

  sent = try outgoing
  proof recording.new_message_is_true(past, after, sent.message)
  ticket = @next_ticket
  @next_ticket += 1
  @letters[ticket] = Letter { from: at, message: sent.message }
  Post { ticket, to: if sent.to == :sender { sender } else { none } }
}

pub fn Cluster.discard(edit self, ticket: Ticket) { _ = @letters.swap_remove(ticket) }
