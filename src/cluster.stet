// All the replicas of one deal, and the messages between them. The caller plays the network and
// decides when nodes act. It only holds tickets, so it can lose, delay, repeat or misdirect a
// message, but it can't forge one.
import ./edits { Edit }
import ./messages { Message }
import ./quorum { Layout, NodeId }
import ./replica { Replica }

pub type Ticket = Int

data Letter { from: NodeId, message: Message }

pub type Input = append(List<Edit>) | campaign | remind | deliver(Ticket)

// A message that's waiting to be carried to one node, or to all of them if `to` is none.
pub data Post { ticket: Ticket, to: NodeId? }

pub type Cluster {
  pub readonly layout: Layout,
  pub readonly replicas: Map<NodeId, Replica>,
  letters: Map<Ticket, Letter> = Map(),
  next_ticket: Ticket = 0,
}

pub fn Cluster.new(layout: Layout, founder: NodeId) -> Cluster {
  require layout.has(founder)

  var replicas = Map<NodeId, Replica>()
  for id in layout.nodes() { replicas[id] = Replica(id, layout, founder) }
  Cluster { layout, replicas }
}

// Has one node take one step. A letter can be delivered any number of times, until it's discarded.
pub fn Cluster.step(edit self, at: NodeId, input: Input) -> Post? {
  require @replicas.has(at)

  var sender: NodeId? = none
  outgoing = match input {
    :append(edits) => @replicas[at].append(edits)
    :campaign => @replicas[at].campaign()
    :remind => @replicas[at].reminder()
    :deliver(ticket) => {
      letter = @letters.get(ticket) else panic("a letter was delivered after it was discarded")
      sender = letter.from
      @replicas[at].receive(letter.from, letter.message)
    }
  }

  sent = try outgoing
  ticket = @next_ticket
  @next_ticket += 1
  @letters[ticket] = Letter { from: at, message: sent.message }
  Post { ticket, to: if sent.to == :sender { sender } else { none } }
}

pub fn Cluster.discard(edit self, ticket: Ticket) { _ = @letters.swap_remove(ticket) }
