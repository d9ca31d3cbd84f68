// The rules by which one node gets quotes answered. Only a leader answers, but it may have been
// replaced without knowing. So it first checks that a majority of its region has promised no higher
// ballot. A takeover needs a vote from one of them, so none was won before the quote was asked for.
import ./freshness { Facts }
import ./messages { Ballot }
import ./quorum { NodeId }
import ./replica { Replica }
import ./steward { Action }
import ./terms { Quotation, Quote, Terms }

// A quote, and the node where staff asked for it.
pub data Inquiry { quote: Quote, node: NodeId }

// What clerks say to each other. A memo names its quote, so it's never older than that quote.
pub type Memo =
  | inquire(Inquiry)                             // on its way to the leader
  | check(Inquiry)                               // from the leader to its region
  | checked(inquiry: Inquiry, promised: Ballot)  // the sender's latest ballot
  | answer(Quotation)                            // from the leader to the inquiry's node

pub type Clerk {
  // The quotes that staff asked for at this node, which has no answer to them yet.
  pub readonly owed: Set<Int> = Set(),

  // Those, and the ones that reached it as a leader or a candidate. Each has its backers, the nodes
  // that have answered its check with no higher ballot than this node's.
  pub readonly open: Map<Inquiry, Set<NodeId>> = Map(),
  held: Map<Int, Set<Inquiry>> = Map(),  // By the id of the edit that they wait for.

  // The terms that the first `position` edits of the history add up to.
  pub readonly position: Size = 0,
  pub readonly terms: Terms = Terms {},
}

// Nothing here changes a log, confirms an edit or starts a takeover.
pub spec fn is_about_quotes(actions: [Action]) -> Bool {
  every action in actions { action is :send(_, :memo(_)) | :answer(_) }
}

pub fn Clerk.new() -> Clerk { Clerk {} }

pub fn Clerk.on_asked(edit self, replica: Replica, quote: Quote) -> List<Action> {
  @owed.add(quote.id)
  @pursue(replica, Inquiry { quote, node: replica.id })
}

pub fn Clerk.on_memo(edit self, replica: Replica, from: NodeId, memo: Memo) -> List<Action> {
  claim every facts: Facts {
    if facts.fit_node(replica, old self) and facts.fit_memo(from, memo) {
      facts.fit_result(replica, self, result)
    }
  }

  match memo {
    :inquire(inquiry) => @pursue(replica, inquiry)
    :check(inquiry) => [send(from, :checked(inquiry, replica.promised))]
    :checked(inquiry, promised) => {
      if promised > replica.promised { return [:step(:follow(promised))] }
      edit backers = @open.get(inquiry) else return []
      backers.add(from)
      @answer_if_ready(replica, inquiry)
    }
    :answer(quotation) => [@tell_staff(replica, quotation)]
  }
}

// Goes ahead with the quotes that waited for the history's edits from `from` on.
pub fn Clerk.on_commits(edit self, replica: Replica, from: Size) -> List<Action> {
  claim is_about_quotes(result)
  claim every facts: Facts {
    if facts.fit_node(replica, old self) { facts.fit_result(replica, self, result) }
  }

  var actions = List<Action>()
  if @held.is_empty() { return actions }
  for entry in replica.history()[from..] {
    released = @held.swap_remove(entry.id) else continue
    for inquiry in released {
      if @open.has(inquiry) { actions.append(@pursue(replica, inquiry)) }
    }
  }

  actions
}

pub fn Clerk.pursue_all(edit self, replica: Replica) -> List<Action> {
  claim is_about_quotes(result)
  claim every facts: Facts {
    if facts.fit_node(replica, old self) { facts.fit_result(replica, self, result) }
  }

  var actions = List<Action>()
  inquiries = @open.keys().sorted_by(inquiry => inquiry.quote.id)
  for inquiry in inquiries { actions.append(@pursue(replica, inquiry)) }
  actions
}

// Takes an inquiry as far as this node can. A candidate holds it until it has won or lost.
fn Clerk.pursue(edit self, replica: Replica, inquiry: Inquiry) -> List<Action> {
  claim is_about_quotes(result)
  claim every facts: Facts {
    if facts.fit_node(replica, old self) and facts.asked.has(inquiry.quote) {
      facts.fit_result(replica, self, result)
    }
  }

  // Only the node that asked hears the answer, so no other follower would know when to let go.
  if replica.role is :follower and inquiry.node != replica.id {
    _ = @open.swap_remove(inquiry)
  } else {
    @keep(replica, inquiry)
  }

  match replica.role {
    :follower => [send(replica.promised.leader, :inquire(inquiry))]
    :candidate(_) => []
    :leader(_) if @is_backed(replica, inquiry) => @answer_if_ready(replica, inquiry)
    :leader(_) => List.filled_by(replica.layout.nodes_per_region, index => {
      send(NodeId { ..replica.id, index }, :check(inquiry))
    })
  }
}

fn Clerk.keep(edit self, replica: Replica, inquiry: Inquiry) {
  if not @open.has(inquiry) { @open[inquiry] = Set() }
  if inquiry.quote.previous is some(id) and not replica.has_committed(id) {
    @held.get_or_insert(id, Set()).add(inquiry)
  }
}

fn Clerk.is_backed(self, replica: Replica, inquiry: Inquiry) -> Bool {
  backers = @open[inquiry]
  replica.layout.has_majority(replica.id.region, node => backers.has(node))
}

fn Clerk.answer_if_ready(edit self, replica: Replica, inquiry: Inquiry) -> List<Action> {
  claim every facts: Facts {
    if facts.fit_node(replica, old self) { facts.fit_result(replica, self, result) }
  }

  if not replica.is_up_to_date_leader() or not @is_backed(replica, inquiry) { return [] }
  if inquiry.quote.previous is some(id) and not replica.has_committed(id) { return [] }

  @terms.catch_up(replica.history(), @position)
  @position = replica.committed
  quotation = Quotation { quote: inquiry.quote, position: @position, terms: @terms }
  if inquiry.node == replica.id { return [@tell_staff(replica, quotation)] }
  _ = @open.swap_remove(inquiry)
  [send(inquiry.node, :answer(quotation))]
}

fn Clerk.tell_staff(edit self, replica: Replica, quotation: Quotation) -> Action {
  _ = @owed.swap_remove(quotation.quote.id)
  _ = @open.swap_remove(Inquiry { quote: quotation.quote, node: replica.id })
  :answer(quotation)
}

fn send(to: NodeId, memo: Memo) -> Action { :send(to, :memo(memo)) }
