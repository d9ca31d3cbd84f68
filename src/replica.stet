// The rules by which one node keeps one deal's log. They keep the log safe whenever they're called,
// and have no clock. Each step returns the message to send, if there's one.
import ./edits { Edit, Log, has_id, may_follow }
import ./excerpt { Excerpt }
import ./messages { Ballot, Mark, Message, Outgoing, Tail }
import ./moves
import ./quorum { Layout, NodeId, is_majority, is_wide_quorum }

// How a leader came to lead, and what it has heard from the nodes under its own ballot.
pub data Term {
  voters: Set<NodeId>,
  recovered: Mark,                      // its log when it won
  held: Map<NodeId, Size> = Map(),      // how many edits each one holds
  informed: Map<NodeId, Size> = Map(),  // how many of those it knows to be committed
}

pub type Role = follower | candidate(voters: Set<NodeId>) | leader(Term)

pub type Replica {
  pub readonly id: NodeId,
  pub readonly layout: Layout,
  pub readonly promised: Ballot,  // Lower ballots are refused.
  pub readonly accepted: Ballot,  // The log is a prefix of what this ballot's leader wrote.
  pub readonly log: Log,
  pub readonly committed: Size,  // This many edits, from the start of the log, are final.
  pub readonly role: Role,
}
  claim @accepted <= @promised

// Every node starts out agreeing that `founder` leads the deal, so that takes no vote.
pub fn Replica.new(id: NodeId, layout: Layout, founder: NodeId) -> Replica {
  first = Ballot { round: 0, leader: founder }
  term = Term { voters: Set(), recovered: Mark { ballot: first, length: 0 } }
  role: Role = if id == founder { :leader(term) } else { :follower }
  Replica { id, layout, promised: first, accepted: first, log: Log(), committed: 0, role }
}

pub fn Replica.history(self) -> [Edit] { @log.edits[..@committed] }

pub fn Replica.has_committed(self, id: Int) -> Bool {
  @log.find(id) is some(position) and position < @committed
}

// A new leader doesn't know which of the edits that it recovered were committed before it won. Its
// history is only sure to have them once it has committed them all.
pub fn Replica.is_up_to_date_leader(self) -> Bool {
  @role is :leader(term) and term.recovered.length <= @committed
}

pub fn Replica.mark(self) -> Mark { Mark { ballot: @accepted, length: @log.edits.size } }

// A leader adds those of the edits that its log doesn't have yet, but none ahead of an earlier edit
// from the same office.
pub fn Replica.append(edit self, edits: [Edit]) -> Outgoing? {
  claim moves.is_same_node(old self, self)
  claim moves.waits(old self, self) or moves.appends(old self, self)
  claim if result is some(sent) { moves.describes(self, sent.message) }

  // A leader turns no edit away once its turn has come, and tells everyone of any that's new.
  claim if @role is :leader(_) {
    every entry in edits {
      if may_follow(old @log.edits, entry) { has_id(@log.edits, entry.id) }
    }
  }

  // A run of edits that's in order gets in all at once.
  claim if @role is :leader(_)
      and (every at, entry in edits {
        may_follow(old @log.edits, entry) or may_follow(edits[..at], entry)
      }) {
    every entry in edits { has_id(@log.edits, entry.id) }
  }

  claim @log.edits == old @log.edits or result?.to == :everyone

  // It makes up no edit, and alters none.
  claim every entry in @log.edits { (old @log.edits).has(entry) or edits.has(entry) }

  if @role is not :leader(_) { return none }
  from = @log.edits.size
  for entry in edits {
    if @log.is_ready_for(entry) { @log.push(entry) }
  }

  if @log.edits.size == from { return none }
  to_everyone(@offer(from))
}

// Starts a takeover, with a ballot above all that this node has seen.
pub fn Replica.campaign(edit self) -> Outgoing {
  claim moves.is_same_node(old self, self)
  claim moves.campaigns(old self, self) and moves.describes(self, result.message)

  @promised = Ballot { round: @promised.round + 1, leader: @id }
  @role = :candidate(Set())
  to_everyone(:prepare(@promised, @committed))
}

// Asks again for the answers that are missing, in case a message was lost. It goes to everyone, for
// as long as it has news for anyone.
pub fn Replica.reminder(self) -> Outgoing? {
  claim if result is some(sent) { moves.describes(self, sent.message) }

  if not @layout.nodes().any(node => @has_news_for(node)) { return none }
  match @role {
    :follower => none
    :candidate(_) => to_everyone(:prepare(@promised, @committed))
    :leader(_) => to_everyone(@offer(@log.edits.size))
  }
}

// Whether a reminder would tell that node anything that it hasn't answered for already.
pub fn Replica.has_news_for(self, node: NodeId) -> Bool {
  match @role {
    :follower => false
    :candidate(voters) => not voters.has(node)
    :leader(term) => {
      if (term.informed.get(node) else 0) < @committed { return true }

      // It holds all that's committed, so only a later edit can be news.
      @committed < @log.edits.size and (term.held.get(node) else 0) < @log.edits.size
    }
  }
}

pub fn Replica.receive(edit self, from: NodeId, message: Message) -> Outgoing? {
  claim moves.is_same_node(old self, self)
  claim moves.responds(old self, self, from, message)
  claim if result is some(sent) { moves.describes(self, sent.message) }

  // A leader commits all that a majority of its region has answered for, and needs no other region.
  claim if message is :accepted(mark, _) and mark.ballot == old @promised {
    commits_what_is_held(old self, self, from, mark.length)
  }

  // A candidate counts each vote that leaves no gap in its log, and wins once it has a wide quorum.
  claim if message is :promise(ballot, tail)
      and ballot == old @promised
      and tail.from() <= (old self).common_prefix_with(tail.end.ballot) {
    wins_when_elected(old self, self, from)
  }

  // A node votes for any ballot that isn't below its promise, and stores what that leader sends.
  claim if message is :prepare(ballot, start) and ballot >= old @promised {
    result?.message is some(:promise(vote, tail)) and vote == ballot and tail.from() <= start
  }

  claim if message is :accept(tail, _)
      and tail.end.ballot >= old @promised
      and tail.from() <= (old self).common_prefix_with(tail.end.ballot) {
    result?.message is some(:accepted(mark, _)) and mark >= tail.end
  }

  match message {
    :prepare(ballot, start) => to_sender(@on_prepare(ballot, start))
    :promise(ballot, tail) => @on_promise(from, ballot, tail)
    :accept(tail, committed) => to_sender(@on_accept(tail, committed))
    :accepted(mark, committed) => @on_accepted(from, mark, committed)
    :behind(ballot, start) => {
      if @role is :leader(_) and ballot == @promised {
        to_sender(@offer_sharing_memory(start))
      } else {
        none
      }
    }
    :refused(ballot) => {
      @follow(ballot)
      none
    }
  }
}

spec fn commits_what_is_held(before: Replica, after: Replica, from: NodeId, length: Size) -> Bool {
  :leader(earlier) = before.role else return true
  :leader(term) = after.role else return false
  (term.held.get(from) else 0) >= length
    and (every node, count in earlier.held { (term.held.get(node) else 0) >= count })
    and every count: Size {
      if is_held(after.layout, after.id.region, term.held, count) { count <= after.committed }
    }
}

spec fn wins_when_elected(before: Replica, after: Replica, from: NodeId) -> Bool {
  :candidate(earlier) = before.role else return true
  :candidate(voters) = after.role else return after.role is :leader(_)
  voters.has(from) and voters.has_all(earlier) and not is_wide_quorum(after.layout, voters)
}

fn Replica.on_prepare(edit self, ballot: Ballot, from: Size) -> Message {
  claim moves.is_same_node(old self, self)
  claim moves.waits(old self, self) and moves.describes(self, result)

  if ballot < @promised { return :refused(@promised) }
  @follow(ballot)
  :promise(ballot, @tail(from))
}

// A vote counts only once this log is as far on as the voter's. So the winner holds the furthest
// log of a wide quorum, which has every edit that an earlier ballot has committed or ever can.
fn Replica.on_promise(edit self, from: NodeId, ballot: Ballot, tail: Tail) -> Outgoing? {
  claim moves.is_same_node(old self, self)
  claim moves.waits(old self, self)
    or (ballot == old @promised and moves.counts_vote(old self, self, from, tail))
  claim if result is some(sent) { moves.describes(self, sent.message) }
  claim if ballot == old @promised
      and tail.from() <= (old self).common_prefix_with(tail.end.ballot) {
    wins_when_elected(old self, self, from)
  }

  if ballot != @promised or @role is not :candidate(_) { return none }
  if tail.end.ballot > ballot {
    panic("a voter holds a log from a later ballot than it promised")
  }

  if not @catch_up(tail) {
    panic("a vote leaves out edits that the candidate asked for")
  }

  :candidate(voters) = edit @role else panic("catching up changed a candidate's role")
  voters.add(from)
  if not @layout.has_wide_quorum(voters) { return none }

  @role = :leader(Term { voters, recovered: @mark() })
  @accepted = ballot
  to_everyone(@offer(@committed))
}

fn Replica.on_accept(edit self, tail: Tail, committed: Size) -> Message {
  claim moves.is_same_node(old self, self)
  claim moves.waits(old self, self) or moves.accepts(old self, self, tail, committed)
  claim moves.describes(self, result)

  if tail.end.ballot < @promised { return :refused(@promised) }
  @follow(tail.end.ballot)
  if not @catch_up(tail) {
    return :behind(tail.end.ballot, @common_prefix_with(tail.end.ballot))
  }

  @committed = max(@committed, committed)
  :accepted(@mark(), @committed)
}

fn Replica.on_accepted(edit self, from: NodeId, mark: Mark, committed: Size) -> Outgoing? {
  claim moves.is_same_node(old self, self)
  claim moves.waits(old self, self) or moves.counts_answer(old self, self, from, mark)
  claim if result is some(sent) { moves.describes(self, sent.message) }
  claim if mark.ballot == old @promised { commits_what_is_held(old self, self, from, mark.length) }

  if mark.ballot != @promised { return none }
  :leader(term) = edit @role else return none
  raise(edit term.held, from, mark.length)
  raise(edit term.informed, from, committed)

  length = commit_point(@layout, @id.region, term.held, @committed)
  if length == @committed { return none }
  @committed = length
  to_everyone(@offer(@log.edits.size))
}

// Gives way to a ballot, if it's the highest so far.
pub fn Replica.follow(edit self, ballot: Ballot) {
  if ballot > @promised {
    @promised = ballot
    @role = :follower
  }
}

// How much of this log is sure to be in the log of `ballot`, which is `accepted` or a later one.
fn Replica.common_prefix_with(self, ballot: Ballot) -> Size {
  if ballot == @accepted { @log.edits.size } else { @committed }
}

// Brings the log at least as far as the tail's end. Returns false if that would leave a gap.
fn Replica.catch_up(edit self, tail: Tail) -> Bool {
  proved require tail.end.ballot <= @promised
  claim identical(self, Replica { ..old self, log: @log, accepted: @accepted })
  claim if result {
    moves.merges(old self, tail, @log.edits, @mark())
  } else {
    moves.keeps_log(old self, self) and tail.from() > @common_prefix_with(tail.end.ballot)
  }

  if tail.end <= @mark() { return true }
  kept = @common_prefix_with(tail.end.ballot)
  if tail.from() > kept { return false }
  @log.replace_from(kept, tail.excerpt.list_from(kept - tail.from()))
  @accepted = tail.end.ballot
  true
}

fn Replica.tail(self, from: Size) -> Tail {
  claim moves.is_tail_of(self, result)

  Tail { excerpt: Excerpt(@log.edits[min(from, @log.edits.size)..]), end: @mark() }
}

// Sends a copy of the log from a position on. It's for edits that go out once, or for none at all.
fn Replica.offer(self, from: Size) -> Message { :accept(@tail(from), @committed) }

// The same message, but its edits share memory with earlier ones. A node that misses one message of
// a burst asks for the rest again at each of the later ones, so copies would take memory by the
// square of the burst. Other offers don't share, since the log then keeps a second copy.
fn Replica.offer_sharing_memory(edit self, from: Size) -> Message {
  excerpt = @log.share_from(min(from, @log.edits.size))
  :accept(Tail { excerpt, end: @mark() }, @committed)
}

// The longest prefix that a majority of the region holds, if that's more than is committed.
fn commit_point(layout: Layout, region: Size, held: Map<NodeId, Size>, committed: Size) -> Size {
  claim result == committed or (result > committed and is_held(layout, region, held, result))
  claim every length: Size {
    if is_held(layout, region, held, length) { length <= result }
  } by {
    if length > 0 { some_node_holds_the_point(layout, region, held, length) }
  }

  var longest = committed
  for node, length in held {
    invariant every other, count in held {
      _rest.has(other)
        or other.region != region
        or count <= longest
        or not is_held(layout, region, held, count)
    }

    if node.region != region or length <= longest { continue }
    if layout.has_majority(region, other => (held.get(other) else 0) >= length) { longest = length }
  }

  longest
}

// A majority of the region holds the first `length` edits.
pub spec fn is_held(layout: Layout, region: Size, held: Map<NodeId, Size>, length: Size) -> Bool {
  is_majority(layout, region, node => (held.get(node) else 0) >= length)
}

// `commit_point` only has to try the lengths that the region's nodes have answered with.
proof fn some_node_holds_the_point(
  layout: Layout,
  region: Size,
  held: Map<NodeId, Size>,
  length: Size,
) {
  require length > 0, is_held(layout, region, held, length)
  decreases (1 << 56) - length
  claim any node, count in held {
    node.region == region and count >= length and is_held(layout, region, held, count)
  }

  if not (any node, count in held { node.region == region and count == length }) {
    // No node holds exactly this much, so the same majority holds one edit more.
    prove is_held(layout, region, held, length + 1)
    some_node_holds_the_point(layout, region, held, length + 1)
  }
}

// Answers can arrive out of order, so a lower count is old news.
fn raise(edit counts: Map<NodeId, Size>, node: NodeId, count: Size) {
  if count > (counts.get(node) else 0) { counts[node] = count }
}

fn to_sender(take message: Message) -> Outgoing { Outgoing { to: :sender, message } }

fn to_everyone(take message: Message) -> Outgoing { Outgoing { to: :everyone, message } }
