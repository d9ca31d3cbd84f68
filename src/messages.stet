// What the replicas of a deal say to each other.
import ./excerpt { Excerpt }
import ./quorum { NodeId }

// One node's turn at leading a deal. The higher round wins, and the node's id breaks a tie.
pub data Ballot { round: Size, leader: NodeId }

Ballot is Ordered

// How far a log has got: it has the first `length` edits of the log that `ballot`'s leader wrote.
// A later ballot is further on than an earlier one, even with fewer edits.
pub data Mark { ballot: Ballot, length: Size }

Mark is Ordered

// The last edits of the sender's log, and where that log ends.
pub data Tail { excerpt: Excerpt, end: Mark } where excerpt.size <= end.length

pub fn Tail.from(self) -> Size { @end.length - @excerpt.size }

pub type Message =
  | prepare(ballot: Ballot, from: Size)    // a candidate asks for votes, and for logs from there on
  | promise(ballot: Ballot, tail: Tail)    // a vote, with what the voter holds
  | accept(tail: Tail, committed: Size)    // the leader's log, and how much of it is committed
  | accepted(mark: Mark, committed: Size)  // the sender holds that much
  | behind(ballot: Ballot, from: Size)     // the sender needs the log from an earlier position
  | refused(promised: Ballot)              // the sender has promised a higher ballot

pub type Audience = sender | everyone

// A node hears its own messages to everyone, and votes like any other.
pub data Outgoing { to: Audience, message: Message }
