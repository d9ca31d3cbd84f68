// The record of one deal's commits, quotes and takeovers, from which its history is printed.
import ./edits { Edit, has_id }
import ./margin { Grounds }
import ./quorum { NodeId }
import ./replica { Replica }
import ./terms { Quotation }

pub type Happening =
  | committed(position: Size, entry: Edit)
  | quoted(Quotation)
  | tried(Grounds)
  | won(recovered: Size, took: Duration)
  | lost(to: NodeId)
  | blocked(silent_regions: List<Size>)

pub data Record { at: Duration, node: NodeId, happening: Happening }

pub type Chronicle {
  pub readonly records: List<Record> = [],
  pub readonly committed_count: Size = 0,
  campaign_starts: Map<NodeId, Duration> = Map(),
}
  claim @committed_count == commits(@records).size
  claim every node: NodeId { @campaign_starts.get(node) == campaign_start(@records, node) }
  claim is_numbered(@records) and endings_match_attempts(@records)
  claim quotes_match_commits(@records)

// The edits that are recorded as committed, in order.
pub spec fn commits(records: [Record]) -> [Edit] {
  last = records.last() else return []
  earlier = commits(records[..records.size - 1])
  if last.happening is :committed(_, entry) { earlier + [entry] } else { earlier }
}

// Commits have the positions 0, 1, 2 and so on.
pub spec fn is_numbered(records: [Record]) -> Bool {
  last = records.last() else return true
  earlier = records[..records.size - 1]
  is_numbered(earlier)
    and (last.happening is not :committed(position, _) or position == commits(earlier).size)
}

// Each quotation is true of the commits that were recorded before it.
pub spec fn quotes_match_commits(records: [Record]) -> Bool {
  last = records.last() else return true
  earlier = records[..records.size - 1]
  quotes_match_commits(earlier)
    and (last.happening is not :quoted(quotation) or quotation.is_true_of(commits(earlier)))
}

// When the node last tried a takeover, unless it has won or lost since.
pub spec fn campaign_start(records: [Record], node: NodeId) -> Duration? {
  last = records.last() else return none
  if last.node == node and last.happening is :tried(_) { return last.at }
  if last.node == node and last.happening is :won(_, _) | :lost(_) { return none }
  campaign_start(records[..records.size - 1], node)
}

// Each win or loss ends an attempt that was open, and a win is timed from that attempt.
pub spec fn endings_match_attempts(records: [Record]) -> Bool {
  last = records.last() else return true
  earlier = records[..records.size - 1]
  endings_match_attempts(earlier) and match last.happening {
    :won(_, took) => campaign_start(earlier, last.node) is some(start) and took == last.at - start
    :lost(_) => campaign_start(earlier, last.node) is not none
    :committed(_, _) | :quoted(_) | :tried(_) | :blocked(_) => true
  }
}

// `after` is `before` with any number of records added, all at this node and time, and none
// of them a quotation.
pub spec fn adds_at(before: [Record], after: [Record], node: NodeId, now: Duration) -> Bool {
  before.is_prefix_of(after) and every index in before.size..after.size {
    after[index].node == node
      and after[index].at == now
      and after[index].happening is not :quoted(_)
  }
}

pub spec fn Record.is_commit_of(self, id: Int) -> Bool {
  @happening is :committed(_, entry) and entry.id == id
}

pub spec fn Record.is_answer_to(self, id: Int) -> Bool {
  @happening is :quoted(quotation) and quotation.quote.id == id
}

pub proof fn commit_has_a_record(records: [Record], id: Int) {
  require has_id(commits(records), id)
  claim any record in records { record.is_commit_of(id) }

  earlier = records[..records.size - 1]
  if has_id(commits(earlier), id) { commit_has_a_record(earlier, id) }
}

// The first `length` positions have all that was committed before this time.
pub spec fn covers(records: [Record], length: Int, time: Duration) -> Bool {
  every record in records {
    if record.happening is :committed(position, _) and record.at < time { position < length }
  }
}

pub proof fn commits_cover_all(records: [Record], time: Duration) {
  require is_numbered(records)
  claim covers(records, commits(records).size, time)

  if not records.is_empty() { commits_cover_all(records[..records.size - 1], time) }
}

pub fn Chronicle.new() -> Chronicle { Chronicle {} }

pub fn Chronicle.into_records(take self) -> List<Record> {
  claim result == old @records

  take @records
}

pub fn Chronicle.note_attempt(edit self, node: NodeId, grounds: Grounds, now: Duration) {
  claim @records == old @records + [Record { at: now, node, happening: :tried(grounds) }]
  claim commits(@records) == commits(old @records)

  @records.push(Record { at: now, node, happening: :tried(grounds) })
  @campaign_starts[node] = now
}

pub fn Chronicle.note_blocked(edit self, node: NodeId, take silent: List<Size>, now: Duration) {
  claim @records == old @records + [Record { at: now, node, happening: :blocked(old silent) }]
  claim commits(@records) == commits(old @records)

  @records.push(Record { at: now, node, happening: :blocked(silent) })
}

pub fn Chronicle.note_quotation(edit self, node: NodeId, quotation: Quotation, now: Duration) {
  proved require quotation.is_true_of(commits(@records))
  claim @records == old @records + [Record { at: now, node, happening: :quoted(quotation) }]
  claim commits(@records) == commits(old @records)

  @records.push(Record { at: now, node, happening: :quoted(quotation) })
}

// Records the edits that this replica is the first to commit.
pub fn Chronicle.note_commits(edit self, member: Replica, now: Duration) {
  proved require member.committed <= member.log.edits.size
  spec known = commits(old @records)
  claim commits(@records) == known + member.history()[min(known.size, member.committed)..]
  claim adds_at(old @records, @records, member.id, now)

  while member.history().get(@committed_count) is some(entry) {
    @records.push(Record {
      at: now,
      node: member.id,
      happening: :committed(@committed_count, entry),
    })

    @committed_count += 1
  }
}

// Records how this replica's takeover ended, if it just has.
pub fn Chronicle.note_campaign_end(edit self, member: Replica, now: Duration) {
  claim if campaign_start(old @records, member.id) is some(tried_at)
      and member.role is not :candidate(_) {
    @records.last() is some(end)
      and @records == old @records + [end]
      and end.at == now
      and end.node == member.id
      and if member.role is :leader(term) {
        end.happening == :won(term.recovered.length, end.at - tried_at)
      } else {
        end.happening == :lost(member.promised.leader)
      }
  } else {
    @records == old @records
  }

  claim adds_at(old @records, @records, member.id, now)
    and commits(@records) == commits(old @records)

  started = @campaign_starts.get(member.id) else return
  happening: Happening = match member.role {
    :candidate(_) => return
    :leader(term) => :won(term.recovered.length, now - started)
    :follower => :lost(member.promised.leader)
  }

  @records.push(Record { at: now, node: member.id, happening })
  _ = @campaign_starts.swap_remove(member.id)
}
