// The rules by which one node looks after one deal: where edits go, when to ask again, and when to
// take the deal over. A steward reads its node's replica and returns what should be done, so no
// mistake here can make two histories differ. Times are measured from the start of the run.
part steward/routing, steward/roll_calls, steward/takeovers

import sorted { SortedMap }
import ./clerk { Clerk, Memo, is_about_quotes }
import ./cluster { Input }
import ./edits { Edit, has_id }
import ./freshness { Facts }
import ./margin { Grounds, Policy, Standing }
import ./messages { Ballot, Mark }
import ./quorum { NodeId, is_majority }
import ./reminders { Reminders, timeout }
import ./replica { Replica }
import ./requests { Errand }
import ./terms { Quotation }

// What stewards say to each other.
pub type Note =
  | forward(List<Edit>)
  | overdue(retry: Retry, promised: Ballot)  // to a neighbor of that ballot's leader
  | roll_call(Question)
  | present(Answer)
  | memo(Memo)

// Why an office sends an edit or a quote. After the first time, it's overdue.
pub type Sending =
  | first
  | retry   // staff are still waiting
  | resend  // staff have given up, but the edit still has to get in

pub type Stimulus =
  | requested(errand: Errand, sending: Sending)  // by this region's office
  | heard(from: NodeId, note: Note)
  | replica_stepped
  | woken

pub type Action =
  | step(Input)
  | send(to: NodeId, note: Note)
  | confirm(Edit)      // tell the staff that it's committed
  | answer(Quotation)  // give it to the staff
  | wake_at(Duration)
  | take_over(Grounds)                          // have the replica campaign
  | report_blocked(silent_regions: List<Size>)  // too few answered for a takeover

pub type Steward {
  policy: Policy,
  pub readonly clerk: Clerk = Clerk(),
  waiting: SortedMap<Int, Edit> = SortedMap(),  // Seen here, and not yet known to be committed.
  owed: Set<Int> = Set(),                       // Those of them that its office sent to this node.
  seen: Position,
  reminders: Reminders = Reminders(),
  roll_call: RollCall? = none,
  reports_sent: Size = 0,
  route_changed_at: Duration? = none,
  truce_until: Duration = 0s,  // Before this, the node starts no takeover from another region.
}
  // Waiting edits are kept by id, which is the order that they were made in.
  claim @waiting.is_valid()
  claim every item in @waiting.entries() { item.key == item.value.id }

pub fn Steward.new(replica: Replica, policy: Policy) -> Steward {
  Steward { policy, seen: position_of(replica) }
}

spec fn starts_no_takeover(actions: [Action]) -> Bool {
  every action in actions {
    action is not :take_over(_) and action is not :step(:campaign)
  }
}

pub spec fn confirms_only(actions: [Action], history: [Edit]) -> Bool {
  every action in actions {
    if action is :confirm(entry) { has_id(history, entry.id) }
  }
}

spec fn brings(stimulus: Stimulus, id: Int) -> Bool {
  (stimulus is :requested(:save(entry), _) and entry.id == id)
    or (stimulus is :heard(_, :forward(edits)) and has_id(edits, id))
}

pub fn Steward.react(
  edit self,
  replica: Replica,
  stimulus: Stimulus,
  now: Duration,
) -> List<Action> {
  proved require replica.committed <= replica.log.edits.size

  // A node tries to take a deal from another region only while its own leads the recent edits by
  // the margin, and never for a quote or a resend. It replaces a leader in its own region only for
  // an overdue edit or quote, and if that leader is silent. The leader is the latest that this node
  // or any answer knows of.
  claim starts_no_takeover(result)
    or (result is [:take_over(grounds)]
      and old @roll_call is some(call)
      and stimulus is :heard(from, :present(answer))
      and match grounds {
        :lead(standing) => {
          latest_leader(replica, call, answer).region != replica.id.region
            and call.had_lead
            and (old self).has_lead(replica, longer(call.missed, answer.missed), standing)
        }
        :silent_leader(leader) => {
          leader == latest_leader(replica, call, answer)
            and is_neighbor_gone(replica, @clerk, call, from, answer)
        }
      })

  // It tries only once a majority in every region has answered this very roll call.
  claim if result is [:take_over(_)]
      and old @roll_call is some(call)
      and stimulus is :heard(from, :present(answer)) {
    completes(replica, call, from, answer)
  }

  // A silent neighbor is then always replaced, whatever the margin and the recent edits.
  claim if old @roll_call is some(call)
      and stimulus is :heard(from, :present(answer))
      and completes(replica, call, from, answer)
      and is_neighbor_gone(replica, @clerk, call, from, answer) {
    result is [:take_over(:silent_leader(_))]
  }

  // A roll call remembers the retry that started it, who has answered it and what they said.
  claim if @roll_call is some(call) {
    if old @roll_call is some(earlier) {
      remembers(earlier, stimulus, call)
    } else {
      begins(replica, stimulus, call)
    }
  }

  // No node reports a retry that it has made up.
  claim every action in result {
    if action is :send(_, :overdue(retry, _)) {
      (stimulus is :requested(:save(entry), :retry | :resend)
          and retry == Retry { id: entry.id, node: replica.id })
        or (stimulus is :requested(:ask(quote), :retry | :resend)
          and retry == Retry { id: quote.id, node: replica.id, is_quote: true })
        or (stimulus is :heard(_, :overdue(reported, _)) and retry == reported)
        or (old @roll_call is some(call) and call.retry == retry)
    }
  }

  // Nobody counts as present without answering.
  claim if @roll_call is some(call) {
    every node in call.present {
      (old @roll_call is some(earlier) and earlier.present.has(node))
        or (stimulus is :heard(from, :present(answer))
          and from == node
          and answer.started == call.started)
    }
  }

  // A roll call asks for all the commits that this node lacks, and about its own retry.
  claim every action in result {
    if action is :send(_, :roll_call(question)) {
      question.committed == replica.committed
        and @roll_call is some(call)
        and question.retry == call.retry
    }
  }

  // A node answers a roll call with its promise, all the commits that the caller lacks, and whether
  // it has the retried edit, or the answer to its own retried quote.
  claim if stimulus is :heard(from, :roll_call(question)) {
    result is [:send(to, :present(answer))]
      and to == from
      and answer.started == question.started
      and answer.promised == replica.promised
      and answer.missed == replica.history()[min(question.committed, replica.committed)..]
      and answer.is_retry_settled
        == (question.retry is some(retry) and knows_settled(replica, @clerk, retry))
  }

  claim @policy == old @policy

  // Staff are told only of edits that are in this node's history.
  claim confirms_only(result, replica.history())

  // A node that has heard only the truth about quotes says only the truth, to nodes and to staff.
  claim every facts: Facts {
    if facts.fit_node(replica, old @clerk) and facts.fit_stimulus(stimulus) {
      facts.fit_result(replica, @clerk, result)
    }
  }

  // An edit waits from when it reaches this node until the node sees it committed.
  claim @seen.committed
    == if stimulus is :replica_stepped { replica.committed } else { old @seen.committed }
  claim every id: Int {
    @waiting.has(id)
      == if stimulus is :replica_stepped {
        (old @waiting).has(id) and not has_id(replica.history()[old @seen.committed..], id)
      } else {
        (old @waiting).has(id) or (brings(stimulus, id) and not has_id(replica.history(), id))
      }
  }

  match stimulus {
    :requested(errand, sending) => @on_requested(replica, errand, sending, now)
    :heard(from, :memo(memo)) => {
      actions = @clerk.on_memo(replica, from, memo)
      if memo is :inquire(_) { actions + @reminders.hurry_for_quote(replica, now) } else { actions }
    }
    :heard(_, :forward(edits)) => @take_on(replica, edits) + @reminders.hurry_vote(replica, now)
    :heard(_, :overdue(retry, promised)) =>
      @consider_takeover(replica, retry, promised, may_use_lead: false, now: now)
    :heard(from, :roll_call(question)) => {
      if question.retry is not none { @call_truce_if_contested(now) }
      [:send(from, :present(answer_to(question, replica, @clerk)))]
    }
    :heard(from, :present(answer)) => @on_present(replica, from, answer)
    :replica_stepped => @on_replica_stepped(replica, now)
    :woken => @end_roll_call_if_due(replica, now) + @reminders.send_if_due(replica, now)
  }
}

fn Steward.on_requested(
  edit self,
  replica: Replica,
  errand: Errand,
  sending: Sending,
  now: Duration,
) -> List<Action> {
  proved require replica.committed <= replica.log.edits.size
  claim confirms_only(result, replica.history())

  actions = match errand {
    :save(entry) => {
      if replica.has_committed(entry.id) { return [:confirm(entry)] }
      @owed.add(entry.id)
      @take_on(replica, [entry]) + @reminders.hurry_vote(replica, now)
    }
    :ask(quote) => @clerk.on_asked(replica, quote) + @reminders.hurry_for_quote(replica, now)
  }

  retry: Retry? = match sending {
    :first => none
    :retry | :resend => Retry { id: errand.id(), node: replica.id, is_quote: errand is :ask(_) }
  }

  // A deal is only worth taking from another region for an edit that staff are waiting on.
  may_use_lead = errand is :save(_) and sending is not :resend
  actions + @consider_takeover(replica, retry, replica.promised, may_use_lead, now)
}

// This is no rule of a node's, since only the simulator can know that reminders would be lost.
pub fn Steward.skip_reminders(edit self, until: Duration) -> Duration? { @reminders.skip(until) }
