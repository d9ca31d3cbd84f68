// Runs one deal's nodes on the simulated network, and records what happens. Deals share nothing but
// the outages, so each is simulated by itself.
import random
import ./chronicle {
  Chronicle, Record, commits, covers, endings_match_attempts, is_numbered, quotes_match_commits,
}
import ./cluster { Cluster, Input, Post, Ticket }
import ./edits { Edit, has_id, has_no_repeats, is_in_order }
import ./freshness { Facts, Snapshot }
import ./guarantees
import ./margin { Policy }
import ./network { Links, Network }
import ./quorum { Layout, NodeId }
import ./replica { Replica }
import ./requests { Request, Work }
import ./staff { Staff, Wait, keeps_to_patience, wait_of }
import ./steward { Action, Steward, Stimulus }
import ./terms { Quote }

pub data Setup {
  layout: Layout,
  policy: Policy,
  network: Network,
  ends_at: Duration,
  patience: Duration? = none,  // How long staff wait. Without it, they never give up.
}

pub data Outcome {
  timeline: List<Record>,
  waits: List<Wait>,  // One for each request.
}

type Event =
  | submit(id: Int, turn: Int)          // Staff have tried or skipped `turn` nodes so far.
  | resume(node: NodeId, quote: Quote)  // The node has confirmed the edit that it follows.
  | deliver(to: NodeId, ticket: Ticket)
  | discard(Ticket)
  | stimulate(node: NodeId, stimulus: Stimulus)

data Planned { at: Duration, order: Int, event: Event }

fn is_sooner(a: Planned, b: Planned) -> Bool { (a.at, a.order) < (b.at, b.order) }

type Simulation {
  setup: Setup,
  staff: Staff,
  links: Links,
  cluster: Cluster,
  stewards: Map<NodeId, Steward>,
  chronicle: Chronicle = Chronicle(),
  now: Duration = 0s,
  agenda: Heap<Planned> = Heap(),
  planned_count: Int = 0,
  asked: ProofOnly<SpecMap<Quote, Snapshot>> = proof_only(SpecMap<Quote, Snapshot>()),
}
  // The recorded commits are exactly the history of the node that's furthest on.
  claim is_longest_history(@cluster.replicas, commits(@chronicle.records))
  claim waits_outlast_commits(@staff.work, @staff.answered_after, @chronicle.records)
  claim quotes_come_in_time(@setup, @staff.work, @chronicle.records)

  // Time never runs backward.
  claim every record in @chronicle.records { record.at <= @now }
  claim every planned in @agenda.items() { @now <= planned.at }
  claim is_heap(@agenda.items(), is_sooner)

  // Each quote has a snapshot from when staff first asked for it.
  claim every quote, then in @asked {
    then.is_from(@cluster)
      and is_made(@staff.work, quote.id, @now)
      and is_fresh(@staff.work, @chronicle.records, quote, then.committed)
  }

  claim every _, quotes in @staff.held_quotes {
    every quote in quotes { @asked.has(quote) }
  }

  // All that's said, kept or recorded about quotes fits those snapshots and the commits.
  claim every planned in @agenda.items() {
    fits_event(facts_of(@asked, @chronicle), @staff.work, planned.at, planned.event)
  }
  claim every id, member in @stewards {
    @cluster.replicas.get(id) is some(own)
      and facts_of(@asked, @chronicle).fit_clerk(member.clerk, own.promised)
  }
  claim every record in @chronicle.records {
    if record.happening is :quoted(quotation) {
      @asked.get(quotation.quote) is some(then) and then.committed <= quotation.position
    }
  }

spec fn facts_of(asked: SpecMap<Quote, Snapshot>, chronicle: Chronicle) -> Facts {
  Facts { asked, history: commits(chronicle.records) }
}

spec fn Simulation.facts(self) -> Facts { facts_of(@asked, @chronicle) }

spec fn fits_event(facts: Facts, work: Work, at: Duration, event: Event) -> Bool {
  match event {
    :submit(id, _) => is_made(work, id, at)
    :resume(_, quote) => facts.asked.has(quote)
    :stimulate(_, stimulus) => facts.fit_stimulus(stimulus)
    :deliver(_, _) | :discard(_) => true
  }
}

spec fn is_made(work: Work, id: Int, now: Duration) -> Bool {
  work.requests.get(id) is some(request) and request.made_at <= now
}

// Staff asked for this quote, and the first `length` edits have all that was committed before then.
spec fn is_fresh(work: Work, timeline: [Record], quote: Quote, length: Size) -> Bool {
  work.requests.get(quote.id) is some(request)
    and request.errand == :ask(quote)
    and covers(timeline, length, request.made_at)
}

// Nobody stops waiting for an edit before it's committed, or for a quote before it's answered.
spec fn waits_outlast_commits(work: Work, waits: [Duration?], timeline: [Record]) -> Bool {
  waits.size == work.requests.size and every id, wait in waits {
    if wait is some(waited) {
      any record in timeline {
        (record.is_commit_of(id) or record.is_answer_to(id))
          and record.at - work.requests[id].made_at <= waited
      }
    }
  }
}

spec fn is_in_time(setup: Setup, request: Request, at: Duration) -> Bool {
  setup.patience is not some(patience) or at - request.made_at <= patience
}

spec fn quotes_come_in_time(setup: Setup, work: Work, timeline: [Record]) -> Bool {
  every record in timeline {
    if record.happening is :quoted(quotation) {
      work.requests.get(quotation.quote.id) is some(request)
        and is_in_time(setup, request, record.at)
    }
  }
}

spec fn is_longest_history(replicas: Map<NodeId, Replica>, edits: [Edit]) -> Bool {
  (every _, member in replicas { member.history().is_prefix_of(edits) })
    and (edits.is_empty() or any _, member in replicas { member.history() == edits })
}

pub fn run(setup: Setup, work: Work, take rng: random.Rng) -> Outcome {
  claim is_numbered(result.timeline) and has_no_repeats(commits(result.timeline))
  claim is_in_order(commits(result.timeline))
  claim endings_match_attempts(result.timeline)
  claim waits_outlast_commits(work, result.waits.map(wait => wait.time()), result.timeline)

  claim every id, wait in result.waits { keeps_to_patience(setup, work.requests[id], wait) }
  claim quotes_come_in_time(setup, work, result.timeline)

  // No quote is made up, and none is stale.
  claim quotes_match_commits(result.timeline)
  claim every record in result.timeline {
    if record.happening is :quoted(quotation) {
      is_fresh(work, result.timeline, quotation.quote, quotation.position)
    }
  }

  var simulation = Simulation(setup, work, rng)
  while simulation.advance() {}
  prove every id, member in simulation.cluster.replicas {
    has_no_repeats(member.history()) and is_in_order(member.history())
  } by {
    guarantees.offices_keep_their_order(simulation.cluster, id)
    guarantees.no_edit_appears_twice(simulation.cluster, id)
  }

  waits = List.filled_by(work.requests.size, id => {
    wait_of(setup, work.requests[id], simulation.staff.answered_after[id])
  })

  Outcome { timeline: (take simulation.chronicle).into_records(), waits }
}

fn Simulation.new(setup: Setup, work: Work, take rng: random.Rng) -> Simulation {
  claim result.staff.work == work and result.setup == setup

  nodes = Cluster(setup.layout, work.founder)
  stewards = Map.of(setup.layout.nodes(), id => (id, Steward(nodes.replicas[id], setup.policy)))
  links = Links(setup.network, rng)
  var simulation = Simulation { setup, staff: Staff(work), links, cluster: nodes, stewards }
  for id, request in work.requests { simulation.plan(request.made_at, :submit(id, 0)) }
  simulation
}

fn Simulation.plan(edit self, at: Duration, take event: Event) {
  require at >= @now
  proved require fits_event(@facts(), @staff.work, at, event)
  claim identical(self, Simulation { ..old self, agenda: @agenda, planned_count: @planned_count })

  @agenda.push(Planned { at, order: @planned_count, event }, is_sooner)
  @planned_count += 1
}

// Handles the next event. Returns false if the run is over.
fn Simulation.advance(edit self) -> Bool {
  claim @staff.work == old @staff.work and @setup == old @setup

  next = @agenda.pop(is_sooner) else return false
  if next.at > @setup.ends_at { return false }
  @now = next.at
  match next.event {
    :submit(id, turn) => @submit(id, turn)
    :resume(node, quote) => if @staff.are_waiting_for(@setup, quote.id, @now) {
      @stimulate(node, :requested(:ask(quote), :first))
    }
    :deliver(to, ticket) => @step(to, :deliver(ticket))
    :discard(ticket) => @cluster.discard(ticket)
    :stimulate(node, stimulus) => @stimulate(node, stimulus)
  }

  true
}

fn Simulation.submit(edit self, id: Int, turn: Int) {
  proved require is_made(@staff.work, id, @now)

  if @staff.work.requests[id].errand is :ask(quote) { @take_snapshot(id, quote) }
  submission = @staff.submit(@setup, id, turn, @now) else return
  @plan(submission.retry_at, :submit(id, submission.next_turn))
  node = submission.node else return
  @stimulate(node, :requested(@staff.work.requests[id].errand, submission.sending))
}

fn Simulation.take_snapshot(edit self, id: Int, quote: Quote) {
  require quote.id == id
  proved require is_made(@staff.work, id, @now) and @staff.work.requests[id].errand == :ask(quote)
  claim identical(self, Simulation { ..old self, asked: @asked }) and @asked.has(quote)

  spec snapshot = Snapshot { cluster: @cluster, committed: @chronicle.committed_count }
  spec asked = if @asked.has(quote) { @asked } else { @asked.with_entry(quote, snapshot) }
  proof chronicle.commits_cover_all(@chronicle.records, @now)
  proof freshness.facts_still_fit(@facts(), facts_of(asked, @chronicle))
  @asked = proof_only(asked)
}

// A later moment of the same run.
spec fn continues(before: Simulation, after: Simulation) -> Bool {
  after.staff.work == before.staff.work
    and after.setup == before.setup
    and identical(after.asked, before.asked)
    and commits(before.chronicle.records).is_prefix_of(commits(after.chronicle.records))
}

fn Simulation.stimulate(edit self, node: NodeId, stimulus: Stimulus) {
  proved require @facts().fit_stimulus(stimulus)
  claim continues(old self, self)

  spec facts = @facts()
  prove if @cluster.replicas.has(node) { facts.fit_replica(@cluster.replicas[node]) } by {
    freshness.facts_fit_replica(facts, @cluster, node)
  }

  actions = @stewards[node].react(@cluster.replicas[node], stimulus, @now)
  prove facts.fit_result(@cluster.replicas[node], @stewards[node].clerk, actions)
  for action in actions {
    proof freshness.facts_still_fit(facts, @facts())
    @perform(node, action)
  }
}

fn Simulation.perform(edit self, node: NodeId, action: Action) {
  proved require if action is :confirm(entry) { has_id(commits(@chronicle.records), entry.id) }
  proved require @facts().fit_action(node, action)
  claim continues(old self, self)

  // A node that's cut off tells its staff nothing, and only the first word ends a wait.
  spec earlier = old @staff.answered_after
  claim if action is :confirm(entry) {
    @staff.answered_after
      == if (old @setup).network.serves_staff(node, @now) and earlier[entry.id] is none {
        earlier.with_item_at(entry.id, @now - @staff.work.requests[entry.id].made_at)
      } else {
        earlier
      }
  }

  // Staff take the first answer to a quote that they hear in time.
  claim if action is :answer(quotation) {
    id = quotation.quote.id
    is_heard = @setup.network.serves_staff(node, @now) and earlier[id] is none
    @staff.answered_after
      == if is_heard and is_in_time(@setup, @staff.work.requests[id], @now) {
        earlier.with_item_at(id, @now - @staff.work.requests[id].made_at)
      } else {
        earlier
      }
  }

  match action {
    :step(:remind) => {
      @step(node, :remind)
      @skip_futile_reminders(node)
    }
    :step(input) => @step(node, input)
    :send(to, note) => for at in @links.send(node, to, @now) {
      @plan(at, :stimulate(to, :heard(node, note)))
    }
    :confirm(entry) => if @staff.lack_answer(entry.id) and @setup.network.serves_staff(node, @now) {
      @staff.note_answer(entry.id, @now)
      @resume_quotes(node, entry.id)
    }
    :answer(quotation) => if @staff.are_waiting_for(@setup, quotation.quote.id, @now)
        and @setup.network.serves_staff(node, @now) {
      @chronicle.note_quotation(node, quotation, @now)
      @staff.note_answer(quotation.quote.id, @now)
    }
    :wake_at(at) => @plan(at, :stimulate(node, :woken))
    :take_over(grounds) => {
      @chronicle.note_attempt(node, grounds, @now)
      @step(node, :campaign)
    }
    :report_blocked(regions) => @chronicle.note_blocked(node, regions, @now)
  }
}

// A node reminds those that are cut off for as long as they are, even of a deal that's idle. That
// changes nothing until an outage ends, so the run goes straight to its first reminder from then.
fn Simulation.skip_futile_reminders(edit self, node: NodeId) {
  claim identical(self, Simulation {
    ..old self,
    stewards: @stewards,
    agenda: @agenda,
    planned_count: @planned_count,
  })

  if not @staff.are_idle(@now) { return }
  (member, network) = (@cluster.replicas[node], @setup.network)
  for other in @setup.layout.nodes() {
    if member.has_news_for(other) and network.can_reach(node, other, @now) { return }
  }

  until = network.next_outage_end(@now) else @setup.ends_at
  due = @stewards[node].skip_reminders(until) else return
  @plan(due, :stimulate(node, :woken))
}

fn Simulation.resume_quotes(edit self, node: NodeId, edit_id: Int) {
  claim @staff.work == old @staff.work and @staff.answered_after == old @staff.answered_after
  claim identical(self, Simulation {
    ..old self,
    staff: @staff,
    agenda: @agenda,
    planned_count: @planned_count,
  })

  quotes = @staff.release_quotes(edit_id)
  for quote in quotes { @plan(@now, :resume(node, quote)) }
}

fn Simulation.step(edit self, node: NodeId, input: Input) {
  claim continues(old self, self)

  spec facts = @facts()
  spec known = commits(@chronicle.records)
  sent = @cluster.step(node, input)

  // The record is some node's history, and histories agree, so this node can only extend it.
  spec ours = @cluster.replicas[node].history()
  prove every id, other in @cluster.replicas {
    ours.is_prefix_of(other.history()) or other.history().is_prefix_of(ours)
  } by {
    guarantees.histories_agree(@cluster, node, id)
  }

  prove ours.is_prefix_of(known) or known.is_prefix_of(ours)
  spec longest = if known.is_prefix_of(ours) { ours } else { known }
  prove is_longest_history(@cluster.replicas, longest)
  @chronicle.note_commits(@cluster.replicas[node], @now)
  @chronicle.note_campaign_end(@cluster.replicas[node], @now)
  prove commits(@chronicle.records) == longest
  proof freshness.facts_still_fit(facts, facts_of(@asked, @chronicle))
  if sent is some(post) { @carry(node, post) }
  @stimulate(node, :replica_stepped)
}

fn Simulation.carry(edit self, from: NodeId, post: Post) {
  claim identical(self, Simulation {
    ..old self,
    links: @links,
    agenda: @agenda,
    planned_count: @planned_count,
  })

  var last = @now
  recipients: List<NodeId> = if post.to is some(to) { [to] } else { @setup.layout.nodes() }
  for to in recipients {
    for at in @links.send(from, to, @now) {
      @plan(at, :deliver(to, post.ticket))
      last = max(last, at)
    }
  }

  @plan(last, :discard(post.ticket))
}
