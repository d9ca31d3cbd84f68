// Runs one deal's nodes on the simulated network, and records what happens. Deals share nothing but
// the outages, so each is simulated by itself.
import random
import ./chronicle {
  Chronicle, Record, commits, covers, endings_match_attempts, is_numbered, quotes_match_commits,
}
import ./cluster { Cluster, Input, Post, Ticket }
import ./edits { Edit, has_id, has_no_repeats, is_in_order }
import ./freshness { Facts, Snapshot }
import ./guarantees
import ./margin { Policy }
import ./network { Links, Network }
import ./quorum { Layout, NodeId }
import ./reminders { retry_delay }
import ./replica { Replica }
import ./requests { Request, Work }
import ./steward { Action, Sending, Steward, Stimulus }
import ./terms { Quote }

pub data Setup {
  layout: Layout,
  policy: Policy,
  network: Network,
  ends_at: Duration,
  patience: Duration? = none,  // How long staff wait. Without it, they never give up.
}

// How staff's wait for an edit or a quote ended.
pub type Wait = answered(Duration) | gave_up | unanswered

pub fn Wait.time(self) -> Duration? {
  if self is :answered(took) { took } else { none }
}

pub data Outcome {
  timeline: List<Record>,
  waits: List<Wait>,  // One for each request.
}

type Event =
  | submit(id: Int, turn: Int)          // Staff have tried or skipped `turn` nodes so far.
  | resume(node: NodeId, quote: Quote)  // The node has confirmed the edit that it follows.
  | deliver(to: NodeId, ticket: Ticket)
  | discard(Ticket)
  | stimulate(node: NodeId, stimulus: Stimulus)

data Planned { at: Duration, order: Int, event: Event }

fn is_sooner(a: Planned, b: Planned) -> Bool { (a.at, a.order) < (b.at, b.order) }

type Simulation {
  setup: Setup,
  work: Work,
  links: Links,
  cluster: Cluster,
  stewards: Map<NodeId, Steward>,
  waits: List<Duration?>,  // Until each answer. An edit's may have come after staff gave up.
  chronicle: Chronicle = Chronicle(),
  now: Duration = 0s,
  busy_until: Duration = 0s,  // The latest retry that's planned. Nothing is outstanding after it.
  agenda: Heap<Planned> = Heap(),
  planned_count: Int = 0,
  held_quotes: Map<Int, List<Quote>> = Map(),  // By the unconfirmed edit that they follow.
  asked: ProofOnly<SpecMap<Quote, Snapshot>> = proof_only(SpecMap<Quote, Snapshot>()),
}
  // The recorded commits are exactly the history of the node that's furthest on.
  claim is_longest_history(@cluster.replicas, commits(@chronicle.records))
  claim waits_outlast_commits(@work, @waits, @chronicle.records)
  claim quotes_come_in_time(@setup, @work, @chronicle.records)

  // Time never runs backward.
  claim every record in @chronicle.records { record.at <= @now }
  claim every planned in @agenda.items() { @now <= planned.at }
  claim is_heap(@agenda.items(), is_sooner)

  // Each quote has a snapshot from when staff first asked for it.
  claim every quote, then in @asked {
    then.is_from(@cluster)
      and is_made(@work, quote.id, @now)
      and is_fresh(@work, @chronicle.records, quote, then.committed)
  }

  claim every _, quotes in @held_quotes {
    every quote in quotes { @asked.has(quote) }
  }

  // All that's said, kept or recorded about quotes fits those snapshots and the commits.
  claim every planned in @agenda.items() {
    fits_event(facts_of(@asked, @chronicle), @work, planned.at, planned.event)
  }
  claim every id, member in @stewards {
    @cluster.replicas.get(id) is some(own)
      and facts_of(@asked, @chronicle).fit_clerk(member.clerk, own.promised)
  }
  claim every record in @chronicle.records {
    if record.happening is :quoted(quotation) {
      @asked.get(quotation.quote) is some(then) and then.committed <= quotation.position
    }
  }

spec fn facts_of(asked: SpecMap<Quote, Snapshot>, chronicle: Chronicle) -> Facts {
  Facts { asked, history: commits(chronicle.records) }
}

spec fn Simulation.facts(self) -> Facts { facts_of(@asked, @chronicle) }

spec fn fits_event(facts: Facts, work: Work, at: Duration, event: Event) -> Bool {
  match event {
    :submit(id, _) => is_made(work, id, at)
    :resume(_, quote) => facts.asked.has(quote)
    :stimulate(_, stimulus) => facts.fit_stimulus(stimulus)
    :deliver(_, _) | :discard(_) => true
  }
}

spec fn is_made(work: Work, id: Int, now: Duration) -> Bool {
  work.requests.get(id) is some(request) and request.made_at <= now
}

// Staff asked for this quote, and the first `length` edits have all that was committed before then.
spec fn is_fresh(work: Work, timeline: [Record], quote: Quote, length: Size) -> Bool {
  work.requests.get(quote.id) is some(request)
    and request.errand == :ask(quote)
    and covers(timeline, length, request.made_at)
}

// Nobody stops waiting for an edit before it's committed, or for a quote before it's answered.
spec fn waits_outlast_commits(work: Work, waits: [Duration?], timeline: [Record]) -> Bool {
  waits.size == work.requests.size and every id, wait in waits {
    if wait is some(waited) {
      any record in timeline {
        (record.is_commit_of(id) or record.is_answer_to(id))
          and record.at - work.requests[id].made_at <= waited
      }
    }
  }
}

spec fn is_in_time(setup: Setup, request: Request, at: Duration) -> Bool {
  setup.patience is not some(patience) or at - request.made_at <= patience
}

// No wait is longer than staff's patience. Those with no answer have given up just if it ran out.
spec fn keeps_to_patience(setup: Setup, request: Request, wait: Wait) -> Bool {
  patience = setup.patience else return wait is not :gave_up
  match wait {
    :answered(took) => took <= patience
    :gave_up => setup.ends_at - request.made_at >= patience
    :unanswered => setup.ends_at - request.made_at < patience
  }
}

spec fn quotes_come_in_time(setup: Setup, work: Work, timeline: [Record]) -> Bool {
  every record in timeline {
    if record.happening is :quoted(quotation) {
      work.requests.get(quotation.quote.id) is some(request)
        and is_in_time(setup, request, record.at)
    }
  }
}

spec fn is_longest_history(replicas: Map<NodeId, Replica>, edits: [Edit]) -> Bool {
  (every _, member in replicas { member.history().is_prefix_of(edits) })
    and (edits.is_empty() or any _, member in replicas { member.history() == edits })
}

pub fn run(setup: Setup, work: Work, take rng: random.Rng) -> Outcome {
  claim is_numbered(result.timeline) and has_no_repeats(commits(result.timeline))
  claim is_in_order(commits(result.timeline))
  claim endings_match_attempts(result.timeline)
  claim waits_outlast_commits(work, result.waits.map(wait => wait.time()), result.timeline)

  claim every id, wait in result.waits { keeps_to_patience(setup, work.requests[id], wait) }
  claim quotes_come_in_time(setup, work, result.timeline)

  // No quote is made up, and none is stale.
  claim quotes_match_commits(result.timeline)
  claim every record in result.timeline {
    if record.happening is :quoted(quotation) {
      is_fresh(work, result.timeline, quotation.quote, quotation.position)
    }
  }

  var simulation = Simulation(setup, work, rng)
  while simulation.advance() {}
  prove every id, member in simulation.cluster.replicas {
    has_no_repeats(member.history()) and is_in_order(member.history())
  } by {
    guarantees.offices_keep_their_order(simulation.cluster, id)
    guarantees.no_edit_appears_twice(simulation.cluster, id)
  }

  waits = List.filled_by(work.requests.size, id => {
    setup.wait_of(work.requests[id], simulation.waits[id])
  })

  Outcome { timeline: (take simulation.chronicle).into_records(), waits }
}

// An answer at the last moment counts. So does giving up at the run's last moment.
fn Setup.wait_of(self, request: Request, answered_after: Duration?) -> Wait {
  claim keeps_to_patience(self, request, result)
  claim if answered_after is some(took) and (@patience is not some(patience) or took <= patience) {
    result == :answered(took)
  } else {
    result is not :answered(_)
  }

  if answered_after is some(took) and not @is_too_long(took) { return :answered(took) }
  if @patience is some(patience) and patience <= @ends_at - request.made_at { return :gave_up }
  :unanswered
}

fn Setup.is_too_long(self, waited: Duration) -> Bool {
  @patience is some(patience) and waited > patience
}

fn Simulation.new(setup: Setup, work: Work, take rng: random.Rng) -> Simulation {
  claim result.work == work and result.setup == setup

  nodes = Cluster(setup.layout, work.founder)
  stewards = Map.of(setup.layout.nodes(), id => (id, Steward(nodes.replicas[id], setup.policy)))
  waits: List<Duration?> = List.filled(work.requests.size, none)
  links = Links(setup.network, rng)
  var simulation = Simulation { setup, work, links, cluster: nodes, stewards, waits }
  for id, request in work.requests { simulation.plan(request.made_at, :submit(id, 0)) }
  simulation
}

fn Simulation.plan(edit self, at: Duration, take event: Event) {
  require at >= @now
  proved require fits_event(@facts(), @work, at, event)
  claim identical(self, Simulation { ..old self, agenda: @agenda, planned_count: @planned_count })

  @agenda.push(Planned { at, order: @planned_count, event }, is_sooner)
  @planned_count += 1
}

// Handles the next event. Returns false if the run is over.
fn Simulation.advance(edit self) -> Bool {
  claim @work == old @work and @setup == old @setup

  next = @agenda.pop(is_sooner) else return false
  if next.at > @setup.ends_at { return false }
  @now = next.at
  match next.event {
    :submit(id, turn) => @submit(id, turn)
    :resume(node, quote) => if @waits[quote.id] is none and not @is_too_late(quote.id) {
      @stimulate(node, :requested(:ask(quote), :first))
    }
    :deliver(to, ticket) => @step(to, :deliver(ticket))
    :discard(ticket) => @cluster.discard(ticket)
    :stimulate(node, stimulus) => @stimulate(node, stimulus)
  }

  true
}

// Staff try their region's nodes in turn until they have an answer, skipping any that's cut off.
// When they give up, a quote is dropped. But their office goes on resending an edit, since none of
// its later edits or quotes may go ahead without it.
fn Simulation.submit(edit self, id: Int, turn: Int) {
  proved require is_made(@work, id, @now)

  if @waits[id] is not none { return }
  request = @work.requests[id]
  if request.errand is :ask(quote) {
    if @is_too_late(id) { return }
    @take_snapshot(id, quote)
    if turn == 0 and quote.previous is some(previous) and @waits[previous] is none {
      @held_quotes.get_or_insert(previous, []).push(quote)
    }
  }

  retry_at = @now + retry_delay(@now - request.made_at)
  @busy_until = max(@busy_until, retry_at)
  count = @setup.layout.nodes_per_region
  for next in turn..turn + count {
    node = NodeId { region: request.errand.region(), index: (@work.founder.index + next) % count }
    if @setup.network.serves_staff(node, @now) {
      @plan(retry_at, :submit(id, next + 1))
      sending: Sending = if @is_too_late(id) { :resend } else if turn > 0 { :retry } else { :first }
      @stimulate(node, :requested(request.errand, sending))
      return
    }
  }

  @plan(retry_at, :submit(id, turn + 1))
}

fn Simulation.take_snapshot(edit self, id: Int, quote: Quote) {
  require quote.id == id
  proved require is_made(@work, id, @now) and @work.requests[id].errand == :ask(quote)
  claim identical(self, Simulation { ..old self, asked: @asked }) and @asked.has(quote)

  spec snapshot = Snapshot { cluster: @cluster, committed: @chronicle.committed_count }
  spec asked = if @asked.has(quote) { @asked } else { @asked.with_entry(quote, snapshot) }
  proof chronicle.commits_cover_all(@chronicle.records, @now)
  proof freshness.facts_still_fit(@facts(), facts_of(asked, @chronicle))
  @asked = proof_only(asked)
}

// A later moment of the same run.
spec fn continues(before: Simulation, after: Simulation) -> Bool {
  after.work == before.work
    and after.setup == before.setup
    and identical(after.asked, before.asked)
    and commits(before.chronicle.records).is_prefix_of(commits(after.chronicle.records))
}

fn Simulation.stimulate(edit self, node: NodeId, stimulus: Stimulus) {
  proved require @facts().fit_stimulus(stimulus)
  claim continues(old self, self)

  spec facts = @facts()
  prove if @cluster.replicas.has(node) { facts.fit_replica(@cluster.replicas[node]) } by {
    freshness.facts_fit_replica(facts, @cluster, node)
  }

  actions = @stewards[node].react(@cluster.replicas[node], stimulus, @now)
  prove facts.fit_result(@cluster.replicas[node], @stewards[node].clerk, actions)
  for action in actions {
    proof freshness.facts_still_fit(facts, @facts())
    @perform(node, action)
  }
}

fn Simulation.perform(edit self, node: NodeId, action: Action) {
  proved require if action is :confirm(entry) { has_id(commits(@chronicle.records), entry.id) }
  proved require @facts().fit_action(node, action)
  claim continues(old self, self)

  // A node that's cut off tells its staff nothing, and only the first word ends a wait.
  claim if action is :confirm(entry) {
    @waits
      == if (old @setup).network.serves_staff(node, @now) and (old @waits)[entry.id] is none {
        (old @waits).with_item_at(entry.id, @now - @work.requests[entry.id].made_at)
      } else {
        old @waits
      }
  }

  // Staff take the first answer to a quote that they hear in time.
  claim if action is :answer(quotation) {
    id = quotation.quote.id
    is_heard = @setup.network.serves_staff(node, @now) and (old @waits)[id] is none
    @waits
      == if is_heard and is_in_time(@setup, @work.requests[id], @now) {
        (old @waits).with_item_at(id, @now - @work.requests[id].made_at)
      } else {
        old @waits
      }
  }

  match action {
    :step(input) => {
      @step(node, input)
      if input is :remind and @now > @busy_until { @skip_futile_reminders(node) }
    }
    :send(to, note) => for at in @links.send(node, to, @now) {
      @plan(at, :stimulate(to, :heard(node, note)))
    }
    :confirm(entry) => if @ends_wait(node, entry.id) {
      @waits[entry.id] = @now - @work.requests[entry.id].made_at
      @release_quotes(node, entry.id)
    }
    :answer(quotation) => if @ends_wait(node, quotation.quote.id)
        and not @is_too_late(quotation.quote.id) {
      @chronicle.note_quotation(node, quotation, @now)
      @waits[quotation.quote.id] = @now - @work.requests[quotation.quote.id].made_at
    }
    :wake_at(at) => @plan(at, :stimulate(node, :woken))
    :take_over(grounds) => {
      @chronicle.note_attempt(node, grounds, @now)
      @step(node, :campaign)
    }
    :report_blocked(regions) => @chronicle.note_blocked(node, regions, @now)
  }
}

// A node reminds those that are cut off for as long as they are, even of a deal that's idle. That
// changes nothing until an outage ends, so the run goes straight to its first reminder from then.
fn Simulation.skip_futile_reminders(edit self, node: NodeId) {
  claim identical(self, Simulation {
    ..old self,
    stewards: @stewards,
    agenda: @agenda,
    planned_count: @planned_count,
  })

  (member, network) = (@cluster.replicas[node], @setup.network)
  for other in @setup.layout.nodes() {
    if member.has_news_for(other) and network.can_reach(node, other, @now) { return }
  }

  until = network.next_outage_end(@now) else @setup.ends_at
  due = @stewards[node].skip_reminders(until) else return
  @plan(due, :stimulate(node, :woken))
}

// A quote may be stuck at a failed node, or have reached none. So when the edit that it follows is
// confirmed, staff ask the node that confirmed it, and don't wait for their next retry.
fn Simulation.release_quotes(edit self, node: NodeId, edit_id: Int) {
  claim identical(self, Simulation {
    ..old self,
    held_quotes: @held_quotes,
    agenda: @agenda,
    planned_count: @planned_count,
  })

  quotes = @held_quotes.swap_remove(edit_id) else return
  for quote in quotes { @plan(@now, :resume(node, quote)) }
}

// Whether staff would have given up on this request by now.
fn Simulation.is_too_late(self, id: Int) -> Bool {
  @setup.is_too_long(@now - @work.requests[id].made_at)
}

// Whether the office still lacks an answer to this request, and can hear the node.
fn Simulation.ends_wait(self, node: NodeId, id: Int) -> Bool {
  @waits[id] is none and @setup.network.serves_staff(node, @now)
}

fn Simulation.step(edit self, node: NodeId, input: Input) {
  claim continues(old self, self)

  spec facts = @facts()
  spec known = commits(@chronicle.records)
  sent = @cluster.step(node, input)

  // The record is some node's history, and histories agree, so this node can only extend it.
  spec ours = @cluster.replicas[node].history()
  prove every id, other in @cluster.replicas {
    ours.is_prefix_of(other.history()) or other.history().is_prefix_of(ours)
  } by {
    guarantees.histories_agree(@cluster, node, id)
  }

  prove ours.is_prefix_of(known) or known.is_prefix_of(ours)
  spec longest = if known.is_prefix_of(ours) { ours } else { known }
  prove is_longest_history(@cluster.replicas, longest)
  @chronicle.note_commits(@cluster.replicas[node], @now)
  @chronicle.note_campaign_end(@cluster.replicas[node], @now)
  prove commits(@chronicle.records) == longest
  proof freshness.facts_still_fit(facts, facts_of(@asked, @chronicle))
  if sent is some(post) { @carry(node, post) }
  @stimulate(node, :replica_stepped)
}

fn Simulation.carry(edit self, from: NodeId, post: Post) {
  claim identical(self, Simulation {
    ..old self,
    links: @links,
    agenda: @agenda,
    planned_count: @planned_count,
  })

  var last = @now
  recipients: List<NodeId> = if post.to is some(to) { [to] } else { @setup.layout.nodes() }
  for to in recipients {
    for at in @links.send(from, to, @now) {
      @plan(at, :deliver(to, post.ticket))
      last = max(last, at)
    }
  }

  @plan(last, :discard(post.ticket))
}
