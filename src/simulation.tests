// Many of these tests look inside a simulation as it runs. Those in whole_runs/ see only outcomes.
import tasks
import ./network { Outage, Place }
import ./offices { Office }
import ./samples { edit_from, edits_of, expect_true_quotes, node, random_activity, replayed }
import ./whole_runs/helpers {
  cut_off, every_node_cut_off, play, setup_with, waited, winners, work_of,
}

// The event loop.

test "a run goes on until its end, and no longer" {
  outcome = play([(:asia, 1h - 5ms, 1), (:asia, 1h - 1ms, 1)])
  expect waited(outcome, 0, 2ms, 4ms) and outcome.waits[1] is :unanswered
}

// No news reaches a node that's cut off, so this test has to prompt it to confirm.
test "a node that's cut off confirms nothing, and the first confirmation ends the wait" {
  setup = setup_with([cut_off(:node(node(1, 0)), 1010ms, 1h)])
  var simulation = Simulation(setup, work_of([(:europe, 1s, 1)]), random.new(1))
  while simulation.chronicle.records.is_empty() { expect simulation.advance() }
  confirmation = Action.confirm(edit_from(1, 0))
  simulation.perform(node(1, 0), confirmation)
  expect simulation.staff.answered_after == [none]

  waited = simulation.now - 1s
  simulation.perform(node(1, 1), confirmation)
  while simulation.advance() {}
  simulation.perform(node(1, 2), confirmation)
  expect simulation.staff.answered_after == [waited]
}

test "retries go round the nodes that aren't cut off, each in its turn" (is_cut: [Bool; 5]) {
  first = each(0..5)
  nodes = List.filled_by(5, turn => node(1, (first + turn) % 5))
  working = nodes.filter(id => not is_cut[id.index])

  // The leader hears of each retry, but has no neighbor to commit with.
  neighbors = List.filled_by(4, turn => node(0, (first + 1 + turn) % 5))
  failed = nodes.filter(id => is_cut[id.index]) + neighbors
  outages = failed.map(id => cut_off(:node(id), 0s, 1h))
  layout = Layout { regions: 3, nodes_per_region: 5 }
  setup = Setup { ..setup_with(outages), layout, ends_at: 9500ms }
  work = Work { ..work_of([(:europe, 0s, 1)]), founder: node(0, first) }
  var simulation = Simulation(setup, work, random.new(1)), tried = List<NodeId>()
  while simulation.advance() {
    if simulation.agenda.peek()?.event is some(:stimulate(_, :heard(from, :forward(_)))) {
      tried.push(from)
    }
  }

  expect tried == List.filled(10, working).flat_map(round => round).first_items(10)
}

test "a quote that staff gave up on isn't asked for when its office's edit is confirmed" {
  lines: List<Text> = ["1s asia pay 1", "1s asia quote"]
  setup = Setup { ..setup_with(every_node_cut_off(0, 0s, 1m)), patience: 5s }
  var simulation = Simulation(setup, replayed(lines), random.new(1))
  while simulation.advance() {
    expect simulation.stewards.all((_, member) => member.clerk.owed.is_empty())
  }

  expect simulation.staff.answered_after is [some(_), none]
}

// The record, held against the nodes at each step.

// An edit is at least a second old, and the node hasn't seen it committed. If it's from abroad,
// some node there still lacked it a second ago, which is as long as a roll call lasts.
fn Simulation.has_overdue_edit(self, member: Replica, known_at_home: Map<Int, Duration>) -> Bool {
  @staff.work.requests.any(request => {
    request.made_at + 1s <= @now
      and request.errand is :save(entry)
      and if entry.region == member.id.region {
        not member.history().has(entry)
      } else {
        known_at_home.get(entry.id) is not some(since) or @now <= since + 1s
      }
  })
}

// Notes when every node of an edit's own region first had it in its history.
fn Simulation.note_known_at_home(self, edit known_at_home: Map<Int, Duration>) {
  for region in 0..3 {
    members = List.filled_by(3, index => node(region, index))
    slowest = members.sorted_by(id => @cluster.replicas[id].committed)[0]
    for entry in @cluster.replicas[slowest].history() {
      if entry.region == region and not known_at_home.has(entry.id) {
        known_at_home[entry.id] = @now
      }
    }
  }
}

// The latest leader is another node of this region, and has been within reach for a second.
fn Simulation.has_working_neighbor(self, id: NodeId) -> Bool {
  replicas = @cluster.replicas
  replicas.any((other, member) => {
    other.region == id.region
      and member.role is :leader(_)
      and replicas.all((_, rival) => rival.accepted <= member.accepted)
      and [@now - 1s, @now].all(time => @setup.network.serves_staff(other, time))
  })
}

// Holds a line that was just recorded against the replicas. `before` is its node a moment ago.
fn Simulation.expect_true(
  self,
  record: Record,
  before: Replica,
  known_at_home: Map<Int, Duration>,
) {
  replicas = @cluster.replicas
  member = replicas[record.node]
  expect record.at == @now
  match record.happening {
    :committed(position, entry) => {
      expect member.role is :leader(_) and before.committed <= position < member.committed
      holders = replicas.count((id, other) => {
        id.region == member.id.region and other.log.edits.get(position) == entry
      })

      expect holders >= 2
    }
    :quoted(_) => {}
    :tried(grounds) => {
      expect before.role is :follower and member.role is :candidate(_)
      if grounds is :silent_leader(leader) {
        expect leader.region == member.id.region and @has_overdue_edit(before, known_at_home)
      } else {
        // The node itself, or one that answered it, knows that the deal is abroad.
        expect before.promised.leader.region != member.id.region or replicas.any((_, other) => {
          other.promised > before.promised and other.promised.leader.region != member.id.region
        })
      }

      expect @setup.network.loss > 0 or not @has_working_neighbor(member.id)
    }
    :won(recovered, _) => {
      expect before.role is :candidate(_) and member.role is :leader(_)
      expect recovered <= member.log.edits.size
      expect replicas.all(
        (_, other) => other.accepted > member.promised or other.committed <= recovered
      )
    }
    :lost(to) => {
      expect before.role is :candidate(_) and member.role is :follower
      expect to != member.id and replicas[to].promised > before.promised
    }
    :blocked(silent) => expect member.role is :follower and not silent.is_empty()
  }
}

// The longest history that a majority of some region has. Any roll call that passes meets it.
fn Simulation.common_history(self) -> List<Edit> {
  replicas = @cluster.replicas
  middles = Office.all.map(office => {
    members = List.filled_by(3, index => node(office.region(), index))
    members.sorted_by(id => replicas[id].committed)[1]
  })

  replicas[middles.sorted_by(id => replicas[id].committed)[2]].history()
}

// The most recent edits that the region could have, if no other had made any since `history`.
fn Simulation.best_score(self, region: Size, history: [Edit]) -> Size {
  made = edits_of(@staff.work.requests.filter(request => request.made_at <= @now))
  known = history + made.filter(entry => entry.region == region and not history.has(entry))
  known.last_items(@setup.policy.window).count(entry => entry.region == region)
}

fn expect_true_history(network: Network, work: Work, rng: random.Rng) {
  var simulation = Simulation(Setup { ..setup_with([]), network }, work, rng)
  var common = List<(Duration, List<Edit>)>(), known_at_home = Map<Int, Duration>()
  loop {
    before = simulation.cluster.replicas
    written = simulation.chronicle.records.size
    if not simulation.advance() { break }
    for record in simulation.chronicle.records[written..] {
      simulation.expect_true(record, before[record.node], known_at_home)

      // No attempt overlooks what was commonly known before its roll call began.
      if record.happening is :tried(:lead(standing))
          and common.last_where(((since, _)) => since + 1s < record.at) is some((_, history)) {
        expect standing.own <= simulation.best_score(record.node.region, history)
      }
    }

    simulation.note_known_at_home(edit known_at_home)
    latest = simulation.common_history()
    if common.last()?.1 != latest { common.push((simulation.now, latest)) }
  }

  // The deal goes quiet, with no message or timer left over.
  expect simulation.staff.answered_after.all(took => took is not none)
  expect simulation.agenda.is_empty() and simulation.now < 10m
}

test "on a bad network, each line of a history is true of the nodes as it's written" (seed: Int) {
  var rng = random.new(seed)
  bursts = List.filled_by(12, turn => (Office.all[rng.below(3)], turn / 2 * 1500ms, 5))
  expect_true_history(Network { loss: 10, duplicates: 30 }, work_of(bursts), rng)
}

test "lost messages move a deal within its region only for an overdue edit" (seed: Int) {
  bursts = List.filled_by(20, turn => (Office.asia, turn * 10s, 1))
  expect_true_history(Network { loss: 20 }, work_of(bursts), random.new(seed))
}

test "each line of a history is true when staff edit just as an outage ends" (seed: Int) {
  var rng = random.new(seed)
  away = Office.all[rng.below(3)]
  index = rng.below(3)
  place: Place = if rng.chance(0.5) { :region(away) } else { :node(node(away.region(), index)) }
  var bursts: List<(Office, Duration, Int)> = [(away, 1s, rng.between(0, 2))]
  for turn in 1..=3 {
    bursts.push((Office.all[rng.below(3)], turn * 10s, rng.between(1, 5)))
  }

  bursts.push((away, 1m, rng.between(1, 5)))
  work = Work { ..work_of(bursts), founder: node(0, index) }
  expect_true_history(Network { outages: [cut_off(place, 5s, 1m)] }, work, rng)
}

// One node that's cut off once.

// A sound network, on which each region has enough nodes to do without one.
fn setup_with_spare_nodes(edit rng: random.Rng) -> Setup {
  layout = Layout { regions: 3, nodes_per_region: [3, 3, 4, 5, 14][rng.below(5)] }
  policy = Policy { window: rng.between(1, 6), margin: rng.between(1, 4) }
  Setup { ..setup_with([]), layout, policy }
}

// Outages of a node that leads or wants to, from about when it acts, do the most harm.
fn aimed_outage(calm: Outcome, layout: Layout, edit rng: random.Rng) -> Outage {
  takeovers = calm.timeline.filter(record => record.happening is not :committed(_, _))
  records = if takeovers.is_empty() or rng.chance(0.4) { calm.timeline } else { takeovers }
  target = records[rng.below(records.size)]
  nodes = layout.nodes()
  victim = if rng.chance(0.8) { target.node } else { nodes[rng.below(nodes.size)] }
  from = target.at + rng.between(-50, 200) * [10us, 1ms, 10ms][rng.below(3)]
  cut_off(:node(victim), from, from + rng.between(1, 300) * [1ms, 10ms, 5s, 1h][rng.below(4)])
}

test "with one node cut off once, every edit is confirmed within ten seconds" (seed: Int) {
  var rng = random.new(seed), made_at = 1s
  bursts = List.filled_by(8, _ => {
    made_at += rng.below(100) * [1ms, 20ms, 4s][rng.below(3)]
    (Office.all[rng.below(3)], made_at, rng.between(1, 5))
  })

  setup = setup_with_spare_nodes(edit rng)
  work = Work { ..work_of(bursts), founder: node(0, rng.below(setup.layout.nodes_per_region)) }
  network_rng = random.new(seed)
  calm = run(setup, work, network_rng)
  for _ in 0..10 {
    network = Network { outages: [aimed_outage(calm, setup.layout, edit rng)] }
    outcome = run(Setup { ..setup, network }, work, network_rng)
    expect outcome.waits.all(wait => wait is :answered(took) and took <= 10s)
  }
}

test "with one node cut off once, every quote has a true answer within ten seconds" (seed: Int) {
  var rng = random.new(seed)
  work = random_activity(edit rng)
  setup = setup_with_spare_nodes(edit rng)
  network_rng = random.new(seed)
  calm = run(setup, work, network_rng)
  for _ in 0..10 {
    var outage = aimed_outage(calm, setup.layout, edit rng)

    // A node is most out of date at the moment when it's back.
    needed_at = work.requests[rng.below(work.requests.size)].made_at
    if needed_at > outage.from and rng.chance(0.5) { outage.until = needed_at }
    outcome = run(Setup { ..setup, network: Network { outages: [outage] } }, work, network_rng)
    expect outcome.waits.all(wait => wait is :answered(took) and took <= 10s)
    expect_true_quotes(work, outcome)
  }
}

test "with one node cut off once, an edit is confirmed in ten seconds however soon staff give up" (
  seed: Int,
) {
  var rng = random.new(seed)
  work = random_activity(edit rng)
  setup = Setup { ..setup_with_spare_nodes(edit rng), patience: rng.between(1, 300) * 10ms }
  network_rng = random.new(seed)
  calm = run(Setup { ..setup, patience: none }, work, network_rng)
  for _ in 0..5 {
    network = Network { outages: [aimed_outage(calm, setup.layout, edit rng)] }
    var simulation = Simulation(Setup { ..setup, network }, work, network_rng)
    while simulation.advance() {}
    for entry in edits_of(work.requests) {
      expect simulation.staff.answered_after[entry.id] is some(took) and took <= 10s
    }
  }
}

// What idle days and bursts cost.

// Nodes and regions are cut off for weeks, from about when they act. Some never come back.
fn long_outages(setup: Setup, work: Work, edit rng: random.Rng) -> List<Outage> {
  calm = run(Setup { ..setup, patience: none }, work, rng)
  List.filled_by(rng.between(1, 3), _ => {
    aimed = aimed_outage(calm, setup.layout, edit rng)
    region = Place.region(Office.all[rng.below(3)])
    place = if rng.chance(0.5) { aimed.place } else { region }
    cut_off(place, aimed.from, aimed.from + rng.between(10, 40) * 24h)
  })
}

// Staff have stopped asking for each quote, and their office has had each edit confirmed.
fn Simulation.has_nothing_outstanding(self) -> Bool {
  @staff.work.requests.all(request => match request.errand {
    :save(entry) => not @staff.lack_answer(entry.id)
    :ask(quote) => not @staff.are_waiting_for(@setup, quote.id, @now)
  })
}

test "days with nothing outstanding take next to no steps, whatever is cut off" (seed: Int) {
  var rng = random.new(seed)
  for _ in 0..10 {
    bursts = List.filled_by(rng.between(1, 3), turn => {
      action = ["pay 5", "quote"][rng.below(2)]
      List<Text>.filled(rng.between(1, 4), "{turn + 1}s {Office.all[rng.below(3)].name} {action}")
    })

    work = replayed(bursts.flat_map(lines => lines))
    layout = Layout { regions: 3, nodes_per_region: rng.between(1, 4) }
    var setup = Setup { ..setup_with([]), layout, ends_at: 30 * 24h, patience: 5s }
    setup.network = Network {
      loss: [0, 0, 10, 100][rng.below(4)],
      outages: long_outages(setup, work, edit rng),
    }

    var simulation = Simulation(setup, work, rng)
    while simulation.now < 10m and simulation.advance() {}
    if not simulation.has_nothing_outstanding() { continue }

    // An outage's end may finish a vote, and nodes have to catch up. A step a minute would be
    // 43,200.
    var steps = 0
    while simulation.advance() {
      steps += 1
      expect steps <= 2000
    }
  }
}

test "a node that's back from idle weeks has caught up within a minute, and serves as usual" {
  // The deal moves to the Americas without it, and asia-1 fails, so nobody would pass its edit on.
  (back, action) = (20 * 24h + each(0s, 20s, 40s), each("pay 3", "quote"))
  lines = List<Text>.filled(5, "1s americas pay 2")
    + ["0s asia pay 1", "{(back + 61s).seconds()}s europe {action}"]
  outages = [cut_off(:node(node(1, 0)), 0s, back), cut_off(:node(node(0, 0)), 1m, 30 * 24h)]
  outcome = run(Setup { ..setup_with(outages), ends_at: 30 * 24h }, replayed(lines), random.new(1))
  expect winners(outcome) == [node(2, 0)] and waited(outcome, 6, 90ms, 105ms)
}

test "whatever the network loses or repeats, a burst's memory is in step with its size" (
  seed: Int,
) {
  set_time_limit(120s)
  var rng = random.new(seed)
  (count, gap, office_count) = (2000, rng.between(10, 1000) * 1us, rng.between(1, 3))
  work =
    work_of(List.filled_by(count, turn => (Office.all[rng.below(office_count)], turn * gap, 1)))
  network = Network { loss: rng.between(1, 40), duplicates: rng.between(0, 100) }
  setup = Setup {
    ..setup_with([]),
    network,
    policy: Policy { window: 6, margin: rng.between(1, 7) },
  }

  // All of a short burst's messages are on their way at once, and each repeat has its own answer.
  // The limit also counts the spare room in lists, which can be as much again.
  memory = count * (15_000 + 500 * network.duplicates)
  is_confirmed = tasks.isolated(limits: tasks.Limits { memory }, () => {
    run(setup, work, random.new(seed)).waits.all(wait => wait is :answered(_))
  })

  expect is_confirmed
}
