// Drawn runs with outages, and with lost and repeated messages.
import random
import ../edits { Edit }
import ../margin { Policy }
import ../network { Network, Outage, Place }
import ../offices { Office }
import ../quorum { Layout, NodeId }
import ../requests { Work }
import ../samples { committed_edits, edits_of, expect_true_quotes, random_activity }
import ../simulation { Outcome, Setup }
import ../workday { Habits, day }

// Outages that start around an edit, since that's when they can interrupt something.
fn outages_during(work: Work, layout: Layout, edit rng: random.Rng) -> List<Outage> {
  nodes = layout.nodes()
  List.filled_by(rng.below(8), _ => {
    node = nodes[rng.below(nodes.size)]
    place: Place = if rng.chance(0.5) {
      :node(node)
    } else {
      :region(Office.of_region(node.region))
    }

    from = work.requests[rng.below(work.requests.size)].made_at + rng.between(-100, 500) * 1ms
    Outage { place, from, until: from + [300ms, 5s, 2h][rng.below(3)] }
  })
}

fn troubled_setup(work: Work, edit rng: random.Rng) -> Setup {
  layout = Layout { regions: 3, nodes_per_region: rng.between(1, 5) }
  outages = outages_during(work, layout, edit rng)
  Setup {
    layout,
    policy: Policy { window: rng.between(3, 6), margin: rng.between(1, 3) },
    network: Network { loss: [0, 5, 30][rng.below(3)], duplicates: 20, outages },
    ends_at: 30h,
  }
}

fn expect_each_edit_once(work: Work, outcome: Outcome) {
  var history = List<Edit>()
  for record in outcome.timeline {
    if record.happening is :committed(_, entry) {
      history.push(entry)

      // Nobody is told that an edit is committed before it is.
      made_at = work.requests[entry.id].made_at
      expect outcome.waits[entry.id] is :answered(wait) and made_at <= record.at <= made_at + wait
    }
  }

  expect history.sorted_by(entry => entry.id) == edits_of(work.requests)
}

fn expect_lawful_takeovers(setup: Setup, work: Work, outcome: Outcome) {
  for record in outcome.timeline {
    match record.happening {
      :tried(:lead(standing)) => {
        made = work.requests.filter(request => request.made_at <= record.at)
        expect standing.own <= made.count(request => request.errand.region() == record.node.region)
        expect standing.own - standing.rival >= setup.policy.margin
        expect standing.own + standing.rival <= setup.policy.window
      }
      :tried(:silent_leader(leader)) => {
        expect leader.region == record.node.region and leader != record.node
        expect leader == work.founder or outcome.timeline.any(earlier => {
          earlier.node == leader and earlier.happening is :tried(_) and earlier.at < record.at
        })
      }
      :won(_, took) => for outage in setup.network.outages {
        is_throughout = outage.from <= record.at - took and record.at < outage.until
        expect not (outage.place is :region(_) and is_throughout)
      }
      :committed(_, _) | :quoted(_) | :lost(_) | :blocked(_) => {}
    }
  }
}

// Each attempt ends once: in a win that's timed from its start, or by giving way to a real rival.
fn expect_true_endings(outcome: Outcome) {
  var open = Map<NodeId, Duration>(), contenders = Set<NodeId>()
  for record in outcome.timeline {
    match record.happening {
      :tried(_) => {
        expect open.put(record.node, record.at) is none
        contenders.add(record.node)
      }
      :won(_, took) => expect open.swap_remove(record.node) == record.at - took
      :lost(to) => {
        expect open.swap_remove(record.node) is not none
        expect to != record.node and contenders.has(to)
      }
      :committed(_, _) | :quoted(_) | :blocked(_) => {}
    }
  }

  expect open.is_empty()
}

test "on a day of outages and lost messages, every edit gets in exactly once" (seed: Int) {
  var rng = random.new(seed)
  habits = Habits { days: 1, edits_per_shift: 6, strays: 20, rushes_per_day: 3 }
  work = workday.plan(habits, 0, edit rng)
  setup = troubled_setup(work, edit rng)
  outcome = simulation.run(setup, work, rng)
  expect_each_edit_once(work, outcome)
  expect_lawful_takeovers(setup, work, outcome)
  expect_true_endings(outcome)
}

test "on a bad network, a replayed deal keeps the same rules, and its quotes are true" (seed: Int) {
  var rng = random.new(seed)
  work = random_activity(edit rng)
  setup = troubled_setup(work, edit rng)
  outcome = simulation.run(setup, work, rng)
  expect outcome.waits.all(wait => wait is :answered(_))
  expect_true_quotes(work, outcome)
  expect_each_edit_once(work, outcome)
  expect_lawful_takeovers(setup, work, outcome)
  expect_true_endings(outcome)
}

// Outages and losses may last to the end here, so some edits never get in.
test "whatever the network does, a history has each office's first edits, in order" (seed: Int) {
  var rng = random.new(seed)
  layout = Layout { regions: 3, nodes_per_region: rng.between(1, 5) }
  habits = Habits { days: 1, edits_per_shift: 4, strays: 20, rushes_per_day: 3 }
  work = workday.plan(habits, 0, edit rng)
  outages = outages_during(work, layout, edit rng)
  setup = Setup {
    layout,
    policy: Policy { window: 6, margin: rng.between(1, 7) },
    network: Network { loss: [0, 5, 40][rng.below(3)], duplicates: 20, outages },
    ends_at: work.requests[rng.below(work.requests.size)].made_at + 1500ms,
  }

  history = committed_edits(simulation.run(setup, work, rng))
  made = edits_of(work.requests)
  for region in 0..layout.regions {
    committed = history.filter(entry => entry.region == region)
    expect committed == made.filter(entry => entry.region == region).first_items(committed.size)
  }
}

test "on a bad network, giving up loses no edit, skips none and makes no quote stale" (seed: Int) {
  var rng = random.new(seed)
  work = random_activity(edit rng)
  patience = rng.between(1, 100) * [1ms, 30ms, 1s][rng.below(3)]
  setup = Setup { ..troubled_setup(work, edit rng), patience }
  outcome = simulation.run(setup, work, rng)
  expect outcome.waits.all(
    wait => wait is :gave_up or (wait is :answered(took) and took <= patience)
  )
  expect_true_quotes(work, outcome)
  expect_lawful_takeovers(setup, work, outcome)
  expect_true_endings(outcome)

  // Sorting is stable, so this compares each office's edits in order.
  expect committed_edits(outcome).sorted_by(entry => entry.region)
    == edits_of(work.requests).sorted_by(entry => entry.region)
}

// The same run with endless patience says who gives up first, and when.
test "patience changes nothing until somebody has waited that long" (seed: Int) {
  var rng = random.new(seed)
  work = random_activity(edit rng)
  setup = troubled_setup(work, edit rng)
  network_rng = random.new(seed)
  patient = simulation.run(setup, work, network_rng)
  times = patient.waits.map(wait => wait.time() else panic("the network never came back"))
  longest = times.max() else panic("nobody did anything")
  expect simulation.run(Setup { ..setup, patience: longest }, work, network_rng) == patient

  patience = times[rng.below(times.size)]
  first = times.find_where(took => took > patience) else return
  left_at = work.requests[first].made_at + patience
  outcome = simulation.run(Setup { ..setup, patience }, work, network_rng)
  expect outcome.waits[first] is :gave_up
  expect outcome.timeline.filter(record => record.at <= left_at)
    == patient.timeline.filter(record => record.at <= left_at)
  for id, request in work.requests {
    if request.made_at + times[id] <= left_at { expect outcome.waits[id] == patient.waits[id] }
  }
}

// Fewer than half of each region's nodes fail for good. Those that lead the deal are likeliest to.
fn lasting_failures(setup: Setup, work: Work, edit rng: random.Rng) -> List<Outage> {
  records = simulation.run(setup, work, rng).timeline
  nodes = setup.layout.nodes()
  var failed = List<NodeId>(), outages = List<Outage>()
  for _ in 0..rng.between(1, 6) {
    record = records[rng.below(records.size)]
    node = if rng.chance(0.7) { record.node } else { nodes[rng.below(nodes.size)] }
    failed_nearby = failed.count(other => other.region == node.region)
    if failed.has(node) or 2 * (failed_nearby + 1) >= setup.layout.nodes_per_region { continue }

    failed.push(node)
    from = record.at + rng.between(-200, 200) * [1ms, 100ms][rng.below(2)]
    outages.push(Outage { place: :node(node), from, until: setup.ends_at + 1h })
  }

  outages
}

test "once a majority in every region can be reached, every edit gets in, given up or not" (
  seed: Int,
) {
  var rng = random.new(seed)
  work = random_activity(edit rng)
  var setup = troubled_setup(work, edit rng)
  setup.layout.nodes_per_region += 2
  setup.patience = if rng.chance(0.8) {
    rng.between(1, 100) * [1ms, 1s][rng.below(2)]
  } else {
    none
  }

  // Every other outage is over within three hours. But a roll call may need the answer of each node
  // that's left, and with 30% of messages lost, that can take thousands of tries.
  setup.ends_at = 100 * day
  setup.network.outages.append(lasting_failures(setup, work, edit rng))
  outcome = simulation.run(setup, work, rng)
  expect committed_edits(outcome).sorted_by(entry => entry.id) == edits_of(work.requests)
  expect outcome.waits.all(wait => wait is not :unanswered)
  expect_lawful_takeovers(setup, work, outcome)
}
