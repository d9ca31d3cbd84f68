// Runs in which a deal moves to another region or node, or shouldn't.
import random
import ../margin { Policy, Standing }
import ../offices { Office }
import ../quorum { Layout }
import ../requests { Work }
import ../samples { node }
import ../simulation { Setup, run }
import ./helpers { attempts, cut_off, play, setup_with, waited, winners, work_of }

// Taking a deal on a lead.

test "an office waits for a distant leader until it has earned the deal" {
  outcome = play([(:asia, 1s, 1), (:europe, 2s, 3), (:europe, 3s, 1), (:europe, 4s, 1)])
  expect waited(outcome, 0, 2ms, 4ms) and waited(outcome, 3, 160ms, 185ms)
  expect winners(outcome) == [node(1, 0)]
  expect outcome.timeline.first_where(record => record.happening is :tried(_)) is some(attempt)
    and attempt.happening == :tried(:lead(Standing { own: 4, rival: 1 }))
    and attempt.at > 3s
  expect waited(outcome, 5, 2ms, 4ms)
}

test "offices that take turns never move the deal" {
  turns = List.filled_by(30, turn => (Office.all[1 + turn % 2], turn * 1s, 1))
  expect play(turns).timeline.all(record => record.happening is :committed(_, _))
}

test "two offices compete, one wins, and the edits of both get in" {
  outcome = play([(:europe, 1s, 5), (:americas, 1s, 5)])
  expect outcome.timeline.count(record => record.happening is :tried(_)) == 2
  expect outcome.timeline.count(record => record.happening is :lost(_)) == 1
  expect winners(outcome).size == 1
    and outcome.waits.all(wait => wait is :answered(took) and took < 1s)
}

test "a history says who gave way to whom, what the winner recovered and how long it took" {
  outcome = play([(:asia, 0s, 2), (:europe, 1s, 5), (:americas, 1s, 5)])
  lines = outcome.timeline.filter(record => record.happening is not :committed(_, _))
  (loser, winner) = (node(1, 0), node(2, 0))
  expect lines.map(record => record.node) == [loser, winner, loser, winner]
  expect lines[2].happening == :lost(winner)

  // Asia commits all twelve edits during the roll calls. The vote is one round trip to Asia.
  took = lines[3].at - lines[1].at
  expect lines[3].happening == :won(12, took) and 200ms <= took <= 221ms
}

// If only luck ended a contest, a long enough run would have a wait of over ten seconds.
test "busy offices that keep taking the deal from each other leave nobody waiting long" (
  seed: Int,
) {
  var rng = random.new(seed)
  bursts = List.filled_by(1500, turn => (Office.all[rng.below(3)], turn * 20ms, 1))
  setup = Setup { ..setup_with([]), policy: Policy { window: 1, margin: 1 } }
  expect run(setup, work_of(bursts), rng).waits.all(wait => wait is :answered(took) and took < 3s)
}

test "an unreachable region blocks a takeover, while the leader goes on committing" {
  outcome = play([(:europe, 1s, 5), (:asia, 3s, 1)], [cut_off(:region(:americas), 0s, 1h)])
  expect outcome.timeline.any(record => record.happening == :blocked([2]))
  expect not outcome.timeline.any(record => record.happening is :tried(_))
  expect waited(outcome, 4, 160ms, 185ms) and waited(outcome, 5, 2ms, 4ms)
}

test "a leader's region that's cut off keeps the deal, and others wait for it to return" {
  outcome = play([(:europe, 1s, 5), (:asia, 3s, 1)], [cut_off(:region(:asia), 0s, 101s)])
  expect waited(outcome, 5, 2ms, 4ms) and waited(outcome, 0, 100s, 111s)
  expect outcome.timeline.all(record => record.happening is not :tried(_) or record.at > 101s)
}

test "a region that fails during the vote holds the takeover up until it's back" {
  outcome = play([(:europe, 1s, 3), (:europe, 2s, 1)], [cut_off(:region(:americas), 1150ms, 5s)])
  expect winners(outcome) == [node(1, 0)] and waited(outcome, 3, 3s, 5s)
}

test "a region that's back from an outage doesn't take the deal on the lead that it had before" {
  bursts = [(Office.europe, 1s, 2), (Office.asia, 3s, 6), (Office.europe, 100s, 1)]
  outcome = play(bursts, [cut_off(:region(:europe), 2s, 100s)])
  expect outcome.timeline.filter(record => record.happening is not :committed(_, _)) == []
}

test "a node that's back from an outage leaves the deal with a neighbor that won it meanwhile" {
  outages = [cut_off(:node(node(1, 2)), 0s, 100s), cut_off(:node(node(0, 2)), 50s, 1h)]
  work = Work { ..work_of([(:europe, 1s, 3), (:europe, 100s, 3)]), founder: node(0, 2) }
  expect winners(run(setup_with(outages), work, random.new(1))) == [node(1, 0)]
}

test "a candidate that's back from a long outage asks again within a second of an edit" {
  // Nothing is overdue during the outage, since the Americas' edits are confirmed before it.
  bursts = [(Office.europe, 0s, 3), (Office.americas, 1s, 5), (each(Office.all), 30m, 1)]
  attempt = play(bursts).timeline.last_where(record => record.happening is :tried(_))
    else panic("nobody tried")
  outcome = play(bursts, [cut_off(:node(node(2, 0)), attempt.at + 150ms, 30m)])
  expect winners(outcome) == [node(1, 0), node(2, 0)] and waited(outcome, 8, 1s, 1500ms)
}

test "another region takes a failed leader's deal only on a lead" {
  outcome = play([(:europe, 1s, 3)], [cut_off(:node(node(0, 0)), 0s, 1h)])
  expect attempts(outcome) == [(1, :lead(Standing { own: 3, rival: 0 }))]
}

// Replacing a silent leader.

test "a failed leader's region replaces it for one overdue edit from any office, at any margin" {
  policy = Policy { window: 6, margin: each(2, 7) }
  setup = Setup { ..setup_with([cut_off(:node(node(0, 0)), 0s, 1h)]), policy }
  outcome = run(setup, work_of([(each(Office.all), 1s, 1)]), random.new(1))
  expect attempts(outcome) == [(0, :silent_leader(node(0, 0)))] and winners(outcome).size == 1
  expect waited(outcome, 0, 1400ms, 1800ms)
}

test "a failed leader's own region waits for the first retry before it calls the roll" {
  outcome = play([(:asia, 1s, 3)], [cut_off(:node(node(0, 0)), 0s, 1h)])
  expect outcome.timeline[0].happening is :tried(_) and 2200ms <= outcome.timeline[0].at <= 2221ms
}

test "a leader that fails before another region hears of its commit is replaced" {
  outcome = play([(:europe, 1s, 1)], [cut_off(:node(node(0, 0)), 1120ms, 1h)])
  expect outcome.timeline.map(record => record.happening)
    is [:committed(_, _), :tried(:silent_leader(_)), :won(1, _)]
  expect waited(outcome, 0, 1s, 2s)
}

test "a node that fails after asking for votes is replaced, even if only its neighbors heard" {
  asked_at = play([(:europe, 1s, 3)]).timeline[3].at
  outage = cut_off(:node(node(1, 0)), asked_at + each(5ms, 60ms, 100ms), 1h)
  outcome = play([(:europe, 1s, 3), (each(Office.all), 5s, 1), (:asia, 9s, 1)], [outage])
  expect attempts(outcome) is [(1, :lead(_)), second] and second == (1, :silent_leader(node(1, 0)))
  expect waited(outcome, 3, 0s, 3s) and waited(outcome, 4, 0s, 3s)
}

test "a replacement is blocked while another region is unreachable" {
  outages = [cut_off(:node(node(0, 0)), 0s, 1h), cut_off(:region(:americas), 0s, 4500ms)]
  outcome = play([(each(Office.asia, :europe), 1s, 1)], outages)
  expect outcome.timeline[0].happening == :blocked([2]) and outcome.timeline[0].node.region == 0
  expect attempts(outcome) == [(0, :silent_leader(node(0, 0)))] and waited(outcome, 0, 4s, 5s)
}

test "a failed leader is replaced even if one of its neighbors has failed too" {
  outages = [0, each(1..5)].map(index => cut_off(:node(node(0, index)), 0s, 1h))
  setup = Setup { ..setup_with(outages), layout: Layout { regions: 3, nodes_per_region: 5 } }
  expect waited(run(setup, work_of([(:europe, 1s, 1)]), random.new(1)), 0, 1s, 3s)
}
