// Runs that show when staff retry an edit, and at which node.
import random
import ../offices { Office }
import ../requests { Work }
import ../samples { node }
import ../simulation { Outcome, run }
import ./helpers {
  committed_ids, cut_off, every_node_cut_off, play, setup_with, waited, winners, work_of,
}

test "staff start at the node with the first leader's number" {
  work = Work { ..work_of([(:europe, 1s, 3)]), founder: node(0, 2) }
  expect winners(run(setup_with([]), work, random.new(1))) == [node(1, 2)]
}

test "staff skip a node that's cut off, and can't submit while all of theirs are" {
  outages = every_node_cut_off(1, 0s, 5s)
  expect waited(play([(:europe, 1s, 1)], outages[..2]), 0, 160ms, 185ms)
  expect waited(play([(:europe, 1s, 1)], outages), 0, 4160ms, 4185ms)
}

test "staff whose node is cut off before it answers hear from the next one, a second later" {
  outcome = play([(:europe, 1s, 1)], [cut_off(:node(node(1, 0)), 1100ms, 1500ms)])
  expect outcome.timeline is [commit] and commit.at < 1100ms
  expect outcome.waits == [:answered(1s)]
}

test "staff who skipped a node don't retry at the one that failed to answer" {
  outages = [cut_off(:node(node(1, 0)), 0s, 1h), cut_off(:node(node(1, 1)), 1100ms, 1500ms)]
  expect play([(:europe, 1s, 1)], outages).waits == [:answered(1s)]
}

test "staff retry after a second, and later after a tenth of their wait" {
  // Each is when the nodes are back and when the next retry is, measured from the edit.
  (back, retry) = each((1ms, 1s), (10500ms, 11s), (11500ms, 12100ms), (12500ms, 13310ms))
  outages = every_node_cut_off(1, 0s, 5m + back)
  expect waited(play([(:europe, 5m, 1)], outages), 0, retry + 160ms, retry + 185ms)
}

test "a stuck edit holds up only its own office's later ones, which get in as soon as it does" {
  bursts = [(Office.europe, 1s, 1), (Office.europe, 1300ms, 1), (Office.americas, 1400ms, 1)]
  outcome = play(bursts, [cut_off(:region(:europe), 0s, 1200ms)])
  expect committed_ids(outcome) == [2, 0, 1]
  expect waited(outcome, 2, 200ms, 225ms) and waited(outcome, 0, 1160ms, 1185ms)
  expect waited(outcome, 1, 860ms, 885ms)
}

test "an edit that can't reach a majority is still waiting at the end" {
  outages = [cut_off(:node(node(0, 1)), 0s, 2h), cut_off(:node(node(0, 2)), 0s, 2h)]
  expect play([(:asia, 1s, 1)], outages) == Outcome { timeline: [], waits: [:unanswered] }
}
