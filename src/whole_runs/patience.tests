// Runs in which staff give up.
import random
import ../network { Outage }
import ../offices { Office }
import ../samples { expect_true_quotes, node, replayed }
import ../simulation { Outcome, Setup, run }
import ./helpers {
  attempts, committed_ids, cut_off, every_node_cut_off, replay, setup_with, waited,
}

fn replay_with_patience(patience: Duration, lines: [Text], outages: [Outage] = []) -> Outcome {
  run(Setup { ..setup_with(outages), patience }, replayed(lines), random.new(1))
}

test "an answer at the last moment counts, and a later one is ignored" {
  lines: List<Text> = ["0s asia pay 1", "1s europe {each("pay 2", "quote")}"]
  patient = replay(lines)
  :answered(took) = patient.waits[1] else panic("a calm network gave no answer")
  expect replay_with_patience(took, lines) == patient

  // The edit is committed all the same, but the quote has no line.
  outcome = replay_with_patience(took - 1us, lines)
  expect outcome.waits == [patient.waits[0], :gave_up]
  expect outcome.timeline == patient.timeline.filter(record => record.happening is not :quoted(_))
}

test "staff have given up if their patience runs out by the end of the run" {
  lines: List<Text> = ["50m europe {each("pay 2", "quote")}"]
  outages = every_node_cut_off(1, 0s, 2h)
  expect replay_with_patience(10m, lines, outages).waits == [:gave_up]
  expect replay_with_patience(10m + 1us, lines, outages).waits == [:unanswered]
}

test "staff who have given up start no more takeovers" {
  lines = List<Text>.filled(3, "1s europe pay 2") + ["0s asia quote"]
  outcome = replay_with_patience(5s, lines, [cut_off(:region(:asia), 500ms, 10m)])
  expect outcome.timeline.last_where(record => record.happening is :blocked(_))?.at == 7s
  expect attempts(outcome) == [] and committed_ids(outcome) == [1, 2, 3]
}

test "a quote is retried at the last moment, and not after it" {
  lines: List<Text> = ["0s asia price 900", "2s {each(Office.all).name} quote"]
  outages = [cut_off(:node(node(0, 0)), 1s, 1h)]
  expect attempts(replay_with_patience(1s, lines, outages)) == [(0, :silent_leader(node(0, 0)))]
  expect attempts(replay_with_patience(1s - 1us, lines, outages)) == []
}

test "an edit that staff gave up on still gets in, and their later work goes on as usual" {
  // The edit is lost on its way to the leader, or else reaches no node at all.
  outages = each([cut_off(:region(:europe), 0s, 5m)][..], every_node_cut_off(1, 0s, 5m)[..])
  lines: List<Text> = [
    "0s asia pay 1",
    "1s europe price 950",
    "9m europe quote",
    "10m europe pay 2",
  ]
  expect committed_ids(replay_with_patience(30s, lines[..2], outages)) == [0, 1]

  outcome = replay_with_patience(30s, lines, outages)
  expect outcome.waits[1] is :gave_up and [2, 3].all(id => waited(outcome, id, 160ms, 185ms))
  expect committed_ids(outcome) == [0, 1, 3]
  expect_true_quotes(replayed(lines), outcome)
}

test "staff have their full patience for an edit that's behind one that they gave up on" {
  lines: List<Text> = ["1s asia pay 1", "21s asia pay 2"]
  outcome = replay_with_patience(30s, lines, every_node_cut_off(0, 0s, 41s))
  expect outcome.waits[0] is :gave_up and waited(outcome, 1, 21s, 22s)
}

test "an edit that staff gave up on stays overdue, however long ago that was" {
  // The leader has failed, and can't be replaced until the Americas are back.
  back = each(9500ms, 11500ms, 8m)
  outages = [cut_off(:node(node(0, 0)), 0s, 10m), cut_off(:region(:americas), 0s, back)]
  outcome = replay_with_patience(500ms, ["0s asia pay 1"], outages)
  expect attempts(outcome) == [(0, :silent_leader(node(0, 0)))] and committed_ids(outcome) == [0]
}
