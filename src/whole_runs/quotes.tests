// Runs in which staff ask for quotes.
import random
import ../margin { Policy, Standing }
import ../offices { Office }
import ../samples { expect_true_quotes, node, replayed }
import ../simulation { Outcome, Setup, run }
import ./helpers { attempts, cut_off, every_node_cut_off, replay, setup_with, waited, winners }

test "on a calm network a quote is as fast as an edit, and needs no third region" {
  lines: List<Text> = ["1s asia quote", "2s europe quote", "3s europe pay 5", "3s europe quote"]
  outcome = replay(lines, [cut_off(:region(:americas), 0s, 1h), cut_off(:node(node(0, 2)), 0s, 1h)])
  expect waited(outcome, 0, 2ms, 4ms) and [1, 2, 3].all(id => waited(outcome, id, 160ms, 185ms))
}

test "a quote isn't answered without a majority of the leader's region" {
  outages = [1, 2].map(index => cut_off(:node(node(0, index)), 0s, 2h))
  expect replay(["1s asia quote"], outages) == Outcome { timeline: [], waits: [:unanswered] }
}

test "quotes neither add to a region's lead nor push its edits out of the window" {
  (start, quotes) = (List<Text>.filled(1, "0s asia quote"), List<Text>.filled(9, "2s europe quote"))
  lines = start + ["1s europe pay 1", "3s europe pay 2"] + quotes
  expect attempts(replay(lines)) == []
  expect attempts(replay(lines + ["4s europe pay 3"]))
    == [(1, :lead(Standing { own: 3, rival: 0 }))]
}

test "a failed leader's region replaces it for one overdue quote from any office" {
  lines: List<Text> = ["0s asia price 900", "2s {each(Office.all).name} quote"]
  outcome = replay(lines, [cut_off(:node(node(0, 0)), 1s, 1h)])
  expect attempts(outcome) == [(0, :silent_leader(node(0, 0)))]
  expect waited(outcome, 1, 1400ms, 1800ms)
}

test "a quote that was lost goes ahead when its office's edit commits, before its own retry" {
  lines: List<Text> = ["0s asia pay 1", "1s europe pay 2", "1900ms europe quote"]
  outcome = replay(lines, [cut_off(:region(:europe), 500ms, 1950ms)])
  expect waited(outcome, 1, 1160ms, 1185ms) and waited(outcome, 2, 420ms, 470ms)
}

test "a quote that reached no node goes ahead when its office's edit is confirmed" {
  outages = every_node_cut_off(0, 0s, 5s)
  outcome = replay(["1s asia pay 1", "1900ms asia quote"], outages)

  // The retry at 5s is at asia-2, so each takes two round trips.
  expect waited(outcome, 0, 4004ms, 4007ms) and waited(outcome, 1, 3108ms, 3113ms)
}

test "a leader that was cut off as it won commits what it recovered within a second of a quote" {
  // Europe commits and confirms its last edit as the vote begins, so nothing is overdue.
  lines: List<Text> =
    List<Text>.filled(5, "1s americas pay 2") + ["0s europe pay 1", "1190ms europe pay 3"]
  win = replay(lines).timeline.last() else panic("nothing happened")
  outcome = replay(lines + ["30m asia quote"], [cut_off(:node(win.node), win.at + 1us, 30m)])
  expect winners(outcome) == [node(2, 0)] and waited(outcome, 7, 1s, 1300ms)
}

test "a quote doesn't wait long while two other offices keep taking the deal" (seed: Int) {
  var rng = random.new(seed)
  asker = Office.all[rng.below(3)]
  work = replayed(List.filled_by(500, turn => {
    office = Office.all[rng.below(3)]
    action: Text = if office == asker { "quote" } else { "price {turn + 1}" }
    "{turn * 20}ms {office.name} {action}"
  }))

  outcome = run(Setup { ..setup_with([]), policy: Policy { window: 1, margin: 1 } }, work, rng)
  expect outcome.waits.all(wait => wait is :answered(took) and took < 3s)
  expect_true_quotes(work, outcome)
}
