import ./margin { Standing }
import ./samples { edit_from, node }
import ./simulation { Request }

fn sample_work() -> Work {
  regions: List<Size> = [0, 1, 1, 2]
  Work {
    founder: node(0, 0),
    requests: List.filled_by(4, id => Request {
      entry: edit_from(regions[id], id),
      made_at: id * 9h,
    }),
  }
}

fn sample_outcome() -> Outcome {
  Outcome {
    timeline: [
      Record { at: 3ms, node: node(0, 0), happening: :committed(0, edit_from(0, 0)) },
      Record { at: 9h + 82ms, node: node(0, 0), happening: :committed(1, edit_from(1, 1)) },
      Record { at: 10h, node: node(1, 0), happening: :blocked([0, 2]) },
      Record { at: 10h + 1s, node: node(1, 1), happening: :blocked([0, 2]) },
      Record { at: 18h, node: node(1, 0), happening: :tried(Standing { own: 2, rival: 1 }) },
      Record { at: 18h + 170ms, node: node(1, 0), happening: :won(2, 170ms) },
      Record { at: 18h + 61s, node: node(1, 0), happening: :committed(2, edit_from(1, 2)) },
    ],
    waits: [3ms, 162ms, 61s, none],
  }
}

test "a history shows commits, takeovers and the edits that never got in" {
  expect history(7, sample_work(), sample_outcome()) == """
    Deal 7, first led by asia-1
    day  time (UTC)    node      position        wait  event
      1  00:00:00.003  asia-1           1      3.0 ms  asia prices it at $0 a tonne
      1  09:00:00.082  asia-1           2    162.0 ms  europe prices it at $1 a tonne
      1  10:00:00.000  europe-1                        * is blocked from taking over: no majority answers in asia or americas (2 times)
      1  18:00:00.000  europe-1                        * tries a takeover, leading recent edits 2 to 1
      1  18:00:00.170  europe-1                        * takes over after 170.0 ms, with 2 edits recovered
      1  18:01:01.000  europe-1         3    00:01:01  europe prices it at $2 a tonne
      2  03:00:00.000                      unanswered  not committed: americas prices it at $3 a tonne

    """
}

test "the summary adds up every deal" {
  var summary = Summary()
  for _ in 0..2 { summary.add(sample_work(), sample_outcome()) }
  expect summary.text() == """
    Waiting times
                    edits  unanswered    median       95%   longest
    from asia           2           0    3.0 ms    3.0 ms    3.0 ms
    from europe         4           0  162.0 ms  00:01:01  00:01:01
    from americas       2           2         -         -         -
    leader at home      4           0    3.0 ms  00:01:01  00:01:01
    leader abroad       2           0  162.0 ms  162.0 ms  162.0 ms
    all                 8           2  162.0 ms  00:01:01  00:01:01

    Takeovers: 2 tried, 2 won, 0 lost, 0 undecided
    Median time to win the vote: 170.0 ms
    Times blocked before a vote: 4

    """
}
