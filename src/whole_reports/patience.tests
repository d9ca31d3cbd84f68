// All that the command prints when staff may give up.
import server/scenarios
import ../main { expect_replay }

test "the whole report of a late price that replaces a newer one" with scenarios {
  lines = [
    "1h cocoa asia price 900",
    "2h cocoa europe price 800",
    "5h cocoa asia price 950",
    "6h cocoa asia quote",
    "24h cocoa asia quote",
  ]
  expected = """
    Deal cocoa, first led by asia-1
    day  time (UTC)    node    position     wait  event
      1  01:00:00.000  asia-1         1   0.0 ms  asia prices it at $900 a tonne
      1  05:00:00.000  asia-1         2   0.0 ms  asia prices it at $950 a tonne
      1  06:00:00.000  asia-1             0.0 ms  asia quotes as of position 2: $950 a tonne
      1  09:00:02.488  asia-1         3  gave up  europe prices it at $800 a tonne
      2  00:00:00.000  asia-1             0.0 ms  asia quotes as of position 3: $800 a tonne
    Final terms: $800 a tonne

    Waiting times
                    edits  unanswered  median     95%  longest
    from asia           2           0  0.0 ms  0.0 ms   0.0 ms
    from europe         1           1       -       -        -
    from americas       0           0       -       -        -
    leader at home      2           0  0.0 ms  0.0 ms   0.0 ms
    leader abroad       1           1       -       -        -
    all                 3           1  0.0 ms  0.0 ms   0.0 ms
    quotes              2           0  0.0 ms  0.0 ms   0.0 ms

    Takeovers: 0 tried, 0 won, 0 lost, 0 undecided
    Median time to win the vote: -
    Times blocked before a vote: 0
    Times staff gave up: 1

    """

  expect_replay(lines, "--nodes 5 --nodes 1 --patience 30s --outage europe-1 2h 9h", expected)
}
