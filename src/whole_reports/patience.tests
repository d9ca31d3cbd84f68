// All that the command prints when staff may give up.
import server/scenarios
import ../main { expect_output, expect_replay }

test "the whole report of staff who never have to give up" with scenarios {
  lines = ["1h cocoa asia price 900", "2h cocoa asia quote"]
  expected = """
    Deal cocoa, first led by asia-1
    day  time (UTC)    node    position    wait  event
      1  01:00:00.000  asia-1         1  0.0 ms  asia prices it at $900 a tonne
      1  02:00:00.000  asia-1            0.0 ms  asia quotes as of position 1: $900 a tonne
    Final terms: $900 a tonne

    Waiting times
                    edits  unanswered  median     95%  longest
    from asia           1           0  0.0 ms  0.0 ms   0.0 ms
    from europe         0           0       -       -        -
    from americas       0           0       -       -        -
    leader at home      1           0  0.0 ms  0.0 ms   0.0 ms
    leader abroad       0           0       -       -        -
    all                 1           0  0.0 ms  0.0 ms   0.0 ms
    quotes              1           0  0.0 ms  0.0 ms   0.0 ms

    Takeovers: 0 tried, 0 won, 0 lost, 0 undecided
    Median time to win the vote: -
    Times blocked before a vote: 0
    Times staff gave up: 0

    """

  expect_replay(lines, "--nodes 1 --patience 30s", expected)
}

test "the whole report of a quote that staff give up on" with scenarios {
  lines = [
    "1h cocoa asia price 900",
    "2h cocoa asia quote",
    "3h cocoa asia quote",
    "4h cocoa asia pay 45",
  ]
  expected = """
    Deal cocoa, first led by asia-1
    day  time (UTC)    node    position     wait  event
      1  01:00:00.000  asia-1         1   0.0 ms  asia prices it at $900 a tonne
      1  03:00:00.000  asia-1             0.0 ms  asia quotes as of position 1: $900 a tonne
      1  04:00:00.000  asia-1         2   0.0 ms  asia allows 45 days to pay
      1  02:00:00.000                    gave up  not answered: asia asks for a quote
    Final terms: $900 a tonne, 45 days to pay

    Waiting times
                    edits  unanswered  median     95%  longest
    from asia           2           0  0.0 ms  0.0 ms   0.0 ms
    from europe         0           0       -       -        -
    from americas       0           0       -       -        -
    leader at home      2           0  0.0 ms  0.0 ms   0.0 ms
    leader abroad       0           0       -       -        -
    all                 2           0  0.0 ms  0.0 ms   0.0 ms
    quotes              2           1  0.0 ms  0.0 ms   0.0 ms

    Takeovers: 0 tried, 0 won, 0 lost, 0 undecided
    Median time to win the vote: -
    Times blocked before a vote: 0
    Times staff gave up: 1

    """

  expect_replay(lines, "--nodes 1 --patience 30s --outage asia-1 2h 2h10m", expected)
}

test "the whole report of retries at the last moment, and just too late" with scenarios {
  lines = [
    "1h cocoa asia price 900",
    "2h cocoa asia price 950",
    "2h cocoa asia quote",
    "3h cocoa asia quote",
  ]
  expected = """
    Deal cocoa, first led by asia-1
    day  time (UTC)    node    position     wait  event
      1  01:00:00.000  asia-1         1   0.0 ms  asia prices it at $900 a tonne
      1  02:00:05.000  asia-1         2    5.0 s  asia prices it at $950 a tonne
      1  02:00:05.000  asia-1              5.0 s  asia quotes as of position 2: $950 a tonne
      1  03:00:00.000                    gave up  not answered: asia asks for a quote
    Final terms: $950 a tonne

    Waiting times
                    edits  unanswered  median    95%  longest
    from asia           2           0  0.0 ms  5.0 s    5.0 s
    from europe         0           0       -      -        -
    from americas       0           0       -      -        -
    leader at home      2           0  0.0 ms  5.0 s    5.0 s
    leader abroad       0           0       -      -        -
    all                 2           0  0.0 ms  5.0 s    5.0 s
    quotes              2           1   5.0 s  5.0 s    5.0 s

    Takeovers: 0 tried, 0 won, 0 lost, 0 undecided
    Median time to win the vote: -
    Times blocked before a vote: 0
    Times staff gave up: 1

    """

  expect_replay(
    lines,
    "--nodes 1 --patience 5s --outage asia-1 2h 2h5s --outage asia-1 3h 3h5s1ms",
    expected,
  )
}

test "the whole report of staff whose patience does and doesn't run out before the end"
    with scenarios {
  lines = [
    "1h cocoa asia price 900",
    "9h cocoa europe quote",
    "12h cocoa europe price 800",
    "23h cocoa americas order 300",
  ]
  expected = """
    Deal cocoa, first led by asia-1
    day  time (UTC)    node    position        wait  event
      1  01:00:00.000  asia-1         1      0.0 ms  asia prices it at $900 a tonne
      1  09:00:00.000                       gave up  not answered: europe asks for a quote
      1  12:00:00.000                       gave up  not committed: europe prices it at $800 a tonne
      1  23:00:00.000                    unanswered  not committed: americas sets the order to 300 tonnes
    Final terms: $900 a tonne

    Waiting times
                    edits  unanswered  median     95%  longest
    from asia           1           0  0.0 ms  0.0 ms   0.0 ms
    from europe         1           1       -       -        -
    from americas       1           1       -       -        -
    leader at home      1           0  0.0 ms  0.0 ms   0.0 ms
    leader abroad       0           0       -       -        -
    all                 3           2  0.0 ms  0.0 ms   0.0 ms
    quotes              1           1       -       -        -

    Takeovers: 0 tried, 0 won, 0 lost, 0 undecided
    Median time to win the vote: -
    Times blocked before a vote: 0
    Times staff gave up: 2

    """

  expect_replay(lines, "--nodes 1 --patience 3h --outage asia 0h 26h", expected)
}

test "the whole report of waiting times that leave out late answers" with scenarios {
  lines = [
    "1h cocoa asia price 900",
    "9h cocoa europe price 800",
    "10h cocoa europe quote",
    "11h cocoa asia quote",
  ]
  expected = """
    Waiting times
                    edits  unanswered  median     95%  longest
    from asia           1           0  0.0 ms  0.0 ms   0.0 ms
    from europe         1           1       -       -        -
    from americas       0           0       -       -        -
    leader at home      1           0  0.0 ms  0.0 ms   0.0 ms
    leader abroad       1           1       -       -        -
    all                 2           1  0.0 ms  0.0 ms   0.0 ms
    quotes              2           1  0.0 ms  0.0 ms   0.0 ms

    Takeovers: 0 tried, 0 won, 0 lost, 0 undecided
    Median time to win the vote: -
    Times blocked before a vote: 0
    Times staff gave up: 2

    """

  expect_replay(lines, "--nodes 1 --patience 50ms --summary", expected)
}

test "the whole report of made-up deals with impatient staff" with scenarios {
  expected = """
    Waiting times
                    edits  unanswered  median     95%  longest
    from asia           2           0  0.0 ms  0.0 ms   0.0 ms
    from europe         2           2       -       -        -
    from americas       2           2       -       -        -
    leader at home      2           0  0.0 ms  0.0 ms   0.0 ms
    leader abroad       4           4       -       -        -
    all                 6           4  0.0 ms  0.0 ms   0.0 ms

    Takeovers: 0 tried, 0 won, 0 lost, 0 undecided
    Median time to win the vote: -
    Times blocked before a vote: 0
    Times staff gave up: 4

    """

  options =
    "--nodes 1 --deals 1 --edits 2 --strays 0 --rushes 0 --margin 7 --patience 50ms --summary"
  expect_output(options, expected)
}

test "the whole report of an edit that gets in after staff gave up" with scenarios {
  lines = ["1h cocoa asia price 900", "2h cocoa asia price 950", "3h cocoa asia quote"]
  expected = """
    Deal cocoa, first led by asia-1
    day  time (UTC)    node    position     wait  event
      1  01:00:00.000  asia-1         1   0.0 ms  asia prices it at $900 a tonne
      1  02:00:05.000  asia-1         2  gave up  asia prices it at $950 a tonne
      1  03:00:00.000  asia-1             0.0 ms  asia quotes as of position 2: $950 a tonne
    Final terms: $950 a tonne

    Waiting times
                    edits  unanswered  median     95%  longest
    from asia           2           1  0.0 ms  0.0 ms   0.0 ms
    from europe         0           0       -       -        -
    from americas       0           0       -       -        -
    leader at home      2           1  0.0 ms  0.0 ms   0.0 ms
    leader abroad       0           0       -       -        -
    all                 2           1  0.0 ms  0.0 ms   0.0 ms
    quotes              1           0  0.0 ms  0.0 ms   0.0 ms

    Takeovers: 0 tried, 0 won, 0 lost, 0 undecided
    Median time to win the vote: -
    Times blocked before a vote: 0
    Times staff gave up: 1

    """

  expect_replay(lines, "--nodes 1 --patience 3s --outage asia-1 2h 2h5s", expected)
}

test "the whole report of a late price that replaces a newer one" with scenarios {
  lines = [
    "1h cocoa asia price 900",
    "2h cocoa europe price 800",
    "5h cocoa asia price 950",
    "6h cocoa asia quote",
    "24h cocoa asia quote",
  ]
  expected = """
    Deal cocoa, first led by asia-1
    day  time (UTC)    node    position     wait  event
      1  01:00:00.000  asia-1         1   0.0 ms  asia prices it at $900 a tonne
      1  05:00:00.000  asia-1         2   0.0 ms  asia prices it at $950 a tonne
      1  06:00:00.000  asia-1             0.0 ms  asia quotes as of position 2: $950 a tonne
      1  09:00:02.488  asia-1         3  gave up  europe prices it at $800 a tonne
      2  00:00:00.000  asia-1             0.0 ms  asia quotes as of position 3: $800 a tonne
    Final terms: $800 a tonne

    Waiting times
                    edits  unanswered  median     95%  longest
    from asia           2           0  0.0 ms  0.0 ms   0.0 ms
    from europe         1           1       -       -        -
    from americas       0           0       -       -        -
    leader at home      2           0  0.0 ms  0.0 ms   0.0 ms
    leader abroad       1           1       -       -        -
    all                 3           1  0.0 ms  0.0 ms   0.0 ms
    quotes              2           0  0.0 ms  0.0 ms   0.0 ms

    Takeovers: 0 tried, 0 won, 0 lost, 0 undecided
    Median time to win the vote: -
    Times blocked before a vote: 0
    Times staff gave up: 1

    """

  expect_replay(lines, "--nodes 5 --nodes 1 --patience 30s --outage europe-1 2h 9h", expected)
}
