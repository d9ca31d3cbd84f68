// All that the command prints for replays in which the first leader keeps the deal.
import server/scenarios
import ../main { expect_replay }

test "the whole report of a file with no activity" with scenarios {
  lines = ["# a holiday", ""]
  expected = """
    Waiting times
                    edits  unanswered  median  95%  longest
    from asia           0           0       -    -        -
    from europe         0           0       -    -        -
    from americas       0           0       -    -        -
    leader at home      0           0       -    -        -
    leader abroad       0           0       -    -        -
    all                 0           0       -    -        -
    quotes              0           0       -    -        -

    Takeovers: 0 tried, 0 won, 0 lost, 0 undecided
    Median time to win the vote: -
    Times blocked before a vote: 0

    """

  expect_replay(lines, "", expected)
}

test "the whole report of one office's edits and quotes" with scenarios {
  lines = [
    "# time deal office action",
    "1h cocoa asia ship 20",
    "2h cocoa asia price 1250",
    "2h30m cocoa asia quote",
    "3h cocoa asia order 300",
    "4h cocoa asia pay 45",
    "5h cocoa asia quote",
    "6h cocoa asia price 990",
  ]
  expected = """
    Deal cocoa, first led by asia-1
    day  time (UTC)    node    position    wait  event
      1  01:00:00.000  asia-1         1  0.0 ms  asia books shipping for week 20
      1  02:00:00.000  asia-1         2  0.0 ms  asia prices it at $1,250 a tonne
      1  02:30:00.000  asia-1            0.0 ms  asia quotes as of position 2: $1,250 a tonne, shipping week 20
      1  03:00:00.000  asia-1         3  0.0 ms  asia sets the order to 300 tonnes
      1  04:00:00.000  asia-1         4  0.0 ms  asia allows 45 days to pay
      1  05:00:00.000  asia-1            0.0 ms  asia quotes as of position 4: $1,250 a tonne, 300 tonnes, 45 days to pay, shipping week 20
      1  06:00:00.000  asia-1         5  0.0 ms  asia prices it at $990 a tonne
    Final terms: $990 a tonne, 300 tonnes, 45 days to pay, shipping week 20

    Waiting times
                    edits  unanswered  median     95%  longest
    from asia           5           0  0.0 ms  0.0 ms   0.0 ms
    from europe         0           0       -       -        -
    from americas       0           0       -       -        -
    leader at home      5           0  0.0 ms  0.0 ms   0.0 ms
    leader abroad       0           0       -       -        -
    all                 5           0  0.0 ms  0.0 ms   0.0 ms
    quotes              2           0  0.0 ms  0.0 ms   0.0 ms

    Takeovers: 0 tried, 0 won, 0 lost, 0 undecided
    Median time to win the vote: -
    Times blocked before a vote: 0

    """

  expect_replay(lines, "--nodes 1", expected)
}

test "the whole report of two deals whose lines are out of order" with scenarios {
  lines = [
    "50h rice-7 americas pay 0",
    "",
    "9h\ttea\teurope\tprice 900",
    "9h  tea  europe  price 850",
    "9h tea europe quote",
    "16h rice-7 americas quote",
  ]
  expected = """
    Deal rice-7, first led by americas-1
    day  time (UTC)    node        position    wait  event
      1  16:00:00.000  americas-1            0.0 ms  americas quotes as of position 0: no terms
      3  02:00:00.000  americas-1         1  0.0 ms  americas allows 0 days to pay
    Final terms: 0 days to pay

    Deal tea, first led by europe-1
    day  time (UTC)    node      position    wait  event
      1  09:00:00.000  europe-1         1  0.0 ms  europe prices it at $900 a tonne
      1  09:00:00.000  europe-1         2  0.0 ms  europe prices it at $850 a tonne
      1  09:00:00.000  europe-1            0.0 ms  europe quotes as of position 2: $850 a tonne
    Final terms: $850 a tonne

    Waiting times
                    edits  unanswered  median     95%  longest
    from asia           0           0       -       -        -
    from europe         2           0  0.0 ms  0.0 ms   0.0 ms
    from americas       1           0  0.0 ms  0.0 ms   0.0 ms
    leader at home      3           0  0.0 ms  0.0 ms   0.0 ms
    leader abroad       0           0       -       -        -
    all                 3           0  0.0 ms  0.0 ms   0.0 ms
    quotes              2           0  0.0 ms  0.0 ms   0.0 ms

    Takeovers: 0 tried, 0 won, 0 lost, 0 undecided
    Median time to win the vote: -
    Times blocked before a vote: 0

    """

  expect_replay(lines, "--nodes 1", expected)
}

test "the whole report of an order of one tonne and one day to pay" with scenarios {
  lines = [
    "# a sample\r",
    "1h cocoa asia order 21\r",
    "2h cocoa asia pay 0\r",
    "3h cocoa asia quote\r",
    "\r",
    "4h cocoa asia order 1\r",
    "5h cocoa asia pay 1\r",
    "6h cocoa asia quote\r",
  ]
  expected = """
    Deal cocoa, first led by asia-1
    day  time (UTC)    node    position    wait  event
      1  01:00:00.000  asia-1         1  0.0 ms  asia sets the order to 21 tonnes
      1  02:00:00.000  asia-1         2  0.0 ms  asia allows 0 days to pay
      1  03:00:00.000  asia-1            0.0 ms  asia quotes as of position 2: 21 tonnes, 0 days to pay
      1  04:00:00.000  asia-1         3  0.0 ms  asia sets the order to 1 tonne
      1  05:00:00.000  asia-1         4  0.0 ms  asia allows 1 day to pay
      1  06:00:00.000  asia-1            0.0 ms  asia quotes as of position 4: 1 tonne, 1 day to pay
    Final terms: 1 tonne, 1 day to pay

    Waiting times
                    edits  unanswered  median     95%  longest
    from asia           4           0  0.0 ms  0.0 ms   0.0 ms
    from europe         0           0       -       -        -
    from americas       0           0       -       -        -
    leader at home      4           0  0.0 ms  0.0 ms   0.0 ms
    leader abroad       0           0       -       -        -
    all                 4           0  0.0 ms  0.0 ms   0.0 ms
    quotes              2           0  0.0 ms  0.0 ms   0.0 ms

    Takeovers: 0 tried, 0 won, 0 lost, 0 undecided
    Median time to win the vote: -
    Times blocked before a vote: 0

    """

  expect_replay(lines, "--nodes 1", expected)
}

test "the whole report of one tonne and one day that are never committed" with scenarios {
  lines = ["1h cocoa asia price 900", "9h cocoa europe order 1", "16h cocoa americas pay 1"]
  expected = """
    Deal cocoa, first led by asia-1
    day  time (UTC)    node    position        wait  event
      1  01:00:00.000  asia-1         1      0.0 ms  asia prices it at $900 a tonne
      1  09:00:00.000                    unanswered  not committed: europe sets the order to 1 tonne
      1  16:00:00.000                    unanswered  not committed: americas allows 1 day to pay
    Final terms: $900 a tonne

    Waiting times
                    edits  unanswered  median     95%  longest
    from asia           1           0  0.0 ms  0.0 ms   0.0 ms
    from europe         1           1       -       -        -
    from americas       1           1       -       -        -
    leader at home      1           0  0.0 ms  0.0 ms   0.0 ms
    leader abroad       0           0       -       -        -
    all                 3           2  0.0 ms  0.0 ms   0.0 ms
    quotes              0           0       -       -        -

    Takeovers: 0 tried, 0 won, 0 lost, 0 undecided
    Median time to win the vote: -
    Times blocked before a vote: 0

    """

  expect_replay(lines, "--nodes 1 --outage asia 0h 26h", expected)
}

test "the whole report of a quote that waits for its office's edit" with scenarios {
  lines = ["1h cocoa asia price 900", "2h500ms cocoa asia price 950", "2h5s200ms cocoa asia quote"]
  expected = """
    Deal cocoa, first led by asia-1
    day  time (UTC)    node    position      wait  event
      1  01:00:00.000  asia-1         1    0.0 ms  asia prices it at $900 a tonne
      1  02:00:05.500  asia-1         2     5.0 s  asia prices it at $950 a tonne
      1  02:00:05.500  asia-1            300.0 ms  asia quotes as of position 2: $950 a tonne
    Final terms: $950 a tonne

    Waiting times
                    edits  unanswered    median       95%   longest
    from asia           2           0    0.0 ms     5.0 s     5.0 s
    from europe         0           0         -         -         -
    from americas       0           0         -         -         -
    leader at home      2           0    0.0 ms     5.0 s     5.0 s
    leader abroad       0           0         -         -         -
    all                 2           0    0.0 ms     5.0 s     5.0 s
    quotes              1           0  300.0 ms  300.0 ms  300.0 ms

    Takeovers: 0 tried, 0 won, 0 lost, 0 undecided
    Median time to win the vote: -
    Times blocked before a vote: 0

    """

  expect_replay(lines, "--nodes 1 --outage asia-1 2h 2h5s", expected)
}

test "the whole report of quotes that can't reach the leader" with scenarios {
  lines = [
    "9h cocoa europe quote",
    "10h cocoa europe quote",
    "11h cocoa europe quote",
    "12h cocoa europe price 800",
    "13h cocoa europe quote",
    "1h cocoa asia price 900",
    "14h cocoa asia quote",
  ]
  expected = """
    Deal cocoa, first led by asia-1
    day  time (UTC)    node    position        wait  event
      1  01:00:00.000  asia-1         1      0.0 ms  asia prices it at $900 a tonne
      1  14:00:00.000  asia-1                0.0 ms  asia quotes as of position 1: $900 a tonne
      1  09:00:00.000                    unanswered  not answered: europe asks for a quote
      1  10:00:00.000                    unanswered  not answered: europe asks for a quote
      1  11:00:00.000                    unanswered  not answered: europe asks for a quote
      1  12:00:00.000                    unanswered  not committed: europe prices it at $800 a tonne
      1  13:00:00.000                    unanswered  not answered: europe asks for a quote
    Final terms: $900 a tonne

    Waiting times
                    edits  unanswered  median     95%  longest
    from asia           1           0  0.0 ms  0.0 ms   0.0 ms
    from europe         1           1       -       -        -
    from americas       0           0       -       -        -
    leader at home      1           0  0.0 ms  0.0 ms   0.0 ms
    leader abroad       0           0       -       -        -
    all                 2           1  0.0 ms  0.0 ms   0.0 ms
    quotes              5           4  0.0 ms  0.0 ms   0.0 ms

    Takeovers: 0 tried, 0 won, 0 lost, 0 undecided
    Median time to win the vote: -
    Times blocked before a vote: 0

    """

  expect_replay(lines, "--nodes 1 --outage asia 0h 26h", expected)
}

test "the whole report of an idle node that's cut off for 100,000 days" with scenarios {
  expected = """
    Deal cocoa, first led by asia-1
    day  time (UTC)    node    position    wait  event
      1  01:00:00.000  asia-1         1  0.0 ms  asia prices it at $900 a tonne
      1  02:00:00.000  asia-1            0.0 ms  asia quotes as of position 1: $900 a tonne
    Final terms: $900 a tonne

    Waiting times
                    edits  unanswered  median     95%  longest
    from asia           1           0  0.0 ms  0.0 ms   0.0 ms
    from europe         0           0       -       -        -
    from americas       0           0       -       -        -
    leader at home      1           0  0.0 ms  0.0 ms   0.0 ms
    leader abroad       0           0       -       -        -
    all                 1           0  0.0 ms  0.0 ms   0.0 ms
    quotes              1           0  0.0 ms  0.0 ms   0.0 ms

    Takeovers: 0 tried, 0 won, 0 lost, 0 undecided
    Median time to win the vote: -
    Times blocked before a vote: 0

    """

  options = "--nodes 1 --days 100000 --outage europe-1 0h 100000d"
  expect_replay(["1h cocoa asia price 900", "2h cocoa asia quote"], options, expected)
}
