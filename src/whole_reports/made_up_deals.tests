// All that the command prints for deals that it makes up.
import server/scenarios
import ../main { expect_output }

test "the whole report of a rush that moves no deal" with scenarios {
  expected = """
    Deal 1, first led by asia-1
    day  time (UTC)    node    position      wait  event
      1  19:41:01.645  asia-1         1    2.5 ms  asia allows 90 days to pay
      1  19:41:01.645  asia-1         2    2.5 ms  asia prices it at $900 a tonne
      1  19:41:01.645  asia-1         3    2.9 ms  asia prices it at $810 a tonne
      1  19:41:01.645  asia-1         4    2.9 ms  asia sets the order to 340 tonnes
      1  19:41:01.645  asia-1         5    2.9 ms  asia allows 45 days to pay
      1  19:41:01.721  asia-1         6  165.3 ms  europe allows 30 days to pay
      1  19:41:01.726  asia-1         7  174.8 ms  europe prices it at $875 a tonne
      1  19:41:01.726  asia-1         8  174.8 ms  europe books shipping for week 21
      1  19:41:01.727  asia-1         9  176.1 ms  europe books shipping for week 30
      1  19:41:01.727  asia-1        10  176.9 ms  europe books shipping for week 24

    Waiting times
                    edits  unanswered    median       95%   longest
    from asia           5           0    2.9 ms    2.9 ms    2.9 ms
    from europe         5           0  174.8 ms  176.9 ms  176.9 ms
    from americas       0           0         -         -         -
    leader at home      5           0    2.9 ms    2.9 ms    2.9 ms
    leader abroad       5           0  174.8 ms  176.9 ms  176.9 ms
    all                10           0    2.9 ms  176.9 ms  176.9 ms

    Takeovers: 0 tried, 0 won, 0 lost, 0 undecided
    Median time to win the vote: -
    Times blocked before a vote: 0

    """

  expect_output("--deals 1 --edits 0 --rushes 1 --margin 7", expected)
}

test "the whole report of a rush that moves the deal" with scenarios {
  expected = """
    Deal 1, first led by asia-1
    day  time (UTC)    node      position      wait  event
      1  19:41:01.645  asia-1           1    2.3 ms  asia allows 90 days to pay
      1  19:41:01.645  asia-1           2    2.4 ms  asia prices it at $900 a tonne
      1  19:41:01.645  asia-1           3    2.4 ms  asia prices it at $810 a tonne
      1  19:41:01.645  asia-1           4    2.6 ms  asia sets the order to 340 tonnes
      1  19:41:01.645  asia-1           5    2.9 ms  asia allows 45 days to pay
      1  19:41:01.721  asia-1           6  169.0 ms  europe allows 30 days to pay
      1  19:41:01.725  asia-1           7  345.1 ms  europe prices it at $875 a tonne
      1  19:41:01.726  asia-1           8  345.1 ms  europe books shipping for week 21
      1  19:41:01.726  asia-1           9  345.1 ms  europe books shipping for week 30
      1  19:41:01.726  asia-1          10  345.1 ms  europe books shipping for week 24
      1  19:41:01.810  europe-1                      * tries a takeover, leading recent edits 5 to 1
      1  19:41:01.979  europe-1                      * takes over after 169.7 ms, with 10 edits recovered

    Waiting times
                    edits  unanswered    median       95%   longest
    from asia           5           0    2.4 ms    2.9 ms    2.9 ms
    from europe         5           0  345.1 ms  345.1 ms  345.1 ms
    from americas       0           0         -         -         -
    leader at home      5           0    2.4 ms    2.9 ms    2.9 ms
    leader abroad       5           0  345.1 ms  345.1 ms  345.1 ms
    all                10           0    2.9 ms  345.1 ms  345.1 ms

    Takeovers: 1 tried, 1 won, 0 lost, 0 undecided
    Median time to win the vote: 169.7 ms
    Times blocked before a vote: 0

    """

  expect_output("--deals 1 --edits 0 --rushes 1", expected)
}

test "the whole report of a deal that follows the working day" with scenarios {
  expected = """
    Deal 1, first led by asia-1
    day  time (UTC)    node        position      wait  event
      1  01:17:31.735  asia-1             1    2.5 ms  asia prices it at $810 a tonne
      1  03:31:19.048  asia-1             2    2.5 ms  asia sets the order to 340 tonnes
      1  04:41:02.148  asia-1             3    2.5 ms  asia allows 45 days to pay
      1  11:25:50.459  asia-1             4  164.1 ms  europe sets the order to 200 tonnes
      1  12:57:55.484  asia-1             5  341.4 ms  europe sets the order to 540 tonnes
      1  12:57:55.567  europe-1                        * tries a takeover, leading recent edits 2 to 1
      1  12:57:55.738  europe-1                        * takes over after 171.0 ms, with 5 edits recovered
      1  16:36:53.870  europe-1           6    2.5 ms  europe books shipping for week 30
      1  19:25:20.111  europe-1           7  100.1 ms  americas prices it at $980 a tonne
      1  21:01:18.787  europe-1           8  101.1 ms  americas sets the order to 300 tonnes
      1  21:01:18.942  americas-1                      * tries a takeover, leading recent edits 2 to 1
      1  21:01:19.150  americas-1                      * takes over after 208.5 ms, with 8 edits recovered
      1  23:00:53.571  americas-1         9    2.6 ms  americas allows 45 days to pay

    Waiting times
                    edits  unanswered    median       95%   longest
    from asia           3           0    2.5 ms    2.5 ms    2.5 ms
    from europe         3           0  164.1 ms  341.4 ms  341.4 ms
    from americas       3           0  100.1 ms  101.1 ms  101.1 ms
    leader at home      5           0    2.5 ms    2.6 ms    2.6 ms
    leader abroad       4           0  101.1 ms  341.4 ms  341.4 ms
    all                 9           0    2.6 ms  341.4 ms  341.4 ms

    Takeovers: 2 tried, 2 won, 0 lost, 0 undecided
    Median time to win the vote: 171.0 ms
    Times blocked before a vote: 0

    """

  expect_output("--deals 1 --edits 3 --strays 0 --rushes 0 --window 3 --margin 1", expected)
}

test "the whole report of a leader that fails while nobody edits" with scenarios {
  expected = """
    Deal 1, first led by asia-1
    day  time (UTC)    node    position      wait  event
      1  04:41:02.148  asia-1         1    2.5 ms  asia prices it at $875 a tonne
      1  11:31:19.130  asia-1         2  166.2 ms  europe books shipping for week 21
      1  16:17:31.842  asia-1         3  213.9 ms  americas books shipping for week 30

    Waiting times
                    edits  unanswered    median       95%   longest
    from asia           1           0    2.5 ms    2.5 ms    2.5 ms
    from europe         1           0  166.2 ms  166.2 ms  166.2 ms
    from americas       1           0  213.9 ms  213.9 ms  213.9 ms
    leader at home      1           0    2.5 ms    2.5 ms    2.5 ms
    leader abroad       2           0  166.2 ms  213.9 ms  213.9 ms
    all                 3           0  166.2 ms  213.9 ms  213.9 ms

    Takeovers: 0 tried, 0 won, 0 lost, 0 undecided
    Median time to win the vote: -
    Times blocked before a vote: 0

    """

  expect_output("--deals 1 --edits 1 --strays 0 --rushes 0 --outage asia-1 5h 11h", expected)
}

test "the whole report of a leader's whole region that's cut off" with scenarios {
  expected = """
    Deal 1, first led by asia-1
    day  time (UTC)    node    position        wait  event
      1  04:41:02.148  asia-1         1      2.1 ms  asia prices it at $875 a tonne
      1  11:31:19.046                    unanswered  not committed: europe books shipping for week 21
      1  16:17:31.733                    unanswered  not committed: americas books shipping for week 30

    Waiting times
                    edits  unanswered  median     95%  longest
    from asia           1           0  2.1 ms  2.1 ms   2.1 ms
    from europe         1           1       -       -        -
    from americas       1           1       -       -        -
    leader at home      1           0  2.1 ms  2.1 ms   2.1 ms
    leader abroad       0           0       -       -        -
    all                 3           2  2.1 ms  2.1 ms   2.1 ms

    Takeovers: 0 tried, 0 won, 0 lost, 0 undecided
    Median time to win the vote: -
    Times blocked before a vote: 0

    """

  expect_output("--deals 1 --edits 1 --strays 0 --rushes 0 --outage asia 0h 26h", expected)
}

test "the whole report of a failed leader with no neighbor" with scenarios {
  expected = """
    Deal 1, first led by asia-1
    day  time (UTC)    node  position        wait  event
      1  04:41:02.146                  unanswered  not committed: asia prices it at $875 a tonne
      1  11:31:19.046                  unanswered  not committed: europe books shipping for week 21
      1  16:17:31.733                  unanswered  not committed: americas books shipping for week 30

    Waiting times
                    edits  unanswered  median  95%  longest
    from asia           1           1       -    -        -
    from europe         1           1       -    -        -
    from americas       1           1       -    -        -
    leader at home      0           0       -    -        -
    leader abroad       0           0       -    -        -
    all                 3           3       -    -        -

    Takeovers: 0 tried, 0 won, 0 lost, 0 undecided
    Median time to win the vote: -
    Times blocked before a vote: 0

    """

  expect_output(
    "--deals 1 --edits 1 --strays 0 --rushes 0 --nodes 1 --outage asia-1 0h 26h",
    expected,
  )
}

test "the whole report of made-up deals on a bad network" with scenarios {
  expected = """
    Waiting times
                    edits  unanswered    median    95%  longest
    from asia         123           0  220.8 ms  2.4 s    4.4 s
    from europe       110          19  175.8 ms  2.2 s    3.1 s
    from americas     103           0  307.2 ms  1.3 s    2.4 s
    leader at home    147           0    2.9 ms  2.2 s    2.4 s
    leader abroad     189          19  425.7 ms  2.3 s    4.4 s
    all               336          19  219.9 ms  2.2 s    4.4 s

    Takeovers: 26 tried, 25 won, 1 lost, 0 undecided
    Median time to win the vote: 1.1 s
    Times blocked before a vote: 196
    Times staff gave up: 19

    """

  options = "--summary --seed 9 --deals 3 --days 2 --nodes 5 --loss 20 --duplicates 20"
    + " --outage europe 9h 14h --outage asia-1 26h 30h --patience 30s"
  expect_output(options, expected)
}
