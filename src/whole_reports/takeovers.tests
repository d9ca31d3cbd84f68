// All that the command prints for replays in which a node tries for the deal.
import server/scenarios
import ../main { expect_replay }

test "the whole report of README.md's example" with scenarios {
  lines = [
    "1h cocoa asia price 900",
    "9h cocoa europe order 300",
    "10h cocoa europe price 950",
    "11h cocoa europe order 350",
    "12h cocoa europe price 930",
    "13h cocoa europe price 940",
    "16h cocoa americas quote",
  ]
  expected = """
    Deal cocoa, first led by asia-1
    day  time (UTC)    node        position      wait  event
      1  01:00:00.002  asia-1             1    2.4 ms  asia prices it at $900 a tonne
      1  09:00:00.087  asia-1             2  168.6 ms  europe sets the order to 300 tonnes
      1  10:00:00.082  asia-1             3  167.7 ms  europe prices it at $950 a tonne
      1  11:00:00.082  asia-1             4  168.7 ms  europe sets the order to 350 tonnes
      1  12:00:00.085  asia-1             5  341.9 ms  europe prices it at $930 a tonne
      1  12:00:00.170  europe-1                        * tries a takeover, leading recent edits 4 to 1
      1  12:00:00.339  europe-1                        * takes over after 168.8 ms, with 5 edits recovered
      1  13:00:00.002  europe-1           6    2.5 ms  europe prices it at $940 a tonne
      1  16:00:00.096  americas-1             96.2 ms  americas quotes as of position 6: $940 a tonne, 350 tonnes
    Final terms: $940 a tonne, 350 tonnes

    Waiting times
                    edits  unanswered    median       95%   longest
    from asia           1           0    2.4 ms    2.4 ms    2.4 ms
    from europe         5           0  168.6 ms  341.9 ms  341.9 ms
    from americas       0           0         -         -         -
    leader at home      2           0    2.4 ms    2.5 ms    2.5 ms
    leader abroad       4           0  168.6 ms  341.9 ms  341.9 ms
    all                 6           0  167.7 ms  341.9 ms  341.9 ms
    quotes              1           0   96.2 ms   96.2 ms   96.2 ms

    Takeovers: 1 tried, 1 won, 0 lost, 0 undecided
    Median time to win the vote: 168.8 ms
    Times blocked before a vote: 0

    """

  expect_replay(lines, "", expected)
}

test "the whole report of two offices that compete for a deal" with scenarios {
  lines = [
    "1h cocoa asia quote",
    "9h cocoa europe price 801",
    "9h cocoa europe price 802",
    "9h cocoa europe price 803",
    "9h cocoa europe price 804",
    "9h cocoa europe price 805",
    "9h cocoa americas order 10",
    "9h cocoa americas order 20",
    "9h cocoa americas order 30",
    "9h cocoa americas order 40",
    "9h cocoa americas order 50",
    "10h cocoa europe quote",
  ]
  expected = """
    Deal cocoa, first led by asia-1
    day  time (UTC)    node        position      wait  event
      1  01:00:00.002  asia-1                  2.5 ms  asia quotes as of position 0: no terms
      1  09:00:00.087  asia-1             1  572.4 ms  europe prices it at $801 a tonne
      1  09:00:00.088  asia-1             2  572.4 ms  europe prices it at $802 a tonne
      1  09:00:00.088  asia-1             3  572.4 ms  europe prices it at $803 a tonne
      1  09:00:00.088  asia-1             4  572.4 ms  europe prices it at $804 a tonne
      1  09:00:00.088  asia-1             5  572.4 ms  europe prices it at $805 a tonne
      1  09:00:00.112  asia-1             6  428.7 ms  americas sets the order to 10 tonnes
      1  09:00:00.112  asia-1             7  428.7 ms  americas sets the order to 20 tonnes
      1  09:00:00.112  asia-1             8  428.7 ms  americas sets the order to 30 tonnes
      1  09:00:00.112  asia-1             9  428.7 ms  americas sets the order to 40 tonnes
      1  09:00:00.112  asia-1            10  428.7 ms  americas sets the order to 50 tonnes
      1  09:00:00.172  europe-1                        * tries a takeover, leading recent edits 5 to 0
      1  09:00:00.213  americas-1                      * tries a takeover, leading recent edits 5 to 1
      1  09:00:00.260  europe-1                        * gives way to americas-1
      1  09:00:00.426  americas-1                      * takes over after 212.7 ms, with 10 edits recovered
      1  10:00:00.101  europe-1              101.5 ms  europe quotes as of position 10: $805 a tonne, 50 tonnes
    Final terms: $805 a tonne, 50 tonnes

    Waiting times
                    edits  unanswered    median       95%   longest
    from asia           0           0         -         -         -
    from europe         5           0  572.4 ms  572.4 ms  572.4 ms
    from americas       5           0  428.7 ms  428.7 ms  428.7 ms
    leader at home      0           0         -         -         -
    leader abroad      10           0  428.7 ms  572.4 ms  572.4 ms
    all                10           0  428.7 ms  572.4 ms  572.4 ms
    quotes              2           0    2.5 ms  101.5 ms  101.5 ms

    Takeovers: 2 tried, 1 won, 1 lost, 0 undecided
    Median time to win the vote: 212.7 ms
    Times blocked before a vote: 0

    """

  expect_replay(lines, "", expected)
}

test "the whole report of a takeover that's blocked" with scenarios {
  lines = ["1h cocoa asia price 900", "9h cocoa europe price 800"]
  expected = """
    Deal cocoa, first led by asia-1
    day  time (UTC)    node      position     wait  event
      1  01:00:00.000  asia-1           1   0.0 ms  asia prices it at $900 a tonne
      1  09:00:01.000  europe-1                     * is blocked from taking over: no majority answers in asia or americas (3 times)
      1  09:00:00.000                      gave up  not committed: europe prices it at $800 a tonne
    Final terms: $900 a tonne

    Waiting times
                    edits  unanswered  median     95%  longest
    from asia           1           0  0.0 ms  0.0 ms   0.0 ms
    from europe         1           1       -       -        -
    from americas       0           0       -       -        -
    leader at home      1           0  0.0 ms  0.0 ms   0.0 ms
    leader abroad       0           0       -       -        -
    all                 2           1  0.0 ms  0.0 ms   0.0 ms
    quotes              0           0       -       -        -

    Takeovers: 0 tried, 0 won, 0 lost, 0 undecided
    Median time to win the vote: -
    Times blocked before a vote: 3
    Times staff gave up: 1

    """

  options = "--nodes 1 --window 1 --margin 1 --patience 5s"
    + " --outage asia 0h 26h --outage americas 0h 26h"
  expect_replay(lines, options, expected)
}

test "the whole report of a vote that's never decided" with scenarios {
  lines = ["1h cocoa asia price 900", "2h cocoa europe price 800", "3h cocoa asia price 950"]
  expected = """
    Deal cocoa, first led by asia-1
    day  time (UTC)    node      position        wait  event
      1  01:00:00.002  asia-1           1      2.4 ms  asia prices it at $900 a tonne
      1  02:00:00.087  asia-1           2  unanswered  europe prices it at $800 a tonne
      1  02:00:00.169  europe-1                        * tries a takeover, leading recent edits 1 to 0
      1  03:00:01.000  asia-1                          * is blocked from taking over: no majority answers in americas (1363 times)
      1  03:00:00.000                      unanswered  not committed: asia prices it at $950 a tonne
    Final terms: $800 a tonne

    Waiting times
                    edits  unanswered  median     95%  longest
    from asia           2           1  2.4 ms  2.4 ms   2.4 ms
    from europe         1           1       -       -        -
    from americas       0           0       -       -        -
    leader at home      1           0  2.4 ms  2.4 ms   2.4 ms
    leader abroad       1           1       -       -        -
    all                 3           2  2.4 ms  2.4 ms   2.4 ms
    quotes              0           0       -       -        -

    Takeovers: 1 tried, 0 won, 0 lost, 1 undecided
    Median time to win the vote: -
    Times blocked before a vote: 1363

    """

  expect_replay(lines, "--window 1 --margin 1 --outage americas 2h150ms 26h", expected)
}

test "the whole report of a leader that's replaced for a quote" with scenarios {
  lines = ["1h cocoa asia price 900", "3h cocoa americas quote", "4h cocoa asia pay 30"]
  expected = """
    Deal cocoa, first led by asia-1
    day  time (UTC)    node        position    wait  event
      1  01:00:00.002  asia-1             1  2.4 ms  asia prices it at $900 a tonne
      1  03:00:01.314  asia-3                        * tries to replace asia-1, which doesn't answer
      1  03:00:01.528  asia-3                        * takes over after 213.6 ms, with 1 edit recovered
      1  03:00:01.639  americas-1             1.6 s  americas quotes as of position 1: $900 a tonne
      1  04:00:00.003  asia-3             2  4.6 ms  asia allows 30 days to pay
    Final terms: $900 a tonne, 30 days to pay

    Waiting times
                    edits  unanswered  median     95%  longest
    from asia           2           0  2.4 ms  4.6 ms   4.6 ms
    from europe         0           0       -       -        -
    from americas       0           0       -       -        -
    leader at home      2           0  2.4 ms  4.6 ms   4.6 ms
    leader abroad       0           0       -       -        -
    all                 2           0  2.4 ms  4.6 ms   4.6 ms
    quotes              1           0   1.6 s   1.6 s    1.6 s

    Takeovers: 1 tried, 1 won, 0 lost, 0 undecided
    Median time to win the vote: 213.6 ms
    Times blocked before a vote: 0

    """

  expect_replay(lines, "--outage asia-1 2h 26h", expected)
}

test "the whole report of a leader that's replaced for a resent edit" with scenarios {
  lines = ["1h cocoa asia price 900", "3h cocoa europe price 950"]
  expected = """
    Deal cocoa, first led by asia-1
    day  time (UTC)    node    position     wait  event
      1  01:00:00.002  asia-1         1   2.4 ms  asia prices it at $900 a tonne
      1  04:00:02.693  asia-3                     * tries to replace asia-1, which doesn't answer
      1  04:00:02.905  asia-3                     * takes over after 212.0 ms, with 1 edit recovered
      1  04:00:02.908  asia-3         2  gave up  europe prices it at $950 a tonne
    Final terms: $950 a tonne

    Waiting times
                    edits  unanswered  median     95%  longest
    from asia           1           0  2.4 ms  2.4 ms   2.4 ms
    from europe         1           1       -       -        -
    from americas       0           0       -       -        -
    leader at home      1           0  2.4 ms  2.4 ms   2.4 ms
    leader abroad       1           1       -       -        -
    all                 2           1  2.4 ms  2.4 ms   2.4 ms
    quotes              0           0       -       -        -

    Takeovers: 1 tried, 1 won, 0 lost, 0 undecided
    Median time to win the vote: 212.0 ms
    Times blocked before a vote: 0
    Times staff gave up: 1

    """

  expect_replay(lines, "--patience 30s --outage asia-1 2h 26h --outage europe 2h 4h", expected)
}
