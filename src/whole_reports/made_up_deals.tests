// All that the command prints for deals that it makes up.
import server/scenarios
import ../main { expect_output }

test "the whole report of made-up deals on a bad network" with scenarios {
  expected = """
    Waiting times
                    edits  unanswered    median    95%  longest
    from asia         123           0  220.8 ms  2.4 s    4.4 s
    from europe       110          19  175.8 ms  2.2 s    3.1 s
    from americas     103           0  307.2 ms  1.3 s    2.4 s
    leader at home    147           0    2.9 ms  2.2 s    2.4 s
    leader abroad     189          19  425.7 ms  2.3 s    4.4 s
    all               336          19  219.9 ms  2.2 s    4.4 s

    Takeovers: 26 tried, 25 won, 1 lost, 0 undecided
    Median time to win the vote: 1.1 s
    Times blocked before a vote: 196
    Times staff gave up: 19

    """

  options = "--summary --seed 9 --deals 3 --days 2 --nodes 5 --loss 20 --duplicates 20"
    + " --outage europe 9h 14h --outage asia-1 26h 30h --patience 30s"
  expect_output(options, expected)
}
