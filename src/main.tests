// These tests run the real main on a simulated machine.
import server/scenarios { run_command, write_file }
import ./samples { node, three_by_three }

fn with_tool(scene: fn()) { scenarios.run(main, autostart: false, scene) }

fn output_of(arguments: Str) -> Text {
  result = run_command(arguments)
  expect result.exit_code == 0 and result.stderr == ""
  result.stdout
}

test "a plain run shows each deal moving between regions, and repeats for a seed" with scenarios {
  with_tool(() => {
    output = output_of("")
    expect output.starts_with("Deal 1, first led by asia-1\n")
    expect output.contains("Deal 2, first led by asia-2\n")
    expect output.contains("* takes over") and output.contains("* gives way")
    expect output_of("--seed 1") == output and output_of("--seed 2") != output
    expect output.ends_with("\n\n" + output_of("--summary"))
  })
}

// What the command should print, put together without its options.
fn report_of(seed: Int, founders: [Size], habits: Habits, setup: Setup) -> Text {
  var text = "", summary = report.Summary()
  for deal, founder in founders {
    var rng = random.stream(seed, deal)
    work = workday.plan(habits, founder, edit rng)
    outcome = simulation.run(setup, work, rng)
    summary.add(work, outcome)
    text += report.history("{deal + 1}", work, outcome) + "\n"
  }

  text + summary.text()
}

test "the defaults are two deals and one day, on nine nodes and a sound network" with scenarios {
  habits = Habits { days: 1, edits_per_shift: 12, strays: 10, rushes_per_day: 2 }
  policy = Policy { window: 6, margin: 3 }
  setup = Setup { layout: three_by_three, policy, network: Network {}, ends_at: 25h }
  with_tool(() => { expect output_of("") == report_of(1, [0, 1], habits, setup) })
}

// No two options have the same value here, so none can stand in for another.
test "each option sets what it names" with scenarios {
  arguments = "--seed 8 --deals 5 --days 2 --edits 6 --strays 40 --rushes 1 --nodes 4"
    + " --window 7 --margin 3 --loss 9 --duplicates 30"
    + " --outage europe 9h 550m --outage asia-2 30m 50m"

  habits = Habits { days: 2, edits_per_shift: 6, strays: 40, rushes_per_day: 1 }
  outages: List<Outage> = [
    Outage { place: :region(:europe), from: 9h, until: 550m },
    Outage { place: :node(node(0, 1)), from: 30m, until: 50m },
  ]

  setup = Setup {
    layout: Layout { regions: 3, nodes_per_region: 4 },
    policy: Policy { window: 7, margin: 3 },
    network: Network { loss: 9, duplicates: 30, outages },
    ends_at: 49h,
  }

  with_tool(() => {
    expect output_of(arguments) == report_of(8, [0, 1, 2, 3, 0], habits, setup)
  })
}

test "a run ends an hour after its last day" {
  options = Options { days: 3, outages: [], patience: none, summary: false, activity: none }
  expect options.setup().ends_at == 73h
}

// The words of the summary's row for all edits.
fn overall_waits(output: Str) -> List<Text> {
  line = output.lines().first_where(each => each.starts_with("all ")) else panic("no totals")
  line.words().map(word => "{word}")
}

// How many edits a run made, and how many of them went unanswered.
fn totals(arguments: Str) -> Text { overall_waits(output_of(arguments))[1..3].join(" ") }

test "losing every message stops every edit, and repeating every message stops none"
    with scenarios {
  with_tool(() => {
    expect totals("--deals 1 --edits 1 --rushes 0 --loss 100") == "3 3"
    expect totals("--deals 1 --edits 1 --rushes 0 --duplicates 100") == "3 0"
  })
}

test "a margin that's above the window keeps each deal where it started" with scenarios {
  with_tool(() => {
    expect output_of("--summary --window 4 --margin 5").contains("Takeovers: 0 tried")
  })
}

test "a region that's unreachable all day blocks every takeover" with scenarios {
  with_tool(() => {
    output = output_of("--deals 1 --edits 4 --rushes 0 --outage americas 0h 25h")
    expect output.contains("Takeovers: 0 tried")
    expect output.contains("no majority answers in americas")
    expect output.contains("not committed: americas")
  })
}

test "an outage can name a region's last node" with scenarios {
  with_tool(() => {
    expect totals("--deals 1 --edits 1 --rushes 0 --outage asia-3 0h 25h") == "3 0"
  })
}

test "a day with no edits has an empty summary" with scenarios {
  with_tool(() => {
    expect output_of("--summary --edits 0 --rushes 0").contains("Median time to win the vote: -\n")
  })
}

test "wrong options are refused with a reason" with scenarios {
  with_tool(() => {
    for (arguments, reason) in [
      ("--nodes 0", "--nodes"),
      ("--margin 0", "--margin"),
      ("--loss 101", "--loss"),
      ("--outage mars 1h 2h", "must be asia, europe or americas"),
      ("--outage asia 2h 2h", "an outage has to end after it starts"),
      ("--outage asia-4 1h 2h", "an outage names a node that isn't there"),
    ] {
      result = run_command(arguments)
      expect result.exit_code == 2 and result.stdout == "" and result.stderr.contains(reason)
    }
  })
}

// One message more or less would change the network's draws, and so the waits in these reports.
pub fn expect_output(arguments: Str, expected: Str) {
  with_tool(() => { expect output_of(arguments) == expected })
}

test "the whole report of a rush that moves no deal" with scenarios {
  expected = """
    Deal 1, first led by asia-1
    day  time (UTC)    node    position      wait  event
      1  19:41:01.645  asia-1         1    2.5 ms  asia allows 90 days to pay
      1  19:41:01.645  asia-1         2    2.5 ms  asia prices it at $900 a tonne
      1  19:41:01.645  asia-1         3    2.9 ms  asia prices it at $810 a tonne
      1  19:41:01.645  asia-1         4    2.9 ms  asia sets the order to 340 tonnes
      1  19:41:01.645  asia-1         5    2.9 ms  asia allows 45 days to pay
      1  19:41:01.721  asia-1         6  165.3 ms  europe allows 30 days to pay
      1  19:41:01.726  asia-1         7  174.8 ms  europe prices it at $875 a tonne
      1  19:41:01.726  asia-1         8  174.8 ms  europe books shipping for week 21
      1  19:41:01.727  asia-1         9  176.1 ms  europe books shipping for week 30
      1  19:41:01.727  asia-1        10  176.9 ms  europe books shipping for week 24

    Waiting times
                    edits  unanswered    median       95%   longest
    from asia           5           0    2.9 ms    2.9 ms    2.9 ms
    from europe         5           0  174.8 ms  176.9 ms  176.9 ms
    from americas       0           0         -         -         -
    leader at home      5           0    2.9 ms    2.9 ms    2.9 ms
    leader abroad       5           0  174.8 ms  176.9 ms  176.9 ms
    all                10           0    2.9 ms  176.9 ms  176.9 ms

    Takeovers: 0 tried, 0 won, 0 lost, 0 undecided
    Median time to win the vote: -
    Times blocked before a vote: 0

    """

  expect_output("--deals 1 --edits 0 --rushes 1 --margin 7", expected)
}

test "the whole report of a rush that moves the deal" with scenarios {
  expected = """
    Deal 1, first led by asia-1
    day  time (UTC)    node      position      wait  event
      1  19:41:01.645  asia-1           1    2.3 ms  asia allows 90 days to pay
      1  19:41:01.645  asia-1           2    2.4 ms  asia prices it at $900 a tonne
      1  19:41:01.645  asia-1           3    2.4 ms  asia prices it at $810 a tonne
      1  19:41:01.645  asia-1           4    2.6 ms  asia sets the order to 340 tonnes
      1  19:41:01.645  asia-1           5    2.9 ms  asia allows 45 days to pay
      1  19:41:01.721  asia-1           6  169.0 ms  europe allows 30 days to pay
      1  19:41:01.725  asia-1           7  345.1 ms  europe prices it at $875 a tonne
      1  19:41:01.726  asia-1           8  345.1 ms  europe books shipping for week 21
      1  19:41:01.726  asia-1           9  345.1 ms  europe books shipping for week 30
      1  19:41:01.726  asia-1          10  345.1 ms  europe books shipping for week 24
      1  19:41:01.810  europe-1                      * tries a takeover, leading recent edits 5 to 1
      1  19:41:01.979  europe-1                      * takes over after 169.7 ms, with 10 edits recovered

    Waiting times
                    edits  unanswered    median       95%   longest
    from asia           5           0    2.4 ms    2.9 ms    2.9 ms
    from europe         5           0  345.1 ms  345.1 ms  345.1 ms
    from americas       0           0         -         -         -
    leader at home      5           0    2.4 ms    2.9 ms    2.9 ms
    leader abroad       5           0  345.1 ms  345.1 ms  345.1 ms
    all                10           0    2.9 ms  345.1 ms  345.1 ms

    Takeovers: 1 tried, 1 won, 0 lost, 0 undecided
    Median time to win the vote: 169.7 ms
    Times blocked before a vote: 0

    """

  expect_output("--deals 1 --edits 0 --rushes 1", expected)
}

test "the whole report of a deal that follows the working day" with scenarios {
  expected = """
    Deal 1, first led by asia-1
    day  time (UTC)    node        position      wait  event
      1  01:17:31.735  asia-1             1    2.5 ms  asia prices it at $810 a tonne
      1  03:31:19.048  asia-1             2    2.5 ms  asia sets the order to 340 tonnes
      1  04:41:02.148  asia-1             3    2.5 ms  asia allows 45 days to pay
      1  11:25:50.459  asia-1             4  164.1 ms  europe sets the order to 200 tonnes
      1  12:57:55.484  asia-1             5  341.4 ms  europe sets the order to 540 tonnes
      1  12:57:55.567  europe-1                        * tries a takeover, leading recent edits 2 to 1
      1  12:57:55.738  europe-1                        * takes over after 171.0 ms, with 5 edits recovered
      1  16:36:53.870  europe-1           6    2.5 ms  europe books shipping for week 30
      1  19:25:20.111  europe-1           7  100.1 ms  americas prices it at $980 a tonne
      1  21:01:18.787  europe-1           8  101.1 ms  americas sets the order to 300 tonnes
      1  21:01:18.942  americas-1                      * tries a takeover, leading recent edits 2 to 1
      1  21:01:19.150  americas-1                      * takes over after 208.5 ms, with 8 edits recovered
      1  23:00:53.571  americas-1         9    2.6 ms  americas allows 45 days to pay

    Waiting times
                    edits  unanswered    median       95%   longest
    from asia           3           0    2.5 ms    2.5 ms    2.5 ms
    from europe         3           0  164.1 ms  341.4 ms  341.4 ms
    from americas       3           0  100.1 ms  101.1 ms  101.1 ms
    leader at home      5           0    2.5 ms    2.6 ms    2.6 ms
    leader abroad       4           0  101.1 ms  341.4 ms  341.4 ms
    all                 9           0    2.6 ms  341.4 ms  341.4 ms

    Takeovers: 2 tried, 2 won, 0 lost, 0 undecided
    Median time to win the vote: 171.0 ms
    Times blocked before a vote: 0

    """

  expect_output("--deals 1 --edits 3 --strays 0 --rushes 0 --window 3 --margin 1", expected)
}

test "the whole report of a leader that fails while nobody edits" with scenarios {
  expected = """
    Deal 1, first led by asia-1
    day  time (UTC)    node    position      wait  event
      1  04:41:02.148  asia-1         1    2.5 ms  asia prices it at $875 a tonne
      1  11:31:19.130  asia-1         2  166.2 ms  europe books shipping for week 21
      1  16:17:31.842  asia-1         3  213.9 ms  americas books shipping for week 30

    Waiting times
                    edits  unanswered    median       95%   longest
    from asia           1           0    2.5 ms    2.5 ms    2.5 ms
    from europe         1           0  166.2 ms  166.2 ms  166.2 ms
    from americas       1           0  213.9 ms  213.9 ms  213.9 ms
    leader at home      1           0    2.5 ms    2.5 ms    2.5 ms
    leader abroad       2           0  166.2 ms  213.9 ms  213.9 ms
    all                 3           0  166.2 ms  213.9 ms  213.9 ms

    Takeovers: 0 tried, 0 won, 0 lost, 0 undecided
    Median time to win the vote: -
    Times blocked before a vote: 0

    """

  expect_output("--deals 1 --edits 1 --strays 0 --rushes 0 --outage asia-1 5h 11h", expected)
}

test "the whole report of a leader's whole region that's cut off" with scenarios {
  expected = """
    Deal 1, first led by asia-1
    day  time (UTC)    node    position        wait  event
      1  04:41:02.148  asia-1         1      2.1 ms  asia prices it at $875 a tonne
      1  11:31:19.046                    unanswered  not committed: europe books shipping for week 21
      1  16:17:31.733                    unanswered  not committed: americas books shipping for week 30

    Waiting times
                    edits  unanswered  median     95%  longest
    from asia           1           0  2.1 ms  2.1 ms   2.1 ms
    from europe         1           1       -       -        -
    from americas       1           1       -       -        -
    leader at home      1           0  2.1 ms  2.1 ms   2.1 ms
    leader abroad       0           0       -       -        -
    all                 3           2  2.1 ms  2.1 ms   2.1 ms

    Takeovers: 0 tried, 0 won, 0 lost, 0 undecided
    Median time to win the vote: -
    Times blocked before a vote: 0

    """

  expect_output("--deals 1 --edits 1 --strays 0 --rushes 0 --outage asia 0h 26h", expected)
}

test "the whole report of a failed leader with no neighbor" with scenarios {
  expected = """
    Deal 1, first led by asia-1
    day  time (UTC)    node  position        wait  event
      1  04:41:02.146                  unanswered  not committed: asia prices it at $875 a tonne
      1  11:31:19.046                  unanswered  not committed: europe books shipping for week 21
      1  16:17:31.733                  unanswered  not committed: americas books shipping for week 30

    Waiting times
                    edits  unanswered  median  95%  longest
    from asia           1           1       -    -        -
    from europe         1           1       -    -        -
    from americas       1           1       -    -        -
    leader at home      0           0       -    -        -
    leader abroad       0           0       -    -        -
    all                 3           3       -    -        -

    Takeovers: 0 tried, 0 won, 0 lost, 0 undecided
    Median time to win the vote: -
    Times blocked before a vote: 0

    """

  expect_output(
    "--deals 1 --edits 1 --strays 0 --rushes 0 --nodes 1 --outage asia-1 0h 26h",
    expected,
  )
}

// What a deal's history says of the edit at each position, from 1.
fn edits_by_position(output: Str) -> Map<Int, Text> {
  var edits = Map<Int, Text>()
  for line in output.lines() {
    if line.starts_with("  1 ") and line.words().get(3)?.to_int() is some(position) {
      edits[position] = line.split_text("  ").last() else panic("an empty line")
    }
  }

  edits
}

test "an office's latest price is still its last after an outage" with scenarios {
  with_tool(() => {
    edits = edits_by_position(output_of("--deals 1 --margin 7 --outage europe 8h 15h"))
    expect List.filled_by(8, index => edits[15 + index]) == [
      "europe prices it at $815 a tonne",
      "europe books shipping for week 25",
      "europe allows 60 days to pay",
      "europe sets the order to 500 tonnes",
      "europe prices it at $970 a tonne",
      "europe prices it at $855 a tonne",
      "europe allows 45 days to pay",
      "europe prices it at $920 a tonne",
    ]
  })
}

test "when the leader fails, another node in Asia leads, and nobody waits long" with scenarios {
  arguments = each(
    "--deals 1 --outage asia-1 8h 25h",
    "--deals 1 --edits 1 --strays 0 --rushes 0 --outage asia-1 8h 26h",
  )

  with_tool(() => {
    output = output_of(arguments)
    expect overall_waits(output) is [_, _, "0", .., longest, unit]
      and (unit == "ms" or (unit == "s" and longest.to_float() is some(seconds) and seconds < 10.0))

    expect output.lines().filter(line => line.contains("*")) is [attempt, win, ..]
      and attempt.ends_with("* tries to replace asia-1, which doesn't answer")
      and win.contains("* takes over after")
      and win.words().get(2) is some("asia-2" | "asia-3")
  })
}

fn replay_of(lines: [Str], options: Str = "") -> Text {
  write_file("day.txt", lines.join("\n") + "\n")
  output_of("--activity day.txt {options}")
}

test "replayed deals print in order of first mention, each with its final terms" with scenarios {
  with_tool(() => {
    output = replay_of(["50h tea asia pay 30", "1h rice asia ship 9", "9h tea europe pay 60"])
    expect output.lines().filter(line => line.starts_with("Deal") or line.starts_with("Final")) == [
      "Deal tea, first led by europe-1",
      "Final terms: 30 days to pay",
      "Deal rice, first led by asia-1",
      "Final terms: shipping week 9",
    ]
  })
}

test "a replay lasts through any deal's latest line, or for --days if that's more" with scenarios {
  with_tool(() => {
    for (time, days, unanswered) in [("23h", 1, "1"), ("23h", 2, "0"), ("24h", 1, "0")] {
      options = "--summary --nodes 1 --outage asia-1 0h 30h --days {days}"
      output = replay_of(["1h tea asia pay 30", "{time} rice europe pay 5"], options)
      expect output.starts_with("Waiting times") and overall_waits(output)[2] == unanswered
    }
  })
}

fn expect_refusal(arguments: Str, reason: Str) {
  result = run_command(arguments)
  expect result.exit_code == 2 and result.stdout == ""
  expect result.stderr.lines() is [message] and message.contains(reason)
}

test "the first bad line is refused by its number, counting every line" with scenarios {
  lines = [
    "# Monday",
    "1h cocoa asia price 900",
    "",
    "2h cocoa asia ship 54",
    "0h cocoa africa quote",
  ]
  ending = each("\n", "\r\n")
  with_tool(() => {
    write_file("day.txt", lines.join(ending) + ending)
    expect_refusal("--activity day.txt", "line 4")
  })
}

test "an unreadable file is refused by name" with scenarios {
  with_tool(() => expect_refusal("--activity missing.txt", "missing.txt"))
}

test "options for made-up activity are refused beside a file, even at their defaults"
    with scenarios {
  with_tool(() => {
    write_file("day.txt", "1h cocoa asia price 900\n")
    for (name, value) in [("--deals", 2), ("--edits", 12), ("--strays", 10), ("--rushes", 2)] {
      expect_refusal("--activity day.txt {name} {value}", name)
      expect_refusal("{name}={value} --activity=day.txt", name)
    }
  })
}

pub fn expect_replay(lines: [Str], options: Str, expected: Str) {
  with_tool(() => { expect replay_of(lines, options) == expected })
}

test "the whole report of one office's edits and quotes" with scenarios {
  lines = [
    "# time deal office action",
    "1h cocoa asia ship 20",
    "2h cocoa asia price 1250",
    "2h30m cocoa asia quote",
    "3h cocoa asia order 300",
    "4h cocoa asia pay 45",
    "5h cocoa asia quote",
    "6h cocoa asia price 990",
  ]
  expected = """
    Deal cocoa, first led by asia-1
    day  time (UTC)    node    position    wait  event
      1  01:00:00.000  asia-1         1  0.0 ms  asia books shipping for week 20
      1  02:00:00.000  asia-1         2  0.0 ms  asia prices it at $1,250 a tonne
      1  02:30:00.000  asia-1            0.0 ms  asia quotes as of position 2: $1,250 a tonne, shipping week 20
      1  03:00:00.000  asia-1         3  0.0 ms  asia sets the order to 300 tonnes
      1  04:00:00.000  asia-1         4  0.0 ms  asia allows 45 days to pay
      1  05:00:00.000  asia-1            0.0 ms  asia quotes as of position 4: $1,250 a tonne, 300 tonnes, 45 days to pay, shipping week 20
      1  06:00:00.000  asia-1         5  0.0 ms  asia prices it at $990 a tonne
    Final terms: $990 a tonne, 300 tonnes, 45 days to pay, shipping week 20

    Waiting times
                    edits  unanswered  median     95%  longest
    from asia           5           0  0.0 ms  0.0 ms   0.0 ms
    from europe         0           0       -       -        -
    from americas       0           0       -       -        -
    leader at home      5           0  0.0 ms  0.0 ms   0.0 ms
    leader abroad       0           0       -       -        -
    all                 5           0  0.0 ms  0.0 ms   0.0 ms
    quotes              2           0  0.0 ms  0.0 ms   0.0 ms

    Takeovers: 0 tried, 0 won, 0 lost, 0 undecided
    Median time to win the vote: -
    Times blocked before a vote: 0

    """

  expect_replay(lines, "--nodes 1", expected)
}

test "the whole report of two deals whose lines are out of order" with scenarios {
  lines = [
    "50h rice-7 americas pay 0",
    "",
    "9h\ttea\teurope\tprice 900",
    "9h  tea  europe  price 850",
    "9h tea europe quote",
    "16h rice-7 americas quote",
  ]
  expected = """
    Deal rice-7, first led by americas-1
    day  time (UTC)    node        position    wait  event
      1  16:00:00.000  americas-1            0.0 ms  americas quotes as of position 0: no terms
      3  02:00:00.000  americas-1         1  0.0 ms  americas allows 0 days to pay
    Final terms: 0 days to pay

    Deal tea, first led by europe-1
    day  time (UTC)    node      position    wait  event
      1  09:00:00.000  europe-1         1  0.0 ms  europe prices it at $900 a tonne
      1  09:00:00.000  europe-1         2  0.0 ms  europe prices it at $850 a tonne
      1  09:00:00.000  europe-1            0.0 ms  europe quotes as of position 2: $850 a tonne
    Final terms: $850 a tonne

    Waiting times
                    edits  unanswered  median     95%  longest
    from asia           0           0       -       -        -
    from europe         2           0  0.0 ms  0.0 ms   0.0 ms
    from americas       1           0  0.0 ms  0.0 ms   0.0 ms
    leader at home      3           0  0.0 ms  0.0 ms   0.0 ms
    leader abroad       0           0       -       -        -
    all                 3           0  0.0 ms  0.0 ms   0.0 ms
    quotes              2           0  0.0 ms  0.0 ms   0.0 ms

    Takeovers: 0 tried, 0 won, 0 lost, 0 undecided
    Median time to win the vote: -
    Times blocked before a vote: 0

    """

  expect_replay(lines, "--nodes 1", expected)
}

test "the whole report of quotes that can't reach the leader" with scenarios {
  lines = [
    "9h cocoa europe quote",
    "10h cocoa europe quote",
    "11h cocoa europe quote",
    "12h cocoa europe price 800",
    "13h cocoa europe quote",
    "1h cocoa asia price 900",
    "14h cocoa asia quote",
  ]
  expected = """
    Deal cocoa, first led by asia-1
    day  time (UTC)    node    position        wait  event
      1  01:00:00.000  asia-1         1      0.0 ms  asia prices it at $900 a tonne
      1  14:00:00.000  asia-1                0.0 ms  asia quotes as of position 1: $900 a tonne
      1  09:00:00.000                    unanswered  not answered: europe asks for a quote
      1  10:00:00.000                    unanswered  not answered: europe asks for a quote
      1  11:00:00.000                    unanswered  not answered: europe asks for a quote
      1  12:00:00.000                    unanswered  not committed: europe prices it at $800 a tonne
      1  13:00:00.000                    unanswered  not answered: europe asks for a quote
    Final terms: $900 a tonne

    Waiting times
                    edits  unanswered  median     95%  longest
    from asia           1           0  0.0 ms  0.0 ms   0.0 ms
    from europe         1           1       -       -        -
    from americas       0           0       -       -        -
    leader at home      1           0  0.0 ms  0.0 ms   0.0 ms
    leader abroad       0           0       -       -        -
    all                 2           1  0.0 ms  0.0 ms   0.0 ms
    quotes              5           4  0.0 ms  0.0 ms   0.0 ms

    Takeovers: 0 tried, 0 won, 0 lost, 0 undecided
    Median time to win the vote: -
    Times blocked before a vote: 0

    """

  expect_replay(lines, "--nodes 1 --outage asia 0h 26h", expected)
}

test "the whole report of a quote that waits for its office's edit" with scenarios {
  lines = ["1h cocoa asia price 900", "2h500ms cocoa asia price 950", "2h5s200ms cocoa asia quote"]
  expected = """
    Deal cocoa, first led by asia-1
    day  time (UTC)    node    position      wait  event
      1  01:00:00.000  asia-1         1    0.0 ms  asia prices it at $900 a tonne
      1  02:00:05.500  asia-1         2     5.0 s  asia prices it at $950 a tonne
      1  02:00:05.500  asia-1            300.0 ms  asia quotes as of position 2: $950 a tonne
    Final terms: $950 a tonne

    Waiting times
                    edits  unanswered    median       95%   longest
    from asia           2           0    0.0 ms     5.0 s     5.0 s
    from europe         0           0         -         -         -
    from americas       0           0         -         -         -
    leader at home      2           0    0.0 ms     5.0 s     5.0 s
    leader abroad       0           0         -         -         -
    all                 2           0    0.0 ms     5.0 s     5.0 s
    quotes              1           0  300.0 ms  300.0 ms  300.0 ms

    Takeovers: 0 tried, 0 won, 0 lost, 0 undecided
    Median time to win the vote: -
    Times blocked before a vote: 0

    """

  expect_replay(lines, "--nodes 1 --outage asia-1 2h 2h5s", expected)
}

test "the whole report of a file with no activity" with scenarios {
  lines = ["# a holiday", ""]
  expected = """
    Waiting times
                    edits  unanswered  median  95%  longest
    from asia           0           0       -    -        -
    from europe         0           0       -    -        -
    from americas       0           0       -    -        -
    leader at home      0           0       -    -        -
    leader abroad       0           0       -    -        -
    all                 0           0       -    -        -
    quotes              0           0       -    -        -

    Takeovers: 0 tried, 0 won, 0 lost, 0 undecided
    Median time to win the vote: -
    Times blocked before a vote: 0

    """

  expect_replay(lines, "", expected)
}

test "a leader that's back from an outage doesn't quote the price that it remembers"
    with scenarios {
  (editor, asker) = (each("asia", "europe"), each("asia", "americas"))
  (change, quote) = ("3h cocoa {editor} price 950", "4h cocoa {asker} quote")
  with_tool(() => {
    output = replay_of(["1h cocoa asia price 900", change, quote], "--outage asia-1 2h 4h")
    expect output.contains(" ms  {asker} quotes as of position 2: $950 a tonne\n")
  })
}

test "the whole report of staff who never have to give up" with scenarios {
  lines = ["1h cocoa asia price 900", "2h cocoa asia quote"]
  expected = """
    Deal cocoa, first led by asia-1
    day  time (UTC)    node    position    wait  event
      1  01:00:00.000  asia-1         1  0.0 ms  asia prices it at $900 a tonne
      1  02:00:00.000  asia-1            0.0 ms  asia quotes as of position 1: $900 a tonne
    Final terms: $900 a tonne

    Waiting times
                    edits  unanswered  median     95%  longest
    from asia           1           0  0.0 ms  0.0 ms   0.0 ms
    from europe         0           0       -       -        -
    from americas       0           0       -       -        -
    leader at home      1           0  0.0 ms  0.0 ms   0.0 ms
    leader abroad       0           0       -       -        -
    all                 1           0  0.0 ms  0.0 ms   0.0 ms
    quotes              1           0  0.0 ms  0.0 ms   0.0 ms

    Takeovers: 0 tried, 0 won, 0 lost, 0 undecided
    Median time to win the vote: -
    Times blocked before a vote: 0
    Times staff gave up: 0

    """

  expect_replay(lines, "--nodes 1 --patience 30s", expected)
}

test "the whole report of a quote that staff give up on" with scenarios {
  lines = [
    "1h cocoa asia price 900",
    "2h cocoa asia quote",
    "3h cocoa asia quote",
    "4h cocoa asia pay 45",
  ]
  expected = """
    Deal cocoa, first led by asia-1
    day  time (UTC)    node    position     wait  event
      1  01:00:00.000  asia-1         1   0.0 ms  asia prices it at $900 a tonne
      1  03:00:00.000  asia-1             0.0 ms  asia quotes as of position 1: $900 a tonne
      1  04:00:00.000  asia-1         2   0.0 ms  asia allows 45 days to pay
      1  02:00:00.000                    gave up  not answered: asia asks for a quote
    Final terms: $900 a tonne, 45 days to pay

    Waiting times
                    edits  unanswered  median     95%  longest
    from asia           2           0  0.0 ms  0.0 ms   0.0 ms
    from europe         0           0       -       -        -
    from americas       0           0       -       -        -
    leader at home      2           0  0.0 ms  0.0 ms   0.0 ms
    leader abroad       0           0       -       -        -
    all                 2           0  0.0 ms  0.0 ms   0.0 ms
    quotes              2           1  0.0 ms  0.0 ms   0.0 ms

    Takeovers: 0 tried, 0 won, 0 lost, 0 undecided
    Median time to win the vote: -
    Times blocked before a vote: 0
    Times staff gave up: 1

    """

  expect_replay(lines, "--nodes 1 --patience 30s --outage asia-1 2h 2h10m", expected)
}

test "the whole report of retries at the last moment, and just too late" with scenarios {
  lines = [
    "1h cocoa asia price 900",
    "2h cocoa asia price 950",
    "2h cocoa asia quote",
    "3h cocoa asia quote",
  ]
  expected = """
    Deal cocoa, first led by asia-1
    day  time (UTC)    node    position     wait  event
      1  01:00:00.000  asia-1         1   0.0 ms  asia prices it at $900 a tonne
      1  02:00:05.000  asia-1         2    5.0 s  asia prices it at $950 a tonne
      1  02:00:05.000  asia-1              5.0 s  asia quotes as of position 2: $950 a tonne
      1  03:00:00.000                    gave up  not answered: asia asks for a quote
    Final terms: $950 a tonne

    Waiting times
                    edits  unanswered  median    95%  longest
    from asia           2           0  0.0 ms  5.0 s    5.0 s
    from europe         0           0       -      -        -
    from americas       0           0       -      -        -
    leader at home      2           0  0.0 ms  5.0 s    5.0 s
    leader abroad       0           0       -      -        -
    all                 2           0  0.0 ms  5.0 s    5.0 s
    quotes              2           1   5.0 s  5.0 s    5.0 s

    Takeovers: 0 tried, 0 won, 0 lost, 0 undecided
    Median time to win the vote: -
    Times blocked before a vote: 0
    Times staff gave up: 1

    """

  expect_replay(
    lines,
    "--nodes 1 --patience 5s --outage asia-1 2h 2h5s --outage asia-1 3h 3h5s1ms",
    expected,
  )
}

test "the whole report of staff whose patience does and doesn't run out before the end"
    with scenarios {
  lines = [
    "1h cocoa asia price 900",
    "9h cocoa europe quote",
    "12h cocoa europe price 800",
    "23h cocoa americas order 300",
  ]
  expected = """
    Deal cocoa, first led by asia-1
    day  time (UTC)    node    position        wait  event
      1  01:00:00.000  asia-1         1      0.0 ms  asia prices it at $900 a tonne
      1  09:00:00.000                       gave up  not answered: europe asks for a quote
      1  12:00:00.000                       gave up  not committed: europe prices it at $800 a tonne
      1  23:00:00.000                    unanswered  not committed: americas sets the order to 300 tonnes
    Final terms: $900 a tonne

    Waiting times
                    edits  unanswered  median     95%  longest
    from asia           1           0  0.0 ms  0.0 ms   0.0 ms
    from europe         1           1       -       -        -
    from americas       1           1       -       -        -
    leader at home      1           0  0.0 ms  0.0 ms   0.0 ms
    leader abroad       0           0       -       -        -
    all                 3           2  0.0 ms  0.0 ms   0.0 ms
    quotes              1           1       -       -        -

    Takeovers: 0 tried, 0 won, 0 lost, 0 undecided
    Median time to win the vote: -
    Times blocked before a vote: 0
    Times staff gave up: 2

    """

  expect_replay(lines, "--nodes 1 --patience 3h --outage asia 0h 26h", expected)
}

test "the whole report of waiting times that leave out late answers" with scenarios {
  lines = [
    "1h cocoa asia price 900",
    "9h cocoa europe price 800",
    "10h cocoa europe quote",
    "11h cocoa asia quote",
  ]
  expected = """
    Waiting times
                    edits  unanswered  median     95%  longest
    from asia           1           0  0.0 ms  0.0 ms   0.0 ms
    from europe         1           1       -       -        -
    from americas       0           0       -       -        -
    leader at home      1           0  0.0 ms  0.0 ms   0.0 ms
    leader abroad       1           1       -       -        -
    all                 2           1  0.0 ms  0.0 ms   0.0 ms
    quotes              2           1  0.0 ms  0.0 ms   0.0 ms

    Takeovers: 0 tried, 0 won, 0 lost, 0 undecided
    Median time to win the vote: -
    Times blocked before a vote: 0
    Times staff gave up: 2

    """

  expect_replay(lines, "--nodes 1 --patience 50ms --summary", expected)
}

test "the whole report of made-up deals with impatient staff" with scenarios {
  expected = """
    Waiting times
                    edits  unanswered  median     95%  longest
    from asia           2           0  0.0 ms  0.0 ms   0.0 ms
    from europe         2           2       -       -        -
    from americas       2           2       -       -        -
    leader at home      2           0  0.0 ms  0.0 ms   0.0 ms
    leader abroad       4           4       -       -        -
    all                 6           4  0.0 ms  0.0 ms   0.0 ms

    Takeovers: 0 tried, 0 won, 0 lost, 0 undecided
    Median time to win the vote: -
    Times blocked before a vote: 0
    Times staff gave up: 4

    """

  options =
    "--nodes 1 --deals 1 --edits 2 --strays 0 --rushes 0 --margin 7 --patience 50ms --summary"
  expect_output(options, expected)
}

test "a patience that's zero or isn't a time is refused by name" with scenarios {
  with_tool(() => {
    for time in ["0s", "0h0m", "0", "30", "-5s", "soon", ""] {
      expect_refusal("--patience={time}", "--patience")
    }

    expect_refusal("--patience 0s", "--patience")
  })
}

test "an edit that's committed after staff gave up keeps its line, and is in the final terms"
    with scenarios {
  with_tool(() => {
    lines = ["1h cocoa asia price 900", "9h cocoa europe price 800"]
    expect replay_of(lines, "--nodes 1 --patience 50ms").lines()[3..5] == [
      "  1  09:00:00.081  asia-1         2  gave up  europe prices it at $800 a tonne",
      "Final terms: $800 a tonne",
    ]
  })
}

test "a run in which nobody gives up gains only its last line" with scenarios {
  arguments = "--loss 10 --duplicates 10 --outage europe 9h 10h"
  with_tool(() => {
    expect output_of("{arguments} --patience 2h")
      == output_of(arguments) + "Times staff gave up: 0\n"
  })
}

test "the times that staff gave up are counted over every deal" with scenarios {
  with_tool(() => {
    output = output_of("--deals 2 --edits 1 --rushes 0 --loss 100 --patience 1m")
    expect output.count("gave up  not committed") == 6
    expect output.ends_with("Times staff gave up: 6\n")
  })
}

test "an edit that staff gave up on long ago has a failed leader replaced" with scenarios {
  (office, outage, due) =
    each(("europe", "europe 2h 4h", "04:02"), ("asia", "americas 3h 3h1m", "03:03"))
  (late_edit, event) = ("3h c {office} price 950", "{office} prices it at $950 a tonne")
  options = "--patience 30s --outage asia-1 2h 26h --outage {outage}"
  with_tool(() => {
    output = replay_of(["1h c asia price 900", late_edit], options)
    expect output.contains("* tries to replace asia-1") and output.contains("Final terms: $950")
    expect output.lines().first_where(line => line.ends_with(event)) is some(commit)
      and commit.words().list() is ["1", time, _, "2", "gave", "up", ..]
      and time < due
  })
}

test "a second --activity is refused in either spelling, and other options repeat" with scenarios {
  (first, second) = (each(" ", "="), each(" b.txt", "=b.txt", "=a.txt"))
  with_tool(() => {
    write_file("a.txt", "1h cocoa asia price 900\n")
    write_file("b.txt", "1h tea europe price 800\n")
    expect_refusal("--activity{first}a.txt --summary --activity{second}", "--activity")
    expect output_of("--nodes 5 --activity a.txt --nodes 1")
      == output_of("--activity a.txt --nodes 1")
  })
}

test "a carriage return with no line feed after it makes its line bad, even in a comment"
    with scenarios {
  with_tool(() => {
    for (contents, line) in [
      ("# Monday\r1h cocoa asia price 900\r2h cocoa asia quote\r", 1),
      ("# Monday\r\n1h cocoa asia price 900\r\n# later\r2h cocoa asia price 950\r\n", 3),
      ("\n1h co\rcoa asia price 900\n", 2),
      ("\n# twice\r\r\n", 2),
      ("\n# at the end\r", 2),
    ] {
      write_file("day.txt", contents)
      expect_refusal("--activity day.txt", "line {line}:")
    }
  })
}

table Content | text: Str {
  change      | "1h tea asia pay 5"
  quote       | "2h rice europe quote"
  comment     | "# a note"
  blank       | ""
}

table Ending | text: Str {
  unix       | "\n"
  windows    | "\r\n"
  old_mac    | "\r"
}

data GivenFile { lines: List<(Content, Ending)>, is_joined: Bool } where lines.size <= 4

type GivenFiles = List<GivenFile> where 1 <= it.size <= 2

test "a replay covers all the activity that it was given, or is refused" (files: GivenFiles)
    with scenarios {
  with_tool(() => {
    var arguments = "--summary"
    for number, file in files {
      write_file(
        "{number}.txt",
        file.lines.map(((content, end)) => content.text + end.text).join(""),
      )
      arguments += " --activity{if file.is_joined { "=" } else { " " }}{number}.txt"
    }

    lines = files.flat_map(file => file.lines)
    result = run_command(arguments)
    if result.exit_code == 0 {
      expect overall_waits(result.stdout)[1].to_int() == lines.count(line => line.0 is :change)
      quotes = result.stdout.lines().first_where(line => line.starts_with("quotes "))
      expect quotes?.words().get(1)?.to_int() == lines.count(line => line.0 is :quote)
    } else {
      expect result.exit_code == 2 and result.stdout == ""
      expect files.size > 1 or lines.any(line => line.1 is :old_mac)
    }
  })
}

test "the whole report of an idle node that's cut off for 100,000 days" with scenarios {
  expected = """
    Deal cocoa, first led by asia-1
    day  time (UTC)    node    position    wait  event
      1  01:00:00.000  asia-1         1  0.0 ms  asia prices it at $900 a tonne
      1  02:00:00.000  asia-1            0.0 ms  asia quotes as of position 1: $900 a tonne
    Final terms: $900 a tonne

    Waiting times
                    edits  unanswered  median     95%  longest
    from asia           1           0  0.0 ms  0.0 ms   0.0 ms
    from europe         0           0       -       -        -
    from americas       0           0       -       -        -
    leader at home      1           0  0.0 ms  0.0 ms   0.0 ms
    leader abroad       0           0       -       -        -
    all                 1           0  0.0 ms  0.0 ms   0.0 ms
    quotes              1           0  0.0 ms  0.0 ms   0.0 ms

    Takeovers: 0 tried, 0 won, 0 lost, 0 undecided
    Median time to win the vote: -
    Times blocked before a vote: 0

    """

  options = "--nodes 1 --days 100000 --outage europe-1 0h 100000d"
  expect_replay(["1h cocoa asia price 900", "2h cocoa asia quote"], options, expected)
}

test "the whole report of an order of one tonne and one day to pay" with scenarios {
  lines = [
    "# a sample\r",
    "1h cocoa asia order 21\r",
    "2h cocoa asia pay 0\r",
    "3h cocoa asia quote\r",
    "\r",
    "4h cocoa asia order 1\r",
    "5h cocoa asia pay 1\r",
    "6h cocoa asia quote\r",
  ]
  expected = """
    Deal cocoa, first led by asia-1
    day  time (UTC)    node    position    wait  event
      1  01:00:00.000  asia-1         1  0.0 ms  asia sets the order to 21 tonnes
      1  02:00:00.000  asia-1         2  0.0 ms  asia allows 0 days to pay
      1  03:00:00.000  asia-1            0.0 ms  asia quotes as of position 2: 21 tonnes, 0 days to pay
      1  04:00:00.000  asia-1         3  0.0 ms  asia sets the order to 1 tonne
      1  05:00:00.000  asia-1         4  0.0 ms  asia allows 1 day to pay
      1  06:00:00.000  asia-1            0.0 ms  asia quotes as of position 4: 1 tonne, 1 day to pay
    Final terms: 1 tonne, 1 day to pay

    Waiting times
                    edits  unanswered  median     95%  longest
    from asia           4           0  0.0 ms  0.0 ms   0.0 ms
    from europe         0           0       -       -        -
    from americas       0           0       -       -        -
    leader at home      4           0  0.0 ms  0.0 ms   0.0 ms
    leader abroad       0           0       -       -        -
    all                 4           0  0.0 ms  0.0 ms   0.0 ms
    quotes              2           0  0.0 ms  0.0 ms   0.0 ms

    Takeovers: 0 tried, 0 won, 0 lost, 0 undecided
    Median time to win the vote: -
    Times blocked before a vote: 0

    """

  expect_replay(lines, "--nodes 1", expected)
}

test "the whole report of one tonne and one day that are never committed" with scenarios {
  lines = ["1h cocoa asia price 900", "9h cocoa europe order 1", "16h cocoa americas pay 1"]
  expected = """
    Deal cocoa, first led by asia-1
    day  time (UTC)    node    position        wait  event
      1  01:00:00.000  asia-1         1      0.0 ms  asia prices it at $900 a tonne
      1  09:00:00.000                    unanswered  not committed: europe sets the order to 1 tonne
      1  16:00:00.000                    unanswered  not committed: americas allows 1 day to pay
    Final terms: $900 a tonne

    Waiting times
                    edits  unanswered  median     95%  longest
    from asia           1           0  0.0 ms  0.0 ms   0.0 ms
    from europe         1           1       -       -        -
    from americas       1           1       -       -        -
    leader at home      1           0  0.0 ms  0.0 ms   0.0 ms
    leader abroad       0           0       -       -        -
    all                 3           2  0.0 ms  0.0 ms   0.0 ms
    quotes              0           0       -       -        -

    Takeovers: 0 tried, 0 won, 0 lost, 0 undecided
    Median time to win the vote: -
    Times blocked before a vote: 0

    """

  expect_replay(lines, "--nodes 1 --outage asia 0h 26h", expected)
}

test "the whole report of an edit that gets in after staff gave up" with scenarios {
  lines = ["1h cocoa asia price 900", "2h cocoa asia price 950", "3h cocoa asia quote"]
  expected = """
    Deal cocoa, first led by asia-1
    day  time (UTC)    node    position     wait  event
      1  01:00:00.000  asia-1         1   0.0 ms  asia prices it at $900 a tonne
      1  02:00:05.000  asia-1         2  gave up  asia prices it at $950 a tonne
      1  03:00:00.000  asia-1             0.0 ms  asia quotes as of position 2: $950 a tonne
    Final terms: $950 a tonne

    Waiting times
                    edits  unanswered  median     95%  longest
    from asia           2           1  0.0 ms  0.0 ms   0.0 ms
    from europe         0           0       -       -        -
    from americas       0           0       -       -        -
    leader at home      2           1  0.0 ms  0.0 ms   0.0 ms
    leader abroad       0           0       -       -        -
    all                 2           1  0.0 ms  0.0 ms   0.0 ms
    quotes              1           0  0.0 ms  0.0 ms   0.0 ms

    Takeovers: 0 tried, 0 won, 0 lost, 0 undecided
    Median time to win the vote: -
    Times blocked before a vote: 0
    Times staff gave up: 1

    """

  expect_replay(lines, "--nodes 1 --patience 3s --outage asia-1 2h 2h5s", expected)
}
