// These tests run the real main on a simulated machine.
import server/scenarios { run_command }
import ./samples { node, three_by_three }

fn with_tool(scene: fn()) { scenarios.run(main, autostart: false, scene) }

fn output_of(arguments: Str) -> Text {
  result = run_command(arguments)
  expect result.exit_code == 0 and result.stderr == ""
  result.stdout
}

test "a plain run shows each deal moving between regions, and repeats for a seed" with scenarios {
  with_tool(() => {
    output = output_of("")
    expect output.starts_with("Deal 1, first led by asia-1\n")
    expect output.contains("Deal 2, first led by asia-2\n")
    expect output.contains("* takes over") and output.contains("* gives way")
    expect output_of("--seed 1") == output and output_of("--seed 2") != output
    expect output.ends_with("\n\n" + output_of("--summary"))
  })
}

// What the command should print, put together without its options.
fn report_of(seed: Int, founders: [Size], habits: Habits, setup: Setup) -> Text {
  var text = "", summary = report.Summary()
  for deal, founder in founders {
    var rng = random.stream(seed, deal)
    work = workday.plan(habits, founder, edit rng)
    outcome = simulation.run(setup, work, rng)
    summary.add(work, outcome)
    text += report.history(deal + 1, work, outcome) + "\n"
  }

  text + summary.text()
}

test "the defaults are two deals and one day, on nine nodes and a sound network" with scenarios {
  habits = Habits { days: 1, edits_per_shift: 12, strays: 10, rushes_per_day: 2 }
  policy = Policy { window: 6, margin: 3 }
  setup = Setup { layout: three_by_three, policy, network: Network {}, ends_at: 25h }
  with_tool(() => { expect output_of("") == report_of(1, [0, 1], habits, setup) })
}

// No two options have the same value here, so none can stand in for another.
test "each option sets what it names" with scenarios {
  arguments = "--seed 8 --deals 5 --days 2 --edits 6 --strays 40 --rushes 1 --nodes 4"
    + " --window 7 --margin 3 --loss 9 --duplicates 30"
    + " --outage europe 9h 550m --outage asia-2 30m 50m"

  habits = Habits { days: 2, edits_per_shift: 6, strays: 40, rushes_per_day: 1 }
  outages: List<Outage> = [
    Outage { place: :region(:europe), from: 9h, until: 550m },
    Outage { place: :node(node(0, 1)), from: 30m, until: 50m },
  ]

  setup = Setup {
    layout: Layout { regions: 3, nodes_per_region: 4 },
    policy: Policy { window: 7, margin: 3 },
    network: Network { loss: 9, duplicates: 30, outages },
    ends_at: 49h,
  }

  with_tool(() => {
    expect output_of(arguments) == report_of(8, [0, 1, 2, 3, 0], habits, setup)
  })
}

test "a run ends an hour after its last day" {
  expect Options { days: 3, outages: [], summary: false }.setup().ends_at == 73h
}

// How many edits a run made, and how many of them went unanswered.
fn totals(arguments: Str) -> Text {
  output = output_of(arguments)
  line = output.lines().first_where(each => each.starts_with("all ")) else panic("no totals")
  line.words().list()[1..3].join(" ")
}

test "losing every message stops every edit, and repeating every message stops none"
    with scenarios {
  with_tool(() => {
    expect totals("--deals 1 --edits 1 --rushes 0 --loss 100") == "3 3"
    expect totals("--deals 1 --edits 1 --rushes 0 --duplicates 100") == "3 0"
  })
}

test "a margin that's above the window keeps each deal where it started" with scenarios {
  with_tool(() => {
    expect output_of("--summary --window 4 --margin 5").contains("Takeovers: 0 tried")
  })
}

test "a region that's unreachable all day blocks every takeover" with scenarios {
  with_tool(() => {
    output = output_of("--deals 1 --edits 4 --rushes 0 --outage americas 0h 25h")
    expect output.contains("Takeovers: 0 tried")
    expect output.contains("no majority answers in americas")
    expect output.contains("not committed: americas")
  })
}

test "an outage can name a region's last node" with scenarios {
  with_tool(() => {
    expect totals("--deals 1 --edits 1 --rushes 0 --outage asia-3 0h 25h") == "3 0"
  })
}

test "a day with no edits has an empty summary" with scenarios {
  with_tool(() => {
    expect output_of("--summary --edits 0 --rushes 0").contains("Median time to win the vote: -\n")
  })
}

test "wrong options are refused with a reason" with scenarios {
  with_tool(() => {
    for (arguments, reason) in [
      ("--nodes 0", "--nodes"),
      ("--margin 0", "--margin"),
      ("--loss 101", "--loss"),
      ("--outage mars 1h 2h", "must be asia, europe or americas"),
      ("--outage asia 2h 2h", "an outage has to end after it starts"),
      ("--outage asia-4 1h 2h", "an outage names a node that isn't there"),
    ] {
      result = run_command(arguments)
      expect result.exit_code == 2 and result.stdout == "" and result.stderr.contains(reason)
    }
  })
}
