// These tests run the real main on a simulated machine.
import server/scenarios { run_command, write_file }
import ./samples { node, three_by_three }

fn with_tool(scene: fn()) { scenarios.run(main, autostart: false, scene) }

fn output_of(arguments: Str) -> Text {
  result = run_command(arguments)
  expect result.exit_code == 0 and result.stderr == ""
  result.stdout
}

fn replay_of(lines: [Str], options: Str = "") -> Text {
  write_file("day.txt", lines.join("\n") + "\n")
  output_of("--activity day.txt {options}")
}

// This and the next are for whole_reports/. One message more or less would change the network's
// draws, and so the waits in those reports.
pub fn expect_output(arguments: Str, expected: Str) {
  with_tool(() => { expect output_of(arguments) == expected })
}

pub fn expect_replay(lines: [Str], options: Str, expected: Str) {
  with_tool(() => { expect replay_of(lines, options) == expected })
}

// The words of the summary's row for all edits.
fn overall_waits(output: Str) -> List<Text> {
  line = output.lines().first_where(each => each.starts_with("all ")) else panic("no totals")
  line.words().map(word => "{word}")
}

// How many edits a run made, and how many of them went unanswered.
fn totals(arguments: Str) -> Text { overall_waits(output_of(arguments))[1..3].join(" ") }

// Options.

// What the command should print, put together without its options.
fn report_of(seed: Int, founders: [Size], habits: Habits, setup: Setup) -> Text {
  var text = "", summary = report.Summary()
  for deal, founder in founders {
    var rng = random.stream(seed, deal)
    work = workday.plan(habits, founder, edit rng)
    outcome = simulation.run(setup, work, rng)
    summary.add(work, outcome)
    text += report.history("{deal + 1}", work, outcome) + "\n"
  }

  text + summary.text()
}

test "the defaults are two deals and one day, on nine nodes and a sound network" with scenarios {
  habits = Habits { days: 1, edits_per_shift: 12, strays: 10, rushes_per_day: 2 }
  policy = Policy { window: 6, margin: 3 }
  setup = Setup { layout: three_by_three, policy, network: Network {}, ends_at: 25h }
  with_tool(() => { expect output_of("") == report_of(1, [0, 1], habits, setup) })
}

// No two options have the same value here, so none can stand in for another.
test "each option sets what it names" with scenarios {
  arguments = "--seed 8 --deals 5 --days 2 --edits 6 --strays 40 --rushes 1 --nodes 4"
    + " --window 7 --margin 3 --loss 9 --duplicates 30"
    + " --outage europe 9h 550m --outage asia-2 30m 50m"

  habits = Habits { days: 2, edits_per_shift: 6, strays: 40, rushes_per_day: 1 }
  outages: List<Outage> = [
    Outage { place: :region(:europe), from: 9h, until: 550m },
    Outage { place: :node(node(0, 1)), from: 30m, until: 50m },
  ]

  setup = Setup {
    layout: Layout { regions: 3, nodes_per_region: 4 },
    policy: Policy { window: 7, margin: 3 },
    network: Network { loss: 9, duplicates: 30, outages },
    ends_at: 49h,
  }

  with_tool(() => {
    expect output_of(arguments) == report_of(8, [0, 1, 2, 3, 0], habits, setup)
  })
}

test "a run ends an hour after its last day" {
  options = Options { days: 3, outages: [], patience: none, summary: false, activity: none }
  expect options.setup().ends_at == 73h
}

test "a replay lasts through any deal's latest line, or for --days if that's more" with scenarios {
  with_tool(() => {
    for (time, days, unanswered) in [("23h", 1, "1"), ("23h", 2, "0"), ("24h", 1, "0")] {
      options = "--summary --nodes 1 --outage asia-1 0h 30h --days {days}"
      output = replay_of(["1h tea asia pay 30", "{time} rice europe pay 5"], options)
      expect output.starts_with("Waiting times") and overall_waits(output)[2] == unanswered
    }
  })
}

test "losing every message stops every edit, and repeating every message stops none"
    with scenarios {
  with_tool(() => {
    expect totals("--deals 1 --edits 1 --rushes 0 --loss 100") == "3 3"
    expect totals("--deals 1 --edits 1 --rushes 0 --duplicates 100") == "3 0"
  })
}

test "a margin that's above the window keeps each deal where it started" with scenarios {
  with_tool(() => {
    expect output_of("--summary --window 4 --margin 5").contains("Takeovers: 0 tried")
  })
}

test "an outage can name a region's last node" with scenarios {
  with_tool(() => {
    expect totals("--deals 1 --edits 1 --rushes 0 --outage asia-3 0h 25h") == "3 0"
  })
}

test "a day with no edits has an empty summary" with scenarios {
  with_tool(() => {
    expect output_of("--summary --edits 0 --rushes 0").contains("Median time to win the vote: -\n")
  })
}

// Refusals.

fn expect_refusal(arguments: Str, reason: Str) {
  result = run_command(arguments)
  expect result.exit_code == 2 and result.stdout == ""
  expect result.stderr.lines() is [message] and message.contains(reason)
}

test "wrong options are refused with a reason" with scenarios {
  with_tool(() => {
    for (arguments, reason) in [
      ("--nodes 0", "--nodes"),
      ("--margin 0", "--margin"),
      ("--loss 101", "--loss"),
      ("--outage mars 1h 2h", "must be asia, europe or americas"),
      ("--outage asia 2h 2h", "an outage has to end after it starts"),
      ("--outage asia-4 1h 2h", "an outage names a node that isn't there"),
    ] {
      result = run_command(arguments)
      expect result.exit_code == 2 and result.stdout == "" and result.stderr.contains(reason)
    }
  })
}

test "a patience that's zero or isn't a time is refused by name" with scenarios {
  with_tool(() => {
    for time in ["0s", "0h0m", "0", "30", "-5s", "soon", ""] {
      expect_refusal("--patience={time}", "--patience")
    }

    expect_refusal("--patience 0s", "--patience")
  })
}

test "options for made-up activity are refused beside a file, even at their defaults"
    with scenarios {
  with_tool(() => {
    write_file("day.txt", "1h cocoa asia price 900\n")
    for (name, value) in [("--deals", 2), ("--edits", 12), ("--strays", 10), ("--rushes", 2)] {
      expect_refusal("--activity day.txt {name} {value}", name)
      expect_refusal("{name}={value} --activity=day.txt", name)
    }
  })
}

test "a second --activity is refused in either spelling, and other options repeat" with scenarios {
  (first, second) = (each(" ", "="), each(" b.txt", "=b.txt", "=a.txt"))
  with_tool(() => {
    write_file("a.txt", "1h cocoa asia price 900\n")
    write_file("b.txt", "1h tea europe price 800\n")
    expect_refusal("--activity{first}a.txt --summary --activity{second}", "--activity")
    expect output_of("--nodes 5 --activity a.txt --nodes 1")
      == output_of("--activity a.txt --nodes 1")
  })
}

test "an unreadable file is refused by name" with scenarios {
  with_tool(() => expect_refusal("--activity missing.txt", "missing.txt"))
}

test "the first bad line is refused by its number, counting every line" with scenarios {
  lines = [
    "# Monday",
    "1h cocoa asia price 900",
    "",
    "2h cocoa asia ship 54",
    "0h cocoa africa quote",
  ]
  ending = each("\n", "\r\n")
  with_tool(() => {
    write_file("day.txt", lines.join(ending) + ending)
    expect_refusal("--activity day.txt", "line 4")
  })
}

test "a carriage return with no line feed after it makes its line bad, even in a comment"
    with scenarios {
  with_tool(() => {
    for (contents, line) in [
      ("# Monday\r1h cocoa asia price 900\r2h cocoa asia quote\r", 1),
      ("# Monday\r\n1h cocoa asia price 900\r\n# later\r2h cocoa asia price 950\r\n", 3),
      ("\n1h co\rcoa asia price 900\n", 2),
      ("\n# twice\r\r\n", 2),
      ("\n# at the end\r", 2),
    ] {
      write_file("day.txt", contents)
      expect_refusal("--activity day.txt", "line {line}:")
    }
  })
}

table Content | text: Str {
  change      | "1h tea asia pay 5"
  quote       | "2h rice europe quote"
  comment     | "# a note"
  blank       | ""
}

table Ending | text: Str {
  unix       | "\n"
  windows    | "\r\n"
  old_mac    | "\r"
}

data GivenFile { lines: List<(Content, Ending)>, is_joined: Bool } where lines.size <= 4

type GivenFiles = List<GivenFile> where 1 <= it.size <= 2

test "a replay covers all the activity that it was given, or is refused" (files: GivenFiles)
    with scenarios {
  with_tool(() => {
    var arguments = "--summary"
    for number, file in files {
      write_file(
        "{number}.txt",
        file.lines.map(((content, end)) => content.text + end.text).join(""),
      )
      arguments += " --activity{if file.is_joined { "=" } else { " " }}{number}.txt"
    }

    lines = files.flat_map(file => file.lines)
    result = run_command(arguments)
    if result.exit_code == 0 {
      expect overall_waits(result.stdout)[1].to_int() == lines.count(line => line.0 is :change)
      quotes = result.stdout.lines().first_where(line => line.starts_with("quotes "))
      expect quotes?.words().get(1)?.to_int() == lines.count(line => line.0 is :quote)
    } else {
      expect result.exit_code == 2 and result.stdout == ""
      expect files.size > 1 or lines.any(line => line.1 is :old_mac)
    }
  })
}

// Histories.

test "a plain run shows each deal moving between regions, and repeats for a seed" with scenarios {
  with_tool(() => {
    output = output_of("")
    expect output.starts_with("Deal 1, first led by asia-1\n")
    expect output.contains("Deal 2, first led by asia-2\n")
    expect output.contains("* takes over") and output.contains("* gives way")
    expect output_of("--seed 1") == output and output_of("--seed 2") != output
    expect output.ends_with("\n\n" + output_of("--summary"))
  })
}

test "replayed deals print in order of first mention, each with its final terms" with scenarios {
  with_tool(() => {
    output = replay_of(["50h tea asia pay 30", "1h rice asia ship 9", "9h tea europe pay 60"])
    expect output.lines().filter(line => line.starts_with("Deal") or line.starts_with("Final")) == [
      "Deal tea, first led by europe-1",
      "Final terms: 30 days to pay",
      "Deal rice, first led by asia-1",
      "Final terms: shipping week 9",
    ]
  })
}

test "a region that's unreachable all day blocks every takeover" with scenarios {
  with_tool(() => {
    output = output_of("--deals 1 --edits 4 --rushes 0 --outage americas 0h 25h")
    expect output.contains("Takeovers: 0 tried")
    expect output.contains("no majority answers in americas")
    expect output.contains("not committed: americas")
  })
}

test "when the leader fails, another node in Asia leads, and nobody waits long" with scenarios {
  arguments = each(
    "--deals 1 --outage asia-1 8h 25h",
    "--deals 1 --edits 1 --strays 0 --rushes 0 --outage asia-1 8h 26h",
  )

  with_tool(() => {
    output = output_of(arguments)
    expect overall_waits(output) is [_, _, "0", .., longest, unit]
      and (unit == "ms" or (unit == "s" and longest.to_float() is some(seconds) and seconds < 10.0))

    expect output.lines().filter(line => line.contains("*")) is [attempt, win, ..]
      and attempt.ends_with("* tries to replace asia-1, which doesn't answer")
      and win.contains("* takes over after")
      and win.words().get(2) is some("asia-2" | "asia-3")
  })
}

// What a deal's history says of the edit at each position, from 1.
fn edits_by_position(output: Str) -> Map<Int, Text> {
  var edits = Map<Int, Text>()
  for line in output.lines() {
    if line.starts_with("  1 ") and line.words().get(3)?.to_int() is some(position) {
      edits[position] = line.split_text("  ").last() else panic("an empty line")
    }
  }

  edits
}

test "an office's latest price is still its last after an outage" with scenarios {
  with_tool(() => {
    edits = edits_by_position(output_of("--deals 1 --margin 7 --outage europe 8h 15h"))
    expect List.filled_by(8, index => edits[15 + index]) == [
      "europe prices it at $815 a tonne",
      "europe books shipping for week 25",
      "europe allows 60 days to pay",
      "europe sets the order to 500 tonnes",
      "europe prices it at $970 a tonne",
      "europe prices it at $855 a tonne",
      "europe allows 45 days to pay",
      "europe prices it at $920 a tonne",
    ]
  })
}

test "a leader that's back from an outage doesn't quote the price that it remembers"
    with scenarios {
  (editor, asker) = (each("asia", "europe"), each("asia", "americas"))
  (change, quote) = ("3h cocoa {editor} price 950", "4h cocoa {asker} quote")
  with_tool(() => {
    output = replay_of(["1h cocoa asia price 900", change, quote], "--outage asia-1 2h 4h")
    expect output.contains(" ms  {asker} quotes as of position 2: $950 a tonne\n")
  })
}

// Giving up.

test "a run in which nobody gives up gains only its last line" with scenarios {
  arguments = "--loss 10 --duplicates 10 --outage europe 9h 10h"
  with_tool(() => {
    expect output_of("{arguments} --patience 2h")
      == output_of(arguments) + "Times staff gave up: 0\n"
  })
}

test "the times that staff gave up are counted over every deal" with scenarios {
  with_tool(() => {
    output = output_of("--deals 2 --edits 1 --rushes 0 --loss 100 --patience 1m")
    expect output.count("gave up  not committed") == 6
    expect output.ends_with("Times staff gave up: 6\n")
  })
}

test "an edit that's committed after staff gave up keeps its line, and is in the final terms"
    with scenarios {
  with_tool(() => {
    lines = ["1h cocoa asia price 900", "9h cocoa europe price 800"]
    expect replay_of(lines, "--nodes 1 --patience 50ms").lines()[3..5] == [
      "  1  09:00:00.081  asia-1         2  gave up  europe prices it at $800 a tonne",
      "Final terms: $800 a tonne",
    ]
  })
}

test "an edit that staff gave up on long ago has a failed leader replaced" with scenarios {
  (office, outage, due) =
    each(("europe", "europe 2h 4h", "04:02"), ("asia", "americas 3h 3h1m", "03:03"))
  (late_edit, event) = ("3h c {office} price 950", "{office} prices it at $950 a tonne")
  options = "--patience 30s --outage asia-1 2h 26h --outage {outage}"
  with_tool(() => {
    output = replay_of(["1h c asia price 900", late_edit], options)
    expect output.contains("* tries to replace asia-1") and output.contains("Final terms: $950")
    expect output.lines().first_where(line => line.ends_with(event)) is some(commit)
      and commit.words().list() is ["1", time, _, "2", "gave", "up", ..]
      and time < due
  })
}
