// The command: simulates each deal in turn, and prints the histories and the waiting times.
import cli
import io
import random
import ./activity { Activity, Problem }
import ./margin { Policy }
import ./network { Network, Outage, Percent, Place }
import ./offices { Office }
import ./quorum { Count, Layout }
import ./report
import ./requests { Work }
import ./simulation { Setup }
import ./workday { Days, Habits }

// The run goes on this long after the last day, for edits that are still on their way.
const overtime = 1h

// These describe made-up activity, so they can't be used beside `--activity`.
const habit_options = ["--deals", "--edits", "--strays", "--rushes"]

type Patience = Duration where it > 0s, "must be more than zero"

// Simulates sales staff in Asia, Europe and the Americas editing deals, and their regions taking
// the deals over from each other. Prints each deal's history, and how long the staff waited.
data Options {
  seed: Int = 1,            // the same seed gives the same run
  deals: Count = 2,         // how many deals there are
  days: Days = 1,           // how many days to simulate
  edits: Size = 12,         // edits to each deal in each office's shift
  strays: Percent = 10,     // the share of those that another office makes
  rushes: Size = 2,         // times a day that two offices edit each deal at once
  nodes: Count = 3,         // nodes in each region
  window: Count = 6,        // how many edits count as recent
  margin: Count = 3,        // the lead in recent edits that a takeover needs
  loss: Percent = 0,        // the share of messages that are lost
  duplicates: Percent = 0,  // the share of messages that arrive twice

  // cut off a region or a node, as in `europe 9h 10h` or `asia-2 30m 26h`
  outages: List<(Place, Duration, Duration)>,
  patience: Patience?,  // how long staff wait before they give up, as in `30s`
  summary: Bool,        // leave out the histories

  // replay a file of lines such as `8h30m cocoa europe price 1250` or `9h cocoa asia quote`
  activity: cli.File?,
}
  where outages.all(((_, from, until)) => from < until), "an outage has to end after it starts",
    outages.all(((place, _, _)) => place is not :node(id) or id.index < nodes),
    "an outage names a node that isn't there"

Options is cli.Cli {
  strays as "--strays PERCENT",
  loss as "--loss PERCENT",
  duplicates as "--duplicates PERCENT",
  outages as "--outage PLACE FROM UNTIL",
  patience as "--patience TIME",
  activity as "--activity FILE"
}

fn Options.setup(self) -> Setup {
  outages = @outages.map(((place, from, until)) => Outage { place, from, until })
  Setup {
    layout: Layout { regions: Office.all.size, nodes_per_region: @nodes },
    policy: Policy { window: @window, margin: @margin },
    network: Network { loss: @loss, duplicates: @duplicates, outages },
    ends_at: @days * workday.day + overtime,
    patience: @patience,
  }
}

fn Options.habits(self) -> Habits {
  Habits { days: @days, edits_per_shift: @edits, strays: @strays, rushes_per_day: @rushes }
}

fn main() -> u8 {
  options = cli.read<Options>("quorums") catch e { return cli.report(e) }
  if options.activity is some(file) { return replay_file(file.path(), options) }
  play_made_up_deals(options)
  0
}

fn replay_file(path: Path, options: Options) -> u8 {
  if habit_options.first_where(name => times_given(name) > 0) is some(name) {
    return cli.report(cli.invalid("quorums", "{name} can't be used with --activity"))
  }

  if times_given("--activity") > 1 {
    return cli.report(cli.invalid("quorums", "--activity can only be given once"))
  }

  var recorded = Activity(), line_number = 0
  io.reader(path).each_line(line => {
    line_number += 1
    recorded.add_line(line)
  }) catch e {
    return match e {
      Problem(problem) => io.report(2, "quorums: line {line_number}: {problem.message}")
      io.Error(reason) => io.report(2, "quorums: {reason}")
    }
  }

  replay(recorded, Options { ..options, days: max(options.days, recorded.days) })
  0
}

// Options can't tell a default from the same value when it's typed, and keep only a repeat's last.
fn times_given(option: Str) -> Int { Env.args().count(argument => argument.cut('=').0 == option) }

data Deal { name: Text, work: Work }

fn play_made_up_deals(options: Options) {
  play(options, options.deals, (index, edit rng) => {
    work = workday.plan(options.habits(), index % options.nodes, edit rng)
    Deal { name: "{index + 1}", work }
  })
}

fn replay(recorded: Activity, options: Options) {
  names = recorded.deals.keys()
  play(options, names.size, (index, edit _rng) => {
    Deal { name: names[index], work: activity.plan(recorded.deals[names[index]]) }
  })
}

// Runs one deal at a time, and prints the report. Only a replay's has quotes and final terms.
fn play(options: Options, deal_count: Size, plan_deal: fn(Size, edit random.Rng) -> Deal) {
  (setup, is_replay) = (options.setup(), options.activity is not none)
  var summary = report.Summary(shows_quotes: is_replay, shows_giving_up: setup.patience is not none)
  for index in 0..deal_count {
    // The work is drawn first, so a seed gives the same edits under any policy or network.
    var rng = random.stream(options.seed, index)
    deal = plan_deal(index, edit rng)
    outcome = simulation.run(setup, deal.work, rng)
    summary.add(deal.work, outcome)
    if options.summary { continue }

    var history = report.history(deal.name, deal.work, outcome)
    if is_replay { history += report.final_terms(outcome) }
    Console.print(history)
  }

  Console.print(summary.text().trim_end())
}
