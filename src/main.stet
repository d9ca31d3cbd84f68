// The command: simulates each deal in turn, and prints the histories and the waiting times.
import cli
import random
import ./margin { Policy }
import ./network { Network, Outage, Percent, Place }
import ./offices { Office }
import ./quorum { Count, Layout }
import ./report
import ./simulation { Setup }
import ./workday { Habits }

// The run goes on this long after the last day, for edits that are still on their way.
const overtime = 1h

// The simulated clock can't count much further.
type Days = Int where 1 <= it <= 10_000_000

// Simulates sales staff in Asia, Europe and the Americas editing deals, and their regions taking
// the deals over from each other. Prints each deal's history, and how long the staff waited.
data Options {
  seed: Int = 1,            // the same seed gives the same run
  deals: Count = 2,         // how many deals there are
  days: Days = 1,           // how many days to simulate
  edits: Size = 12,         // edits to each deal in each office's shift
  strays: Percent = 10,     // the share of those that another office makes
  rushes: Size = 2,         // times a day that two offices edit each deal at once
  nodes: Count = 3,         // nodes in each region
  window: Count = 6,        // how many edits count as recent
  margin: Count = 3,        // the lead in recent edits that a takeover needs
  loss: Percent = 0,        // the share of messages that are lost
  duplicates: Percent = 0,  // the share of messages that arrive twice

  // cut off a region or a node, as in `europe 9h 10h` or `asia-2 30m 26h`
  outages: List<(Place, Duration, Duration)>,
  summary: Bool,  // leave out the histories
}
  where outages.all(((_, from, until)) => from < until), "an outage has to end after it starts",
    outages.all(((place, _, _)) => place is not :node(id) or id.index < nodes),
    "an outage names a node that isn't there"

Options is cli.Cli {
  strays as "--strays PERCENT",
  loss as "--loss PERCENT",
  duplicates as "--duplicates PERCENT",
  outages as "--outage PLACE FROM UNTIL"
}

fn Options.setup(self) -> Setup {
  outages = @outages.map(((place, from, until)) => Outage { place, from, until })
  Setup {
    layout: Layout { regions: Office.all.size, nodes_per_region: @nodes },
    policy: Policy { window: @window, margin: @margin },
    network: Network { loss: @loss, duplicates: @duplicates, outages },
    ends_at: @days * workday.day + overtime,
  }
}

fn Options.habits(self) -> Habits {
  Habits { days: @days, edits_per_shift: @edits, strays: @strays, rushes_per_day: @rushes }
}

fn main() -> u8 {
  options = cli.read<Options>("quorums") catch e { return cli.report(e) }
  setup = options.setup()
  var summary = report.Summary()
  for deal in 0..options.deals {
    // The work is drawn first, so a seed gives the same edits under any policy or network.
    var rng = random.stream(options.seed, deal)
    work = workday.plan(options.habits(), deal % options.nodes, edit rng)
    outcome = simulation.run(setup, work, rng)
    summary.add(work, outcome)
    if not options.summary { Console.print(report.history(deal + 1, work, outcome)) }
  }

  Console.print(summary.text().trim_end())
  0
}
