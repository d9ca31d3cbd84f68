// Reads what the sales staff really did from the lines of a file, so that it can be replayed.
import cli
import ./edits { Change }
import ./offices { Office }
import ./quorum { NodeId }
import ./requests { Intent, Visit, Work, are_linked, number_requests }
import ./workday { Days, day }

const separators = ascii_set(" \t")

pub table Problem | message: LogLine {
  not_utf8        | "it isn't UTF-8"
  bare_return     | "it has a carriage return with no line feed after it"
  too_short       | "expected a time, a deal, an office and an action"
  bad_time        | "the time has to be a length of time, such as 9h or 8h30m"
  too_late        | "the time is after the last day that --days allows"
  bad_office      | "the office has to be asia, europe or americas"
  bad_action      | "the action has to be price N, order N, pay N, ship N or quote"
  bad_price       | "a price has to be from 1 to 1000000000"
  bad_order       | "an order has to be from 1 to 1000000000"
  bad_payment     | "the days to pay have to be from 0 to 365"
  bad_week        | "a shipping week has to be from 1 to 53"
}

pub type Line = Visit<Intent>

pub type Activity {
  pub readonly deals: Map<Text, List<Line>> = Map(),  // Deals and lines are in the file's order.
  pub readonly days: Days = 1,                        // The day of the latest line.
}

pub fn Activity.new() -> Activity { Activity {} }

// Takes a line without its ending.
pub fn Activity.add_line(edit self, bytes: [u8]) {
  // Some programs end lines this way, so even a comment could have activity after one.
  if bytes.has('\r') { fail Problem.bare_return }

  content = bytes.trim_chars(separators)
  if content.is_empty() or content.starts_with("#") { return }

  text = content.utf8() else fail Problem.not_utf8
  fields = text.split_in(separators).filter(field => not field.is_empty())
  [time, deal, office_name, _, ..] = fields else fail Problem.too_short
  at = parse_time(time)
  days = Days.of(at / day + 1) else fail Problem.too_late
  office = Office.from_name(office_name) else fail Problem.bad_office
  purpose = parse_action(fields[3..])

  @deals.get_or_insert(deal, []).push(Line { at, office, purpose })
  @days = max(@days, days)
}

data TimeOperand { time: Duration }

TimeOperand is cli.Cli { time as "TIME" }

// This accepts just what `--outage` does. `time.parse_duration` would also take `-1h` and `1ns`.
fn parse_time(text: Str) -> Duration {
  operand = cli.parse<TimeOperand>("quorums", ["--", text]) catch _ { fail Problem.bad_time }
  operand.time
}

fn parse_action(words: [Str]) -> Intent {
  if words is ["quote"] { :quote } else { :change(parse_change(words)) }
}

fn parse_change(words: [Str]) -> Change {
  match words {
    ["price", number] => :price(parse_number(number, 1, 1_000_000_000) else fail Problem.bad_price)
    ["order", number] =>
      :quantity(parse_number(number, 1, 1_000_000_000) else fail Problem.bad_order)
    ["pay", number] => :payment(parse_number(number, 0, 365) else fail Problem.bad_payment)
    ["ship", number] => :shipping(parse_number(number, 1, 53) else fail Problem.bad_week)
    else => fail Problem.bad_action
  }
}

fn parse_number(text: Str, least: Int, most: Int) -> Int? {
  number = try text.parse_digits(10)
  if least <= number <= most { Int(number) } else { none }
}

// A deal starts at the first node of the office on its earliest line.
pub fn plan(lines: [Line]) -> Work {
  require not lines.is_empty()
  claim are_linked(result.requests)

  requests = number_requests(lines, intent => intent)
  Work { founder: NodeId { region: requests[0].errand.region(), index: 0 }, requests }
}
