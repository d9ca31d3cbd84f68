// Puts what happened into words: a history for each deal, and a summary of the waiting times.
import unicode
import ./chronicle { Happening, Record }
import ./edits { Change, Edit }
import ./offices { Office, node_name }
import ./requests { Work }
import ./simulation { Outcome }
import ./staff { Wait }
import ./terms { Terms }

pub fn history(name: Str, work: Work, outcome: Outcome) -> Text {
  var rows: List<List<Text>> = [["day", "time (UTC)", "node", "position", "wait", "event"]]
  var is_committed = List.filled(work.requests.size, false)
  for (record, times) in fold_repeats(outcome.timeline) {
    var position = "", wait = "", event = describe(record.happening)
    if record.happening is :committed(index, entry) {
      is_committed[entry.id] = true
      position = "{index + 1}"
      wait = describe_wait(outcome.waits[entry.id])
    } else if record.happening is :quoted(quotation) {
      wait = describe_wait(outcome.waits[quotation.quote.id])
    }

    if times > 1 { event += " ({times} times)" }
    rows.push(clock(record.at) + [node_name(record.node), position, wait, event])
  }

  for id, request in work.requests {
    event = match request.errand {
      :save(entry) if not is_committed[id] => "not committed: {describe_edit(entry)}"
      :ask(quote) if outcome.waits[id] is not :answered(_) =>
        "not answered: {Office.of_region(quote.region).name} asks for a quote"
      else => continue
    }

    rows.push(clock(request.made_at) + ["", "", describe_wait(outcome.waits[id]), event])
  }

  "Deal {name}, first led by {node_name(work.founder)}\n"
    + unicode.format_table(rows, [:right, :left, :left, :right, :right])
}

pub fn final_terms(outcome: Outcome) -> Text {
  var terms = Terms {}
  for record in outcome.timeline {
    if record.happening is :committed(_, entry) { terms.apply(entry.change) }
  }

  "Final terms: {describe_terms(terms)}\n"
}

// During an outage a region is blocked at every retry. Those share a line, until something happens.
fn fold_repeats(timeline: [Record]) -> List<(Record, Int)> {
  var lines = List<(Record, Int)>(), line_of = Map<(Size, List<Size>), Size>()
  for record in timeline {
    if record.happening is :blocked(silent) {
      line = line_of.get_or_insert((record.node.region, silent), lines.size)
      if line < lines.size {
        lines[line].1 += 1
        continue
      }
    } else {
      line_of.clear()
    }

    lines.push((record, 1))
  }

  lines
}

fn describe(happening: Happening) -> Text {
  match happening {
    :committed(_, entry) => describe_edit(entry)
    :quoted(quotation) => {
      office = Office.of_region(quotation.quote.region)
      "{office.name} quotes as of position {quotation.position}: {describe_terms(quotation.terms)}"
    }
    :tried(:lead(standing)) =>
      "* tries a takeover, leading recent edits {standing.own} to {standing.rival}"
    :tried(:silent_leader(leader)) => "* tries to replace {node_name(leader)}, which doesn't answer"
    :won(recovered, took) => {
      "* takes over after {span(took)}, with {recovered.with_noun("edit", "edits")} recovered"
    }
    :lost(to) => "* gives way to {node_name(to)}"
    :blocked(silent) => {
      names = silent.map(region => Office.of_region(region).name).join(" or ")
      "* is blocked from taking over: no majority answers in {names}"
    }
  }
}

fn describe_edit(entry: Edit) -> Text {
  "{Office.of_region(entry.region).name} {describe_change(entry.change)}"
}

fn describe_change(change: Change) -> Text {
  match change {
    :price(dollars) => "prices it at ${dollars.with_commas()} a tonne"
    :quantity(tonnes) => "sets the order to {amount(tonnes, "tonne")}"
    :payment(days) => "allows {amount(days, "day")} to pay"
    :shipping(week) => "books shipping for week {week}"
  }
}

fn describe_terms(terms: Terms) -> Text {
  var parts = List<Text>()
  if terms.price is some(dollars) { parts.push("${dollars.with_commas()} a tonne") }
  if terms.quantity is some(tonnes) { parts.push(amount(tonnes, "tonne")) }
  if terms.payment is some(days) { parts.push("{amount(days, "day")} to pay") }
  if terms.shipping is some(week) { parts.push("shipping week {week}") }
  if parts.is_empty() { "no terms" } else { parts.join(", ") }
}

// `with_noun` would add commas, which only a price has.
fn amount(number: Int, unit: Str) -> Text {
  if number == 1 { "1 {unit}" } else { "{number} {unit}s" }
}

fn describe_wait(wait: Wait) -> Text {
  match wait {
    :answered(took) => span(took)
    :gave_up => "gave up"
    :unanswered => "unanswered"
  }
}

// The day, from 1, and the time of day.
fn clock(at: Duration) -> List<Text> {
  time = at - at.round_down(24h)
  ["{at / 24h + 1}", "{hours_minutes_seconds(time)}.{(time.ms() % 1000).zero_pad(3)}"]
}

fn hours_minutes_seconds(time: Duration) -> Text {
  [time / 1h, time / 1m % 60, time / 1s % 60].map(part => part.zero_pad(2)).join(":")
}

fn span(time: Duration) -> Text {
  if time < 1s { return "{(time.float_seconds() * 1000.0).to_fixed(1)} ms" }
  if time < 1m { "{time.float_seconds().to_fixed(1)} s" } else { hours_minutes_seconds(time) }
}

// One wait. It's local if it's for an edit that a leader in its author's region committed.
data Sample { office: Office, is_local: Bool?, wait: Duration? }

pub type Summary {
  shows_quotes: Bool,
  shows_giving_up: Bool,
  samples: List<Sample> = [],
  quote_samples: List<Sample> = [],
  takeover_times: List<Duration> = [],
  tried: Int = 0,
  lost: Int = 0,
  blocked: Int = 0,
  gave_up: Int = 0,
}

pub fn Summary.new(shows_quotes: Bool = false, shows_giving_up: Bool = false) -> Summary {
  Summary { shows_quotes, shows_giving_up }
}

pub fn Summary.add(edit self, work: Work, outcome: Outcome) {
  var is_local: List<Bool?> = List.filled(work.requests.size, none)
  for record in outcome.timeline {
    match record.happening {
      :committed(_, entry) => is_local[entry.id] = record.node.region == entry.region
      :quoted(_) => {}
      :tried(_) => @tried += 1
      :won(_, took) => @takeover_times.push(took)
      :lost(_) => @lost += 1
      :blocked(_) => @blocked += 1
    }
  }

  @gave_up += outcome.waits.count(wait => wait is :gave_up)
  for id, request in work.requests {
    office = Office.of_region(request.errand.region())
    sample = Sample { office, is_local: is_local[id], wait: outcome.waits[id].time() }
    match request.errand {
      :save(_) => @samples.push(sample)
      :ask(_) => @quote_samples.push(sample)
    }
  }
}

pub fn Summary.text(self) -> Text {
  var rows: List<List<Text>> = [["", "edits", "unanswered", "median", "95%", "longest"]]
  for office in Office.all {
    rows.push(wait_row("from {office.name}", @samples.filter(sample => sample.office == office)))
  }

  rows.push(wait_row("leader at home", @samples.filter(sample => sample.is_local == true)))
  rows.push(wait_row("leader abroad", @samples.filter(sample => sample.is_local == false)))
  rows.push(wait_row("all", @samples))
  if @shows_quotes { rows.push(wait_row("quotes", @quote_samples)) }

  won = @takeover_times.size
  "Waiting times\n"
    + unicode.format_table(rows, [:left, :right, :right, :right, :right, :right])
    + "\nTakeovers: {@tried} tried, {won} won, {@lost} lost, {@tried - won - @lost} undecided\n"
    + "Median time to win the vote: {percentile(@takeover_times.sorted(), 50)}\n"
    + "Times blocked before a vote: {@blocked}\n"
    + if @shows_giving_up { "Times staff gave up: {@gave_up}\n" } else { "" }
}

fn wait_row(title: Str, samples: [Sample]) -> List<Text> {
  waits = samples.filter_map(sample => sample.wait).sorted()
  counts: List<Text> = [title, "{samples.size}", "{samples.size - waits.size}"]
  counts + [50, 95, 100].map(percent => percentile(waits, percent))
}

// The least of the sorted times that at least `percent` of them don't exceed.
fn percentile(times: [Duration], percent: Int) -> Text {
  if times.is_empty() { "-" } else { span(times[(times.size * percent).ceil_div(100) - 1]) }
}
