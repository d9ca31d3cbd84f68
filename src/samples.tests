// Values and checks that several modules' tests share.
import random
import ./activity { Activity }
import ./edits { Edit }
import ./offices { Office }
import ./quorum { Layout, NodeId }
import ./requests { Request, Work }
import ./simulation { Outcome }
import ./terms { Terms }

pub const three_by_three = Layout { regions: 3, nodes_per_region: 3 }

pub fn node(region: Size, index: Size) -> NodeId { NodeId { region, index } }

pub fn edit_from(region: Size, id: Int, previous: Int? = none) -> Edit {
  Edit { id, region, previous, change: :price(id) }
}

pub fn ids(edits: [Edit]) -> List<Int> { edits.map(entry => entry.id) }

// The edits among the requests.
pub fn edits_of(requests: [Request]) -> List<Edit> {
  requests.filter_map(request => if request.errand is :save(entry) { entry } else { none })
}

pub fn committed_edits(outcome: Outcome) -> List<Edit> {
  outcome.timeline.filter_map(record => {
    if record.happening is :committed(_, entry) { entry } else { none }
  })
}

// One deal's work, from lines such as "1s asia quote".
pub fn replayed(lines: [Text]) -> Work {
  var recorded = Activity()
  for line in lines {
    (time, some(rest)) = line.cut(' ') else panic("a line has only a time")
    recorded.add_line("{time} tea {rest}")
  }

  activity.plan(recorded.deals["tea"])
}

// Bursts of edits and quotes from any office, some at once and some minutes apart.
pub fn random_activity(edit rng: random.Rng) -> Work {
  var lines = List<Text>(), ms = 1000
  for _ in 0..10 {
    ms += rng.below(100) * [0, 1, 20, 3000][rng.below(4)]
    (office, share_of_quotes) = (Office.all[rng.below(3)], rng.below(3) * 50)
    for _ in 0..rng.between(1, 5) {
      change = "{["price", "order", "pay", "ship"][rng.below(4)]} {lines.size + 1}"
      action: Text = if rng.below(100) < share_of_quotes { "quote" } else { change }
      lines.push("{ms}ms {office.name} {action}")
    }
  }

  replayed(lines)
}

// A slow model of the terms: each is the last of its kind in the history.
fn last_terms(history: [Edit]) -> Terms {
  changes = history.map(entry => entry.change)
  Terms {
    price: changes.filter_map(change => if change is :price(n) { n } else { none }).last(),
    quantity: changes.filter_map(change => if change is :quantity(n) { n } else { none }).last(),
    payment: changes.filter_map(change => if change is :payment(n) { n } else { none }).last(),
    shipping: changes.filter_map(change => if change is :shipping(n) { n } else { none }).last(),
  }
}

// No quote is stale or made up, and each that was answered has one line, from its own office.
pub fn expect_true_quotes(work: Work, outcome: Outcome) {
  var history = List<Edit>(), commit_times = List<Duration>(), quoted = List<Int>()
  for record in outcome.timeline {
    if record.happening is :committed(_, entry) {
      history.push(entry)
      commit_times.push(record.at)
    }

    :quoted(quotation) = record.happening else continue
    (id, included) = (quotation.quote.id, history[..quotation.position])
    request = work.requests[id]
    expect request.errand == :ask(quotation.quote) and record.node.region == quotation.quote.region
    expect outcome.waits[id] == :answered(record.at - request.made_at)
    expect quotation.terms == last_terms(included)
    expect quotation.position >= commit_times.count(at => at < request.made_at)
    own_edits = edits_of(work.requests[..id]).filter(entry => entry.region == record.node.region)
    expect own_edits.all(entry => included.has(entry))
    quoted.push(id)
  }

  expect quoted.sorted() == work.requests.filter_map(request => {
    if request.errand is :ask(quote) and outcome.waits[quote.id] is :answered(_) {
      quote.id
    } else {
      none
    }
  })
}
