// Makes up what the sales staff do to a deal as the working day moves around the world.
import random
import ./edits { Change, Edit }
import ./network { Percent }
import ./offices { Office }
import ./quorum { Count, NodeId }
import ./requests { Request, Work }

pub const day = 24h

// The simulated clock can't count much further.
pub type Days = Int where 1 <= it <= 10_000_000

// In a rush, the customer calls both of the offices that aren't on duty. Each saves this many edits
// at almost the same time, so their regions may compete for the deal.
const edits_per_rush = 5

pub data Habits {
  days: Count,
  edits_per_shift: Size,
  strays: Percent,  // The share of a shift's edits that some other office makes.
  rushes_per_day: Size,
}

data Visit { at: Duration, office: Office }

// The edit names the last of the earlier ones that its office made, if there's one.
spec fn is_linked(earlier: [Request], entry: Edit) -> Bool {
  (entry.previous is not some(id) or earlier.get(id)?.errand.region() == entry.region)
    and every id, request in earlier {
      if request.errand.region() == entry.region { entry.previous is some(last) and id <= last }
    }
}

// A deal starts at the given node of the office that opens first.
pub fn plan(habits: Habits, founder_index: Size, edit rng: random.Rng) -> Work {
  claim every id, request in result.requests {
    request.errand is :save(entry) and entry.id == id and is_linked(result.requests[..id], entry)
  }

  var visits = List<Visit>()
  for number in 0..habits.days {
    midnight = number * day
    for office in Office.all { visits.append(shift(habits, office, midnight, edit rng)) }
    for _ in 0..habits.rushes_per_day { visits.append(rush(midnight, edit rng)) }
  }

  visits.sort_by(visit => visit.at)
  var requests = List<Request>()
  for id, visit in visits {
    region = visit.office.region()
    previous = requests.find_last_where(request => request.errand.region() == region)
    entry = Edit { id, region, previous, change: any_change(edit rng) }
    requests.push(Request { errand: :save(entry), made_at: visit.at })
  }

  Work { founder: NodeId { region: Office.asia.region(), index: founder_index }, requests }
}

fn shift(habits: Habits, on_duty: Office, midnight: Duration, edit rng: random.Rng) -> List<Visit> {
  others = Office.all.filter(office => office != on_duty)
  List.filled_by(habits.edits_per_shift, _ => {
    office = if rng.below(100) < habits.strays { others[rng.below(others.size)] } else { on_duty }
    Visit { at: midnight + time_between(on_duty.opens, on_duty.closes, edit rng), office }
  })
}

fn rush(midnight: Duration, edit rng: random.Rng) -> List<Visit> {
  on_duty = Office.all[rng.below(Office.all.size)]
  called_at = midnight + time_between(on_duty.opens, on_duty.closes - 1s, edit rng)
  var visits = List<Visit>()
  for office in Office.all.filter(other => other != on_duty) {
    at = called_at + time_between(0ms, 30ms, edit rng)
    visits.grow_by(edits_per_rush, Visit { at, office })
  }

  visits
}

fn time_between(from: Duration, until: Duration, edit rng: random.Rng) -> Duration {
  from + rng.below((until - from).ms()) * 1ms
}

fn any_change(edit rng: random.Rng) -> Change {
  match rng.below(4) {
    0 => :price(5 * rng.between(160, 200))
    1 => :quantity(20 * rng.between(5, 30))
    2 => :payment(15 * rng.between(2, 6))
    else => :shipping(rng.between(10, 30))
  }
}
