// Makes up what the sales staff do to a deal as the working day moves around the world.
import random
import ./edits { Change }
import ./network { Percent }
import ./offices { Office }
import ./quorum { Count, NodeId }
import ./requests { Visit, Work, are_linked, number_requests }

pub const day = 24h

// The simulated clock can't count much further.
pub type Days = Int where 1 <= it <= 10_000_000

// In a rush, the customer calls both of the offices that aren't on duty. Each saves this many edits
// at almost the same time, so their regions may compete for the deal.
const edits_per_rush = 5

pub data Habits {
  days: Count,
  edits_per_shift: Size,
  strays: Percent,  // The share of a shift's edits that some other office makes.
  rushes_per_day: Size,
}

// Its change is drawn later, once the visits are in order of time.
type BlankVisit = Visit<()>

// A deal starts at the given node of the office that opens first.
pub fn plan(habits: Habits, founder_index: Size, edit rng: random.Rng) -> Work {
  claim are_linked(result.requests)
  claim every request in result.requests { request.errand is :save(_) }

  var visits = List<BlankVisit>()
  for number in 0..habits.days {
    midnight = number * day
    for office in Office.all { visits.append(shift(habits, office, midnight, edit rng)) }
    for _ in 0..habits.rushes_per_day { visits.append(rush(midnight, edit rng)) }
  }

  requests = number_requests(visits, _ => :change(any_change(edit rng)))
  Work { founder: NodeId { region: Office.asia.region(), index: founder_index }, requests }
}

fn shift(
  habits: Habits,
  on_duty: Office,
  midnight: Duration,
  edit rng: random.Rng,
) -> List<BlankVisit> {
  others = Office.all.filter(office => office != on_duty)
  List.filled_by(habits.edits_per_shift, _ => {
    office = if rng.below(100) < habits.strays { others[rng.below(others.size)] } else { on_duty }
    at = midnight + time_between(on_duty.opens, on_duty.closes, edit rng)
    Visit { at, office, purpose: () }
  })
}

fn rush(midnight: Duration, edit rng: random.Rng) -> List<BlankVisit> {
  on_duty = Office.all[rng.below(Office.all.size)]
  called_at = midnight + time_between(on_duty.opens, on_duty.closes - 1s, edit rng)
  var visits = List<BlankVisit>()
  for office in Office.all.filter(other => other != on_duty) {
    at = called_at + time_between(0ms, 30ms, edit rng)
    visits.grow_by(edits_per_rush, Visit { at, office, purpose: () })
  }

  visits
}

fn time_between(from: Duration, until: Duration, edit rng: random.Rng) -> Duration {
  from + rng.below((until - from).ms()) * 1ms
}

fn any_change(edit rng: random.Rng) -> Change {
  match rng.below(4) {
    0 => :price(5 * rng.between(160, 200))
    1 => :quantity(20 * rng.between(5, 30))
    2 => :payment(15 * rng.between(2, 6))
    else => :shipping(rng.between(10, 30))
  }
}
