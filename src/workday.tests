test "without strays or rushes, each office edits only during its own hours" (seed: Int) {
  var rng = random.new(seed)
  work = plan(Habits { days: 2, edits_per_shift: 4, strays: 0, rushes_per_day: 0 }, 0, edit rng)
  expect work.requests.size == 24 and work.requests.map(request => request.made_at).is_sorted()
  for id, request in work.requests {
    office = Office.of_region(request.errand.region())
    time = request.made_at - request.made_at.round_down(24h)
    expect request.errand is :save(entry) and entry.id == id
    expect office.opens <= time < office.closes
  }
}

test "a rush brings edits from two offices at almost the same time" (seed: Int) {
  var rng = random.new(seed)
  work = plan(Habits { days: 1, edits_per_shift: 0, strays: 0, rushes_per_day: 1 }, 0, edit rng)
  expect work.requests is [first, .., last] and last.made_at - first.made_at < 30ms
  expect work.requests.size == 10
  expect Set.of(work.requests.map(request => request.errand.region())).size == 2
}

// The offices that are open in each hour of the day, as NOTES.md gives them.
table open_offices(hour: Int) -> List<Office> {
  0..=7   => [:asia]
  8       => [:asia, :europe]
  9..=14  => [:europe]
  15..=16 => [:europe, :americas]
  else    => [:americas]
}

// Each hour of the run in which an office makes an edit.
fn busy_hours(habits: Habits) -> Set<(Int, Office)> {
  var rng = random.new(1)
  requests = plan(habits, 0, edit rng).requests
  Set.of(requests.map(request => (request.made_at / 1h, Office.of_region(request.errand.region()))))
}

test "a busy office edits in every hour of its shift, on every day" {
  busy = busy_hours(Habits { days: 2, edits_per_shift: 100, strays: 0, rushes_per_day: 0 })
  for hour in 0..48 {
    expect Office.all.filter(office => busy.has((hour, office))) == open_offices(hour % 24)
  }
}

test "strays and rushes come on every day, and never from the one office that's on duty" {
  strays = Habits { days: 3, edits_per_shift: 20, strays: 100, rushes_per_day: 0 }
  rushes = Habits { days: 3, edits_per_shift: 0, strays: 0, rushes_per_day: 20 }
  busy = busy_hours(each(strays, rushes))
  expect Set.of(busy.map(((hour, _)) => hour / 24)) == Set.of([0, 1, 2])
  expect busy.all(((hour, office)) => open_offices(hour % 24) != [office])
}
