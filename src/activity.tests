import ./edits { Edit }
import ./samples { node }
import ./terms { Quote }

fn activity_of(lines: [Str]) -> Activity {
  var activity = Activity()
  for line in lines { activity.add_line(line) }
  activity
}

test "spaces and tabs separate fields, and blank lines and comments are skipped" {
  activity = activity_of(["# a day", "", " \t", "  # 1h tea", "\t8h30m  #7/été\t europe pay 0 "])
  expect activity.deals.keys() == ["#7/été"]
  expect activity.deals["#7/été"]
    == [Line { at: 510m, office: :europe, purpose: :change(:payment(0)) }]
}

test "each action takes the numbers in its range, and no others" {
  expect parse_change(["price", "1"]) == :price(1)
  expect parse_change(["price", "1000000000"]) == :price(1_000_000_000)
  expect parse_change(["order", "1"]) == :quantity(1)
  expect parse_change(["order", "1000000000"]) == :quantity(1_000_000_000)
  expect parse_change(["pay", "365"]) == :payment(365)
  expect parse_change(["ship", "1"]) == :shipping(1)
  expect parse_change(["ship", "53"]) == :shipping(53)

  for number in ["0", "1000000001", "1,250", "9.5", "+5", "99999999999999999999"] {
    expect parse_change(["price", number]) fails :bad_price
    expect parse_change(["order", number]) fails :bad_order
  }

  for number in ["-1", "366"] { expect parse_change(["pay", number]) fails :bad_payment }
  for number in ["0", "54"] { expect parse_change(["ship", number]) fails :bad_week }
}

test "a line with a wrong, missing or extra field is refused" {
  expect activity_of(["1h tea asia"]) fails :too_short
  expect activity_of(["1h tea asia-1 pay 5"]) fails :bad_office
  for time in ["9", "-1h", "1ns", "30m1h", "--help"] {
    expect activity_of(["{time} tea asia pay 5"]) fails :bad_time
  }

  for action in ["pay", "Pay 5", "pay 5 6", "pay 5 # soon", "quote 1"] {
    expect activity_of(["1h tea asia {action}"]) fails :bad_action
  }
}

test "only a comment may have bytes that aren't UTF-8" {
  var activity = Activity()
  activity.add_line(concat(["# caf", [0xe9]]))
  expect activity.add_line(concat(["1h caf", [0xe9], " asia pay 5"])) fails :not_utf8
}

test "the days run through the latest line's, up to the limit of --days" {
  for (time, days) in [("0", 1), ("23h59m59s", 1), ("24h", 2), ("9999999d23h", 10_000_000)] {
    expect activity_of(["{time} tea asia pay 5", "1h rice asia pay 5"]).days == days
  }

  expect activity_of(["10000000d tea asia pay 5"]) fails :too_late
}

test "lines are made in order of time and then of the file, and the earliest picks the leader" {
  lines = ["9h tea asia pay 1", "2h tea europe pay 2", "2h tea asia pay 3", "2h tea europe pay 4"]
  work = plan(activity_of(lines).deals["tea"])
  expect work.founder == node(1, 0)
  expect work.requests.map(request => request.made_at) == [2h, 2h, 2h, 9h]
  expect work.requests.map(request => request.errand) == [
    :save(Edit { id: 0, region: 1, previous: none, change: :payment(2) }),
    :save(Edit { id: 1, region: 0, previous: none, change: :payment(3) }),
    :save(Edit { id: 2, region: 1, previous: 0, change: :payment(4) }),
    :save(Edit { id: 3, region: 0, previous: 1, change: :payment(1) }),
  ]
}

test "a quote follows its own office's last edit, and nothing follows a quote" {
  var activity = Activity()
  for action in ["americas quote", "asia pay 1", "europe pay 2", "asia quote", "asia pay 3"] {
    activity.add_line("1h tea {action}")
  }

  work = plan(activity.deals["tea"])
  expect work.founder == node(2, 0)
  expect work.requests.map(request => request.errand) == [
    :ask(Quote { id: 0, region: 2, previous: none }),
    :save(Edit { id: 1, region: 0, previous: none, change: :payment(1) }),
    :save(Edit { id: 2, region: 1, previous: none, change: :payment(2) }),
    :ask(Quote { id: 3, region: 0, previous: 1 }),
    :save(Edit { id: 4, region: 0, previous: 1, change: :payment(3) }),
  ]
}
