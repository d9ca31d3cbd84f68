import ./margin { Standing }
import ./samples { edit_from, node }
import ./requests { Errand, Request }
import ./terms { Quotation, Quote }

fn sample_work() -> Work {
  regions: List<Size> = [0, 1, 1, 2]
  Work {
    founder: node(0, 0),
    requests: List.filled_by(4, id => Request {
      errand: :save(edit_from(regions[id], id)),
      made_at: id * 9h,
    }),
  }
}

fn sample_outcome() -> Outcome {
  Outcome {
    timeline: [
      Record { at: 3ms, node: node(0, 0), happening: :committed(0, edit_from(0, 0)) },
      Record { at: 9h + 82ms, node: node(0, 0), happening: :committed(1, edit_from(1, 1)) },
      Record { at: 10h, node: node(1, 0), happening: :blocked([0, 2]) },
      Record { at: 10h + 1s, node: node(1, 1), happening: :blocked([0, 2]) },
      Record { at: 18h, node: node(1, 0), happening: :tried(:lead(Standing { own: 2, rival: 1 })) },
      Record { at: 18h + 170ms, node: node(1, 0), happening: :won(2, 170ms) },
      Record { at: 18h + 61s, node: node(1, 0), happening: :committed(2, edit_from(1, 2)) },
    ],
    waits: [:answered(3ms), :answered(162ms), :answered(61s), :unanswered],
  }
}

test "a history shows commits, takeovers and the edits that never got in" {
  expect history("7", sample_work(), sample_outcome()) == """
    Deal 7, first led by asia-1
    day  time (UTC)    node      position        wait  event
      1  00:00:00.003  asia-1           1      3.0 ms  asia prices it at $0 a tonne
      1  09:00:00.082  asia-1           2    162.0 ms  europe prices it at $1 a tonne
      1  10:00:00.000  europe-1                        * is blocked from taking over: no majority answers in asia or americas (2 times)
      1  18:00:00.000  europe-1                        * tries a takeover, leading recent edits 2 to 1
      1  18:00:00.170  europe-1                        * takes over after 170.0 ms, with 2 edits recovered
      1  18:01:01.000  europe-1         3    00:01:01  europe prices it at $2 a tonne
      2  03:00:00.000                      unanswered  not committed: americas prices it at $3 a tonne

    """
}

test "the summary adds up every deal" {
  var summary = Summary()
  for _ in 0..2 { summary.add(sample_work(), sample_outcome()) }
  expect summary.text() == """
    Waiting times
                    edits  unanswered    median       95%   longest
    from asia           2           0    3.0 ms    3.0 ms    3.0 ms
    from europe         4           0  162.0 ms  00:01:01  00:01:01
    from americas       2           2         -         -         -
    leader at home      4           0    3.0 ms  00:01:01  00:01:01
    leader abroad       2           0  162.0 ms  162.0 ms  162.0 ms
    all                 8           2  162.0 ms  00:01:01  00:01:01

    Takeovers: 2 tried, 2 won, 0 lost, 0 undecided
    Median time to win the vote: 170.0 ms
    Times blocked before a vote: 4

    """
}

test "blocked attempts share a line only for one region and one cause, with nothing in between" {
  timeline: List<Record> = [
    Record { at: 1s, node: node(1, 0), happening: :blocked([0]) },
    Record { at: 2s, node: node(2, 0), happening: :blocked([0]) },
    Record { at: 3s, node: node(1, 0), happening: :blocked([2]) },
    Record { at: 4s, node: node(1, 1), happening: :blocked([0]) },
    Record { at: 5s, node: node(0, 0), happening: :committed(0, edit_from(0, 0)) },
    Record { at: 6s, node: node(1, 0), happening: :blocked([0]) },
  ]

  expect fold_repeats(timeline).map(((record, times)) => (record.at, times))
    == [(1s, 2), (2s, 1), (3s, 1), (5s, 1), (6s, 1)]
}

test "an edit that's committed but never confirmed has a position and no wait" {
  var outcome = sample_outcome()
  outcome.waits[1] = :unanswered
  expect history("1", sample_work(), outcome).lines()[3]
    == "  1  09:00:00.082  asia-1           2  unanswered  europe prices it at $1 a tonne"
}

expect describe(:tried(:silent_leader(node(0, 0))))
  == "* tries to replace asia-1, which doesn't answer"

expect describe(:lost(node(2, 1))) == "* gives way to americas-2"

test describe_change {
  :price(1000)   => "prices it at $1,000 a tonne"
  :quantity(140) => "sets the order to 140 tonnes"
  :payment(45)   => "allows 45 days to pay"
  :shipping(12)  => "books shipping for week 12"
}

test describe_terms {
  Terms {}             => "no terms"
  Terms { payment: 0 } => "0 days to pay"
  Terms { price: 1250, quantity: 3000, payment: 45, shipping: 20 } => "$1,250 a tonne, 3000 tonnes, 45 days to pay, shipping week 20"
}

test "the final terms leave out an edit that never got in" {
  expect final_terms(sample_outcome()) == "Final terms: $2 a tonne\n"
}

test span {
  2460us  => "2.5 ms"
  999ms   => "999.0 ms"
  1s      => "1.0 s"
  59900ms => "59.9 s"
  1m      => "00:01:00"
  93784s  => "26:03:04"
}

test "the median, 95% and longest waits are found in any order, and leave out the unanswered" {
  var samples = List.filled_by(200, turn => {
    Sample { office: :asia, is_local: true, wait: (turn * 37 % 200 + 1) * 1ms }
  })

  samples.grow_by(50, Sample { office: :asia, is_local: none, wait: none })
  expect wait_row("all", samples) == ["all", "250", "50", "100.0 ms", "190.0 ms", "200.0 ms"]
}

test "the summary counts how each takeover ended" {
  var happenings = List.filled(6, Happening.tried(:lead(Standing { own: 3, rival: 0 })))
  happenings.extend([:won(0, 200ms), :won(0, 300ms), :won(0, 100ms)])
  happenings.grow_by(2, :lost(node(2, 0)))
  timeline = happenings.map(happening => Record { at: 1h, node: node(1, 0), happening })
  var summary = Summary()
  summary.add(Work { founder: node(0, 0), requests: [] }, Outcome { timeline, waits: [] })
  expect summary.text().contains("Takeovers: 6 tried, 3 won, 2 lost, 1 undecided\n")
  expect summary.text().contains("Median time to win the vote: 200.0 ms\n")
}

test "quotes have lines with no position, and a row of their own in the summary" {
  answered = Quote { id: 0, region: 1, previous: none }
  errands: List<Errand> = [
    :ask(answered),
    :ask(Quote { id: 1, region: 2, previous: none }),
    :save(edit_from(2, 2)),
  ]

  work = Work {
    founder: node(0, 0),
    requests: errands.map(errand => Request { errand, made_at: 1h }),
  }

  happening = Happening.quoted(Quotation { quote: answered, position: 0, terms: Terms {} })
  record = Record { at: 1h + 165ms, node: node(1, 1), happening }
  outcome = Outcome { timeline: [record], waits: [:answered(165ms), :unanswered, :unanswered] }
  expect history("tea", work, outcome) == """
    Deal tea, first led by asia-1
    day  time (UTC)    node      position        wait  event
      1  01:00:00.165  europe-2              165.0 ms  europe quotes as of position 0: no terms
      1  01:00:00.000                      unanswered  not answered: americas asks for a quote
      1  01:00:00.000                      unanswered  not committed: americas prices it at $2 a tonne

    """

  var summary = Summary(shows_quotes: true)
  summary.add(work, outcome)
  expect summary.text().lines()[7..9] == [
    "all                 1           1         -         -         -",
    "quotes              2           1  165.0 ms  165.0 ms  165.0 ms",
  ]
}

test "wherever an amount is printed, its unit is singular just for 1" (drawn: u32) {
  number = each(0, 1, Int(drawn))
  (change, unit) = each((Change.quantity(number), "tonne"), (Change.payment(number), "day"))
  var terms = Terms {}
  terms.apply(change)
  for text in [describe_change(change), describe_terms(terms)] {
    words = text.words().list()
    at = words.find("{number}") else panic("the amount isn't in plain digits")
    expect words[at + 1].strip_prefix(unit) == if number == 1 { "" } else { "s" }
  }
}
