import ./samples { edit_from, three_by_three }

// One edit for each digit, which is its region.
fn edits_from(digits: Str) -> List<Edit> {
  List.filled_by(digits.size, id => edit_from(Int(digits[id] - '0'), id))
}

// Region 1's standing, with a window of 6 and a margin of 3.
fn standing(history: Str, waiting: Str) -> Standing? {
  policy = Policy { window: 6, margin: 3 }
  policy.lead(three_by_three, 1, policy.recent(edits_from(history), edits_from(waiting)))
}

test standing {
  "", ""              => none
  "11", ""            => none
  "11", "1"           => Standing { own: 3, rival: 0 }
  "010101", ""        => none
  "001111", ""        => none
  "021111", ""        => Standing { own: 4, rival: 1 }
  "1112222", "1"      => none
  "111111000", "111"  => none
  "000000", "11111"   => Standing { own: 5, rival: 1 }
  "0", "000001111111" => Standing { own: 6, rival: 0 }
}
