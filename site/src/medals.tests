const monday = Date { year: 2027, month: 3, day: 1 }
const tuesday = Date { year: 2027, month: 3, day: 2 }

test medal_for {
  1, 0 => :gold
  1, 1 => :silver
  1, 2 => :bronze
  2, 2 => :silver
  2, 3 => :bronze
  3, 0 => :gold
  3, 3 => :silver
  3, 4 => :bronze
}

test "the most hints in any try decide a medal, and the first win fixes it" {
  var ledger = Ledger()
  for count in [1, 2, 1, 0] { ledger.note_hints("Swarm", count) }
  ledger.note_win("Swarm", 3, monday)
  ledger.note_win("Riptide", 3, monday)
  ledger.note_hints("Swarm", 6)
  ledger.note_win("Swarm", 3, tuesday)
  expect ledger.wins.get("Swarm") == Win { medal: :silver, won_on: monday }
  expect ledger.medal_on("Riptide") == :gold and ledger.medal_on("Lodestar") is none
}

test "only the first gate and the first whole slide lower a medal, and only once" {
  var ledger = Ledger()
  expect [0, 1, 2, 3].map(taken => ledger.lowered_by_hint("Two Comets", 2, taken))
    == [some(Medal.silver), none, some(Medal.bronze), none]

  ledger.note_hints("Two Comets", 1)
  expect ledger.lowered_by_hint("Two Comets", 2, 0) is none
  expect ledger.lowered_by_hint("Two Comets", 2, 2) == :bronze
  ledger.note_win("Two Comets", 2, monday)
  expect ledger.lowered_by_hint("Two Comets", 2, 2) is none
}

test "a showing lowers the medal to come to Bronze, and leaves one that's won" {
  var ledger = Ledger()
  expect [0, 3, 4].map(taken => ledger.lowered_by_showing("Swarm", 3, taken))
    == [some(Medal.bronze), some(Medal.bronze), none]

  ledger.note_win("Riptide", 3, monday)
  for name in ["Swarm", "Riptide"] {
    ledger.note_showing(name, 3)
    expect ledger.lowered_by_showing(name, 3, 0) is none
    ledger.note_win(name, 3, tuesday)
  }

  expect ledger.medal_on("Swarm") == :bronze and ledger.medal_on("Riptide") == :gold
}
