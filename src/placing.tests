const lenient = Judging {
  ties: :highest_place,
  merged_ages: :whole_field,
  merged_levels: :own_group,
}

// A 1st among five is a win, and so is a 2nd among twenty.
const novice: List<Threshold> = [
  Threshold { places: 2, competed: 20 },
  Threshold { places: 1, competed: 5 },
]

fn placed(place: Count, competed: Count, tied: Count = 1) -> Outcome {
  Outcome { overall: Standing { competed, place, tied } }
}

test "a placing needs the required number to have competed" {
  expect lenient.shortfall(novice, placed(1, 5)) is none
  expect lenient.shortfall(novice, placed(1, 4)) == :too_few(5)
  expect lenient.shortfall(novice, placed(2, 20)) is none
  expect lenient.shortfall(novice, placed(2, 19)) == :too_few(20)
}

test "a low place or none is no win in any field" {
  expect lenient.shortfall(novice, placed(3, 200)) == :placed_too_low
  expect lenient.shortfall(novice, Outcome { overall: Standing { competed: 200 } }) == :unplaced
  expect lenient.shortfall([], placed(1, 200)) == :placed_too_low
}

test "a tie counts as its highest or its lowest place" {
  strict = Judging { ..lenient, ties: :lowest_place }
  expect lenient.shortfall(novice, placed(1, 5, tied: 3)) is none
  expect strict.shortfall(novice, placed(1, 5)) is none
  expect strict.shortfall(novice, placed(1, 20, tied: 2)) is none
  expect strict.shortfall(novice, placed(1, 5, tied: 2)) == :too_few(20)
  expect strict.shortfall(novice, placed(1, 20, tied: 3)) == :lost_on_tie
}

test "each kind of merge has its own rule" {
  first_of_three = Standing { competed: 3, place: 1 }
  won = placed(1, 9)
  expect lenient.shortfall(novice, Outcome {
    ..won,
    merge: Merge { kind: :ages, own_group: first_of_three },
  }) is none

  expect lenient.shortfall(novice, Outcome {
    ..won,
    merge: Merge { kind: :levels, own_group: first_of_three },
  }) == :too_few(5)

  first_of_six = Standing { competed: 6, place: 1 }
  third = placed(3, 9)
  expect lenient.shortfall(novice, Outcome {
    ..third,
    merge: Merge { kind: :ages, own_group: first_of_six },
  }) == :placed_too_low

  expect lenient.shortfall(novice, Outcome {
    ..third,
    merge: Merge { kind: :levels, own_group: first_of_six },
  }) is none
}

test "the largest tie doesn't overflow" {
  most = Int.max_value()
  strict = Judging { ..lenient, ties: :lowest_place }
  expect strict.shortfall(novice, placed(1, most, tied: most)) == :lost_on_tie
}
