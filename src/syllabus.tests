const novice_reel = Competition { event: 0, level: 1 }

// The position of the novice reel that a ten-year-old is given, among some with these age limits.
fn chosen(limits: [(Age, Age?)]) -> Text? {
  listings = List.filled_by(limits.size, at => Listing {
    number: "{at}",
    event: 0,
    levels: [1],
    min_age: limits[at].0,
    max_age: limits[at].1,
  })

  best_fit(listings, novice_reel, 10)?.number
}

test chosen {
  []                                 => none
  [(0, 9), (11, none)]               => none
  [(10, 10)]                         => "0"
  [(10, none), (9, 12), (0, 11)]     => "2"
  [(0, 11), (9, 11), (8, 11)]        => "1"
  [(0, none), (9, 11), (9, 11)]      => "1"
  [(10, none), (0, Int.max_value())] => "1"
}

test "a competition has to take her dance and level, and may take others" {
  listings = [
    Listing { number: "111", event: 0, levels: [0], max_age: 10 },
    Listing { number: "221", event: 1, levels: [1], max_age: 10 },
    Listing { number: "310", event: 0, levels: [2, 1] },
  ]

  expect best_fit(listings, novice_reel, 10) == listings[2]
  expect best_fit(listings[..2], novice_reel, 10) is none
}
