import ./helpers { date }

const ladder: Ladder = [
  Level { name: "beginner", max_age: 9, move_up: :optional },
  Level { name: "novice", wins: 2, move_up: :next_year, win_limit: 3 },
  Level { name: "prizewinner", min_age: 8, move_up: :at_once },
  Level { name: "open", min_age: 8 },
]

fn marks(level: Size, dates: [Str]) -> List<Mark> {
  dates.map(text => Mark { level, date: date(text) })
}

fn Track.open_on(self, on: Str, age: Int) -> List<Int> {
  var open = List<Int>()
  for level in 0..@ladder.size {
    if @refusal(level, Day { date: date(on), age }) is none { open.push(level) }
  }

  open
}

test "with no wins she stays where she started" {
  track = Track { ladder, start: 1 }
  day = Day { date: date("2027-03-01"), age: 10 }
  expect track.refusal(0, day) == :below_start
  expect track.refusal(1, day) is none
  expect track.refusal(2, day) == :not_qualified
}

test "a move at once starts on the day after the win" {
  track = Track { ladder, start: 2, wins: marks(2, ["2027-03-01"]) }
  expect track.open_on("2027-03-01", 10) == [2]
  expect track.open_on("2027-03-02", 10) == [3]
}

test "a move next year leaves both levels open until January 1" {
  track = Track { ladder, start: 1, wins: marks(1, ["2026-03-01", "2027-01-01"]) }
  expect track.open_on("2027-01-01", 10) == [1]
  expect track.open_on("2027-01-02", 10) == [1, 2]
  expect track.open_on("2027-12-31", 10) == [1, 2]
  expect track.open_on("2028-01-01", 11) == [2]
}

test "the win limit ends that choice early" {
  track = Track { ladder, start: 1, wins: marks(1, ["2027-03-01", "2027-04-01", "2027-05-01"]) }
  expect track.open_on("2027-05-01", 10) == [1, 2]
  expect track.open_on("2027-05-02", 10) == [2]
}

test "an optional move is final once she has danced the higher level" {
  track = Track {
    ladder,
    start: 0,
    wins: marks(0, ["2025-03-01"]),
    appearances: marks(1, ["2027-06-01"]),
  }

  expect track.open_on("2027-06-01", 8) == [0, 1]
  expect track.open_on("2027-06-02", 8) == [1]
}

test "outgrowing a level moves her up without a win" {
  track = Track { ladder, start: 0 }
  expect track.open_on("2027-03-01", 9) == [0]
  expect track.open_on("2028-03-01", 10) == [1]
}

test "a move waits until she is old enough for the next level" {
  track = Track { ladder, start: 1, wins: marks(1, ["2025-03-01", "2025-04-01", "2025-05-01"]) }
  expect track.open_on("2027-03-01", 7) == [1]
  expect track.open_on("2028-03-01", 8) == [2]
}

test "a ladder whose ages leave a gap or go down is refused" {
  young = Level { name: "young", min_age: 4, max_age: 9, move_up: :at_once }
  expect Ladder.of([young, Level { name: "next", min_age: 10 }]) is not none
  expect Ladder.of([young, Level { name: "next", min_age: 11 }]) is none
  expect Ladder.of([young, Level { name: "next", min_age: 3 }]) is none
  expect Ladder.of([young, Level { name: "next", min_age: 4, max_age: 8 }]) is none
}
