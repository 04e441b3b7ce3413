// The levels of one dance, and how far up them one pupil has come.
import time { Date }
import ./ages { Age }
import ./placing { Count, Threshold }

// A pupil who has her wins may dance the next level from the following day. This says when she
// has to.
pub type MoveRule = at_once | next_year | optional

pub data Level {
  name: Text,
  min_age: Age = 0,
  max_age: Age? = none,
  placings: List<Threshold> = [],  // With none, only her teacher or her age moves her up.
  wins: Count = 1,
  move_up: MoveRule? = none,
  win_limit: Count? = none,  // With this many wins she moves at once, whatever `move_up` says.
}
  where min_age <= (max_age else min_age), "min_age is above max_age",
    wins <= (win_limit else wins), "win_limit is below wins"

// From the lowest level to the highest. A gap in the ages would leave a pupil with no level.
pub type Ladder = List<Level>
  where it.size > 0, "needs at least one level",
    every i in 0..it.size { (it[i].move_up is none) == (i == it.size - 1) },
    "every level but the last needs a move_up, and the last can't have one",
    it[it.size - 1].win_limit is none, "the last level can't have a win_limit",
    every i in 1..it.size { ages_follow(it[i - 1], it[i]) },
    "the age limits can't go down or leave a gap from one level to the next"

fn ages_follow(lower: Level, higher: Level) -> Bool {
  if higher.min_age < lower.min_age { return false }
  oldest = lower.max_age else return higher.max_age is none
  higher.min_age - 1 <= oldest <= (higher.max_age else oldest)
}

pub fn Level.is_outgrown(self, age: Int) -> Bool { @max_age is some(oldest) and age > oldest }

// A competition date, with the pupil's competition age on it.
pub data Day { date: Date, age: Int }

// Something that happened at a level, which is named by its position in the ladder.
pub data Mark { level: Size, date: Date }

// A question about a day looks at no later marks, so one Track answers for any day.
pub data Track {
  ladder: Ladder,
  start: Size,
  moves: List<Mark> = [],  // Her teacher's. Unlike the other marks, these count on their own day.
  wins: List<Mark> = [],
  appearances: List<Mark> = [],
} where start < ladder.size, every move in moves { move.level < ladder.size }

// Why a level can't be entered.
pub type Refusal = below_start | too_young | too_old | not_qualified | moved_up

pub fn Track.wins_before(self, level: Size, date: Date) -> Int {
  @wins.count(win => win.level == level and win.date < date)
}

pub fn Track.has_danced(self, level: Size, date: Date) -> Bool {
  @appearances.any(appearance => appearance.level == level and appearance.date < date)
}

pub fn Track.has_wins(self, level: Size, date: Date) -> Bool {
  require level < @ladder.size

  @wins_before(level, date) >= @ladder[level].wins
}

// Whether her teacher has moved her to this level, or to a higher one.
pub fn Track.is_moved_to(self, level: Int, date: Date) -> Bool {
  @moves.any(move => move.level >= level and move.date <= date)
}

// Whether a pupil at this level may go on to the next.
fn Track.may_leave(self, level: Size, day: Day) -> Bool {
  if @is_moved_to(level + 1, day.date) { return true }

  level < @ladder.size - 1
    and day.age >= @ladder[level + 1].min_age
    and (@has_wins(level, day.date) or @ladder[level].is_outgrown(day.age))
}

// Whether her wins at this level have made the move compulsory.
fn Track.is_move_due(self, level: Size, date: Date) -> Bool {
  require level < @ladder.size

  rule = @ladder[level]
  if rule.win_limit is some(limit) and @wins_before(level, date) >= limit { return true }
  match rule.move_up {
    some(:at_once) => @has_wins(level, date)
    some(:next_year) => @has_wins(level, Date { year: date.year, month: 1, day: 1 })
    some(:optional) | none => false
  }
}

// The highest level that she has reached.
pub fn Track.highest(self, day: Day) -> Size {
  claim @start <= result < @ladder.size
  claim every level in @start..result { @may_leave(level, day) }
  claim not @may_leave(result, day)

  var level = @start
  while @may_leave(level, day) { level += 1 }

  level
}

// Whether she has danced the level above this one, or has to.
fn Track.has_left(self, level: Size, date: Date) -> Bool {
  require level < @ladder.size - 1

  @is_move_due(level, date) or @is_moved_to(level + 1, date) or @has_danced(level + 1, date)
}

// The age and level rules, as a rulebook would word them.
pub spec fn Track.is_open(self, level: Int, day: Day) -> Bool {
  @start <= level < @ladder.size
    and ages.is_within(day.age, @ladder[level].min_age, @ladder[level].max_age)
    and (every lower in @start..level { @may_leave(lower, day) })
    and (every left in level..@highest(day) { not @has_left(left, day.date) })
}

// Returns none if she may enter the level.
pub fn Track.refusal(self, level: Size, day: Day) -> Refusal? {
  require level < @ladder.size
  claim (result is none) == @is_open(level, day)

  if level < @start { return :below_start }
  if day.age < @ladder[level].min_age { return :too_young }
  if @ladder[level].is_outgrown(day.age) { return :too_old }

  highest = @highest(day)
  if level > highest { return :not_qualified }
  for left in level..highest {
    if @has_left(left, day.date) { return :moved_up }
  }

  none
}

// Whatever she has won, she can enter some level, unless the ladder as a whole is wrong for her
// age.
pub proof fn some_level_is_open(track: Track, day: Day) {
  require day.age >= track.ladder[track.start].min_age or track.is_moved_to(track.start, day.date)
  require every level, rule in track.ladder {
    if track.is_moved_to(level, day.date) and not track.is_moved_to(level + 1, day.date) {
      day.age >= rule.min_age
    }
  }

  require not track.ladder[track.ladder.size - 1].is_outgrown(day.age)
  claim track.refusal(track.highest(day), day) is none
}

// The two have the same wins and appearances before each day up to this one, and the same moves.
pub spec fn Track.is_same_until(self, other: Track, until: Date) -> Bool {
  @ladder == other.ladder
    and @start == other.start
    and @is_moved_alike(other, until)
    and every level: Size, date: Date {
      if date <= until {
        @wins_before(level, date) == other.wins_before(level, date)
          and @has_danced(level, date) == other.has_danced(level, date)
      }
    }
}

pub spec fn Track.is_moved_alike(self, other: Track, until: Date) -> Bool {
  every level: Int, date: Date {
    if date <= until { @is_moved_to(level, date) == other.is_moved_to(level, date) }
  }
}

// What's open on a day depends only on the marks before it, and not on their order.
pub proof fn same_levels_are_open(a: Track, b: Track, level: Size, day: Day) {
  require a.is_same_until(b, day.date)
  claim a.is_open(level, day) == b.is_open(level, day)

  prove every lower: Size { a.may_leave(lower, day) == b.may_leave(lower, day) }
}

pub proof fn wins_last(track: Track, level: Size, earlier: Date, date: Date) {
  require earlier <= date
  claim track.wins_before(level, earlier) <= track.wins_before(level, date)
}

// A level that was open to her stays within her reach, so once she has danced it, the ones below
// are closed.
pub proof fn lower_levels_close(track: Track, danced: Size, then: Day, level: Size, day: Day) {
  require track.is_open(danced, then), track.has_danced(danced, day.date)
  require then.date <= day.date, then.age <= day.age
  claim if track.is_open(level, day) { danced <= level }
}

// The two have the same wins and moves, and this one may also have the appearance `danced`.
pub spec fn Track.is_after_no_win(self, before: Track, danced: Mark?) -> Bool {
  @ladder == before.ladder
    and @start == before.start
    and (every level: Int, date: Date {
      @is_moved_to(level, date) == before.is_moved_to(level, date)
    })
    and every level: Size, date: Date {
      @wins_before(level, date) == before.wins_before(level, date)
        and @has_danced(level, date)
          == (before.has_danced(level, date)
            or (danced is some(mark) and mark.level == level and mark.date < date))
    }
}

pub proof fn appearance_closes_lower_levels(
  before: Track,
  after: Track,
  danced: Mark?,
  level: Size,
  day: Day,
) {
  require after.is_after_no_win(before, danced), before.is_open(level, day)
  claim after.is_open(level, day)
    != (danced is some(mark) and mark.date < day.date and level < mark.level <= before.highest(day))

  prove every lower: Size { before.may_leave(lower, day) == after.may_leave(lower, day) }
}

// A level below an open one never opens later, so if it's open later it was open then too.
pub proof fn lower_level_was_open(track: Track, higher: Size, then: Day, level: Size, day: Day) {
  require track.is_open(higher, then), track.is_open(level, day), level < higher
  require then.date <= day.date, then.age <= day.age
  claim track.is_open(level, then), higher <= track.highest(day)

  prove every lower: Size {
    if track.may_leave(lower, then) { track.may_leave(lower, day) }
  }

  prove track.highest(then) <= track.highest(day)
  prove every left in level..track.highest(then) { not track.has_left(left, then.date) } by {
    prove not track.has_left(left, day.date)
    wins_last(
      track,
      left,
      Date { year: then.date.year, month: 1, day: 1 },
      Date { year: day.date.year, month: 1, day: 1 },
    )
  }
}
