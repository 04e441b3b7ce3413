// The moves that a pupil has to make, and the dates from which she has to.
import time { Date }
import ./career { Career }
import ./ladder { Level, Track }

pub type Cause = wins | age | teacher

// From the date `from`, she can't enter any level below `to`.
pub data Move { to: Size, from: Date, cause: Cause }

// Lists the move that's in force on this date, if she has yet to dance at its level, and then the
// next one that will come even if she never wins again.
pub fn compulsory(career: Career, event: Size, date: Date) -> List<Move> {
  require event < career.rules.event_count()

  if career.allowed_levels(event, date).is_empty() { return [] }

  track = career.tracks[event]
  danced = last_danced(track, date)
  var moves = List<Move>()
  for level in danced..track.ladder.size - 1 {
    if by_wins(career, track, level, date) is some(from) {
      moves.push(Move { to: level + 1, from, cause: :wins })
    }

    if by_age(career, track.ladder[level]) is some(from) {
      moves.push(Move { to: level + 1, from, cause: :age })
    }
  }

  // These come last, so that wins or age is named where two moves share a level and a date.
  for mark in track.moves {
    if mark.level > danced {
      moves.push(Move { to: mark.level, from: mark.date, cause: :teacher })
    }
  }

  // If she outgrows the higher level by the same date, there's nowhere to move to.
  moves.retain(move => not track.ladder[move.to].is_outgrown(career.day(move.from).age))

  in_force = moves.filter(move => move.from <= date).min_by(move => (-move.to, move.from))
  next = moves
    .filter(move => move.from > date and move.to > (in_force?.to else 0))
    .min_by(move => (move.from, -move.to))
  [in_force, next].filter_map(move => move)
}

// The highest level that she has danced, or else the one that she started at.
fn last_danced(track: Track, date: Date) -> Size {
  earlier = track.appearances.filter(appearance => appearance.date < date)
  earlier.max_by(appearance => appearance.level)?.level else track.start
}

// When the wins that she had before `date` put her out of this level.
fn by_wins(career: Career, track: Track, level: Size, date: Date) -> Date? {
  rule = track.ladder[level]
  won_on =
    track.wins.filter(win => win.level == level and win.date < date).map(win => win.date).sorted()
  qualified_on = try won_on.get(rule.wins - 1)
  by_rule: Date? = match rule.move_up {
    some(:at_once) => qualified_on.plus_days(1)
    some(:next_year) => Date.of(qualified_on.year + 1, 1, 1)
    some(:optional) | none => none
  }

  by_limit: Date? = if rule.win_limit is some(limit) and won_on.get(limit - 1) is some(last) {
    last.plus_days(1)
  } else {
    none
  }

  due = try [by_rule, by_limit].filter_map(due => due).min()
  old_enough =
    try career.rules.age_on.first_date_aged(career.pupil.born, track.ladder[level + 1].min_age)
  max(due, old_enough)
}

// When she outgrows this level.
fn by_age(career: Career, level: Level) -> Date? {
  oldest = try level.max_age
  career.rules.age_on.first_date_aged(career.pupil.born, try oldest.checked_add(1))
}
