// What a pupil still needs before her next level opens.
import time { Date }
import ./career { Career }
import ./rulebook { Shoe }

pub type Need =
  | wins(level: Size, count: Int)                      // at this level, to reach the next
  | top_grade_wins(count: Int)                         // for this dance to count as a prerequisite
  | dances(shoe: Shoe, count: Int, among: List<Size>)  // to meet a championship prerequisite
  | age(level: Size)                                   // to be old enough for this level

// If the need is for wins, some placing at their level counts, and she isn't too old to dance it.
spec fn is_within_reach(career: Career, event: Size, need: Need, date: Date) -> Bool {
  rules = career.rules
  age = rules.age_on.age(career.pupil.born, date)
  to_win = match need {
    :wins(level, _) => rules.levels(event).get(level)
    :top_grade_wins(_) | :dances(_, _, _) => rules.grades.last()
    :age(_) => return true
  }

  to_win is some(level)
    and level.placings.size > 0
    and age <= (level.max_age else age)
    and (any group in rules.age_groups { age <= (group.max_age else age) })
}

// This is empty if there's nothing to aim for, or no placing that would get her there.
pub fn remaining(career: Career, event: Size, date: Date) -> List<Need> {
  require event < career.rules.event_count()
  claim every need in result { is_within_reach(career, event, need, date) }

  track = career.tracks[event]
  day = career.day(date)
  level = track.highest(day)
  if track.ladder[level].is_outgrown(day.age) { return [] }
  if career.rules.age_groups.all(group => group.is_outgrown(day.age)) { return [] }

  if event == career.rules.championship_event() {
    if not career.has_prerequisites(date) {
      top = career.rules.grades[career.rules.top_grade()]
      if top.placings.is_empty() or top.is_outgrown(day.age) { return [] }
      return Shoe.all.filter_map(shoe => prerequisite(career, shoe, date))
    }
  } else if career.are_grades_closed(date) {
    return []
  }

  if day.age < track.ladder[level].min_age { return [:age(level)] }

  var needs = List<Need>()
  count = track.ladder[level].wins - track.wins_before(level, date)
  can_win = count > 0 and not track.ladder[level].placings.is_empty()
  if track.ladder.get(level + 1) is some(next) {
    if can_win { needs.push(:wins(level, count)) }
    if day.age < next.min_age { needs.push(:age(level + 1)) }
  } else if can_win and helps_to_qualify(career, event, date) {
    needs.push(:top_grade_wins(count))
  }

  needs
}

fn prerequisite(career: Career, shoe: Shoe, date: Date) -> Need? {
  count = dances_lacking(career, shoe, date)
  if count == 0 { return none }

  top = career.rules.top_grade()
  among =
    career.rules.dances_for(shoe).filter(event => not career.tracks[event].has_wins(top, date))
  :dances(shoe, count, among)
}

fn dances_lacking(career: Career, shoe: Shoe, date: Date) -> Int {
  championship = career.rules.championship else return 0
  is_too_old = championship.levels.all(level => level.is_outgrown(career.day(date).age))
  if is_too_old or career.has_prerequisites(date) { return 0 }
  max(championship.dances_required(shoe) - career.dances_won(shoe, date), 0)
}

fn helps_to_qualify(career: Career, event: Size, date: Date) -> Bool {
  Shoe.all.any(
    shoe => career.rules.dances_for(shoe).has(event) and dances_lacking(career, shoe, date) > 0
  )
}
