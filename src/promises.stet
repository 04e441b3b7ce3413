// What a teacher can rely on, for any rules and results.
part of career

// Nobody moves up out of a small field. If she may enter a level above the one where she started,
// and hasn't outgrown the one below it, then she placed in that one before the date, in this event
// or one that's linked to it, and the required number competed.
pub proof fn level_is_earned(career: Career, event: Size, below: Size, date: Date) {
  spec rules = career.rules

  require career.is_allowed(Competition { event, level: below + 1 }, date)
  require every start in career.pupil.starts { start.event != event or start.level <= below }
  require career.day(date).age <= (rules.levels(event)[below].max_age else Int.max_value())

  claim any judged in career.history {
    danced = judged.performance.competition
    judged.performance.date < date
      and danced.level == below
      and (danced.event == event
        or (any link in rules.links {
          link.from == rules.dances.get(danced.event)?.name
            and link.to == rules.dances.get(event)?.name
        }))
      and (any threshold in rules.levels(event)[below].placings {
        judged.performance.outcome.overall.competed >= threshold.competed
      })
  }

  prove career.tracks[event].has_wins(below, date)
  prove any win in career.tracks[event].wins { win.level == below and win.date < date }
}

// Nobody reaches the championship on one kind of shoe. Unless her teacher placed her there, she has
// herself danced and won the top grade, before that date, in each kind that the rules ask for.
pub proof fn championship_is_earned(career: Career, level: Size, date: Date, shoe: Shoe) {
  spec rules = career.rules

  require career.is_allowed(Competition { event: rules.championship_event(), level }, date)
  require every start in career.pupil.starts { start.event != rules.championship_event() }
  require rules.championship is some(championship) and championship.dances_required(shoe) > 0

  claim any judged in career.history {
    danced = judged.performance.competition
    danced.event < rules.dances.size
      and rules.dances[danced.event].shoe == shoe
      and rules.dances[danced.event].counts_for_championship
      and danced.level == rules.grades.size - 1
      and judged.performance.date < date
      and placing.is_win(
        rules.judging,
        rules.grades[danced.level].placings,
        judged.performance.outcome,
      )
  }

  prove career.dances_won(shoe, date) > 0
  prove any event in rules.dances_for(shoe) {
    career.tracks[event].has_wins(rules.top_grade(), date)
  }

  prove every event in rules.dances_for(shoe) {
    if career.tracks[event].has_wins(rules.top_grade(), date) {
      any win in career.tracks[event].wins { win.level == rules.top_grade() and win.date < date }
    }
  }
}
