// What a teacher can rely on, for any rules and results.
part of career

// Nobody moves up out of a small field, or on too few wins. If she may enter a level above the one
// where she started, and hasn't outgrown the one below it, then she has as many separate placings
// in that one as it asks for.
pub proof fn level_is_earned(career: Career, event: Size, below: Size, date: Date) {
  spec rules = career.rules

  require career.is_allowed(Competition { event, level: below + 1 }, date)
  require every start in career.pupil.starts { start.event != event or start.level <= below }
  require career.day(date).age <= (rules.levels(event)[below].max_age else Int.max_value())

  claim career.history.count(
    judged => is_full_placing(rules, judged.performance, event, below, date)
  ) >= rules.levels(event)[below].wins

  prove career.tracks[event].has_wins(below, date)
  count_at_most(
    career.history,
    judged => earns_before(rules, judged.performance, event, below, date),
    judged => is_full_placing(rules, judged.performance, event, below, date),
  )
}

// She placed high enough at this level before the date, in this event or one that's linked to it,
// and the required number competed.
spec fn is_full_placing(
  rules: Rulebook,
  performance: Performance,
  event: Size,
  level: Size,
  date: Date,
) -> Bool {
  danced = performance.competition
  overall = performance.outcome.overall
  rule = rules.levels(event).get(level) else return false
  performance.date < date
    and danced.level == level
    and (danced.event == event
      or (any link in rules.links {
        link.from == rules.dances.get(danced.event)?.name
          and link.to == rules.dances.get(event)?.name
      }))
    and placing.is_win(rules.judging, rule.placings, performance.outcome)
    and (any threshold in rule.placings { overall.competed >= threshold.competed })
}

// Nobody reaches the championship on too few dances of a shoe. Unless her teacher placed her there,
// she has won the top grade in as many different dances of each kind as the rules ask for.
pub proof fn championship_is_earned(career: Career, level: Size, date: Date, shoe: Shoe) {
  spec rules = career.rules

  require career.is_allowed(Competition { event: rules.championship_event(), level }, date)
  require every start in career.pupil.starts { start.event != rules.championship_event() }

  claim rules.championship is some(championship)
    and range_list(0, rules.dances.size)
        .count(event => has_won_top_grade(career, event, shoe, date))
      >= if shoe == :soft { championship.soft_shoe } else { championship.hard_shoe }

  top = rules.top_grade()
  prove every event in rules.dances_for(shoe) {
    if career.tracks[event].has_wins(top, date) { has_won_top_grade(career, event, shoe, date) }
  } by {
    count_at_most(
      career.history,
      judged => earns_before(rules, judged.performance, event, top, date),
      judged => is_own_top_win(rules, judged.performance, event, date),
    )
  }

  spec events = range_list(0, rules.dances.size)
  spec counted = rules.dances_for(shoe)
  prove career.dances_won(shoe, date)
    <= counted.count(event => has_won_top_grade(career, event, shoe, date))
  prove counted.count(event => has_won_top_grade(career, event, shoe, date))
    == counted.map(event => Int(event)).count(event => has_won_top_grade(career, event, shoe, date))
  count_of_filter(
    events,
    event => rules.dances.get(event) is some(dance)
      and dance.counts_for_championship
      and dance.shoe == shoe,
    event => has_won_top_grade(career, event, shoe, date),
  )
  prove counted.count(event => has_won_top_grade(career, event, shoe, date))
    <= events.count(event => has_won_top_grade(career, event, shoe, date))
}

// The dance counts in this shoe, and she has all of the top grade's wins in it before the date,
// each from a separate placing.
spec fn has_won_top_grade(career: Career, event: Int, shoe: Shoe, date: Date) -> Bool {
  rules = career.rules
  dance = rules.dances.get(event) else return false
  dance.shoe == shoe
    and dance.counts_for_championship
    and career.history.count(judged => is_own_top_win(rules, judged.performance, event, date))
      >= rules.grades[rules.grades.size - 1].wins
}

// She danced it herself, so it didn't come by a link.
spec fn is_own_top_win(rules: Rulebook, performance: Performance, event: Int, date: Date) -> Bool {
  top = rules.grades.size - 1
  performance.competition.event == event
    and performance.competition.level == top
    and performance.date < date
    and placing.is_win(rules.judging, rules.grades[top].placings, performance.outcome)
}
