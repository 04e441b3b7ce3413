// What a teacher can rely on, for any rules and results. Some of these require that the career
// `follows_from` its results, which `Career.new` claims of every career that it makes.
part of career

// She's never offered a level that she's the wrong age for. This reads the limits straight from the
// rules, so that it doesn't depend on how the code looks them up.
pub proof fn entry_fits_her_age(career: Career, offered: Competition, date: Date) {
  spec rules = career.rules
  spec age = rules.age_on.age(career.pupil.born, date)

  require career.is_allowed(offered, date)

  claim any group in rules.age_groups { group.min_age <= age <= (group.max_age else age) }
  claim if offered.event < rules.dances.size {
    rules.grades.get(offered.level) is some(grade)
      and grade.min_age <= age <= (grade.max_age else age)
  } else {
    rules.championship is some(championship)
      and championship.levels.get(offered.level) is some(level)
      and level.min_age <= age <= (level.max_age else age)
  }
}

// Nobody moves up out of a small field, or on too few wins. If she may enter a level above the one
// where she started or her teacher has moved her, and hasn't outgrown the one below it, then she
// has as many separate placings in that one as it asks for.
pub proof fn level_is_earned(career: Career, event: Size, below: Size, date: Date) {
  spec rules = career.rules

  require career.is_allowed(Competition { event, level: below + 1 }, date)
  require every start in career.pupil.starts { start.event != event or start.level <= below }
  require not career.pupil.is_moved_to(rules, event, below + 1, date)
  require career.day(date).age <= (rules.levels(event)[below].max_age else Int.max_value())

  claim career.history.count(
    judged => is_full_placing(rules, judged.performance, event, below, date)
  ) >= rules.levels(event)[below].wins

  prove career.tracks[event].has_wins(below, date)
  count_at_most(
    career.history,
    judged => earns_before(rules, judged.performance, event, below, date),
    judged => is_full_placing(rules, judged.performance, event, below, date),
  )
}

// She placed high enough at this level before the date, in this event or one that's linked to it,
// and the required number competed.
spec fn is_full_placing(
  rules: Rulebook,
  performance: Performance,
  event: Size,
  level: Size,
  date: Date,
) -> Bool {
  danced = performance.competition
  overall = performance.outcome.overall
  rule = rules.levels(event).get(level) else return false
  performance.date < date
    and danced.level == level
    and (danced.event == event
      or (any link in rules.links {
        link.from == rules.dances.get(danced.event)?.name
          and link.to == rules.dances.get(event)?.name
      }))
    and placing.is_win(rules.judging, rule.placings, performance.outcome)
    and (any threshold in rule.placings { overall.competed >= threshold.competed })
}

// A pupil who has her wins isn't held back. If she's old enough for the next level, she's offered
// it.
pub proof fn wins_open_the_next_level(
  career: Career,
  results: [Performance],
  event: Size,
  level: Size,
  date: Date,
) {
  spec levels = career.rules.levels(event)

  require career.follows_from(results), career.is_allowed(Competition { event, level }, date)
  require level + 1 < levels.size, career.day(date).age >= levels[level + 1].min_age
  require win_count(career, results, event, level, date) >= levels[level].wins

  claim career.is_allowed(Competition { event, level: level + 1 }, date)

  track = career.tracks[event]
  prove track.has_wins(level, date)
  prove track.highest(career.day(date)) > level
  prove track.is_open(level + 1, career.day(date))
}

// She isn't offered a level that her wins have put her out of, once she's old enough for the next.
pub proof fn moves_are_enforced(
  career: Career,
  results: [Performance],
  event: Size,
  level: Size,
  date: Date,
) {
  spec levels = career.rules.levels(event)
  spec rule = levels[level]
  spec wins = win_count(career, results, event, level, date)
  spec new_year = Date { year: date.year, month: 1, day: 1 }

  require career.follows_from(results), career.is_allowed(Competition { event, level }, date)
  require level + 1 < levels.size, career.day(date).age >= levels[level + 1].min_age

  claim if rule.move_up == :at_once { wins < rule.wins }
  claim if rule.move_up == :next_year {
    win_count(career, results, event, level, new_year) < rule.wins
  }

  claim if rule.win_limit is some(limit) { wins < limit }

  track = career.tracks[event]
  ladder.wins_last(track, level, new_year, date)
  prove track.wins_before(level, date) == wins
  prove track.wins_before(level, new_year) == win_count(career, results, event, level, new_year)
  prove if wins >= rule.wins { track.highest(career.day(date)) > level }
}

spec fn win_count(
  career: Career,
  results: [Performance],
  event: Size,
  level: Size,
  date: Date,
) -> Int {
  results.count(danced => career.is_win_before(danced, event, level, date))
}

// She's never offered a level below the one where she started, or below one that she has danced.
pub proof fn no_going_back(
  career: Career,
  results: [Performance],
  offered: Competition,
  date: Date,
) {
  require career.follows_from(results), career.is_allowed(offered, date)

  claim every start in career.pupil.starts {
    if start.event == offered.event { start.level <= offered.level }
  }

  claim every danced in results {
    if danced.date < date
        and danced.competition.event == offered.event
        and career.is_allowed(danced.competition, danced.date) {
      danced.competition.level <= offered.level
    }
  } by {
    track = career.tracks[offered.event]
    ladder.lower_levels_close(
      track,
      danced.competition.level,
      career.day(danced.date),
      offered.level,
      career.day(date),
    )
  }
}

// She dances a level that she's offered, and isn't placed. On every later day she's offered all
// that she would have been if she'd stayed at home, except for just what `is_closed_by` says.
pub proof fn dancing_unplaced_closes_little(
  rules: Rulebook,
  pupil: Pupil,
  results: [Performance],
  danced: Performance,
  other: Competition,
  later: Date,
) {
  require are_in_rulebook(rules, pupil, results), rules.has(danced.competition)
  require results.size < Size.max_items(), every earlier in results { earlier.date <= danced.date }
  require rules.judging.standing(danced.outcome).place is none, danced.date < later

  claim if Career.new(rules, pupil, results) returns home
      and Career.new(rules, pupil, results + [danced]) returns went
      and home.is_allowed(danced.competition, danced.date)
      and home.is_allowed(other, later) {
    went.is_allowed(other, later) != home.is_closed_by(danced.competition, danced.date, other)
  }

  if Career.new(rules, pupil, results) returns home
      and Career.new(rules, pupil, results + [danced]) returns went
      and home.is_allowed(danced.competition, danced.date)
      and home.is_allowed(other, later) {
    only_an_appearance_is_added(home, went, results, danced)
    little_is_closed(home, went, danced.competition, danced.date, other, later)
  }
}

// It's a lower level that she was offered that day, or it's a grade and this championship is what
// closes them.
pub spec fn Career.is_closed_by(self, danced: Competition, on: Date, other: Competition) -> Bool {
  if other.event == danced.event {
    other.level < danced.level and @is_allowed(other, on)
  } else {
    danced.event == @rules.dances.size
      and @rules.championship?.closes_grades == true
      and not @are_grades_closed(on)
  }
}

// Give her a dated move, and on any day before it takes effect she has the same entries. Each
// result from that day is still a win, no win or not counted, and is carried to the same dances.
pub proof fn a_move_changes_nothing_earlier(
  rules: Rulebook,
  unmoved: Pupil,
  moved: Pupil,
  move: DatedMove,
  results: [Performance],
  date: Date,
) {
  require are_in_rulebook(rules, unmoved, results), are_in_rulebook(rules, moved, results)
  require moved.born == unmoved.born, moved.starts == unmoved.starts
  require every other: DatedMove {
    moved.moves.has(other) == (other == move or unmoved.moves.has(other))
  }

  require not has_taken_effect(rules, moved.born, move, date)

  claim if Career.new(rules, unmoved, results) returns a
      and Career.new(rules, moved, results) returns b {
    (every competition: Competition {
      a.is_allowed(competition, date) == b.is_allowed(competition, date)
    })
      and (every judged in a.history {
        every other in b.history {
          if judged.performance == other.performance and judged.performance.date == date {
            (judged.verdict is :win) == (other.verdict is :win)
              and (judged.verdict is :not_allowed(_)) == (other.verdict is :not_allowed(_))
          }
        }
      })
      and (every danced in results {
        every event: Size {
          if danced.date == date { a.is_win_in(danced, event) == b.is_win_in(danced, event) }
        }
      })
  }

  if Career.new(rules, unmoved, results) returns a and Career.new(rules, moved, results) returns b {
    prove every event: Size, level: Int, day: Date {
      if day <= date {
        unmoved.is_moved_to(rules, event, level, day) == moved.is_moved_to(rules, event, level, day)
      }
    } by {
      prove not has_taken_effect(rules, moved.born, move, day)
    }

    same_entries_in(a, b, results, results, all_events(rules.event_count()), date, date)
  }
}

// Once a dated move has taken effect, she's never offered a lower level in that event. If it's in a
// championship that closes the grades, she's offered no grade.
pub proof fn a_move_closes_lower_levels(
  career: Career,
  move: DatedMove,
  offered: Competition,
  date: Date,
) {
  spec rules = career.rules

  require career.pupil.moves.has(move), has_taken_effect(rules, career.pupil.born, move, date)
  require career.is_allowed(offered, date)

  claim if offered.event == move.to.event { offered.level >= move.to.level }
  claim if move.to.event == rules.dances.size and rules.championship?.closes_grades == true {
    offered.event == move.to.event
  }

  prove career.pupil.is_moved_to(rules, move.to.event, move.to.level, date)
  prove career.pupil.is_moved_to(rules, move.to.event, 0, date)
}

// From that day she needs no wins or prerequisites. She's offered its level or a higher one, unless
// she's the wrong age for the event or the championship has closed the grades.
pub proof fn a_move_opens_its_level(career: Career, move: DatedMove, date: Date) {
  spec rules = career.rules
  spec event = move.to.event

  require career.pupil.moves.has(move), rules.has(move.to)
  require has_taken_effect(rules, career.pupil.born, move, date)
  require is_of_age(rules, event, rules.age_on.age(career.pupil.born, date))
  require event == rules.dances.size or not career.are_grades_closed(date)

  claim any level in move.to.level..rules.levels(event).size {
    career.is_allowed(Competition { event, level }, date)
  }

  track = career.tracks[event]
  prove track.start <= move.to.level
  prove career.pupil.is_moved_to(rules, event, move.to.level, date)
  prove track.is_moved_to(move.to.level, date)
  ladder.some_level_is_open(track, career.day(date))
  prove career.is_allowed(Competition { event, level: track.highest(career.day(date)) }, date)
}

// Nobody reaches the championship on too few dances of a shoe. Unless her teacher placed her there,
// she has won the top grade in as many different dances of each kind as the rules ask for.
pub proof fn championship_is_earned(career: Career, level: Size, date: Date, shoe: Shoe) {
  spec rules = career.rules

  require career.is_allowed(Competition { event: rules.championship_event(), level }, date)
  require every start in career.pupil.starts { start.event != rules.championship_event() }
  require not career.pupil.is_moved_to(rules, rules.championship_event(), 0, date)

  claim rules.championship is some(championship)
    and range_list(0, rules.dances.size)
        .count(event => has_won_top_grade(career, event, shoe, date))
      >= if shoe == :soft { championship.soft_shoe } else { championship.hard_shoe }

  top = rules.top_grade()
  prove every event in rules.dances_for(shoe) {
    if career.tracks[event].has_wins(top, date) { has_won_top_grade(career, event, shoe, date) }
  } by {
    count_at_most(
      career.history,
      judged => earns_before(rules, judged.performance, event, top, date),
      judged => is_own_top_win(rules, judged.performance, event, date),
    )
  }

  spec events = range_list(0, rules.dances.size)
  spec counted = rules.dances_for(shoe)
  prove career.dances_won(shoe, date)
    <= counted.count(event => has_won_top_grade(career, event, shoe, date))
  prove counted.count(event => has_won_top_grade(career, event, shoe, date))
    == counted.map(event => Int(event)).count(event => has_won_top_grade(career, event, shoe, date))
  prove counted.count(event => has_won_top_grade(career, event, shoe, date))
    <= events.count(event => has_won_top_grade(career, event, shoe, date))
}

// The dance counts in this shoe, and she has all of the top grade's wins in it before the date,
// each from a separate placing.
spec fn has_won_top_grade(career: Career, event: Int, shoe: Shoe, date: Date) -> Bool {
  rules = career.rules
  dance = rules.dances.get(event) else return false
  dance.shoe == shoe
    and dance.counts_for_championship
    and career.history.count(judged => is_own_top_win(rules, judged.performance, event, date))
      >= rules.grades[rules.grades.size - 1].wins
}

// She danced it herself, so it didn't come by a link.
spec fn is_own_top_win(rules: Rulebook, performance: Performance, event: Int, date: Date) -> Bool {
  top = rules.grades.size - 1
  performance.competition.event == event
    and performance.competition.level == top
    and performance.date < date
    and placing.is_win(rules.judging, rules.grades[top].placings, performance.outcome)
}

// Her entries for a date are the same in whatever order her results are listed, and whatever is
// listed from that date on.
pub proof fn only_earlier_results_matter(
  rules: Rulebook,
  pupil: Pupil,
  results: [Performance],
  others: [Performance],
  competition: Competition,
  date: Date,
) {
  require are_in_rulebook(rules, pupil, results), are_in_rulebook(rules, pupil, others)
  require is_permutation(
    results.filter(danced => danced.date < date),
    others.filter(danced => danced.date < date),
  )

  claim if Career.new(rules, pupil, results) returns a
      and Career.new(rules, pupil, others) returns b {
    a.is_allowed(competition, date) == b.is_allowed(competition, date)
  }

  if Career.new(rules, pupil, results) returns a and Career.new(rules, pupil, others) returns b {
    spec events = all_events(rules.event_count())
    prove results_in(results, events, date) == results.filter(danced => danced.date < date)
    prove results_in(others, events, date) == others.filter(danced => danced.date < date)
    same_entries_in(a, b, results, others, events, date, date)
  }
}

// Take some dances, along with each dance that has a link to any of them. Results in the other
// events can be added, changed or removed, anywhere in her history, and her entries in these stay
// the same. The exception is a championship that she has danced, if the rules close the grades
// then.
pub proof fn only_linked_results_matter(
  rules: Rulebook,
  pupil: Pupil,
  results: [Performance],
  others: [Performance],
  dances: [Size],
  competition: Competition,
  date: Date,
) {
  require are_in_rulebook(rules, pupil, results), are_in_rulebook(rules, pupil, others)
  require dances.has(competition.event), every dance in dances { dance < rules.dances.size }
  require every link in rules.links {
    every from, dance in rules.dances {
      if link.from == dance.name and dances.any(to => link.to == rules.dances[to].name) {
        dances.has(from)
      }
    }
  }

  require is_permutation(results_in(results, dances, date), results_in(others, dances, date))
  require not may_close_grades(rules, results, date), not may_close_grades(rules, others, date)

  claim if Career.new(rules, pupil, results) returns a
      and Career.new(rules, pupil, others) returns b {
    a.is_allowed(competition, date) == b.is_allowed(competition, date)
  }

  if Career.new(rules, pupil, results) returns a and Career.new(rules, pupil, others) returns b {
    prove is_self_contained(rules, dances)
    prove every day: Date {
      if day <= date { a.are_grades_closed(day) == b.are_grades_closed(day) }
    } by {
      closed_by_a_result(a, results, day)
      closed_by_a_result(b, others, day)
    }

    same_entries_in(a, b, results, others, dances, date, date)
  }
}

// What `Career.new` requires.
spec fn are_in_rulebook(rules: Rulebook, pupil: Pupil, results: [Performance]) -> Bool {
  pupil.starts.all(start => rules.has(start))
    and pupil.moves.all(move => rules.has(move.to))
    and results.all(danced => rules.has(danced.competition))
}

spec fn may_close_grades(rules: Rulebook, results: [Performance], date: Date) -> Bool {
  rules.championship is some(championship)
    and championship.closes_grades
    and results.any(danced => danced.date < date and danced.competition.event == rules.dances.size)
}

// Whatever she has won, she can enter some level of a dance, unless she's the wrong age for all of
// them or the championship has closed the grades.
pub proof fn some_grade_is_offered(
  career: Career,
  results: [Performance],
  dance: Size,
  date: Date,
) {
  spec rules = career.rules
  spec age = rules.age_on.age(career.pupil.born, date)

  require career.follows_from(results), dance < rules.dances.size
  require is_of_age(rules, dance, age), age >= rules.grades[0].min_age
  require every start in career.pupil.starts {
    if start.event == dance {
      rules.grades.get(start.level) is some(grade) and age >= grade.min_age
    }
  }

  require not may_close_grades(rules, results, date)
  require rules.championship?.closes_grades != true
    or (career.pupil.starts.all(start => start.event != rules.dances.size)
      and not career.pupil.is_moved_to(rules, rules.dances.size, 0, date))

  claim any level in 0..rules.grades.size {
    career.is_allowed(Competition { event: dance, level }, date)
  }

  closed_by_a_result(career, results, date)
  prove career.is_allowed(
    Competition { event: dance, level: career.tracks[dance].highest(career.day(date)) },
    date,
  )
}

// Once she has been offered the championship, she's offered some level of it until she's too old.
pub proof fn championship_stays_open(career: Career, level: Size, earlier: Date, date: Date) {
  spec rules = career.rules
  spec event = rules.dances.size

  require career.is_allowed(Competition { event, level }, earlier), earlier <= date
  require is_of_age(rules, event, rules.age_on.age(career.pupil.born, date))

  claim any later in 0..rules.levels(event).size {
    career.is_allowed(Competition { event, level: later }, date)
  }

  track = career.tracks[event]
  prerequisites_last(career, earlier, date)
  prove career.day(earlier).age <= career.day(date).age
  ladder.some_level_is_open(track, career.day(date))
  prove career.is_allowed(Competition { event, level: track.highest(career.day(date)) }, date)
}

// Some age group takes her, and she hasn't outgrown the event's last level.
spec fn is_of_age(rules: Rulebook, event: Size, age: Int) -> Bool {
  (any group in rules.age_groups { group.min_age <= age <= (group.max_age else age) })
    and age <= (rules.levels(event).last()?.max_age else age)
}
