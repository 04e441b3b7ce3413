// Why two careers offer the same entries in some events, if they have the same results in those.
part of career

// No link leads into these events from any other.
spec fn is_self_contained(rules: Rulebook, events: [Size]) -> Bool {
  every event in events {
    event < rules.event_count() and every danced: Competition {
      if rules.is_linked(danced, event) { events.has(danced.event) }
    }
  }
}

// Either these are all of the events, or they're dances that the championship treats alike in both
// careers.
spec fn is_championship_alike(a: Career, b: Career, events: [Size], until: Date) -> Bool {
  (every event in 0..a.rules.event_count() { events.has(event) })
    or (not events.has(a.rules.championship_event()) and every date: Date {
      if date <= until { a.are_grades_closed(date) == b.are_grades_closed(date) }
    })
}

spec fn allow_alike(a: Career, b: Career, events: [Size], date: Date) -> Bool {
  every competition: Competition {
    if events.has(competition.event) {
      a.is_allowed(competition, date) == b.is_allowed(competition, date)
    }
  }
}

// The entries for a date follow from the marks before it, and those from the entries for earlier
// dates. So this goes back through the calendar.
proof fn same_entries_in(
  a: Career,
  b: Career,
  of_a: [Performance],
  of_b: [Performance],
  events: [Size],
  until: Date,
  date: Date,
) {
  require a.rules == b.rules, a.follows_from(of_a), b.follows_from(of_b)
  require a.pupil.is_same_but_for_moves(b.pupil)
  require every event, track in a.tracks { track.is_moved_alike(b.tracks[event], until) }
  require is_self_contained(a.rules, events), is_championship_alike(a, b, events, until)
  require is_permutation(results_in(of_a, events, until), results_in(of_b, events, until))
  require date <= until
  claim allow_alike(a, b, events, date)
  decreases (date.year, date.month, date.day)

  prove every earlier: Date {
    if earlier < date { allow_alike(a, b, events, earlier) }
  } by {
    same_entries_in(a, b, of_a, of_b, events, until, earlier)
  }

  prove every event in events {
    every level: Size, day: Date {
      if day <= date {
        a.tracks[event].wins_before(level, day) == b.tracks[event].wins_before(level, day)
          and a.tracks[event].has_danced(level, day) == b.tracks[event].has_danced(level, day)
      }
    }
  } by {
    only_these_count(a, of_a, events, until, event, level, day)
    only_these_count(b, of_b, events, until, event, level, day)
    same_counts(a, b, results_in(of_a, events, until), event, level, day)
    counts_in_any_order(
      b,
      results_in(of_a, events, until),
      results_in(of_b, events, until),
      event,
      level,
      day,
    )
  }

  prove every event in events { a.tracks[event].is_same_until(b.tracks[event], date) }
  prove every competition: Competition {
    if events.has(competition.event) {
      a.is_allowed(competition, date) == b.is_allowed(competition, date)
    }
  } by {
    if every event in 0..a.rules.event_count() { events.has(event) } {
      same_entry(a, b, competition, date)
    } else {
      same_dance_entry(a, b, competition, date)
    }
  }
}

proof fn same_dance_entry(a: Career, b: Career, competition: Competition, date: Date) {
  require a.rules == b.rules, a.pupil.born == b.pupil.born, competition.event < a.rules.dances.size
  require a.tracks[competition.event].is_same_until(b.tracks[competition.event], date)
  require a.are_grades_closed(date) == b.are_grades_closed(date)
  claim a.is_allowed(competition, date) == b.is_allowed(competition, date)

  ladder.same_levels_are_open(
    a.tracks[competition.event],
    b.tracks[competition.event],
    competition.level,
    a.day(date),
  )
}

proof fn only_these_count(
  career: Career,
  performances: [Performance],
  events: [Size],
  until: Date,
  event: Size,
  level: Size,
  date: Date,
) {
  spec kept = results_in(performances, events, until)

  require career.follows_from(performances), is_self_contained(career.rules, events)
  require events.has(event), date <= until

  claim career.tracks[event].wins_before(level, date)
    == kept.count(danced => career.is_win_before(danced, event, level, date))
  claim career.tracks[event].has_danced(level, date)
    == kept.any(danced => career.is_entry_before(danced, event, level, date))
}

proof fn counts_in_any_order(
  career: Career,
  xs: [Performance],
  ys: [Performance],
  event: Size,
  level: Size,
  date: Date,
) {
  require is_permutation(xs, ys)
  claim xs.count(danced => career.is_win_before(danced, event, level, date))
    == ys.count(danced => career.is_win_before(danced, event, level, date))
  claim xs.any(danced => career.is_entry_before(danced, event, level, date))
    == ys.any(danced => career.is_entry_before(danced, event, level, date))
}

spec fn results_in(performances: [Performance], events: [Size], until: Date) -> [Performance] {
  performances.filter(danced => danced.date < until and events.has(danced.competition.event))
}

spec fn all_events(count: Size) -> [Size] {
  claim every event: Size { result.has(event) == (event < count) }

  if count == 0 { [] } else { all_events(count - 1) + [Size(count - 1)] }
}

// Unless her teacher puts her in the championship, only a championship result closes the grades.
proof fn closed_by_a_result(career: Career, results: [Performance], date: Date) {
  require career.follows_from(results)
  claim if career.are_grades_closed(date)
      and not career.starts_in_championship()
      and not career.is_moved_to_championship(date) {
    may_close_grades(career.rules, results, date)
  }

  if career.rules.championship is not none {
    track = career.tracks[career.rules.championship_event()]
    if track.appearances.first_where(mark => mark.date < date) is some(first) {
      prove track.has_danced(first.level, date)
    }
  }
}
