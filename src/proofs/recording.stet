// Why recording results one at a time, oldest first, counts each of them exactly once.
part of career

// This is `before`, with just the marks that one more result makes.
spec fn Career.is_after(self, before: Career, performance: Performance) -> Bool {
  danced = performance.competition
  mark = Mark { level: danced.level, date: performance.date }
  @rules == before.rules
    and @pupil == before.pupil
    and @tracks.size == before.tracks.size
    and every event, track in @tracks {
      was = before.tracks[event]
      is_entry = event == danced.event and before.is_allowed(danced, performance.date)
      track.start == was.start
        and track.moves == was.moves
        and track.wins
          == was.wins + (if before.is_win_in(performance, event) { [mark] } else { [] })
        and track.appearances == was.appearances + (if is_entry { [mark] } else { [] })
    }
}

spec fn Career.is_same_until(self, other: Career, until: Date) -> Bool {
  @rules == other.rules
    and @pupil.is_same_but_for_moves(other.pupil)
    and @tracks.size == other.tracks.size
    and every event, track in @tracks { track.is_same_until(other.tracks[event], until) }
}

spec fn Pupil.is_same_but_for_moves(self, other: Pupil) -> Bool {
  @born == other.born and @starts == other.starts
}

proof fn same_entries_until(a: Career, b: Career, until: Date) {
  require a.is_same_until(b, until)
  claim every competition: Competition, date: Date {
    if date <= until {
      a.is_allowed(competition, date) == b.is_allowed(competition, date)
    }
  } by {
    same_entry(a, b, competition, date)
  }
}

proof fn same_entry(a: Career, b: Career, competition: Competition, date: Date) {
  require a.is_same_until(b, date)
  claim a.is_allowed(competition, date) == b.is_allowed(competition, date)

  if a.rules.has(competition) {
    ladder.same_levels_are_open(
      a.tracks[competition.event],
      b.tracks[competition.event],
      competition.level,
      a.day(date),
    )
    prove a.dances_won(:soft, date) == b.dances_won(:soft, date)
    prove a.dances_won(:hard, date) == b.dances_won(:hard, date)
    if a.rules.championship is not none {
      championship = a.rules.championship_event()
      still_danced(a.tracks[championship], b.tracks[championship], date)
      still_danced(b.tracks[championship], a.tracks[championship], date)
    }
  }
}

proof fn still_danced(a: Track, b: Track, date: Date) {
  require every level: Size { a.has_danced(level, date) == b.has_danced(level, date) }
  claim if a.appearances.any(mark => mark.date < date) {
    b.appearances.any(mark => mark.date < date)
  }

  if a.appearances.first_where(mark => mark.date < date) is some(first) {
    prove a.has_danced(first.level, date)
    prove b.has_danced(first.level, date)
  }
}

// The latest result can't change what she was allowed to enter on any earlier day, or on its own.
proof fn still_follows(before: Career, after: Career, earlier: [Performance], latest: Performance) {
  require before.follows_from(earlier), after.is_after(before, latest)
  require every danced in earlier { danced.date <= latest.date }
  claim after.follows_from(earlier + [latest])

  prove before.is_same_until(after, latest.date)

  same_entries_until(before, after, latest.date)
  all = earlier + [latest]
  prove every event in 0..after.tracks.size {
    every level: Size, date: Date {
      after.tracks[event].wins_before(level, date)
        == all.count(danced => after.is_win_before(danced, event, level, date))
    }
  } by {
    prove after.tracks[event].wins_before(level, date)
      == before.tracks[event].wins_before(level, date)
        + Int(before.is_win_before(latest, event, level, date))
    prove before.tracks[event].wins_before(level, date)
      == earlier.count(danced => before.is_win_before(danced, event, level, date))
    same_counts(before, after, all, event, level, date)
  }

  prove every event in 0..after.tracks.size {
    every level: Size, date: Date {
      after.tracks[event].has_danced(level, date)
        == all.any(danced => after.is_entry_before(danced, event, level, date))
    }
  } by {
    prove after.tracks[event].has_danced(level, date)
      == (before.tracks[event].has_danced(level, date)
        or before.is_entry_before(latest, event, level, date))
    prove before.tracks[event].has_danced(level, date)
      == earlier.any(danced => before.is_entry_before(danced, event, level, date))
    same_counts(before, after, all, event, level, date)
  }
}

proof fn verdicts_stand(before: Career, after: Career, latest: Performance) {
  require after.is_after(before, latest)
  claim every judged: Judged {
    if judged.performance.date <= latest.date {
      before.agrees_with(judged) == after.agrees_with(judged)
    }
  }

  same_entries_until(before, after, latest.date)
}

// Two careers that allowed the same entries on the days of some results count those results alike.
proof fn same_counts(
  a: Career,
  b: Career,
  performances: [Performance],
  event: Size,
  level: Size,
  date: Date,
) {
  require a.rules == b.rules
  require every danced in performances {
    if danced.date < date
        and (danced.competition.event == event or a.rules.is_linked(danced.competition, event)) {
      here = Competition { event, level: danced.competition.level }
      a.is_allowed(danced.competition, danced.date) == b.is_allowed(danced.competition, danced.date)
        and a.is_allowed(here, danced.date) == b.is_allowed(here, danced.date)
    }
  }

  claim performances.count(danced => a.is_win_before(danced, event, level, date))
    == performances.count(danced => b.is_win_before(danced, event, level, date))
  claim performances.any(danced => a.is_entry_before(danced, event, level, date))
    == performances.any(danced => b.is_entry_before(danced, event, level, date))
}

proof fn follows_in_any_order(career: Career, sorted: [Performance], listed: [Performance]) {
  require career.follows_from(sorted), is_permutation(sorted, listed)
  claim career.follows_from(listed)
}
