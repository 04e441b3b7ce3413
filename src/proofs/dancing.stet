// Why dancing a competition without a win closes only the levels below it, or the grades.
part of career

// This is `before`, with one more appearance and no more wins.
spec fn Career.is_after_no_win(self, before: Career, danced: Competition, on: Date) -> Bool {
  @rules == before.rules and @pupil == before.pupil and every event, track in @tracks {
    track.is_after_no_win(
      before.tracks[event],
      if event == danced.event { Mark { level: danced.level, date: on } } else { none },
    )
  }
}

proof fn only_an_appearance_is_added(
  before: Career,
  after: Career,
  results: [Performance],
  danced: Performance,
) {
  require before.rules == after.rules, before.pupil == after.pupil
  require before.follows_from(results), after.follows_from(results + [danced])
  require every earlier in results { earlier.date <= danced.date }
  require before.is_allowed(danced.competition, danced.date)
  require before.rules.judging.standing(danced.outcome).place is none
  claim after.is_after_no_win(before, danced.competition, danced.date)

  spec all = results + [danced]
  spec events = all_events(before.rules.event_count())
  prove results_in(all, events, danced.date) == results_in(results, events, danced.date)
  prove every date: Date {
    if date <= danced.date { allow_alike(before, after, events, date) }
  } by {
    same_entries_in(before, after, results, all, events, danced.date, date)
  }

  prove every event in 0..after.tracks.size {
    every level: Size, date: Date {
      after.tracks[event].wins_before(level, date) == before.tracks[event].wins_before(level, date)
        and after.tracks[event].has_danced(level, date)
          == (before.tracks[event].has_danced(level, date)
            or (danced.competition == Competition { event, level } and danced.date < date))
    }
  } by {
    same_counts(before, after, all, event, level, date)
    prove after.tracks[event].has_danced(level, date)
      == all.any(each => after.is_entry_before(each, event, level, date))
  }
}

proof fn little_is_closed(
  before: Career,
  after: Career,
  danced: Competition,
  on: Date,
  other: Competition,
  later: Date,
) {
  require after.is_after_no_win(before, danced, on), before.is_allowed(danced, on), on < later
  require before.is_allowed(other, later)
  claim after.is_allowed(other, later) != before.is_closed_by(danced, on, other)

  mark: Mark? = if other.event == danced.event {
    Mark { level: danced.level, date: on }
  } else {
    none
  }

  ladder.appearance_closes_lower_levels(
    before.tracks[other.event],
    after.tracks[other.event],
    mark,
    other.level,
    before.day(later),
  )
  if other.event == danced.event and other.level < danced.level {
    ladder.lower_level_was_open(
      before.tracks[other.event],
      danced.level,
      before.day(on),
      other.level,
      before.day(later),
    )
  }

  prove before.dances_won(:soft, later) == after.dances_won(:soft, later)
  prove before.dances_won(:hard, later) == after.dances_won(:hard, later)
  if before.rules.championship is not none {
    championship = before.rules.championship_event()
    if danced.event == championship {
      prove after.tracks[championship].has_danced(danced.level, later)
    } else {
      still_danced(after.tracks[championship], before.tracks[championship], later)
    }
  }
}
