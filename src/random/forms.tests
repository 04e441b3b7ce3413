// Her form, on random careers, syllabuses and wishes. The first tests compare it with the model's.
// The others look at what it prints, and at what dancing it would do.
import random
import time { Date }
import /src/career { Career, Performance }
import /src/form { Choice, Decision, Entry, Wish, Wishes }
import /src/helpers { checks_in }
import /src/placing { Outcome, Standing }
import /src/report
import /src/rulebook { Competition }
import /src/syllabus { Listing }
import ./generators {
  days_from, feis_dates, pick, random_dated_syllabus, random_life, random_syllabus, random_wishes,
}
import ./model { Model }

// The model decides whether a level is offered, but takes the reason that it isn't from
// `career.refusal`. So this can't catch a wrong reason there, which the examples have to.
fn Model.form(
  self,
  career: Career,
  listings: [Listing],
  wishes: Wishes,
  today: Date,
) -> List<Choice> {
  var asked = wishes.named.map(wish => match wish {
    :number(listing) => (listing.event, wish, true)
    :dance(event) => (event, wish, true)
    :level(competition) => (competition.event, wish, true)
  })

  if wishes.wants_rest {
    rest = Set.of(listings.map(listing => listing.event))
      .filter(event => asked.all(row => row.0 != event))
    offered = rest.filter(event => @allowed(event).size > 0)
    for event in if asked.size + offered.size == 0 { rest } else { offered } {
      asked.push((event, :dance(event), false))
    }
  }

  asked.sorted_by(row => row.0).map(((event, wish, is_named)) => Choice {
    event,
    decision: @decision(career, listings, event, wish, is_named, today),
  })
}

fn Model.decision(
  self,
  career: Career,
  listings: [Listing],
  event: Size,
  wish: Wish,
  is_named: Bool,
  today: Date,
) -> Decision {
  offered = @allowed(event)
  candidates: List<Size> = match wish {
    :number(listing) => listing.levels.sorted()
    :dance(_) => if offered.is_empty() { [Size(@cards[event].highest)] } else { offered }
    :level(competition) => [competition.level]
  }

  level = candidates.first_where(candidate => offered.has(candidate)) else {
    refusal = career.refusal(Competition { event, level: candidates[0] }, today)
    return :not_entered(:not_offered(refusal else panic("the model doesn't offer it")))
  }

  closes_grades =
    event == @rules.dances.size and @rules.championship?.closes_grades == true and not @is_champion
  if closes_grades and not is_named { return :not_entered(:would_close_grades) }

  var fitting = listings.filter(
    listing => listing.event == event
      and listing.levels.has(level)
      and listing.min_age <= @age <= (listing.max_age else 99)
  )
  if wish is :number(named) {
    if not fitting.has(named) { return :not_entered(:wrong_age(named)) }
    fitting = [named]
  }

  lowest_max = fitting.map(listing => listing.max_age else 99).min()
    else return :not_entered(:no_competition(level, @age))
  fitting.retain(listing => (listing.max_age else 99) == lowest_max)
  highest_min = fitting.map(listing => listing.min_age).max()
  fitting.retain(listing => listing.min_age == highest_min)

  closes = offered.filter(lower => lower < level)
  :entered(Entry { listing: fitting[0], level, closes, closes_grades })
}

test "her form is the model's, and has the Check lines of her entries" (seed: u64) {
  life = random_life(seed)
  careers = [life.career()]
  var rng = random.new(seed)
  for today in feis_dates() {
    listings = random_syllabus(edit rng, life.rules)
    wishes = random_wishes(edit rng, life.rules, listings)
    expect form.choices(careers[0], listings, wishes, today)
      == life.model_on(today).form(careers[0], listings, wishes, today)

    if wishes == Wishes {} { continue }
    printed = report.entry_form(form.sections(careers, listings, [wishes], today), today)
    checks = checks_in(report.entries(careers, today))
    expect checks_in(printed) == checks
    expect printed.ends_with(", {checks.size} to check\n")
  }
}

test "over several days, she has the best of the entries that each competition alone would give" (
  seed: u64,
) {
  life = random_life(seed)
  career = life.career()
  var rng = random.new(seed)
  for today in feis_dates() {
    days = days_from(today, 3)
    models = Map.of(days, day => (day, life.model_on(day)))
    listings = random_dated_syllabus(edit rng, life.rules, days)
    wishes = random_wishes(edit rng, life.rules, listings)
    choices = form.choices(career, listings, wishes, today)

    // The championship comes first, since it may close the grades.
    var grades_close_after = days[days.size - 1]
    for event in reverse 0..life.rules.event_count() {
      named = wishes.named.first_where(wish => wish.event() == event)
      if named is none and not wishes.wants_rest { continue }

      wish = named else Wish.dance(event)
      var possible = List<Entry>()
      for listing in listings {
        day = listing.date else today
        if day > grades_close_after or (wish is :number(only) and listing != only) { continue }

        alone = models[day].decision(career, [listing], event, wish, named is not none, day)
        if alone is :entered(entry) { possible.push(entry) }
      }

      possible.sort_by(entry => (entry.listing.max_age else 99, -entry.listing.min_age))
      decision = choices.first_where(choice => choice.event == event)?.decision
      if possible.first() is some(best) {
        expect decision == Decision.entered(best)
        if best.closes_grades { grades_close_after = best.listing.date else today }
      } else {
        expect decision is not some(:entered(_))
      }
    }
  }
}

test "a dance that's held on one later day has the line that a feis on that day would give" (
  seed: u64,
) {
  life = random_life(seed)
  career = life.career()
  var rng = random.new(seed)
  for today in feis_dates() {
    day = pick(edit rng, days_from(today, 3))
    listings =
      random_syllabus(edit rng, life.rules).map(listing => Listing { ..listing, date: day })
    var wishes = random_wishes(edit rng, life.rules, listings)

    // A wish for what the feis doesn't hold has no day but the first.
    wishes.named.retain(wish => listings.any(listing => {
      listing.event == wish.event()
        and not (wish is :level(named) and not listing.levels.has(named.level))
    }))

    expect form.choices(career, listings, wishes, today)
      == life.model_on(day).form(career, listings, wishes, day)
  }
}

test "a form checks every result that can decide an entry, and counts none that it says it didn't" (
  seed: u64,
) {
  life = random_life(seed)
  careers = [life.career()]
  var rng = random.new(seed)
  for today in feis_dates() {
    var listings = random_dated_syllabus(edit rng, life.rules, days_from(today, 3))
    wishes = random_wishes(edit rng, life.rules, listings)

    // The library's caller can name a competition without listing it.
    if rng.below(4) == 0 { listings.truncate(1) }

    sections = form.sections(careers, listings, [wishes], today)
    [section] = sections else continue
    printed = report.entry_form(sections, today)
    checks = checks_in(printed)
    expect printed.ends_with(", {checks.size} to check\n")

    for choice in section.choices {
      :entered(entry) = choice.decision else continue
      for check in checks_in(report.entries(careers, entry.listing.date else today)) {
        expect checks.has(check) or check.contains("dated after")
      }
    }

    for day in days_from(today, 3) {
      if not printed.contains("dated after {day}: not counted") { continue }

      counted = life.career_keeping(kept => kept.date <= day)
      expect form.choices(counted, listings, wishes, today) == section.choices
    }
  }
}

test "both outputs show each entry on the day that the syllabus gives its number" (seed: u64) {
  life = random_life(seed)
  careers = [life.career()]
  var rng = random.new(seed)
  for today in feis_dates() {
    listings = random_dated_syllabus(edit rng, life.rules, days_from(today, 3))
    wishes = random_wishes(edit rng, life.rules, listings)
    sections = form.sections(careers, listings, [wishes], today)
    printed = report.entry_form(sections, today)
    lines = printed.lines().filter(line => line.contains("  level "))
    sheet = report.entry_csv(sections, listings, today)
    rows = sheet.lines().map(row => row.split(',').list())
    expect rows.size == lines.size + 1

    is_dated = listings.any(listing => listing.date is not none)
    expect rows.all(row => row.size == if is_dated { 6 } else { 5 })
    for at, line in lines {
      row = rows[at + 1]
      day = listings.first_where(listing => listing.number == row[2])?.date else today
      if is_dated { expect row[5] == "{day}" }

      (entry, _) = line.cut(',')
      when = if day > today { " on {day}" } else { "" }
      expect entry.words().list().join(" ") == "{row[3]} {row[2]} {row[4]}{when}"
    }
  }
}

test "dancing her form unplaced closes just what it says, and only where that was named" (
  seed: u64,
) {
  dance_her_forms(seed, day_count: 1)
}

test "she may dance all of a form of several days, and it closes just what it says" (seed: u64) {
  dance_her_forms(seed, day_count: 3)
}

// This doesn't ask how the form was filled in. She dances all of it, and then has no more results.
fn dance_her_forms(seed: u64, day_count: Size) {
  life = random_life(seed)
  var rng = random.new(seed)
  for today in feis_dates() {
    earlier = life.performances.filter(danced => danced.date < today)
    stayed_home = Career.new(life.rules, life.pupil, earlier)
    feis_days = days_from(today, day_count)
    listings = random_dated_syllabus(edit rng, life.rules, feis_days)
    wishes = random_wishes(edit rng, life.rules, listings)

    var danced = List<Performance>(), said_to_close = List<Competition>()
    for choice in form.choices(stayed_home, listings, wishes, today) {
      :entered(entry) = choice.decision else continue
      event = choice.event
      danced.push(Performance {
        date: entry.listing.date else today,
        feis: "feis",
        competition: Competition { event, level: entry.level },
        outcome: Outcome { overall: Standing { competed: 9 } },
      })

      wish = wishes.named.first_where(named => named.event() == event)
      for level in entry.closes {
        expect wish is some(:number(_) | :level(_))
        said_to_close.push(Competition { event, level })
      }

      if entry.closes_grades {
        expect wish is not none
        for dance in 0..life.rules.dances.size {
          for level in 0..life.rules.grades.size {
            said_to_close.push(Competition { event: dance, level })
          }
        }
      }
    }

    went = Career.new(life.rules, life.pupil, earlier + danced)
    expect went.history[earlier.size..].all(judged => judged.verdict == :no_win(:unplaced))
    for days in [1, 200, 400, 1500] {
      later = feis_days[feis_days.size - 1].plus_days(days) else panic("it's within the calendar")
      for event in 0..life.rules.event_count() {
        expect went.allowed_levels(event, later)
          == stayed_home.allowed_levels(event, later)
            .filter(level => not said_to_close.has(Competition { event, level }))
      }
    }
  }
}
