// The "Check" lines of her entries, on random careers. Each test works out for itself what has to
// be flagged.
import random
import time { Date }
import /src/career { Career, Performance, Pupil }
import /src/checks
import /src/helpers { checks_in }
import /src/report
import /src/rulebook { Competition }
import ./generators { Life, feis_dates, pick, random_life }
import ./model { Model }

test "every result that doesn't count is flagged, unless it could be from before her records" (
  seed: u64,
) {
  life = random_life(seed)
  careers = [life.career()]
  var model = Model.new(life.rules, life.pupil), counted = Set<Size>(), flagged = List<Text>()
  for today in feis_dates() {
    model.begin_day(today)
    if model.fits_an_age_group() {
      expect checks_in(report.entries(careers, today))
          .filter(check => check.contains(": not counted, "))
          .map(check => "{check.cut(':').0}")
        == flagged
    }

    results = life.performances.filter(kept => kept.date == today)
    earlier = copy counted
    for danced in results {
      if model.allowed(danced.competition.event).has(danced.competition.level) {
        counted.add(danced.competition.event)
      } else if not model.may_be_old(life.pupil, danced, earlier) {
        flagged.push(life.check_title(danced))
      }
    }

    model.end_day(results)
  }
}

// Whether a result of today's that doesn't count could be from before she had her starting levels.
// `counted` has the events where an earlier day's result has counted.
fn Model.may_be_old(self, pupil: Pupil, danced: Performance, counted: Set<Size>) -> Bool {
  Competition { event, level } = danced.competition
  moves = @moves.filter(
    move => move.from <= danced.date and @age >= @cards[move.to.event].levels[move.to.level].min_age
  )
  if moves.any(move => move.to.event == event and move.to.level > level) { return false }
  if not @fits_an_age_group() { return false }

  championship = @rules.dances.size
  if event != championship and @is_champion and @rules.championship?.closes_grades == true {
    return pupil.starts.any(start => start.event == championship)
      and moves.all(move => move.to.event != championship)
  }

  if counted.has(event) { return false }

  is_missed = @is_win(@cards[event].levels[level], danced.outcome)
    and not @carried_to(danced.competition).is_empty()
  pupil.starts.any(start => start.event == event and start.level > level) and not is_missed
}

fn Life.check_title(self, danced: Performance) -> Text {
  Competition { event, level } = danced.competition
  "Check {danced.date} {danced.feis}, level {level} {@rules.event_name(event)}"
}

// The teacher's records are in order, and then she moves the pupil up in one dance.
test "a raised starting level changes no other event's entries without a warning" (seed: u64) {
  life = random_life(seed)
  results = life.career().history
    .filter(judged => judged.verdict is not :not_allowed(_))
    .map(judged => judged.performance)
  before = Career.new(life.rules, life.pupil, results)
  for dance in 0..life.rules.dances.size {
    for level in before.tracks[dance].start + 1..life.rules.grades.size {
      // A starting level has to stay below her dated moves.
      if life.pupil.moves.any(move => move.to.event == dance and move.to.level <= level) { break }

      var pupil = copy life.pupil
      pupil.starts.retain(start => start.event != dance)
      pupil.starts.push(Competition { event: dance, level })

      raised = Career.new(life.rules, pupil, results)
      first_warning = raised.history.first_where(judged => checks.is_mistake(raised, judged))
      for today in feis_dates() {
        if first_warning is some(warning) and warning.performance.date < today { break }
        for event in 0..life.rules.event_count() {
          if event == dance { continue }
          expect raised.allowed_levels(event, today) == before.allowed_levels(event, today)
        }
      }
    }
  }
}

// Some of her results are listed again up to 30 days later, under another spelling of the feis, and
// all are shuffled. The digit that ends a name says which feis it is.
test "she never wins one competition at one feis twice in 14 days without a warning" (seed: u64) {
  var life = random_life(seed), rng = random.new(seed)
  for danced in copy life.performances {
    for _ in 0..pick(edit rng, [0, 0, 1, 2]) {
      days = pick(edit rng, [1, 2, 13, 14, 15, 30])
      again = Performance {
        ..danced,
        date: danced.date.plus_days(days) else panic("it's within the calendar"),
        feis: danced.feis.replace("feis ", pick(edit rng, ["feis ", "FÉIS-", "Feis"])),
      }

      if not life.performances.any(other => other.date == again.date and is_alike(other, again)) {
        life.performances.push(again)
      }
    }
  }

  rng.shuffle(edit life.performances)
  career = life.career()
  wins = career.history.filter(judged => judged.verdict is :win).map(judged => judged.performance)
  var warnings = List<(Date, Text)>()
  for win in wins {
    latest = wins
        .filter(other => other.date < win.date and is_alike(other, win))
        .map(other => other.date)
        .max()
      else continue
    if latest.plus_days(14) is some(limit) and win.date <= limit {
      warnings.push((win.date, "{life.check_title(win)}: also won on {latest}"))
    }
  }

  for today in feis_dates() {
    if career.age_groups(today).is_empty() { continue }

    expect checks_in(report.entries([career], today)).filter(check => check.contains("also won"))
      == warnings.filter(warning => warning.0 < today).map(warning => warning.1)
  }
}

fn is_alike(a: Performance, b: Performance) -> Bool {
  a.competition == b.competition and a.feis.bytes.last() == b.feis.bytes.last()
}

// Some of her results are listed again under another feis, once or twice, and all are shuffled.
test "she never has several wins in one competition on one day without a warning" (seed: u64) {
  var life = random_life(seed), rng = random.new(seed)
  for danced in copy life.performances {
    for again in 0..pick(edit rng, [0, 0, 1, 2]) {
      life.performances.push(Performance { ..danced, feis: "{danced.feis}, name {again}" })
    }
  }

  rng.shuffle(edit life.performances)
  var model = Model.new(life.rules, life.pupil), warnings = List<Text>()
  for today in feis_dates() {
    model.begin_day(today)
    career = life.career_keeping(kept => kept.date <= today)
    if not career.age_groups(today).is_empty() {
      printed = report.entries([career], today)
      expect printed.count("on one day") == warnings.size
      expect printed.ends_with(warnings.join(""))
    }

    danced = life.performances.filter(kept => kept.date == today)
    for event, card in model.cards {
      for at in model.allowed(event) {
        level = card.levels[at]
        wins = danced.count(
          result => result.competition == Competition { event, level: at }
            and model.is_win(level, result.outcome)
        )
        name = "{level.name} {life.rules.event_name(event)}"
        if wins > 1 {
          warnings.push("  Check {today}, {name}: {wins} wins on one day\n")
        }
      }
    }

    model.end_day(danced)
  }
}

// A result counts here whatever its verdict, since a wrong date can give it a wrong one.
test "results after the date add one last line that counts them, and change nothing else" (
  seed: u64,
) {
  life = random_life(seed)
  career = life.career()
  for today in feis_dates() {
    later = life.performances.count(danced => danced.date > today)
    warning = if later == 0 or career.age_groups(today).is_empty() {
      ""
    } else if later == 1 {
      "  Check 1 result dated after {today}: not counted\n"
    } else {
      "  Check {later} results dated after {today}: not counted\n"
    }

    earlier = life.career_keeping(kept => kept.date < today)
    expect report.entries([career], today) == report.entries([earlier], today) + warning
  }
}
