// Her levels, moves and needs, on random careers. A test compares them with the model, or with what
// the library answers once one thing is changed.
import random
import time { Date }
import /src/career { Career, Judged, Performance, Pupil }
import /src/checks
import /src/helpers { checks_in, date, is_check_line }
import /src/ladder { Day, Track }
import /src/moves
import /src/needs { Need }
import /src/placing { Outcome, Standing }
import /src/report
import /src/rulebook { Competition, Shoe }
import ./generators { Life, feis_dates, random_life }
import ./model { Model }

test "the allowed entries are the model's, in whatever order the results come" (seed: u64) {
  var life = random_life(seed)
  var rng = random.new(seed)
  rng.shuffle(edit life.performances)

  career = life.career()
  for at, today in feis_dates() {
    for event, allowed in life.allowed[at] { expect career.allowed_levels(event, today) == allowed }
  }
}

test "the order of the results changes only the order in which one day's are printed" (seed: u64) {
  life = random_life(seed)
  var rng = random.new(seed), performances = copy life.performances
  rng.shuffle(edit performances)

  listed = life.career()
  shuffled = Career.new(life.rules, life.pupil, performances)
  expect shuffled.history.map(judged => judged.performance.date)
    == life.performances.map(danced => danced.date)
  expect report.placings([shuffled]).lines().sorted() == report.placings([listed]).lines().sorted()
  for year in 2025..=2030 {
    today = date("{year}-01-01")
    expect entries_and_checks(shuffled, today) == entries_and_checks(listed, today)
  }
}

// The lines of her entries as they're printed, and then the "Check" lines, sorted.
fn entries_and_checks(career: Career, today: Date) -> (Text, List<Text>) {
  printed = report.entries([career], today)
  entries = printed.lines().filter(line => not is_check_line(line)).join("\n")
  (entries, checks_in(printed).sorted())
}

test "her level in the reel is the same without the results that no rule links to it" (seed: u64) {
  life = random_life(seed)
  if life.rules.championship?.closes_grades == true { return }

  var linked: List<Text> = ["reel"]
  for _ in life.rules.dances {
    for link in life.rules.links {
      if linked.has(link.to) { linked.push_unique(link.from) }
    }
  }

  career = life.career_keeping(kept => linked.has(life.rules.event_name(kept.competition.event)))
  for at, today in feis_dates() {
    expect career.allowed_levels(0, today) == life.allowed[at][0]
  }
}

test "a compulsory move closes the lower levels on its date, and no sooner" (seed: u64) {
  life = random_life(seed)
  whole_career = life.career()
  for today in feis_dates() {
    career = life.career_keeping(kept => kept.date < today)
    for event in 0..life.rules.event_count() {
      lowest = career.allowed_levels(event, today).first() else continue
      listed = moves.compulsory(whole_career, event, today)

      // Each level that she has been put out of without dancing a higher one is accounted for.
      track = career.tracks[event]
      last_danced = track.appearances.map(mark => mark.level).max() else track.start
      in_force = listed.first_where(move => move.from <= today)
      expect (in_force?.to else last_danced) == lowest

      if listed.first_where(move => move.from > today) is some(next) {
        eve = next.from.plus_days(-1) else panic("it's later than today")
        expect track.refusal(lowest, career.day(eve)) is none
        expect lowest_open(track, career.day(next.from)) == next.to
      } else {
        later = career.day(date("2060-01-01"))
        expect (lowest_open(track, later) else lowest) == lowest
      }
    }
  }
}

fn lowest_open(track: Track, day: Day) -> Int? {
  for level in 0..track.ladder.size {
    if track.refusal(level, day) is none { return level }
  }

  none
}

test "a dated move changes no need, verdict or warning until it takes effect, and never moves her down" (
  seed: u64,
) {
  life = random_life(seed)
  moved = life.career()
  for move in life.pupil.moves {
    pupil = Pupil { ..life.pupil, moves: life.pupil.moves.filter(other => other != move) }
    unmoved = Career.new(life.rules, pupil, life.performances)
    min_age = life.rules.level(move.to).min_age
    for today in feis_dates() {
      if today >= move.from and moved.day(today).age >= min_age {
        // This is the first feis since the move, so she has the same wins with it and without.
        allowed = moved.allowed_levels(move.to.event, today)
        for level in unmoved.allowed_levels(move.to.event, today) {
          expect allowed.has(level) == (level >= move.to.level)
        }

        break
      }

      expect moved.findings(today) == unmoved.findings(today)
      for event in 0..life.rules.event_count() {
        expect needs.remaining(moved, event, today) == needs.remaining(unmoved, event, today)
      }
    }
  }
}

// All that's said of one day's results.
fn Career.findings(self, today: Date) -> List<(Judged, Bool, List<Size>)> {
  @history
    .filter(judged => judged.performance.date == today)
    .map(judged => (judged, checks.is_mistake(self, judged), @missed_links(judged)))
}

test "the wins that she's said to need are enough, and one fewer isn't" (seed: u64) {
  life = random_life(seed)
  career = life.career()

  // Nobody's age changes between these two days.
  for year in 2024..2030 {
    today = date("{year}-07-15")
    tomorrow = date("{year}-07-16")
    for event in 0..life.rules.event_count() {
      level = career.allowed_levels(event, today).last() else continue
      if level == life.rules.levels(event).size - 1 { continue }

      remaining = needs.remaining(career, event, today)
      expect not remaining.is_empty()
      [:wins(at, count), ..] = remaining else continue

      expect at == level
      competition = Competition { event, level }
      expect life.with_wins(today, competition, count)
          .allowed_levels(event, tomorrow)
          .has(level + 1)
        == not remaining.has(:age(level + 1))
      expect not life.with_wins(today, competition, count - 1)
        .allowed_levels(event, tomorrow)
        .has(level + 1)
    }
  }
}

// Her results before a date, and then some clear wins on it.
fn Life.with_wins(self, today: Date, competition: Competition, count: Int) -> Career {
  outcome = Outcome { overall: Standing { competed: 30, place: 1 } }
  wins = List.filled_by(count, feis => Performance {
    date: today,
    feis: "feis {feis}",
    competition,
    outcome,
  })

  Career.new(@rules, @pupil, @performances.filter(kept => kept.date < today) + wins)
}

test "the dances and wins that she's said to need for the championship are the model's" (
  seed: u64,
) {
  life = random_life(seed)
  if life.rules.championship is none { return }

  career = life.career()
  for year in 2024..2030 {
    today = date("{year}-07-15")
    model = life.model_on(today)
    prerequisites = Shoe.all.filter_map(shoe => model.prerequisite(shoe))
    expect needs.remaining(career, life.rules.dances.size, today)
        .filter(need => need is :dances(_, _, _))
      == prerequisites

    for dance in 0..life.rules.dances.size {
      if not model.allowed(dance).has(life.rules.grades.size - 1) { continue }

      would_help = prerequisites.any(need => need is :dances(_, _, among) and among.has(dance))
      expect needs.remaining(career, dance, today)
        == if would_help { [Need.top_grade_wins(model.top_wins_lacking(dance))] } else { [] }
    }
  }
}

// What stands between her and the championship, in one kind of shoe.
fn Model.prerequisite(self, shoe: Shoe) -> Need? {
  championship = try @rules.championship
  if @is_admitted or @age > (championship.levels.last()?.max_age else @age) { return none }
  if @age > (@rules.grades.last()?.max_age else @age) { return none }

  var count = if shoe == :soft { championship.soft_shoe } else { championship.hard_shoe }
  var among = List<Size>()
  for at, dance in @rules.dances {
    if dance.shoe != shoe or not dance.counts_for_championship { continue }
    if @top_wins_lacking(at) > 0 { among.push(at) } else { count -= 1 }
  }

  if count > 0 { :dances(shoe, count, among) } else { none }
}

fn Model.top_wins_lacking(self, dance: Size) -> Int {
  top = @rules.grades.size - 1
  @rules.grades[top].wins - @cards[dance].win_years[top].size
}
