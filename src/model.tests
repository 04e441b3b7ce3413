// Compares the library with a plain model, on random rulebooks and careers. The model lives through
// the dates in order and keeps a range of levels for each event, as a teacher with a card index
// would. It calls none of the library's rules.
import random { Rng }
import time { Date }
import ./ages { AgeGroup, AgeRule }
import ./career { Career, DatedMove, Judged, Performance, Pupil }
import ./checks
import ./form { Choice, Decision, Entry, Wish, Wishes }
import ./helpers { checks_in, date, is_check_line }
import ./ladder { Day, Level, MoveRule, Track }
import ./moves
import ./needs { Need }
import ./placing { Judging, Merge, MergeKind, MergeRule, Outcome, Standing, Threshold, TieRule }
import ./report
import ./rulebook { Championship, Competition, Dance, Link, Rulebook, Shoe }
import ./syllabus { Listing }

type Card {
  levels: List<Level>,
  lowest: Int,
  highest: Int,
  win_years: List<List<Int>>,  // For each level.
}

type Model {
  rules: Rulebook,
  born: Date,
  moves: List<DatedMove>,
  cards: List<Card>,
  is_admitted: Bool,
  is_champion: Bool,
  age: Int = 0,
}

fn Model.new(rules: Rulebook, pupil: Pupil) -> Model {
  var ladders = rules.dances.map(_ => copy rules.grades[..])
  if rules.championship is some(championship) { ladders.push(championship.levels) }

  var cards = ladders.map(levels => Card {
    levels,
    lowest: 0,
    highest: 0,
    win_years: List.filled(levels.size, List<Int>()),
  })

  for start in pupil.starts {
    cards[start.event].lowest = start.level
    cards[start.event].highest = start.level
  }

  is_placed = pupil.starts.any(start => start.event == rules.dances.size)
  Model {
    rules,
    born: pupil.born,
    moves: pupil.moves,
    cards,
    is_admitted: is_placed,
    is_champion: is_placed,
  }
}

fn Model.begin_day(edit self, today: Date) {
  taken_on = match @rules.age_on {
    :competition_day => today
    :january_1 => Date { year: today.year, month: 1, day: 1 }
    :last_december_31 => Date { year: today.year - 1, month: 12, day: 31 }
  }

  age = @born.months_until(taken_on) / 12
  @age = age
  for move in @moves {
    edit card = @cards[move.to.event]
    if today < move.from or age < card.levels[move.to.level].min_age { continue }

    card.lowest = max(card.lowest, move.to.level)
    card.highest = max(card.highest, move.to.level)
    if move.to.event == @rules.dances.size {
      @is_admitted = true
      @is_champion = true
    }
  }

  for edit card in @cards {
    while card.levels.get(card.highest + 1) is some(next) and age >= next.min_age {
      level = card.levels[card.highest]
      if card.win_years[card.highest].size < level.wins and age <= (level.max_age else age) {
        break
      }

      card.highest += 1
    }

    for at in 0..card.highest {
      level = card.levels[at]
      years = card.win_years[at]
      if years.size < level.wins { continue }
      if level.move_up == :at_once
          or (level.move_up == :next_year and years[level.wins - 1] < today.year)
          or (level.win_limit is some(limit) and years.size >= limit) {
        card.lowest = max(card.lowest, at + 1)
      }
    }
  }

  championship = @rules.championship else return
  var soft = 0, hard = 0
  for at, dance in @rules.dances {
    top = @rules.grades.size - 1
    if dance.counts_for_championship and @cards[at].win_years[top].size >= @rules.grades[top].wins {
      if dance.shoe == :soft { soft += 1 } else { hard += 1 }
    }
  }

  if soft >= championship.soft_shoe and hard >= championship.hard_shoe { @is_admitted = true }
}

fn Model.fits_an_age_group(self) -> Bool {
  @rules.age_groups.any(group => group.min_age <= @age <= (group.max_age else @age))
}

fn Model.allowed(self, event: Int) -> List<Size> {
  if not @fits_an_age_group() { return [] }
  if event == @rules.dances.size and not @is_admitted { return [] }
  if event < @rules.dances.size and @is_champion and @rules.championship?.closes_grades == true {
    return []
  }

  card = @cards[event]
  var allowed = List<Size>()
  for at in card.lowest..=card.highest {
    if card.levels[at].min_age <= @age <= (card.levels[at].max_age else @age) { allowed.push(at) }
  }

  allowed
}

fn Model.is_win(self, level: Level, outcome: Outcome) -> Bool {
  var standing = outcome.overall
  if outcome.merge is some(merge) {
    rule = if merge.kind == :ages {
      @rules.judging.merged_ages
    } else {
      @rules.judging.merged_levels
    }

    if rule == :own_group { standing = merge.own_group }
  }

  var place = standing.place else return false
  if @rules.judging.ties == :lowest_place { place += standing.tied - 1 }
  level.placings.any(placing => place <= placing.places and standing.competed >= placing.competed)
}

// The other dances where a win would count today.
fn Model.carried_to(self, won: Competition) -> List<Size> {
  Competition { event, level } = won
  if event == @rules.dances.size or level == @rules.grades.size - 1 { return [] }

  var others = List<Size>()
  for other, dance in @rules.dances {
    if @rules.links.any(link => link.from == @rules.dances[event].name and link.to == dance.name)
        and @allowed(other).has(level) {
      others.push(other)
    }
  }

  others
}

fn Model.end_day(edit self, performances: [Performance]) {
  morning = copy self
  for performance in performances {
    Competition { event, level } = performance.competition
    if not morning.allowed(event).has(level) { continue }

    @cards[event].lowest = max(@cards[event].lowest, level)
    if event == @rules.dances.size { @is_champion = true }
    if not morning.is_win(@cards[event].levels[level], performance.outcome) { continue }

    @cards[event].win_years[level].push(performance.date.year)
    for other in morning.carried_to(performance.competition) {
      @cards[other].win_years[level].push(performance.date.year)
    }
  }
}

fn pick<T: Copy>(edit rng: Rng, choices: [T]) -> T { choices[rng.below(choices.size)] }

fn random_ladder(edit rng: Rng, size: Int) -> List<Level> {
  var levels = List<Level>(), min_age = 0
  var max_age: Int? = pick(edit rng, [7, 9, none, none])
  for at in 0..size {
    is_top = at == size - 1
    wins = pick(edit rng, [1, 1, 2])
    levels.push(Level {
      name: "level {at}",
      min_age,
      max_age,
      placings: [
        Threshold { places: 1 + rng.below(2), competed: 4 },
        Threshold { places: 3, competed: 8 },
      ],
      wins,
      move_up: if is_top { none } else { pick(edit rng, MoveRule.all) },
      win_limit: if is_top or rng.below(2) == 0 { none } else { wins + rng.below(2) },
    })

    min_age = min(min_age + pick(edit rng, [0, 0, 4, 8]), (max_age else 99) + 1)
    max_age = if max_age is some(oldest) and rng.below(2) == 0 {
      max(oldest + rng.below(3), min_age)
    } else {
      none
    }
  }

  levels
}

fn random_rules(edit rng: Rng) -> Rulebook {
  dances: List<Dance> = [
    Dance { name: "reel", shoe: :soft },
    Dance { name: "slip jig", shoe: :soft, counts_for_championship: rng.below(2) == 0 },
    Dance { name: "hornpipe", shoe: :hard },
  ]

  var links = List<Link>()
  for from in dances {
    for to in dances {
      if from != to and rng.below(5) == 0 { links.push(Link { from: from.name, to: to.name }) }
    }
  }

  championship = Championship {
    soft_shoe: if dances[1].counts_for_championship { rng.below(3) } else { 1 },
    hard_shoe: pick(edit rng, [0, 1, 1]),
    closes_grades: rng.below(2) == 0,
    levels: random_ladder(edit rng, 2),
  }

  Rulebook {
    age_on: pick(edit rng, AgeRule.all),
    age_groups: [
      AgeGroup { name: "young", min_age: 5, max_age: 8 },
      AgeGroup { name: "old", min_age: 8, max_age: 13 },
    ],
    judging: Judging {
      ties: pick(edit rng, TieRule.all),
      merged_ages: pick(edit rng, MergeRule.all),
      merged_levels: pick(edit rng, MergeRule.all),
    },
    dances,
    grades: random_ladder(edit rng, 1 + rng.below(4)),
    links,
    championship: if rng.below(5) == 0 { none } else { championship },
  }
}

fn random_standing(edit rng: Rng, competed: Int) -> Standing {
  place = 1 + rng.below(4)
  tied = pick(edit rng, [1, 1, 2])
  if place + tied - 1 > competed {
    Standing { competed }
  } else {
    Standing { competed, place, tied }
  }
}

fn random_outcome(edit rng: Rng) -> Outcome {
  overall = random_standing(edit rng, 3 + rng.below(7))
  if rng.below(3) > 0 { return Outcome { overall } }

  var own_group = random_standing(edit rng, 1 + rng.below(overall.competed))
  while not own_group.is_within(overall) {
    own_group = random_standing(edit rng, 1 + rng.below(overall.competed))
  }

  Outcome { overall, merge: Merge { kind: pick(edit rng, MergeKind.all), own_group } }
}

// Each year's dates are bunched around New Year and her possible birthdays.
fn feis_dates() -> List<Date> {
  var dates = List<Date>()
  for year in 2024..2030 {
    for day in ["01-01", "01-02", "02-28", "03-01", "07-15", "12-31"] {
      dates.push(date("{year}-{day}"))
    }
  }

  dates
}

// Some moves fall on a feis date, and some on the day before one.
fn random_moves(edit rng: Rng, event: Size, lowest: Size, level_count: Size) -> List<DatedMove> {
  dates = feis_dates()
  var moves = List<DatedMove>(), at = rng.below(dates.size)
  for level in lowest..level_count {
    if at >= dates.size or rng.below(2) == 0 { continue }

    from = dates[at].plus_days(-rng.below(2)) else panic("it's within the calendar")
    moves.push(DatedMove { to: Competition { event, level }, from })
    at += 2 + rng.below(12)
  }

  moves
}

// `allowed` is what the model allowed on each feis date, in each event.
type Life {
  rules: Rulebook,
  pupil: Pupil,
  performances: List<Performance>,
  allowed: List<List<List<Size>>>,
}

// She mostly enters what the model allows, so that she gets far, and sometimes what it doesn't.
fn random_life(seed: u64) -> Life {
  var rng = random.new(seed)
  rules = random_rules(edit rng)
  born = date(pick(edit rng, ["2019-01-01", "2016-02-29", "2018-07-15", "2015-12-31"]))
  var pupil = Pupil { name: "Aoife", born }
  has_moves = rng.below(2) == 0
  for event, card in Model.new(rules, pupil).cards {
    var lowest_move = 0
    if rng.below(5) == 0 {
      level = rng.below(card.levels.size)
      pupil.starts.push(Competition { event, level })
      lowest_move = level + 1
    }

    if has_moves {
      pupil.moves.append(random_moves(edit rng, event, lowest_move, card.levels.size))
    }
  }

  var model = Model.new(rules, pupil)
  var life = Life { rules, pupil, performances: [], allowed: [] }
  for today in feis_dates() {
    model.begin_day(today)
    life.allowed.push(List.filled_by(model.cards.size, event => model.allowed(event)))

    var danced = List<Performance>()
    for feis in 0..rng.below(5) {
      event = rng.below(model.cards.size)
      allowed = model.allowed(event)
      level = if allowed.is_empty() or rng.below(6) == 0 {
        rng.below(model.cards[event].levels.size)
      } else {
        pick(edit rng, allowed)
      }

      danced.push(Performance {
        date: today,
        feis: "feis {feis}",
        competition: Competition { event, level },
        outcome: random_outcome(edit rng),
      })
    }

    model.end_day(danced)
    life.performances.append(danced)
  }

  life
}

fn Life.career(self) -> Career { Career.new(@rules, @pupil, @performances) }

fn Life.career_keeping(self, is_kept: fn(Performance) -> Bool) -> Career {
  Career.new(@rules, @pupil, @performances.filter(is_kept))
}

test "the allowed entries are the model's, in whatever order the results come" (seed: u64) {
  var life = random_life(seed)
  var rng = random.new(seed)
  rng.shuffle(edit life.performances)

  career = life.career()
  for at, today in feis_dates() {
    for event, allowed in life.allowed[at] { expect career.allowed_levels(event, today) == allowed }
  }
}

test "the order of the results changes only the order in which one day's are printed" (seed: u64) {
  life = random_life(seed)
  var rng = random.new(seed), performances = copy life.performances
  rng.shuffle(edit performances)

  listed = life.career()
  shuffled = Career.new(life.rules, life.pupil, performances)
  expect shuffled.history.map(judged => judged.performance.date)
    == life.performances.map(danced => danced.date)
  expect report.placings([shuffled]).lines().sorted() == report.placings([listed]).lines().sorted()
  for year in 2025..=2030 {
    today = date("{year}-01-01")
    expect entries_and_checks(shuffled, today) == entries_and_checks(listed, today)
  }
}

// The lines of her entries as they're printed, and then the "Check" lines, sorted.
fn entries_and_checks(career: Career, today: Date) -> (Text, List<Text>) {
  printed = report.entries([career], today)
  entries = printed.lines().filter(line => not is_check_line(line)).join("\n")
  (entries, checks_in(printed).sorted())
}

test "her level in the reel is the same without the results that no rule links to it" (seed: u64) {
  life = random_life(seed)
  if life.rules.championship?.closes_grades == true { return }

  var linked: List<Text> = ["reel"]
  for _ in life.rules.dances {
    for link in life.rules.links {
      if linked.has(link.to) { linked.push_unique(link.from) }
    }
  }

  career = life.career_keeping(kept => linked.has(life.rules.event_name(kept.competition.event)))
  for at, today in feis_dates() {
    expect career.allowed_levels(0, today) == life.allowed[at][0]
  }
}

test "a compulsory move closes the lower levels on its date, and no sooner" (seed: u64) {
  life = random_life(seed)
  whole_career = life.career()
  for today in feis_dates() {
    career = life.career_keeping(kept => kept.date < today)
    for event in 0..life.rules.event_count() {
      lowest = career.allowed_levels(event, today).first() else continue
      listed = moves.compulsory(whole_career, event, today)

      // Each level that she has been put out of without dancing a higher one is accounted for.
      track = career.tracks[event]
      last_danced = track.appearances.map(mark => mark.level).max() else track.start
      in_force = listed.first_where(move => move.from <= today)
      expect (in_force?.to else last_danced) == lowest

      if listed.first_where(move => move.from > today) is some(next) {
        eve = next.from.plus_days(-1) else panic("it's later than today")
        expect track.refusal(lowest, career.day(eve)) is none
        expect lowest_open(track, career.day(next.from)) == next.to
      } else {
        later = career.day(date("2060-01-01"))
        expect (lowest_open(track, later) else lowest) == lowest
      }
    }
  }
}

fn lowest_open(track: Track, day: Day) -> Int? {
  for level in 0..track.ladder.size {
    if track.refusal(level, day) is none { return level }
  }

  none
}

// Her results before a date, and then some clear wins on it.
fn Life.with_wins(self, today: Date, competition: Competition, count: Int) -> Career {
  outcome = Outcome { overall: Standing { competed: 30, place: 1 } }
  wins = List.filled_by(count, feis => Performance {
    date: today,
    feis: "feis {feis}",
    competition,
    outcome,
  })

  Career.new(@rules, @pupil, @performances.filter(kept => kept.date < today) + wins)
}

test "the wins that she's said to need are enough, and one fewer isn't" (seed: u64) {
  life = random_life(seed)
  career = life.career()

  // Nobody's age changes between these two days.
  for year in 2024..2030 {
    today = date("{year}-07-15")
    tomorrow = date("{year}-07-16")
    for event in 0..life.rules.event_count() {
      level = career.allowed_levels(event, today).last() else continue
      if level == life.rules.levels(event).size - 1 { continue }

      remaining = needs.remaining(career, event, today)
      expect not remaining.is_empty()
      [:wins(at, count), ..] = remaining else continue

      expect at == level
      competition = Competition { event, level }
      expect life.with_wins(today, competition, count)
          .allowed_levels(event, tomorrow)
          .has(level + 1)
        == not remaining.has(:age(level + 1))
      expect not life.with_wins(today, competition, count - 1)
        .allowed_levels(event, tomorrow)
        .has(level + 1)
    }
  }
}

// The model on the morning of a feis date.
fn Life.model_on(self, morning: Date) -> Model {
  var model = Model.new(@rules, @pupil)
  for today in feis_dates() {
    model.begin_day(today)
    if today == morning { break }
    model.end_day(@performances.filter(danced => danced.date == today))
  }

  model
}

fn Model.top_wins_lacking(self, dance: Size) -> Int {
  top = @rules.grades.size - 1
  @rules.grades[top].wins - @cards[dance].win_years[top].size
}

// What stands between her and the championship, in one kind of shoe.
fn Model.prerequisite(self, shoe: Shoe) -> Need? {
  championship = try @rules.championship
  if @is_admitted or @age > (championship.levels.last()?.max_age else @age) { return none }
  if @age > (@rules.grades.last()?.max_age else @age) { return none }

  var count = if shoe == :soft { championship.soft_shoe } else { championship.hard_shoe }
  var among = List<Size>()
  for at, dance in @rules.dances {
    if dance.shoe != shoe or not dance.counts_for_championship { continue }
    if @top_wins_lacking(at) > 0 { among.push(at) } else { count -= 1 }
  }

  if count > 0 { :dances(shoe, count, among) } else { none }
}

test "the dances and wins that she's said to need for the championship are the model's" (
  seed: u64,
) {
  life = random_life(seed)
  if life.rules.championship is none { return }

  career = life.career()
  for year in 2024..2030 {
    today = date("{year}-07-15")
    model = life.model_on(today)
    prerequisites = Shoe.all.filter_map(shoe => model.prerequisite(shoe))
    expect needs.remaining(career, life.rules.dances.size, today)
        .filter(need => need is :dances(_, _, _))
      == prerequisites

    for dance in 0..life.rules.dances.size {
      if not model.allowed(dance).has(life.rules.grades.size - 1) { continue }

      would_help = prerequisites.any(need => need is :dances(_, _, among) and among.has(dance))
      expect needs.remaining(career, dance, today)
        == if would_help { [Need.top_grade_wins(model.top_wins_lacking(dance))] } else { [] }
    }
  }
}

// The teacher's records are in order, and then she moves the pupil up in one dance.
test "a raised starting level changes no other event's entries without a warning" (seed: u64) {
  life = random_life(seed)
  results = life.career().history
    .filter(judged => judged.verdict is not :not_allowed(_))
    .map(judged => judged.performance)
  before = Career.new(life.rules, life.pupil, results)
  for dance in 0..life.rules.dances.size {
    for level in before.tracks[dance].start + 1..life.rules.grades.size {
      // A starting level has to stay below her dated moves.
      if life.pupil.moves.any(move => move.to.event == dance and move.to.level <= level) { break }

      var pupil = copy life.pupil
      pupil.starts.retain(start => start.event != dance)
      pupil.starts.push(Competition { event: dance, level })

      raised = Career.new(life.rules, pupil, results)
      first_warning = raised.history.first_where(judged => checks.is_mistake(raised, judged))
      for today in feis_dates() {
        if first_warning is some(warning) and warning.performance.date < today { break }
        for event in 0..life.rules.event_count() {
          if event == dance { continue }
          expect raised.allowed_levels(event, today) == before.allowed_levels(event, today)
        }
      }
    }
  }
}

// Whether a result of today's that doesn't count could be from before she had her starting levels.
// `counted` has the events where an earlier day's result has counted.
fn Model.may_be_old(self, pupil: Pupil, danced: Performance, counted: Set<Size>) -> Bool {
  Competition { event, level } = danced.competition
  moves = @moves.filter(
    move => move.from <= danced.date and @age >= @cards[move.to.event].levels[move.to.level].min_age
  )
  if moves.any(move => move.to.event == event and move.to.level > level) { return false }
  if not @fits_an_age_group() { return false }

  championship = @rules.dances.size
  if event != championship and @is_champion and @rules.championship?.closes_grades == true {
    return pupil.starts.any(start => start.event == championship)
      and moves.all(move => move.to.event != championship)
  }

  if counted.has(event) { return false }

  is_missed = @is_win(@cards[event].levels[level], danced.outcome)
    and not @carried_to(danced.competition).is_empty()
  pupil.starts.any(start => start.event == event and start.level > level) and not is_missed
}

test "every result that doesn't count is flagged, unless it could be from before her records" (
  seed: u64,
) {
  life = random_life(seed)
  careers = [life.career()]
  var model = Model.new(life.rules, life.pupil), counted = Set<Size>(), flagged = List<Text>()
  for today in feis_dates() {
    model.begin_day(today)
    if model.fits_an_age_group() {
      expect checks_in(report.entries(careers, today))
          .filter(check => check.contains(": not counted, "))
          .map(check => "{check.cut(':').0}")
        == flagged
    }

    results = life.performances.filter(kept => kept.date == today)
    earlier = copy counted
    for danced in results {
      if model.allowed(danced.competition.event).has(danced.competition.level) {
        counted.add(danced.competition.event)
      } else if not model.may_be_old(life.pupil, danced, earlier) {
        flagged.push(life.check_title(danced))
      }
    }

    model.end_day(results)
  }
}

fn Life.check_title(self, danced: Performance) -> Text {
  Competition { event, level } = danced.competition
  "Check {danced.date} {danced.feis}, level {level} {@rules.event_name(event)}"
}

// Some of her results are listed again under another feis, once or twice, and all are shuffled.
test "she never has several wins in one competition on one day without a warning" (seed: u64) {
  var life = random_life(seed), rng = random.new(seed)
  for danced in copy life.performances {
    for again in 0..pick(edit rng, [0, 0, 1, 2]) {
      life.performances.push(Performance { ..danced, feis: "{danced.feis}, name {again}" })
    }
  }

  rng.shuffle(edit life.performances)
  var model = Model.new(life.rules, life.pupil), warnings = List<Text>()
  for today in feis_dates() {
    model.begin_day(today)
    career = life.career_keeping(kept => kept.date <= today)
    if not career.age_groups(today).is_empty() {
      printed = report.entries([career], today)
      expect printed.count("on one day") == warnings.size
      expect printed.ends_with(warnings.join(""))
    }

    danced = life.performances.filter(kept => kept.date == today)
    for event, card in model.cards {
      for at in model.allowed(event) {
        level = card.levels[at]
        wins = danced.count(
          result => result.competition == Competition { event, level: at }
            and model.is_win(level, result.outcome)
        )
        name = "{level.name} {life.rules.event_name(event)}"
        if wins > 1 {
          warnings.push("  Check {today}, {name}: {wins} wins on one day\n")
        }
      }
    }

    model.end_day(danced)
  }
}

// Some of her results are listed again up to 30 days later, under another spelling of the feis, and
// all are shuffled. The digit that ends a name says which feis it is.
test "she never wins one competition at one feis twice in 14 days without a warning" (seed: u64) {
  var life = random_life(seed), rng = random.new(seed)
  for danced in copy life.performances {
    for _ in 0..pick(edit rng, [0, 0, 1, 2]) {
      days = pick(edit rng, [1, 2, 13, 14, 15, 30])
      again = Performance {
        ..danced,
        date: danced.date.plus_days(days) else panic("it's within the calendar"),
        feis: danced.feis.replace("feis ", pick(edit rng, ["feis ", "FÉIS-", "Feis"])),
      }

      if not life.performances.any(other => other.date == again.date and is_alike(other, again)) {
        life.performances.push(again)
      }
    }
  }

  rng.shuffle(edit life.performances)
  career = life.career()
  wins = career.history.filter(judged => judged.verdict is :win).map(judged => judged.performance)
  var warnings = List<(Date, Text)>()
  for win in wins {
    latest = wins
        .filter(other => other.date < win.date and is_alike(other, win))
        .map(other => other.date)
        .max()
      else continue
    if latest.plus_days(14) is some(limit) and win.date <= limit {
      warnings.push((win.date, "{life.check_title(win)}: also won on {latest}"))
    }
  }

  for today in feis_dates() {
    if career.age_groups(today).is_empty() { continue }

    expect checks_in(report.entries([career], today)).filter(check => check.contains("also won"))
      == warnings.filter(warning => warning.0 < today).map(warning => warning.1)
  }
}

fn is_alike(a: Performance, b: Performance) -> Bool {
  a.competition == b.competition and a.feis.bytes.last() == b.feis.bytes.last()
}

// A result counts here whatever its verdict, since a wrong date can give it a wrong one.
test "results after the date add one last line that counts them, and change nothing else" (
  seed: u64,
) {
  life = random_life(seed)
  career = life.career()
  for today in feis_dates() {
    later = life.performances.count(danced => danced.date > today)
    warning = if later == 0 or career.age_groups(today).is_empty() {
      ""
    } else if later == 1 {
      "  Check 1 result dated after {today}: not counted\n"
    } else {
      "  Check {later} results dated after {today}: not counted\n"
    }

    earlier = life.career_keeping(kept => kept.date < today)
    expect report.entries([career], today) == report.entries([earlier], today) + warning
  }
}

test "a dated move changes no need, verdict or warning until it takes effect, and never moves her down" (
  seed: u64,
) {
  life = random_life(seed)
  moved = life.career()
  for move in life.pupil.moves {
    pupil = Pupil { ..life.pupil, moves: life.pupil.moves.filter(other => other != move) }
    unmoved = Career.new(life.rules, pupil, life.performances)
    min_age = life.rules.level(move.to).min_age
    for today in feis_dates() {
      if today >= move.from and moved.day(today).age >= min_age {
        // This is the first feis since the move, so she has the same wins with it and without.
        allowed = moved.allowed_levels(move.to.event, today)
        for level in unmoved.allowed_levels(move.to.event, today) {
          expect allowed.has(level) == (level >= move.to.level)
        }

        break
      }

      expect moved.findings(today) == unmoved.findings(today)
      for event in 0..life.rules.event_count() {
        expect needs.remaining(moved, event, today) == needs.remaining(unmoved, event, today)
      }
    }
  }
}

// All that's said of one day's results.
fn Career.findings(self, today: Date) -> List<(Judged, Bool, List<Size>)> {
  @history
    .filter(judged => judged.performance.date == today)
    .map(judged => (judged, checks.is_mistake(self, judged), @missed_links(judged)))
}

// Few events, levels and ages are drawn from, so that listings often overlap or tie.
fn random_syllabus(edit rng: Rng, rules: Rulebook) -> List<Listing> {
  var listings = List<Listing>()
  for number in 0..rng.below(30) {
    event = rng.below(rules.event_count())
    var levels = List<Size>()
    for _ in 0..=rng.below(3) { levels.push(rng.below(rules.levels(event).size)) }

    min_age = pick(edit rng, [0, 0, 7, 9])
    max_age: Int? = pick(edit rng, [9, 11, none])
    listings.push(Listing { number: "{number}", event, levels, min_age, max_age })
  }

  listings
}

fn random_wishes(edit rng: Rng, rules: Rulebook, listings: [Listing]) -> Wishes {
  var named = List<Wish>()
  for event in 0..rules.event_count() {
    held = listings.filter(listing => listing.event == event)
    match rng.below(7) {
      0 if held.size > 0 => named.push(:number(pick(edit rng, held)))
      1 => named.push(:dance(event))
      2 => named.push(:level(Competition { event, level: rng.below(rules.levels(event).size) }))
      else => {}
    }
  }

  rng.shuffle(edit named)
  Wishes { named, wants_rest: rng.below(4) > 0 }
}

// The career only supplies the reason that a level isn't offered, which `placings` words.
fn Model.form(
  self,
  career: Career,
  listings: [Listing],
  wishes: Wishes,
  today: Date,
) -> List<Choice> {
  var asked = wishes.named.map(wish => match wish {
    :number(listing) => (listing.event, wish, true)
    :dance(event) => (event, wish, true)
    :level(competition) => (competition.event, wish, true)
  })

  if wishes.wants_rest {
    rest = Set.of(listings.map(listing => listing.event))
      .filter(event => asked.all(row => row.0 != event))
    offered = rest.filter(event => @allowed(event).size > 0)
    for event in if asked.size + offered.size == 0 { rest } else { offered } {
      asked.push((event, :dance(event), false))
    }
  }

  asked.sorted_by(row => row.0).map(((event, wish, is_named)) => Choice {
    event,
    decision: @decision(career, listings, event, wish, is_named, today),
  })
}

fn Model.decision(
  self,
  career: Career,
  listings: [Listing],
  event: Size,
  wish: Wish,
  is_named: Bool,
  today: Date,
) -> Decision {
  offered = @allowed(event)
  candidates: List<Size> = match wish {
    :number(listing) => listing.levels.sorted()
    :dance(_) => if offered.is_empty() { [Size(@cards[event].highest)] } else { offered }
    :level(competition) => [competition.level]
  }

  level = candidates.first_where(candidate => offered.has(candidate)) else {
    refusal = career.refusal(Competition { event, level: candidates[0] }, today)
    return :not_entered(:not_offered(refusal else panic("the model doesn't offer it")))
  }

  closes_grades =
    event == @rules.dances.size and @rules.championship?.closes_grades == true and not @is_champion
  if closes_grades and not is_named { return :not_entered(:would_close_grades) }

  var fitting = listings.filter(
    listing => listing.event == event
      and listing.levels.has(level)
      and listing.min_age <= @age <= (listing.max_age else 99)
  )
  if wish is :number(named) {
    if not fitting.has(named) { return :not_entered(:wrong_age(named)) }
    fitting = [named]
  }

  lowest_max = fitting.map(listing => listing.max_age else 99).min()
    else return :not_entered(:no_competition(level, @age))
  fitting.retain(listing => (listing.max_age else 99) == lowest_max)
  highest_min = fitting.map(listing => listing.min_age).max()
  fitting.retain(listing => listing.min_age == highest_min)

  closes = offered.filter(lower => lower < level)
  :entered(Entry { listing: fitting[0], level, closes, closes_grades })
}

test "her form is the model's, and has the Check lines of her entries" (seed: u64) {
  life = random_life(seed)
  careers = [life.career()]
  var rng = random.new(seed)
  for today in feis_dates() {
    listings = random_syllabus(edit rng, life.rules)
    wishes = random_wishes(edit rng, life.rules, listings)
    expect form.choices(careers[0], listings, wishes, today)
      == life.model_on(today).form(careers[0], listings, wishes, today)

    if wishes == Wishes {} { continue }
    printed = report.entry_form(form.sections(careers, listings, [wishes], today), today)
    checks = checks_in(report.entries(careers, today))
    expect checks_in(printed) == checks
    expect printed.ends_with(", {checks.size} to check\n")
  }
}

// A feis of up to this many days. They're feis dates, so that things often change between them.
fn days_from(first_day: Date, count: Size) -> List<Date> {
  copy feis_dates().filter(day => day >= first_day).first_items(count)
}

// A feis of one day gives no dates.
fn random_dated_syllabus(edit rng: Rng, rules: Rulebook, days: [Date]) -> List<Listing> {
  var listings = random_syllabus(edit rng, rules)
  for edit listing in listings {
    if days.size > 1 and rng.below(5) > 0 { listing.date = pick(edit rng, days) }
  }

  listings
}

test "over several days, she has the best of the entries that each competition alone would give" (
  seed: u64,
) {
  life = random_life(seed)
  career = life.career()
  var rng = random.new(seed)
  for today in feis_dates() {
    days = days_from(today, 3)
    models = Map.of(days, day => (day, life.model_on(day)))
    listings = random_dated_syllabus(edit rng, life.rules, days)
    wishes = random_wishes(edit rng, life.rules, listings)
    choices = form.choices(career, listings, wishes, today)

    // The championship comes first, since it may close the grades.
    var last_day = days[days.size - 1]
    for event in reverse 0..life.rules.event_count() {
      named = wishes.named.first_where(wish => wish.event() == event)
      if named is none and not wishes.wants_rest { continue }

      wish = named else Wish.dance(event)
      var possible = List<Entry>()
      for listing in listings {
        day = listing.date else today
        if day > last_day or (wish is :number(only) and listing != only) { continue }

        alone = models[day].decision(career, [listing], event, wish, named is not none, day)
        if alone is :entered(entry) { possible.push(entry) }
      }

      possible.sort_by(entry => (entry.listing.max_age else 99, -entry.listing.min_age))
      decision = choices.first_where(choice => choice.event == event)?.decision
      if possible.first() is some(best) {
        expect decision == Decision.entered(best)
        if best.closes_grades { last_day = best.listing.date else today }
      } else {
        expect decision is not some(:entered(_))
      }
    }
  }
}

test "a dance that's held on one later day has the line that a feis on that day would give" (
  seed: u64,
) {
  life = random_life(seed)
  career = life.career()
  var rng = random.new(seed)
  for today in feis_dates() {
    day = pick(edit rng, days_from(today, 3))
    listings =
      random_syllabus(edit rng, life.rules).map(listing => Listing { ..listing, date: day })
    var wishes = random_wishes(edit rng, life.rules, listings)

    // A wish for what the feis doesn't hold has no day but the first.
    wishes.named.retain(wish => listings.any(listing => {
      listing.event == wish.event()
        and not (wish is :level(named) and not listing.levels.has(named.level))
    }))

    expect form.choices(career, listings, wishes, today)
      == life.model_on(day).form(career, listings, wishes, day)
  }
}

test "a form checks every result that can decide an entry, and counts none that it says it didn't" (
  seed: u64,
) {
  life = random_life(seed)
  careers = [life.career()]
  var rng = random.new(seed)
  for today in feis_dates() {
    var listings = random_dated_syllabus(edit rng, life.rules, days_from(today, 3))
    wishes = random_wishes(edit rng, life.rules, listings)

    // The library's caller can name a competition without listing it.
    if rng.below(4) == 0 { listings.truncate(1) }

    sections = form.sections(careers, listings, [wishes], today)
    [section] = sections else continue
    printed = report.entry_form(sections, today)
    checks = checks_in(printed)
    expect printed.ends_with(", {checks.size} to check\n")

    for choice in section.choices {
      :entered(entry) = choice.decision else continue
      for check in checks_in(report.entries(careers, entry.listing.date else today)) {
        expect checks.has(check) or check.contains("dated after")
      }
    }

    for day in days_from(today, 3) {
      if not printed.contains("dated after {day}: not counted") { continue }

      counted = life.career_keeping(kept => kept.date <= day)
      expect form.choices(counted, listings, wishes, today) == section.choices
    }
  }
}

test "both outputs show each entry on the day that the syllabus gives its number" (seed: u64) {
  life = random_life(seed)
  careers = [life.career()]
  var rng = random.new(seed)
  for today in feis_dates() {
    listings = random_dated_syllabus(edit rng, life.rules, days_from(today, 3))
    wishes = random_wishes(edit rng, life.rules, listings)
    sections = form.sections(careers, listings, [wishes], today)
    printed = report.entry_form(sections, today)
    lines = printed.lines().filter(line => line.contains("  level "))
    sheet = report.entry_csv(sections, listings, today)
    rows = sheet.lines().map(row => row.split(',').list())
    expect rows.size == lines.size + 1

    is_dated = listings.any(listing => listing.date is not none)
    expect rows.all(row => row.size == if is_dated { 6 } else { 5 })
    for at, line in lines {
      row = rows[at + 1]
      day = listings.first_where(listing => listing.number == row[2])?.date else today
      if is_dated { expect row[5] == "{day}" }

      (entry, _) = line.cut(',')
      when = if day > today { " on {day}" } else { "" }
      expect entry.words().list().join(" ") == "{row[3]} {row[2]} {row[4]}{when}"
    }
  }
}

test "dancing her form unplaced closes just what it says, and only where that was named" (
  seed: u64,
) {
  dance_her_forms(seed, day_count: 1)
}

test "she may dance all of a form of several days, and it closes just what it says" (seed: u64) {
  dance_her_forms(seed, day_count: 3)
}

// This doesn't ask how the form was filled in. She dances all of it, and then has no more results.
fn dance_her_forms(seed: u64, day_count: Size) {
  life = random_life(seed)
  var rng = random.new(seed)
  for today in feis_dates() {
    earlier = life.performances.filter(danced => danced.date < today)
    stayed_home = Career.new(life.rules, life.pupil, earlier)
    feis_days = days_from(today, day_count)
    listings = random_dated_syllabus(edit rng, life.rules, feis_days)
    wishes = random_wishes(edit rng, life.rules, listings)

    var danced = List<Performance>(), said_to_close = List<Competition>()
    for choice in form.choices(stayed_home, listings, wishes, today) {
      :entered(entry) = choice.decision else continue
      event = choice.event
      danced.push(Performance {
        date: entry.listing.date else today,
        feis: "feis",
        competition: Competition { event, level: entry.level },
        outcome: Outcome { overall: Standing { competed: 9 } },
      })

      wish = wishes.named.first_where(named => named.event() == event)
      for level in entry.closes {
        expect wish is some(:number(_) | :level(_))
        said_to_close.push(Competition { event, level })
      }

      if entry.closes_grades {
        expect wish is not none
        for dance in 0..life.rules.dances.size {
          for level in 0..life.rules.grades.size {
            said_to_close.push(Competition { event: dance, level })
          }
        }
      }
    }

    went = Career.new(life.rules, life.pupil, earlier + danced)
    expect went.history[earlier.size..].all(judged => judged.verdict == :no_win(:unplaced))
    for days in [1, 200, 400, 1500] {
      later = feis_days[feis_days.size - 1].plus_days(days) else panic("it's within the calendar")
      for event in 0..life.rules.event_count() {
        expect went.allowed_levels(event, later)
          == stayed_home.allowed_levels(event, later)
            .filter(level => not said_to_close.has(Competition { event, level }))
      }
    }
  }
}
