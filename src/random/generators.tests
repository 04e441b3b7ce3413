// Random rulebooks, careers, syllabuses and wishes, for the tests in this folder.
import random { Rng }
import time { Date }
import /src/ages { AgeGroup, AgeRule }
import /src/career { Career, DatedMove, Performance, Pupil }
import /src/form { Wish, Wishes }
import /src/helpers { date }
import /src/ladder { Level, MoveRule }
import /src/placing { Judging, Merge, MergeKind, MergeRule, Outcome, Standing, Threshold, TieRule }
import /src/rulebook { Championship, Competition, Dance, Link, Rulebook }
import /src/syllabus { Listing }
import ./model { Model }

pub fn pick<T: Copy>(edit rng: Rng, choices: [T]) -> T { choices[rng.below(choices.size)] }

fn random_ladder(edit rng: Rng, size: Int) -> List<Level> {
  var levels = List<Level>(), min_age = 0
  var max_age: Int? = pick(edit rng, [7, 9, none, none])
  for at in 0..size {
    is_top = at == size - 1
    wins = pick(edit rng, [1, 1, 2])
    levels.push(Level {
      name: "level {at}",
      min_age,
      max_age,
      placings: [
        Threshold { places: 1 + rng.below(2), competed: 4 },
        Threshold { places: 3, competed: 8 },
      ],
      wins,
      move_up: if is_top { none } else { pick(edit rng, MoveRule.all) },
      win_limit: if is_top or rng.below(2) == 0 { none } else { wins + rng.below(2) },
    })

    min_age = min(min_age + pick(edit rng, [0, 0, 4, 8]), (max_age else 99) + 1)
    max_age = if max_age is some(oldest) and rng.below(2) == 0 {
      max(oldest + rng.below(3), min_age)
    } else {
      none
    }
  }

  levels
}

fn random_rules(edit rng: Rng) -> Rulebook {
  dances: List<Dance> = [
    Dance { name: "reel", shoe: :soft },
    Dance { name: "slip jig", shoe: :soft, counts_for_championship: rng.below(2) == 0 },
    Dance { name: "hornpipe", shoe: :hard },
  ]

  var links = List<Link>()
  for from in dances {
    for to in dances {
      if from != to and rng.below(5) == 0 { links.push(Link { from: from.name, to: to.name }) }
    }
  }

  championship = Championship {
    soft_shoe: if dances[1].counts_for_championship { rng.below(3) } else { 1 },
    hard_shoe: pick(edit rng, [0, 1, 1]),
    closes_grades: rng.below(2) == 0,
    levels: random_ladder(edit rng, 2),
  }

  Rulebook {
    age_on: pick(edit rng, AgeRule.all),
    age_groups: [
      AgeGroup { name: "young", min_age: 5, max_age: 8 },
      AgeGroup { name: "old", min_age: 8, max_age: 13 },
    ],
    judging: Judging {
      ties: pick(edit rng, TieRule.all),
      merged_ages: pick(edit rng, MergeRule.all),
      merged_levels: pick(edit rng, MergeRule.all),
    },
    dances,
    grades: random_ladder(edit rng, 1 + rng.below(4)),
    links,
    championship: if rng.below(5) == 0 { none } else { championship },
  }
}

fn random_standing(edit rng: Rng, competed: Int) -> Standing {
  place = 1 + rng.below(4)
  tied = pick(edit rng, [1, 1, 2])
  if place + tied - 1 > competed {
    Standing { competed }
  } else {
    Standing { competed, place, tied }
  }
}

fn random_outcome(edit rng: Rng) -> Outcome {
  overall = random_standing(edit rng, 3 + rng.below(7))
  if rng.below(3) > 0 { return Outcome { overall } }

  var own_group = random_standing(edit rng, 1 + rng.below(overall.competed))
  while not own_group.is_within(overall) {
    own_group = random_standing(edit rng, 1 + rng.below(overall.competed))
  }

  Outcome { overall, merge: Merge { kind: pick(edit rng, MergeKind.all), own_group } }
}

// Each year's dates are bunched around New Year and her possible birthdays.
pub fn feis_dates() -> List<Date> {
  var dates = List<Date>()
  for year in 2024..2030 {
    for day in ["01-01", "01-02", "02-28", "03-01", "07-15", "12-31"] {
      dates.push(date("{year}-{day}"))
    }
  }

  dates
}

// Some moves fall on a feis date, and some on the day before one.
fn random_moves(edit rng: Rng, event: Size, lowest: Size, level_count: Size) -> List<DatedMove> {
  dates = feis_dates()
  var moves = List<DatedMove>(), at = rng.below(dates.size)
  for level in lowest..level_count {
    if at >= dates.size or rng.below(2) == 0 { continue }

    from = dates[at].plus_days(-rng.below(2)) else panic("it's within the calendar")
    moves.push(DatedMove { to: Competition { event, level }, from })
    at += 2 + rng.below(12)
  }

  moves
}

// `allowed` is what the model allowed on each feis date, in each event.
pub data Life {
  rules: Rulebook,
  pupil: Pupil,
  performances: List<Performance>,
  allowed: List<List<List<Size>>>,
}

// She mostly enters what the model allows, so that she gets far, and sometimes what it doesn't.
pub fn random_life(seed: u64) -> Life {
  var rng = random.new(seed)
  rules = random_rules(edit rng)
  born = date(pick(edit rng, ["2019-01-01", "2016-02-29", "2018-07-15", "2015-12-31"]))
  var pupil = Pupil { name: "Aoife", born }
  has_moves = rng.below(2) == 0
  for event, card in Model.new(rules, pupil).cards {
    var lowest_move = 0
    if rng.below(5) == 0 {
      level = rng.below(card.levels.size)
      pupil.starts.push(Competition { event, level })
      lowest_move = level + 1
    }

    if has_moves {
      pupil.moves.append(random_moves(edit rng, event, lowest_move, card.levels.size))
    }
  }

  var model = Model.new(rules, pupil)
  var life = Life { rules, pupil, performances: [], allowed: [] }
  for today in feis_dates() {
    model.begin_day(today)
    life.allowed.push(List.filled_by(model.cards.size, event => model.allowed(event)))

    var danced = List<Performance>()
    for feis in 0..rng.below(5) {
      event = rng.below(model.cards.size)
      allowed = model.allowed(event)
      level = if allowed.is_empty() or rng.below(6) == 0 {
        rng.below(model.cards[event].levels.size)
      } else {
        pick(edit rng, allowed)
      }

      danced.push(Performance {
        date: today,
        feis: "feis {feis}",
        competition: Competition { event, level },
        outcome: random_outcome(edit rng),
      })
    }

    model.end_day(danced)
    life.performances.append(danced)
  }

  life
}

pub fn Life.career(self) -> Career { Career.new(@rules, @pupil, @performances) }

pub fn Life.career_keeping(self, is_kept: fn(Performance) -> Bool) -> Career {
  Career.new(@rules, @pupil, @performances.filter(is_kept))
}

// The model on the morning of a feis date.
pub fn Life.model_on(self, morning: Date) -> Model {
  var model = Model.new(@rules, @pupil)
  for today in feis_dates() {
    model.begin_day(today)
    if today == morning { break }
    model.end_day(@performances.filter(danced => danced.date == today))
  }

  model
}

// Few events, levels and ages are drawn from, so that listings often overlap or tie.
pub fn random_syllabus(edit rng: Rng, rules: Rulebook) -> List<Listing> {
  var listings = List<Listing>()
  for number in 0..rng.below(30) {
    event = rng.below(rules.event_count())
    var levels = List<Size>()
    for _ in 0..=rng.below(3) { levels.push(rng.below(rules.levels(event).size)) }

    min_age = pick(edit rng, [0, 0, 7, 9])
    max_age: Int? = pick(edit rng, [9, 11, none])
    listings.push(Listing { number: "{number}", event, levels, min_age, max_age })
  }

  listings
}

// A feis of up to this many days. They're feis dates, so that things often change between them.
pub fn days_from(first_day: Date, count: Size) -> List<Date> {
  copy feis_dates().filter(day => day >= first_day).first_items(count)
}

// A feis of one day gives no dates.
pub fn random_dated_syllabus(edit rng: Rng, rules: Rulebook, days: [Date]) -> List<Listing> {
  var listings = random_syllabus(edit rng, rules)
  for edit listing in listings {
    if days.size > 1 and rng.below(5) > 0 { listing.date = pick(edit rng, days) }
  }

  listings
}

pub fn random_wishes(edit rng: Rng, rules: Rulebook, listings: [Listing]) -> Wishes {
  var named = List<Wish>()
  for event in 0..rules.event_count() {
    held = listings.filter(listing => listing.event == event)
    match rng.below(7) {
      0 if held.size > 0 => named.push(:number(pick(edit rng, held)))
      1 => named.push(:dance(event))
      2 => named.push(:level(Competition { event, level: rng.below(rules.levels(event).size) }))
      else => {}
    }
  }

  rng.shuffle(edit named)
  Wishes { named, wants_rest: rng.below(4) > 0 }
}
