// A plain model of a pupil's levels. It lives through the dates in order and keeps a range of
// levels for each event, as a teacher with a card index would. It repeats the library's rules on
// purpose, and calls none of them. The tests in this folder add what only they need.
import time { Date }
import /src/career { DatedMove, Performance, Pupil }
import /src/ladder { Level }
import /src/placing { Outcome }
import /src/rulebook { Competition, Rulebook }

pub data Card {
  levels: List<Level>,
  lowest: Int,
  highest: Int,
  win_years: List<List<Int>>,  // For each level.
}

pub data Model {
  rules: Rulebook,
  born: Date,
  moves: List<DatedMove>,
  cards: List<Card>,
  is_admitted: Bool,
  is_champion: Bool,
  age: Int = 0,
}

pub fn Model.new(rules: Rulebook, pupil: Pupil) -> Model {
  var ladders = rules.dances.map(_ => copy rules.grades[..])
  if rules.championship is some(championship) { ladders.push(championship.levels) }

  var cards = ladders.map(levels => Card {
    levels,
    lowest: 0,
    highest: 0,
    win_years: List.filled(levels.size, List<Int>()),
  })

  for start in pupil.starts {
    cards[start.event].lowest = start.level
    cards[start.event].highest = start.level
  }

  is_placed = pupil.starts.any(start => start.event == rules.dances.size)
  Model {
    rules,
    born: pupil.born,
    moves: pupil.moves,
    cards,
    is_admitted: is_placed,
    is_champion: is_placed,
  }
}

pub fn Model.begin_day(edit self, today: Date) {
  taken_on = match @rules.age_on {
    :competition_day => today
    :january_1 => Date { year: today.year, month: 1, day: 1 }
    :last_december_31 => Date { year: today.year - 1, month: 12, day: 31 }
  }

  age = @born.months_until(taken_on) / 12
  @age = age
  for move in @moves {
    edit card = @cards[move.to.event]
    if today < move.from or age < card.levels[move.to.level].min_age { continue }

    card.lowest = max(card.lowest, move.to.level)
    card.highest = max(card.highest, move.to.level)
    if move.to.event == @rules.dances.size {
      @is_admitted = true
      @is_champion = true
    }
  }

  for edit card in @cards {
    while card.levels.get(card.highest + 1) is some(next) and age >= next.min_age {
      level = card.levels[card.highest]
      if card.win_years[card.highest].size < level.wins and age <= (level.max_age else age) {
        break
      }

      card.highest += 1
    }

    for at in 0..card.highest {
      level = card.levels[at]
      years = card.win_years[at]
      if years.size < level.wins { continue }
      if level.move_up == :at_once
          or (level.move_up == :next_year and years[level.wins - 1] < today.year)
          or (level.win_limit is some(limit) and years.size >= limit) {
        card.lowest = max(card.lowest, at + 1)
      }
    }
  }

  championship = @rules.championship else return
  var soft = 0, hard = 0
  for at, dance in @rules.dances {
    top = @rules.grades.size - 1
    if dance.counts_for_championship and @cards[at].win_years[top].size >= @rules.grades[top].wins {
      if dance.shoe == :soft { soft += 1 } else { hard += 1 }
    }
  }

  if soft >= championship.soft_shoe and hard >= championship.hard_shoe { @is_admitted = true }
}

pub fn Model.fits_an_age_group(self) -> Bool {
  @rules.age_groups.any(group => group.min_age <= @age <= (group.max_age else @age))
}

pub fn Model.allowed(self, event: Int) -> List<Size> {
  if not @fits_an_age_group() { return [] }
  if event == @rules.dances.size and not @is_admitted { return [] }
  if event < @rules.dances.size and @is_champion and @rules.championship?.closes_grades == true {
    return []
  }

  card = @cards[event]
  var allowed = List<Size>()
  for at in card.lowest..=card.highest {
    if card.levels[at].min_age <= @age <= (card.levels[at].max_age else @age) { allowed.push(at) }
  }

  allowed
}

pub fn Model.is_win(self, level: Level, outcome: Outcome) -> Bool {
  var standing = outcome.overall
  if outcome.merge is some(merge) {
    rule = if merge.kind == :ages {
      @rules.judging.merged_ages
    } else {
      @rules.judging.merged_levels
    }

    if rule == :own_group { standing = merge.own_group }
  }

  var place = standing.place else return false
  if @rules.judging.ties == :lowest_place { place += standing.tied - 1 }
  level.placings.any(placing => place <= placing.places and standing.competed >= placing.competed)
}

// The other dances where a win would count today.
pub fn Model.carried_to(self, won: Competition) -> List<Size> {
  Competition { event, level } = won
  if event == @rules.dances.size or level == @rules.grades.size - 1 { return [] }

  var others = List<Size>()
  for other, dance in @rules.dances {
    if @rules.links.any(link => link.from == @rules.dances[event].name and link.to == dance.name)
        and @allowed(other).has(level) {
      others.push(other)
    }
  }

  others
}

pub fn Model.end_day(edit self, performances: [Performance]) {
  morning = copy self
  for performance in performances {
    Competition { event, level } = performance.competition
    if not morning.allowed(event).has(level) { continue }

    @cards[event].lowest = max(@cards[event].lowest, level)
    if event == @rules.dances.size { @is_champion = true }
    if not morning.is_win(@cards[event].levels[level], performance.outcome) { continue }

    @cards[event].win_years[level].push(performance.date.year)
    for other in morning.carried_to(performance.competition) {
      @cards[other].win_years[level].push(performance.date.year)
    }
  }
}
