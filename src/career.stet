// One pupil's results, judged by one rulebook, and the entries that follow from them.
part promises, proofs/comparing, proofs/counts, proofs/dancing, proofs/growing, proofs/recording

import time { Date }
import unicode
import ./ages { AgeGroup }
import ./ladder { Day, Mark, Track }
import ./placing { Outcome, Shortfall }
import ./rulebook { Competition, Rulebook, Shoe }

// Her teacher moves her up to a level, on the date `from` or as soon after as she's old enough.
pub data DatedMove { to: Competition, from: Date }

// `starts` has her level in each event when her results begin. Otherwise she starts in the lowest
// grade, and has yet to qualify for the championship. `moves` can be in any order.
pub data Pupil {
  name: Text,
  born: Date,
  starts: List<Competition> = [],
  moves: List<DatedMove> = [],
}
  where every start in starts { starts.count(other => other.event == start.event) == 1 },
    are_rising(starts, moves)

// Within an event, each move is above her starting level, and the later of two is the higher.
fn are_rising(starts: [Competition], moves: [DatedMove]) -> Bool {
  moves.all(move => {
    starts.all(start => start.event != move.to.event or start.level < move.to.level)
      and moves.count(other => {
        other.to.event == move.to.event
          and other.from <= move.from
          and other.to.level >= move.to.level
      }) == 1
  })
}

pub data Performance { date: Date, feis: Text, competition: Competition, outcome: Outcome }

pub type Refusal =
  | no_age_group
  | lacks_prerequisites
  | is_championship_dancer
  | level(ladder.Refusal)

pub type Verdict = win | no_win(Shortfall) | not_allowed(Refusal)

pub data Judged { performance: Performance, verdict: Verdict }

pub type Problem = before_birth | repeated

// `index` is the position of the performance in the list that was given.
pub data BadPerformance { index: Size, problem: Problem }

pub type Career {
  pub readonly rules: Rulebook,
  pub readonly pupil: Pupil,
  pub readonly tracks: List<Track>,         // One for each event.
  pub readonly history: List<Judged> = [],  // Oldest first.
}
  claim @tracks.size == @rules.event_count()
  claim every event, track in @tracks { track.ladder == @rules.levels(event) }
  claim every event, track in @tracks {
    track.start == 0 or @pupil.starts.has(Competition { event, level: track.start })
  }

  // Each of her teacher's moves counts from the day that it takes effect, and there are no others.
  claim every event, track in @tracks {
    every level: Int, date: Date {
      track.is_moved_to(level, date) == @pupil.is_moved_to(@rules, event, level, date)
    }
  }

  // Behind each win is a placing that was high enough, in a field that was large enough.
  claim every event, track in @tracks {
    every win in track.wins {
      any judged in @history { earns(@rules, judged.performance, event, win) }
    }
  }

  // No placing stands behind two wins in one event.
  claim every event, track in @tracks {
    every level: Size, date: Date {
      track.wins_before(level, date)
        <= @history.count(judged => earns_before(@rules, judged.performance, event, level, date))
    }
  }

spec fn has_taken_effect(rules: Rulebook, born: Date, move: DatedMove, date: Date) -> Bool {
  move.from <= date
    and rules.levels(move.to.event).get(move.to.level) is some(level)
    and rules.age_on.age(born, date) >= level.min_age
}

// A move to this level, or to a higher one, has taken effect.
spec fn Pupil.is_moved_to(self, rules: Rulebook, event: Size, level: Int, date: Date) -> Bool {
  any move in @moves {
    move.to.event == event and move.to.level >= level and has_taken_effect(rules, @born, move, date)
  }
}

spec fn earns_before(
  rules: Rulebook,
  performance: Performance,
  event: Size,
  level: Size,
  date: Date,
) -> Bool {
  performance.date < date
    and earns(rules, performance, event, Mark { level, date: performance.date })
}

spec fn earns(rules: Rulebook, performance: Performance, event: Size, win: Mark) -> Bool {
  danced = performance.competition
  rules.has(danced)
    and win.date == performance.date
    and win.level == danced.level
    and (event == danced.event or rules.is_linked(danced, event))
    and placing.is_win(rules.judging, rules.level(danced).placings, performance.outcome)
}

// Her record holds each result that counts exactly once, and nothing else. This says nothing of
// their order, or of how they were recorded.
spec fn Career.follows_from(self, performances: [Performance]) -> Bool {
  every event, track in @tracks {
    track.start == (@pupil.start_in(event) else 0) and every level: Size, date: Date {
      track.wins_before(level, date)
          == performances.count(danced => @is_win_before(danced, event, level, date))
        and track.has_danced(level, date)
          == performances.any(danced => @is_entry_before(danced, event, level, date))
    }
  }
}

spec fn Career.is_win_before(
  self,
  danced: Performance,
  event: Size,
  level: Size,
  date: Date,
) -> Bool {
  danced.date < date and danced.competition.level == level and @is_win_in(danced, event)
}

spec fn Career.is_entry_before(
  self,
  danced: Performance,
  event: Size,
  level: Size,
  date: Date,
) -> Bool {
  danced.date < date
    and danced.competition == Competition { event, level }
    and @is_allowed(danced.competition, danced.date)
}

// A placing is a win if she was allowed to enter. It's also one in each linked dance where that
// level was open to her.
spec fn Career.is_win_in(self, danced: Performance, event: Size) -> Bool {
  mark = Mark { level: danced.competition.level, date: danced.date }
  earns(@rules, danced, event, mark)
    and @is_allowed(danced.competition, danced.date)
    and @is_allowed(Competition { event, level: mark.level }, danced.date)
}

spec fn Career.agrees_with(self, judged: Judged) -> Bool {
  danced = judged.performance
  (judged.verdict is :win) == @is_win_in(danced, danced.competition.event)
    and (judged.verdict is not :not_allowed(_)) == @is_allowed(danced.competition, danced.date)
}

// The performances can be in any order.
pub fn Career.new(rules: Rulebook, pupil: Pupil, performances: [Performance]) -> Career {
  require pupil.starts.all(start => rules.has(start)), pupil.moves.all(move => rules.has(move.to))
  require performances.all(performance => rules.has(performance.competition))
  claim if succeeds { result.rules == rules and result.pupil == pupil }

  // A list with a result twice, or with one from before she was born, is refused. No other is.
  claim succeeds == are_possible(pupil, performances)

  // The history is what was given, with nothing added, lost or repeated.
  claim if succeeds {
    is_permutation(result.history.map(judged => judged.performance), performances)
  }

  // No result is counted twice, and none that counts is left out.
  claim if succeeds { result.follows_from(performances) }

  // The verdicts, which the teacher is shown, say which results those are.
  claim if succeeds {
    every judged in result.history { result.agrees_with(judged) }
  }

  check_performances(pupil, performances)
  tracks = List.filled_by(rules.event_count(), event => Track {
    ladder: rules.levels(event),
    start: pupil.start_in(event) else 0,
    moves: pupil.moves_in(rules, event),
  })

  var career = Career { rules, pupil, tracks }
  in_order = performances.sorted_by(performance => performance.date)
  for at, performance in in_order {
    invariant career.history.map(judged => judged.performance) == in_order[..at]
    invariant career.follows_from(in_order[..at])
    invariant every judged in career.history { career.agrees_with(judged) }

    spec before = career
    career.record(performance)
    proof still_follows(before, career, in_order[..at], performance)
    proof verdicts_stand(before, career, performance)
  }

  proof follows_in_any_order(career, in_order, performances)

  career
}

fn Pupil.start_in(self, event: Size) -> Size? {
  @starts.first_where(start => start.event == event)?.level
}

// Her moves in one event, each dated when it takes effect.
fn Pupil.moves_in(self, rules: Rulebook, event: Size) -> List<Mark> {
  claim every mark in result { mark.level < rules.levels(event).size }
  claim every level: Int, date: Date {
    result.any(mark => mark.level >= level and mark.date <= date)
      == @is_moved_to(rules, event, level, date)
  }

  var marks = List<Mark>()
  for at, move in @moves {
    invariant every level: Int, date: Date {
      marks.any(mark => mark.level >= level and mark.date <= date) == any earlier in @moves[..at] {
        earlier.to.event == event
          and earlier.to.level >= level
          and has_taken_effect(rules, @born, earlier, date)
      }
    }

    if move.to.event != event { continue }

    old_enough = rules.age_on.first_date_aged(@born, rules.level(move.to).min_age) else continue
    marks.push(Mark { level: move.to.level, date: max(move.from, old_enough) })
  }

  marks
}

spec fn are_possible(pupil: Pupil, performances: [Performance]) -> Bool {
  every at, performance in performances {
    performance.date >= pupil.born
      and (every earlier in performances[..at] { not is_same_result(earlier, performance) })
  }
}

// The places needn't agree, since she can only have danced it once.
spec fn is_same_result(a: Performance, b: Performance) -> Bool {
  a.date == b.date and a.competition == b.competition and feis_key(a.feis) == feis_key(b.feis)
}

// A feis has no list to be spelled from, so only the letters and digits of its name are compared,
// without their case or accents.
internal fn feis_key(name: Str) -> Text {
  var key = ""
  for char in unicode.nfkd(unicode.name_key(name)).chars {
    if unicode.is_letter(char) or unicode.is_digit(char) { key.push_char(char) }
  }

  key
}

fn check_performances(pupil: Pupil, performances: [Performance]) {
  claim succeeds == are_possible(pupil, performances)

  var seen = Set<(Date, Text, Competition)>()
  for index, performance in performances {
    invariant every key: (Date, Text, Competition) {
      seen.has(key) == any earlier in performances[..index] {
        key == (earlier.date, feis_key(earlier.feis), earlier.competition)
      }
    }

    if performance.date < pupil.born { fail BadPerformance { index, problem: :before_birth } }
    key = (performance.date, feis_key(performance.feis), performance.competition)
    if not seen.add(key) { fail BadPerformance { index, problem: :repeated } }
  }
}

// Everything earlier has to be recorded first, since that decides what she was allowed to enter.
fn Career.record(edit self, performance: Performance) {
  require @rules.has(performance.competition)

  claim @is_after(old self, performance)
  claim @history.last() is some(latest)
    and latest.performance == performance
    and @history == old @history + [latest]
    and (old self).agrees_with(latest)

  // It changes what she may enter in no other dance, on any date, unless a rule links the two.
  claim every other: Competition, date: Date {
    if other.event < @rules.dances.size
        and not may_affect(@rules, performance.competition, other.event) {
      @is_allowed(other, date) == (old self).is_allowed(other, date)
    }
  }

  verdict = @judge(performance)
  @history.push(Judged { performance, verdict })
  if verdict is :not_allowed(_) { return }

  danced = performance.competition
  mark = Mark { level: danced.level, date: performance.date }
  @tracks[danced.event].appearances.push(mark)
  if verdict is not :win { return }

  for event in 0..@tracks.size {
    invariant every other, track in @tracks {
      if other != danced.event and not @rules.is_linked(danced, other) {
        track == (old @tracks)[other]
      }
    }

    invariant every other, track in @tracks {
      track.wins == (old @tracks)[other].wins
        or (other < event
          and track.wins == (old @tracks)[other].wins + [mark]
          and earns(@rules, performance, other, mark))
    }

    invariant every other, track in @tracks {
      track.wins
        == (old @tracks)[other].wins
          + if other < event and (old self).is_win_in(performance, other) { [mark] } else { [] }
    }

    proof same_entries_until(old self, self, performance.date)
    if event == danced.event or @is_carried(performance, event) { @tracks[event].wins.push(mark) }
  }
}

spec fn may_affect(rules: Rulebook, danced: Competition, event: Size) -> Bool {
  event == danced.event
    or rules.is_linked(danced, event)
    or (danced.event == rules.championship_event() and rules.championship_closes_grades())
}

// A linked win counts as if she had danced it there, so that level has to be open to her.
fn Career.is_carried(self, performance: Performance, event: Size) -> Bool {
  @rules.is_linked(performance.competition, event)
    and @refusal(Competition { event, level: performance.competition.level }, performance.date)
      is none
}

fn Career.judge(self, performance: Performance) -> Verdict {
  require @rules.has(performance.competition)

  if @refusal(performance.competition, performance.date) is some(refusal) {
    return :not_allowed(refusal)
  }

  thresholds = @rules.level(performance.competition).placings
  shortfall = @rules.judging.shortfall(thresholds, performance.outcome) else return :win
  :no_win(shortfall)
}

// The dances that this result would have been a win in, if it weren't below her starting level in
// its own. A starting level has no date, so only her teacher knows whether it was one.
pub fn Career.missed_links(self, judged: Judged) -> List<Size> {
  if judged.verdict is not :not_allowed(:level(:below_start)) { return [] }

  danced = judged.performance
  thresholds = @rules.level(danced.competition).placings
  if @rules.judging.shortfall(thresholds, danced.outcome) is not none { return [] }

  var missed = List<Size>()
  for event in 0..@rules.dances.size {
    if @is_carried(danced, event) { missed.push(event) }
  }

  missed
}

pub fn Career.day(self, date: Date) -> Day {
  Day { date, age: @rules.age_on.age(@pupil.born, date) }
}

// The groups that she may dance in. There's more than one if the rules let her dance up an age.
pub fn Career.age_groups(self, date: Date) -> List<AgeGroup> {
  claim every group in result { @rules.age_groups.has(group) }
  claim every group in @rules.age_groups {
    result.has(group)
      == ages.is_within(@rules.age_on.age(@pupil.born, date), group.min_age, group.max_age)
  }

  age = @day(date).age
  @rules.age_groups.filter(group => group.admits(age))
}

// How many dances of this shoe count toward her championship prerequisites.
pub fn Career.dances_won(self, shoe: Shoe, date: Date) -> Int {
  @rules.dances_for(shoe).count(event => @tracks[event].has_wins(@rules.top_grade(), date))
}

internal fn Career.starts_in_championship(self) -> Bool {
  @pupil.start_in(@rules.championship_event()) is not none
}

internal fn Career.is_moved_to_championship(self, date: Date) -> Bool {
  @tracks.get(@rules.championship_event()) is some(track) and track.is_moved_to(0, date)
}

pub fn Career.has_prerequisites(self, date: Date) -> Bool {
  championship = @rules.championship else return false
  @starts_in_championship()
    or @is_moved_to_championship(date)
    or (@dances_won(:soft, date) >= championship.soft_shoe
      and @dances_won(:hard, date) >= championship.hard_shoe)
}

pub fn Career.are_grades_closed(self, date: Date) -> Bool {
  @rules.championship_closes_grades()
    and (@starts_in_championship()
      or @is_moved_to_championship(date)
      or @tracks[@rules.championship_event()].appearances.any(appearance => appearance.date < date))
}

pub spec fn Career.is_allowed(self, competition: Competition, date: Date) -> Bool {
  opaque

  age = @rules.age_on.age(@pupil.born, date)
  @rules.has(competition)
    and (any group in @rules.age_groups { ages.is_within(age, group.min_age, group.max_age) })
    and @tracks[competition.event].is_open(competition.level, Day { date, age })
    and if competition.event == @rules.championship_event() {
      @has_prerequisites(date)
    } else {
      not @are_grades_closed(date)
    }
}

// Returns none if she may enter the competition on that date.
pub fn Career.refusal(self, competition: Competition, date: Date) -> Refusal? {
  require @rules.has(competition)
  claim (result is none) == @is_allowed(competition, date)

  // Her teacher's own move is the reason to give, whatever else also closes the level.
  track = @tracks[competition.event]
  if track.is_moved_to(competition.level + 1, date) { return :level(:moved_up) }

  day = @day(date)
  if not @rules.age_groups.any(group => group.admits(day.age)) { return :no_age_group }
  if competition.event == @rules.championship_event() {
    if not @has_prerequisites(date) { return :lacks_prerequisites }
  } else if @are_grades_closed(date) {
    return :is_championship_dancer
  }

  :level(try track.refusal(competition.level, day))
}

// The levels that she may enter in one event, lowest first.
pub fn Career.allowed_levels(self, event: Size, date: Date) -> List<Size> {
  require event < @rules.event_count()
  claim every level: Size {
    result.has(level) == @is_allowed(Competition { event, level }, date)
  }

  var allowed = List<Size>()
  for level in 0..@rules.levels(event).size {
    if @refusal(Competition { event, level }, date) is none { allowed.push(level) }
  }

  allowed
}
