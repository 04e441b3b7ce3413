// One organization's rules, and how they're read from JSON.
import json { Json }
import unicode
import ./ages { AgeGroup, AgeRule }
import ./ladder { Ladder, Level }
import ./placing { Judging }

const championship_name = "championship"

pub type Shoe = soft | hard

pub data Dance { name: Text, shoe: Shoe, counts_for_championship: Bool = true }

pub type DanceCount = Int where it >= 0, "can't be negative"

// To enter, a pupil needs the top grade's wins in `soft_shoe` different soft shoe dances, and in
// `hard_shoe` different hard shoe ones.
pub data Championship {
  soft_shoe: DanceCount,
  hard_shoe: DanceCount,
  closes_grades: Bool = false,  // Once she has danced a championship, she can't enter a grade.
  levels: Ladder,
} where are_distinct(levels.map(level => level.name)), "each level needs a name of its own"

pub fn Championship.dances_required(self, shoe: Shoe) -> DanceCount {
  match shoe {
    :soft => @soft_shoe
    :hard => @hard_shoe
  }
}

fn Dance.counts_as(self, shoe: Shoe) -> Bool { @counts_for_championship and @shoe == shoe }

// A win in the dance `from` also counts in the dance `to`. It goes no further than that.
pub data Link { from: Text, to: Text } where from != to, "a dance can't be linked to itself"

pub data Rulebook {
  age_on: AgeRule,
  age_groups: List<AgeGroup>,
  judging: Judging,
  dances: List<Dance>,
  grades: Ladder,  // Every dance has these levels.
  links: List<Link> = [],
  championship: Championship? = none,
}
  where age_groups.size > 0, "needs at least one age group",
    dances.size > 0, "needs at least one dance",
    are_distinct(age_groups.map(group => group.name)), "each age group needs a name of its own",
    are_distinct(dances.map(dance => dance.name)), "each dance needs a name of its own",
    are_distinct(grades.map(grade => grade.name)), "each grade needs a name of its own",
    links.all(link => is_listed(dances, link.from) and is_listed(dances, link.to)),
    "a link has to spell its dances as they are in dances",
    dances.all(dance => unicode.name_key(dance.name) != championship_name),
    "a dance can't be called championship",
    if championship is some(required) { is_attainable(required, dances) },
    "the championship asks for more soft or hard shoe dances than count for it"

Rulebook is Json

fn are_distinct(names: [Text]) -> Bool {
  keys = Set.of(names.map(name => unicode.name_key(name)))
  keys.size == names.size and not keys.has("")
}

fn is_listed(dances: [Dance], name: Str) -> Bool { dances.any(dance => dance.name == name) }

fn is_attainable(championship: Championship, dances: [Dance]) -> Bool {
  Shoe.all.all(
    shoe => championship.dances_required(shoe) <= dances.count(dance => dance.counts_as(shoe))
  )
}

// A misspelled rule is an error, since ignoring it would give wrong entries.
pub fn Rulebook.parse(source: [u8]) -> Rulebook { json.decode_strict<Rulebook>(source) }

// An event is something that a pupil has a level in. The dances are numbered by their positions,
// and the championship comes after them. A level is numbered by its position in the event's ladder.
pub data Competition { event: Size, level: Size }

pub fn Rulebook.championship_event(self) -> Size { @dances.size }

pub fn Rulebook.event_count(self) -> Size {
  @dances.size + if @championship is none { 0 } else { 1 }
}

pub fn Rulebook.event_name(self, event: Size) -> Str {
  require event < @event_count()

  if event == @championship_event() { championship_name } else { @dances[event].name }
}

pub fn Rulebook.levels(self, event: Size) -> read Ladder {
  if event == @championship_event() and @championship is some(championship) {
    return championship.levels
  }

  @grades
}

pub fn Rulebook.top_grade(self) -> Size { @grades.size - 1 }

// The dances that count toward the championship's prerequisite in this shoe.
pub fn Rulebook.dances_for(self, shoe: Shoe) -> List<Size> {
  claim every event in result { event < @dances.size and @dances[event].counts_as(shoe) }
  claim result.size == @dances.count(dance => dance.counts_as(shoe))
  claim result.map(event => Int(event)) == range_list(0, @dances.size)
    .filter(event => @dances.get(event) is some(dance) and dance.counts_as(shoe))

  var events = List<Size>()
  for event, dance in @dances {
    if dance.counts_as(shoe) { events.push(event) }
  }

  events
}

pub fn Rulebook.championship_closes_grades(self) -> Bool { @championship?.closes_grades == true }

pub fn Rulebook.has(self, competition: Competition) -> Bool {
  competition.event < @event_count() and competition.level < @levels(competition.event).size
}

pub fn Rulebook.level(self, competition: Competition) -> read Level {
  require @has(competition)

  @levels(competition.event)[competition.level]
}

// Whether a win in `won` also counts in another event. A win in the top grade never does, or one
// win could meet two of a championship's prerequisites.
pub fn Rulebook.is_linked(self, won: Competition, other: Size) -> Bool {
  won.event < @dances.size
    and other < @dances.size
    and won.level < @top_grade()
    and @links.any(link => link.from == @dances[won.event].name and link.to == @dances[other].name)
}

pub type UnknownName = event(Text) | level(event: Text, level: Text)

UnknownName is Shown {
  fn text(self) -> Text {
    match self {
      :event(name) => "the rules have no dance called \"{name}\""
      :level(event, level) => "the rules have no level called \"{level}\" in {event}"
    }
  }
}

// Names are matched whatever their case, and whatever spaces are around them.
pub fn Rulebook.event(self, name: Str) -> Size {
  claim if succeeds { result < @event_count() }

  key = unicode.name_key(name)
  for event in 0..@event_count() {
    if unicode.name_key(@event_name(event)) == key { return event }
  }

  fail UnknownName.event(name)
}

pub fn Rulebook.competition(self, event_name: Str, level_name: Str) -> Competition {
  claim if succeeds { @has(result) }

  event = @event(event_name)
  key = unicode.name_key(level_name)
  level = @levels(event).find_where(level => unicode.name_key(level.name) == key)
    else fail UnknownName.level(@event_name(event), level_name)
  Competition { event, level }
}
