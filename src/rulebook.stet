// One organization's rules, and how they're read from JSON.
import json { Json }
import unicode
import ./ages { AgeGroup, AgeRule }
import ./ladder { Ladder, Level }
import ./placing { Judging }

pub data Dance { name: Text }

// A win in the dance `from` also counts in the dance `to`. It goes no further than that.
pub data Link { from: Text, to: Text } where from != to, "a dance can't be linked to itself"

pub data Rulebook {
  age_on: AgeRule,
  age_groups: List<AgeGroup>,
  judging: Judging,
  dances: List<Dance>,
  grades: Ladder,  // Every dance has these levels.
  links: List<Link> = [],
}
  where age_groups.size > 0, "needs at least one age group",
    dances.size > 0, "needs at least one dance",
    are_distinct(age_groups.map(group => group.name)), "each age group needs a name of its own",
    are_distinct(dances.map(dance => dance.name)), "each dance needs a name of its own",
    are_distinct(grades.map(grade => grade.name)), "each grade needs a name of its own",
    links.all(link => is_listed(dances, link.from) and is_listed(dances, link.to)),
    "a link has to spell its dances as they are in dances"

Rulebook is Json

fn are_distinct(names: [Text]) -> Bool {
  keys = Set.of(names.map(name => unicode.name_key(name)))
  keys.size == names.size and not keys.has("")
}

fn is_listed(dances: [Dance], name: Str) -> Bool { dances.any(dance => dance.name == name) }

// A misspelled rule is an error, since ignoring it would give wrong entries.
pub fn Rulebook.parse(source: [u8]) -> Rulebook { json.decode_strict<Rulebook>(source) }

// An event is something that a pupil has a level in, and is numbered by its position in `dances`.
// A level is numbered by its position in the event's ladder.
pub data Competition { event: Size, level: Size }

pub fn Rulebook.event_count(self) -> Size { @dances.size }

pub fn Rulebook.event_name(self, event: Size) -> Str { @dances[event].name }

pub fn Rulebook.levels(self, _event: Size) -> read Ladder { @grades }

pub fn Rulebook.has(self, competition: Competition) -> Bool {
  competition.event < @event_count() and competition.level < @levels(competition.event).size
}

pub fn Rulebook.level(self, competition: Competition) -> read Level {
  require @has(competition)

  @levels(competition.event)[competition.level]
}

// Whether a win in `won` also counts in another event. A win in the top grade never does, since
// there's no level for it to move her to.
pub fn Rulebook.is_linked(self, won: Competition, other: Size) -> Bool {
  won.event < @dances.size
    and other < @dances.size
    and won.level < @grades.size - 1
    and @links.any(link => link.from == @dances[won.event].name and link.to == @dances[other].name)
}

pub type UnknownName = event(Text) | level(event: Text, level: Text)

UnknownName is Shown {
  fn text(self) -> Text {
    match self {
      :event(name) => "the rules have no dance called \"{name}\""
      :level(event, level) => "the rules have no level called \"{level}\" in {event}"
    }
  }
}

// Names are matched whatever their case, and whatever spaces are around them.
pub fn Rulebook.event(self, name: Str) -> Size {
  claim if succeeds { result < @event_count() }

  key = unicode.name_key(name)
  for event in 0..@event_count() {
    if unicode.name_key(@event_name(event)) == key { return event }
  }

  fail UnknownName.event(name)
}

pub fn Rulebook.competition(self, event_name: Str, level_name: Str) -> Competition {
  claim if succeeds { @has(result) }

  event = @event(event_name)
  key = unicode.name_key(level_name)
  level = @levels(event).find_where(level => unicode.name_key(level.name) == key)
    else fail UnknownName.level(@event_name(event), level_name)
  Competition { event, level }
}
