// What the tests of several modules share.
import time { Date }
import ./career { Career, DatedMove, Performance, Pupil }
import ./placing { Count, Outcome, Standing }
import ./rulebook { Rulebook }

pub fn date(text: Str) -> Date { Date.read(text) else panic("a test's date is valid") }

const example_rules_file: [u8] = embed "../example/rules.json"

pub fn example_rules() -> Rulebook { Rulebook.parse(example_rules_file) }

// The example's rules file, with one piece of its text replaced.
pub fn rules_file_with(original: Str, replacement: Str) -> Text {
  expect example_rules_file.contains(original)
  example_rules_file.replace(original, replacement).utf8_lossy()
}

pub fn rules_with(original: Str, replacement: Str) -> Rulebook {
  Rulebook.parse(rules_file_with(original, replacement))
}

// A performance as a test writes it: the date, the dance, the level, the place and the field.
pub type Row = (Str, Str, Str, Count, Count)

pub fn career_of(
  rules: Rulebook,
  born: Str,
  starts: [(Str, Str)] = [],
  rows: [Row] = [],
  moves: [(Str, Str, Str)] = [],
) -> Career {
  pupil = Pupil {
    name: "Aoife",
    born: date(born),
    starts: starts.map(((event, level)) => rules.competition(event, level)),
    moves: moves.map(((event, level, from)) => DatedMove {
      to: rules.competition(event, level),
      from: date(from),
    }),
  }

  performances = rows.map(((on, event, level, place, competed)) => Performance {
    date: date(on),
    feis: "Feis",
    competition: rules.competition(event, level),
    outcome: Outcome { overall: Standing { place, competed } },
  })

  Career.new(rules, pupil, performances)
}

pub fn is_check_line(line: Str) -> Bool { line.starts_with("  Check") }

// The "Check" lines of a report, without their indent.
pub fn checks_in(printed: Str) -> List<Text> {
  printed.lines().filter(line => is_check_line(line)).map(line => "{line.trim_start()}")
}
