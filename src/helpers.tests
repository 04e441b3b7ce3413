// What the tests of several modules share.
import time { Date }
import ./rulebook { Rulebook }

pub fn date(text: Str) -> Date { Date.read(text) else panic("a test's date is valid") }

const example_rules_file: [u8] = embed "../example/rules.json"

pub fn example_rules() -> Rulebook { Rulebook.parse(example_rules_file) }

// The example's rules, with one piece of their text replaced.
pub fn rules_with(original: Str, replacement: Str) -> Rulebook {
  expect example_rules_file.contains(original)
  Rulebook.parse(example_rules_file.replace(original, replacement))
}
