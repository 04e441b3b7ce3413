// The library example from README.md.
import time { Date }
import /src/career { Career, Performance, Pupil }
import /src/placing { Outcome, Standing }
import /src/rulebook { Rulebook }

fn reel_levels(rules_json: [u8], on: Date) -> List<Text> {
  rules = Rulebook.parse(rules_json)
  pupil = Pupil { name: "Aoife", born: Date { year: 2016, month: 5, day: 14 } }
  second_of_eleven = Performance {
    date: Date { year: 2026, month: 10, day: 10 },
    feis: "Harvest Feis",
    competition: rules.competition("reel", "beginner"),
    outcome: Outcome { overall: Standing { place: 2, competed: 11 } },
  }

  aoife = Career.new(rules, pupil, [second_of_eleven])
  reel = rules.event("reel")
  aoife.allowed_levels(reel, on).map(level => rules.levels(reel)[level].name)
}

const example_rules: [u8] = embed "../example/rules.json"

test "the README's example" {
  expect reel_levels(example_rules, Date { year: 2026, month: 11, day: 7 })
    == ["beginner", "novice"]
}
