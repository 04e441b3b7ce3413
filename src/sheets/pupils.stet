// Reads the sheet of pupils.
part of sheets

// Each row has a name, a birth date, and her levels under the name of any event.
pub fn read_pupils(rules: Rulebook, sheet: Str) -> List<Pupil> {
  events = List.filled_by(rules.event_count(), event => unicode.name_key(rules.event_name(event)))
  var pupils = List<Pupil>(), names = Set<Text>()
  for row in read_rows(sheet, ["name", "born"], events) {
    name = row.required("name")
    if not names.add(unicode.name_key(name)) { fail row.error("two pupils are called {name}") }

    var starts = List<Competition>(), moves = List<DatedMove>()
    for event in events {
      for step in row.steps(rules, event) {
        match step.from {
          some(from) => moves.push(DatedMove { to: step.to, from })
          none => starts.push(step.to)
        }
      }
    }

    pupils.push(Pupil { name, born: row.date("born"), starts, moves })
  }

  pupils
}

// One part of a cell such as "novice; prizewinner from 2027-06-01".
type Step { to: Competition, from: Date? = none }

fn Row.steps(self, rules: Rulebook, event: Str) -> List<Step> {
  cell = @cell(event) else return []
  if level_named(rules, event, cell) is some(to) { return [Step { to }] }

  var steps = List<Step>()
  for part in cell.split(';') {
    step = @step(rules, event, unicode.trim(part))
    if steps.last() is some(last) {
      from = step.from else fail @error("only the first level in {event} may have no date")
      if step.to.level <= last.to.level or (last.from is some(earlier) and from <= earlier) {
        fail @error("the levels and the dates in {event} both have to rise")
      }
    }

    steps.push(step)
  }

  steps
}

fn Row.step(self, rules: Rulebook, event: Str, text: Str) -> Step {
  if level_named(rules, event, text) is none and cut_at_from(text) is some((level, date)) {
    from = Date.parse(date) else fail @error("a move in {event} needs a date such as 2027-03-17")
    return Step { to: @competition(rules, event, level), from }
  }

  Step { to: @competition(rules, event, text) }
}

// Returns what's before and after "from", if that's the last word but one.
fn cut_at_from(text: Str) -> (Str, Str)? {
  (rest, some(date)) = text.cut_last(' ') else return none
  (level, some(word)) = rest.trim().cut_last(' ') else return none
  if word.equals_no_case_ascii("from") { (level.trim(), date) } else { none }
}
