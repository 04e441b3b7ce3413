import /src/helpers { date, example_rules, rules_with }

fn pupils_problem(sheet: Str) -> Text {
  _ = read_pupils(example_rules(), sheet) catch e { return "{e}" }
  "no problem"
}

test "pupils are read as a spreadsheet saves them" {
  rules = example_rules()
  sheet = "\u{feff}Name,Born,Slip Jig,reel,Notes,\r\n\"Byrne, Aoife \",2016-05-01, Novice,,shy,\r\n,,,,,\r\n"
  expect read_pupils(rules, sheet) == [
    Pupil {
      name: "Byrne, Aoife",
      born: date("2016-05-01"),
      starts: [rules.competition("slip jig", "novice")],
    },
  ]
}

test pupils_problem {
  ""                                      => "line 1: there is no column called name"
  "name,born,Name"                        => "line 1: two columns have the same name"
  "name,born\nAoife"                      => "line 2: a row has a different number of cells than the header"
  "name,born\n,2016-05-01"                => "line 2: name is blank"
  "name,born\nAoife,01/05/2016"           => "line 2: born has to be a date such as 2027-03-17"
  "name,born\nAoife,2016-05-01\nAOIFE,2017-05-01" => "line 3: two pupils are called AOIFE"
  "name,born,reel\nAoife,2016-05-01,open" => `line 2: the rules have no level called "open" in reel`
  "name,born,\nAoife,2016-05-01,novice"   => "line 2: a cell is in a column that has no name"
}

fn pupil_with(rules: Rulebook, reel_cell: Str) -> Pupil {
  read_pupils(rules, "name,born,reel\nAoife,2016-05-01,{reel_cell}")[0]
}

test "a level cell has a starting level, dated moves or both" {
  rules = example_rules()
  pupil = pupil_with(
    rules,
    each("novice; prizewinner from 2027-06-01", " Novice ;PRIZEWINNER  From  2027-06-01 "),
  )

  expect pupil.starts == [rules.competition("reel", "novice")]
  expect pupil.moves
    == [DatedMove { to: rules.competition("reel", "prizewinner"), from: date("2027-06-01") }]
}

test "a level's name may look like a move" {
  name = each("up from beginner", "novice; first year", "novice from 2020-01-01")
  rules = rules_with("novice", name)
  novice = Competition { event: 0, level: 1 }
  expect pupil_with(rules, name).starts == [novice]
  if not name.contains(";") {
    expect pupil_with(rules, "{name}; prizewinner from 2027-06-01").starts == [novice]
    expect pupil_with(rules, "{name} from 2027-06-01").moves.map(move => move.to) == [novice]
  }
}

fn cell_problem(cell: Str) -> Text { pupils_problem("name,born,reel\nAoife,2016-05-01,{cell}") }

test cell_problem {
  "novice from 2027-02-30"         => "line 2: a move in reel needs a date such as 2027-03-17"
  "novice from January"            => "line 2: a move in reel needs a date such as 2027-03-17"
  "open from 2027-01-01"           => `line 2: the rules have no level called "open" in reel`
  "novice 2027-01-01"              => `line 2: the rules have no level called "novice 2027-01-01" in reel`
  "novice from"                    => `line 2: the rules have no level called "novice from" in reel`
  "from 2027-01-01"                => `line 2: the rules have no level called "from 2027-01-01" in reel`
  "novice;"                        => `line 2: the rules have no level called "" in reel`
  "; novice from 2027-01-01"       => `line 2: the rules have no level called "" in reel`
  "novice; prizewinner"            => "line 2: only the first level in reel may have no date"
  "novice; novice from 2027-01-01" => "line 2: the levels and the dates in reel both have to rise"
}

// Every cell of up to `size` parts, each with one of three levels, and one of three days or none.
fn cells_up_to(size: Int) -> List<List<(Size, Int?)>> {
  var cells: List<List<(Size, Int?)>> = [[]]
  if size == 0 { return cells }

  days: List<Int?> = [none, 1, 2, 3]
  for rest in cells_up_to(size - 1) {
    for level in 0..3 {
      for day in days { cells.push(rest + [(level, day)]) }
    }
  }

  cells
}

test "a level cell is read exactly when its levels and its dates both rise" {
  rules = example_rules()
  for parts in cells_up_to(3) {
    cell = parts
      .map(((level, day)) => {
        name = rules.grades[level].name
        if day is some(number) { "{name} from 2027-01-0{number}" } else { name }
      })
      .join("; ")

    levels = parts.map(part => part.0)
    days = parts.map(part => part.1 else 0)
    if levels == Set.of(levels).keys().sorted() and days == Set.of(days).keys().sorted() {
      pupil = pupil_with(rules, cell)
      expect pupil.starts.map(start => start.level) + pupil.moves.map(move => move.to.level)
        == levels
      expect pupil.moves.map(move => Int(move.from.day)) == days.filter(day => day > 0)
    } else {
      expect pupil_with(rules, cell) fails SheetError { line: 2, .. }
    }
  }
}

test "a misspelled column is refused" {
  expect pupils_problem("name,born,slipjig").starts_with(`line 1: "slipjig" isn't one of these`)
}
