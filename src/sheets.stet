// Reads the teacher's spreadsheets, which are saved as CSV. Each sheet has a part of its own, and
// this file reads the rows and the kinds of cell that they share.
part sheets/pupils, sheets/results, sheets/syllabus, sheets/wishes

import csv
import time { Date }
import unicode
import ./career { BadPerformance, Career, DatedMove, Performance, Pupil }
import ./form { Wish, Wishes }
import ./placing { Judging, Merge, MergeKind, Outcome, Standing }
import ./rulebook { Competition, Rulebook }
import ./syllabus { Listing }

pub data SheetError { line: Int, message: Text }

SheetError is Shown {
  fn text(self) -> Text { "line {@line}: {@message}" }
}

// `cells` leaves out the ones that are blank.
type Row { line: Size, cells: Map<Text, Text> }

fn read_rows(sheet: Str, required: [Text], optional: [Text]) -> List<Row> {
  var rows = List<Row>()
  {
    var reader = csv.named_reader(sheet, ',')
    reader.rename_columns(name => unicode.name_key(name))
    check_columns(reader.names, required, optional)
    while reader.next() {
      var row = Row { line: reader.line, cells: Map() }
      for column, cell in reader.row {
        if not unicode.trim(cell).is_empty() {
          row.cells[reader.names[column]] = unicode.trim(cell)
        }
      }

      if row.cells.has("") { fail row.error("a cell is in a column that has no name") }
      if not row.cells.is_empty() { rows.push(row) }
    }
  } catch csv.ParseError(e) {
    fail SheetError { line: e.line, message: "{e.kind.message()}" }
  }

  rows
}

// An unknown column is refused, since skipping a misspelled one could hide a tie or a level.
fn check_columns(names: [Text], required: [Text], optional: [Text]) {
  if required.first_where(name => not names.has(name)) is some(missing) {
    fail SheetError { line: 1, message: "there is no column called {missing}" }
  }

  known = required + optional + ["notes"]
  if names.first_where(name => name != "" and not known.has(name)) is some(unknown) {
    fail SheetError {
      line: 1,
      message: "\"{unknown}\" isn't one of these columns: {known.join(", ")}",
    }
  }
}

fn Row.error(self, message: Str) -> SheetError { SheetError { line: @line, message } }

fn Row.cell(self, column: Str) -> Str? { try @cells.get(column) }

fn Row.required(self, column: Str) -> Str { @cell(column) else fail @error("{column} is blank") }

fn Row.date(self, column: Str) -> Date {
  Date.parse(@required(column)) else fail @error("{column} has to be a date such as 2027-03-17")
}

// Returns none if the cell is blank.
fn Row.whole_number(self, column: Str, at_least: Int) -> Int? {
  text = try @cell(column)
  if text.to_int() is some(number) and number >= at_least { return number }
  fail @error("{column} has to be a whole number, at least {at_least}")
}

fn positions_by_name(pupils: [Pupil]) -> Map<Text, Size> {
  var positions = Map<Text, Size>()
  for position, pupil in pupils { positions[unicode.name_key(pupil.name)] = position }
  positions
}

fn Row.pupil(self, positions: Map<Text, Size>) -> Size {
  name = @required("pupil")
  positions.get(unicode.name_key(name)) else fail @error("there is no pupil called {name}")
}

fn Row.event(self, rules: Rulebook, name: Str) -> Size {
  rules.event(name) catch unknown { fail @error("{unknown}") }
}

fn Row.competition(self, rules: Rulebook, event: Str, level: Str) -> Competition {
  rules.competition(event, level) catch unknown { fail @error("{unknown}") }
}

// A level's own name may have a semicolon or "from" in it, so text is tried whole before it's cut.
fn level_named(rules: Rulebook, event: Str, text: Str) -> Competition? {
  rules.competition(event, text) catch _ { none }
}
