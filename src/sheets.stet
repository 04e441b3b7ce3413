// Reads the teacher's spreadsheets, which are saved as CSV.
import csv
import time { Date }
import unicode
import ./ages { Age }
import ./career { BadPerformance, Career, DatedMove, Performance, Pupil }
import ./form { Wish, Wishes }
import ./placing { Count, Judging, Merge, MergeKind, Outcome, Standing }
import ./rulebook { Competition, Rulebook }
import ./syllabus { Listing }

pub data SheetError { line: Int, message: Text }

SheetError is Shown {
  fn text(self) -> Text { "line {@line}: {@message}" }
}

// Each row has a name, a birth date, and her levels under the name of any event.
pub fn read_pupils(rules: Rulebook, sheet: Str) -> List<Pupil> {
  events = List.filled_by(rules.event_count(), event => unicode.name_key(rules.event_name(event)))
  var pupils = List<Pupil>(), names = Set<Text>()
  for row in read_rows(sheet, ["name", "born"], events) {
    name = row.required("name")
    if not names.add(unicode.name_key(name)) { fail row.error("two pupils are called {name}") }

    var starts = List<Competition>(), moves = List<DatedMove>()
    for event in events {
      for step in row.steps(rules, event) {
        match step.from {
          some(from) => moves.push(DatedMove { to: step.to, from })
          none => starts.push(step.to)
        }
      }
    }

    pupils.push(Pupil { name, born: row.date("born"), starts, moves })
  }

  pupils
}

// Returns a career for each pupil, in their order.
pub fn read_results(rules: Rulebook, pupils: [Pupil], sheet: Str) -> List<Career> {
  positions = positions_by_name(pupils)
  var rows_by_pupil = List.filled(pupils.size, List<(Size, Performance)>())
  for row in read_rows(
    sheet,
    ["pupil", "date", "feis", "dance", "level", "place", "competed"],
    ["tied", "merged", "group_place", "group_competed", "group_tied"],
  ) {
    position = row.pupil(positions)
    rows_by_pupil[position].push((row.line, row.performance(rules)))
  }

  var careers = List<Career>()
  for position, rows in rows_by_pupil {
    career = Career.new(rules, pupils[position], rows.map(row => row.1)) catch BadPerformance(bad) {
      message = match bad.problem {
        :before_birth => "this result is from before {pupils[position].name} was born"
        :repeated => "an earlier line has the same pupil, date, feis, dance and level"
      }

      fail SheetError { line: rows[bad.index].0, message }
    }

    careers.push(career)
  }

  careers
}

// A later date is likely to have a mistyped year, which would change her age and her levels.
const max_days_after_first = 14

// Returns a listing for each row, in their order.
pub fn read_syllabus(rules: Rulebook, first_day: Date, sheet: Str) -> List<Listing> {
  var listings = List<Listing>(), numbers = Set<Text>()
  for row in read_rows(sheet, ["number", "dance", "level"], ["min_age", "max_age", "date"]) {
    number = row.required("number")
    if not numbers.add(unicode.name_key(number)) {
      fail row.error("two competitions are numbered {number}")
    }

    dance = row.required("dance")
    event = row.event(rules, dance)
    levels = row.levels(rules, dance)
    min_age = row.age("min_age") else 0
    max_age = row.age("max_age")
    if min_age > (max_age else min_age) { fail row.error("min_age is above max_age") }

    date: Date? = if row.cell("date") is none { none } else { row.date("date") }
    if date is some(day) and day < first_day {
      fail row.error("date is before the feis's first day, {first_day}")
    }

    if date is some(day) and day.day_number() - first_day.day_number() > max_days_after_first {
      fail row.error(
        "date is more than {max_days_after_first} days after the feis's first day, {first_day}"
      )
    }

    listings.push(Listing { number, event, levels, min_age, max_age, date })
  }

  listings
}

// Returns the wishes of each pupil, in their order. They're empty for a pupil who has no row.
pub fn read_wishes(
  rules: Rulebook,
  pupils: [Pupil],
  listings: [Listing],
  sheet: Str,
) -> List<Wishes> {
  positions = positions_by_name(pupils)
  by_number = Map.of(listings, listing => (unicode.name_key(listing.number), listing))
  var wishes_by_pupil = List.filled(pupils.size, Wishes {})
  for row in read_rows(sheet, ["pupil"], ["number", "dance", "level"]) {
    position = row.pupil(positions)
    name = pupils[position].name
    edit wishes = wishes_by_pupil[position]
    if row.wish(rules, by_number) is some(wish) {
      if wishes.named.any(earlier => earlier.event() == wish.event()) {
        fail row.error("{name} already has a row for {rules.event_name(wish.event())}")
      }

      // allow(slow-guard): she has at most one wish for each event.
      wishes.named.push(wish)
    } else {
      if wishes.wants_rest {
        fail row.error("{name} already has a row that names nothing")
      }

      wishes.wants_rest = true
    }
  }

  wishes_by_pupil
}

fn positions_by_name(pupils: [Pupil]) -> Map<Text, Size> {
  var positions = Map<Text, Size>()
  for position, pupil in pupils { positions[unicode.name_key(pupil.name)] = position }
  positions
}

// `cells` leaves out the ones that are blank.
type Row { line: Size, cells: Map<Text, Text> }

fn read_rows(sheet: Str, required: [Text], optional: [Text]) -> List<Row> {
  var rows = List<Row>()
  {
    var reader = csv.named_reader(sheet, ',')
    reader.rename_columns(name => unicode.name_key(name))
    check_columns(reader.names, required, optional)
    while reader.next() {
      var row = Row { line: reader.line, cells: Map() }
      for column, cell in reader.row {
        if not unicode.trim(cell).is_empty() {
          row.cells[reader.names[column]] = unicode.trim(cell)
        }
      }

      if row.cells.has("") { fail row.error("a cell is in a column that has no name") }
      if not row.cells.is_empty() { rows.push(row) }
    }
  } catch csv.ParseError(e) {
    fail SheetError { line: e.line, message: "{e.kind.message()}" }
  }

  rows
}

// An unknown column is refused, since skipping a misspelled one could hide a tie or a level.
fn check_columns(names: [Text], required: [Text], optional: [Text]) {
  if required.first_where(name => not names.has(name)) is some(missing) {
    fail SheetError { line: 1, message: "there is no column called {missing}" }
  }

  known = required + optional + ["notes"]
  if names.first_where(name => name != "" and not known.has(name)) is some(unknown) {
    fail SheetError {
      line: 1,
      message: "\"{unknown}\" isn't one of these columns: {known.join(", ")}",
    }
  }
}

fn Row.error(self, message: Str) -> SheetError { SheetError { line: @line, message } }

fn Row.cell(self, column: Str) -> Str? { try @cells.get(column) }

fn Row.required(self, column: Str) -> Str { @cell(column) else fail @error("{column} is blank") }

fn Row.date(self, column: Str) -> Date {
  Date.parse(@required(column)) else fail @error("{column} has to be a date such as 2027-03-17")
}

fn Row.count(self, column: Str) -> Count? {
  text = try @cell(column)
  if text.to_int() is some(number) and Count.of(number) is some(count) { return count }
  fail @error("{column} has to be a whole number, at least 1")
}

fn Row.age(self, column: Str) -> Age? {
  text = try @cell(column)
  if text.to_int() is some(number) and Age.of(number) is some(age) { return age }
  fail @error("{column} has to be a whole number, at least 0")
}

fn Row.pupil(self, positions: Map<Text, Size>) -> Size {
  name = @required("pupil")
  positions.get(unicode.name_key(name)) else fail @error("there is no pupil called {name}")
}

fn Row.event(self, rules: Rulebook, name: Str) -> Size {
  rules.event(name) catch unknown { fail @error("{unknown}") }
}

fn Row.competition(self, rules: Rulebook, event: Str, level: Str) -> Competition {
  rules.competition(event, level) catch unknown { fail @error("{unknown}") }
}

// Returns none if the row names nothing.
fn Row.wish(self, rules: Rulebook, by_number: Map<Text, Listing>) -> Wish? {
  match (@cell("number"), @cell("dance"), @cell("level")) {
    (none, none, none) => none
    (some(number), none, none) => {
      listing = by_number.get(unicode.name_key(number))
        else fail @error("the syllabus has no number {number}")
      :number(listing)
    }
    (none, some(dance), none) => :dance(@event(rules, dance))
    (none, some(dance), some(level)) => :level(@competition(rules, dance, level))
    else => fail @error("a row has to name a number, a dance, a dance and level, or nothing")
  }
}

// Reads a level cell such as "novice; beginner".
fn Row.levels(self, rules: Rulebook, event: Str) -> List<Size> {
  cell = @required("level")
  if level_named(rules, event, cell) is some(whole) { return [whole.level] }

  cell.split(';').map(part => @competition(rules, event, unicode.trim(part)).level)
}

// One part of a cell such as "novice; prizewinner from 2027-06-01".
type Step { to: Competition, from: Date? = none }

fn Row.steps(self, rules: Rulebook, event: Str) -> List<Step> {
  cell = @cell(event) else return []
  if level_named(rules, event, cell) is some(to) { return [Step { to }] }

  var steps = List<Step>()
  for part in cell.split(';') {
    step = @step(rules, event, unicode.trim(part))
    if steps.last() is some(last) {
      from = step.from else fail @error("only the first level in {event} may have no date")
      if step.to.level <= last.to.level or (last.from is some(earlier) and from <= earlier) {
        fail @error("the levels and the dates in {event} both have to rise")
      }
    }

    steps.push(step)
  }

  steps
}

fn Row.step(self, rules: Rulebook, event: Str, text: Str) -> Step {
  if level_named(rules, event, text) is none and cut_at_from(text) is some((level, date)) {
    from = Date.parse(date) else fail @error("a move in {event} needs a date such as 2027-03-17")
    return Step { to: @competition(rules, event, level), from }
  }

  Step { to: @competition(rules, event, text) }
}

// A level's own name may have a semicolon or "from" in it, so text is tried whole before it's cut.
fn level_named(rules: Rulebook, event: Str, text: Str) -> Competition? {
  rules.competition(event, text) catch _ { none }
}

// Returns what's before and after "from", if that's the last word but one.
fn cut_at_from(text: Str) -> (Str, Str)? {
  (rest, some(date)) = text.cut_last(' ') else return none
  (level, some(word)) = rest.trim().cut_last(' ') else return none
  if word.equals_no_case_ascii("from") { (level.trim(), date) } else { none }
}

fn Row.performance(self, rules: Rulebook) -> Performance {
  Performance {
    date: @date("date"),
    feis: @required("feis"),
    competition: @competition(rules, @required("dance"), @required("level")),
    outcome: @outcome(rules.judging),
  }
}

fn Row.outcome(self, judging: Judging) -> Outcome {
  overall = @standing("")
  merged = @cell("merged") else {
    if @cells.any((column, _) => column.starts_with("group_")) {
      fail @error("the group columns are filled in, but merged is blank")
    }

    return Outcome { overall }
  }

  kind = MergeKind.from_name(merged.lower_ascii())
    else fail @error("merged has to be ages, levels or blank")
  does_group_tie_matter = judging.ties == :lowest_place and judging.merge_rule(kind) == :own_group
  if does_group_tie_matter and overall.tied > 1 and @cell("group_tied") is none {
    fail @error("group_tied is blank, though she tied: write 1 if the tie was with another group")
  }

  own_group = @standing("group_")
  if own_group.competed > overall.competed { fail @error("group_competed is more than competed") }
  if overall.place is not none and own_group.place is none {
    fail @error("group_place is blank, though she was placed")
  }

  if not own_group.is_within(overall) {
    fail @error("the group columns don't fit her place and tie in the whole field")
  }

  Outcome { overall, merge: Merge { kind, own_group } }
}

// Reads the columns place, tied and competed, with a prefix before each name.
fn Row.standing(self, prefix: Str) -> Standing {
  competed = @count("{prefix}competed") else fail @error("{prefix}competed is blank")
  tied = @count("{prefix}tied") else 1
  place = @count("{prefix}place") else {
    if tied > 1 {
      fail @error("{prefix}tied is filled in, but {prefix}place is blank")
    }

    return Standing { competed }
  }

  if tied - 1 > competed - place {
    fail @error("{prefix}competed is too few for that place and tie")
  }

  Standing { competed, place, tied }
}
