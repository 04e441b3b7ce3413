// Reads the sheet of a feis's competitions.
part of sheets

// A later date is likely to have a mistyped year, which would change her age and her levels.
const max_days_after_first = 14

// Returns a listing for each row, in their order.
pub fn read_syllabus(rules: Rulebook, first_day: Date, sheet: Str) -> List<Listing> {
  var listings = List<Listing>(), numbers = Set<Text>()
  for row in read_rows(sheet, ["number", "dance", "level"], ["min_age", "max_age", "date"]) {
    number = row.required("number")
    if not numbers.add(unicode.name_key(number)) {
      fail row.error("two competitions are numbered {number}")
    }

    listings.push(row.listing(rules, first_day))
  }

  listings
}

fn Row.listing(self, rules: Rulebook, first_day: Date) -> Listing {
  dance = @required("dance")
  event = @event(rules, dance)
  levels = @levels(rules, dance)
  min_age = @whole_number("min_age", at_least: 0) else 0
  max_age = @whole_number("max_age", at_least: 0)
  if max_age is some(oldest) and min_age > oldest { fail @error("min_age is above max_age") }

  date = @feis_day(first_day)
  Listing { number: @required("number"), event, levels, min_age, max_age, date }
}

// Returns none if the date is blank.
fn Row.feis_day(self, first_day: Date) -> Date? {
  if @cell("date") is none { return none }

  day = @date("date")
  if day < first_day {
    fail @error("date is before the feis's first day, {first_day}")
  }

  if day.day_number() - first_day.day_number() > max_days_after_first {
    fail @error(
      "date is more than {max_days_after_first} days after the feis's first day, {first_day}"
    )
  }

  day
}

// Reads a level cell such as "novice; beginner".
fn Row.levels(self, rules: Rulebook, event: Str) -> List<Size> {
  cell = @required("level")
  if level_named(rules, event, cell) is some(whole) { return [whole.level] }

  cell.split(';').map(part => @competition(rules, event, unicode.trim(part)).level)
}
