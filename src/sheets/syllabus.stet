// Reads the sheet of a feis's competitions.
part of sheets

// A later date is likely to have a mistyped year, which would change her age and her levels.
const max_days_after_first = 14

// Returns a listing for each row, in their order.
pub fn read_syllabus(rules: Rulebook, first_day: Date, sheet: Str) -> List<Listing> {
  var listings = List<Listing>(), numbers = Set<Text>()
  for row in read_rows(sheet, ["number", "dance", "level"], ["min_age", "max_age", "date"]) {
    number = row.required("number")
    if not numbers.add(unicode.name_key(number)) {
      fail row.error("two competitions are numbered {number}")
    }

    dance = row.required("dance")
    event = row.event(rules, dance)
    levels = row.levels(rules, dance)
    min_age = row.age("min_age") else 0
    max_age = row.age("max_age")
    if min_age > (max_age else min_age) { fail row.error("min_age is above max_age") }

    date: Date? = if row.cell("date") is none { none } else { row.date("date") }
    if date is some(day) and day < first_day {
      fail row.error("date is before the feis's first day, {first_day}")
    }

    if date is some(day) and day.day_number() - first_day.day_number() > max_days_after_first {
      fail row.error(
        "date is more than {max_days_after_first} days after the feis's first day, {first_day}"
      )
    }

    listings.push(Listing { number, event, levels, min_age, max_age, date })
  }

  listings
}

// Reads a level cell such as "novice; beginner".
fn Row.levels(self, rules: Rulebook, event: Str) -> List<Size> {
  cell = @required("level")
  if level_named(rules, event, cell) is some(whole) { return [whole.level] }

  cell.split(';').map(part => @competition(rules, event, unicode.trim(part)).level)
}
