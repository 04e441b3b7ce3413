// Reads the sheet of what each pupil is to be entered in.
part of sheets

// Returns the wishes of each pupil, in their order. They're empty for a pupil who has no row.
pub fn read_wishes(
  rules: Rulebook,
  pupils: [Pupil],
  listings: [Listing],
  sheet: Str,
) -> List<Wishes> {
  positions = positions_by_name(pupils)
  by_number = Map.of(listings, listing => (unicode.name_key(listing.number), listing))
  var wishes_by_pupil = List.filled(pupils.size, Wishes {})
  for row in read_rows(sheet, ["pupil"], ["number", "dance", "level"]) {
    position = row.pupil(positions)
    name = pupils[position].name
    edit wishes = wishes_by_pupil[position]
    if row.wish(rules, by_number) is some(wish) {
      if wishes.named.any(earlier => earlier.event() == wish.event()) {
        fail row.error("{name} already has a row for {rules.event_name(wish.event())}")
      }

      // allow(slow-guard): she has at most one wish for each event.
      wishes.named.push(wish)
    } else {
      if wishes.wants_rest {
        fail row.error("{name} already has a row that names nothing")
      }

      wishes.wants_rest = true
    }
  }

  wishes_by_pupil
}

// Returns none if the row names nothing.
fn Row.wish(self, rules: Rulebook, by_number: Map<Text, Listing>) -> Wish? {
  match (@cell("number"), @cell("dance"), @cell("level")) {
    (none, none, none) => none
    (some(number), none, none) => {
      listing = by_number.get(unicode.name_key(number))
        else fail @error("the syllabus has no number {number}")
      :number(listing)
    }
    (none, some(dance), none) => :dance(@event(rules, dance))
    (none, some(dance), some(level)) => :level(@competition(rules, dance, level))
    else => fail @error("a row has to name a number, a dance, a dance and level, or nothing")
  }
}
