// The competitions that one feis holds.
import time { Date }
import ./ages { Age }
import ./rulebook { Competition }

// One numbered competition. A merged one has several levels, which can be in any order.
pub data Listing {
  number: Text,
  event: Size,
  levels: List<Size>,
  min_age: Age = 0,
  max_age: Age? = none,
  date: Date? = none,  // With none, it's on the feis's first day.
}
  where levels.size > 0, "needs at least one level",
    min_age <= (max_age else min_age), "min_age is above max_age"

pub fn Listing.held_on(self, first_day: Date) -> Date { @date else first_day }

// This reads the limits straight from the listing, so that it doesn't depend on `takes`.
pub spec fn Listing.is_for(self, event: Size, level: Size, age: Int) -> Bool {
  @event == event and @levels.has(level) and @min_age <= age <= (@max_age else age)
}

pub fn Listing.takes(self, competition: Competition, age: Int) -> Bool {
  claim result == @is_for(competition.event, competition.level, age)

  @event == competition.event
    and @levels.has(competition.level)
    and ages.is_within(age, @min_age, @max_age)
}

// The one with the lowest `max_age`, and then the highest `min_age`. If that leaves several, it's
// the first.
pub fn closest_in_age(listings: [Listing]) -> Listing? {
  listings.min_by(listing => (listing.max_age is none, listing.max_age else 0, -listing.min_age))
}
