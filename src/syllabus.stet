// The competitions that one feis holds.
import ./ages { Age }
import ./rulebook { Competition }

// One numbered competition. A merged one has several levels, which can be in any order.
pub data Listing {
  number: Text,
  event: Size,
  levels: List<Size>,
  min_age: Age = 0,
  max_age: Age? = none,
}
  where levels.size > 0, "needs at least one level",
    min_age <= (max_age else min_age), "min_age is above max_age"

// This reads the limits straight from the listing, so that it doesn't depend on `takes`.
pub spec fn Listing.is_for(self, event: Size, level: Size, age: Int) -> Bool {
  @event == event and @levels.has(level) and @min_age <= age <= (@max_age else age)
}

pub fn Listing.takes(self, competition: Competition, age: Int) -> Bool {
  claim result == @is_for(competition.event, competition.level, age)

  @event == competition.event
    and @levels.has(competition.level)
    and ages.is_within(age, @min_age, @max_age)
}

// Of the listings that take her, the one with the lowest `max_age`, and then the highest `min_age`.
// If that leaves several, it's the first.
pub fn best_fit(listings: [Listing], competition: Competition, age: Int) -> Listing? {
  claim match result {
    some(best) => listings.has(best) and best.is_for(competition.event, competition.level, age)
    none => every listing in listings {
      not listing.is_for(competition.event, competition.level, age)
    }
  }

  listings
    .filter(listing => listing.takes(competition, age))
    .min_by(listing => (listing.max_age is none, listing.max_age else 0, -listing.min_age))
}
