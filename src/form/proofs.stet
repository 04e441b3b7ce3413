// Steps in the proofs of the claims in form.stet.
part of form

// The spec functions here describe the loop in `choices`, once it has `chosen` for each event
// before `next`.
spec fn are_in_order_before(chosen: [Choice], next: Int) -> Bool {
  every at, choice in chosen {
    choice.event < next and every earlier in chosen[..at] { earlier.event < choice.event }
  }
}

spec fn is_sound(
  career: Career,
  listings: [Listing],
  wishes: Wishes,
  choice: Choice,
  first_day: Date,
) -> Bool {
  wish = wishes.for_event(choice.event)
  is_permitted(career, listings, wishes, choice, first_day)
    and shows_lost_grade(career, listings, wish, choice.decision, first_day)
    and closes_as_asked(career, wishes, choice, first_day)
}

spec fn has_named_before(
  career: Career,
  listings: [Listing],
  wishes: Wishes,
  first_day: Date,
  grades_close_after: Date?,
  chosen: [Choice],
  next: Int,
) -> Bool {
  every wish in wishes.named {
    if wish.event() < next {
      any choice in chosen {
        choice.event == wish.event()
          and is_entered_or_explained(
            career,
            listings,
            named_request(career, wish, first_day, grades_close_after),
            choice.decision,
          )
      }
    }
  }
}

spec fn has_rest_before(
  career: Career,
  listings: [Listing],
  first_day: Date,
  chosen: [Choice],
  next: Int,
) -> Bool {
  every listing in listings {
    every level: Size {
      if listing.event < next
          and career.is_allowed(
            Competition { event: listing.event, level },
            day_of(listing, first_day),
          ) {
        any choice in chosen { choice.event == listing.event }
      }
    }
  }
}

// The day that was worked out before the loop is the one that the championship's entry gives, and
// no grade is entered after it.
spec fn agree_on_closing(
  career: Career,
  first_day: Date,
  grades_close_after: Date?,
  chosen: [Choice],
  next: Int,
) -> Bool {
  championship = career.rules.dances.size
  grades_close_after_in(chosen, first_day)
      == (if next > championship { grades_close_after } else { none })
    and every choice in chosen {
      if choice.decision is :entered(entry) {
        date = day_of(entry.listing, first_day)
        entry.closes_grades == would_close_grades(career, choice.event, date)
          and if choice.event == championship {
            grades_close_after == grades_close_after_in([choice], first_day)
          } else {
            not (grades_close_after is some(day) and day < date)
          }
      }
    }
}

proof fn grades_stay_closed(career: Career) {
  claim every offered: Competition, then: Date, date: Date {
    if career.are_grades_closed(then) and then <= date and career.is_allowed(offered, date) {
      offered.event == career.rules.dances.size
    }
  }
}

// No lower level opens later, so the lowest is still the lowest for as long as she's offered it.
proof fn lowest_level_stays(career: Career, wish: Wish, level: Size, then: Date, date: Date) {
  claim if then <= date
      and is_lowest_offered(career, wish, level, then)
      and is_offered_for(career, wish, level, date) {
    is_lowest_offered(career, wish, level, date)
  } by {
    prove every lower: Size {
      if lower < level and is_offered_for(career, wish, lower, date) {
        is_offered_for(career, wish, lower, then)
      }
    } by {
      ladder.lower_level_was_open(
        career.tracks[wish.event()],
        level,
        career.day(then),
        lower,
        career.day(date),
      )
    }
  }
}
