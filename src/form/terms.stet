// The terms of the claims in form.stet. They repeat some of its code on purpose, so that one slip
// can't change both.
part of form

// On an entry's own day she's offered its level, and its competition takes her.
spec fn is_permitted(
  career: Career,
  listings: [Listing],
  wishes: Wishes,
  choice: Choice,
  first_day: Date,
) -> Bool {
  :entered(entry) = choice.decision else return true
  date = day_of(entry.listing, first_day)
  career.is_allowed(Competition { event: choice.event, level: entry.level }, date)
    and entry.listing.is_for(choice.event, entry.level, age_on(career, date))
    and (listings.has(entry.listing) or wishes.named.has(:number(entry.listing)))
}

// A grade's line blames the championship, unless no competition would take her even without it.
spec fn shows_lost_grade(
  career: Career,
  listings: [Listing],
  wish: Wish,
  decision: Decision,
  first_day: Date,
) -> Bool {
  opaque

  :not_entered(reason) = decision else return true
  if wish.event() < career.rules.dances.size and reason != :not_offered(:is_championship_dancer) {
    has_no_entry(career, listings, Request { wish, is_named: true, first_day })
  }
}

// An entry says just what it closes, and closes nothing unless her teacher named it.
spec fn closes_as_asked(career: Career, wishes: Wishes, choice: Choice, first_day: Date) -> Bool {
  :entered(entry) = choice.decision else return true
  event = choice.event
  says_what_closes(career, event, entry, day_of(entry.listing, first_day))
    and (entry.closes.is_empty()
      or wishes.named.has(:number(entry.listing))
      or wishes.named.has(:level(Competition { event, level: entry.level })))
    and (not entry.closes_grades or any wish in wishes.named { wish.event() == event })
}

// `dancing_unplaced_closes_little` shows that `is_closed_by` is just what dancing it would close.
spec fn says_what_closes(career: Career, event: Size, entry: Entry, date: Date) -> Bool {
  every other: Competition {
    career.is_closed_by(Competition { event, level: entry.level }, date, other)
      == if other.event == event { entry.closes.has(other.level) } else { entry.closes_grades }
  }
}

spec fn is_entered_or_explained(
  career: Career,
  listings: [Listing],
  request: Request,
  decision: Decision,
) -> Bool {
  match decision {
    :entered(entry) => can_enter(career, entry.listing, request, entry.level)
    :not_entered(reason) =>
      has_no_entry(career, listings, request) and is_true_reason(career, listings, request, reason)
  }
}

spec fn is_entry_as_requested(career: Career, request: Request, entry: Entry) -> Bool {
  event = request.wish.event()
  date = day_of(entry.listing, request.first_day)
  can_enter(career, entry.listing, request, entry.level)
    and says_what_closes(career, event, entry, date)
    and entry.closes_grades == would_close_grades(career, event, date)
    and (request.is_named or not entry.closes_grades)
    and (request.wish is not :dance(_) or entry.closes.is_empty())
}

spec fn can_enter(career: Career, listing: Listing, request: Request, level: Size) -> Bool {
  date = day_of(listing, request.first_day)
  is_lowest_offered(career, request.wish, level, date)
    and listing.is_for(request.wish.event(), level, age_on(career, date))
    and not is_after_grades_close(request, date)
    and if request.wish is :number(named) { listing == named }
}

spec fn is_ruled_out(career: Career, listing: Listing, request: Request) -> Bool {
  every level: Size { not can_enter(career, listing, request, level) }
}

spec fn has_no_entry(career: Career, listings: [Listing], request: Request) -> Bool {
  if request.wish is :number(named) { return is_ruled_out(career, named, request) }
  every listing in listings { is_ruled_out(career, listing, request) }
}

// A number's reason is true on its own day. Any other's is on the first, or on one of its dance's.
spec fn is_true_reason(
  career: Career,
  listings: [Listing],
  request: Request,
  reason: Obstacle,
) -> Bool {
  first_day = request.first_day
  if request.wish is :number(named) {
    return is_true_reason_on(career, [], request, reason, day_of(named, first_day))
  }

  is_true_reason_on(career, listings, request, reason, first_day) or any listing in listings {
    listing.event == request.wish.event()
      and is_true_reason_on(career, listings, request, reason, day_of(listing, first_day))
  }
}

spec fn is_true_reason_on(
  career: Career,
  listings: [Listing],
  request: Request,
  reason: Obstacle,
  date: Date,
) -> Bool {
  wish = request.wish
  match reason {
    // She has no such level, or she'll have lost it by the day of a competition for it.
    :not_offered(_) => (every level: Size { not is_offered_for(career, wish, level, date) })
      or any listing in listings {
        held = day_of(listing, request.first_day)
        listing.event == wish.event() and any level in listing.levels {
          is_lowest_offered(career, wish, level, date)
            and (not is_offered_for(career, wish, level, held)
              or is_after_grades_close(request, held))
        }
      }
      or is_after_grades_close(request, date)
    :would_close_grades => false
    :wrong_age(listing) => not fits_age(career, listing, day_of(listing, request.first_day))
      and (wish == :number(listing)
        or (listings.has(listing)
          and listing.event == wish.event()
          and fits_age(career, listing, date)))
    :no_competition(level, age) => wish is not :number(_)
      and is_lowest_offered(career, wish, level, date)
      and age == age_on(career, date)
      and every listing in listings { not listing.is_for(wish.event(), level, age) }
  }
}

spec fn is_lowest_offered(career: Career, wish: Wish, level: Size, date: Date) -> Bool {
  is_offered_for(career, wish, level, date) and every lower: Size {
    if lower < level { not is_offered_for(career, wish, lower, date) }
  }
}

// She's offered this level, and it would meet the wish.
spec fn is_offered_for(career: Career, wish: Wish, level: Size, date: Date) -> Bool {
  career.is_allowed(Competition { event: wish.event(), level }, date) and match wish {
    :number(listing) => listing.levels.has(level)
    :dance(_) => true
    :level(competition) => level == competition.level
  }
}

spec fn Wishes.for_event(self, event: Size) -> Wish {
  @named.first_where(wish => wish.event() == event) else :dance(event)
}

spec fn named_request(
  career: Career,
  wish: Wish,
  first_day: Date,
  grades_close_after: Date?,
) -> Request {
  request = Request { wish, is_named: true, first_day }
  if wish.event() == career.rules.dances.size {
    request
  } else {
    Request { ..request, grades_close_after }
  }
}

spec fn is_unnamed_championship(career: Career, request: Request) -> Bool {
  not request.is_named and request.wish.event() == career.rules.dances.size
}

spec fn is_after_grades_close(request: Request, date: Date) -> Bool {
  request.grades_close_after is some(day) and day < date
}

// The day of the entry that says that it closes the grades. The championship is the last event.
spec fn grades_close_after_in(chosen: [Choice], first_day: Date) -> Date? {
  :entered(entry) = (try chosen.last()).decision else return none
  if entry.closes_grades { day_of(entry.listing, first_day) } else { none }
}

// This reads the date straight from the listing, so that it doesn't depend on `held_on`.
spec fn day_of(listing: Listing, first_day: Date) -> Date { listing.date else first_day }

spec fn age_on(career: Career, date: Date) -> Int {
  career.rules.age_on.age(career.pupil.born, date)
}

spec fn fits_age(career: Career, listing: Listing, date: Date) -> Bool {
  age = age_on(career, date)
  listing.min_age <= age <= (listing.max_age else age)
}
