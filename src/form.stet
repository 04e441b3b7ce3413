// Chooses the competitions that go on a teacher's entry form. The terms that the claims use are
// defined in form/terms.stet.
part form/terms, form/proofs

import time { Date }
import ./ages
import ./career { Career, Refusal }
import ./checks { Check }
import ./ladder
import ./rulebook { Competition, Rulebook }
import ./syllabus { Listing }

// What her teacher names for one event. A `dance` may be the championship.
pub type Wish = number(Listing) | dance(Size) | level(Competition)

pub fn Wish.event(self) -> Size {
  match self {
    :number(listing) => listing.event
    :dance(event) => event
    :level(competition) => competition.event
  }
}

// Whether the wish could mean this listing, whatever her age and levels.
fn Wish.covers(self, listing: Listing) -> Bool {
  match self {
    :number(named) => listing == named
    :dance(event) => listing.event == event
    :level(competition) =>
      listing.event == competition.event and listing.levels.has(competition.level)
  }
}

fn Wish.is_in(self, rules: Rulebook) -> Bool {
  match self {
    :number(listing) =>
      listing.levels.all(level => rules.has(Competition { event: listing.event, level }))
    :dance(event) => event < rules.event_count()
    :level(competition) => rules.has(competition)
  }
}

// With `wants_rest`, she's also to dance each of the syllabus's events that `named` leaves out.
pub data Wishes { named: List<Wish> = [], wants_rest: Bool = false }
  where every wish in named { named.count(other => other.event() == wish.event()) == 1 },
    "an event is named twice"

// `closes` has the lower levels that she's offered on the listing's day, lowest first.
pub data Entry { listing: Listing, level: Size, closes: List<Size>, closes_grades: Bool }

pub type Obstacle =
  | not_offered(Refusal)
  | would_close_grades
  | wrong_age(Listing)
  | no_competition(level: Size, age: Int)

pub type Decision = entered(Entry) | not_entered(Obstacle)

pub data Choice { event: Size, decision: Decision }

// One pupil's part of a form.
pub data Section { career: read Career, choices: List<Choice>, checks: List<Check> }

// There's a section for each pupil who has wishes. `wishes` is in the same order as `careers`.
pub fn sections(
  careers: [Career],
  listings: [Listing],
  wishes: [Wishes],
  first_day: Date,
) -> List<Section> {
  require wishes.size == careers.size

  var feis_days: List<Date> = [first_day]
  for listing in listings { feis_days.push_unique(listing.held_on(first_day)) }

  var filled = List<Section>()
  for position, career in careers {
    if wishes[position] == Wishes {} { continue }

    // A competition that a wish names needn't be one of `listings`.
    var days = copy feis_days
    for wish in wishes[position].named {
      if wish is :number(named) { days.push_unique(named.held_on(first_day)) }
    }

    chosen = choices(career, listings, wishes[position], first_day)
    filled.push(Section { career, choices: chosen, checks: checks.for_feis(career, days) })
  }

  filled
}

// What becomes of her wishes at a feis, in the rules' order of events. Her age and her levels can
// change while it's on, so each competition is judged on its own day.
pub fn choices(
  career: Career,
  listings: [Listing],
  wishes: Wishes,
  first_day: Date,
) -> List<Choice> {
  require wishes.named.all(wish => wish.is_in(career.rules))

  // No event has two choices, so she has at most one entry in it.
  claim every at, choice in result {
    every earlier in result[..at] { earlier.event < choice.event }
  }

  // On each entry's own day, she's offered its level and its competition takes her.
  claim every choice in result { is_permitted(career, listings, wishes, choice, first_day) }

  // She's never sent to dance a grade after a championship has closed it.
  claim every closing in result {
    every choice in result {
      if career.rules.championship?.closes_grades == true
          and closing.event == career.rules.dances.size
          and closing.decision is :entered(championship)
          and choice.decision is :entered(entry) {
        day_of(entry.listing, first_day) <= day_of(championship.listing, first_day)
      }
    }
  }

  // If the championship is all that keeps her out of a grade, its line says so.
  claim every choice in result {
    shows_lost_grade(career, listings, wishes.for_event(choice.event), choice.decision, first_day)
  }

  // An entry says just what it closes, and closes nothing unless her teacher asked for that.
  claim every choice in result { closes_as_asked(career, wishes, choice, first_day) }

  // What's named is entered exactly, or can't be and has a reason that's true.
  claim every wish in wishes.named {
    any choice in result {
      choice.event == wish.event()
        and is_entered_or_explained(
          career,
          listings,
          named_request(career, wish, first_day, grades_close_after_in(result, first_day)),
          choice.decision,
        )
    }
  }

  // Nothing is chosen that wasn't asked for, and the rest leaves out no event that she's offered.
  claim every choice in result {
    wishes.wants_rest or any wish in wishes.named { wish.event() == choice.event }
  }

  claim every listing in listings {
    every level: Size {
      if wishes.wants_rest
          and career.is_allowed(
            Competition { event: listing.event, level },
            day_of(listing, first_day),
          ) {
        any choice in result { choice.event == listing.event }
      }
    }
  }

  // Where she's offered nothing at all, every event is listed, so that her teacher sees why.
  lists_all = wishes.named.is_empty() and not is_any_offered(career, listings, first_day)
  grades_close_after = day_grades_close(career, listings, wishes, first_day)
  var chosen = List<Choice>()
  for event in 0..career.rules.event_count() {
    invariant are_in_order_before(chosen, event)
    invariant every choice in chosen { is_sound(career, listings, wishes, choice, first_day) }
    invariant has_named_before(
      career, listings, wishes, first_day, grades_close_after, chosen, event,
    )
    invariant if wishes.wants_rest { has_rest_before(career, listings, first_day, chosen, event) }
    invariant agree_on_closing(career, first_day, grades_close_after, chosen, event)

    named = wishes.named.first_where(wish => wish.event() == event)
    is_wanted = named is not none
      or (wishes.wants_rest
        and is_held(listings, event)
        and (lists_all or is_offered(career, listings, event, first_day)))
    if not is_wanted { continue }

    is_grade = event != career.rules.championship_event()
    request = Request {
      wish: named else :dance(event),
      is_named: named is not none,
      first_day,
      grades_close_after: if is_grade { grades_close_after } else { none },
    }

    chosen.push(Choice { event, decision: decide(career, listings, request) })
  }

  proof grades_stay_closed(career)

  chosen
}

// One line of her form to decide.
data Request {
  wish: Wish,
  is_named: Bool,  // Otherwise it comes from `wants_rest`.
  first_day: Date,
  grades_close_after: Date? = none,  // Only a grade has this. See `day_grades_close`.
}

// A grade on the championship's own day still stands.
fn Request.is_closed_on(self, date: Date) -> Bool {
  @grades_close_after is some(day) and date > day
}

// The day of the championship on her form, if it closes her grades. Her career doesn't have that
// result yet, so it still offers her grades on later days, when she couldn't dance them.
fn day_grades_close(career: Career, listings: [Listing], wishes: Wishes, first_day: Date) -> Date? {
  wish = try wishes.named.first_where(named => named.event() == career.rules.championship_event())
  entry = try best_entry(career, listings, Request { wish, is_named: true, first_day })
  if entry.closes_grades { entry.listing.held_on(first_day) } else { none }
}

fn decide(career: Career, listings: [Listing], request: Request) -> Decision {
  claim if request.is_named { is_entered_or_explained(career, listings, request, result) }
  claim shows_lost_grade(career, listings, request.wish, result, request.first_day)
  claim match result {
    :entered(entry) => best_entry(career, listings, request) == entry
    :not_entered(_) => best_entry(career, listings, request) is none
  }

  if best_entry(career, listings, request) is some(entry) { return :entered(entry) }
  if is_lost_to_championship(career, listings, request) {
    return :not_entered(:not_offered(:is_championship_dancer))
  }

  :not_entered(match request.wish {
    :number(named) => number_obstacle(career, named, request)
    :dance(_) | :level(_) => dance_obstacle(career, listings, request)
  })
}

// Her entry in the competition that's named, or else in the closest in age of those that take her.
fn best_entry(career: Career, listings: [Listing], request: Request) -> Entry? {
  claim match result {
    some(entry) => is_entry_as_requested(career, request, entry)
      and if request.wish is :number(named) {
        entry.listing == named
      } else {
        listings.has(entry.listing)
      }
    none => is_unnamed_championship(career, request) or has_no_entry(career, listings, request)
  }

  if request.wish is :number(named) { return entry_in(career, named, request) }

  fitting = listings.filter(listing => entry_in(career, listing, request) is not none)
  entry_in(career, try syllabus.closest_in_age(fitting), request)
}

// Returns none unless the listing meets the request, by her age and levels on its own day.
fn entry_in(career: Career, listing: Listing, request: Request) -> Entry? {
  claim match result {
    some(entry) => entry.listing == listing and is_entry_as_requested(career, request, entry)
    none => is_unnamed_championship(career, request) or is_ruled_out(career, listing, request)
  }

  if not request.wish.covers(listing) { return none }

  date = listing.held_on(request.first_day)
  if not ages.is_within(career.day(date).age, listing.min_age, listing.max_age) { return none }

  event = listing.event
  offered = career.allowed_levels(event, date)
  level = wished_level(career, request.wish, offered, date)
  if not listing.levels.has(level) or level_obstacle(career, request, level, date) is not none {
    return none
  }

  Entry {
    listing,
    level,
    closes: offered.filter(lower => lower < level),
    closes_grades: would_close_grades(career, event, date),
  }
}

// The lowest offered level that the wish allows. If there's none, it's the level whose refusal is
// the one to give. What the feis holds plays no part, since dancing a higher level is for good.
fn wished_level(career: Career, wish: Wish, offered: [Size], date: Date) -> Size {
  proved require every level: Size {
    offered.has(level) == career.is_allowed(Competition { event: wish.event(), level }, date)
  }

  claim if career.is_allowed(Competition { event: wish.event(), level: result }, date) {
    is_lowest_offered(career, wish, result, date)
  } else {
    every level: Size { not is_offered_for(career, wish, level, date) }
  }

  match wish {
    :number(listing) => offered.filter(level => listing.levels.has(level)).min()
      else listing.levels.min()
      else panic("a listing has a level")
    :dance(event) => offered.min() else career.tracks[event].highest(career.day(date))
    :level(competition) => competition.level
  }
}

// What keeps her out of every competition at this level on one day.
fn level_obstacle(career: Career, request: Request, level: Size, date: Date) -> Obstacle? {
  spec is_open = career.is_allowed(Competition { event: request.wish.event(), level }, date)
    and not is_after_grades_close(request, date)
  claim match result {
    none =>
      is_open and (request.is_named or not would_close_grades(career, request.wish.event(), date))
    some(:not_offered(_)) => not is_open
    some(_) => not request.is_named
  }

  event = request.wish.event()
  if career.refusal(Competition { event, level }, date) is some(refusal) {
    return :not_offered(refusal)
  }

  if request.is_closed_on(date) { return :not_offered(:is_championship_dancer) }

  if not request.is_named and would_close_grades(career, event, date) { return :would_close_grades }

  none
}

fn would_close_grades(career: Career, event: Size, date: Date) -> Bool {
  event == career.rules.championship_event()
    and career.rules.championship_closes_grades()
    and not career.are_grades_closed(date)
}

// Whether she'd be entered, if no championship on her form closed the grades.
fn is_lost_to_championship(career: Career, listings: [Listing], request: Request) -> Bool {
  request.grades_close_after is not none
    and best_entry(career, listings, Request { ..request, grades_close_after: none }) is not none
}

// Why she isn't entered in the competition that's named, judged on its own day.
fn number_obstacle(career: Career, named: Listing, request: Request) -> Obstacle {
  claim if request.wish == :number(named)
      and request.is_named
      and is_ruled_out(career, named, request) {
    is_true_reason(career, [], request, result)
  }

  date = named.held_on(request.first_day)
  offered = career.allowed_levels(request.wish.event(), date)
  level = wished_level(career, request.wish, offered, date)
  level_obstacle(career, request, level, date) else :wrong_age(named)
}

// Why she has no entry in a dance, judged on the earliest day that holds what was wished for.
fn dance_obstacle(career: Career, listings: [Listing], request: Request) -> Obstacle {
  claim if request.wish is not :number(_)
      and request.is_named
      and has_no_entry(career, listings, request) {
    is_true_reason(career, listings, request, result)
  }

  wish = request.wish
  first_day = request.first_day
  date = days_held(listings, wish, first_day).min() else first_day
  level = wished_level(career, wish, career.allowed_levels(wish.event(), date), date)
  if level_obstacle(career, request, level, date) is some(found) { return found }

  age = career.day(date).age
  missed = missed_listing(listings, Competition { event: wish.event(), level }, age)
    else return :no_competition(level, age)

  proof lowest_level_stays(career, wish, level, date, day_of(missed, first_day))
  prove if has_no_entry(career, listings, request) { not can_enter(career, missed, request, level) }

  // It would have taken her on that day, so something has changed by its own.
  level_obstacle(career, request, level, missed.held_on(first_day)) else :wrong_age(missed)
}

// The listing that her reason is about. It's the closest in age of those that take this level and
// age, whatever their days.
fn missed_listing(listings: [Listing], competition: Competition, age: Int) -> Listing? {
  claim match result {
    some(best) => listings.has(best) and best.is_for(competition.event, competition.level, age)
    none => every listing in listings {
      not listing.is_for(competition.event, competition.level, age)
    }
  }

  syllabus.closest_in_age(listings.filter(listing => listing.takes(competition, age)))
}

fn is_held(listings: [Listing], event: Size) -> Bool {
  listings.any(listing => listing.event == event)
}

// Whether she's offered some level of the event, on a day that the feis holds it.
fn is_offered(career: Career, listings: [Listing], event: Size, first_day: Date) -> Bool {
  days_held(listings, :dance(event), first_day)
    .any(date => not career.allowed_levels(event, date).is_empty())
}

fn is_any_offered(career: Career, listings: [Listing], first_day: Date) -> Bool {
  for event in 0..career.rules.event_count() {
    if is_offered(career, listings, event, first_day) { return true }
  }

  false
}

// The days of the listings that the wish covers. A run of listings on one day gives it just once.
fn days_held(listings: [Listing], wish: Wish, first_day: Date) -> List<Date> {
  claim every date: Date {
    result.has(date)
      == any listing in listings { wish.covers(listing) and day_of(listing, first_day) == date }
  }

  var days = List<Date>()
  for listing in listings {
    if not wish.covers(listing) { continue }

    date = listing.held_on(first_day)
    if days.last() != date { days.push(date) }
  }

  days
}
