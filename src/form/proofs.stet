// Steps in the proofs of the claims in form.stet.
part of form

proof fn grades_stay_closed(career: Career) {
  claim every offered: Competition, then: Date, date: Date {
    if career.are_grades_closed(then) and then <= date and career.is_allowed(offered, date) {
      offered.event == career.rules.dances.size
    }
  }
}

// No lower level opens later, so the lowest is still the lowest for as long as she's offered it.
proof fn lowest_level_stays(career: Career, wish: Wish, level: Size, then: Date, date: Date) {
  claim if then <= date
      and is_lowest_offered(career, wish, level, then)
      and is_offered_for(career, wish, level, date) {
    is_lowest_offered(career, wish, level, date)
  } by {
    prove every lower: Size {
      if lower < level and is_offered_for(career, wish, lower, date) {
        is_offered_for(career, wish, lower, then)
      }
    } by {
      ladder.lower_level_was_open(
        career.tracks[wish.event()],
        level,
        career.day(then),
        lower,
        career.day(date),
      )
    }
  }
}
