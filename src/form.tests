import ./helpers { career_of, date, example_rules, rules_with }
import ./sheets

const reel = 0
const hornpipe = 5
const championship = 6

const syllabus_sheet = """
  number,dance,level,min_age,max_age
  900,championship,preliminary,,11
  111,reel,beginner,,9
  211,reel,prizewinner; novice,,11
  260,hornpipe,novice,,
  """

fn listings() -> List<Listing> {
  sheets.read_syllabus(example_rules(), date("2027-03-17"), syllabus_sheet)
}

fn listed(number: Str) -> Listing {
  listings().first_where(listing => listing.number == number) else panic("it's in the syllabus")
}

fn form_of(career: Career, named: [Wish], wants_rest: Bool = false) -> List<(Size, Decision)> {
  choices(career, listings(), Wishes { named, wants_rest }, date("2027-03-17"))
    .map(choice => (choice.event, choice.decision))
}

fn entered(number: Str, level: Size, closes: [Size] = [], closes_grades: Bool = false) -> Decision {
  :entered(Entry { listing: listed(number), level, closes, closes_grades })
}

// She's ten, and is offered beginner or novice in these dances.
fn recent_winner() -> Career {
  career_of(example_rules(), "2016-05-14", rows: [
    ("2027-02-06", "reel", "beginner", 1, 9),
    ("2027-02-06", "hornpipe", "beginner", 1, 9),
  ])
}

// She's offered the championship, and has yet to dance it.
fn qualifier(rules: Rulebook, born: Str) -> Career {
  career_of(
    rules,
    born,
    [("reel", "prizewinner"), ("hornpipe", "prizewinner")],
    [("2027-02-06", "reel", "prizewinner", 1, 9), ("2027-02-06", "hornpipe", "prizewinner", 1, 9)],
  )
}

test "she isn't moved up because the feis only holds a higher level" {
  expect form_of(recent_winner(), [:dance(hornpipe)], wants_rest: true) == [
    (reel, :not_entered(:no_competition(0, 10))),
    (hornpipe, :not_entered(:no_competition(0, 10))),
  ]
}

test "a higher level is entered if it or its number is named, with what it closes" {
  named: List<Wish> = [:level(Competition { event: hornpipe, level: 1 }), :number(listed("211"))]
  expect form_of(recent_winner(), named)
    == [(reel, entered("211", 1, closes: [0])), (hornpipe, entered("260", 1, closes: [0]))]
}

test "a number isn't swapped for another that would take her" {
  expect form_of(recent_winner(), [:number(listed("111"))])
    == [(reel, :not_entered(:wrong_age(listed("111"))))]
}

test "a number with no level that she's offered is refused as its lowest level is" {
  // She's also too young for prizewinner, which is listed first.
  expect form_of(career_of(example_rules(), "2021-05-14"), [:number(listed("211"))])
    == [(reel, :not_entered(:not_offered(:level(:not_qualified))))]
}

test "a championship that would close the grades has to be named" {
  career = qualifier(example_rules(), "2016-05-14")
  expect form_of(career, [], wants_rest: true).last()
    == (championship, :not_entered(:would_close_grades))

  wish: Wish = each(
    Wish.dance(championship),
    Wish.number(listed("900")),
    Wish.level(Competition { event: championship, level: 0 }),
  )
  expect form_of(career, [wish, :dance(reel)])
    == [(reel, entered("211", 2)), (championship, entered("900", 0, closes_grades: true))]
}

test "closing the grades is the reason given, even if no championship takes her age" {
  expect form_of(qualifier(example_rules(), "2012-05-14"), [], wants_rest: true).last()
    == (championship, :not_entered(:would_close_grades))
}

test "a championship that closes nothing needn't be named" {
  career = each(
    qualifier(rules_with(`"closes_grades": true`, `"closes_grades": false`), "2016-05-14"),
    career_of(example_rules(), "2016-05-14", moves: [
      ("championship", "preliminary", "2027-03-17"),
    ]),
  )

  expect form_of(career, [], wants_rest: true).last() == (championship, entered("900", 0))
}

test "events where she's offered nothing are skipped, unless that leaves no line" {
  toddler = career_of(example_rules(), "2023-06-01")
  refused: Decision = :not_entered(:not_offered(:no_age_group))
  expect form_of(toddler, [], wants_rest: true)
    == [(reel, refused), (hornpipe, refused), (championship, refused)]
  expect form_of(toddler, [:dance(hornpipe)], wants_rest: true) == [(hornpipe, refused)]
  expect form_of(toddler, []) == []
}

test "an event that the feis doesn't hold doesn't count as leaving her a line" {
  champion = career_of(example_rules(), "2016-05-14", [("championship", "open")])
  expect choices(champion, [listed("111")], Wishes { wants_rest: true }, date("2027-03-17"))
    == [Choice { event: reel, decision: :not_entered(:not_offered(:is_championship_dancer)) }]
}

// A feis that begins on Saturday 2027-03-13.
fn weekend(rows: Str) -> List<Listing> {
  dated = rows.replace("Sat", "2027-03-13").replace("Sun", "2027-03-14")
  sheet = "number,dance,level,min_age,max_age,date\n{dated}"
  sheets.read_syllabus(example_rules(), date("2027-03-13"), sheet)
}

fn decision_at(feis: [Listing], career: Career, wish: Wish) -> Decision {
  choices(career, feis, Wishes { named: [wish] }, date("2027-03-13"))[0].decision
}

fn entered_in(listing: Listing, level: Size, closes: [Size] = []) -> Decision {
  :entered(Entry { listing, level, closes, closes_grades: false })
}

fn novice_from_sunday() -> Career {
  career_of(example_rules(), "2016-05-14", moves: [("reel", "novice", "2027-03-14")])
}

test "a birthday during the feis counts for the competitions from that day" {
  ten_on_sunday = career_of(rules_with("january_1", "competition_day"), "2017-03-14")
  feis = weekend("1,reel,beginner,,9,Sun\n2,reel,beginner,10,10,Sat\n3,reel,beginner,10,11,Sun")
  expect decision_at(feis, ten_on_sunday, :dance(reel)) == entered_in(feis[2], 0)
  expect decision_at(feis, ten_on_sunday, :number(feis[0])) == :not_entered(:wrong_age(feis[0]))
  expect decision_at(feis[..1], ten_on_sunday, :dance(reel)) == :not_entered(:no_competition(0, 10))

  // There's a competition for each of her ages, but on the wrong day.
  expect decision_at(feis[..2], ten_on_sunday, :dance(reel)) == :not_entered(:wrong_age(feis[0]))
}

test "a move during the feis closes the lower level from that day, and opens its own no sooner" {
  career = novice_from_sunday()
  feis = weekend("1,reel,beginner,,,Sun\n2,reel,novice,,,Sat\n3,reel,beginner;novice,,,Sun")
  moved_up: Decision = :not_entered(:not_offered(:level(:moved_up)))
  expect decision_at(feis, career, :number(feis[0])) == moved_up
  expect decision_at(feis, career, :level(Competition { event: reel, level: 0 })) == moved_up
  expect decision_at(feis[..2], career, :dance(reel)) == moved_up
  expect decision_at(feis, career, :number(feis[1]))
    == :not_entered(:not_offered(:level(:not_qualified)))

  wish: Wish =
    each(Wish.dance(reel), Wish.number(feis[2]), Wish.level(Competition { event: reel, level: 1 }))
  expect decision_at(feis, career, wish) == entered_in(feis[2], 1)
}

test "neither day is preferred, even if her level differs between them" {
  feis = weekend("1,reel,beginner,,,Sat\n2,reel,novice,,,Sun")
  expect decision_at(feis, novice_from_sunday(), :dance(reel)) == entered_in(feis[0], 0)
  expect decision_at(feis.reversed(), novice_from_sunday(), :dance(reel)) == entered_in(feis[1], 1)
}

test "a result from the first day counts on the second, and so for what an entry closes" {
  career =
    career_of(example_rules(), "2016-05-14", rows: [("2027-03-13", "reel", "beginner", 1, 9)])
  feis = weekend("2,reel,novice,,,Sun")
  expect decision_at(feis, career, :number(feis[0])) == entered_in(feis[0], 1, closes: [0])
}

test "the rest is the events that she's offered on a day when they're held" {
  career =
    career_of(example_rules(), "2016-05-14", moves: [("championship", "preliminary", "2027-03-14")])
  feis =
    weekend("1,reel,beginner,,,Sat\n2,hornpipe,beginner,,,Sun\n9,championship,preliminary,,,Sun")
  expect choices(career, feis, Wishes { wants_rest: true }, date("2027-03-13"))
      .map(choice => choice.decision)
    == [entered_in(feis[0], 0), entered_in(feis[2], 0)]
}

// What becomes of her reel, when the championship is named too.
fn reel_beside_championship(feis: [Listing], wish: Wish?) -> Decision {
  var named: List<Wish> = [:dance(championship)]
  if wish is some(for_reel) { named.push(for_reel) }

  career = qualifier(example_rules(), "2016-05-14")
  choices(career, feis, Wishes { named, wants_rest: true }, date("2027-03-13"))[0].decision
}

test "no grade is entered for a day after the championship that closes them" {
  feis = weekend("3,reel,prizewinner,,,Sun\n9,championship,preliminary,,,Sat")
  wishes: List<Wish?> = [
    none,
    :dance(reel),
    :number(feis[0]),
    :level(Competition { event: reel, level: 2 }),
  ]
  for wish in wishes {
    expect reel_beside_championship(feis, wish)
      == :not_entered(:not_offered(:is_championship_dancer))
  }
}

test "a grade on the championship's day is entered, in place of a closer fit on the next" {
  feis = weekend(
    "3,reel,prizewinner,,10,Sun\n4,reel,prizewinner,,,Sat\n9,championship,preliminary,,,Sat"
  )
  expect reel_beside_championship(feis, none) == entered_in(feis[1], 2)
}

test "a championship that isn't entered costs her no grade" {
  feis = weekend("3,reel,prizewinner,,,Sun\n9,championship,preliminary,12,,Sat")
  expect reel_beside_championship(feis, none) == entered_in(feis[0], 2)
}

test "a grade that only takes her after the championship is lost to it, however it's wished for" {
  eleven_on_sunday = qualifier(rules_with("january_1", "competition_day"), "2016-03-14")
  feis = weekend(
    "3,reel,prizewinner,,9,Sat\n4,reel,prizewinner,11,,Sun\n9,championship,preliminary,,,Sat"
  )
  for_reel: List<Wish> = each(
    List<Wish>(),
    [Wish.dance(reel)],
    [Wish.number(feis[1])],
    [Wish.level(Competition { event: reel, level: 2 })],
  )

  wishes = Wishes { named: for_reel + [Wish.dance(championship)], wants_rest: true }
  expect choices(eleven_on_sunday, feis, wishes, date("2027-03-13"))[0].decision
    == :not_entered(:not_offered(:is_championship_dancer))
}

// The competition that a ten-year-old novice is given for her reel. A reason would name it too.
fn novice_reel_in(feis: [Listing]) -> Listing? {
  novice = career_of(example_rules(), "2016-05-14", [("reel", "novice")])
  given: Listing? = match decision_at(feis, novice, :dance(reel)) {
    :entered(entry) => entry.listing
    :not_entered(_) => none
  }

  expect missed_listing(feis, Competition { event: reel, level: 1 }, 10) == given
  given
}

// The position of the novice reel that a ten-year-old is given, among some with these age limits.
fn chosen(limits: [(ages.Age, ages.Age?)]) -> Text? {
  feis = List.filled_by(limits.size, at => Listing {
    number: "{at}",
    event: reel,
    levels: [1],
    min_age: limits[at].0,
    max_age: limits[at].1,
  })

  novice_reel_in(feis)?.number
}

test chosen {
  []                                 => none
  [(0, 9), (11, none)]               => none
  [(10, 10)]                         => "0"
  [(10, none), (9, 12), (0, 11)]     => "2"
  [(0, 11), (9, 11), (8, 11)]        => "1"
  [(0, none), (9, 11), (9, 11)]      => "1"
  [(10, none), (0, Int.max_value())] => "1"
}

test "a competition has to take her dance and level, and may take others" {
  feis = [
    Listing { number: "111", event: reel, levels: [0], max_age: 10 },
    Listing { number: "221", event: 1, levels: [1], max_age: 10 },
    Listing { number: "310", event: reel, levels: [2, 1] },
  ]

  expect novice_reel_in(feis) == feis[2]
  expect novice_reel_in(feis[..2]) is none
}
