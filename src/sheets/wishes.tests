import /src/helpers { example_rules }

fn wishes_from(rows: Str) -> List<Wishes> {
  rules = example_rules()
  listings =
    read_syllabus(rules, saturday, "number,dance,level\n212A,reel,novice\n110,reel,beginner")
  read_wishes(rules, read_pupils(rules, pupils_sheet), listings, "pupil,number,dance,level\n{rows}")
}

test "wishes are gathered by pupil, whatever their case" {
  rows = "SEÁN,212a,,\nseán,,,\nSeán,,Championship,\nSeán,,Light Jig,NOVICE"
  expect wishes_from(rows) == [
    Wishes {},
    Wishes {
      named: [
        :number(Listing { number: "212A", event: 0, levels: [1] }),
        :dance(6),
        :level(Competition { event: 1, level: 1 }),
      ],
      wants_rest: true,
    },
  ]
}

fn wishes_problem(rows: Str) -> Text {
  _ = wishes_from(rows) catch e { return "{e}" }
  "no problem"
}

test wishes_problem {
  "Aoife,110,,\nSeán,110,,\nAoife,,,\nSeán,,," => "no problem"
  "Zed,,,"                                     => "line 2: there is no pupil called Zed"
  ",110,,"                                     => "line 2: pupil is blank"
  "Aoife,212,,"                                => "line 2: the syllabus has no number 212"
  "Aoife,,waltz,"                              => `line 2: the rules have no dance called "waltz"`
  "Aoife,,reel,open"                           => `line 2: the rules have no level called "open" in reel`
  "Aoife,,,\nSeán,,,\naoife,,,"                => "line 4: Aoife already has a row that names nothing"
}

test "a wish with any other mix of cells is refused, even if they agree" {
  cells = each("110,reel,", "110,,beginner", "110,reel,beginner", ",,beginner")
  expect wishes_problem("Aoife,{cells}")
    == "line 2: a row has to name a number, a dance, a dance and level, or nothing"
}

test "a second row for one dance is refused, however each names it" {
  ways = ["110,,", "212A,,", ",reel,", ",reel,novice"]
  expect wishes_problem("Aoife,{ways[each(0..4)]}\nAoife,{ways[each(0..4)]}")
    == "line 3: Aoife already has a row for reel"
}
