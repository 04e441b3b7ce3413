import ./helpers { date }

test "each rule takes the age on its own day" {
  born = date("2015-06-10")
  expect AgeRule.competition_day.age(born, date("2027-06-09")) == 11
  expect AgeRule.competition_day.age(born, date("2027-06-10")) == 12
  expect AgeRule.january_1.age(born, date("2027-12-31")) == 11
  expect AgeRule.january_1.age(born, date("2028-01-01")) == 12
  expect AgeRule.last_december_31.age(born, date("2027-12-31")) == 11
}

test "a New Year's baby is a year older only if January 1 is the day" {
  born = date("2015-01-01")
  expect AgeRule.january_1.age(born, date("2027-05-01")) == 12
  expect AgeRule.last_december_31.age(born, date("2027-05-01")) == 11
}

test "a leap day birthday falls on March 1 in other years" {
  born = date("2016-02-29")
  expect AgeRule.competition_day.age(born, date("2027-02-28")) == 10
  expect AgeRule.competition_day.first_date_aged(born, 11) == date("2027-03-01")
  expect AgeRule.competition_day.first_date_aged(born, 12) == date("2028-02-29")
}

test "no group admits someone who isn't born yet" {
  age = each(AgeRule.all).age(date("2027-06-10"), date("2027-06-09"))
  expect not AgeGroup { name: "all" }.admits(age)
}

test "an age past the end of the calendar has no date" {
  expect each(AgeRule.all).first_date_aged(date("2015-06-10"), each(7985, Int.max_value())) is none
}

test "a group includes both of its limits" {
  group = AgeGroup { name: "U10", min_age: 8, max_age: 9 }
  expect [7, 8, 9, 10].map(age => group.admits(age)) == [false, true, true, false]
}
