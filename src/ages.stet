// Works out a dancer's competition age, which needn't be her age on the day.
import time { Date }

pub type Age = Int where it >= 0, "can't be negative"

// The day on which an organization takes a dancer's age. With `last_december_31`, everyone who was
// born in one year is the same age.
pub type AgeRule = competition_day | january_1 | last_december_31

// This is negative if she was born after the day on which her age is taken. Someone born on
// February 29 turns a year older on March 1 in other years.
pub fn AgeRule.age(self, born: Date, on: Date) -> Int {
  spec taken_on = match self {
    :competition_day => (on.year, on.month, on.day)
    :january_1 => (on.year, 1, 1)
    :last_december_31 => (on.year - 1, 12, 31)
  }

  // By the day on which it's taken, she has had that birthday and not the next.
  claim (born.year + result, born.month, born.day) <= taken_on
  claim taken_on < (born.year + result + 1, born.month, born.day)

  has_had_birthday = match self {
    :competition_day => (born.month, born.day) <= (on.month, on.day)
    :january_1 => born.month == 1 and born.day == 1
    :last_december_31 => false
  }

  on.year - born.year - if has_had_birthday { 0 } else { 1 }
}

// The first competition date on which she counts as `age`, or none if the calendar ends before it.
pub fn AgeRule.first_date_aged(self, born: Date, age: Age) -> Date? {
  claim every on: Date {
    (@age(born, on) >= age) == (result is some(first) and first <= on)
  }

  year = try time.Year.of(try age.checked_add(born.year))
  match self {
    :competition_day => Date.of(year, born.month, born.day) else Date.of(year, 3, 1)
    :january_1 if born.month == 1 and born.day == 1 => Date.of(year, 1, 1)
    :january_1 | :last_december_31 => Date.of(year + 1, 1, 1)
  }
}

// Both limits are included.
pub fn is_within(age: Int, min_age: Age, max_age: Age?) -> Bool {
  claim result == (age >= min_age and not (max_age is some(oldest) and age > oldest))

  min_age <= age <= (max_age else Int.max_value())
}

pub data AgeGroup { name: Text, min_age: Age = 0, max_age: Age? = none }
  where min_age <= (max_age else min_age), "min_age is above max_age"

pub fn AgeGroup.admits(self, age: Int) -> Bool { is_within(age, @min_age, @max_age) }

pub fn AgeGroup.is_outgrown(self, age: Int) -> Bool { @max_age is some(oldest) and age > oldest }
