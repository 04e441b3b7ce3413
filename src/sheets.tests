// What the tests of the four sheets share. Each has its own in sheets/.
const pupils_sheet = "name,born\nAoife,2016-05-01\nSeán,2014-02-03\n"
const saturday = Date { year: 2027, month: 3, day: 13 }
