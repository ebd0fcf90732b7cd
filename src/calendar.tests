// A scene starts on this Monday, at half past two in the afternoon in Mumbai.
pub const monday = Date { year: 2027, month: 3, day: 1 }
pub const tuesday = Date { year: 2027, month: 3, day: 2 }

pub fn march(day: Int) -> Date { Date.of(2027, 3, day) else panic("March has no such day") }

pub fn moment(text: Str) -> Moment { time.parse(text) else panic("that isn't a time") }

test "a day ends at midnight in Mumbai" {
  expect not has_passed(monday, moment("2027-03-01T23:59:59+05:30"))
  expect has_passed(monday, moment("2027-03-02T00:00:00+05:30"))
}

test "the cook can plan up to six days ahead" {
  now = moment("2027-03-01T00:10:00+05:30")
  expect not is_too_far_ahead(march(7), now)
  expect is_too_far_ahead(each(march(8), Date { year: 9999, month: 12, day: 31 }), now)
}
