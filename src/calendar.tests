import ./helpers { march, moment, monday }

test "a day ends at midnight in Mumbai" {
  expect not has_passed(monday, moment("2027-03-01T23:59:59+05:30"))
  expect has_passed(monday, moment("2027-03-02T00:00:00+05:30"))
}

test "the cook can plan up to six days ahead" {
  now = moment("2027-03-01T00:10:00+05:30")
  expect not is_too_far_to_plan(march(7), now)
  expect is_too_far_to_plan(each(march(8), Date { year: 9999, month: 12, day: 31 }), now)
}
