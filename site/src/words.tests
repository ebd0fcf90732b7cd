import messages

with Intl = messages.English {}

fn days(texts: [Str]) -> List<Date> {
  texts.map(text => Date.parse(text) else panic("that isn't a date"))
}

test "days in a row are joined, even across the end of a month or a year" {
  expect dates([]) == ""
  expect dates(days(["2027-03-02", "2027-03-03", "2027-03-04", "2027-03-08"]))
    == "2 March to 4 March, 8 March"
  expect dates(days(["2027-12-29", "2027-12-31", "2028-01-01"]))
    == "29 December, 31 December to 1 January"
  expect dates(days(["2028-02-28", "2028-03-01", "2028-03-02"]))
    == "28 February, 1 March to 2 March"
}
