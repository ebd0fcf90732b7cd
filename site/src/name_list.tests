test "only straight double quotes around a whole name are left out of it" {
  expect split(` "Dal, rice" ,Egg;; " Tea; toast "`) == ["Dal, rice", "Egg", "Tea; toast"]
  expect split(`""Poha"", "6" sub"`) == [`"Poha"`, `6" sub`]
  expect split(`6" sub, Egg, 12" sub`) == [`6" sub`, "Egg", `12" sub`]
  expect split(`"Amul" butter, "Dal, rice"`) == [`"Amul" butter`, "Dal, rice"]
  expect split("“Dal, rice”; 'Egg'") == ["“Dal", "rice”", "'Egg'"]
}

test "a quote that's never closed is part of its name, and hides no other" {
  expect split(`"Poha, Egg`) == [`"Poha`, "Egg"]
  expect split(`"`) == [`"`]
}

test "a name is ended by a separator, but not while it may be in quotes" {
  expect is_ended(each("Egg,", `6" sub;`, `Egg, "Dal, rice",`))
  expect not is_ended(each("", "Egg", `"Dal,`, `Egg, "Dal,`, `"6" sub,`, `"Dal, rice"`))
}

test "one name keeps its separators" {
  expect one_name(each(" Dal, rice", `"Dal, rice" `)) == "Dal, rice"
  expect one_name(`"Dal", "rice"`) == `"Dal", "rice"`
}

test "text with no quotes is split at each separator" (text: Text) {
  plain = text.replace(`"`, "")
  parts = plain.split_in(ascii_set(",;\t\r\n")).map(part => Text(unicode.trim(part)))
  expect split(plain) == parts.filter(part => not part.is_empty())
}
