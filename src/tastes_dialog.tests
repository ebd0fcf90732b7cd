// The fields of "Edit tastes": their keys, and how they read commas and quotes in any name.
import test_tabs { BrowserTab, css }
import server/scenarios { becomes_true, wait }
import ../share/taste { Mark }
import ./helpers {
  Family, edit_tastes, enter, family, field_for, fill_list, list_is_full, list_of, mark, play,
  review, shown_for, start_correcting, tick, tuesday,
}
import ./offers

with scenarios, test_tabs

test "a list is changed from Household, where everyone sees it" {
  play(() => {
    home = family()
    (cook, isha) = (edit_tastes(home.cook, "Kabir"), home.isha.open_tab("/household"))
    expect isha.count(css(".tastes")) == 0 and not isha.is_visible("Options for Kabir")
    for name in ["Poha", "Upma", "Idli", "Karela"] { enter(cook, "Usually", name) }
    enter(cook, "Never", "KARELA")
    cook.click(css(".chip:nth-child(2) .chip-remove"))
    lines: List<Text> = ["Usually: Poha and Idli", "Never: KARELA"]
    expect becomes_true(3s, () => isha.texts(css(".tastes")) == lines)

    cook.click("Done")
    cook.click("Options for Isha")
    expect cook.is_visible("Edit details") and not cook.is_visible("Edit tastes")
  })
}

test "a screen that's behind saves all that's typed, and undoes nobody else's mark" {
  play(() => {
    home = family()
    tab = edit_tastes(home.cook, "Kabir")
    tab.set_network(:late_request(5s))
    mark(home.rohan, "Kabir", "Egg roll", :never)
    enter(tab, "Never", "Karela")
    tab.type("Never", "Bhindi")
    tab.click("Done")
    wait(1m)
    expect list_of(home.isha, "Kabir") == ["Egg roll: never", "Karela: never", "Bhindi: never"]
  })
}

test "Household says why a name isn't added, even once its dialog has closed" {
  play(() => {
    isha = family().isha
    fill_list(isha, "Isha", 50)
    tab = edit_tastes(isha, "Isha")
    enter(tab, "Never", "a".repeat(41))
    expect tab.has_text(css("#notices"), "Name the dish in up to 40 characters.")
    enter(tab, "Never", "Dal 7")
    expect tab.is_visible("Never: Dal 7")
    tab.set_network(:late_request(2s))
    tab.type("Never", "Poha")
    tab.click("Done")
    expect becomes_true(10s, () => tab.has_text(css("#notices"), list_is_full))
  })
}

test "one overlong name refuses a whole pasted list" {
  play(() => {
    rohan = family().rohan
    tab = edit_tastes(rohan, "Kabir")
    tab.paste("Never", "Egg, {"a".repeat(41)}, Poha")
    wait(5s)
    expect tab.has_text(css("#notices"), "Name the dish in up to 40 characters.")
    expect list_of(rohan, "Kabir").is_empty()
  })
}

test "a pasted list is saved one name at a time, until the list is full" {
  play(() => {
    rohan = family().rohan
    fill_list(rohan, "Kabir", 49)
    (tab, before) = (edit_tastes(rohan, "Kabir"), list_of(rohan, "Kabir"))
    tab.paste("Never", "Egg, Poha")
    wait(5s)
    expect list_of(rohan, "Kabir") == before + [Text("Egg: never")] and before.size == 49
    expect tab.has_text(css("#notices"), list_is_full)
  })
}

test "a list is corrected and cleared by keyboard" {
  play(() => {
    isha = family().isha
    for name in ["Egg", "Upma", "Idli"] { mark(isha, "Isha", name, :usually) }
    tab = edit_tastes(isha, "Isha")
    expect tab.is_focused("Usually")
    for key in ["backspace", "backspace"] { tab.press(key) }
    expect tab.value("Usually") == "Idl" and tab.count(css(".chip")) == 2
    tab.press("escape")
    expect tab.value("Usually") == "" and tab.count(css(".chip")) == 3

    for key in ["left", "left", "left", "left", "right", each("delete", "enter")] { tab.press(key) }
    expect tab.is_focused("Usually") and tab.has_text(css("[role=status]"), "Removed: Upma")
    for key in ["left", "left", "backspace", "s", "tab"] { tab.press(key) }
    expect tab.is_focused("Never") and list_of(isha, "Isha") == ["Idli: usually", "Eggs: usually"]
  })
}

test "the longest name fits a phone, with its ×" {
  set_time_limit(2m)
  play(() => {
    isha = family().isha
    mark(isha, "Isha", "W".repeat(40), :never)
    tab = edit_tastes(isha, "Isha")
    tab.resize(390, 800)
    expect not tab.overflows_horizontally(css("dialog"))
  })
}

// ## Commas and quotes

test "a name is saved at its separator, or as a list is pasted, but not within quotes" {
  play(() => {
    isha = family().isha
    tab = edit_tastes(isha, "Isha")
    tab.paste("Never", "Egg\nUpma")
    tab.type("Never", `Idli; "`)
    tab.paste("Never", "Dal, rice")
    expect list_of(isha, "Isha") == ["Egg: never", "Upma: never", "Idli: never"]
    expect tab.value("Never") == ` "Dal, rice`
  })
}

// Clicks a chip, and changes just the first small letter of its name to a capital.
fn capitalise(tab: BrowserTab, name: Str) {
  start_correcting(tab, name)
  at = first_small_letter(name)
  tab.press("home")
  for _ in name[..at].chars { tab.press("right") }
  tab.press("delete")
  tab.press(name[at..at + 1].upper_ascii())
  tab.press("enter")
}

fn capitalised(name: Str) -> Text {
  at = first_small_letter(name)
  "{name[..at]}{name[at..at + 1].upper_ascii()}{name[at + 1..]}"
}

fn first_small_letter(name: Str) -> Int {
  name.bytes.find_where(letter => letter is 'a'..='z') else panic("that name has no small letter")
}

test "a name in double quotes marks that dish, and keeps its comma when it's corrected" {
  play(() => {
    Family { cook, rohan, .. } = family()
    cook.send(Server.offers.add_dish(tuesday, "Dal, rice", 10))
    tick(rohan, "Rohan", ["Dal, rice"])
    tab = edit_tastes(rohan, "Kabir")
    tab.paste("Never", `Egg, "dal, rice"; 6" sub`)
    tab.press("enter")
    expect list_of(rohan, "Kabir") == ["Egg: never", "dal, rice: never", `6" sub: never`]
    capitalise(tab, "dal, rice")
    expect list_of(rohan, "Kabir") == ["Egg: never", `6" sub: never`, "Dal, rice: never"]
    expect shown_for(review(cook), "Kabir") == "Leave it empty"
    expect tab.has_text(css("dialog"), "If a name has a comma, put it in double quotes")
  })
}

table Awkward   | dish: Str {
  plain         | "egg"
  comma         | "dal, rice"
  semicolon     | "tea;toast, jam"
  inches        | `6" sub`
  inches_last   | `sub, 12"`
  inches_first  | `9" sub, toasted`
  quoted_first  | `"amul" butter`
  quoted_last   | `poha "special"`
  quoted_within | `upma "hot", large`
  quoted_twice  | `"idli" and "vada"`
  curly         | "“sev puri”"
}

table Separator | text: Str {
  comma         | ","
  spaced        | " , "
  semicolon     | "; "
  tab           | "\t"
  new_line      | "\r\n"
}

data Entry { name: Awkward, has_needless_quotes: Bool, separator: Separator }

fn Entry.written(self) -> Text {
  dish = @name.dish
  if dish.has(',') or @has_needless_quotes { "\"{dish}\"" } else { dish }
}

test "a list marks just the names that were meant, whether it's typed or pasted" (
  entries: [Entry; 4],
  kind: Mark,
) {
  set_time_limit(3m)
  play(() => {
    rohan = family().rohan
    (tab, field) = (edit_tastes(rohan, "Kabir"), field_for(kind))
    if each(true, false) {
      tab.paste(field, entries.map(entry => entry.written() + entry.separator.text).join(""))
    } else {
      tab.type(field, entries.map(entry => entry.written()).join(", "))
    }

    tab.press("enter")
    wait(1s)
    meant = Awkward.all.filter(name => entries.any(entry => entry.name == name))
    expect list_of(rohan, "Kabir").sorted()
      == meant.map(name => "{name.dish}: {kind.name}").sorted()
  })
}

test "correcting one letter of a name changes nothing else, whatever is saved" {
  set_time_limit(3m)
  play(() => {
    rohan = family().rohan

    // An earlier release saved the quotes around a name.
    saved = Awkward.all.map(name => Text(name.dish)) + [Text(`"Dal, rice"`)]
    for name in saved { mark(rohan, "Kabir", name, :never) }
    tab = edit_tastes(rohan, "Kabir")
    name = each(Awkward.all).dish
    capitalise(tab, name)
    expected = saved.filter(other => other != name) + [capitalised(name)]
    expect list_of(rohan, "Kabir") == expected.map(other => "{other}: never")
  })
}

test "a correction that's typed or pasted afresh keeps its commas too" {
  set_time_limit(3m)
  play(() => {
    rohan = family().rohan
    mark(rohan, "Kabir", `"dal, rice"`, :never)
    tab = edit_tastes(rohan, "Kabir")
    start_correcting(tab, `"dal, rice"`)
    tab.press("enter")
    expect list_of(rohan, "Kabir") == [`"dal, rice": never`]

    start_correcting(tab, `"dal, rice"`)
    (typed, pasted) = each(("Dal, rice", ""), (`"Dal, rice"`, ""), ("", "Dal, rice"))
    tab.type("Never", typed)
    tab.paste("Never", pasted)
    tab.click("Done")
    expect list_of(rohan, "Kabir") == ["Dal, rice: never"]
  })
}
