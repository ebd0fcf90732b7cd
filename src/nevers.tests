// However marks are entered, removed or corrected on the page, no "never" is lost.
import test_tabs { BrowserTab, css }
import server/scenarios { TestClient, becomes_true, wait }
import ../share/taste { Mark }
import ./helpers {
  Family, confirmed_lunch, edit_tastes, enter, family, fill_list, list_of, mark, member_named, play,
  review, shown_for, tick, tuesday,
}
import ./offers

with scenarios, test_tabs

// ## Removing a mark

test "pressing × on a usual dish keeps the never that has just been entered for it" {
  play(() => {
    Family { cook, rohan, isha } = family()
    tick(rohan, "Rohan", ["Poha"])
    mark(isha, "Isha", "Poha", :usually)
    tab = edit_tastes(isha, "Isha")
    tab.set_network(:late_request(1s))
    enter(tab, "Never", "Poha")
    tab.click("Remove: Poha")
    wait(5s)
    expect list_of(isha, "Isha") == ["Poha: never"] and tab.texts(css(".tastes")) == ["Never: Poha"]
    expect shown_for(review(cook), "Isha") == "Leave it empty"
    tab.click("Remove: Poha")
    expect list_of(isha, "Isha").is_empty()
  })
}

fn open_kabirs_ballot(client: TestClient) -> BrowserTab {
  tab = client.open_tab("/")
  tab.click("For Kabir")
  tab
}

fn choose_no_mark(tab: BrowserTab) {
  tab.click("Remember a taste for Poha")
  tab.click("No mark")
}

test "a screen that's offline removes the usual dish that it showed, and not a newer never" {
  play(() => {
    Family { cook, rohan, .. } = family()
    mark(rohan, "Kabir", "Poha", :usually)
    is_on_card = each(false, true)
    tab = if is_on_card { open_kabirs_ballot(cook) } else { edit_tastes(cook, "Kabir") }
    tab.set_network(:offline)
    mark(rohan, "Kabir", "Poha", :never)
    if is_on_card { choose_no_mark(tab) } else { tab.click("Remove: Poha") }
    wait(3s)
    tab.set_network(:ok)
    wait(30s)
    expect list_of(rohan, "Kabir") == ["Poha: never"]
    expect tab.is_visible(if is_on_card { "Marked “never” for Kabir" } else { "Never: Poha" })
  })
}

const any_mark: List<Mark?> = [none, :usually, :never]

type Removal = cross | erasing_its_name | no_mark_on_card

fn marks_of(client: TestClient, person: Str, dishes: [Str]) -> List<Mark?> {
  tastes = member_named(client, person).tastes
  dishes.map(dish => tastes.first_where(taste => taste.name.equals_no_case_ascii(dish))?.mark)
}

fn start_correcting(tab: BrowserTab, name: Str) { tab.click(css(".chip *", text: name)) }

fn field_for(kind: Mark) -> Str {
  if kind is :never { "Never" } else { "Usually" }
}

test "however far behind a screen is, it removes just the mark that it showed" {
  set_time_limit(3m)
  play(() => {
    Family { cook, rohan, .. } = family()
    (shown, saved) = (each(any_mark), each(any_mark))
    way = if shown is none { Removal.no_mark_on_card } else { each(Removal.all) }
    mark(rohan, "Kabir", "Poha", shown)
    mark(rohan, "Kabir", "Thepla", :usually)
    tab = if way is :no_mark_on_card {
      open_kabirs_ballot(cook)
    } else {
      edit_tastes(cook, "Kabir")
    }

    tab.set_network(:offline)
    mark(rohan, "Kabir", "POHA", saved)
    mark(rohan, "Kabir", "Thepla", :never)
    match way {
      :cross => tab.click("Remove: Poha")
      :erasing_its_name => {
        start_correcting(tab, "Poha")
        enter(tab, field_for(shown else panic("it has a chip")), "")
      }
      :no_mark_on_card => choose_no_mark(tab)
    }

    tab.set_network(:ok)
    wait(10s)
    left: Mark? = if saved == shown { none } else { saved }
    expect marks_of(rohan, "Kabir", ["Poha", "Thepla"]) == [left, :never]
  })
}

// ## Commas and quotes

// Clicks a chip, and changes just the first small letter of its name to a capital.
fn capitalise(tab: BrowserTab, name: Str) {
  start_correcting(tab, name)
  at = first_small_letter(name)
  tab.press("home")
  for _ in name[..at].chars { tab.press("right") }
  tab.press("delete")
  tab.press(name[at..at + 1].upper_ascii())
  tab.press("enter")
}

fn capitalised(name: Str) -> Text {
  at = first_small_letter(name)
  "{name[..at]}{name[at..at + 1].upper_ascii()}{name[at + 1..]}"
}

fn first_small_letter(name: Str) -> Int {
  name.bytes.find_where(letter => letter is 'a'..='z') else panic("that name has no small letter")
}

test "a name in double quotes marks that dish, and keeps its comma when it's corrected" {
  play(() => {
    Family { cook, rohan, .. } = family()
    cook.send(Server.offers.add_dish(tuesday, "Dal, rice", 10))
    tick(rohan, "Rohan", ["Dal, rice"])
    tab = edit_tastes(rohan, "Kabir")
    tab.paste("Never", `Egg, "dal, rice"; 6" sub`)
    tab.press("enter")
    expect list_of(rohan, "Kabir") == ["Egg: never", "dal, rice: never", `6" sub: never`]
    capitalise(tab, "dal, rice")
    expect list_of(rohan, "Kabir") == ["Egg: never", `6" sub: never`, "Dal, rice: never"]
    expect shown_for(review(cook), "Kabir") == "Leave it empty"
    expect tab.has_text(css("dialog"), "If a name has a comma, put it in double quotes")
  })
}

table Awkward   | dish: Str {
  plain         | "egg"
  comma         | "dal, rice"
  semicolon     | "tea;toast, jam"
  inches        | `6" sub`
  inches_last   | `sub, 12"`
  inches_first  | `9" sub, toasted`
  quoted_first  | `"amul" butter`
  quoted_last   | `poha "special"`
  quoted_within | `upma "hot", large`
  quoted_twice  | `"idli" and "vada"`
  curly         | "“sev puri”"
}

table Separator | text: Str {
  comma         | ","
  spaced        | " , "
  semicolon     | "; "
  tab           | "\t"
  new_line      | "\r\n"
}

data Entry { name: Awkward, has_needless_quotes: Bool, separator: Separator }

fn Entry.written(self) -> Text {
  dish = @name.dish
  if dish.has(',') or @has_needless_quotes { "\"{dish}\"" } else { dish }
}

test "a list marks just the names that were meant, whether it's typed or pasted" (
  entries: [Entry; 4],
  kind: Mark,
) {
  set_time_limit(3m)
  play(() => {
    rohan = family().rohan
    (tab, field) = (edit_tastes(rohan, "Kabir"), field_for(kind))
    if each(true, false) {
      tab.paste(field, entries.map(entry => entry.written() + entry.separator.text).join(""))
    } else {
      tab.type(field, entries.map(entry => entry.written()).join(", "))
    }

    tab.press("enter")
    wait(1s)
    meant = Awkward.all.filter(name => entries.any(entry => entry.name == name))
    expect list_of(rohan, "Kabir").sorted()
      == meant.map(name => "{name.dish}: {kind.name}").sorted()
  })
}

test "correcting one letter of a name changes nothing else, whatever is saved" {
  set_time_limit(3m)
  play(() => {
    rohan = family().rohan

    // An earlier release saved the quotes around a name.
    saved = Awkward.all.map(name => Text(name.dish)) + [Text(`"Dal, rice"`)]
    for name in saved { mark(rohan, "Kabir", name, :never) }
    tab = edit_tastes(rohan, "Kabir")
    name = each(Awkward.all).dish
    capitalise(tab, name)
    expected = saved.filter(other => other != name) + [capitalised(name)]
    expect list_of(rohan, "Kabir") == expected.map(other => "{other}: never")
  })
}

test "a correction that's typed or pasted afresh keeps its commas too" {
  set_time_limit(3m)
  play(() => {
    rohan = family().rohan
    mark(rohan, "Kabir", `"dal, rice"`, :never)
    tab = edit_tastes(rohan, "Kabir")
    start_correcting(tab, `"dal, rice"`)
    tab.press("enter")
    expect list_of(rohan, "Kabir") == [`"dal, rice": never`]

    start_correcting(tab, `"dal, rice"`)
    (typed, pasted) = each(("Dal, rice", ""), (`"Dal, rice"`, ""), ("", "Dal, rice"))
    tab.type("Never", typed)
    tab.paste("Never", pasted)
    tab.click("Done")
    expect list_of(rohan, "Kabir") == ["Dal, rice: never"]
  })
}

test "a never that's entered again while its removal is on the way is saved" {
  play(() => {
    isha = family().isha
    mark(isha, "Isha", "Poha", :never)
    tab = edit_tastes(isha, "Isha")
    tab.set_network(:late_request(1s))
    tab.click("Remove: Poha")
    enter(tab, "Never", "Poha")
    wait(5s)
    expect list_of(isha, "Isha") == ["Poha: never"]
  })
}

// ## Correcting a name

fn correct(tab: BrowserTab, kind: Mark, from: Str, to: Str) {
  start_correcting(tab, from)
  enter(tab, field_for(kind), to)
}

test "a never holds throughout its correction, even if the tab is closed" {
  play(() => {
    Family { cook, rohan, .. } = family()
    mark(rohan, "Kabir", "poha", :never)
    tick(rohan, "Rohan", ["Poha"])
    (kitchen, tab, confirms_at) = (cook.open_tab("/"), edit_tastes(rohan, "Kabir"), each(0..3))
    tab.set_network(:late_reply(1s))
    for moment in 0..3 {
      if moment == 1 {
        correct(tab, :never, "poha", "Poha")
        wait(200ms)
        tab.close()
      }

      if moment == 2 { wait(5s) }
      if moment == confirms_at {
        for button in ["Review and confirm", "Confirm the menu"] { kitchen.click(button) }
      }
    }

    expect list_of(rohan, "Kabir").map(line => line.lower_ascii()) == ["poha: never"]
    expect confirmed_lunch(cook)?.tin(member_named(cook, "Kabir").id)?.is_empty() == true
  })
}

test "a Backspace too many, while a name is retyped, doesn't remove its mark" {
  play(() => {
    rohan = family().rohan
    for name in ["Egg", "Pohe"] { mark(rohan, "Kabir", name, :never) }
    tab = edit_tastes(rohan, "Kabir")
    start_correcting(tab, "Pohe")
    for _ in 0..6 { tab.press("backspace") }
    tab.press("left")
    expect list_of(rohan, "Kabir") == ["Egg: never", "Pohe: never"] and tab.value("Never") == ""
    enter(tab, "Never", "Poha")
    expect list_of(rohan, "Kabir") == ["Egg: never", "Poha: never"]
  })
}

test "a name on a full list is corrected, unless the new one is too long" {
  play(() => {
    rohan = family().rohan
    fill_list(rohan, "Kabir", 49)
    mark(rohan, "Kabir", "Pohe", :never)
    (tab, before) = (edit_tastes(rohan, "Kabir"), list_of(rohan, "Kabir"))
    correct(tab, :never, "Pohe", "a".repeat(41))
    expect tab.has_text(css("#notices"), "Name the dish in up to 40 characters.")
    expect list_of(rohan, "Kabir") == before
    correct(tab, :never, "Pohe", "Poha")
    expect list_of(rohan, "Kabir") == before[..49] + [Text("Poha: never")]
  })
}

// The list has "Pohe" under Never, "Upma" under Usually and room for `room` more. `outcome` is
// what those two become.
table Correction | typed: Str  | room: Int | outcome: Str {
  respelling     | "POHE"      | 0         | "Upma: usually, POHE: never"
  new_name       | "Poha"      | 0         | "Upma: usually, Poha: never"
  usual_name     | "upma"      | 0         | "upma: never"
  two_names      | "Poha, Egg" | 1         | "Upma: usually, Poha: never, Egg: never"
  too_many       | "Poha, Egg" | 0         | "Upma: usually, Pohe: never"
  invisible      | "\u{3164}"  | 1         | "Upma: usually, Pohe: never"
}

// A quarter of a second, in the five seconds after Enter is pressed.
type Quarter = Int where 0 <= it < 20

type Trouble = late_request | late_reply | lost_request | lost_reply

test "at every moment, a correction is saved whole or not at all" (
  trouble: Trouble,
  closes_at: Quarter?,
) {
  set_time_limit(5m)
  play(() => {
    (Family { cook, rohan, .. }, correction) = (family(), each(Correction.all))
    others = 48 - correction.room
    fill_list(rohan, "Kabir", others)
    mark(rohan, "Kabir", "Upma", :usually)
    mark(rohan, "Kabir", "Pohe", :never)
    (tab, before) = (edit_tastes(rohan, "Kabir"), list_of(cook, "Kabir"))
    after = before[..others] + correction.outcome.split_text(", ").map(line => Text(line))
    tab.set_network(match trouble {
      :late_request => :late_request(1s)
      :late_reply => :late_reply(1s)
      :lost_request => :lost_request(2)
      :lost_reply => :lost_reply(2)
    })

    start_correcting(tab, "Pohe")
    tab.type("Never", "")
    tab.paste("Never", correction.typed)
    tab.press("enter")
    for moment in 0..20 {
      if closes_at is some(at) and moment == at { tab.close() }
      expect [before, after].has(list_of(cook, "Kabir"))
      wait(250ms)
    }

    if closes_at is none {
      expect becomes_true(30s, () => list_of(cook, "Kabir") == after)
    }
  })
}

test "a correction leaves the other mark, if its name has that by then" {
  set_time_limit(3m)
  play(() => {
    Family { cook, rohan, .. } = family()
    (shown, since) = each((Mark.usually, Mark.never), (Mark.never, Mark.usually))
    mark(rohan, "Kabir", "poha", shown)
    (tab, has_heard, typed) = (edit_tastes(cook, "Kabir"), each(false, true), each("Poha", "Upma"))
    start_correcting(tab, "poha")
    if not has_heard { tab.set_network(:offline) }
    mark(rohan, "Kabir", "POHA", since)
    wait(3s)
    enter(tab, field_for(shown), typed)
    tab.set_network(:ok)
    wait(10s)
    upma: Mark? = if typed == "Upma" { shown } else { none }
    expect marks_of(rohan, "Kabir", ["Poha", "Upma"]) == [since, upma]
  })
}
