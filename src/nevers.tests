// However marks are entered, removed or corrected on the page, no "never" is lost.
import test_tabs { BrowserTab, css }
import server/scenarios { TestClient, becomes_true, wait }
import ../share/taste { Mark }
import ./calendar { tuesday }
import ./household { member_named }
import ./main { play }
import ./offers
import ./review { review, shown_for }
import ./tastes { edit_tastes, enter, list_of, mark }
import ./ticks { Family, family, tick }

with scenarios, test_tabs

// ## Removing a mark

test "pressing × on a usual dish keeps the never that has just been entered for it" {
  play(() => {
    Family { cook, rohan, isha } = family()
    tick(rohan, "Rohan", ["Poha"])
    mark(isha, "Isha", "Poha", :usually)
    tab = edit_tastes(isha, "Isha")
    tab.set_network(:late_request(1s))
    enter(tab, "Never", "Poha")
    tab.click("Remove: Poha")
    wait(5s)
    expect list_of(isha, "Isha") == ["Poha: never"] and tab.texts(css(".tastes")) == ["Never: Poha"]
    expect shown_for(review(cook), "Isha") == "Leave it empty"
    tab.click("Remove: Poha")
    expect list_of(isha, "Isha").is_empty()
  })
}

fn open_kabirs_ballot(client: TestClient) -> BrowserTab {
  tab = client.open_tab("/")
  tab.click("For Kabir")
  tab
}

fn choose_no_mark(tab: BrowserTab) {
  tab.click("Remember a taste for Poha")
  tab.click("No mark")
}

test "a screen that's offline removes the usual dish that it showed, and not a newer never" {
  play(() => {
    Family { cook, rohan, .. } = family()
    mark(rohan, "Kabir", "Poha", :usually)
    is_on_card = each(false, true)
    tab = if is_on_card { open_kabirs_ballot(cook) } else { edit_tastes(cook, "Kabir") }
    tab.set_network(:offline)
    mark(rohan, "Kabir", "Poha", :never)
    if is_on_card { choose_no_mark(tab) } else { tab.click("Remove: Poha") }
    wait(3s)
    tab.set_network(:ok)
    wait(30s)
    expect list_of(rohan, "Kabir") == ["Poha: never"]
    expect tab.is_visible(if is_on_card { "Marked “never” for Kabir" } else { "Never: Poha" })
  })
}

const any_mark: List<Mark?> = [none, :usually, :never]

type Removal = cross | erasing_its_name | no_mark_on_card

fn marks_of(client: TestClient, person: Str, dishes: [Str]) -> List<Mark?> {
  tastes = member_named(client, person).tastes
  dishes.map(dish => tastes.first_where(taste => taste.name.equals_no_case_ascii(dish))?.mark)
}

fn start_correcting(tab: BrowserTab, name: Str) { tab.click(css(".chip *", text: name)) }

fn field_for(kind: Mark) -> Str {
  if kind is :never { "Never" } else { "Usually" }
}

test "however far behind a screen is, it removes just the mark that it showed" {
  set_time_limit(3m)
  play(() => {
    Family { cook, rohan, .. } = family()
    (shown, saved) = (each(any_mark), each(any_mark))
    way = if shown is none { Removal.no_mark_on_card } else { each(Removal.all) }
    mark(rohan, "Kabir", "Poha", shown)
    mark(rohan, "Kabir", "Thepla", :usually)
    tab = if way is :no_mark_on_card {
      open_kabirs_ballot(cook)
    } else {
      edit_tastes(cook, "Kabir")
    }

    tab.set_network(:offline)
    mark(rohan, "Kabir", "POHA", saved)
    mark(rohan, "Kabir", "Thepla", :never)
    match way {
      :cross => tab.click("Remove: Poha")
      :erasing_its_name => {
        start_correcting(tab, "Poha")
        enter(tab, field_for(shown else panic("it has a chip")), "")
      }
      :no_mark_on_card => choose_no_mark(tab)
    }

    tab.set_network(:ok)
    wait(10s)
    left: Mark? = if saved == shown { none } else { saved }
    expect marks_of(rohan, "Kabir", ["Poha", "Thepla"]) == [left, :never]
  })
}

// ## Commas and quotes

// Clicks a chip, and changes just the first letter of its name, which has to be small, to a
// capital.
fn capitalise(tab: BrowserTab, name: Str) {
  start_correcting(tab, name)
  at = name.find_in(small_letters) else panic("that name has no small letter")
  tab.press("home")
  for _ in name[..at].chars { tab.press("right") }
  tab.press("delete")
  tab.press("{Char(name[at])}".upper_ascii())
  tab.press("enter")
}

const small_letters = ascii_set_where(letter => letter is 'a'..='z')

test "a name in double quotes marks that dish, and keeps its comma when it's corrected" {
  play(() => {
    Family { cook, rohan, .. } = family()
    cook.send(Server.offers.add_dish(tuesday, "Dal, rice", 10))
    tick(rohan, "Rohan", ["Dal, rice"])
    tab = edit_tastes(rohan, "Kabir")
    tab.paste("Never", `Egg, "dal, rice"; 6" sub`)
    tab.press("enter")
    expect list_of(rohan, "Kabir") == ["Egg: never", "dal, rice: never", `6" sub: never`]
    capitalise(tab, "dal, rice")
    expect list_of(rohan, "Kabir") == ["Egg: never", `6" sub: never`, "Dal, rice: never"]
    expect shown_for(review(cook), "Kabir") == "Leave it empty"
    expect tab.has_text(css("dialog"), "If a name has a comma, put it in double quotes")
  })
}
