// Removing a mark, in "Edit tastes" or on a dish's card, takes only the one that was shown.
import test_tabs { BrowserTab, css }
import server/scenarios { TestClient, wait }
import ../share/taste { Mark }
import ./helpers {
  Family, edit_tastes, enter, family, field_for, list_of, mark, marks_of, play, review, shown_for,
  start_correcting, tick,
}

with scenarios, test_tabs

test "pressing × on a usual dish keeps the never that has just been entered for it" {
  play(() => {
    Family { cook, rohan, isha } = family()
    tick(rohan, "Rohan", ["Poha"])
    mark(isha, "Isha", "Poha", :usually)
    tab = edit_tastes(isha, "Isha")
    tab.set_network(:late_request(1s))
    enter(tab, "Never", "Poha")
    tab.click("Remove: Poha")
    wait(5s)
    expect list_of(isha, "Isha") == ["Poha: never"] and tab.texts(css(".tastes")) == ["Never: Poha"]
    expect shown_for(review(cook), "Isha") == "Leave it empty"
    tab.click("Remove: Poha")
    expect list_of(isha, "Isha").is_empty()
  })
}

fn open_kabirs_ballot(client: TestClient) -> BrowserTab {
  tab = client.open_tab("/")
  tab.click("For Kabir")
  tab
}

fn choose_no_mark(tab: BrowserTab) {
  tab.click("Remember a taste for Poha")
  tab.click("No mark")
}

test "a screen that's offline removes the usual dish that it showed, and not a newer never" {
  play(() => {
    Family { cook, rohan, .. } = family()
    mark(rohan, "Kabir", "Poha", :usually)
    is_on_card = each(false, true)
    tab = if is_on_card { open_kabirs_ballot(cook) } else { edit_tastes(cook, "Kabir") }
    tab.set_network(:offline)
    mark(rohan, "Kabir", "Poha", :never)
    if is_on_card { choose_no_mark(tab) } else { tab.click("Remove: Poha") }
    wait(3s)
    tab.set_network(:ok)
    wait(30s)
    expect list_of(rohan, "Kabir") == ["Poha: never"]
    expect tab.is_visible(if is_on_card { "Marked “never” for Kabir" } else { "Never: Poha" })
  })
}

const any_mark: List<Mark?> = [none, :usually, :never]

type Removal = cross | erasing_its_name | no_mark_on_card

test "however far behind a screen is, it removes just the mark that it showed" {
  set_time_limit(3m)
  play(() => {
    Family { cook, rohan, .. } = family()
    (shown, saved) = (each(any_mark), each(any_mark))
    way = if shown is none { Removal.no_mark_on_card } else { each(Removal.all) }
    mark(rohan, "Kabir", "Poha", shown)
    mark(rohan, "Kabir", "Thepla", :usually)
    tab = if way is :no_mark_on_card {
      open_kabirs_ballot(cook)
    } else {
      edit_tastes(cook, "Kabir")
    }

    tab.set_network(:offline)
    mark(rohan, "Kabir", "POHA", saved)
    mark(rohan, "Kabir", "Thepla", :never)
    match way {
      :cross => tab.click("Remove: Poha")
      :erasing_its_name => {
        start_correcting(tab, "Poha")
        enter(tab, field_for(shown else panic("it has a chip")), "")
      }
      :no_mark_on_card => choose_no_mark(tab)
    }

    tab.set_network(:ok)
    wait(10s)
    left: Mark? = if saved == shown { none } else { saved }
    expect marks_of(rohan, "Kabir", ["Poha", "Thepla"]) == [left, :never]
  })
}

test "a never that's entered again while its removal is on the way is saved" {
  play(() => {
    isha = family().isha
    mark(isha, "Isha", "Poha", :never)
    tab = edit_tastes(isha, "Isha")
    tab.set_network(:late_request(1s))
    tab.click("Remove: Poha")
    enter(tab, "Never", "Poha")
    wait(5s)
    expect list_of(isha, "Isha") == ["Poha: never"]
  })
}
