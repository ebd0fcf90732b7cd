import calls { Edit }
import sim
import tasks
import test_tabs { BrowserTab, css }
import server/scenarios { TestClient, anonymous, becomes_true, wait }
import ./days
import ./helpers {
  Family, box_for, confirmed_lunch, confirming, family_that_ticked, list_of, march, mark,
  member_named, offer_dishes, play, rename, restart, signed_in, skipped, suggested, tick, tuesday,
  vote,
}
import ./household
import ./notes
import ./offers
import ./people
import ./ticks

with scenarios

const february_28 = Date { year: 2027, month: 2, day: 28 }
const april_1 = Date { year: 2027, month: 4, day: 1 }

fn meeras_family() -> Family {
  home = family_that_ticked()
  rename(home.cook, "Cook", "Meera", takes_tiffin: false)
  home
}

// These two take days of March, and give those on which it was too late.
fn skip(client: TestClient, person: Str, first: Int, last: Int) -> List<Int> {
  id = member_named(client, person).id
  client.send(Server.skips.add(id, march(first), march(last))).map(date => Int(date.day))
}

fn unskip(client: TestClient, person: Str, first: Int, last: Int) -> List<Int> {
  id = member_named(client, person).id
  client.send(Server.skips.cancel(id, march(first), march(last))).map(date => Int(date.day))
}

fn set_switch(client: TestClient, person: Str, date: Date, wants_tiffin: Bool) {
  client.send(Server.ticks.set_wants_tiffin(member_named(client, person).id, date, wants_tiffin))
}

fn offer_poha(cook: TestClient, day: Int) {
  cook.send(Server.offers.start(march(day), 45))
  cook.send(Server.offers.add_dish(march(day), "Poha", 15))
}

// Returns none if they want no tiffin.
fn ticks_of(client: TestClient, person: Str, date: Date = tuesday) -> List<Text>? {
  day = vote(client, date)
  eater = try day.eaters.first_where(it => it.name == person)
  day.dishes.filter(dish => eater.likes.has(dish.id)).map(dish => Text(dish.name))
}

test "skipped days get no tin, whether they're offered before or after a restart" {
  play(() => {
    Family { cook, rohan, .. } = meeras_family()
    expect skip(rohan, "Kabir", 2, 4) == []
    best = vote(cook).suggestion
    expect best.dishes.map(dish => Text(dish.name)) == ["Poha", "Thepla"]
    expect (best.covered, vote(cook).eaters.size, best.minutes) == (3, 3, 40)
    expect vote(cook).without_tin == ["Kabir", "Meera"]

    restart()
    for day in [4, 5] { offer_poha(cook, day) }
    expect vote(cook, march(4)).without_tin == ["Kabir", "Meera"]
    expect vote(cook, march(5)).without_tin == ["Meera"]
  })
}

test "cancelling a skip brings that day's ticks back, and can be repeated" {
  play(() => {
    Family { cook, rohan, .. } = meeras_family()
    _ = skip(rohan, "Kabir", 2, 4)
    expect unskip(rohan, "Kabir", 2, 2) == []
    expect ticks_of(cook, "Kabir") == ["Sandwich"]
    expect suggested(cook, tuesday) == "Poha + Sandwich covers 3, not Dadi"
    expect skipped(cook, "Kabir") == [3, 4]
    for _ in 0..2 {
      expect unskip(rohan, "Kabir", 1, 31) == [] and skipped(cook, "Kabir") == []
    }
  })
}

test "a usual dish doesn't count on a skipped day, and a tick asks for that day alone" {
  play(() => {
    Family { cook, isha, .. } = meeras_family()
    mark(isha, "Isha", "Poha", :usually)
    _ = skip(isha, "Isha", 3, 5)
    for day in [3, 4] {
      offer_poha(cook, day)
      expect vote(cook, march(day)).eaters.all(eater => eater.likes.is_empty())
    }

    tick(isha, "Isha", ["Poha"], march(4))
    expect ticks_of(cook, "Isha", march(4)) == ["Poha"] and ticks_of(cook, "Isha", march(3)) is none
  })
}

test "both days are from today to 30 days after it, and in order" {
  play(() => {
    Family { cook, isha, .. } = meeras_family()
    id = member_named(isha, "Isha").id
    refusals = [
      (february_28, march(3), "The first day has already passed."),
      (march(30), april_1, "The last day can be at most 30 days from today."),
      (march(4), march(3), "The last day can't come before the first."),
      (april_1, april_1, "The first day can be at most 30 days from today."),
      (tuesday, february_28, "The last day has already passed."),
      (tuesday, Date { ..tuesday, year: 9999 }, "The last day can be at most 30 days from today."),
    ]

    for (first, last, reason) in refusals {
      expect isha.send(Server.skips.add(id, first, last)) fails e and e.message == reason
    }

    expect vote(cook).without_tin == ["Meera"] and skipped(cook, "Isha") == []
    _ = skip(isha, "Isha", 1, 31)
    for (first, last, reason) in refusals {
      expect isha.send(Server.skips.cancel(id, first, last)) fails e and e.message == reason
    }

    expect vote(cook).without_tin == ["Isha", "Meera"] and skipped(cook, "Isha").size == 31
    expect cook.send(Server.offers.start(march(8), 45)) fails e
      and e.message == "You can only plan the coming week."
  })
}

test "the days that can be skipped move on at midnight in Mumbai" {
  play(() => {
    isha = meeras_family().isha
    to_april = Server.skips.add(member_named(isha, "Isha").id, tuesday, april_1)
    wait(9h + 20m)
    expect skip(isha, "Isha", 1, 1) succeeds
    expect isha.send(to_april) fails e and e.kind is :invalid
    wait(10m)
    expect skip(isha, "Isha", 1, 1) fails e and e.kind is :invalid
    expect isha.send(to_april) succeeds
  })
}

test "only those who may tick for a person skip days for them, or cancel their skips" {
  play(() => {
    Family { cook, isha, .. } = meeras_family()
    _ = skip(cook, "Kabir", 2, 4)
    expect unskip(isha, "Kabir", 2, 4) fails e and e.message == "You can't answer for Kabir."
    expect vote(cook).without_tin == ["Kabir", "Meera"]
    _ = unskip(cook, "Kabir", 2, 4)
    expect skip(isha, "Kabir", 2, 4) fails e and e.message == "You can't answer for Kabir."
    expect skip(cook, "Isha", 2, 4) fails e and e.message == "You can't answer for Isha."
    expect unskip(cook, "Isha", 2, 4) fails e and e.message == "You can't answer for Isha."
    for member in cook.send(Server.household.everyone()) {
      expect anonymous().send(Server.skips.add(member.id, tuesday, tuesday)) fails e
        and e.kind is :signed_out
      expect anonymous().send(Server.skips.cancel(member.id, tuesday, tuesday)) fails e
        and e.kind is :signed_out
    }

    expect vote(cook).without_tin == ["Meera"]
  })
}

test "cancelling leaves a request for a tiffin, and gives a skipped day back to the habit" {
  play(() => {
    cook = meeras_family().cook
    tick(cook, "Meera", ["Thepla"])
    _ = unskip(cook, "Meera", 2, 2)
    expect ticks_of(cook, "Meera") == ["Thepla"]
    _ = skip(cook, "Meera", 2, 2)
    expect ticks_of(cook, "Meera") is none
    _ = unskip(cook, "Meera", 2, 2)
    expect ticks_of(cook, "Meera") is none
    set_switch(cook, "Meera", tuesday, true)
    expect ticks_of(cook, "Meera") == ["Thepla"]
  })
}

test "skipping and cancelling lose no tick, untick, mark, note or habit" {
  play(() => {
    isha = meeras_family().isha
    for dish in ["Thepla", "Pulao"] { mark(isha, "Isha", dish, :usually) }
    isha.send(Server.ticks.set(box_for(isha, "Isha", "Pulao"), false))
    id = member_named(isha, "Isha").id
    _ = isha.send(Server.notes.write(tuesday, id, Edit.of("", "Less chilli")))
    _ = skip(isha, "Isha", 1, 31)
    _ = unskip(isha, "Isha", 1, 31)
    expect ticks_of(isha, "Isha") == ["Poha", "Thepla", "Sandwich"]
    expect list_of(isha, "Isha") == ["Thepla: usually", "Pulao: usually"]
    expect isha.send(Server.days.day(tuesday)).notes.map(note => Text(note.text)) == ["Less chilli"]
    expect member_named(isha, "Isha").details.takes_tiffin
  })
}

test "a confirmed day stays as it is, and is named if that matters, while the others change" {
  play(() => {
    Family { cook, rohan, isha } = meeras_family()
    _ = offer_dishes(march(3))
    _ = skip(isha, "Isha", 2, 3)
    cook.send(confirming(cook, ["Poha", "Sandwich"]))
    lunch = confirmed_lunch(cook)
    expect skip(rohan, "Kabir", 1, 3) == [2] and unskip(isha, "Isha", 1, 3) == [2]
    expect skip(cook, "Meera", 2, 2) == [] and unskip(rohan, "Rohan", 2, 2) == []
    expect confirmed_lunch(cook) == lunch
    expect vote(cook, march(3)).without_tin == ["Kabir", "Meera"]
    expect skipped(cook, "Kabir") == [1, 3] and skipped(cook, "Isha") == [2]
  })
}

test "someone who has left shows no skips, until they're welcomed back" {
  play(() => {
    Family { cook, isha, .. } = meeras_family()
    _ = skip(isha, "Isha", 2, 4)
    id = member_named(cook, "Isha").id
    cook.send(Server.people.set_disabled(id, true))
    expect skipped(cook, "Isha") == []
    cook.send(Server.people.set_disabled(id, false))
    expect skipped(cook, "Isha") == [2, 3, 4]
  })
}

test "a skip that races a confirmation takes the tin away, or says that it couldn't" (
  _order: sim.Seed,
) {
  set_time_limit(2m)
  play(() => {
    Family { cook, rohan, .. } = meeras_family()
    confirmation = confirming(cook, ["Poha", "Sandwich"])
    skipping = Server.skips.add(member_named(cook, "Kabir").id, tuesday, march(3))
    simulate(only: [], () => {
      was_cook_first = tasks.map_index(2, i => {
        if i == 0 {
          cook.post_call(confirmation).status() == 200
        } else {
          rohan.send(skipping) == [tuesday]
        }
      })

      if confirmed_lunch(cook) is none {
        expect was_cook_first == [false, false] and skipped(cook, "Kabir") == [2, 3]
      } else {
        expect was_cook_first == [true, true] and skipped(cook, "Kabir") == [3]
      }
    })
  })
}

// ## Through the page

// Gives each line with the name that it's under.
fn lines(tab: BrowserTab) -> Text { tab.texts(css(".about:has(.skips) b, .skips")).join(" | ") }

fn shows(tab: BrowserTab, expected: Str) -> Bool { becomes_true(5s, () => lines(tab) == expected) }

test "Household shows everyone the skipped days, but not those that only follow a habit"
    with test_tabs {
  play(() => {
    Family { rohan, isha, .. } = meeras_family()
    tab = isha.open_tab("/household")
    expect lines(tab) == ""
    _ = skip(rohan, "Kabir", 2, 4)
    expect shows(tab, "Kabir | Skipping: 2 March to 4 March")
    _ = unskip(rohan, "Kabir", 2, 2)
    expect shows(tab, "Kabir | Skipping: 3 March to 4 March")
    _ = unskip(rohan, "Kabir", 1, 31)
    expect shows(tab, "")
  })
}

test "the line follows a tick and the day's own switch" with test_tabs {
  play(() => {
    Family { cook, isha, .. } = meeras_family()
    _ = skip(isha, "Isha", 3, 5)
    offer_poha(cook, 4)
    (tab, household_tab) = (isha.open_tab("/days/2027-03-04"), cook.open_tab("/household"))
    expect not tab.is_checked("Taking a tiffin")
    tab.click("Poha")
    expect shows(household_tab, "Isha | Skipping: 3 March, 5 March")
    tab.visit("/days/2027-03-02")
    tab.click("Taking a tiffin")
    expect shows(household_tab, "Isha | Skipping: 2 March to 3 March, 5 March")
    _ = unskip(isha, "Isha", 2, 2)
    expect shows(household_tab, "Isha | Skipping: 3 March, 5 March")
  })
}

test "the line leaves out the days that have passed" with test_tabs {
  play(() => {
    _ = skip(meeras_family().isha, "Isha", 1, 31)
    wait(24h * 9)
    tab = signed_in("Isha").open_tab("/household")
    expect lines(tab) == "Isha | Skipping: 10 March to 31 March"
    tab.close()
    wait(24h * 22)
    later = signed_in("Isha").open_tab("/household")
    expect later.is_visible("Options for Isha") and lines(later) == ""
  })
}

fn fill_form(tab: BrowserTab, person: Str, first: Date, last: Date) {
  tab.click("Options for {person}")
  tab.click("Skip some days")
  tab.type("First day", "{first}")
  tab.type("Last day", "{last}")
}

test "one form skips days and cancels skips, and the cook's review follows it" with test_tabs {
  play(() => {
    Family { cook, rohan, .. } = meeras_family()
    tab = rohan.open_tab("/household")
    fill_form(tab, "Kabir", tuesday, march(4))
    if each(true, false) { tab.click("Skip these days") } else { tab.press_in("Last day", "enter") }
    expect lines(tab) == "Kabir | Skipping: 2 March to 4 March" and not tab.is_visible("First day")
    review = cook.open_tab("/")
    review.click("Review and confirm")
    expect review.texts(css(".no-tin")) == ["No tin: Kabir and Meera"]

    fill_form(tab, "Kabir", tuesday, tuesday)
    tab.click("Cancel skips")
    expect lines(tab) == "Kabir | Skipping: 3 March to 4 March" and not tab.is_visible("First day")
    expect becomes_true(5s, () => review.texts(css(".no-tin")) == ["No tin: Meera"])
  })
}

test "the form is only offered to those who may tick for that person" with test_tabs {
  play(() => {
    tab = meeras_family().cook.open_tab("/household")
    person = each("Isha", "Kabir", "Meera")
    tab.click("Options for {person}")
    expect tab.is_visible("Skip some days") == (person != "Isha")
  })
}

test "the form says why a range is refused, and keeps what was typed" with test_tabs {
  play(() => {
    tab = meeras_family().isha.open_tab("/household")
    fill_form(tab, "Isha", march(4), march(3))
    tab.click(each("Skip these days", "Cancel skips"))
    expect tab.texts(css(".field-error")) == ["The last day can't come before the first."]
    expect lines(tab) == "" and tab.value("First day") == "2027-03-04"
    tab.type("Last day", "2027-03-04")
    tab.click("Skip these days")
    expect lines(tab) == "Isha | Skipping: 4 March"
  })
}

test "the form names a day that was confirmed first, and stays open" with test_tabs {
  play(() => {
    Family { cook, rohan, .. } = meeras_family()
    _ = skip(rohan, "Dadi", 2, 3)
    tab = rohan.open_tab("/household")
    fill_form(tab, "Kabir", tuesday, march(4))
    cook.send(confirming(cook, ["Poha", "Sandwich"]))
    tab.click("Skip these days")
    expect tab.texts(css("dialog .alert")) == [
      "Kabir still has a tin on 2 March, which the cook has already confirmed. Any other days are skipped.",
    ]
    tab.click("Close")

    fill_form(tab, "Dadi", tuesday, march(4))
    tab.click("Cancel skips")
    expect tab.texts(css("dialog .alert")) == [
      "Dadi still has no tin on 2 March, which the cook has already confirmed. Any other skips in the range are cancelled.",
    ]
    tab.click("Close")
    expect lines(tab) == "Dadi | Skipping: 2 March | Kabir | Skipping: 3 March to 4 March"
  })
}

test "a skip whose reply is lost isn't saved again over a later tick" with test_tabs {
  play(() => {
    Family { cook, rohan, .. } = meeras_family()
    tab = rohan.open_tab("/household")
    fill_form(tab, "Kabir", tuesday, march(4))
    tab.set_network(:lost_reply(1))
    tab.click("Skip these days")
    expect skipped(cook, "Kabir") == [2, 3, 4] and tab.is_visible("First day")
    tick(cook, "Kabir", ["Poha"])
    wait(1m)
    expect lines(tab) == "Kabir | Skipping: 3 March to 4 March" and not tab.is_visible("First day")
  })
}
