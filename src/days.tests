import test_tabs { css }
import server/scenarios { becomes_true, wait }
import ./comparison
import ./helpers {
  family_that_ticked, invited, march, member_named, offer_dishes, play, tick, tuesday,
}
import ./household
import ./offers

with scenarios

test "the first screen stays on a planned day until its noon" {
  play(() => {
    cook = offer_dishes()
    expect cook.send(Server.days.day(none)).date == tuesday
    wait(21h + 20m)  // It's now 11:50 on Tuesday.
    expect cook.send(Server.days.day(none)).date == tuesday
    wait(20m)
    expect cook.send(Server.days.day(none)).date == march(3)
    wait(20h)  // Nothing was offered for Wednesday, so its morning looks ahead.
    expect cook.send(Server.days.day(none)).date == march(4)
  })
}

test "the week shows which days are open, and the family isn't asked to offer" with test_tabs {
  play(() => {
    _ = offer_dishes(march(4))
    tab = invited("Rohan").0.open_tab("/")
    expect tab.texts(css("hgroup > *")) == ["Tomorrow's tiffins", "Tuesday, 2 March"]
    expect tab.texts(css(".week small")) == ["Today", "Tue", "Wed", "Thu", "Fri", "Sat", "Sun"]
    expect tab.is_visible("No dishes on offer yet") and not tab.is_visible("Offer dishes")
    tab.click("Thursday, 4 March: open for ticks")
    expect tab.is_visible("Thursday's tiffins")
    tab.visit("/days/2027-03-04/offer")
    expect not tab.is_visible("Add dish")
  })
}

test "the suggestion names whom it leaves out, until the cook allows more time" with test_tabs {
  play(() => {
    home = family_that_ticked()
    (cook, isha) = (home.cook.open_tab("/"), home.isha.open_tab("/"))
    expect isha.texts(css(".tier b")) == ["Poha", "Sandwich"] and isha.count(css(".tier")) == 3
    expect isha.texts(css(".gauge p")) == ["3 of 4 covered", "25 of 45 minutes"]
    expect isha.count(css("progress[value='25'][max='45']")) == 1
    expect isha.texts(css(".uncovered p")) == ["Dadi ticked only Thepla"]
    expect isha.is_visible("With 5 min more, Poha, Thepla and Sandwich would cover 4 of 4.")
    expect not isha.is_visible("Allow 50 min") and not isha.is_visible("Something in every tiffin!")

    cook.click("Allow 50 min")
    expect becomes_true(3s, () => isha.is_visible("Something in every tiffin!"))
    expect isha.texts(css(".tier b")) == ["Poha", "Thepla", "Sandwich"]
    expect isha.texts(css(".gauge p")) == ["4 of 4 covered", "50 of 50 minutes"]
    expect isha.count(css(".uncovered, .hint")) == 0
  })
}

test "when no menu can be suggested, the page says why" with test_tabs {
  play(() => {
    cook = offer_dishes()
    tab = cook.open_tab("/")
    expect tab.is_visible("Nobody is taking a tiffin on this day.")
    tab.click("Taking a tiffin")
    expect tab.is_visible("A menu will be suggested as soon as someone ticks a dish.")
    expect tab.texts(css(".uncovered p")) == ["Cook hasn't ticked anything"]
    cook.send(Server.offers.add_dish(tuesday, "Biryani", 90))
    tick(cook, "Cook", ["Biryani"])
    expect becomes_true(3s, () => tab.is_visible("None of the ticked dishes fits in 45 min."))
    expect tab.is_visible("90 min, too long to fit")
  })
}

test "a day that passed unconfirmed has no eaters or menus, before or after someone joins" {
  play(() => {
    cook = family_that_ticked().cook
    wait(34h)
    before =
      (cook.send(Server.days.day(tuesday)).stage, cook.send(Server.comparison.for_day(tuesday)))
    _ = cook.send(Server.household.add_dependant("Tara", member_named(cook, "Rohan").id))
    after =
      (cook.send(Server.days.day(tuesday)).stage, cook.send(Server.comparison.for_day(tuesday)))
    for (stage, menus) in [before, after] { expect stage is :unplanned and menus.is_empty() }
  })
}

test "a day that passed with no menu offers nothing to press" with test_tabs {
  play(() => {
    cook = offer_dishes()
    wait(34h)
    tab = cook.open_tab("/days/2027-03-02")
    expect tab.is_visible("No menu was confirmed for this day")
    expect not tab.is_visible("Offer dishes") and not tab.is_visible("Poha")
  })
}
