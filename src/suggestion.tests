// How the page shows the suggested menu and the hint. Choosing them is in menus.tests.
import test_tabs { css }
import server/scenarios { becomes_true }
import ./helpers { Family, family, family_that_ticked, offer_dishes, play, tick, tuesday }
import ./offers

with scenarios, test_tabs

test "the suggestion names whom it leaves out, until the cook allows more time" {
  play(() => {
    home = family_that_ticked()
    (cook, isha) = (home.cook.open_tab("/"), home.isha.open_tab("/"))
    expect isha.texts(css(".tier b")) == ["Poha", "Sandwich"] and isha.count(css(".tier")) == 3
    expect isha.texts(css(".gauge p")) == ["3 of 4 covered", "25 of 45 minutes"]
    expect isha.count(css("progress[value='25'][max='45']")) == 1
    expect isha.texts(css(".uncovered p")) == ["Dadi ticked only Thepla"]
    expect isha.is_visible("With 5 min more, Poha, Thepla and Sandwich would cover 4 of 4.")
    expect not isha.is_visible("Allow 50 min") and not isha.is_visible("Something in every tiffin!")

    cook.click("Allow 50 min")
    expect becomes_true(3s, () => isha.is_visible("Something in every tiffin!"))
    expect isha.texts(css(".tier b")) == ["Poha", "Thepla", "Sandwich"]
    expect isha.texts(css(".gauge p")) == ["4 of 4 covered", "50 of 50 minutes"]
    expect isha.count(css(".uncovered, .hint")) == 0
  })
}

test "a hint for more minutes than a day can have has no button to allow them" {
  play(() => {
    Family { cook, rohan, isha } = family()
    cook.send(Server.offers.add_dish(tuesday, "Idli", 1_440))
    tick(isha, "Isha", ["Poha"])
    tick(rohan, "Rohan", ["Idli"])
    tab = cook.open_tab("/")
    expect tab.texts(css(".hint p")) == ["With 1410 min more, Poha and Idli would cover 2 of 4."]
    expect tab.count(css(".hint button")) == 0 and tab.is_visible("Review and confirm")
  })
}

test "when no menu can be suggested, the page says why" {
  play(() => {
    cook = offer_dishes()
    tab = cook.open_tab("/")
    expect tab.is_visible("Nobody is taking a tiffin on this day.")
    tab.click("Taking a tiffin")
    expect tab.is_visible("A menu will be suggested as soon as someone ticks a dish.")
    expect tab.texts(css(".uncovered p")) == ["Cook hasn't ticked anything"]
    cook.send(Server.offers.add_dish(tuesday, "Biryani", 90))
    tick(cook, "Cook", ["Biryani"])
    expect becomes_true(3s, () => tab.is_visible("None of the ticked dishes fits in 45 min."))
    expect tab.is_visible("90 min, too long to fit")
  })
}
