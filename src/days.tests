import test_tabs { css }
import server/scenarios { wait }
import ./comparison
import ./helpers { family_that_ticked, invited, march, member_named, offer_dishes, play, tuesday }
import ./household

with scenarios

test "the first screen stays on a planned day until its noon" {
  play(() => {
    cook = offer_dishes()
    expect cook.send(Server.days.day(none)).date == tuesday
    wait(21h + 20m)  // It's now 11:50 on Tuesday.
    expect cook.send(Server.days.day(none)).date == tuesday
    wait(20m)
    expect cook.send(Server.days.day(none)).date == march(3)
    wait(20h)  // Nothing was offered for Wednesday, so its morning looks ahead.
    expect cook.send(Server.days.day(none)).date == march(4)
  })
}

test "the week shows which days are open, and the family isn't asked to offer" with test_tabs {
  play(() => {
    _ = offer_dishes(march(4))
    tab = invited("Rohan").0.open_tab("/")
    expect tab.texts(css("hgroup > *")) == ["Tomorrow's tiffins", "Tuesday, 2 March"]
    expect tab.texts(css(".week small")) == ["Today", "Tue", "Wed", "Thu", "Fri", "Sat", "Sun"]
    expect tab.is_visible("No dishes on offer yet") and not tab.is_visible("Offer dishes")
    tab.click("Thursday, 4 March: open for ticks")
    expect tab.is_visible("Thursday's tiffins")
    tab.visit("/days/2027-03-04/offer")
    expect not tab.is_visible("Add dish")
  })
}

test "a day that passed unconfirmed has no eaters or menus, before or after someone joins" {
  play(() => {
    cook = family_that_ticked().cook
    wait(34h)
    before =
      (cook.send(Server.days.day(tuesday)).stage, cook.send(Server.comparison.for_day(tuesday)))
    _ = cook.send(Server.household.add_dependant("Tara", member_named(cook, "Rohan").id))
    after =
      (cook.send(Server.days.day(tuesday)).stage, cook.send(Server.comparison.for_day(tuesday)))
    for (stage, menus) in [before, after] { expect stage is :unplanned and menus.is_empty() }
  })
}

test "a day that passed with no menu offers nothing to press" with test_tabs {
  play(() => {
    cook = offer_dishes()
    wait(34h)
    tab = cook.open_tab("/days/2027-03-02")
    expect tab.is_visible("No menu was confirmed for this day")
    expect not tab.is_visible("Offer dishes") and not tab.is_visible("Poha")
  })
}
