// What a confirmed day shows: its tins, its cooking list and its warnings.
import calls { Seen }
import test_tabs { css }
import server/scenarios { becomes_true, wait }
import ../share/lunch { StandIn }
import ./helpers {
  Family, confirmed_lunch, confirming_with, drawn_tins, family, family_that_ticked, from_menu,
  march, mark, member_named, offer_dishes, play, preview, restart, review, suggested,
  take_from_shelf, tick, tuesday,
}
import ./household
import ./kitchen

with scenarios, test_tabs

test "a stand-in is in its tin, its dish's count and the chat message" {
  play(() => {
    home = family_that_ticked()
    home.cook.send(confirming_with(home.cook, from_menu(home.cook, "Poha")))
    if each(false, true) { restart() }
    tab = home.cook.open_tab("/")
    expect drawn_tins(tab)
      == ["Dadi Poha (stand-in)", "Isha Poha Sandwich", "Kabir Sandwich", "Rohan Poha"]
    expect tab.count(css(".tier")) == 12
    expect tab.texts(css(".menu small")) == ["15 min · for 3 tins", "10 min · for 2 tins"]
    expect tab.is_visible("Not covered: Dadi ticked nothing on this menu.")
    tab.click("Copy for the family chat")
    expect tab.copied()?.lines()[1] == "Dadi: Poha (stand-in)"
  })
}

test "the cooking list says what's needed from the shelf, and for whom" {
  play(() => {
    cook = family().cook
    shown = preview(cook, ["Poha"]).with_stand_ins(tin => match tin.name {
      "Dadi" => StandIn.shelf("Curd and banana")
      "Isha" => StandIn.shelf("Khakhra")
      "Kabir" => StandIn.shelf("CURD AND BANANA")
      else => none
    })

    cook.send(Server.kitchen.confirm(tuesday, Seen.of(shown)))
    tab = cook.open_tab("/")
    expect tab.is_visible("15 min in all")
    expect tab.texts(css(".menu b")) == ["Poha", "Curd and banana", "Khakhra"]
    expect tab.texts(css(".menu small"))
      == ["15 min · for 0 tins", "From the shelf · for Dadi and Kabir", "From the shelf · for Isha"]
  })
}

// ## Warnings

test "a later mark changes no confirmed tin, and a never warns until the day has passed" {
  play(() => {
    Family { cook, rohan, .. } = family_that_ticked()
    _ = offer_dishes(march(3))
    cook.send(confirming_with(cook, from_menu(cook, "Poha")))
    saved = confirmed_lunch(cook)
    mark(rohan, "Dadi", "Poha", :never)
    mark(rohan, "Rohan", "Sandwich", :usually)
    expect confirmed_lunch(cook) == saved
    expect suggested(cook, march(3)) == "Sandwich covers 1, not Dadi, Isha, Kabir"

    wait(33h)  // It's now 23:30 on Tuesday.
    tab = cook.open_tab("/days/2027-03-02")
    expect tab.texts(css(".menu small")) == ["15 min · for 3 tins", "10 min · for 2 tins"]
    expect tab.texts(css(".tin .alert")) == ["Dadi now has Poha marked “never”."]
    wait(1h)
    tab.reload()
    expect tab.count(css(".tin .alert")) == 0 and drawn_tins(tab)[0] == "Dadi Poha (stand-in)"
  })
}

test "ticked dishes and the shelf get a warning too, for as long as the mark stands" {
  play(() => {
    Family { cook, rohan, isha } = family_that_ticked()
    cook.send(confirming_with(cook, :shelf("Curd")))
    tab = cook.open_tab("/")
    for name in ["sandwich", "Poha"] { mark(isha, "Isha", name, :never) }
    mark(rohan, "Dadi", "CURD", :never)
    mark(rohan, "Kabir", "Poha", :never)
    wait(2s)
    expect tab.texts(css(".tin .alert"))
      == ["Dadi now has Curd marked “never”.", "Isha now has Poha and Sandwich marked “never”."]
    mark(rohan, "Dadi", "Curd", none)
    expect becomes_true(3s, () => tab.texts(css(".tin:has(.alert) h3")) == ["Isha"])
  })
}

test "a later never warns on its owner's tin alone, and isn't in the chat message" {
  play(() => {
    Family { cook, isha, .. } = family()
    tick(isha, "Isha", ["Poha"])
    tab = review(cook)
    tab.type("Stand-in for Dadi", "Leave it empty")
    take_from_shelf(tab, "Kabir", "Banana")
    tab.click("Confirm the menu")
    mark(isha, "Isha", "Poha", :never)
    wait(3s)
    expect tab.is_visible("0 of 3 packed")
    expect tab.is_visible("Not covered: Dadi, Kabir and Rohan ticked nothing on this menu.")
    expect tab.texts(css(".tin:has(.alert) h3, .tin .alert"))
      == ["Isha", "Isha now has Poha marked “never”."]
    expect tab.texts(css(".tin:has(p.warning) h3")) == ["Dadi", "Kabir", "Rohan"]
    tab.click("Copy for the family chat")
    expect tab.copied() == """
      Tiffins for Tuesday, 2 March
      Dadi: Not covered
      Isha: Poha
      Kabir: Banana (stand-in)
      Rohan: Poha (stand-in)
      """
  })
}

test "a warning stays with its tin if the owner is removed" {
  play(() => {
    Family { cook, rohan, .. } = family_that_ticked()
    cook.send(confirming_with(cook, from_menu(cook, "Poha")))
    mark(rohan, "Dadi", "Poha", :never)
    dadi = member_named(cook, "Dadi")
    cook.send(Server.household.remove_dependant(dadi.id, Seen.of(dadi.details)))
    expect cook.open_tab("/").texts(css(".tin .alert")) == ["Dadi now has Poha marked “never”."]
  })
}
