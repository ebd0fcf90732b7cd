import calls { Edit }
import sim
import tasks
import test_tabs { BrowserTab, css }
import server/scenarios { anonymous, becomes_true, wait }
import ../share/lunch { StandIn }
import ./days
import ./helpers {
  Family, box_for, confirmed_lunch, confirming, confirming_with, dish_named, expect_changes_refused,
  family, family_that_ticked, from_menu, invited, march, mark, member_named, offer_dishes, play,
  preview, rename, restart, suggested, tick, tuesday,
}
import ./household
import ./offers
import ./people
import ./tastes
import ./ticks

with scenarios

const is_final = "The cook has already confirmed that day's menu, so it can't change."

test "only the cook confirms a menu" {
  play(() => {
    Family { cook, rohan, .. } = family_that_ticked()
    call = confirming(cook, ["Poha", "Sandwich"])
    expect rohan.send(call) fails e and e.message == "Only the cook can confirm a menu."
    expect anonymous().send(call) fails e and e.kind is :signed_out
    expect confirmed_lunch(cook) is none
  })
}

test "a menu needs one to three dishes that fit, on a day that hasn't passed" {
  play(() => {
    cook = family_that_ticked().cook
    expect cook.send(confirming(cook, ["Thepla", "Pulao"])) fails e
      and e.message == "That menu takes 55 min, and you have only 45."
    _ = cook.send(Server.offers.set_minutes(tuesday, Edit.of(45, 200)))
    expect cook.send(confirming(cook, ["Poha", "Thepla", "Pulao", "Sandwich"])) fails e
      and e.message == "Choose one to three dishes."
    expect cook.send(confirming(cook, [])) fails e and e.message == "Choose one to three dishes."

    with_poha = confirming(cook, ["Poha", "Sandwich"])
    cook.send(Server.offers.remove_dish(tuesday, Seen.of(dish_named(cook, "Poha"))))
    expect cook.send(with_poha) fails e
      and e.message == "One of those dishes is no longer on offer."
    too_late = confirming(cook, ["Pulao"])
    wait(34h)
    expect cook.send(too_late) fails e and e.message == "That day has already passed."
  })
}

test "the cook can't confirm tins that are out of date or made up" {
  play(() => {
    Family { cook, rohan, .. } = family_that_ticked()
    var seen = preview(cook, ["Poha"])
    if each(true, false) { tick(rohan, "Dadi", ["Poha"]) } else { seen.tins[0].dishes = seen.menu }
    expect cook.send(Server.kitchen.confirm(tuesday, Seen.of(seen))) fails e
      and e.message.starts_with("The tins have changed since you looked.")
  })
}

test "nothing that happens later changes a confirmed lunch, not even a restart" {
  play(() => {
    Family { cook, rohan, .. } = family_that_ticked()
    (expected, poha) = (preview(cook, ["Poha", "Pulao"]), dish_named(cook, "Poha"))
    (box, second_thoughts) = (box_for(rohan, "Dadi", "Poha"), confirming(cook, ["Thepla"]))
    cook.send(confirming(cook, ["Poha", "Pulao"]))

    expect rohan.send(Server.ticks.set(box, true)) fails e and e.message == is_final
    expect rohan.send(Server.ticks.set_wants_tiffin(box.person_id, tuesday, false)) fails e
      and e.message == is_final
    expect cook.send(second_thoughts) fails e and e.message == is_final
    expect_changes_refused(cook, is_final, poha)
    rename(cook, "Kabir", "Kabu", takes_tiffin: false)
    cook.send(Server.people.set_disabled(member_named(cook, "Isha").id, true))
    restart()
    expect confirmed_lunch(rohan) == expected
  })
}

// A scene this long would get only a few orders of its tasks, but each seed brings another.
test "when a tick races a confirmation, exactly one of them is accepted" (_order: sim.Seed) {
  play(() => {
    Family { cook, rohan, .. } = family_that_ticked()
    (expected, confirmation) = (preview(cook, ["Poha"]), confirming(cook, ["Poha"]))
    ticking = Server.ticks.set(box_for(rohan, "Dadi", "Poha"), true)
    simulate(only: [], () => {
      is_accepted = tasks.map_index(2, i => {
        reply = if i == 0 { cook.post_call(confirmation) } else { rohan.post_call(ticking) }
        reply.status() == 200
      })

      expect is_accepted[0] != is_accepted[1]
      expect confirmed_lunch(cook) == if is_accepted[0] { some(expected) } else { none }
    })
  })
}

test "a confirmation that's sent again after a crash or a lost reply is saved once" {
  play(() => {
    cook = family_that_ticked().cook
    (expected, confirmation) = (preview(cook, ["Poha"]), confirming(cook, ["Poha"]))
    same_call = cook.with_header("idempotency-key", "confirm-tuesday")
    _ = simulate(() => same_call.post_call(confirmation))
    same_call.send(confirmation)
    expect confirmed_lunch(cook) == expected
  })
}

test "only the cook packs, and only a confirmed tin whose day hasn't passed" {
  play(() => {
    Family { cook, isha, .. } = family_that_ticked()
    packing = Server.kitchen.set_packed(member_named(cook, "Isha").id, tuesday, true)
    expect cook.send(packing) fails e and e.message == "Confirm a menu first."
    cook.send(confirming(cook, ["Poha"]))
    expect isha.send(packing) fails e and e.message == "Only the cook can mark a tin as packed."
    expect cook.send(
      Server.kitchen.set_packed(member_named(cook, "Cook").id, tuesday, true)
    ) fails e and e.message == "They have no tin on that day."
    wait(34h)
    expect cook.send(packing) fails e and e.message == "That day has already passed."
  })
}

// ## Stand-ins

test "a stand-in is saved with the lunch, and covers nobody" {
  play(() => {
    cook = family_that_ticked().cook
    stand_in = each(from_menu(cook, "Poha"), StandIn.shelf("Curd and banana"))
    cook.send(confirming_with(cook, stand_in))
    restart()
    saved = confirmed_lunch(cook) else panic("it wasn't confirmed")
    expect saved.tins.map(tin => tin.stand_in) == [some(stand_in), none, none, none]
    expect saved.uncovered_names() == ["Dadi"] and total_minutes(saved.menu) == 25
  })
}

test "a stand-in that isn't allowed is refused, with the reason" {
  play(() => {
    Family { cook, rohan, .. } = family_that_ticked()
    for name in ["Poha", "Sandwich", "Egg roll"] { mark(rohan, "Dadi", name, :never) }
    untidy = "Name what comes from the shelf, with no extra spaces or invisible characters."
    refusals: List<(StandIn, Text)> = [
      (from_menu(cook, "Poha"), `Poha is marked "never" for Dadi.`),
      (from_menu(cook, "Pulao"), "Pulao isn't on this menu."),
      (:shelf("egg  roll"), `egg  roll is marked "never" for Dadi.`),
      (:shelf("thepla"), "Thepla is on offer that day, so it can't come from the shelf."),
      (:shelf("\u{3164}"), untidy),
      (:shelf("Curd\nIsha: Karela"), untidy),
    ]
    for (stand_in, reason) in refusals {
      expect cook.send(confirming_with(cook, stand_in)) fails e and e.message == reason
    }

    expect confirmed_lunch(cook) is none
  })
}

test "a stand-in is refused once its owner has marked it never, or is covered" {
  play(() => {
    Family { cook, rohan, .. } = family_that_ticked()
    with_poha = confirming_with(cook, from_menu(cook, "Poha"))
    with_curd = confirming_with(cook, :shelf("Curd"))
    mark(rohan, "Dadi", "Poha", :never)
    expect cook.send(with_poha) fails e and e.message == `Poha is marked "never" for Dadi.`

    tick(rohan, "Dadi", ["Sandwich"])
    for call in [with_poha, with_curd, confirming_with(cook, from_menu(cook, "Sandwich"))] {
      expect cook.send(call) fails e
        and e.message == "Dadi is covered by this menu, so can't have a stand-in."
    }

    sandwich = dish_named(cook, "Sandwich")
    cook.send(confirming_with(cook, none))
    expect confirmed_lunch(cook)?.tins.first() is some(tin)
      and tin.dishes == [sandwich]
      and tin.stand_in is none
  })
}

test "when a never races a confirmation, the lunch is refused or else warns" (_order: sim.Seed) {
  play(() => {
    Family { cook, rohan, .. } = family_that_ticked()
    confirmation = confirming_with(cook, from_menu(cook, "Poha"))
    marking = Server.tastes.set(member_named(cook, "Dadi").id, "Poha", :never)
    simulate(only: [], () => {
      statuses = tasks.map_index(2, i => {
        (if i == 0 { cook.post_call(confirmation) } else { rohan.post_call(marking) }).status()
      })

      expect statuses[0] < 500 and statuses[1] == 200
      match cook.send(Server.days.day(tuesday)).stage {
        :confirmed(packing) => expect statuses[0] == 200 and packing.warnings.size == 1
        else => expect statuses[0] != 200
      }
    })
  })
}

test "a stand-in doesn't let through tins that have changed" {
  play(() => {
    Family { cook, rohan, isha } = family_that_ticked()
    call = confirming_with(cook, from_menu(cook, "Poha"))
    (poha, dadi) = (dish_named(cook, "Poha"), member_named(cook, "Dadi"))
    match each(0..3) {
      0 => mark(isha, "Isha", "Sandwich", :never)
      1 => rohan.send(Server.ticks.set_wants_tiffin(dadi.id, tuesday, false))
      else => _ = cook.send(Server.offers.set_dish_minutes(tuesday, poha.id, Edit.of(15, 20)))
    }

    expect cook.send(call) fails e and e.message.starts_with("The tins have changed since")
  })
}

// ## Through the page

// Reads back each drawn tin, as its owner's name and then its tiers.
fn drawn_tins(tab: BrowserTab) -> List<Text> {
  List.filled_by(tab.count(css(".tin")), i => {
    tab.texts(css(".tin:nth-child({i + 1}) h3, .tin:nth-child({i + 1}) .tier b")).join(" ")
  })
}

test "the cook reviews the tins and confirms, and everyone sees what goes in each" with test_tabs {
  play(() => {
    home = family_that_ticked()
    tick(home.rohan, "Rohan", ["Sandwich"])
    tick(home.cook, "Cook", ["Poha"])
    tick(home.rohan, "Kabir", ["Pulao"])
    (cook, rohan) = (home.cook.open_tab("/"), home.rohan.open_tab("/"))
    expect not rohan.is_visible("Review and confirm")
    cook.click("Review and confirm")
    expect cook.is_visible("25 of your 45 min, for Tuesday, 2 March")
    expect cook.texts(css(".preview b")) == ["Cook", "Dadi", "Isha", "Kabir", "Rohan"]
    expect cook.texts(css(".preview span"))
      == ["Poha", "Not covered", "Poha and Sandwich", "Sandwich", "Poha and Sandwich"]
    cook.click("Confirm the menu")

    expect becomes_true(3s, () => rohan.is_visible("25 min in all"))
    expect drawn_tins(rohan) == [
      "Rohan Poha Sandwich",
      "Cook Poha",
      "Dadi Poha (stand-in)",
      "Isha Poha Sandwich",
      "Kabir Sandwich",
    ]
    expect rohan.is_visible("Not covered: Dadi ticked nothing on this menu.")
    expect rohan.is_visible("Tuesday, 2 March: menu confirmed")
  })
}

test "the cook's review names everyone who will get no tin" with test_tabs {
  play(() => {
    (meera, (rohan, _), (isha, isha_id), (ramu, ramu_id)) =
      (offer_dishes(), invited("Rohan"), invited("Isha"), invited("Ramu"))
    meera.send(Server.people.set_role(ramu_id, :cook))
    rename(meera, "Cook", "Meera", takes_tiffin: false)
    tick(ramu, "Ramu", ["Poha"])
    isha.send(Server.ticks.set_wants_tiffin(isha_id, tuesday, false))
    rename(meera, "Rohan", "Rohan", takes_tiffin: false)
    tab = meera.open_tab("/")
    tab.click("Review and confirm")
    expect tab.texts(css(".preview b")) == ["Ramu"]
    expect tab.texts(css(".no-tin")) == ["No tin: Isha, Meera and Rohan"]
    tick(rohan, "Rohan", ["Thepla"])
    expect becomes_true(3s, () => tab.texts(css(".no-tin")) == ["No tin: Isha and Meera"])
  })
}

test "the No tin line has children too, but nobody who has left, and goes if it's empty"
    with test_tabs {
  play(() => {
    Family { cook, rohan, isha } = family_that_ticked()
    rename(cook, "Kabir", "bunty")
    rohan.send(Server.ticks.set_wants_tiffin(member_named(cook, "bunty").id, tuesday, false))
    isha.send(Server.ticks.set_wants_tiffin(member_named(cook, "Isha").id, tuesday, false))
    for name in ["Isha", "Rohan"] {
      cook.send(Server.people.set_disabled(member_named(cook, name).id, true))
    }

    tab = cook.open_tab("/")
    tab.click("Review and confirm")
    expect tab.texts(css(".no-tin")) == ["No tin: bunty and Cook"]
    for name in ["bunty", "Cook"] { tick(cook, name, ["Thepla"]) }
    expect becomes_true(3s, () => tab.count(css(".preview li")) == 3)
    expect not tab.has_text(css("dialog"), "No tin")
  })
}

test "a tick that comes during the cook's review stops the first press" with test_tabs {
  play(() => {
    home = family_that_ticked()
    cook = home.cook.open_tab("/")
    cook.click("Review and confirm")
    tick(home.rohan, "Dadi", ["Poha"])
    wait(2s)
    cook.click("Confirm the menu")
    expect confirmed_lunch(home.cook) is none and cook.has_text(css("body"), "changed since")
    wait(1s)
    cook.set_network(each(:ok, :lost_reply(1)))
    cook.click("Confirm the menu")
    wait(45s)
    expect drawn_tins(cook) == ["Dadi Poha", "Isha Poha Sandwich", "Kabir Sandwich", "Rohan Poha"]
    expect cook.texts(css(".menu small")) == ["15 min · for 3 tins", "10 min · for 2 tins"]
    expect not cook.has_text(css("body"), each("Not covered", "already confirmed"))
  })
}

test "a tick that's overtaken by the confirmation is explained" with test_tabs {
  play(() => {
    home = family_that_ticked()
    isha = home.isha.open_tab("/")
    isha.set_network(:late_request(2s))
    isha.click("Pulao")
    home.cook.send(confirming(home.cook, ["Pulao"]))
    expect becomes_true(10s, () => isha.has_text(css("body"), is_final))
    wait(10s)
    expect drawn_tins(isha) == ["Isha", "Dadi", "Kabir", "Rohan Pulao"]
  })
}

test "in the morning the cook ticks off the tins, and the family sees which are ready"
    with test_tabs {
  play(() => {
    home = family_that_ticked()
    home.cook.send(confirming_with(home.cook, from_menu(home.cook, "Poha")))
    wait(16h)
    (cook, isha) = (home.cook.open_tab("/"), home.isha.open_tab("/"))
    for name in ["Dadi", "Isha", "Rohan", "Dadi"] { cook.click("Packed for {name}") }
    expect cook.is_visible("Today's tiffins") and cook.is_visible("2 of 4 packed")
    expect becomes_true(3s, () => isha.texts(css(".packed h3")) == ["Isha", "Rohan"])
    expect not isha.is_visible("Packed for Isha")
  })
}

test "the cook copies a reminder, and later the tins, for the family's chat" with test_tabs {
  play(() => {
    home = family()
    tick(home.isha, "Isha", ["Poha"])
    tick(home.rohan, "Rohan", ["Poha", "Pulao"])
    tab = home.cook.open_tab("/")
    tab.click("Copy for the family chat")
    expect tab.copied() == """
      On offer for Tuesday, 2 March: Poha, Thepla, Pulao and Sandwich.
      Still to tick: Dadi and Kabir.
      """

    home.cook.send(confirming(home.cook, ["Poha", "Pulao"]))
    wait(3s)
    tab.click("Copy for the family chat")
    expect tab.copied() == """
      Tiffins for Tuesday, 2 March
      Dadi: Not covered
      Isha: Poha
      Kabir: Not covered
      Rohan: Poha and Pulao
      """
  })
}

test "a stand-in is in its tin, its dish's count and the chat message" with test_tabs {
  play(() => {
    home = family_that_ticked()
    home.cook.send(confirming_with(home.cook, from_menu(home.cook, "Poha")))
    if each(false, true) { restart() }
    tab = home.cook.open_tab("/")
    expect drawn_tins(tab)
      == ["Dadi Poha (stand-in)", "Isha Poha Sandwich", "Kabir Sandwich", "Rohan Poha"]
    expect tab.count(css(".tier")) == 12
    expect tab.texts(css(".menu small")) == ["15 min · for 3 tins", "10 min · for 2 tins"]
    expect tab.is_visible("Not covered: Dadi ticked nothing on this menu.")
    tab.click("Copy for the family chat")
    expect tab.copied()?.lines()[1] == "Dadi: Poha (stand-in)"
  })
}

test "the cooking list says what's needed from the shelf, and for whom" with test_tabs {
  play(() => {
    cook = family().cook
    shown = preview(cook, ["Poha"]).with_stand_ins(tin => match tin.name {
      "Dadi" => StandIn.shelf("Curd and banana")
      "Isha" => StandIn.shelf("Khakhra")
      "Kabir" => StandIn.shelf("CURD AND BANANA")
      else => none
    })

    cook.send(Server.kitchen.confirm(tuesday, Seen.of(shown)))
    tab = cook.open_tab("/")
    expect tab.is_visible("15 min in all")
    expect tab.texts(css(".menu b")) == ["Poha", "Curd and banana", "Khakhra"]
    expect tab.texts(css(".menu small"))
      == ["15 min · for 0 tins", "From the shelf · for Dadi and Kabir", "From the shelf · for Isha"]
  })
}

test "an empty tin can't be packed, and isn't counted, unlike one from the shelf" with test_tabs {
  play(() => {
    cook = family_that_ticked().cook
    is_empty = each(true, false)
    cook.send(confirming_with(cook, if is_empty { none } else { StandIn.shelf("Curd and banana") }))
    tab = cook.open_tab("/")
    expect tab.is_visible(if is_empty { "0 of 3 packed" } else { "0 of 4 packed" })
    expect tab.is_visible("Packed for Dadi") != is_empty

    packing = Server.kitchen.set_packed(member_named(cook, "Dadi").id, tuesday, true)
    if is_empty {
      expect cook.send(packing) fails e
        and e.message == "Dadi's tin is empty, so there's nothing to pack."
    } else {
      cook.send(packing)
    }
  })
}

test "a later mark changes no confirmed tin, and a never warns until the day has passed"
    with test_tabs {
  play(() => {
    Family { cook, rohan, .. } = family_that_ticked()
    _ = offer_dishes(march(3))
    cook.send(confirming_with(cook, from_menu(cook, "Poha")))
    saved = confirmed_lunch(cook)
    mark(rohan, "Dadi", "Poha", :never)
    mark(rohan, "Rohan", "Sandwich", :usually)
    expect confirmed_lunch(cook) == saved
    expect suggested(cook, march(3)) == "Sandwich covers 1, not Dadi, Isha, Kabir"

    wait(33h)  // It's now 23:30 on Tuesday.
    tab = cook.open_tab("/days/2027-03-02")
    expect tab.texts(css(".menu small")) == ["15 min · for 3 tins", "10 min · for 2 tins"]
    expect tab.texts(css(".tin .alert")) == ["Dadi now has Poha marked “never”."]
    wait(1h)
    tab.reload()
    expect tab.count(css(".tin .alert")) == 0 and drawn_tins(tab)[0] == "Dadi Poha (stand-in)"
  })
}

test "ticked dishes and the shelf get a warning too, for as long as the mark stands"
    with test_tabs {
  play(() => {
    Family { cook, rohan, isha } = family_that_ticked()
    cook.send(confirming_with(cook, :shelf("Curd")))
    tab = cook.open_tab("/")
    for name in ["sandwich", "Poha"] { mark(isha, "Isha", name, :never) }
    mark(rohan, "Dadi", "CURD", :never)
    mark(rohan, "Kabir", "Poha", :never)
    wait(2s)
    expect tab.texts(css(".tin .alert"))
      == ["Dadi now has Curd marked “never”.", "Isha now has Poha and Sandwich marked “never”."]
    mark(rohan, "Dadi", "Curd", none)
    expect becomes_true(3s, () => tab.texts(css(".tin:has(.alert) h3")) == ["Isha"])
  })
}

test "a warning stays with its tin if the owner is removed" with test_tabs {
  play(() => {
    Family { cook, rohan, .. } = family_that_ticked()
    cook.send(confirming_with(cook, from_menu(cook, "Poha")))
    mark(rohan, "Dadi", "Poha", :never)
    dadi = member_named(cook, "Dadi")
    cook.send(Server.household.remove_dependant(dadi.id, Seen.of(dadi.details)))
    expect cook.open_tab("/").texts(css(".tin .alert")) == ["Dadi now has Poha marked “never”."]
  })
}
