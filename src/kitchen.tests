// Which confirmations the server accepts, and that they're final. The page's side is in
// review.tests and confirmed.tests, and packing is in packing.tests.
import calls { Edit }
import sim
import tasks
import test_tabs { css }
import server/scenarios { anonymous, becomes_true, wait }
import ../share/lunch { StandIn }
import ./days
import ./helpers {
  Family, box_for, confirmed_lunch, confirming, confirming_with, dish_named, drawn_tins,
  expect_changes_refused, family_that_ticked, from_menu, mark, member_named, play, preview, rename,
  restart, tick, tuesday,
}
import ./offers
import ./people
import ./tastes
import ./ticks

with scenarios

const is_final = "The cook has already confirmed that day's menu, so it can't change."

test "only the cook confirms a menu" {
  play(() => {
    Family { cook, rohan, .. } = family_that_ticked()
    call = confirming(cook, ["Poha", "Sandwich"])
    expect rohan.send(call) fails e and e.message == "Only the cook can confirm a menu."
    expect anonymous().send(call) fails e and e.kind is :signed_out
    expect confirmed_lunch(cook) is none
  })
}

test "a menu needs one to three dishes that fit, on a day that hasn't passed" {
  play(() => {
    cook = family_that_ticked().cook
    expect cook.send(confirming(cook, ["Thepla", "Pulao"])) fails e
      and e.message == "That menu takes 55 min, and you have only 45."
    _ = cook.send(Server.offers.set_minutes(tuesday, Edit.of(45, 200)))
    expect cook.send(confirming(cook, ["Poha", "Thepla", "Pulao", "Sandwich"])) fails e
      and e.message == "Choose one to three dishes."
    expect cook.send(confirming(cook, [])) fails e and e.message == "Choose one to three dishes."

    with_poha = confirming(cook, ["Poha", "Sandwich"])
    cook.send(Server.offers.remove_dish(tuesday, Seen.of(dish_named(cook, "Poha"))))
    expect cook.send(with_poha) fails e
      and e.message == "One of those dishes is no longer on offer."
    too_late = confirming(cook, ["Pulao"])
    wait(34h)
    expect cook.send(too_late) fails e and e.message == "That day has already passed."
  })
}

test "the cook can't confirm tins that are out of date or made up" {
  play(() => {
    Family { cook, rohan, .. } = family_that_ticked()
    var seen = preview(cook, ["Poha"])
    if each(true, false) { tick(rohan, "Dadi", ["Poha"]) } else { seen.tins[0].dishes = seen.menu }
    expect cook.send(Server.kitchen.confirm(tuesday, Seen.of(seen))) fails e
      and e.message.starts_with("The tins have changed since you looked.")
  })
}

test "nothing that happens later changes a confirmed lunch, not even a restart" {
  play(() => {
    Family { cook, rohan, .. } = family_that_ticked()
    (expected, poha) = (preview(cook, ["Poha", "Pulao"]), dish_named(cook, "Poha"))
    (box, second_thoughts) = (box_for(rohan, "Dadi", "Poha"), confirming(cook, ["Thepla"]))
    cook.send(confirming(cook, ["Poha", "Pulao"]))

    expect rohan.send(Server.ticks.set(box, true)) fails e and e.message == is_final
    expect rohan.send(Server.ticks.set_wants_tiffin(box.person_id, tuesday, false)) fails e
      and e.message == is_final
    expect cook.send(second_thoughts) fails e and e.message == is_final
    expect_changes_refused(cook, is_final, poha)
    rename(cook, "Kabir", "Kabu", takes_tiffin: false)
    cook.send(Server.people.set_disabled(member_named(cook, "Isha").id, true))
    restart()
    expect confirmed_lunch(rohan) == expected
  })
}

// A scene this long would get only a few orders of its tasks, but each seed brings another.
test "when a tick races a confirmation, exactly one of them is accepted" (_order: sim.Seed) {
  play(() => {
    Family { cook, rohan, .. } = family_that_ticked()
    (expected, confirmation) = (preview(cook, ["Poha"]), confirming(cook, ["Poha"]))
    ticking = Server.ticks.set(box_for(rohan, "Dadi", "Poha"), true)
    simulate(only: [], () => {
      is_accepted = tasks.map_index(2, i => {
        reply = if i == 0 { cook.post_call(confirmation) } else { rohan.post_call(ticking) }
        reply.status() == 200
      })

      expect is_accepted[0] != is_accepted[1]
      expect confirmed_lunch(cook) == if is_accepted[0] { some(expected) } else { none }
    })
  })
}

test "a tick that's overtaken by the confirmation is explained" with test_tabs {
  play(() => {
    home = family_that_ticked()
    isha = home.isha.open_tab("/")
    isha.set_network(:late_request(2s))
    isha.click("Pulao")
    home.cook.send(confirming(home.cook, ["Pulao"]))
    expect becomes_true(10s, () => isha.has_text(css("body"), is_final))
    wait(10s)
    expect drawn_tins(isha) == ["Isha", "Dadi", "Kabir", "Rohan Pulao"]
  })
}

test "a confirmation that's sent again after a crash or a lost reply is saved once" {
  play(() => {
    cook = family_that_ticked().cook
    (expected, confirmation) = (preview(cook, ["Poha"]), confirming(cook, ["Poha"]))
    same_call = cook.with_header("idempotency-key", "confirm-tuesday")
    _ = simulate(() => same_call.post_call(confirmation))
    same_call.send(confirmation)
    expect confirmed_lunch(cook) == expected
  })
}

// ## Stand-ins

test "a stand-in is saved with the lunch, and covers nobody" {
  play(() => {
    cook = family_that_ticked().cook
    stand_in = each(from_menu(cook, "Poha"), StandIn.shelf("Curd and banana"))
    cook.send(confirming_with(cook, stand_in))
    restart()
    saved = confirmed_lunch(cook) else panic("it wasn't confirmed")
    expect saved.tins.map(tin => tin.stand_in) == [some(stand_in), none, none, none]
    expect saved.uncovered_names() == ["Dadi"] and total_minutes(saved.menu) == 25
  })
}

test "a stand-in that isn't allowed is refused, with the reason" {
  play(() => {
    Family { cook, rohan, .. } = family_that_ticked()
    for name in ["Poha", "Sandwich", "Egg roll"] { mark(rohan, "Dadi", name, :never) }
    untidy = "Name what comes from the shelf, with no extra spaces or invisible characters."
    refusals: List<(StandIn, Text)> = [
      (from_menu(cook, "Poha"), `Poha is marked "never" for Dadi.`),
      (from_menu(cook, "Pulao"), "Pulao isn't on this menu."),
      (:shelf("egg  roll"), `egg  roll is marked "never" for Dadi.`),
      (:shelf("thepla"), "Thepla is on offer that day, so it can't come from the shelf."),
      (:shelf("\u{3164}"), untidy),
      (:shelf("Curd\nIsha: Karela"), untidy),
    ]
    for (stand_in, reason) in refusals {
      expect cook.send(confirming_with(cook, stand_in)) fails e and e.message == reason
    }

    expect confirmed_lunch(cook) is none
  })
}

test "a stand-in is refused once its owner has marked it never, or is covered" {
  play(() => {
    Family { cook, rohan, .. } = family_that_ticked()
    with_poha = confirming_with(cook, from_menu(cook, "Poha"))
    with_curd = confirming_with(cook, :shelf("Curd"))
    mark(rohan, "Dadi", "Poha", :never)
    expect cook.send(with_poha) fails e and e.message == `Poha is marked "never" for Dadi.`

    tick(rohan, "Dadi", ["Sandwich"])
    for call in [with_poha, with_curd, confirming_with(cook, from_menu(cook, "Sandwich"))] {
      expect cook.send(call) fails e
        and e.message == "Dadi is covered by this menu, so can't have a stand-in."
    }

    sandwich = dish_named(cook, "Sandwich")
    cook.send(confirming_with(cook, none))
    expect confirmed_lunch(cook)?.tins.first() is some(tin)
      and tin.dishes == [sandwich]
      and tin.stand_in is none
  })
}

test "when a never races a confirmation, the lunch is refused or else warns" (_order: sim.Seed) {
  play(() => {
    Family { cook, rohan, .. } = family_that_ticked()
    confirmation = confirming_with(cook, from_menu(cook, "Poha"))
    marking = Server.tastes.set(member_named(cook, "Dadi").id, "Poha", :never)
    simulate(only: [], () => {
      statuses = tasks.map_index(2, i => {
        (if i == 0 { cook.post_call(confirmation) } else { rohan.post_call(marking) }).status()
      })

      expect statuses[0] < 500 and statuses[1] == 200
      match cook.send(Server.days.day(tuesday)).stage {
        :confirmed(packing) => expect statuses[0] == 200 and packing.warnings.size == 1
        else => expect statuses[0] != 200
      }
    })
  })
}

test "a stand-in doesn't let through tins that have changed" {
  play(() => {
    Family { cook, rohan, isha } = family_that_ticked()
    call = confirming_with(cook, from_menu(cook, "Poha"))
    (poha, dadi) = (dish_named(cook, "Poha"), member_named(cook, "Dadi"))
    match each(0..3) {
      0 => mark(isha, "Isha", "Sandwich", :never)
      1 => rohan.send(Server.ticks.set_wants_tiffin(dadi.id, tuesday, false))
      else => _ = cook.send(Server.offers.set_dish_minutes(tuesday, poha.id, Edit.of(15, 20)))
    }

    expect cook.send(call) fails e and e.message.starts_with("The tins have changed since")
  })
}
