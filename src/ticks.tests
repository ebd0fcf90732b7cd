import calls { Seen }
import sim
import tasks
import test_tabs { css }
import server/scenarios { becomes_true, wait }
import ../share/lunch { DishName }
import ./helpers {
  Family, box_for, dish_named, eater_names, family, march, member_named, offer_dishes, play, tick,
  tuesday, vote,
}
import ./offers
import ./people

with scenarios

test "nobody answers for someone else, but a helper and the cook do for a child" {
  play(() => {
    Family { cook, rohan, isha } = family()
    tick(rohan, "Kabir", ["Poha"])
    tick(cook, "Kabir", ["Pulao"])
    expect tick(isha, "Kabir", ["Thepla"]) fails e and e.message == "You can't answer for Kabir."
    expect tick(cook, "Isha", ["Thepla"]) fails e and e.message == "You can't answer for Isha."
    skipping = Server.ticks.set_wants_tiffin(member_named(cook, "Isha").id, tuesday, false)
    expect rohan.send(skipping) fails e and e.kind is :forbidden
    expect vote(cook).eaters.map(eater => eater.likes.size) == [0, 0, 2, 0]
  })
}

test "two people who tick for a child at once lose none of the ticks" (_order: sim.Seed) {
  play(() => {
    Family { cook, rohan, .. } = family()
    boxes = ["Poha", "Thepla", "Pulao", "Poha"].map(dish => box_for(cook, "Kabir", dish))
    helpers = [copy cook, rohan]
    simulate(only: [], () => {
      _ = tasks.map_index(4, i => helpers[i % 2].post_call(Server.ticks.set(boxes[i], true)))
    })

    expect vote(cook).eaters.map(eater => eater.likes.size) == [0, 0, 3, 0]
  })
}

test "a removed dish can't be ticked, and its ticks don't come back with its name or its place" {
  play(() => {
    Family { cook, isha, .. } = family()
    removed: DishName = each("Poha", "Sandwich")  // These were offered first and last.
    ticking = Server.ticks.set(box_for(isha, "Isha", removed), true)
    isha.send(ticking)
    cook.send(Server.offers.remove_dish(tuesday, Seen.of(dish_named(cook, removed))))
    cook.send(Server.offers.add_dish(tuesday, each(copy removed, "Karela"), 15))
    expect isha.send(ticking) fails e and e.message == "That dish is no longer on offer."
    expect vote(cook).eaters.all(eater => eater.likes.is_empty())
  })
}

test "a day that has passed, or has no offer, takes no ticks" {
  play(() => {
    isha = family().isha
    box = box_for(isha, "Isha", "Poha")
    expect isha.send(Server.ticks.set(TickBox { ..box, date: march(3) }, true)) fails e
      and e.message == "The cook hasn't offered anything for that day."
    wait(34h)
    expect isha.send(Server.ticks.set(box, true)) fails e
      and e.message == "That day has already passed."
  })
}

test "who wants a tiffin follows their habit, that day's answer, and whether they've left" {
  play(() => {
    Family { cook, isha, .. } = family()
    _ = offer_dishes(march(3))
    tick(cook, "Cook", ["Poha"])
    isha.send(Server.ticks.set_wants_tiffin(member_named(isha, "Isha").id, tuesday, false))
    cook.send(Server.people.set_disabled(member_named(cook, "Rohan").id, true))
    expect eater_names(cook) == ["Cook", "Dadi", "Kabir"]
    expect eater_names(cook, march(3)) == ["Dadi", "Isha", "Kabir"]
  })
}

// ## Through the page

test "each dish names who has ticked it, on everyone's screen" with test_tabs {
  play(() => {
    home = family()
    (rohan, isha) = (home.rohan.open_tab("/"), home.isha.open_tab("/"))
    rohan.click("Poha")
    rohan.click("Pulao")
    rohan.click("For Kabir")
    expect not rohan.is_checked("Poha")
    rohan.click("Poha")
    fans: List<Text> = ["Kabir, Rohan", "No ticks yet", "Rohan", "No ticks yet"]
    expect becomes_true(3s, () => isha.texts(css(".fans")) == fans)
    expect isha.texts(css(".dish b + small")) == ["15 min", "25 min", "30 min", "10 min"]
    expect not isha.is_checked("Poha") and not isha.is_visible("For Kabir")

    rohan.click("Taking a tiffin")
    rohan.click("For me")
    rohan.click("Pulao")
    expect rohan.texts(css(".fans")) == ["Rohan", "No ticks yet", "No ticks yet", "No ticks yet"]
  })
}

test "a tick shows at once, and goes back if it can't be saved" with test_tabs {
  play(() => {
    tab = family().isha.open_tab("/")
    tab.set_network(:offline)
    tab.click("Poha")
    expect tab.is_checked("Poha") and not tab.is_checked("Thepla")
    wait(1m)
    expect not tab.is_checked("Poha")
  })
}
