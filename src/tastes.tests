// A list of tastes, and what its marks do to open days. "Edit tastes" is in tastes_*.tests.
import calls { Seen }
import sim
import tasks
import test_tabs { css }
import time { Date }
import server/scenarios { TestClient, becomes_true }
import ./helpers {
  Family, box_for, dish_named, family, family_that_ticked, fill_list, invite, list_is_full, list_of,
  march, mark, member_named, offer_dishes, play, rename, restart, signed_in, suggested, tick,
  tuesday, vote,
}
import ./household
import ./offers
import ./people
import ./ticks

with scenarios

test "a new mark replaces that name's old one, and a mark can be cleared" {
  play(() => {
    isha = family().isha
    mark(isha, "Isha", " Egg \t roll ", :usually)
    mark(isha, "Isha", "POHA", :usually)
    expect list_of(isha, "Isha") == ["Egg roll: usually", "POHA: usually"]
    mark(isha, "Isha", "Poha", :never)
    mark(isha, "Isha", "Upma", none)
    expect list_of(isha, "Isha") == ["Egg roll: usually", "Poha: never"]
    mark(isha, "Isha", "egg  ro\u{200b}ll", none)
    expect mark(isha, "Isha", "\u{3164}", :never) fails e and e.message == "Name the dish."
    expect list_of(isha, "Isha") == ["Poha: never"]
  })
}

test "everyone sees a list, and only those who may tick for its owner change it" {
  play(() => {
    Family { cook, rohan, isha } = family()
    mark(rohan, "Kabir", "Poha", :usually)
    mark(cook, "Kabir", "Karela", :never)
    expect mark(cook, "Isha", "Poha", :never) fails e and e.message == "You can't answer for Isha."
    expect mark(isha, "Kabir", "Poha", none) fails e and e.message == "You can't answer for Kabir."
    expect list_of(isha, "Kabir") == ["Poha: usually", "Karela: never"]
    expect list_of(isha, "Isha").is_empty()
  })
}

test "a list of 50 takes no more names, but its marks can be changed" {
  play(() => {
    isha = family().isha
    fill_list(isha, "Isha", 50)
    expect mark(isha, "Isha", "Poha", :never) fails e and e.message == list_is_full
    mark(isha, "Isha", "dal 7", :never)
    expect list_of(isha, "Isha").size == 50 and list_of(isha, "Isha").has("dal 7: never")
    mark(isha, "Isha", "Dal 8", none)
    mark(isha, "Isha", "Poha", :never)
  })
}

test "a correction can't give more names than a list holds" {
  play(() => {
    isha = family().isha
    (id, size) = (member_named(isha, "Isha").id, each(50, 51))
    correcting = Server.tastes.correct(id, "Pohe", :never, List.filled(size, DishName("Poha")))
    expect (isha.post_call(correcting).status() == 200) == (size == 50)
  })
}

test "two people who mark for a child at once lose no marks, and stop at 50" (_order: sim.Seed) {
  set_time_limit(2m)
  play(() => {
    Family { cook, rohan, .. } = family()
    fill_list(rohan, "Kabir", 47)
    (id, helpers) = (member_named(cook, "Kabir").id, [copy cook, rohan])
    simulate(only: [], () => {
      statuses = tasks.map_index(4, i => {
        helpers[i % 2].post_call(Server.tastes.set(id, "Roll {i}", :never)).status()
      })

      list = list_of(cook, "Kabir")
      expect list.size == 50 and statuses.all(status => status < 500)
      for i, status in statuses { expect list.has("Roll {i}: never") == (status == 200) }
    })
  })
}

test "a list survives leaving, a restart and being welcomed back" {
  play(() => {
    Family { cook, isha, .. } = family()
    mark(isha, "Isha", "Karela", :never)
    id = member_named(cook, "Isha").id
    cook.send(Server.people.set_disabled(id, true))
    restart()
    cook.send(Server.people.set_disabled(id, false))
    expect list_of(signed_in("Isha"), "Isha") == ["Karela: never"]
  })
}

test "someone who is removed and then invited starts with an empty list" {
  play(() => {
    Family { cook, rohan, .. } = family()
    mark(rohan, "Kabir", "Poha", :never)
    kabir = member_named(cook, "Kabir")
    cook.send(Server.household.remove_dependant(kabir.id, Seen.of(kabir.details)))
    _ = invite(cook, "Kabir")
    expect list_of(cook, "Kabir").is_empty()
  })
}

// ## On open days

fn fans(client: TestClient, dish: Str, date: Date = tuesday) -> List<Text> {
  id = dish_named(client, dish, date).id
  vote(client, date).eaters.filter(eater => eater.likes.has(id)).map(eater => eater.name)
}

fn untick(client: TestClient, person: Str, dish: Str) {
  client.send(Server.ticks.set(box_for(client, person, dish), false))
}

test "a usual dish counts on every open day, until it's unticked for one" {
  play(() => {
    Family { cook, rohan, isha } = family()
    _ = offer_dishes(march(3))
    mark(isha, "Isha", "POHA", :usually)
    mark(rohan, "Kabir", "Sandwich", :usually)
    both = "Poha + Sandwich covers 2, not Dadi, Rohan"
    expect suggested(cook, tuesday) == both and suggested(cook, march(3)) == both

    untick(isha, "Isha", "Poha")
    expect suggested(cook, tuesday) == "Sandwich covers 1, not Dadi, Isha, Rohan"
    expect suggested(cook, march(3)) == both

    cook.send(Server.offers.remove_dish(tuesday, Seen.of(dish_named(cook, "Poha"))))
    cook.send(Server.offers.add_dish(tuesday, "Poha", 15))
    expect fans(cook, "Poha") == ["Isha"]
  })
}

test "an untick from before the mark stands too, until the dish is ticked again" {
  play(() => {
    isha = family_that_ticked().isha
    untick(isha, "Isha", "Poha")
    mark(isha, "Isha", "Poha", :usually)
    expect fans(isha, "Poha") == ["Rohan"]
    tick(isha, "Isha", ["Poha"])
    expect fans(isha, "Poha") == ["Isha", "Rohan"]
  })
}

test "a mark never asks for a tiffin" {
  play(() => {
    cook = family().cook
    _ = offer_dishes(march(3))
    mark(cook, "Cook", "Thepla", :usually)
    expect vote(cook).without_tin == ["Cook"] and fans(cook, "Thepla").is_empty()
    cook.send(Server.ticks.set_wants_tiffin(member_named(cook, "Cook").id, tuesday, true))
    expect fans(cook, "Thepla") == ["Cook"] and fans(cook, "Thepla", march(3)).is_empty()
  })
}

test "someone who has only unticked a usual dish still follows their habit" {
  play(() => {
    isha = family().isha
    mark(isha, "Isha", "Poha", :usually)
    untick(isha, "Isha", "Poha")
    rename(isha, "Isha", "Isha", takes_tiffin: false)
    expect vote(isha).without_tin == ["Cook", "Isha"]
  })
}

test "a never hides a tick and refuses another, until it's cleared" {
  play(() => {
    Family { cook, isha, .. } = family_that_ticked()
    _ = offer_dishes(march(3))
    mark(isha, "Isha", "Sandwich", :never)
    expect fans(cook, "Sandwich") == ["Kabir"]
    expect tick(isha, "Isha", ["Sandwich"], march(3)) fails e
      and e.message == `That dish is marked "never" for Isha. Clear the mark to tick it.`
    tick(isha, "Isha", ["Thepla"])
    mark(isha, "Isha", "Sandwich", none)
    expect fans(cook, "Sandwich") == ["Isha", "Kabir"]
      and fans(cook, "Sandwich", march(3)).is_empty()
  })
}

test "a never with a curly apostrophe doesn't match a dish with a straight one" {
  play(() => {
    Family { cook, rohan, .. } = family()
    cook.send(Server.offers.add_dish(tuesday, "Nani's dal", 10))
    mark(rohan, "Kabir", "Nani’s dal", :never)
    tick(rohan, "Kabir", ["Nani's dal"])
    expect suggested(cook, tuesday) == "Nani's dal covers 1, not Dadi, Isha, Rohan"
    cook.send(Server.offers.add_dish(tuesday, "Nani’s dal", 10))
    expect vote(cook).dishes[4..].map(dish => Text(dish.name)) == ["Nani's dal", "Nani’s dal"]
  })
}

// ## On a dish's card

test "a dish is marked from an open day, and is labelled as usual until it's unticked"
    with test_tabs {
  play(() => {
    home = family_that_ticked()
    (rohan, isha) = (home.rohan.open_tab("/"), home.isha.open_tab("/"))
    rohan.click("For Kabir")
    rohan.click("Remember a taste for Poha")
    rohan.click("Usually")
    expect rohan.is_checked("Poha") and list_of(home.isha, "Kabir") == ["Poha: usually"]
    expect becomes_true(3s, () => isha.texts(css(".fans"))[0] == "Isha, Kabir (usual), Rohan")
    rohan.click("Poha")
    expect not rohan.is_checked("Poha") and rohan.texts(css(".fans"))[0] == "Isha, Rohan"
  })
}

test "a dish that's marked never loses its tick, and says why it takes no other" with test_tabs {
  play(() => {
    tab = family_that_ticked().isha.open_tab("/")
    tab.click("Remember a taste for Sandwich")
    tab.click("Never")
    expect tab.texts(css(".fans"))[3] == "Kabir"
    expect tab.texts(css(".dish:has(.danger) b")) == ["Sandwich"]
    tab.click("Sandwich")
    expect not tab.is_checked("Sandwich")
      and tab.has_text(css("body"), "Clear the mark to tick it.")
    tab.click("Remember a taste for Sandwich")
    tab.click("No mark")
    expect tab.is_checked("Sandwich") and tab.count(css(".dish .danger")) == 0
  })
}

test "a dish's card says whose never it is, on that person's ballot alone" with test_tabs {
  play(() => {
    Family { rohan, isha, .. } = family_that_ticked()
    mark(rohan, "Dadi", "Poha", :never)
    mark(isha, "Isha", "Pulao", :never)
    tab = rohan.open_tab("/")
    expect tab.count(css(".dish .danger")) == 0
    tab.click("For Dadi")
    expect tab.texts(css(".dish:has(.danger) small"))
      == ["15 min", "Isha, Rohan", "Marked “never” for Dadi"]
    expect isha.open_tab("/").texts(css(".dish .danger")) == ["Marked “never” for Isha"]
  })
}
