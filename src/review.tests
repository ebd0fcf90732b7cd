// The cook's review, which shows the tins before a menu is confirmed.
import test_tabs { BrowserTab, css }
import server/scenarios { TestClient, becomes_true, wait }
import ./helpers {
  Family, confirmed_lunch, drawn_tins, family, family_that_ticked, invited, mark, member_named,
  offer_dishes, play, rename, review, shown_for, take_from_shelf, tick, tuesday,
}
import ./offers
import ./people
import ./ticks

with scenarios, test_tabs

test "the cook reviews the tins and confirms, and everyone sees what goes in each" {
  play(() => {
    home = family_that_ticked()
    tick(home.rohan, "Rohan", ["Sandwich"])
    tick(home.cook, "Cook", ["Poha"])
    tick(home.rohan, "Kabir", ["Pulao"])
    (cook, rohan) = (home.cook.open_tab("/"), home.rohan.open_tab("/"))
    expect not rohan.is_visible("Review and confirm")
    cook.click("Review and confirm")
    expect cook.is_visible("25 of your 45 min, for Tuesday, 2 March")
    expect cook.texts(css(".preview b")) == ["Cook", "Dadi", "Isha", "Kabir", "Rohan"]
    expect cook.texts(css(".preview span"))
      == ["Poha", "Not covered", "Poha and Sandwich", "Sandwich", "Poha and Sandwich"]
    cook.click("Confirm the menu")

    expect becomes_true(3s, () => rohan.is_visible("25 min in all"))
    expect drawn_tins(rohan) == [
      "Rohan Poha Sandwich",
      "Cook Poha",
      "Dadi Poha (stand-in)",
      "Isha Poha Sandwich",
      "Kabir Sandwich",
    ]
    expect rohan.is_visible("Not covered: Dadi ticked nothing on this menu.")
    expect rohan.is_visible("Tuesday, 2 March: menu confirmed")
  })
}

test "the cook's review names everyone who will get no tin" {
  play(() => {
    (meera, (rohan, _), (isha, isha_id), (ramu, ramu_id)) =
      (offer_dishes(), invited("Rohan"), invited("Isha"), invited("Ramu"))
    meera.send(Server.people.set_role(ramu_id, :cook))
    rename(meera, "Cook", "Meera", takes_tiffin: false)
    tick(ramu, "Ramu", ["Poha"])
    isha.send(Server.ticks.set_wants_tiffin(isha_id, tuesday, false))
    rename(meera, "Rohan", "Rohan", takes_tiffin: false)
    tab = meera.open_tab("/")
    tab.click("Review and confirm")
    expect tab.texts(css(".preview b")) == ["Ramu"]
    expect tab.texts(css(".no-tin")) == ["No tin: Isha, Meera and Rohan"]
    tick(rohan, "Rohan", ["Thepla"])
    expect becomes_true(3s, () => tab.texts(css(".no-tin")) == ["No tin: Isha and Meera"])
  })
}

test "the No tin line has children too, but nobody who has left, and goes if it's empty" {
  play(() => {
    Family { cook, rohan, isha } = family_that_ticked()
    rename(cook, "Kabir", "bunty")
    rohan.send(Server.ticks.set_wants_tiffin(member_named(cook, "bunty").id, tuesday, false))
    isha.send(Server.ticks.set_wants_tiffin(member_named(cook, "Isha").id, tuesday, false))
    for name in ["Isha", "Rohan"] {
      cook.send(Server.people.set_disabled(member_named(cook, name).id, true))
    }

    tab = cook.open_tab("/")
    tab.click("Review and confirm")
    expect tab.texts(css(".no-tin")) == ["No tin: bunty and Cook"]
    for name in ["bunty", "Cook"] { tick(cook, name, ["Thepla"]) }
    expect becomes_true(3s, () => tab.count(css(".preview li")) == 3)
    expect not tab.has_text(css("dialog"), "No tin")
  })
}

test "a tick that comes during the cook's review stops the first press" {
  play(() => {
    home = family_that_ticked()
    cook = home.cook.open_tab("/")
    cook.click("Review and confirm")
    tick(home.rohan, "Dadi", ["Poha"])
    wait(2s)
    cook.click("Confirm the menu")
    expect confirmed_lunch(home.cook) is none and cook.has_text(css("body"), "changed since")
    wait(1s)
    cook.set_network(each(:ok, :lost_reply(1)))
    cook.click("Confirm the menu")
    wait(45s)
    expect drawn_tins(cook) == ["Dadi Poha", "Isha Poha Sandwich", "Kabir Sandwich", "Rohan Poha"]
    expect cook.texts(css(".menu small")) == ["15 min · for 3 tins", "10 min · for 2 tins"]
    expect not cook.has_text(css("body"), each("Not covered", "already confirmed"))
  })
}

// ## Stand-ins

fn saved_stand_ins(client: TestClient) -> List<Text>? {
  (try confirmed_lunch(client)).tins.filter_map(tin => {
    some("{tin.name}: {(try tin.stand_in).dish_name()}")
  })
}

test "the review proposes the dish with the most ticks, and in a tie the first offered" {
  play(() => {
    cook = family_that_ticked().cook
    is_tie = each(true, false)
    if not is_tie { tick(cook, "Cook", ["Sandwich"]) }
    (tab, expected) = (review(cook), if is_tie { "Poha" } else { "Sandwich" })
    expect tab.texts(css(".picker small")) == ["Ticked only Thepla"]
    expect shown_for(tab, "Dadi") == "{expected} (stand-in)"
    tab.click("Confirm the menu")
    expect saved_stand_ins(cook) == ["Dadi: {expected}"]
  })
}

test "a dish that's marked never is left out, and with none left the tin is proposed empty" {
  play(() => {
    Family { cook, rohan, isha } = family_that_ticked()
    for name in ["Poha", "Sandwich"] { mark(rohan, "Dadi", name, :never) }
    tab = review(cook)
    expect shown_for(tab, "Dadi") == "Leave it empty" and tab.count(css(".picker option")) == 2
    expect tab.texts(css(".picker .warning"))
      == ["No dish on this menu is allowed for Dadi, so this tin is empty."]

    mark(isha, "Isha", "Sandwich", :never)
    wait(2s)
    expect tab.texts(css(".preview span")) == ["Not covered", "Poha", "Sandwich", "Poha"]
  })
}

test "a name from the shelf is refused until it's allowed, and is then saved tidily" {
  play(() => {
    Family { cook, rohan, .. } = family_that_ticked()
    for name in ["Poha", "Sandwich", "Egg roll"] { mark(rohan, "Dadi", name, :never) }
    tab = review(cook)
    unnamed = "Name what Dadi gets, in up to 40 characters."
    refusals: List<(Text, Text)> = [
      ("egg  roll", `egg roll is marked "never" for Dadi.`),
      ("thepla", "Thepla is on offer that day, so it can't come from the shelf."),
      ("", unnamed),
      ("a".repeat(41), unnamed),
    ]
    take_from_shelf(tab, "Dadi", "Curd")
    for (typed, reason) in refusals {
      tab.type("From the shelf for Dadi", typed)
      tab.click("Confirm the menu")
      expect tab.texts(css(".form-error")) == [reason] and confirmed_lunch(cook) is none
    }

    tab.type("From the shelf for Dadi", " Curd  and banana ")
    tab.click("Confirm the menu")
    expect saved_stand_ins(cook) == ["Dadi: Curd and banana"] and tab.is_visible("25 min in all")
    expect tab.texts(css(".menu small"))
      == ["15 min · for 2 tins", "10 min · for 2 tins", "From the shelf · for Dadi"]
  })
}

test "a never that comes during the review stops the first press, and changes the proposal" {
  play(() => {
    Family { cook, rohan, .. } = family_that_ticked()
    tab = review(cook)
    mark(rohan, "Dadi", "Poha", :never)
    wait(each(0s, 2s))
    tab.click("Confirm the menu")
    wait(2s)
    expect confirmed_lunch(cook) is none and shown_for(tab, "Dadi") == "Sandwich (stand-in)"
    tab.click("Confirm the menu")
    expect saved_stand_ins(cook) == ["Dadi: Sandwich"]
  })
}

// Only Isha is covered, by both of the menu's dishes.
fn review_with_three_gaps(home: Family) -> BrowserTab {
  tick(home.isha, "Isha", ["Poha", "Sandwich"])
  tab = review(home.cook, "Choose Poha + Sandwich")
  take_from_shelf(tab, "Dadi", "Khakhra")
  tab.type("Stand-in for Kabir", "Sandwich (stand-in)")
  tab.type("Stand-in for Rohan", "Leave it empty")
  tab
}

test "the cook chooses another dish, the shelf or nothing, and confirms with one press" {
  play(() => {
    home = family()
    tab = review_with_three_gaps(home)
    expect tab.count(css(".picker small", text: "Hasn't ticked anything")) == 3
    tick(home.rohan, "Kabir", ["Pulao"])  // This changes no tin.
    wait(2s)
    tab.click("Confirm the menu")
    expect saved_stand_ins(home.cook) == ["Dadi: Khakhra", "Kabir: Sandwich"]
  })
}

table Meanwhile  | saved: Str {
  other_tin      | "Dadi: Khakhra, Kabir: Sandwich"
  shelf_is_never | "Dadi: Poha, Kabir: Sandwich"
  shelf_on_offer | "Dadi: Poha, Kabir: Sandwich"
  dish_is_never  | "Dadi: Khakhra, Kabir: Poha"
  owner_covered  | "Kabir: Sandwich"
}

test "when the tins change, the review keeps each of the cook's choices that's still allowed" {
  play(() => {
    home = family()
    (tab, change) = (review_with_three_gaps(home), each(Meanwhile.all))
    match change {
      :other_tin => mark(home.isha, "Isha", "Sandwich", :never)
      :shelf_is_never => mark(home.rohan, "Dadi", "KHAKHRA", :never)
      :shelf_on_offer => home.cook.send(Server.offers.add_dish(tuesday, "khakhra", 5))
      :dish_is_never => mark(home.rohan, "Kabir", "Sandwich", :never)
      :owner_covered => tick(home.rohan, "Dadi", ["Poha"])
    }

    wait(2s)
    tab.click("Confirm the menu")
    expect confirmed_lunch(home.cook) is none
    wait(1s)
    tab.click("Confirm the menu")
    expect saved_stand_ins(home.cook)?.join(", ") == change.saved
  })
}

// ## Only the button confirms

test "Enter after a name from the shelf keeps the review open, and Enter on the button confirms" {
  play(() => {
    Family { cook, isha, .. } = family()
    tick(isha, "Isha", ["Poha"])
    tab = review(cook)
    take_from_shelf(tab, "Dadi", "Banana")
    tab.press("enter")
    wait(2s)
    expect confirmed_lunch(cook) is none and tab.value("From the shelf for Dadi") == "Banana"

    tab.type("Stand-in for Kabir", "Leave it empty")
    for _ in 0..3 { tab.press("tab") }
    expect tab.is_focused("Confirm the menu")
    tab.press("enter")
    expect saved_stand_ins(cook) == ["Dadi: Banana", "Rohan: Poha"]
    expect confirmed_lunch(cook)?.tins.map(tin => tin.is_empty()) == [false, false, true, false]
    expect confirmed_lunch(cook)?.tins[1].dishes.map(dish => "{dish.name}") == ["Poha"]
  })
}

// A browser's rules for sending a form depend on how many text fields it has.
test "no key in any of the review's fields confirms, or changes what's chosen" {
  set_time_limit(3m)
  play(() => {
    home = family()
    tick(home.isha, "Isha", ["Poha"])
    (tab, from_shelf) = (review(home.cook), each(0..=2))
    for name in ["Dadi", "Kabir"][..from_shelf] { take_from_shelf(tab, name, "Banana") }
    fields = ["Dadi", "Kabir", "Rohan"]
      .flat_map(name => ["Stand-in for {name}", "From the shelf for {name}"])
      .filter(field => tab.is_visible(field))
    expect fields.size == tab.count(css("dialog select, dialog input, dialog textarea"))
    chosen = fields.map(field => tab.value(field))
    for field in fields {
      for key in ["enter", "shift+enter", "ctrl+enter", "alt+enter", "meta+enter"] {
        tab.press_in(field, key)
        wait(1s)
        expect confirmed_lunch(home.cook) is none and fields.map(it => tab.value(it)) == chosen
      }
    }

    match from_shelf {
      0 => tab.click("Confirm the menu")
      1 => tab.press_in("Confirm the menu", "enter")
      else => tab.press_in("Confirm the menu", "space")
    }

    expect confirmed_lunch(home.cook) is not none
  })
}

test "while a confirmation is on its way, the review can't be changed or closed" {
  play(() => {
    cook = family_that_ticked().cook
    tab = review(cook)
    take_from_shelf(tab, "Dadi", "Banana")
    tab.set_network(:late_request(2s))
    tab.click("Confirm the menu")
    tab.click("Not yet")
    expect tab.count(css("dialog [inert] input")) == 1
    wait(5s)
    expect saved_stand_ins(cook) == ["Dadi: Banana"]
    expect tab.count(css("#notices"), showing: "Banana") == 0
  })
}
