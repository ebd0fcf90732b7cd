import sim
import tasks
import test_tabs { css }
import server/scenarios { anonymous, wait }
import ./helpers {
  dish_named, expect_changes_refused, invited, march, offer_dishes, play, signed_in, tuesday, vote,
}

with scenarios

test "only the cook starts an offer, once, for a day in the coming week" {
  play(() => {
    (cook, starting) = (signed_in("cook"), Server.offers.start(tuesday, 45))
    expect anonymous().send(starting) fails e and e.kind is :signed_out
    expect invited("Rohan").0.send(starting) fails e
      and e.message == "Only the cook can change the dishes or the minutes."
    cook.send(starting)
    expect cook.send(starting) fails e and e.message == "That day's offer has already been started."
    expect cook.send(Server.offers.start(Date { year: 2027, month: 2, day: 28 }, 45)) fails e
      and e.message == "That day has already passed."
    expect cook.send(Server.offers.start(march(8), 45)) fails e
      and e.message == "You can only plan the coming week."
  })
}

test "the family can't change an offer, and nor can the cook once its day has passed" {
  play(() => {
    cook = offer_dishes()
    poha = dish_named(cook, "Poha")
    not_the_cook = "Only the cook can change the dishes or the minutes."
    expect_changes_refused(invited("Rohan").0, not_the_cook, poha)
    wait(34h)
    expect_changes_refused(cook, "That day has already passed.", poha)
  })
}

test "of six dishes that are added at once to four, just four get in" (_order: sim.Seed) {
  play(() => {
    cook = offer_dishes()
    replies = tasks.map_index(6, i => cook.post_call(Server.offers.add_dish(tuesday, "Dal {i}", 9)))
    expect replies.count(reply => reply.contains("You can offer up to eight dishes.")) == 2
    expect vote(cook).dishes.size == 8
  })
}

test "minutes that were changed on another device aren't overwritten" {
  play(() => {
    cook = offer_dishes()
    poha = dish_named(cook, "Poha")
    _ = cook.send(Server.offers.set_minutes(tuesday, Edit.of(45, 60)))
    _ = cook.send(Server.offers.set_dish_minutes(tuesday, poha.id, Edit.of(15, 20)))
    expect cook.send(Server.offers.set_minutes(tuesday, Edit.of(45, 30))) fails _
    expect cook.send(Server.offers.set_dish_minutes(tuesday, poha.id, Edit.of(15, 5))) fails _
    expect cook.send(Server.offers.remove_dish(tuesday, Seen.of(poha))) fails _
    expect vote(cook).minutes == 60 and dish_named(cook, "Poha").minutes == 20
  })
}

test "a second space doesn't make a new dish" {
  play(() => {
    cook = offer_dishes()
    cook.send(Server.offers.add_dish(tuesday, "Lemon rice", 15))
    expect cook.send(Server.offers.add_dish(tuesday, "Lemon  rice", 15)) fails e
      and e.message == "Lemon rice is already on offer."
  })
}

// ## Through the page

test "the cook starts an offer, and mistakes are explained" with test_tabs {
  play(() => {
    tab = signed_in("cook").open_tab("/")
    tab.click("Offer dishes")
    tab.type("Minutes to cook", "40")
    tab.click("Choose dishes")
    tab.type("Dish", " Poha ")
    tab.type("Minutes", "0")
    tab.click("Add dish")
    expect tab.is_visible("Enter a number of minutes from 1 to 1,440.")
    tab.type("Minutes", "15")
    tab.click("Add dish")
    tab.type("Dish", "POHA")
    tab.type("Minutes", "20")
    tab.click("Add dish")
    expect tab.is_visible("Poha is already on offer.")
    expect tab.texts(css(".offered b")) == ["Poha"] and tab.is_visible("1 of 8")
    expect tab.texts(css("button.minutes")) == ["40 min", "15 min"]
  })
}

test "the cook changes minutes and removes a dish" with test_tabs {
  play(() => {
    tab = offer_dishes().open_tab("/days/2027-03-02/offer")
    tab.click("Change the 45 min for cooking")
    tab.type("Minutes for cooking", "25")
    tab.click("Save")
    expect tab.count(css(".offered .warning")) == 1
    tab.click("Change the 30 min for Pulao")
    tab.type("Minutes for Pulao", "20")
    tab.click("Save")
    tab.click("Remove Thepla")
    tab.click("Remove")
    expect tab.texts(css(".offered b")) == ["Poha", "Pulao", "Sandwich"]
    expect tab.texts(css("button.minutes")) == ["25 min", "15 min", "20 min", "10 min"]
    expect tab.count(css(".offered .warning")) == 0
  })
}
