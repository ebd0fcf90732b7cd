import calls { Edit }
import test_tabs { css }
import server/backend { fake_user }
import server/scenarios
import ../share/lunch { Dish }
import ./helpers { dish_named, march, offer_dishes, play }
import ./offers
import ./state { Offer }

test "a new offer starts from the latest one's minutes and dishes" with scenarios, test_tabs {
  play(() => {
    (_, cook) = (offer_dishes(), offer_dishes(march(3)))
    poha = dish_named(cook, "Poha", march(3))
    _ = cook.send(Server.offers.set_dish_minutes(march(3), poha.id, Edit.of(15, 12)))
    _ = cook.send(Server.offers.set_minutes(march(3), Edit.of(45, 50)))

    tab = cook.open_tab("/days/2027-03-04/offer")
    expect tab.value("Minutes to cook") == "50"
    tab.click("Choose dishes")
    tab.click("Offer Poha")
    expect not tab.is_visible("Offer Poha")
    tab.type("Dish", "rajma")
    tab.click("Rajma chawal, 45 min")
    tab.click("Add dish")
    expect tab.texts(css(".offered b")) == ["Poha", "Rajma chawal"]
    expect tab.texts(css("button.minutes")) == ["50 min", "12 min", "45 min"]
    expect tab.value("Dish") == "" and tab.value("Minutes") == ""
  })
}

test "the favourites are the latest 60 offers' dishes, and then twelve classics" {
  var db = State {}
  for day in 0..61 {
    dish = Dish { id: "{day}", name: "Dal {day}", minutes: 9 }
    date = march(1).plus_days(day) else panic("that's a date")
    db.offers.put(date, Offer { minutes: 30, dishes: [dish] })
  }

  names = for_day(fake_user("meera"), db, Date { year: 2027, month: 6, day: 1 }).dishes
    .map(dish => "{dish.name}")
  expect names.size == 72 and names[0] == "Dal 60" and names[59..61] == ["Dal 1", "Kanda poha"]
}
