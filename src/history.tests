import test_tabs { BrowserTab, css }
import server/scenarios { TestClient, wait }
import ./helpers {
  Family, confirming, confirming_with, family_that_ticked, from_menu, march, offer_dishes, play,
  signed_in, tallies_shown, tick,
}

test "the history counts the days up to today, for thirty days" with scenarios, test_tabs {
  set_time_limit(3m)
  play(() => {
    home = family_that_ticked()
    home.cook.send(confirming(home.cook, ["Poha", "Sandwich"]))
    for date in [march(3), march(4)] {
      _ = offer_dishes(date)
      tick(home.isha, "Isha", ["Pulao"], date)
      home.cook.send(confirming(home.cook, ["Pulao"], date))
    }

    tab = home.isha.open_tab("/history")
    expect tab.is_visible("Each confirmed lunch is listed here once its day comes.")
    tab.hide()
    wait(48h)
    tab.show()
    expect tab.texts(css(".tallies b")) == ["Dadi", "Kabir", "Rohan", "Isha"]
    expect tab.texts(css(".tallies b + small")) == [0, 1, 1, 2].map(n => "Covered on {n} of 2 days")
    expect tab.count(css("progress[value='1'][max='2']")) == 2
    expect tab.texts(css("tbody tr > *")).chunks(5).map(row => row.join(" | ")) == [
      "Wednesday, 3 March | Pulao | 30 | 4 | Dadi, Kabir, Rohan",
      "Tuesday, 2 March | Poha + Sandwich | 25 | 4 | Dadi",
    ]
    tab.click("Tuesday, 2 March")
    expect tab.is_visible("Yesterday's tiffins") and not tab.is_visible("Add a note on Isha's tin")
    tab.close()

    wait(24h * 29)
    shown = signed_in("Isha").send(Server.history.past_month()).lunches
    expect shown.map(past => past.date) == [march(4), march(3)]
  })
}

test "a day with a stand-in is counted apart, and doesn't change the order"
    with scenarios, test_tabs {
  play(() => {
    Family { cook, rohan, isha } = family_that_ticked()
    cook.send(confirming_with(cook, from_menu(cook, "Poha")))
    _ = offer_dishes(march(3))
    for name in ["Dadi", "Rohan"] { tick(rohan, name, ["Pulao"], march(3)) }
    tick(isha, "Isha", ["Pulao"], march(3))
    cook.send(confirming(cook, ["Pulao"], march(3)))

    wait(24h)
    tab = isha.open_tab("/history")
    expect tallies_shown(tab)[0]
      == "Dadi | Covered on 0 of 1 day | 1 with a stand-in | 0 with an empty tin"
    tab.close()
    wait(24h)
    expect tallies_shown(isha.open_tab("/history")) == [
      "Dadi | Covered on 1 of 2 days | 1 with a stand-in | 0 with an empty tin",
      "Kabir | Covered on 1 of 2 days | 0 with a stand-in | 1 with an empty tin",
      "Isha | Covered on 2 of 2 days | 0 with a stand-in | 0 with an empty tin",
      "Rohan | Covered on 2 of 2 days | 0 with a stand-in | 0 with an empty tin",
    ]
  })
}

test "the search finds a past lunch by its day" with scenarios, test_tabs {
  play(() => {
    tab = after_two_lunches().open_tab("/history")
    expect days_found(tab, "Tuesday") == ["Tuesday, 2 March"]
  })
}

// Tuesday's covers everyone, and Wednesday's nobody. This returns Isha, on Wednesday afternoon.
fn after_two_lunches() -> TestClient {
  home = family_that_ticked()
  tick(home.rohan, "Dadi", ["Poha"])
  home.cook.send(confirming(home.cook, ["Poha", "Sandwich"]))
  _ = offer_dishes(march(3))
  home.cook.send(confirming(home.cook, ["Pulao"], march(3)))
  wait(48h)
  home.isha
}

fn days_found(tab: BrowserTab, search: Str) -> List<Text> {
  tab.type("Search", search)
  wait(1s)
  tab.texts(css(".row-link"))
}

test "the search finds each past lunch by any word in its row" with scenarios, test_tabs {
  play(() => {
    tab = after_two_lunches().open_tab("/history")
    rows = tab.texts(css("tbody tr > *")).chunks(5).map(row => (row[0], row.join(" ")))
    expect rows.size == 2
    for (day, shown) in rows {
      for word in shown.words() { expect days_found(tab, word).has(day) }
    }
  })
}
