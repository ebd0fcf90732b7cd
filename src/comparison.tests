import test_tabs { css }
import server/scenarios
import ./helpers { confirming, family_that_ticked, play, tuesday }

with scenarios

test "every menu that fits is compared, with the best first" {
  play(() => {
    rows = family_that_ticked().isha.send(Server.comparison.for_day(tuesday))
    expect rows.map(row => "{row.dishes}: {row.covered} in {row.minutes}, not {row.uncovered}") == [
      "Poha + Sandwich: 3 in 25, not Dadi",
      "Thepla + Sandwich: 3 in 35, not Rohan",
      "Poha + Thepla: 3 in 40, not Kabir",
      "Pulao + Sandwich: 3 in 40, not Dadi",
      "Sandwich: 2 in 10, not Dadi, Rohan",
      "Poha: 2 in 15, not Dadi, Kabir",
      "Poha + Pulao: 2 in 45, not Dadi, Kabir",
      "Thepla: 1 in 25, not Isha, Kabir, Rohan",
      "Pulao: 1 in 30, not Dadi, Isha, Kabir",
    ]
  })
}

test "a confirmed day has no comparison" {
  play(() => {
    cook = family_that_ticked().cook
    cook.send(confirming(cook, ["Poha"]))
    expect cook.send(Server.comparison.for_day(tuesday)).is_empty()
  })
}

test "the cook, and nobody else, can choose another menu from the table" with test_tabs {
  play(() => {
    home = family_that_ticked()
    (cook, isha) = (home.cook.open_tab("/"), home.isha.open_tab("/"))
    expect isha.texts(css("tbody tr:nth-child(2) > *")) == ["Thepla + Sandwich", "3", "35", "Rohan"]
    expect isha.count(css("tbody .badge")) == 1
    expect isha.texts(css("tbody tr:first-child .badge")) == ["Suggested"]
    expect not isha.is_visible("Choose Thepla + Sandwich")

    cook.click("Choose Thepla + Sandwich")
    expect cook.is_visible("The suggested menu is Poha and Sandwich, which covers 3 in 25 min.")
    cook.click("Confirm the menu")
    expect cook.texts(css(".menu b")) == ["Thepla", "Sandwich"]
    expect cook.is_visible("Not covered: Rohan ticked nothing on this menu.")
  })
}
