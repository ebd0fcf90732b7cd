// Ticking off a confirmed day's tins as they're packed.
import test_tabs { css }
import server/scenarios { becomes_true, wait }
import ../share/lunch { StandIn }
import ./helpers {
  Family, confirming, confirming_with, family_that_ticked, from_menu, member_named, play, tuesday,
}
import ./kitchen

with scenarios

test "only the cook packs, and only a confirmed tin whose day hasn't passed" {
  play(() => {
    Family { cook, isha, .. } = family_that_ticked()
    packing = Server.kitchen.set_packed(member_named(cook, "Isha").id, tuesday, true)
    expect cook.send(packing) fails e and e.message == "Confirm a menu first."
    cook.send(confirming(cook, ["Poha"]))
    expect isha.send(packing) fails e and e.message == "Only the cook can mark a tin as packed."
    expect cook.send(
      Server.kitchen.set_packed(member_named(cook, "Cook").id, tuesday, true)
    ) fails e and e.message == "They have no tin on that day."
    wait(34h)
    expect cook.send(packing) fails e and e.message == "That day has already passed."
  })
}

test "in the morning the cook ticks off the tins, and the family sees which are ready"
    with test_tabs {
  play(() => {
    home = family_that_ticked()
    home.cook.send(confirming_with(home.cook, from_menu(home.cook, "Poha")))
    wait(16h)
    (cook, isha) = (home.cook.open_tab("/"), home.isha.open_tab("/"))
    for name in ["Dadi", "Isha", "Rohan", "Dadi"] { cook.click("Packed for {name}") }
    expect cook.is_visible("Today's tiffins") and cook.is_visible("2 of 4 packed")
    expect becomes_true(3s, () => isha.texts(css(".packed h3")) == ["Isha", "Rohan"])
    expect not isha.is_visible("Packed for Isha")
  })
}

test "an empty tin can't be packed, and isn't counted, unlike one from the shelf" with test_tabs {
  play(() => {
    cook = family_that_ticked().cook
    is_empty = each(true, false)
    cook.send(confirming_with(cook, if is_empty { none } else { StandIn.shelf("Curd and banana") }))
    tab = cook.open_tab("/")
    expect tab.is_visible(if is_empty { "0 of 3 packed" } else { "0 of 4 packed" })
    expect tab.is_visible("Packed for Dadi") != is_empty

    packing = Server.kitchen.set_packed(member_named(cook, "Dadi").id, tuesday, true)
    if is_empty {
      expect cook.send(packing) fails e
        and e.message == "Dadi's tin is empty, so there's nothing to pack."
    } else {
      cook.send(packing)
    }
  })
}
