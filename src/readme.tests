// Follows "Your first evening" in README.md, a paragraph for each step. Change the two together.
import test_tabs { css, open_tab }
import server/scenarios { checkpoint, wait }
import ./helpers { drawn_tins, mailed_code, play, sign_in_by_form }

test "the first evening goes as README.md says" with scenarios, test_tabs {
  play(() => {
    (cook, since) = (open_tab("/"), checkpoint())
    sign_in_by_form(cook, "cook", "a-password")

    cook.click("Household")
    cook.type("Their name", "Rohan")
    cook.type("Their email", "rohan@example.com")
    cook.click("Invite")
    rohan = open_tab("/reset#{mailed_code("rohan", since)}", browser: "private")
    rohan.type("Password", "his-own-password")
    rohan.click("Set password")
    rohan.click("Sign in with it")
    sign_in_by_form(rohan, "rohan", "his-own-password")

    cook.type("Name on the tin", "Dadi")
    cook.type("Who ticks for them", "Rohan")
    cook.click("Add to the household")

    for button in ["Tiffins", "Offer dishes"] { cook.click(button) }
    cook.type("Minutes to cook", "45")
    cook.click("Choose dishes")
    for (dish, minutes) in [("Poha", "15"), ("Thepla", "25"), ("Pulao", "30")] {
      cook.type("Dish", dish)
      cook.type("Minutes", minutes)
      cook.click("Add dish")
    }

    wait(3s)
    for control in ["Pulao", "For Dadi", "Thepla"] { rohan.click(control) }
    expect rohan.texts(css(".tier b")) == ["Thepla"]
    expect rohan.texts(css(".uncovered p")) == ["Rohan ticked only Pulao"]

    for control in ["For me", "Poha"] { rohan.click(control) }
    expect rohan.texts(css(".tier b")) == ["Poha", "Thepla"]
    expect rohan.texts(css(".gauge p")) == ["2 of 2 covered", "40 of 45 minutes"]

    for button in ["See the ticks", "Review and confirm", "Confirm the menu"] { cook.click(button) }
    wait(3s)
    expect drawn_tins(cook) == ["Dadi Thepla", "Rohan Poha"]
    expect drawn_tins(rohan) == ["Rohan Poha", "Dadi Thepla"]
    cook.click("Packed for Dadi")
    expect cook.is_visible("1 of 2 packed")
  })
}
