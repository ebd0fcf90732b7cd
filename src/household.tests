import test_tabs { css }
import server/scenarios
import ./helpers { invited, member_named, names, play, rename, signed_in }
import ./people

with scenarios

test "a person's details are changed by them, their helper or the cook" {
  play(() => {
    (cook, (rohan, rohan_id), (isha, _)) = (signed_in("cook"), invited("Rohan"), invited("Isha"))
    _ = cook.send(Server.household.add_dependant("Kabir", rohan_id))
    rename(rohan, "Rohan", "Ro")
    rename(rohan, "Kabir", "Kabu")
    rename(cook, "Kabu", "Kabir")
    expect rename(isha, "Kabir", "Monkey") fails e
      and e.message == "You can't change Kabir's details."
    expect rename(isha, "Ro", "Monkey") fails e and e.kind is :forbidden
    expect names(isha) == ["Cook", "Isha", "Kabir", "Ro"]
  })
}

test "the cook is sent everyone's address, and the family none" {
  play(() => {
    (cook, (rohan, _)) = (signed_in("cook"), invited("Rohan"))
    expect member_named(cook, "Rohan").account?.email == "rohan@example.com"
    expect rohan.send(Server.household.everyone()).all(member => member.account is none)
  })
}

test "no two people share a name" {
  play(() => {
    (cook, (_, rohan_id)) = (signed_in("cook"), invited("Rohan"))
    taken = "Someone here is already called Rohan."
    expect rename(cook, "Cook", " rohan ") fails e and e.message == taken
    expect cook.send(Server.household.add_dependant("ROHAN", rohan_id)) fails e
      and e.message == taken
    expect cook.send(Server.people.invite("Rohan", "other@example.com")) fails e
      and e.message == taken
  })
}

test "a second space or an invisible character doesn't make a new name" {
  play(() => {
    (cook, (rohan, rohan_id)) = (signed_in("cook"), invited("Rohan"))
    _ = cook.send(Server.household.add_dependant("Dadi Ma", rohan_id))
    expect rename(rohan, "Rohan", each("Dadi  Ma", "Dadi Ma\u{200b}")) fails e
      and e.message == "Someone here is already called Dadi Ma."
    expect rename(rohan, "Rohan", "\u{3164}") fails e and e.message == "Enter a name."
  })
}

test "only the cook chooses helpers, and only for those who have no account" {
  play(() => {
    (cook, (rohan, rohan_id), (_, isha_id)) = (signed_in("cook"), invited("Rohan"), invited("Isha"))
    kabir_id = cook.send(Server.household.add_dependant("Kabir", isha_id))
    kabir = Seen.of(member_named(cook, "Kabir").details)
    not_the_cook = "Only the cook can change who is in the household."
    expect rohan.send(Server.household.add_dependant("Tommy", rohan_id)) fails e
      and e.message == not_the_cook
    expect rohan.send(Server.household.set_helper(kabir_id, rohan_id)) fails e
      and e.message == not_the_cook
    expect rohan.send(Server.household.remove_dependant(kabir_id, kabir)) fails e
      and e.message == not_the_cook

    expect cook.send(Server.household.set_helper(rohan_id, isha_id)) fails e
      and e.message == "Rohan has an account of their own."
    removing =
      Server.household.remove_dependant(rohan_id, Seen.of(member_named(cook, "Rohan").details))
    expect cook.send(removing) fails e and e.message == "Rohan has an account of their own."
    cook.send(Server.people.set_disabled(rohan_id, true))
    expect cook.send(Server.household.set_helper(kabir_id, each(copy kabir_id, rohan_id))) fails e
      and e.message == "Choose someone who can sign in to tick for them."
  })
}

// ## Through the page

test "the cook adds someone who has no phone, changes their helper and removes them"
    with test_tabs {
  play(() => {
    _ = invited("Rohan")
    tab = signed_in("cook").open_tab("/household")
    tab.type("Name on the tin", "Dadi")
    tab.type("Who ticks for them", "Rohan")
    tab.click("Add to the household")
    expect tab.is_visible("Takes a tiffin · Rohan ticks for them")
    tab.click("Options for Dadi")
    tab.click("Have Cook tick for them")
    expect tab.is_visible("Takes a tiffin · Cook ticks for them")
    tab.click("Options for Dadi")
    tab.click("Remove from the household")
    tab.click("Remove")
    expect tab.texts(css(".members b")) == ["Cook", "Rohan"]
  })
}

test "someone in the family edits just their own details, and sees no addresses" with test_tabs {
  play(() => {
    tab = invited("Rohan").0.open_tab("/household")
    expect not tab.is_visible(each("Options for Cook", "Invite", "cook@example.com"))
    tab.click("Options for Rohan")
    tab.click("Edit details")
    tab.type("Name", "Ro")
    tab.click("Usually takes a tiffin")
    tab.click("Save")
    expect tab.texts(css(".members b")) == ["Cook", "Ro"]
    expect tab.count(css("small", text: "Usually takes no tiffin")) == 2
  })
}
