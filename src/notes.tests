import calls { Seen }
import test_tabs { css }
import server/scenarios { TestClient, becomes_true, wait }
import ./days
import ./helpers {
  Family, confirming, family, family_that_ticked, march, member_named, play, sign_in_by_form, tick,
  tuesday,
}
import ./household
import ./ticks

with scenarios

fn write_note(client: TestClient, person: Str, text: NoteText, date: Date = tuesday) {
  _ = client.send(Server.notes.write(date, member_named(client, person).id, Edit.of("", text)))
}

fn notes_shown_to(client: TestClient) -> List<Text> {
  client.send(Server.days.day(tuesday)).notes.map(note => "{note.name}: {note.text}")
}

test "a note is read by the cook and by whoever speaks for that person" {
  play(() => {
    Family { cook, rohan, isha } = family()
    write_note(isha, "Isha", "Upset stomach")
    write_note(rohan, "Dadi", "No sugar")
    expect notes_shown_to(cook) == ["Dadi: No sugar", "Isha: Upset stomach"]
    expect notes_shown_to(rohan) == ["Dadi: No sugar"]
    expect notes_shown_to(isha) == ["Isha: Upset stomach"]
  })
}

test "a child's notes and ticks pass from the old helper to the new one" {
  play(() => {
    Family { cook, rohan, isha } = family()
    write_note(rohan, "Kabir", "No peas")
    cook.send(
      Server.household.set_helper(member_named(cook, "Kabir").id, member_named(cook, "Isha").id)
    )
    expect notes_shown_to(isha) == ["Kabir: No peas"] and notes_shown_to(rohan).is_empty()
    tick(isha, "Kabir", ["Poha"])
    expect tick(rohan, "Kabir", ["Pulao"]) fails e and e.message == "You can't answer for Kabir."
  })
}

test "a note has up to 200 characters, however many bytes they take" {
  expect NoteText.of("म".repeat(200)) is not none
  expect NoteText.of("a".repeat(201)) is none
}

test "a note isn't written for someone else, over an unseen one, or on the wrong day" {
  play(() => {
    Family { cook, rohan, isha } = family()
    expect write_note(cook, "Isha", "Hi") fails e and e.message == "You can't answer for Isha."
    write_note(rohan, "Dadi", "No sugar")
    expect write_note(cook, "Dadi", "Extra sugar") fails e and e.code == "changed_elsewhere"
    expect write_note(isha, "Isha", "Hi", march(3)) fails e
      and e.message == "The cook hasn't offered anything for that day."
    wait(34h)
    expect write_note(isha, "Isha", "Hi") fails e and e.message == "That day has already passed."
  })
}

test "a note reaches the cook, goes on the tin, and can be cleared" with test_tabs {
  play(() => {
    home = family_that_ticked()
    (cook, isha) = (home.cook.open_tab("/"), home.isha.open_tab("/"))
    isha.click("Add a note on Isha's tin")
    isha.type("Note for the cook", "Less chilli")
    isha.click("Save note")
    expect becomes_true(3s, () => cook.texts(css(".note")) == ["Isha: Less chilli"])

    home.cook.send(confirming(home.cook, ["Poha"]))
    wait(3s)
    expect cook.texts(css(".tin:nth-child(2) h3, .tin:nth-child(2) .note"))
      == ["Isha", "Less chilli"]
    isha.click("Edit the note on Isha's tin")
    isha.type("Note for the cook", " ")
    isha.click("Save note")
    expect becomes_true(3s, () => cook.count(css(".note")) == 0)
  })
}

test "the cook sees a note from someone with no tin, before confirming and after" with test_tabs {
  play(() => {
    Family { cook, isha, .. } = family_that_ticked()
    isha.send(Server.ticks.set_wants_tiffin(member_named(isha, "Isha").id, tuesday, false))
    write_note(isha, "Isha", "Just a banana")
    tab = cook.open_tab("/")
    tab.click("Review and confirm")
    expect tab.texts(css("dialog .note")) == ["Isha: Just a banana"]
    tab.click("Confirm the menu")
    expect tab.texts(css(".tin h3")) == ["Dadi", "Kabir", "Rohan"]
    expect tab.texts(css(".note")) == ["Isha: Just a banana"]
  })
}

test "a confirmed tin keeps its note when its owner is removed" with test_tabs {
  play(() => {
    Family { cook, rohan, .. } = family_that_ticked()
    write_note(rohan, "Kabir", "No peanuts")
    cook.send(confirming(cook, ["Sandwich"]))
    wait(each(0h, 34h))  // The tin is still to be packed, or its day has passed.
    kabir = member_named(cook, "Kabir")
    cook.send(Server.household.remove_dependant(kabir.id, Seen.of(kabir.details)))
    tab = cook.open_tab("/days/2027-03-02")
    expect tab.texts(css(".tin:nth-child(3) h3, .tin:nth-child(3) .note"))
      == ["Kabir", "No peanuts"]
    expect notes_shown_to(rohan).is_empty()
  })
}

test "someone with no tin can take back their note after the menu is confirmed" with test_tabs {
  play(() => {
    Family { cook, isha, .. } = family_that_ticked()
    isha.send(Server.ticks.set_wants_tiffin(member_named(isha, "Isha").id, tuesday, false))
    write_note(isha, "Isha", "Just a banana")
    cook.send(confirming(cook, ["Poha"]))
    tab = isha.open_tab("/")
    tab.click("Edit the note on Isha's tin")
    tab.type("Note for the cook", "")
    tab.click("Save note")
    expect notes_shown_to(cook).is_empty()
  })
}

type Writer = themselves | helper | cook

test "whoever may write a note can add and change it on the page, at each stage of its day"
    with test_tabs {
  play(() => {
    home = family_that_ticked()
    (client, name) = match each(Writer.themselves, Writer.helper, Writer.cook) {
      :themselves => (home.isha, "Isha")
      :helper => (home.rohan, "Kabir")
      :cook => (home.cook, "Kabir")
    }

    (has_tin, is_confirmed) = (each(true, false), each(true, false))
    client.send(Server.ticks.set_wants_tiffin(member_named(client, name).id, tuesday, has_tin))
    if is_confirmed { home.cook.send(confirming(home.cook, ["Poha"])) }
    tab = client.open_tab("/days/2027-03-02")
    if tab.is_visible("For {name}") { tab.click("For {name}") }
    for (verb, text) in [("Add a note", "No peas"), ("Edit the note", "No beans")] {
      tab.click("{verb} on {name}'s tin")
      tab.type("Note for the cook", text)
      tab.click("Save note")
      expect notes_shown_to(home.cook) == ["{name}: {text}"]
    }

    tab.close()
    wait(34h)
    later = client.open_tab("/days/2027-03-02")
    expect not later.is_visible("Edit the note on {name}'s tin")
    expect later.count(css(".note")) == if is_confirmed { 1 } else { 0 }
  })
}

test "a half-written note is still there after a look at another child's ticks" with test_tabs {
  play(() => {
    tab = family().rohan.open_tab("/")
    tab.click("For Kabir")
    tab.click("Add a note on Kabir's tin")
    tab.type("Note for the cook", "No peanuts")
    tab.click("For Dadi")
    expect tab.is_visible("Add a note on Dadi's tin")
    tab.click("For Kabir")
    expect tab.value("Note for the cook") == "No peanuts"
  })
}

type Interruption = other_person | other_day | other_screen | reload | confirmation

test "a half-written note waits in its form until it's saved or canceled" with test_tabs {
  play(() => {
    home = family_that_ticked()
    tab = home.rohan.open_tab("/days/2027-03-02")
    tab.click("For Kabir")
    tab.click("Add a note on Kabir's tin")
    tab.type("Note for the cook", "No peanuts")
    match each(Interruption.all) {
      :other_person => tab.click("For Dadi")
      :other_day => {
        tab.click("Wednesday, 3 March: nothing offered")
        tab.click("Tuesday, 2 March: open for ticks")
      }
      :other_screen => {
        tab.click("Household")
        tab.back()
      }
      :reload => tab.reload()
      :confirmation => home.cook.send(confirming(home.cook, ["Poha"]))
    }

    wait(3s)
    if tab.is_visible("For Kabir") { tab.click("For Kabir") }
    expect tab.value("Note for the cook") == "No peanuts"
    is_saved = each(true, false)
    tab.click(if is_saved { "Save note" } else { "Cancel" })
    expect notes_shown_to(home.cook).has("Kabir: No peanuts") == is_saved
    tab.reload()
    if tab.is_visible("For Kabir") { tab.click("For Kabir") }
    expect not tab.is_visible("Note for the cook")
  })
}

test "signing out erases a half-written note from the device" with test_tabs {
  play(() => {
    tab = family().isha.open_tab("/")
    tab.click("Add a note on Isha's tin")
    tab.type("Note for the cook", "Upset stomach")
    tab.click("Your account")
    tab.click("Sign out")
    sign_in_by_form(tab, "isha", "a-password")
    expect tab.is_visible("Add a note on Isha's tin")
    expect not tab.has_text(css("body"), "Upset stomach")
  })
}
