// Inviting family, and their leaving and coming back. Being a cook is in cooks.tests.
import test_tabs { BrowserTab, css }
import server/scenarios { anonymous, becomes_true, checkpoint, wait }
import ./days
import ./helpers {
  eater_names, invite, invited, link_works, mailed_code, member_named, offer_dishes, play, rename,
  signed_in, vote,
}
import ./household
import ./reset

with scenarios

test "inviting someone again replaces their link, and they want one tiffin meanwhile" {
  play(() => {
    cook = offer_dishes()
    codes = List.filled_by(2, _ => invite(cook, "Ann"))
    expect eater_names(cook) == ["Ann"]
    expect anonymous().send(Server.reset.set_password(codes[0], "a-password")) fails _
    anonymous().send(Server.reset.set_password(codes[1], "a-password"))
  })
}

test "inviting someone again keeps their habit" {
  play(() => {
    cook = signed_in("cook")
    cook.send(Server.people.invite("Ann", "ann@example.com"))
    rename(cook, "Ann", "Ann", takes_tiffin: false)
    cook.send(Server.people.invite("ANN", "ann@example.com"))
    expect not member_named(cook, "ANN").details.takes_tiffin
  })
}

test "someone who leaves loses the screen that they had open, and can be welcomed back"
    with test_tabs {
  play(() => {
    (cook, (ann, ann_id)) = (offer_dishes(), invited("Ann"))
    phone = ann.open_tab("/")
    expect phone.is_visible("Tomorrow's tiffins")
    cook.send(Server.people.set_disabled(ann_id, true))
    expect becomes_true(1m, () => phone.count(css(".signed-out .shell")) == 1)
    expect vote(cook).eaters.is_empty()

    kitchen = cook.open_tab("/household")
    kitchen.click("Options for Ann")
    kitchen.click("Welcome them back")
    expect eater_names(signed_in("Ann")) == ["Ann"]
  })
}

test "a withdrawn invitation lets nobody in" with test_tabs {
  play(() => {
    cook = signed_in("cook")
    (code, kitchen) = (invite(cook, "Ann"), cook.open_tab("/household"))
    kitchen.click("Options for Ann")
    kitchen.click("Withdraw the invitation")
    expect kitchen.texts(css(".members b")) == ["Cook"]
    expect anonymous().send(Server.reset.set_password(code, "a-password")) fails _
  })
}

test "the cook can replace a helper whose invitation was withdrawn" {
  play(() => {
    cook = signed_in("cook")
    cook.send(Server.people.invite("Ann", "ann@example.com"))
    (ann_id, cook_id) = (member_named(cook, "Ann").id, member_named(cook, "Cook").id)
    kabir_id = cook.send(Server.household.add_dependant("Kabir", ann_id))
    cook.send(Server.people.withdraw(ann_id))
    expect cook.send(Server.days.day(none)).voices.map(voice => voice.name) == ["Cook", "Kabir"]
    cook.send(Server.household.set_helper(kabir_id, cook_id))
  })
}

test "the family can't invite anyone, give a role or disable an account" {
  play(() => {
    ((ann, ann_id), (_, bo_id)) = (invited("ann"), invited("bo"))
    expect ann.send(Server.people.invite("cy", "cy@example.com")) fails e and e.kind is :forbidden
    expect ann.send(Server.people.set_role(ann_id, :cook)) fails e and e.kind is :forbidden
    expect ann.send(Server.people.set_disabled(bo_id, true)) fails e and e.kind is :forbidden
  })
}

// ## A shared address

fn invite_by_form(tab: BrowserTab, name: Str, email: Str) {
  tab.type("Their name", name)
  tab.type("Their email", email)
  tab.click("Invite")
}

test "a second person can't be invited at an address whose invitee hasn't accepted" with test_tabs {
  play(() => {
    (tab, since) = (signed_in("cook").open_tab("/household"), checkpoint())
    invite_by_form(tab, "Nana", "both@example.com")
    code = mailed_code("both", since)
    invite_by_form(tab, "Nani", "BOTH@example.com")
    wait(1m)
    expect tab.texts(css(".members b")) == ["Cook", "Nana"]
    expect tab.texts(css(".field-error")) == [
      "Nana has already been invited at that address. You can add Nani as someone with no phone.",
    ]
    expect since.outgoing_calls("MAIL").size == 1 and link_works(code)
  })
}

test "an invitee is sent a new link just under the name that they have now" {
  play(() => {
    cook = signed_in("cook")
    (first, second) = (invite(cook, "Nana", mailbox: "both"), invite(cook, "nana", mailbox: "both"))
    expect first != second and not link_works(first)
    rename(cook, "nana", "Nanaji")
    expect invite(cook, "Nana", mailbox: "both") fails e and e.message.starts_with("Nanaji has")
    third = invite(cook, "Nanaji", mailbox: "both")
    expect not link_works(second) and link_works(third)
  })
}
