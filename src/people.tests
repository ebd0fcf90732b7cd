import sim
import tasks
import test_tabs { BrowserTab, css }
import server/scenarios { anonymous, becomes_true, checkpoint, kill, start, wait }
import ./account
import ./days
import ./helpers {
  eater_names, invite, invited, link_works, mailed_code, member_named, offer_dishes, play, rename,
  signed_in, tick, vote,
}
import ./household
import ./reset

test "the cook invites someone, who cooks for a while and then leaves" with scenarios, test_tabs {
  play(() => {
    (kitchen, since) = (signed_in("cook").open_tab("/household"), checkpoint())
    kitchen.type("Their name", "Ann")
    kitchen.type("Their email", "ann@example.com")
    kitchen.click("Invite")
    expect kitchen.is_visible("Invited")
    anonymous().send(Server.reset.set_password(mailed_code("ann", since), "a-password"))
    wait(5s)

    kitchen.click("Options for Ann")
    kitchen.click("Make them a cook too")
    kitchen.click("Make a cook")
    ann = signed_in("ann")
    expect ann.send(Server.account.me()).is_cook
    kitchen.click("Options for Ann")
    kitchen.click("Stop them being a cook")
    kitchen.click("Make them family")
    expect not ann.send(Server.account.me()).is_cook
    kitchen.click("Options for Ann")
    kitchen.click("Mark them as having left")
    expect ann.send(Server.account.me()) fails e and e.kind is :signed_out
    expect kitchen.is_visible("Has left")
  })
}

test "inviting someone again replaces their link, and they want one tiffin meanwhile"
    with scenarios {
  play(() => {
    cook = offer_dishes()
    codes = List.filled_by(2, _ => invite(cook, "Ann"))
    expect eater_names(cook) == ["Ann"]
    expect anonymous().send(Server.reset.set_password(codes[0], "a-password")) fails _
    anonymous().send(Server.reset.set_password(codes[1], "a-password"))
  })
}

test "inviting someone again keeps their habit" with scenarios {
  play(() => {
    cook = signed_in("cook")
    cook.send(Server.people.invite("Ann", "ann@example.com"))
    rename(cook, "Ann", "Ann", takes_tiffin: false)
    cook.send(Server.people.invite("ANN", "ann@example.com"))
    expect not member_named(cook, "ANN").details.takes_tiffin
  })
}

test "a cook who is welcomed back keeps their name, habit, ticks and those they help"
    with scenarios {
  play(() => {
    (cook, (ann, ann_id)) = (offer_dishes(), invited("Ann"))
    _ = cook.send(Server.household.add_dependant("Kabir", ann_id))
    rename(ann, "Ann", "Annie", takes_tiffin: false)
    tick(ann, "Annie", ["Poha"])
    (as_family, eaters) = (cook.send(Server.household.everyone()), vote(cook).eaters)
    cook.send(Server.people.set_role(ann_id, :cook))
    for has_left in [true, false] { cook.send(Server.people.set_disabled(ann_id, has_left)) }
    expect cook.send(Server.household.everyone()) == as_family and vote(cook).eaters == eaters
  })
}

test "someone who leaves loses the screen that they had open, and can be welcomed back"
    with scenarios, test_tabs {
  play(() => {
    (cook, (ann, ann_id)) = (offer_dishes(), invited("Ann"))
    phone = ann.open_tab("/")
    expect phone.is_visible("Tomorrow's tiffins")
    cook.send(Server.people.set_disabled(ann_id, true))
    expect becomes_true(1m, () => phone.count(css(".signed-out .shell")) == 1)
    expect vote(cook).eaters.is_empty()

    kitchen = cook.open_tab("/household")
    kitchen.click("Options for Ann")
    kitchen.click("Welcome them back")
    expect eater_names(signed_in("Ann")) == ["Ann"]
  })
}

test "a withdrawn invitation lets nobody in" with scenarios, test_tabs {
  play(() => {
    cook = signed_in("cook")
    (code, kitchen) = (invite(cook, "Ann"), cook.open_tab("/household"))
    kitchen.click("Options for Ann")
    kitchen.click("Withdraw the invitation")
    expect kitchen.texts(css(".members b")) == ["Cook"]
    expect anonymous().send(Server.reset.set_password(code, "a-password")) fails _
  })
}

test "the cook can replace a helper whose invitation was withdrawn" with scenarios {
  play(() => {
    cook = signed_in("cook")
    cook.send(Server.people.invite("Ann", "ann@example.com"))
    (ann_id, cook_id) = (member_named(cook, "Ann").id, member_named(cook, "Cook").id)
    kabir_id = cook.send(Server.household.add_dependant("Kabir", ann_id))
    cook.send(Server.people.withdraw(ann_id))
    expect cook.send(Server.days.day(none)).voices.map(voice => voice.name) == ["Cook", "Kabir"]
    cook.send(Server.household.set_helper(kabir_id, cook_id))
  })
}

test "the family can't invite anyone, give a role or disable an account" with scenarios {
  play(() => {
    ((ann, ann_id), (_, bo_id)) = (invited("ann"), invited("bo"))
    expect ann.send(Server.people.invite("cy", "cy@example.com")) fails e and e.kind is :forbidden
    expect ann.send(Server.people.set_role(ann_id, :cook)) fails e and e.kind is :forbidden
    expect ann.send(Server.people.set_disabled(bo_id, true)) fails e and e.kind is :forbidden
  })
}

test "a cook can disable another, even the first, but not themselves" with scenarios {
  play(() => {
    ((ann, ann_id), first) = (invited("ann"), signed_in("cook"))
    first.send(Server.people.set_role(ann_id, :cook))
    ann.send(Server.people.set_disabled(member_named(ann, "Cook").id, true))
    expect first.send(Server.account.me()) fails e and e.kind is :signed_out
    expect ann.send(Server.people.set_disabled(ann_id, true)) fails e and e.kind is :forbidden
  })
}

test "each cook whom a new ADMIN_EMAIL adds gets a name of their own" with scenarios {
  play(() => {
    for name in ["second", "third"] {
      kill()
      start(["ADMIN_EMAIL={name}@example.com"])
    }

    cooks = signed_in("third").send(Server.household.everyone()).filter(member => member.is_cook)
    expect cooks.map(cook => "{cook.details.name}") == ["Cook", "Cook 2", "Cook 3"]
  })
}

test "when two cooks oust each other at once, one of them is left" (_order: sim.Seed)
    with scenarios {
  play(() => {
    ((ann, ann_id), first) = (invited("ann"), signed_in("cook"))
    first_id = member_named(first, "Cook").id
    first.send(Server.people.set_role(ann_id, :cook))
    rivals = [
      (copy first, Server.people.set_role(ann_id, :family)),
      (
        copy ann,
        each(Server.people.set_role(first_id, :family), Server.people.set_disabled(first_id, true)),
      ),
    ]

    has_won = simulate(
      only: [],
      () => tasks.map(rivals, ((rival, call)) => rival.post_call(call).status() == 200),
    )
    expect has_won[0] != has_won[1]
    winner = if has_won[0] { first } else { ann }
    expect winner.send(Server.household.everyone()).all(member => member.is_cook == member.is_me)
  })
}

// ## A shared address

fn invite_by_form(tab: BrowserTab, name: Str, email: Str) {
  tab.type("Their name", name)
  tab.type("Their email", email)
  tab.click("Invite")
}

test "a second person can't be invited at an address whose invitee hasn't accepted"
    with scenarios, test_tabs {
  play(() => {
    (tab, since) = (signed_in("cook").open_tab("/household"), checkpoint())
    invite_by_form(tab, "Nana", "both@example.com")
    code = mailed_code("both", since)
    invite_by_form(tab, "Nani", "BOTH@example.com")
    wait(1m)
    expect tab.texts(css(".members b")) == ["Cook", "Nana"]
    expect tab.texts(css(".field-error")) == [
      "Nana has already been invited at that address. You can add Nani as someone with no phone.",
    ]
    expect since.outgoing_calls("MAIL").size == 1 and link_works(code)
  })
}

test "an invitee is sent a new link just under the name that they have now" with scenarios {
  play(() => {
    cook = signed_in("cook")
    (first, second) = (invite(cook, "Nana", mailbox: "both"), invite(cook, "nana", mailbox: "both"))
    expect first != second and not link_works(first)
    rename(cook, "nana", "Nanaji")
    expect invite(cook, "Nana", mailbox: "both") fails e and e.message.starts_with("Nanaji has")
    third = invite(cook, "Nanaji", mailbox: "both")
    expect not link_works(second) and link_works(third)
  })
}
