import test_tabs { open_tab }
import server/scenarios { TestClient, anonymous, checkpoint, wait }
import ./account { mailed_code, signed_in }
import ./main { play }
import ./people
import ./reset

// Returns someone whom the cook has invited, and their account's id.
pub fn invited(name: Str) -> (TestClient, Text) {
  (cook, since) = (signed_in("cook"), checkpoint())
  cook.send(Server.people.invite(name, "{name.lower_ascii()}@example.com"))
  anonymous().send(Server.reset.set_password(mailed_code(name, since), "a-password"))
  (signed_in(name), id_of(cook, name))
}

pub fn id_of(cook: TestClient, name: Str) -> Text {
  everyone = cook.send(Server.people.list())
  email = "{name.lower_ascii()}@example.com"
  copy (everyone.first_where(it => it.email == email) else panic("not listed")).id
}

test "the cook invites someone, makes them a cook, demotes them and disables them"
    with scenarios, test_tabs {
  play(() => {
    (kitchen, since) = (signed_in("cook").open_tab("/people"), checkpoint())
    kitchen.type("Their name", "ann")
    kitchen.type("Their email", "ann@example.com")
    kitchen.click("Invite")
    anonymous().send(Server.reset.set_password(mailed_code("ann", since), "a-password"))

    kitchen.click("Make ann@example.com cook")
    ann = signed_in("ann")
    expect ann.send(Server.people.list()).size == 2
    wait(1s)
    kitchen.click("Make ann@example.com family")
    expect ann.send(Server.people.list()) fails e and e.kind is :forbidden
    kitchen.click("Disable ann@example.com")
    expect ann.send(Server.people.list()) fails e and e.kind is :signed_out
  })
}

test "the family can't invite anyone, give a role or disable an account" with scenarios {
  play(() => {
    ((ann, ann_id), (_, bo_id)) = (invited("ann"), invited("bo"))
    expect ann.send(Server.people.invite("cy", "cy@example.com")) fails e and e.kind is :forbidden
    expect ann.send(Server.people.set_role(ann_id, :cook)) fails e and e.kind is :forbidden
    expect ann.send(Server.people.set_disabled(bo_id, true)) fails e and e.kind is :forbidden
  })
}

test "a cook can disable another, even the first, but not themselves" with scenarios {
  play(() => {
    ((ann, ann_id), first) = (invited("ann"), signed_in("cook"))
    first.send(Server.people.set_role(ann_id, :cook))
    ann.send(Server.people.set_disabled(id_of(ann, "cook"), true))
    expect first.send(Server.people.list()) fails e and e.kind is :signed_out
    expect ann.send(Server.people.set_disabled(ann_id, true)) fails e and e.kind is :forbidden
  })
}
