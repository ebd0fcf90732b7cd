// What happens when someone starts or stops being a cook.
import server/scenarios { TestClient, anonymous, checkpoint }
import ./account { mailed_code, signed_in }
import ./household { member_named, rename }
import ./main { play }
import ./people { invited }
import ./reset

with scenarios

data Home { meera: TestClient, ramu: TestClient, ramu_id: Text, rohan: TestClient, rohan_id: Text }

// Meera and Ramu are cooks, and Rohan is family. Only Meera takes no tiffin.
fn Home.new() -> Home {
  (meera, (ramu, ramu_id), (rohan, rohan_id)) =
    (signed_in("cook"), invited("Ramu"), invited("Rohan"))
  rename(meera, "Cook", "Meera", takes_tiffin: false)
  meera.send(Server.people.set_role(ramu_id, :cook))
  Home { meera, ramu, ramu_id, rohan, rohan_id }
}

// Returns the code in their link.
fn invite(cook: TestClient, name: Str) -> Text {
  since = checkpoint()
  cook.send(Server.people.invite(name, "{name.lower_ascii()}@example.com"))
  mailed_code(name, since)
}

fn link_works(code: Str) -> Bool {
  status = anonymous().post_call(Server.reset.set_password(code, "a-password")).status()
  expect status is 200 | 403
  status == 200
}

test "a removed cook's invitation lets nobody in" {
  play(() => {
    Home { meera, ramu, ramu_id, .. } = Home()
    code = invite(ramu, "Vikram")
    meera.send(Server.people.set_disabled(ramu_id, true))
    expect not link_works(code)
  })
}

test "someone who hasn't accepted, or has left, can't be made a cook" {
  play(() => {
    Home { meera, ramu, rohan_id, .. } = Home()
    _ = invite(ramu, "Vikram")
    expect ramu.send(Server.people.set_role(member_named(ramu, "Vikram").id, :cook)) fails e
      and e.message == "Vikram can't be a cook until they've accepted their invitation."
    meera.send(Server.people.set_disabled(rohan_id, true))
    expect meera.send(Server.people.set_role(rohan_id, :cook)) fails e
      and e.message == "Rohan has left, so can't be a cook until they're welcomed back."
  })
}
