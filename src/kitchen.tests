import calls { Edit, ExportCall }
import tasks
import server/scenarios { TestClient, anonymous, kill, start, wait }
import ./calendar { tuesday }
import ./household { member_named, rename }
import ./main { play }
import ./offers { dish_named, expect_changes_refused, vote }
import ./ticks { Family, box_for, family_that_ticked, tick }
import ./people

with scenarios

// What the cook would be shown for this menu now.
fn preview(client: TestClient, menu: [Str], date: Date = tuesday) -> Lunch {
  Lunch(menu.map(name => dish_named(client, name, date)), vote(client, date).eaters)
}

pub fn confirming(client: TestClient, menu: [Str], date: Date = tuesday) -> ExportCall<()> {
  Server.kitchen.confirm(date, Seen.of(preview(client, menu, date)))
}

fn confirmed_lunch(client: TestClient) -> Lunch? {
  if client.send(Server.days.day(tuesday)).stage is :confirmed(found) { found } else { none }
}

const is_final = "The cook has already confirmed that day's menu, so it can't change."

test "only the cook confirms a menu" {
  play(() => {
    Family { cook, rohan, .. } = family_that_ticked()
    call = confirming(cook, ["Poha", "Sandwich"])
    expect rohan.send(call) fails e and e.message == "Only the cook can confirm a menu."
    expect anonymous().send(call) fails e and e.kind is :signed_out
    expect confirmed_lunch(cook) is none
  })
}

test "a menu needs one to three dishes that fit, on a day that hasn't passed" {
  play(() => {
    cook = family_that_ticked().cook
    expect cook.send(confirming(cook, ["Thepla", "Pulao"])) fails e
      and e.message == "That menu takes 55 min, and you have only 45."
    _ = cook.send(Server.offers.set_minutes(tuesday, Edit.of(45, 200)))
    expect cook.send(confirming(cook, ["Poha", "Thepla", "Pulao", "Sandwich"])) fails e
      and e.message == "Choose one to three dishes."
    expect cook.send(confirming(cook, [])) fails e and e.message == "Choose one to three dishes."

    with_poha = confirming(cook, ["Poha", "Sandwich"])
    cook.send(Server.offers.remove_dish(tuesday, Seen.of(dish_named(cook, "Poha"))))
    expect cook.send(with_poha) fails e
      and e.message == "One of those dishes is no longer on offer."
    wait(34h)
    expect cook.send(confirming(cook, ["Pulao"])) fails e
      and e.message == "That day has already passed."
  })
}

test "the cook can't confirm tins that are out of date or made up" {
  play(() => {
    Family { cook, rohan, .. } = family_that_ticked()
    var seen = preview(cook, ["Poha"])
    if each(true, false) { tick(rohan, "Dadi", ["Poha"]) } else { seen.tins[0].dishes = seen.menu }
    expect cook.send(Server.kitchen.confirm(tuesday, Seen.of(seen))) fails e
      and e.message.starts_with("The tins have changed since you looked.")
  })
}

test "nothing that happens later changes a confirmed lunch, not even a restart" {
  play(() => {
    Family { cook, rohan, .. } = family_that_ticked()
    (expected, poha) = (preview(cook, ["Poha", "Pulao"]), dish_named(cook, "Poha"))
    (box, second_thoughts) = (box_for(rohan, "Dadi", "Poha"), confirming(cook, ["Thepla"]))
    cook.send(confirming(cook, ["Poha", "Pulao"]))

    expect rohan.send(Server.ticks.set(box, true)) fails e and e.message == is_final
    expect rohan.send(Server.ticks.set_wants_tiffin(box.person_id, tuesday, false)) fails e
      and e.message == is_final
    expect cook.send(second_thoughts) fails e and e.message == is_final
    expect_changes_refused(cook, is_final, poha)
    rename(cook, "Kabir", "Kabu", takes_tiffin: false)
    cook.send(Server.people.set_disabled(member_named(cook, "Isha").id, true))
    kill()
    start([])
    expect confirmed_lunch(rohan) == expected
  })
}

test "when a tick races a confirmation, exactly one of them is accepted" {
  play(() => {
    Family { cook, rohan, .. } = family_that_ticked()
    (expected, confirmation) = (preview(cook, ["Poha"]), confirming(cook, ["Poha"]))
    ticking = Server.ticks.set(box_for(rohan, "Dadi", "Poha"), true)
    simulate(only: [], () => {
      is_accepted = tasks.map_index(2, i => {
        reply = if i == 0 { cook.post_call(confirmation) } else { rohan.post_call(ticking) }
        reply.status() == 200
      })

      expect is_accepted[0] != is_accepted[1]
      expect confirmed_lunch(cook) == if is_accepted[0] { some(expected) } else { none }
    })
  })
}

test "a confirmation that's sent again after a crash or a lost reply is saved once" {
  play(() => {
    cook = family_that_ticked().cook
    (expected, confirmation) = (preview(cook, ["Poha"]), confirming(cook, ["Poha"]))
    same_call = cook.with_header("idempotency-key", "confirm-tuesday")
    _ = simulate(() => same_call.post_call(confirmation))
    same_call.send(confirmation)
    expect confirmed_lunch(cook) == expected
  })
}
