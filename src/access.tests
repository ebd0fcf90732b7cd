import calls { Edit }
import server/access_test { Customer }
import server/scenarios { TestClient, anonymous }
import server/two_worlds
import ./days
import ./helpers {
  confirming, dish_named, invited, march, mark, monday, offer_dishes, play, signed_in, tick,
  tuesday,
}
import ./household
import ./kitchen
import ./notes
import ./offers
import ./people
import ./ticks

// The household shares its lunches, so this tests the roles. It finds each export by itself.
test "each route refuses those who may not use it" with scenarios {
  set_time_limit(5m)
  access_test.run(play, set_up_users, [:shared("/*")])
}

// This plays a scene twice, changing only a secret, and fails if any route then sends an outsider
// something different.
test "only the cook can tell what someone's email address is" with scenarios {
  set_time_limit(5m)
  two_worlds.run(play, worlds => {
    (cook, (bo, bo_id)) = (offer_dishes(), invited("bo"))
    _ = worlds.secretly_either(
      owner: cook,
      outsiders: [bo, anonymous()],
      () => cook.post_call(Server.people.invite("Ann", "ann@example.com")),
      () => cook.post_call(Server.people.invite("Ann", "amy@example.com")),
    )
    send_intricate_calls(bo, bo_id)
  })
}

test "the rest of the family can't tell that someone has left a note" with scenarios {
  set_time_limit(5m)
  two_worlds.run(play, worlds => {
    (_, (ann, ann_id), (bo, _)) = (offer_dishes(), invited("ann"), invited("bo"))
    _ = worlds.secretly(owner: ann, outsiders: [bo, anonymous()], () => {
      ann.post_call(Server.notes.write(tuesday, ann_id, Edit.of("", "Upset stomach")))
    })

    _ = bo.post_call(Server.days.day(tuesday))
    send_intricate_calls(bo, ann_id)
  })
}

test "a visitor can't tell who is in the household, or what it eats" with scenarios {
  set_time_limit(5m)
  two_worlds.run(play, worlds => {
    (cook, (_, ann_id)) = (offer_dishes(), invited("ann"))
    _ = worlds.secretly(owner: cook, outsiders: [anonymous()], () => {
      _ = cook.send(Server.household.add_dependant("Kabir", ann_id))
      _ = offer_dishes(monday)
      mark(cook, "Kabir", "Thepla", :never)
      for date in [monday, tuesday] { tick(cook, "Kabir", ["Poha"], date) }
      cook.post_call(confirming(cook, ["Poha"], monday))
    })

    // The server draws these screens, with the results of their queries.
    worlds.also_get(["/", "/days/2027-03-01", "/days/2027-03-02/offer", "/history", "/household"])
  })
}

// two_worlds can't make up the arguments of these calls by itself.
fn send_intricate_calls(client: TestClient, person_id: Str) {
  poha = dish_named(client, "Poha")
  _ = client.post_call(Server.offers.set_dish_minutes(tuesday, poha.id, Edit.of(15, 20)))
  _ = client.post_call(confirming(client, ["Poha"]))
  _ = client.post_call(Server.kitchen.set_packed(person_id, tuesday, true))
  _ = client.post_call(Server.notes.write(tuesday, person_id, Edit.of("", "Hello")))
}

// What the family may use comes after `except`, so that a route that's added later is refused too.
const only_for_the_cook = """
  /_calls/* except /_calls/session /_calls/sign_out /_calls/account/* /_calls/reset/*
  /_calls/comparison/* /_calls/favourites/* /_calls/skips/* /_calls/tastes/*
  /_calls/days/* /_calls/history/* /_calls/notes/* /_calls/ticks/* /_calls/household/everyone /_calls/household/update
  """

const only_for_the_household = """
  /_calls/* except /_calls/session /_calls/sign_out /_calls/account/sign_in
  /_calls/account/has_cook /_calls/reset/send_link /_calls/reset/set_password
  """

// This is called for each of two users, on one server.
fn set_up_users(name: Str) -> Customer {
  ((member, member_id), (signed_out, _), cook) =
    (invited(name), invited("old-{name}"), signed_in("cook"))
  expect signed_out.post("/_calls/sign_out", "").status() == 204
  (leaver, leaver_id) = invited("left-{name}")
  cook.send(Server.people.set_role(leaver_id, :cook))
  cook.send(Server.people.set_disabled(leaver_id, true))

  // The test can't be relied on to get ticks, marks, notes or a withdrawal to work by itself.
  date = if name == access_test.names[0] { march(3) } else { march(4) }
  _ = offer_dishes(date)
  tick(member, name, ["Poha"], date)
  member.send(Server.ticks.set_wants_tiffin(member_id, date, true))
  mark(member, name, "Thepla", :usually)
  _ = member.send(Server.notes.write(date, member_id, Edit.of("", "Less chilli")))
  cook.send(Server.people.invite("new-{name}", "new-{name}@example.com"))
  Customer {
    people: [copy member],
    staff: [cook],
    staff_only: ["/_calls/people/*", "/_calls/offers/*", "/_calls/kitchen/*"],
    refused: [
      (signed_out, only_for_the_household),
      (leaver, only_for_the_household),
      (member, only_for_the_cook),
    ],
  }
}
