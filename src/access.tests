import server/access_test { Customer }
import server/scenarios { anonymous }
import server/two_worlds
import ./account { signed_in }
import ./main { play }
import ./people { invited }

// The household shares its lunches, so this tests the roles. It finds each export by itself.
test "each route refuses those who may not use it" with scenarios {
  set_time_limit(5m)
  access_test.run(play, set_up_users, [:shared("/*")])
}

// This plays a scene twice, changing only a secret, and fails if any route then sends an outsider
// something different.
test "only the cook can tell what someone's email address is" with scenarios {
  set_time_limit(5m)
  two_worlds.run(play, worlds => {
    (cook, (bo, _)) = (signed_in("cook"), invited("bo"))
    _ = worlds.secretly_either(
      owner: cook,
      outsiders: [bo, anonymous()],
      () => cook.post_call(Server.people.invite("Ann", "ann@example.com")),
      () => cook.post_call(Server.people.invite("Ann", "amy@example.com")),
    )
  })
}

// What the family may use comes after `except`, so that a route that's added later is refused too.
const only_for_the_cook = """
  /_calls/* except /_calls/session /_calls/sign_out /_calls/account/* /_calls/reset/*
  /_calls/comparison/*
  /_calls/days/* /_calls/ticks/* /_calls/household/everyone /_calls/household/update
  """

// This is called for each of two users, on one server.
fn set_up_users(name: Str) -> Customer {
  ((member, _), (signed_out, _), cook) = (invited(name), invited("old-{name}"), signed_in("cook"))
  expect signed_out.post("/_calls/sign_out", "").status() == 204
  (leaver, leaver_id) = invited("left-{name}")
  cook.send(Server.people.set_disabled(leaver_id, true))
  Customer {
    people: [copy member],
    staff: [cook],
    staff_only: ["/_calls/people/*", "/_calls/offers/*", "/_calls/kitchen/*"],
    refused: [
      (signed_out, "/_calls/account/me"),
      (leaver, "/_calls/account/me"),
      (member, only_for_the_cook),
    ],
  }
}
