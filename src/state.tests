// These tests break each rule in `State.rules` on purpose. The mutations never do, so nothing else
// would notice if a rule were weakened or removed.
import ./calendar { march, moment, monday, tuesday }

// Kabir has no account, and Rohan is his helper.
fn sample_state() -> State {
  var db = State {}
  for id in ["meera", "rohan", "isha"] { put_person(edit db, id) }
  put_person(edit db, "kabir", helper_id: "rohan")
  db
}

fn put_person(edit db: State, id: Str, name: PersonName = "Someone", helper_id: Text? = none) {
  db.people.put(id, Person { name, helper_id })
}

// Returns whether the rules let this user make this edit on Tuesday morning. Meera is the cook.
fn is_allowed(user_id: Str, make_edit: fn(edit State)) -> Bool {
  before = sample_state()
  role = if user_id == "meera" { Role.cook } else { Role.family }
  var after = copy before
  var tx = saved_state.fake_tx(user_id, moment("2027-03-02T06:00:00+05:30"), role.rank())
  make_edit(edit after)
  saved_state.run_rules(before, after, edit tx)
  tx.broken_rule is none
}

test "only the cook changes who is in the household" {
  expect is_allowed("meera", db => put_person(edit db, "dadi"))
  expect not is_allowed(each("rohan", "dadi"), db => put_person(edit db, "dadi"))
  expect not is_allowed("rohan", db => db.people.remove("kabir"))
  expect not is_allowed(
    each("rohan", "isha"),
    db => put_person(edit db, "kabir", helper_id: "isha"),
  )
  expect is_allowed("rohan", db => put_person(edit db, "rohan", name: "Ro"))
  expect not is_allowed("isha", db => put_person(edit db, "rohan", name: "Ro"))
}

test "nobody who has an account is given a helper" {
  expect is_allowed("meera", db => put_person(edit db, "kabir", helper_id: "isha"))
  expect not is_allowed("meera", db => put_person(edit db, "rohan", helper_id: "isha"))
}

test "only the cook changes an offer, while its day is open" {
  expect is_allowed("meera", db => db.offers.put(tuesday, Offer { minutes: 5 }))
  expect not is_allowed("rohan", db => db.offers.put(tuesday, Offer { minutes: 5 }))
  expect not is_allowed("meera", db => db.offers.put(monday, Offer { minutes: 5 }))
}
