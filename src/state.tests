// These tests break each rule in `State.rules` on purpose. The mutations never do, so nothing else
// would notice if a rule were weakened or removed.
import ./calendar { march, moment, monday, tuesday }

// Returns whether the rules let this user make this edit on Tuesday morning. Meera is the cook.
fn is_allowed(user_id: Str, make_edit: fn(edit State)) -> Bool {
  before = State {}
  role = if user_id == "meera" { Role.cook } else { Role.family }
  var after = copy before
  var tx = saved_state.fake_tx(user_id, moment("2027-03-02T06:00:00+05:30"), role.rank())
  make_edit(edit after)
  saved_state.run_rules(before, after, edit tx)
  tx.broken_rule is none
}

test "only the cook can set someone else's name" {
  expect is_allowed(each("rohan", "meera"), db => db.names.put("rohan", "Rohan"))
  expect not is_allowed("isha", db => db.names.put("rohan", "Rohan"))
}

test "only the cook changes an offer, while its day is open" {
  expect is_allowed("meera", db => db.offers.put(tuesday, Offer { minutes: 5 }))
  expect not is_allowed("rohan", db => db.offers.put(tuesday, Offer { minutes: 5 }))
  expect not is_allowed("meera", db => db.offers.put(monday, Offer { minutes: 5 }))
}
