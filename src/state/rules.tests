// These tests break each rule in `State.rules` on purpose. The mutations never do, so nothing else
// would notice if a rule were weakened or removed.
import system
import ../../share/lunch { StandIn }
import ../../share/taste { Taste }
import ../helpers { march, moment, monday, tuesday }

// Kabir has no account, and Rohan is his helper. Monday to Wednesday offer the same five dishes,
// and Wednesday is confirmed. Isha has ticked the first dish for Tuesday and Wednesday.
fn sample_state() -> State {
  var db = State {}
  for id in ["meera", "rohan", "isha"] { put_person(edit db, id) }
  put_person(edit db, "kabir", helper_id: "rohan")
  for day in 1..=3 {
    db.offers.put(march(day), Offer { minutes: 30, dishes: dishes([1, 2, 3, 4, 30]) })
  }

  for day in 2..=3 { tick(edit db, march(day), "isha") }
  confirm(edit db, march(3), [1])
  db
}

// Each dish is known by its minutes.
fn dishes(times: [Int]) -> List<Dish> {
  times.map(minutes => Dish { id: "{minutes}", name: "Dal {minutes}", minutes })
}

fn offer_on_tuesday(edit db: State, offered: [(Str, Str)]) {
  named = offered.map(((id, name)) => Dish { id, name, minutes: 9 })
  db.offers.put(tuesday, Offer { minutes: 30, dishes: named })
}

fn tick(edit db: State, date: Date, person_id: Str) {
  db.ballots.put((date, person_id), Ballot { wants_tiffin: true, likes: ["1"] })
}

fn mark(edit db: State, person_id: Str, name: Str, kind: Mark) {
  db.tastes.put(person_id, [Taste { name, mark: kind }])
}

fn confirm(edit db: State, date: Date, menu: [Int]) {
  offer = db.offers.get(date) else Offer { minutes: 30 }
  confirmed = Lunch(dishes(menu), db.eaters(date, offer))
  db.lunches.put(date, confirmed)
}

fn confirm_with(edit db: State, person_id: Str, stand_in: StandIn) {
  confirm(edit db, tuesday, [1, 2])
  _ = db.lunches.update(tuesday, saved => {
    saved = saved.with_stand_ins(tin => if tin.person_id == person_id { stand_in } else { none })
  })
}

fn put_person(edit db: State, id: Str, name: Text? = none, helper_id: Text? = none) {
  db.people.put(id, Person { name: name else id, helper_id })
}

// Returns whether the rules let this user make this edit in the morning. Meera is the cook.
fn is_allowed(user_id: Str, today: Date = tuesday, make_edit: fn(edit State)) -> Bool {
  before = sample_state()
  role = if user_id == "meera" { Role.cook } else { Role.family }
  var after = copy before
  var tx = saved_state.fake_tx(user_id, moment("{today}T06:00:00+05:30"), role.rank())
  make_edit(edit after)
  saved_state.run_rules(before, after, edit tx)
  tx.broken_rule is none
}

fn cooks_change() -> saved_state.Tx {
  saved_state.fake_tx("meera", moment("2027-03-02T06:00:00+05:30"), Role.cook.rank())
}

// Returns the account's id.
fn add_account(edit tx: saved_state.Tx, name: Str, has_accepted: Bool = true) -> Text {
  password = if has_accepted { hashed_password() } else { members.no_password() }
  members.add_account(edit tx, "{name}@example.com", password, database).id
}

// Hashing reads the store's options, so one has to be open.
fn hashed_password() -> members.PasswordHash {
  with Fs, Disk, FileInfo, FileControl = system.FakeDisk.new() {
    with saved_state.Store = database.open(store_options) {
      members.hash_password("a-password", database)
    }
  }
}

fn give_role(edit tx: saved_state.Tx, id: Str, role: Role) {
  members.set_role(edit tx, id, role.rank(), members.allowed_by_app(), database)
}

test "only the cook changes who is in the household" {
  expect is_allowed("meera", db => put_person(edit db, "dadi", helper_id: "rohan"))
  expect not is_allowed(
    each("rohan", "dadi"),
    db => put_person(edit db, "dadi", helper_id: "rohan"),
  )
  expect not is_allowed("rohan", db => db.people.remove("kabir"))
  expect not is_allowed(
    each("rohan", "isha"),
    db => put_person(edit db, "kabir", helper_id: "isha"),
  )
  expect is_allowed("rohan", db => put_person(edit db, "rohan", name: "Ro"))
  expect not is_allowed("isha", db => put_person(edit db, "rohan", name: "Ro"))
  expect not is_allowed("isha", db => db.people.put("isha", Person {
    name: "isha",
    has_left: true,
  }))

  expect not is_allowed("isha", db => db.people.put("isha", Person {
    name: "isha",
    invited_by: "meera",
  }))
}

test "only a cook gives or takes a role" {
  giver = each(Role.family, Role.cook)
  var tx = saved_state.fake_tx("rohan", moment("2027-03-02T06:00:00+05:30"), giver.rank())
  give_role(edit tx, add_account(edit tx, "isha"), each(Role.family, Role.cook))
  db = sample_state()
  saved_state.run_rules(db, db, edit tx)
  expect (tx.broken_rule is none) == (giver == :cook)
}

test "only someone who has accepted, and hasn't left, is made a cook" {
  var tx = cooks_change()
  (has_accepted, has_left, role) =
    (each(true, false), each(true, false), each(Role.family, Role.cook))
  id = add_account(edit tx, "isha", has_accepted: has_accepted)
  give_role(edit tx, id, role)
  if has_left {
    members.disable(edit tx, id, members.allowed_by_app(), database)
  }

  db = sample_state()
  saved_state.run_rules(db, db, edit tx)
  expect (tx.broken_rule is none) == (role == :family or (has_accepted and not has_left))
}

test "whoever leaves or comes back does so as family" {
  var tx = cooks_change(), before = sample_state(), after = sample_state()
  (had_left, has_left, role) = (each(true, false), each(true, false), each(Role.family, Role.cook))
  ramu = add_account(edit tx, "ramu")
  give_role(edit tx, ramu, role)
  before.people.put(ramu, Person { name: "Ramu", has_left: had_left })
  after.people.put(ramu, Person { name: "Ramu", has_left })
  saved_state.run_rules(before, after, edit tx)
  expect (tx.broken_rule is none) == (role == :family or had_left == has_left)
}

test "an invitation lasts only while its sender is a cook" {
  var tx = cooks_change(), db = sample_state()
  (has_accepted, has_role, has_left) = (each(true, false), each(true, false), each(true, false))
  ramu = add_account(edit tx, "ramu")
  vikram = add_account(edit tx, "vikram", has_accepted: has_accepted)
  db.people.put(vikram, Person { name: "Vikram", invited_by: ramu })
  if has_role { give_role(edit tx, ramu, :cook) }
  if has_left {
    members.disable(edit tx, ramu, members.allowed_by_app(), database)
  }

  is_kept = has_accepted or (has_role and not has_left)
  expect house_rules.senders_are_cooks(db, tx) == is_kept
  saved_state.run_rules(db, db, edit tx)
  if not is_kept { expect tx.broken_rule is not none }
}

test "nobody gains a helper, or is left without one" {
  expect is_allowed("meera", db => put_person(edit db, "kabir", helper_id: "isha"))
  expect not is_allowed("meera", db => put_person(edit db, "rohan", helper_id: "isha"))
  expect not is_allowed("meera", db => put_person(edit db, "kabir"))
}

test "just those who have accounts answer for themselves" {
  var tx = saved_state.fake_tx("meera", moment("2027-03-02T06:00:00+05:30"), Role.cook.rank())
  (has_account, has_helper, is_added) = (each(true, false), each(true, false), each(true, false))
  account = members.add_account(edit tx, "dadi@example.com", members.no_password(), database)
  var with_dadi = sample_state()
  id: Text = if has_account { account.id } else { "dadi" }
  put_person(edit with_dadi, id, name: "Dadi", helper_id: if has_helper { "rohan" } else { none })
  if is_added {
    saved_state.run_rules(sample_state(), with_dadi, edit tx)
    expect (tx.broken_rule is none) == (has_account != has_helper)
  } else {
    saved_state.run_rules(with_dadi, sample_state(), edit tx)
    expect (tx.broken_rule is none) == (not has_account)
  }
}

test "no two people share a name" {
  expect is_allowed("rohan", db => put_person(edit db, "rohan", name: "ROHAN"))
  expect not is_allowed("meera", db => put_person(edit db, "rohan", name: "ISHA"))
  expect not is_allowed(
    "meera",
    db => put_person(edit db, "dadi", name: "ISHA", helper_id: "rohan"),
  )
  expect not is_allowed("rohan", db => put_person(edit db, "rohan", name: "is\u{200b}ha"))
}

test "only the cook changes an offer, while its day is open" {
  expect is_allowed("meera", db => db.offers.put(tuesday, Offer { minutes: 5 }))
  expect not is_allowed("rohan", db => db.offers.put(tuesday, Offer { minutes: 5 }))
  expect not is_allowed("meera", db => db.offers.put(each(monday, march(3)), Offer { minutes: 5 }))
}

test "no two of a day's dishes share a name" {
  expect is_allowed("meera", db => offer_on_tuesday(edit db, [("a", "Poha"), ("b", "Upma")]))
  expect not is_allowed("meera", db => offer_on_tuesday(edit db, [("a", "Poha"), ("b", "POHA")]))
  expect not is_allowed("meera", db => offer_on_tuesday(edit db, [("a", "Dal 9"), ("b", "Dal  9")]))
}

test "a tick always stands for the same dish" {
  expect is_allowed("meera", db => offer_on_tuesday(edit db, [("1", "Dal 1")]))
  expect not is_allowed("meera", db => offer_on_tuesday(edit db, [("1", "Karela")]))
  expect not is_allowed("meera", db => offer_on_tuesday(edit db, [("a", "Poha"), ("a", "Upma")]))
}

test "a new dish doesn't inherit the ticks or unticks of one that was removed" {
  var before = sample_state()
  before.ballots.put((tuesday, "rohan"), Ballot { wants_tiffin: none, unticks: ["3"] })
  offer_on_tuesday(edit before, [])
  var after = copy before
  id = each("1", "2", "3")
  offer_on_tuesday(edit after, [(id, "Karela")])
  var tx = saved_state.fake_tx("meera", moment("2027-03-02T06:00:00+05:30"), Role.cook.rank())
  saved_state.run_rules(before, after, edit tx)
  expect (tx.broken_rule is none) == (id == "2")
}

test "people change only their own ticks, while the day is open" {
  expect is_allowed("rohan", db => tick(edit db, tuesday, each("rohan", "kabir")))
  expect is_allowed("meera", db => tick(edit db, tuesday, "kabir"))
  expect not is_allowed("isha", db => tick(edit db, tuesday, "kabir"))
  expect not is_allowed(each("meera", "rohan"), db => db.ballots.remove((tuesday, "isha")))
  expect not is_allowed("rohan", db => tick(edit db, each(monday, march(3)), "rohan"))
}

test "people change only their own tastes" {
  expect is_allowed("rohan", db => mark(edit db, each("rohan", "kabir"), "Poha", :never))
  expect is_allowed("meera", db => mark(edit db, "kabir", "Poha", :never))
  expect not is_allowed("isha", db => mark(edit db, each("kabir", "nobody"), "Poha", :never))
  expect not is_allowed(each("meera", "rohan"), db => mark(edit db, "isha", "Poha", :usually))
}

test "only the cook confirms a menu, while its day is open" {
  expect is_allowed("meera", db => confirm(edit db, tuesday, [1, 2, 3]))
  expect not is_allowed("rohan", db => confirm(edit db, tuesday, [1, 2, 3]))
  expect not is_allowed("meera", db => confirm(edit db, monday, [1, 2, 3]))
}

test "a confirmed lunch never changes" {
  expect not is_allowed("meera", db => confirm(edit db, march(3), [2]))
  expect not is_allowed("meera", db => db.lunches.remove(march(3)))
  expect not is_allowed("meera", db => {
    _ = db.lunches.update(march(3), saved => { saved.tins[0].stand_in = :shelf("Curd") })
  })
}

test "a confirmed menu is one to three offered dishes that fit the minutes" {
  expect is_allowed("meera", db => confirm(edit db, tuesday, [30]))
  bad_menus: List<List<Int>> = [[], [1, 2, 3, 4], [1, 30], [5], [1, 1, 1], [1, 2, 1]]
  for menu in bad_menus {
    expect not is_allowed("meera", db => confirm(edit db, tuesday, menu))
  }

  expect not is_allowed("meera", db => confirm(edit db, march(4), [1]))
}

test "confirmed tins follow the ticks" {
  expect not is_allowed("meera", db => db.lunches.put(tuesday, Lunch(dishes([1]), [])))
  expect not is_allowed("meera", db => {
    confirm(edit db, tuesday, [1, 2])
    _ = db.lunches.update(tuesday, saved => { saved.tins[0].dishes = dishes([2]) })
  })
}

test "the change that confirms a day can't go on to leave its tins behind" {
  expect not is_allowed("meera", db => {
    confirm(edit db, tuesday, [1])
    tick(edit db, tuesday, "kabir")
  })

  expect not is_allowed("meera", db => {
    confirm(edit db, tuesday, [1])
    put_person(edit db, "dadi", name: "Dadi", helper_id: "rohan")
  })

  expect is_allowed("meera", db => {
    tick(edit db, tuesday, "kabir")
    confirm(edit db, tuesday, [1])
  })
}

test "a stand-in is for someone uncovered, and is on the menu or else isn't on offer" {
  allowed = each(StandIn.dish(dishes([2])[0]), StandIn.shelf("Curd"))
  expect is_allowed("meera", db => confirm_with(edit db, "kabir", allowed))
  expect not is_allowed("meera", db => confirm_with(edit db, "isha", allowed))
  expect not is_allowed("meera", db => confirm_with(edit db, "kabir", :dish(dishes([3])[0])))
  expect not is_allowed("meera", db => confirm_with(edit db, "kabir", :shelf("DAL 3")))
}

test "no stand-in is something that its owner never eats" {
  stand_in = each(StandIn.dish(dishes([2])[0]), StandIn.shelf("Curd"))
  marker = each("kabir", "meera")
  is_saved = is_allowed("meera", db => {
    confirm_with(edit db, "kabir", stand_in)
    mark(edit db, marker, stand_in.dish_name().upper_ascii(), :never)
  })

  expect is_saved == (marker == "meera")
}

test "no tin is confirmed holding what its owner never eats" {
  var db = sample_state()
  confirm(edit db, tuesday, [1, 2])
  (person_id, name, kind) = (each("isha", "rohan"), each("DAL  1", "Dal 2"), each(Mark.all))
  mark(edit db, person_id, name, kind)
  expect house_rules.tins_respect_never(sample_state(), db)
    != (person_id == "isha" and name == "DAL  1" and kind is :never)
}

test "only the cook packs a confirmed tin, and never an empty one" {
  expect is_allowed("meera", db => db.packed.put((march(3), "isha"), true))
  expect not is_allowed("isha", db => db.packed.put((march(3), "isha"), true))
  expect not is_allowed("meera", db => db.packed.put((march(3), each("nobody", "rohan")), true))
  expect not is_allowed("meera", db => db.packed.put((tuesday, "isha"), true))
  expect not is_allowed("meera", today: march(4), db => db.packed.put((march(3), "isha"), true))
}

test "people change only their own notes, until the day has passed" {
  note = Private<NoteText>("isha", "Less chilli")
  expect is_allowed("isha", db => db.notes.put((each(tuesday, march(3)), "isha"), note))
  expect not is_allowed("isha", db => db.notes.put((monday, "isha"), note))
  expect not is_allowed(each("meera", "rohan"), db => db.notes.put((tuesday, "isha"), note))
  expect not is_allowed(
    "rohan",
    db => db.notes.put((tuesday, "kabir"), Private("rohan", "No peas")),
  )
}
