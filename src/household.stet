// Everyone who may take a tiffin, including those who have no account, such as small children.
import calls { Edit, Seen }
import time { Date }
import server/backend { Now, Tx, User }
import ../share/names
import ../share/taste { Taste }
import ./access
import ./access { Account }
import ./roles
import ./skips
import ./state { Person, PersonName, State, database }

pub data Details { name: PersonName, takes_tiffin: Bool }

// `account` is none unless it's the cook who asks.
pub data Member {
  key id: Text,
  details: Details,
  helper_id: Text?,
  has_left: Bool,
  is_cook: Bool,
  is_me: Bool,
  may_edit: Bool,
  may_tick: Bool,
  tastes: List<Taste>,
  skipped: List<Date>,
  account: Account?,
}

export query everyone(user: User, now: Now) -> List<Member> {
  claim if succeeds and not roles.is_cook(user.role) {
    every member in result { member.account is none }
  }

  (db, accounts) = (database.state(), database.members())
  db.people_by_name().map(((id, person)) => {
    Member {
      id,
      details: details_of(person),
      helper_id: person.helper_id,
      has_left: person.has_left,
      is_cook: access.has_cooks_role(accounts, id) and not person.has_left,
      is_me: id == user.id,
      may_edit: access.may_edit(user, id, person),
      may_tick: access.speaks_for(user, id, person),
      tastes: db.tastes_of(id),
      skipped: if person.has_left { [] } else { skips.upcoming(db, id, now) },
      account: access.account(db, accounts, user, id),
    }
  })
}

fn details_of(person: Person) -> Details {
  Details { name: person.name, takes_tiffin: person.takes_tiffin }
}

export mutation update(user: User, edit db: State, id: Text, change: Edit<Details>) -> Details {
  var person = access.person_to_edit(db, user, id)
  typed = change.over(details_of(person))
  person.name = unused_name(db, id, typed.name)
  person.takes_tiffin = typed.takes_tiffin
  db.people.put(id, person)
  details_of(person)
}

// Tins are told apart by their names, so no two people may share one.
pub fn unused_name(db: State, id: Str, name: Str) -> PersonName {
  tidy = PersonName.of(names.tidy(name)) else fail calls.invalid("Enter a name.", field: "name")
  if namesake(db, id, tidy) is some(other) {
    fail calls.invalid("Someone here is already called {other.name}.", field: "name")
  }

  tidy
}

// Gives "Cook", or if that's taken, "Cook 2" and so on.
pub fn name_for_new_cook(db: State, id: Str) -> PersonName {
  claim db.is_name_free(id, result)

  var name: PersonName = "Cook", number = 1
  while namesake(db, id, name) is not none {
    number += 1
    name = "Cook {number}"
  }

  name
}

fn namesake(db: State, id: Str, name: Str) -> Person? {
  claim if result is none { db.is_name_free(id, name) }

  for (other_id, other) in db.people.all().to_list() {
    if other_id != id and names.are_same(other.name, name) { return other }
  }

  none
}

// ## People who have no account

export mutation add_dependant(
  user: User,
  edit db: State,
  edit tx: Tx,
  name: PersonName,
  helper_id: Text,
) -> Text {
  access.permit(user, :household)
  check_can_help(db, helper_id)
  id = tx.new_id()
  person = Person { name: unused_name(db, id, name), helper_id }
  db.people.insert(id, person)
  id
}

export mutation set_helper(user: User, edit db: State, id: Text, helper_id: Text) {
  person = access.dependant_to_change(db, user, id)
  check_can_help(db, helper_id)
  db.people.put(id, Person { ..person, helper_id })
}

export mutation remove_dependant(user: User, edit db: State, id: Text, seen: Seen<Details>) {
  seen.check_unchanged(details_of(access.dependant_to_change(db, user, id)))
  db.people.remove(id)
}

fn check_can_help(db: State, id: Str) {
  if db.people.get(id) is some(person) and person.helper_id is none and not person.has_left {
    return
  }

  fail calls.invalid("Choose someone who can sign in to tick for them.")
}
