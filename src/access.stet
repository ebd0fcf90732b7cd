// Who may see and do what. Queries and mutations ask these functions, and don't test the user
// themselves. Every account belongs to the household, since only the cook's invitation makes one.
import calls
import time { Date }
import server/backend { Staff, User }
import server/members { Members }
import server/private_rows
import ./roles
import ./state { NoteText, Person, State }

pub table CooksJob | refusal: Str {
  offer            | "Only the cook can change the dishes or the minutes."
  confirm          | "Only the cook can confirm a menu."
  pack             | "Only the cook can mark a tin as packed."
  household        | "Only the cook can change who is in the household."
}

pub fn is_cook(user: User) -> Bool { roles.is_cook(user.role) }

pub fn permit(user: User, job: CooksJob) {
  if not is_cook(user) { fail calls.forbidden(job.refusal) }
}

// ## People

// Whether the user answers for this person's tin.
pub fn speaks_for(user: User, id: Str, person: Person) -> Bool {
  // Nobody else speaks for someone who has an account.
  claim if person.helper_id is none { result == (id == user.id) }
  claim if person.helper_id is some(helper_id) {
    result == (user.id == helper_id or roles.is_cook(user.role))
  }

  if person.helper_id is none {
    id == user.id
  } else {
    person.helper_id == user.id or is_cook(user)
  }
}

pub fn person_to_speak_for(db: State, user: User, id: Str) -> Person {
  person = find_person(db, id)
  if not speaks_for(user, id, person) {
    fail calls.forbidden("You can't answer for {person.name}.")
  }

  person
}

pub fn may_edit(user: User, id: Str, person: Person) -> Bool {
  is_cook(user) or speaks_for(user, id, person)
}

pub fn person_to_edit(db: State, user: User, id: Str) -> Person {
  person = find_person(db, id)
  if not may_edit(user, id, person) {
    fail calls.forbidden("You can't change {person.name}'s details.")
  }

  person
}

pub fn dependant_to_change(db: State, user: User, id: Str) -> Person {
  permit(user, :household)
  person = find_person(db, id)
  if person.helper_id is none {
    fail calls.invalid("{person.name} has an account of their own.")
  }

  person
}

pub fn find_person(db: State, id: Str) -> Person {
  db.people.get(id) else fail calls.not_found("That person is no longer in the household.")
}

// ## Accounts

// Stet's accounts ask for this before they invite, disable or remove anyone, or change a role.
pub fn over_accounts(staff: Staff) -> members.Permission {
  claim succeeds == roles.is_cook(staff.role)

  if not roles.is_cook(staff.role) { fail calls.forbidden(CooksJob.household.refusal) }
  members.as_staff(staff)
}

// `invitee_ids` has those whose invitations would end if this person stopped being a cook.
pub data Account { email: Text, is_invited: Bool, invitee_ids: List<Text> }

// package.stet says which files may look up an account, and only this gives out its address.
pub fn account(db: State, accounts: Members, user: User, id: Str) -> Account? {
  claim if not roles.is_cook(user.role) { result is none }

  if not is_cook(user) { return none }
  found = try accounts.get(id)
  Account {
    email: found.name,
    is_invited: found.invited,
    invitee_ids: invitees_of(db, accounts, id),
  }
}

pub fn has_account(accounts: Members, id: Str) -> Bool { accounts.get(id) is not none }

// Whether they've been invited, and haven't accepted yet.
pub fn is_invited(accounts: Members, id: Str) -> Bool { accounts.get(id)?.invited == true }

pub fn can_sign_in(accounts: Members, id: Str) -> Bool {
  accounts.get(id) is some(found) and not found.invited and not found.disabled
}

pub fn has_cooks_role(accounts: Members, id: Str) -> Bool {
  accounts.get(id) is some(found) and roles.is_cook(found.role)
}

// Whether they can act as a cook now, which takes more than the role.
pub fn is_serving_cook(accounts: Members, id: Str) -> Bool {
  has_cooks_role(accounts, id) and can_sign_in(accounts, id)
}

pub fn check_can_be_cook(db: State, accounts: Members, id: Str) {
  Person { name, has_left, .. } = find_person(db, id)
  if not has_account(accounts, id) {
    fail calls.invalid("{name} has no account, so can't be a cook.")
  }

  if is_invited(accounts, id) {
    fail calls.invalid("{name} can't be a cook until they've accepted their invitation.")
  }

  if has_left {
    fail calls.invalid("{name} has left, so can't be a cook until they're welcomed back.")
  }
}

// Gives the ids of those whose invitations would end if this person stopped being a cook. An
// invitation with no known sender may be any cook's.
pub fn invitees_of(db: State, accounts: Members, cook_id: Str) -> List<Text> {
  if not is_serving_cook(accounts, cook_id) { return [] }
  db.people.all().to_list().filter_map(((id, person)) => {
    may_be_theirs = person.invited_by is none or person.invited_by == cook_id
    if may_be_theirs and is_invited(accounts, id) { some(id) } else { none }
  })
}

pub fn has_any_account(accounts: Members) -> Bool { not accounts.list(limit: 1).items.is_empty() }

// ## Notes

// Returns none if there's no note, and also if the user may not read it.
pub fn note(db: State, user: User, date: Date, person_id: Str) -> NoteText? {
  claim if result is not none {
    is_cook(user) or user.id == person_id or db.people.get(person_id)?.helper_id == user.id
  }

  // A note is never kept from the cook.
  claim if is_cook(user) and db.has_note(date, person_id) { result is not none }

  is_their_voice = db.people.get(person_id) is some(person) and speaks_for(user, person_id, person)
  if not (is_cook(user) or is_their_voice) { return none }
  stored = try db.notes.get((date, person_id))
  stored.read(private_rows.read_as(person_id))
}
