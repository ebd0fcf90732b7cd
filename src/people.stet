// What the cook does to other people's accounts. Nobody can change their own, so a cook is always
// left.
//
// Nothing here sets a password or an address, since whoever can do that can sign in as anyone, and
// read what's private to them. People choose their own passwords, by a link that's mailed to them.
import calls
import server/backend { After, Staff, Tx }
import server/members
import server/password_reset
import ../share/names
import ./access
import ./account_mail
import ./household
import ./roles { Role }
import ./state { Person, PersonName, State, database }

// If the role went to whoever joined first, a stranger could take over a new server. If no cook
// can sign in, a new ADMIN_EMAIL adds another, who can then disable the old ones.
pub fn add_first_cook() {
  members.add_admin_from_env_with(
    "ADMIN_EMAIL",
    "ADMIN_PASSWORD",
    database,
    Role.cook.rank(),
    (draft, cook) => {
      if not roles.is_cook(draft.tx.role) { panic("this change is made as the new cook") }
      name = household.name_for_new_cook(draft.state, cook.id)
      draft.state.people.insert(cook.id, Person { name, takes_tiffin: false })
    },
  )
}

// Adds a member, and mails them a link. Until they've used it, inviting them again sends a new one.
// Checking the mail settings needs a port, which a transaction can't use. So this returns `After`,
// and Invitation's `save` is the transaction.
export mutation invite(_: Staff, name: PersonName, email: Text) -> After<Invitation, ()> {
  account_mail.check_can_send()
  After(Invitation { name, email })
}

data Invitation { name: PersonName, email: Text }

Invitation is backend.Change {
  fn save(self, staff: Staff, edit db: State, edit tx: Tx) {
    // An invitation never turns one person into another, and leaves nobody out.
    claim if succeeds {
      every id: Text {
        if (old db).people.row(id) is some(was) {
          db.people.row(id) is some(now)
            and names.key(now.name) == names.key(was.name)
            and (now.helper_id, now.takes_tiffin, now.has_left)
              == (was.helper_id, was.takes_tiffin, was.has_left)
        }
      }
    }

    member = password_reset.invite(edit tx, @email, access.over_accounts(staff), database)
    typed = names.tidy(@name)
    if db.people.get(member.id) is some(invitee) and not names.are_same(invitee.name, typed) {
      fail calls.invalid(
        "{invitee.name} has already been invited at that address. You can add {typed} as someone with no phone.",
        field: "email",
      )
    }

    name = household.unused_name(db, member.id, @name)
    person = db.people.get(member.id) else Person { name }
    db.people.put(member.id, Person { ..person, name, invited_by: staff.id })
  }
}

// Removes someone who hasn't accepted, which ends their link and frees their address.
export mutation withdraw(staff: Staff, edit db: State, edit tx: Tx, id: Text) {
  members.withdraw_invitation(edit tx, id, access.over_accounts(staff), database)
  db.people.remove(id)
}

// A cook's invitations go with their role. If the change is then refused, none of it is saved.
export mutation set_role(staff: Staff, edit db: State, edit tx: Tx, id: Text, role: Role) {
  match role {
    :cook => access.check_can_be_cook(db, tx.members, id)
    :family => for invitee in access.invitees_of(db, tx.members, id) {
      withdraw(staff, edit db, edit tx, invitee)
    }
  }

  members.set_role(edit tx, id, role.rank(), access.over_accounts(staff), database)
}

// For someone who has left. They're signed out and can't sign in, and their rows stay. Whoever
// leaves or comes back does so as family.
export mutation set_disabled(
  staff: Staff,
  edit db: State,
  edit tx: Tx,
  id: Text,
  is_disabled: Bool,
) {
  person = access.find_person(db, id)

  // Someone who left under an earlier release may still have a cook's role.
  if is_disabled or person.has_left { set_role(staff, edit db, edit tx, id, :family) }
  if is_disabled {
    members.disable(edit tx, id, access.over_accounts(staff), database)
  } else {
    members.enable(edit tx, id, access.over_accounts(staff), database)
  }

  db.people.put(id, Person { ..person, has_left: is_disabled })
}
