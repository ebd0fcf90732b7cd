// A word to the cook about one person's tin, which the rest of the household can't read.
import calls { Edit }
import time { Date }
import unicode
import server/backend { Tx, User }
import server/private_rows { Private }
import ./access
import ./day_checks
import ./state { State }

pub type NoteText = state.NoteText

pub data Note { key person_id: Text, name: Text, text: NoteText }

pub fn readable_by(user: User, db: State, date: Date) -> List<Note> {
  // The proof in privacy.stet can follow a note through `map`, but not through `filter_map`.
  found = note_owners(db, date).map(((person_id, name)) => {
    text = try access.note(db, user, date, person_id)
    some(Note { person_id, name, text })
  })

  found.filter_map(note => note)
}

// Gives each one's id and name. A confirmed tin stays if its owner is removed, and so does its
// note.
fn note_owners(db: State, date: Date) -> List<(Text, Text)> {
  tins = db.lunches.get(date)?.tins else []
  removed = tins.filter(tin => not db.people.has(tin.person_id))
  db.people_by_name().map(((id, person)) => (id, Text(person.name)))
    + removed.map(tin => (tin.person_id, tin.name))
}

// A blank note removes the one that was there.
export mutation write(
  user: User,
  edit db: State,
  edit tx: Tx,
  date: Date,
  person_id: Text,
  text: Edit<NoteText>,
) -> NoteText {
  // The form shows the result as saved, and that's what its writer and the cook will read.
  claim if succeeds {
    db.has_note(date, person_id) == (result != "")
      and (access.note(db, user, date, person_id) else "") == result
  }

  claim db.notes.differs_only_at((old db).notes, (date, person_id))

  _ = access.person_to_speak_for(db, user, person_id)
  day_checks.check_has_not_passed(date, tx.now)
  _ = day_checks.offer_for(db, date)
  typed = text.over(access.note(db, user, date, person_id) else "")
  if unicode.trim(typed).is_empty() {
    db.notes.remove((date, person_id))
    return ""
  }

  db.notes.put((date, person_id), Private(person_id, typed))
  typed
}
