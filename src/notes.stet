// A word to the cook about one person's tin, which the rest of the household can't read.
import calls { Edit }
import time { Date }
import unicode
import server/backend { Tx, User }
import server/private_rows { Private }
import ./access
import ./days
import ./state { State }

pub type NoteText = state.NoteText

pub data Note { key person_id: Text, name: Text, text: NoteText }

pub fn readable_by(user: User, db: State, date: Date) -> List<Note> {
  // The proof in privacy.stet can follow a note through `map`, but not through `filter_map`.
  found = db.people_by_name().map(((person_id, person)) => {
    text = try access.note(db, user, date, person_id)
    some(Note { person_id, name: person.name, text })
  })

  found.filter_map(note => note)
}

// A blank note removes the one that was there.
export mutation write(
  user: User,
  edit db: State,
  edit tx: Tx,
  date: Date,
  person_id: Text,
  text: Edit<NoteText>,
) -> NoteText {
  _ = access.person_to_speak_for(db, user, person_id)
  days.check_has_not_passed(date, tx.now)
  _ = days.offer_for(db, date)
  typed = text.over(access.note(db, user, date, person_id) else "")
  if unicode.trim(typed).is_empty() {
    db.notes.remove((date, person_id))
    return ""
  }

  db.notes.put((date, person_id), Private(person_id, typed))
  typed
}
