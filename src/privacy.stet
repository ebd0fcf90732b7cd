// Proves that a note makes no difference to someone who may not read it, not even by being there.
// Nothing calls this code. Add a case to `Query` for each new query, and a proof for any new
// mutation that looks at the notes.
import calls { CallError, Edit }
import time { Date }
import server/backend { Now, Tx, User }
import server/private_rows { Private }
import ./account { Me }
import ./comparison { ComparedMenu }
import ./days { Day, WeekDay }
import ./favourites { Favourites }
import ./history { History }
import ./notes
import ./roles
import ./state { NoteText, State }

// `text` is none for a note that's removed.
pub data NoteChange { date: Date, person_id: Text, text: NoteText? }

// This doesn't ask access.stet, or a slip there would change the rule along with the code.
fn NoteChange.is_hidden_from(self, user: User, db: State) -> Bool {
  not roles.is_cook(user.role)
    and user.id != @person_id
    and db.people.get(@person_id)?.helper_id != user.id
}

fn NoteChange.apply(self, edit db: State) {
  match @text {
    some(text) => db.notes.put((@date, @person_id), Private(@person_id, text))
    none => db.notes.remove((@date, @person_id))
  }
}

type Outcome<T, E> = replied(T) | refused(E)

fn outcome<T, E>(call: fn() -> T fails E) -> Outcome<T, E> {
  :replied(call() catch refusal { return :refused(refusal) })
}

// Every query that's given the State.
pub type Query = me | day(Date?) | week | comparison(Date) | favourites(Date) | history

type Reply =
  | me(Me)
  | day(Day)
  | week(List<WeekDay>)
  | comparison(List<ComparedMenu>)
  | favourites(Favourites)
  | history(History)

fn reply_to(asked: Query, user: User, db: State, now: Now) -> Reply {
  match asked {
    :me => :me(account.me(user, db))
    :day(date) => :day(days.day(user, db, now, date))
    :week => :week(days.week(user, db, now))
    :comparison(date) => :comparison(comparison.for_day(user, db, now, date))
    :favourites(date) => :favourites(favourites.for_day(user, db, date))
    :history => :history(history.past_month(user, db, now))
  }
}

pub fn hidden_note_changes_no_query(
  change: NoteChange,
  edit db: State,
  user: User,
  now: Now,
  asked: Query,
) -> ProofOnly<Bool> fails nothing {
  claim result

  if not change.is_hidden_from(user, db) { return proof_only(true) }
  before = outcome(() => reply_to(asked, user, db, now))
  spec original = db
  change.apply(edit db)
  prove every date: Date {
    identical(notes.readable_by(user, db, date), notes.readable_by(user, original, date))
  }

  after = outcome(() => reply_to(asked, user, db, now))
  proof_only(identical(before, after))
}

// Trying to write over a note mustn't confirm a guess at it.
pub fn hidden_note_changes_no_write(
  change: NoteChange,
  edit db: State,
  user: User,
  edit tx: Tx,
  date: Date,
  person_id: Text,
  text: Edit<NoteText>,
) -> ProofOnly<Bool> fails nothing {
  claim result

  if not change.is_hidden_from(user, db) { return proof_only(true) }
  var original = copy db

  // allow(lost-edit): only this run's reply is wanted.
  before = outcome(() => notes.write(user, edit original, edit tx, date, person_id, text))
  change.apply(edit db)
  after = outcome(() => notes.write(user, edit db, edit tx, date, person_id, text))
  proof_only(identical(before, after))
}
