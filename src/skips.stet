// Someone who'll be away skips several days in one go. Each is saved in that day's ballot, just as
// the day's own switch would save it. A confirmed day never changes, so it's passed over.
import calls
import time { Date }
import server/backend { Tx, User }
import ./access
import ./calendar
import ./state { Ballot, State }

// Days can be skipped from today to this many days after it.
const days_ahead_to_skip = 30

// The days that they skip from today on, in order. No later one can have been skipped yet.
pub fn upcoming(db: State, person_id: Str, now: Moment) -> List<Date> {
  claim every date: Date {
    result.has(date) == (can_be_skipped(date, now) and answer(db, date, person_id) == false)
  }

  claim every i in 1..result.size { result[i - 1] < result[i] }

  today = calendar.today(now)
  last = today.plus_days(days_ahead_to_skip) else panic("dates stop in 9999")
  today.through(last).filter(date => db.ballot(date, person_id).is_skip())
}

// Returns the days on which they still have a tin, since it's already confirmed.
export mutation add(
  user: User,
  edit db: State,
  edit tx: Tx,
  person_id: Text,
  first: Date,
  last: Date,
) -> List<Date> {
  claim succeeds == may_change(old db, user, person_id, first, last, old tx.now)
  claim changes_only_answers(old db, db, person_id, first, last)

  // Each day that isn't confirmed becomes a skip, whatever they'd said before.
  claim if succeeds {
    every date: Date {
      if first <= date <= last and db.lunches.row(date) is none {
        answer(db, date, person_id) == false
      }
    }
  }

  // No tin is packed for someone who's away, unless they were told of it.
  claim if succeeds {
    every date: Date {
      result.has(date) == (first <= date <= last and db.has_tin(date, person_id))
        and (if first <= date <= last and db.lunches.row(date) is none {
          not db.wants_tiffin(date, person_id)
        })
    }
  }

  dates = change_days(edit db, user, person_id, first, last, tx.now, :skip)
  dates.filter(date => db.lunches.get(date)?.tin(person_id) is not none)
}

// Returns the days that they still skip, since those are already confirmed.
export mutation cancel(
  user: User,
  edit db: State,
  edit tx: Tx,
  person_id: Text,
  first: Date,
  last: Date,
) -> List<Date> {
  claim succeeds == may_change(old db, user, person_id, first, last, old tx.now)
  claim changes_only_answers(old db, db, person_id, first, last)

  // On each day that isn't confirmed, a request for a tiffin stands, and otherwise their habit
  // does.
  claim if succeeds {
    every date: Date {
      if first <= date <= last and db.lunches.row(date) is none {
        if answer(old db, date, person_id) == true {
          answer(db, date, person_id) == true
        } else {
          answer(db, date, person_id) is none
        }
      }
    }
  }

  // Cancelling never costs anyone a lunch, and they're told of each skip that it leaves.
  claim every date: Date {
    if (old db).wants_tiffin(date, person_id) { db.wants_tiffin(date, person_id) }
  }

  claim if succeeds {
    every date: Date {
      result.has(date) == (first <= date <= last and answer(db, date, person_id) == false)
    }
  }

  dates = change_days(edit db, user, person_id, first, last, tx.now, :cancel)
  dates.filter(date => db.ballot(date, person_id).is_skip())
}

type Change = skip | cancel

// Gives a day's `wants_tiffin` after the change, from what it was. With none, their habit decides.
table new_answer(change: Change, was: Bool?) -> Bool? {
  :skip   | _          => false
  :cancel | some(true) => true
  :cancel | _          => none
}

// Makes the change on each day of the range that isn't confirmed, and returns the whole range.
fn change_days(
  edit db: State,
  user: User,
  person_id: Str,
  first: Date,
  last: Date,
  now: Moment,
  change: Change,
) -> List<Date> {
  _ = access.person_to_speak_for(db, user, person_id)
  dates = checked_range(first, last, now)
  for at, date in dates {
    invariant every day: Date {
      was = answer(old db, day, person_id)
      is_done = dates[..at].has(day) and db.lunches.row(day) is none
      answer(db, day, person_id) == if is_done { new_answer(change, was) } else { was }
    }

    if db.lunches.has(date) { continue }
    ballot = db.ballot(date, person_id)
    wants_tiffin = new_answer(change, ballot.wants_tiffin)
    if wants_tiffin != ballot.wants_tiffin {
      db.ballots.put((date, person_id), Ballot { ..ballot, wants_tiffin })
    }
  }

  dates
}

fn checked_range(first: Date, last: Date, now: Moment) -> List<Date> {
  claim succeeds == (can_be_skipped(first, now) and can_be_skipped(last, now) and first <= last)
  claim if succeeds {
    every date: Date { result.has(date) == (first <= date <= last) }
  }

  check_can_be_skipped(first, now, "first")
  check_can_be_skipped(last, now, "last")
  if last < first {
    fail calls.invalid("The last day can't come before the first.", field: "last")
  }

  first.through(last)
}

fn check_can_be_skipped(date: Date, now: Moment, field: Str) {
  if calendar.has_passed(date, now) {
    fail calls.invalid("The {field} day has already passed.", field: field)
  }

  if time.days_between(calendar.today(now), date) > days_ahead_to_skip {
    fail calls.invalid(
      "The {field} day can be at most {days_ahead_to_skip} days from today.",
      field: field,
    )
  }
}

// ## What the claims mean

// Whether they've asked for a tiffin on that day or skipped it. It's none if they've done neither.
spec fn answer(db: State, date: Date, person_id: Str) -> Bool? {
  (try db.ballots.row((date, person_id))).wants_tiffin
}

spec fn can_be_skipped(date: Date, now: Moment) -> Bool {
  0 <= time.days_between(calendar.today(now), date) <= 30
}

spec fn may_change(
  db: State,
  user: User,
  person_id: Str,
  first: Date,
  last: Date,
  now: Moment,
) -> Bool {
  db.people.row(person_id) is some(person)
    and access.speaks_for(user, person_id, person)
    and can_be_skipped(first, now)
    and can_be_skipped(last, now)
    and first <= last
}

// All that differs is whether this person wants a tiffin, on days in the range that aren't
// confirmed.
spec fn changes_only_answers(
  before: State,
  after: State,
  person_id: Str,
  first: Date,
  last: Date,
) -> Bool {
  identical(after, State { ..before, ballots: after.ballots })
    and (every date: Date {
      every id: Text {
        if id == person_id and first <= date <= last and before.lunches.row(date) is none {
          every dish_id: Text {
            after.has_ticked(date, id, dish_id) == before.has_ticked(date, id, dish_id)
              and after.has_unticked(date, id, dish_id) == before.has_unticked(date, id, dish_id)
          }
        } else {
          identical(after.ballots.row((date, id)), before.ballots.row((date, id)))
        }
      }
    })
}
