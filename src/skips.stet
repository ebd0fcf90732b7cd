// Someone who'll be away skips several days in one go. Each is saved in that day's ballot, just as
// the day's own switch would save it. A confirmed day never changes, so it's passed over.
import calls
import time { Date }
import server/backend { Tx, User }
import ./access
import ./calendar
import ./state { Ballot, State }

// Days can be skipped from today to this many days after it.
const days_ahead = 30

// The days that they skip from today on, in order. No later one can have been skipped yet.
pub fn upcoming(db: State, person_id: Str, now: Moment) -> List<Date> {
  (today, last) = (calendar.today(now), calendar.today(now + 24h * days_ahead))
  today.through(last).filter(date => db.ballot(date, person_id).is_skip())
}

// Returns the days on which they still have a tin, since it's already confirmed.
export mutation add(
  user: User,
  edit db: State,
  edit tx: Tx,
  person_id: Text,
  first: Date,
  last: Date,
) -> List<Date> {
  _ = access.person_to_speak_for(db, user, person_id)
  dates = checked_range(first, last, tx.now)
  for date in dates {
    if db.lunches.has(date) { continue }
    ballot = db.ballot(date, person_id)
    db.ballots.put((date, person_id), Ballot { ..ballot, wants_tiffin: false })
  }

  dates.filter(date => db.lunches.get(date)?.tin(person_id) is not none)
}

// Returns the days that they still skip, since those are already confirmed.
export mutation cancel(
  user: User,
  edit db: State,
  edit tx: Tx,
  person_id: Text,
  first: Date,
  last: Date,
) -> List<Date> {
  _ = access.person_to_speak_for(db, user, person_id)
  dates = checked_range(first, last, tx.now)
  for date in dates {
    ballot = db.ballot(date, person_id)
    if db.lunches.has(date) or not ballot.is_skip() { continue }
    db.ballots.put((date, person_id), Ballot { ..ballot, wants_tiffin: none })
  }

  dates.filter(date => db.ballot(date, person_id).is_skip())
}

fn checked_range(first: Date, last: Date, now: Moment) -> List<Date> {
  check_in_reach(first, now, "first")
  check_in_reach(last, now, "last")
  if last < first {
    fail calls.invalid("The last day can't come before the first.", field: "last")
  }

  first.through(last)
}

fn check_in_reach(date: Date, now: Moment, field: Str) {
  if calendar.has_passed(date, now) {
    fail calls.invalid("The {field} day has already passed.", field: field)
  }

  if time.days_between(calendar.today(now), date) > days_ahead {
    fail calls.invalid("The {field} day can be at most {days_ahead} days from today.", field: field)
  }
}
