// Whether a day can still be changed. Mutations call these, and the page shows their refusals.
import calls
import time { Date }
import ./calendar
import ./state { Offer, State }

pub fn check_has_not_passed(date: Date, now: Moment) {
  if calendar.has_passed(date, now) { fail calls.invalid("That day has already passed.") }
}

pub fn check_is_open(db: State, date: Date, now: Moment) {
  check_has_not_passed(date, now)
  if db.lunches.has(date) {
    fail calls.invalid("The cook has already confirmed that day's menu, so it can't change.")
  }
}

// Returns the day's offer if it's still being voted on. Otherwise the page shows why it isn't.
pub fn open_offer(db: State, date: Date, now: Moment) -> Offer {
  check_is_open(db, date, now)
  offer_for(db, date)
}

pub fn offer_for(db: State, date: Date) -> Offer {
  db.offers.get(date) else fail calls.invalid("The cook hasn't offered anything for that day.")
}
