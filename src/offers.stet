// The cook says how much time there is on a day, and which dishes could be made in it.
import calls
import time { Date }
import server/backend { Tx, User }
import ../share/lunch { Minutes }
import ./access
import ./calendar
import ./state { Offer, State }

export mutation start(user: User, edit db: State, edit tx: Tx, date: Date, minutes: Minutes) {
  access.permit(user, :offer)
  if calendar.has_passed(date, tx.now) { fail calls.invalid("That day has already passed.") }
  if calendar.is_too_far_ahead(date, tx.now) {
    fail calls.invalid("You can only plan the coming week.")
  }

  if db.offers.has(date) {
    fail calls.invalid("That day's offer has already been started.")
  }

  db.offers.insert(date, Offer { minutes })
}
