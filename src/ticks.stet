// Each person says whether they want a tiffin on a day, and which dishes they'd enjoy.
import time { Date }
import server/backend { Tx, User }
import ./access
import ./days
import ./offers
import ./state { Ballot, State }

pub data TickBox { date: Date, person_id: Text, dish_id: Text }

// Ticking a dish also says that the person wants a tiffin.
export mutation set(user: User, edit db: State, edit tx: Tx, box: TickBox, is_ticked: Bool) {
  TickBox { date, person_id, dish_id } = box
  person = access.person_to_speak_for(db, user, person_id)
  offer = days.open_offer(db, date, tx.now)
  if not offer.has_dish(dish_id) { fail offers.no_such_dish() }

  ballot = db.ballot(date, person_id, person)
  var likes = ballot.likes.filter(id => id != dish_id and offer.has_dish(id))
  if is_ticked { likes.push(dish_id) }
  db.ballots.put((date, person_id), Ballot {
    wants_tiffin: ballot.wants_tiffin or is_ticked,
    likes,
  })
}

export mutation set_wants_tiffin(
  user: User,
  edit db: State,
  edit tx: Tx,
  person_id: Text,
  date: Date,
  wants_tiffin: Bool,
) {
  person = access.person_to_speak_for(db, user, person_id)
  _ = days.open_offer(db, date, tx.now)
  ballot = db.ballot(date, person_id, person)
  db.ballots.put((date, person_id), Ballot { ..ballot, wants_tiffin })
}
