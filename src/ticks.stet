// Each person says whether they want a tiffin on a day, and which dishes they'd enjoy.
import calls
import time { Date }
import server/backend { Tx, User }
import ./access
import ./day_checks
import ./offers
import ./state { Ballot, State }

pub data TickBox { date: Date, person_id: Text, dish_id: Text }

// Ticking a dish also says that the person wants a tiffin. Unticking one says nothing about that.
export mutation set(user: User, edit db: State, edit tx: Tx, box: TickBox, is_ticked: Bool) {
  claim succeeds
    == (may_answer(old db, user, box.person_id, box.date, old tx.now)
      and (old db).offers.row(box.date) is some(offer)
      and offer.has_dish(box.dish_id)
      and not (is_ticked and (old db).has_marked_dish(offer, box.person_id, box.dish_id, :never)))

  // It sets that box, and leaves every other box of a dish on offer as it was.
  claim if succeeds {
    db.has_ticked(box.date, box.person_id, box.dish_id) == is_ticked
      and db.has_unticked(box.date, box.person_id, box.dish_id) != is_ticked
  }

  claim every id: Text {
    if id != box.dish_id and db.offers.row(box.date)?.has_dish(id) == true {
      db.has_ticked(box.date, box.person_id, id) == (old db).has_ticked(box.date, box.person_id, id)
        and db.has_unticked(box.date, box.person_id, id)
          == (old db).has_unticked(box.date, box.person_id, id)
    }
  }

  claim db.ballots.differs_only_at((old db).ballots, (box.date, box.person_id))
  claim if succeeds and is_ticked {
    db.ballots.row((box.date, box.person_id))?.wants_tiffin == true
  }

  claim if not is_ticked {
    db.wants_tiffin(box.date, box.person_id) == (old db).wants_tiffin(box.date, box.person_id)
  }

  TickBox { date, person_id, dish_id } = box
  person = access.person_to_speak_for(db, user, person_id)
  offer = day_checks.open_offer(db, date, tx.now)
  if not offer.has_dish(dish_id) { fail offers.no_such_dish() }

  if is_ticked and db.marks(person_id).ids_marked(offer.dishes, :never).has(dish_id) {
    fail calls.invalid(
      "That dish is marked \"never\" for {person.name}. Clear the mark to tick it."
    )
  }

  var ballot = db.ballot(date, person_id)
  ballot.likes = ballot.likes.filter(id => id != dish_id and offer.has_dish(id))
  ballot.unticks = ballot.unticks.filter(id => id != dish_id and offer.has_dish(id))
  if is_ticked {
    ballot.likes.push(dish_id)
    ballot.wants_tiffin = true
  } else {
    ballot.unticks.push(dish_id)
  }

  db.ballots.put((date, person_id), ballot)
}

export mutation set_wants_tiffin(
  user: User,
  edit db: State,
  edit tx: Tx,
  person_id: Text,
  date: Date,
  wants_tiffin: Bool,
) {
  claim succeeds == may_answer(old db, user, person_id, date, old tx.now)

  // It saves that answer, and keeps their ticks in case they change their mind.
  claim if succeeds {
    db.ballots.row((date, person_id))?.wants_tiffin == wants_tiffin
  }

  claim every id: Text {
    db.has_ticked(date, person_id, id) == (old db).has_ticked(date, person_id, id)
      and db.has_unticked(date, person_id, id) == (old db).has_unticked(date, person_id, id)
  }

  claim db.ballots.differs_only_at((old db).ballots, (date, person_id))

  _ = access.person_to_speak_for(db, user, person_id)
  _ = day_checks.open_offer(db, date, tx.now)
  ballot = db.ballot(date, person_id)
  db.ballots.put((date, person_id), Ballot { ..ballot, wants_tiffin })
}

spec fn may_answer(db: State, user: User, person_id: Str, date: Date, now: Moment) -> Bool {
  db.people.row(person_id) is some(person)
    and access.speaks_for(user, person_id, person)
    and db.is_voting(date, now)
}
