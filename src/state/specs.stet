// The words that claims use about the State. These read the tables for themselves, and call nothing
// in eaters.stet, so that they'd catch a slip there.
part of state

import ../calendar

// Whether nobody has this name, apart from the person with this id.
pub spec fn State.is_name_free(self, id: Str, name: Str) -> Bool {
  every other_id: Text {
    if other_id != id and @people.row(other_id) is some(other) {
      names.key(other.name) != names.key(name)
    }
  }
}

pub spec fn State.wants_tiffin(self, date: Date, id: Str) -> Bool {
  person = @people.row(id) else return false
  not person.has_left and (@ballots.row((date, id))?.wants_tiffin else person.takes_tiffin)
}

pub spec fn State.has_ticked(self, date: Date, person_id: Str, dish_id: Str) -> Bool {
  @ballots.row((date, person_id)) is some(ballot) and ballot.likes.has(dish_id)
}

pub spec fn State.has_unticked(self, date: Date, person_id: Str, dish_id: Str) -> Bool {
  @ballots.row((date, person_id)) is some(ballot) and ballot.unticks.has(dish_id)
}

pub spec fn State.has_marked(self, person_id: Str, name: Str, mark: Mark) -> Bool {
  @tastes.row(person_id) is some(tastes)
    and (any taste in tastes {
      taste.mark == mark and names.key(taste.name) == names.key(name)
    })
}

pub spec fn State.has_marked_dish(self, offer: Offer, person_id: Str, id: Str, mark: Mark) -> Bool {
  any dish in offer.dishes { dish.id == id and @has_marked(person_id, dish.name, mark) }
}

// A dish on offer counts as ticked if they've ticked it, or it's a usual one that they haven't
// unticked. One that they never eat doesn't count either way.
pub spec fn State.tick_counts(self, date: Date, offer: Offer, person_id: Str, id: Str) -> Bool {
  is_usual = @has_marked_dish(offer, person_id, id, :usually)
  (any dish in offer.dishes { dish.id == id })
    and not @has_marked_dish(offer, person_id, id, :never)
    and (@has_ticked(date, person_id, id) or (is_usual and not @has_unticked(date, person_id, id)))
}

pub spec fn State.has_note(self, date: Date, person_id: Str) -> Bool {
  @notes.row((date, person_id))?.owner == person_id
}

pub spec fn State.has_tin(self, date: Date, person_id: Str) -> Bool {
  @lunches.row(date) is some(confirmed)
    and (any tin in confirmed.tins { tin.person_id == person_id })
}

pub spec fn State.is_voting(self, date: Date, now: Moment) -> Bool {
  @offers.row(date) is not none
    and @lunches.row(date) is none
    and not calendar.has_passed(date, now)
}
