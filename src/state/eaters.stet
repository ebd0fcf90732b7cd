// Works out who wants a tiffin on a day, and which of their ticks count.
part of state

import ../../share/lunch { Eater }
import ../../share/names
import ../../share/taste { Mark, Marks }

pub fn State.people_by_name(self) -> List<(Text, Person)> {
  // Each saved person is listed once, just as they were saved.
  claim every id: Text {
    if @people.row(id) is some(person) { result.has((id, person)) }
  }

  claim every (id, person) in result { @people.row(id) == person }
  claim result.all_distinct(((id, _)) => id)

  @people.all().to_list().sorted_by(((_, person)) => names.key(person.name))
}

pub fn State.tastes_of(self, id: Str) -> Tastes { @tastes.get(id) else [] }

pub fn State.marks(self, id: Str) -> Marks {
  claim every name: Text {
    every mark: Mark { result.has(name, mark) == @has_marked(id, name, mark) }
  }

  Marks(@tastes_of(id))
}

pub fn State.ballot(self, date: Date, id: Str) -> Ballot {
  @ballots.get((date, id)) else Ballot { wants_tiffin: none }
}

// Someone who hasn't said keeps to their habit.
fn Ballot.asks_for_tin(self, person: Person) -> Bool { @wants_tiffin else person.takes_tiffin }

// Gives the ids of the dishes that count as ticked. Marks are never written into a ballot, so a
// tick is still there when a "never" is cleared.
fn State.ticks_that_count(self, date: Date, offer: Offer, person_id: Str) -> List<Text> {
  claim every id: Text { result.has(id) == @tick_counts(date, offer, person_id, id) }

  (ballot, marks) = (@ballot(date, person_id), @marks(person_id))
  usual_ids = marks.ids_marked(offer.dishes, :usually)
  never_ids = marks.ids_marked(offer.dishes, :never)
  offer.dishes.map(dish => dish.id).filter(id => {
    is_usual = usual_ids.has(id) and not ballot.unticks.has(id)
    (ballot.likes.has(id) or is_usual) and not never_ids.has(id)
  })
}

// Everyone who wants a tiffin on this day, in the order of their names.
pub fn State.eaters(self, date: Date, offer: Offer) -> List<Eater> {
  // Everyone who wants a tiffin is listed once, and nobody else is.
  claim every id: Text {
    if @wants_tiffin(date, id) {
      any eater in result { eater.id == id }
    }
  }

  claim every eater in result { @wants_tiffin(date, eater.id) }
  claim result.all_distinct(eater => eater.id)

  // Each has their own name, and just their own ticks that count.
  claim every eater in result { @people.row(eater.id)?.name == eater.name }
  claim every eater in result {
    every id: Text {
      eater.likes.has(id) == @tick_counts(date, offer, eater.id, id)
    }
  }

  @people_by_name().filter_map(((id, person)) => {
    if person.has_left or not @ballot(date, id).asks_for_tin(person) { return none }
    some(Eater { id, name: person.name, likes: @ticks_that_count(date, offer, id) })
  })
}

// The names of everyone else who hasn't left, in order.
pub fn State.names_without_tin(self, date: Date) -> List<Text> {
  // Just those who are in the household, and aren't among the eaters, are named.
  claim every id: Text {
    if @people.row(id) is some(person) and not person.has_left and not @wants_tiffin(date, id) {
      result.has(person.name)
    }
  }

  claim every name in result {
    any id: Text {
      @people.row(id) is some(person)
        and person.name == name
        and not person.has_left
        and not @wants_tiffin(date, id)
    }
  }

  @people_by_name()
    .filter(((id, person)) => not person.has_left and not @ballot(date, id).asks_for_tin(person))
    .map(((_, person)) => Text(person.name))
}
