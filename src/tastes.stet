// Each person keeps a list of the dishes that they usually enjoy, or never eat.
import calls
import server/backend { User }
import ../share/lunch { DishName }
import ../share/names
import ../share/taste { Mark, Taste, max_tastes }
import ./access
import ./state { State }

// With no mark, this takes the name off their list.
export mutation set(user: User, edit db: State, person_id: Text, name: DishName, mark: Mark?) {
  // It's accepted from anyone who may tick for them, unless it adds to a full list.
  claim if may_mark(old db, user, person_id, name)
      and (mark is none or has_room(old db, person_id, name)) {
    succeeds
  }

  // The name then has just that mark, and every other name keeps its own.
  claim if succeeds {
    every other: Text {
      every kind: Mark {
        db.has_marked(person_id, other, kind)
          == if names.key(other) == names.key(names.tidy(name)) {
            mark == kind
          } else {
            (old db).has_marked(person_id, other, kind)
          }
      }
    }
  }

  claim db.tastes.differs_only_at((old db).tastes, person_id)

  // A mark never asks for a tiffin, and loses no tick.
  claim identical(db.ballots, (old db).ballots) and identical(db.people, (old db).people)

  _ = access.person_to_speak_for(db, user, person_id)
  tidy = DishName.of(names.tidy(name)) else fail calls.invalid("Name the dish.")
  var tastes = db.tastes_of(person_id).filter(taste => names.key(taste.name) != names.key(tidy))
  if mark is some(new_mark) {
    if tastes.size >= max_tastes {
      fail calls.invalid("A list can have up to {max_tastes} dishes. Clear one first.")
    }

    tastes.push(Taste { name: tidy, mark: new_mark })
  }

  db.tastes.put(person_id, tastes)
}

spec fn may_mark(db: State, user: User, person_id: Str, name: Str) -> Bool {
  db.people.row(person_id) is some(person)
    and access.speaks_for(user, person_id, person)
    and DishName.of(names.tidy(name)) is not none
}

spec fn has_room(db: State, person_id: Str, name: Str) -> Bool {
  tastes = db.tastes.row(person_id) else return true
  tastes.size < 50 or (any taste in tastes { names.key(taste.name) == names.key(names.tidy(name)) })
}
