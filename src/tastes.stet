// Each person keeps a list of the dishes that they usually enjoy, or never eat. These mutations
// say who may change it, and taste_list.stet works out the new list.
import calls
import server/backend { User }
import ../share/lunch { DishName }
import ../share/names
import ../share/taste { Mark, max_tastes }
import ./access
import ./state { State }
import ./taste_list { corrected, is_correction, is_named, with_mark, without_mark }

export mutation set(user: User, edit db: State, person_id: Text, name: DishName, mark: Mark) {
  // It's accepted from anyone who may tick for them, unless it adds to a full list.
  claim if may_mark(old db, user, person_id)
      and is_named(name)
      and has_room(old db, person_id, name) {
    succeeds
  }

  // The name then has just that mark, and every other name keeps its own.
  claim if succeeds {
    every other: Text {
      every kind: Mark {
        db.has_marked(person_id, other, kind)
          == if names.key(other) == names.key(names.tidy(name)) {
            mark == kind
          } else {
            (old db).has_marked(person_id, other, kind)
          }
      }
    }
  }

  claim db.tastes.differs_only_at((old db).tastes, person_id)

  // A mark never asks for a tiffin, and loses no tick.
  claim identical(db.ballots, (old db).ballots) and identical(db.people, (old db).people)

  _ = access.person_to_speak_for(db, user, person_id)
  db.tastes.put(person_id, with_mark(db.tastes_of(person_id), name, mark))
}

// `shown` is the mark that the caller's screen showed. The name may have the other one by now.
export mutation clear(user: User, edit db: State, person_id: Text, name: DishName, shown: Mark) {
  claim if may_mark(old db, user, person_id) { succeeds }

  // That mark goes from that name, and every other mark stays.
  claim if succeeds {
    every other: Text {
      every kind: Mark {
        db.has_marked(person_id, other, kind)
          == ((old db).has_marked(person_id, other, kind)
            and not (names.key(other) == names.key(name) and kind == shown))
      }
    }
  }

  claim db.tastes.differs_only_at((old db).tastes, person_id)
  claim identical(db.ballots, (old db).ballots) and identical(db.people, (old db).people)

  _ = access.person_to_speak_for(db, user, person_id)
  db.tastes.put(person_id, without_mark(db.tastes_of(person_id), name, shown))
}

// Puts `entered` in the place of a name that the caller's screen showed with this mark. It's one
// change, so it's saved whole or not at all.
export mutation correct(
  user: User,
  edit db: State,
  person_id: Text,
  name: DishName,
  shown: Mark,
  entered: List<DishName>,
) {
  claim if fails { identical(db, old db) }

  // One name can always take the place of another, even on a full list.
  claim if may_mark(old db, user, person_id)
      and (old db).has_marked(person_id, name, shown)
      and entered.size == 1
      and is_named(entered[0]) {
    succeeds
  }

  claim if succeeds {
    is_correction((old db).tastes_of(person_id), db.tastes_of(person_id), name, shown, entered)
  }

  claim db.tastes.differs_only_at((old db).tastes, person_id)
  claim identical(db.ballots, (old db).ballots) and identical(db.people, (old db).people)

  _ = access.person_to_speak_for(db, user, person_id)
  if entered.size > max_tastes {
    fail calls.invalid("A list can have up to {max_tastes} dishes.")
  }

  db.tastes.put(person_id, corrected(db.tastes_of(person_id), name, shown, entered))
}

// ## What the claims mean

spec fn may_mark(db: State, user: User, person_id: Str) -> Bool {
  db.people.row(person_id) is some(person) and access.speaks_for(user, person_id, person)
}

spec fn has_room(db: State, person_id: Str, name: Str) -> Bool {
  tastes = db.tastes.row(person_id) else return true
  tastes.size < 50 or (any taste in tastes { names.key(taste.name) == names.key(names.tidy(name)) })
}
