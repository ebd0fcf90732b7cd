// Each person keeps a list of the dishes that they usually enjoy, or never eat.
import calls
import server/backend { User }
import ../share/lunch { DishName }
import ../share/names
import ../share/taste { Mark, Taste, max_tastes }
import ./access
import ./state { State }

export mutation set(user: User, edit db: State, person_id: Text, name: DishName, mark: Mark) {
  // It's accepted from anyone who may tick for them, unless it adds to a full list.
  claim if may_mark(old db, user, person_id)
      and is_named(name)
      and has_room(old db, person_id, name) {
    succeeds
  }

  // The name then has just that mark, and every other name keeps its own.
  claim if succeeds {
    every other: Text {
      every kind: Mark {
        db.has_marked(person_id, other, kind)
          == if names.key(other) == names.key(names.tidy(name)) {
            mark == kind
          } else {
            (old db).has_marked(person_id, other, kind)
          }
      }
    }
  }

  claim db.tastes.differs_only_at((old db).tastes, person_id)

  // A mark never asks for a tiffin, and loses no tick.
  claim identical(db.ballots, (old db).ballots) and identical(db.people, (old db).people)

  _ = access.person_to_speak_for(db, user, person_id)
  tidy = DishName.of(names.tidy(name)) else fail calls.invalid("Name the dish.")
  var tastes = db.tastes_of(person_id).filter(taste => names.key(taste.name) != names.key(tidy))
  if tastes.size >= max_tastes {
    fail calls.invalid("A list can have up to {max_tastes} dishes. Clear one first.")
  }

  tastes.push(Taste { name: tidy, mark })
  db.tastes.put(person_id, tastes)
}

// `shown` is the mark that the caller's screen showed. The name may have the other one by now.
export mutation clear(user: User, edit db: State, person_id: Text, name: DishName, shown: Mark) {
  claim if may_mark(old db, user, person_id) { succeeds }

  // That mark goes from that name, and every other mark stays.
  claim if succeeds {
    every other: Text {
      every kind: Mark {
        db.has_marked(person_id, other, kind)
          == ((old db).has_marked(person_id, other, kind)
            and not (names.key(other) == names.key(name) and kind == shown))
      }
    }
  }

  claim db.tastes.differs_only_at((old db).tastes, person_id)
  claim identical(db.ballots, (old db).ballots) and identical(db.people, (old db).people)

  _ = access.person_to_speak_for(db, user, person_id)
  tastes = db.tastes_of(person_id)
    .filter(taste => taste.mark != shown or names.key(taste.name) != names.key(name))
  db.tastes.put(person_id, tastes)
}

// Puts `entered` in the place of a name that the caller's screen showed with this mark. It's one
// change, so it's saved whole or not at all.
export mutation correct(
  user: User,
  edit db: State,
  person_id: Text,
  name: DishName,
  shown: Mark,
  entered: List<DishName>,
) {
  // One name can always take the place of another, even on a full list.
  claim if may_mark(old db, user, person_id)
      and (old db).has_marked(person_id, name, shown)
      and entered.size == 1
      and is_named(entered[0]) {
    succeeds
  }

  // Each name that's given has just that mark, and the others are left as `clear` leaves them.
  claim if succeeds {
    every other: Text {
      every kind: Mark {
        db.has_marked(person_id, other, kind)
          == if is_among(entered, other)
              and not is_overruled(old db, person_id, name, shown, other) {
                kind == shown
              } else {
                (old db).has_marked(person_id, other, kind)
                  and not (names.key(other) == names.key(name) and kind == shown)
              }
      }
    }
  }

  // Changing how a name is written never costs it a "never".
  claim if succeeds and is_among(entered, name) and (old db).has_marked(person_id, name, :never) {
    db.has_marked(person_id, name, :never)
  }

  claim db.tastes.differs_only_at((old db).tastes, person_id)
  claim identical(db.ballots, (old db).ballots) and identical(db.people, (old db).people)

  clear(user, edit db, person_id, name, shown)
  has_other_mark = db.tastes_of(person_id).any(taste => names.key(taste.name) == names.key(name))
  for new_name in entered {
    if has_other_mark and names.key(names.tidy(new_name)) == names.key(name) { continue }
    set(user, edit db, person_id, new_name, shown)
  }
}

spec fn is_among(entered: [DishName], name: Str) -> Bool {
  any new_name in entered { names.key(names.tidy(new_name)) == names.key(name) }
}

// Whether `other` only respells a name that has been given the other mark since it was shown.
spec fn is_overruled(db: State, person_id: Str, name: Str, shown: Mark, other: Str) -> Bool {
  names.key(other) == names.key(name)
    and db.has_marked(person_id, name, if shown is :never { :usually } else { :never })
}

spec fn may_mark(db: State, user: User, person_id: Str) -> Bool {
  db.people.row(person_id) is some(person) and access.speaks_for(user, person_id, person)
}

spec fn is_named(name: Str) -> Bool { DishName.of(names.tidy(name)) is not none }

spec fn has_room(db: State, person_id: Str, name: Str) -> Bool {
  tastes = db.tastes.row(person_id) else return true
  tastes.size < 50 or (any taste in tastes { names.key(taste.name) == names.key(names.tidy(name)) })
}
