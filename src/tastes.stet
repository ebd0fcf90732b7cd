// Each person keeps a list of the dishes that they usually enjoy, or never eat.
import calls
import server/backend { User }
import ../share/lunch { DishName }
import ../share/names
import ../share/taste { Mark, Taste, Tastes, max_tastes }
import ./access
import ./state { State }

export mutation set(user: User, edit db: State, person_id: Text, name: DishName, mark: Mark) {
  // It's accepted from anyone who may tick for them, unless it adds to a full list.
  claim if may_mark(old db, user, person_id)
      and is_named(name)
      and has_room(old db, person_id, name) {
    succeeds
  }

  // The name then has just that mark, and every other name keeps its own.
  claim if succeeds {
    every other: Text {
      every kind: Mark {
        db.has_marked(person_id, other, kind)
          == if names.key(other) == names.key(names.tidy(name)) {
            mark == kind
          } else {
            (old db).has_marked(person_id, other, kind)
          }
      }
    }
  }

  claim db.tastes.differs_only_at((old db).tastes, person_id)

  // A mark never asks for a tiffin, and loses no tick.
  claim identical(db.ballots, (old db).ballots) and identical(db.people, (old db).people)

  _ = access.person_to_speak_for(db, user, person_id)
  db.tastes.put(person_id, with_mark(db.tastes_of(person_id), name, mark))
}

fn with_mark(tastes: [Taste], name: Str, mark: Mark) -> Tastes {
  claim if is_named(name) and tastes.size < 50 { succeeds }
  claim if succeeds {
    every taste in tastes {
      names.key(taste.name) == names.key(names.tidy(name)) or result.has(taste)
    }
  }

  claim if succeeds {
    every taste in result {
      if names.key(taste.name) == names.key(names.tidy(name)) {
        taste.mark == mark
      } else {
        tastes.has(taste)
      }
    }
  }

  claim if succeeds { lists(result, names.tidy(name), mark) }

  tidy = DishName.of(names.tidy(name)) else fail calls.invalid("Name the dish.")
  var others = tastes.filter(taste => not names.are_same(taste.name, tidy))
  if others.size >= max_tastes {
    fail calls.invalid("A list can have up to {max_tastes} dishes. Clear one first.")
  }

  others.push(Taste { name: tidy, mark })
  others
}

// `shown` is the mark that the caller's screen showed. The name may have the other one by now.
export mutation clear(user: User, edit db: State, person_id: Text, name: DishName, shown: Mark) {
  claim if may_mark(old db, user, person_id) { succeeds }

  // That mark goes from that name, and every other mark stays.
  claim if succeeds {
    every other: Text {
      every kind: Mark {
        db.has_marked(person_id, other, kind)
          == ((old db).has_marked(person_id, other, kind)
            and not (names.key(other) == names.key(name) and kind == shown))
      }
    }
  }

  claim db.tastes.differs_only_at((old db).tastes, person_id)
  claim identical(db.ballots, (old db).ballots) and identical(db.people, (old db).people)

  _ = access.person_to_speak_for(db, user, person_id)
  db.tastes.put(person_id, without_mark(db.tastes_of(person_id), name, shown))
}

fn without_mark(tastes: Tastes, name: Str, mark: Mark) -> Tastes {
  tastes.filter(taste => taste.mark != mark or not names.are_same(taste.name, name))
}

// Puts `entered` in the place of a name that the caller's screen showed with this mark. It's one
// change, so it's saved whole or not at all.
export mutation correct(
  user: User,
  edit db: State,
  person_id: Text,
  name: DishName,
  shown: Mark,
  entered: List<DishName>,
) {
  claim if fails { identical(db, old db) }

  // One name can always take the place of another, even on a full list.
  claim if may_mark(old db, user, person_id)
      and (old db).has_marked(person_id, name, shown)
      and entered.size == 1
      and is_named(entered[0]) {
    succeeds
  }

  claim if succeeds {
    is_correction((old db).tastes_of(person_id), db.tastes_of(person_id), name, shown, entered)
  }

  claim db.tastes.differs_only_at((old db).tastes, person_id)
  claim identical(db.ballots, (old db).ballots) and identical(db.people, (old db).people)

  _ = access.person_to_speak_for(db, user, person_id)
  if entered.size > max_tastes {
    fail calls.invalid("A list can have up to {max_tastes} dishes.")
  }

  db.tastes.put(person_id, corrected(db.tastes_of(person_id), name, shown, entered))
}

fn corrected(tastes: Tastes, name: Str, shown: Mark, entered: [DishName]) -> Tastes {
  claim if lists(tastes, name, shown) and entered.size == 1 and is_named(entered[0]) { succeeds }
  claim if succeeds { is_correction(tastes, result, name, shown, entered) }

  // Changing how a name is written never costs it a "never".
  claim if succeeds
      and is_among(entered, name)
      and lists(tastes, name, :never)
      and not lists(tastes, name, :usually) {
    lists(result, name, :never)
  }

  var marked = without_mark(tastes, name, shown)
  has_other_mark = marked.any(taste => names.are_same(taste.name, name))
  for at, new_name in entered {
    invariant if at == 0 and lists(tastes, name, shown) { marked.size < 50 }
    invariant is_correction(tastes, marked, name, shown, entered[..at])

    if has_other_mark and names.are_same(names.tidy(new_name), name) { continue }
    marked = with_mark(marked, new_name, shown)

    prove every taste in tastes {
      is_replaced(taste, name, shown, entered[..at + 1]) or marked.has(taste)
    }

    prove every taste in marked {
      (taste.mark == shown and is_among(entered[..at + 1], taste.name))
        or (tastes.has(taste) and not is_replaced(taste, name, shown, entered[..at + 1]))
    }
  }

  marked
}

// Each name that's entered is on the list, and no mark is lost unless it's replaced. All else on
// the list has just been entered, and has the mark that was shown.
spec fn is_correction(
  before: [Taste],
  after: [Taste],
  name: Str,
  shown: Mark,
  entered: [DishName],
) -> Bool {
  (every new_name in entered {
    any taste in after { names.key(taste.name) == names.key(names.tidy(new_name)) }
  })
    and (every taste in before { is_replaced(taste, name, shown, entered) or after.has(taste) })
    and (every taste in after {
      (taste.mark == shown and is_among(entered, taste.name))
        or (before.has(taste) and not is_replaced(taste, name, shown, entered))
    })
}

// The corrected name loses only the mark that was shown. Any other that's entered gets a new one.
spec fn is_replaced(taste: Taste, name: Str, shown: Mark, entered: [DishName]) -> Bool {
  if names.key(taste.name) == names.key(name) {
    taste.mark == shown
  } else {
    is_among(entered, taste.name)
  }
}

spec fn lists(tastes: [Taste], name: Str, mark: Mark) -> Bool {
  any taste in tastes {
    taste.mark == mark and names.key(taste.name) == names.key(name)
  }
}

spec fn is_among(entered: [DishName], name: Str) -> Bool {
  any new_name in entered { names.key(names.tidy(new_name)) == names.key(name) }
}

spec fn may_mark(db: State, user: User, person_id: Str) -> Bool {
  db.people.row(person_id) is some(person) and access.speaks_for(user, person_id, person)
}

spec fn is_named(name: Str) -> Bool { DishName.of(names.tidy(name)) is not none }

spec fn has_room(db: State, person_id: Str, name: Str) -> Bool {
  tastes = db.tastes.row(person_id) else return true
  tastes.size < 50 or (any taste in tastes { names.key(taste.name) == names.key(names.tidy(name)) })
}
