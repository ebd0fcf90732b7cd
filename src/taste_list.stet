// What marking, clearing and correcting a name do to one person's list.
import calls
import ../share/lunch { DishName }
import ../share/names
import ../share/taste { Mark, Taste, Tastes, max_tastes }

// Puts the name at the end of the list, as it's spelled now, in place of any mark that it had.
pub fn with_mark(tastes: [Taste], name: Str, mark: Mark) -> Tastes {
  claim if is_named(name) and tastes.size < 50 { succeeds }
  claim if succeeds {
    every taste in tastes {
      names.key(taste.name) == names.key(names.tidy(name)) or result.has(taste)
    }
  }

  claim if succeeds {
    every taste in result {
      if names.key(taste.name) == names.key(names.tidy(name)) {
        taste.mark == mark
      } else {
        tastes.has(taste)
      }
    }
  }

  claim if succeeds { lists(result, names.tidy(name), mark) }

  tidy = DishName.of(names.tidy(name)) else fail calls.invalid("Name the dish.")
  var others = tastes.filter(taste => not names.are_same(taste.name, tidy))
  if others.size >= max_tastes {
    fail calls.invalid("A list can have up to {max_tastes} dishes. Clear one first.")
  }

  others.push(Taste { name: tidy, mark })
  others
}

pub fn without_mark(tastes: Tastes, name: Str, mark: Mark) -> Tastes {
  tastes.filter(taste => taste.mark != mark or not names.are_same(taste.name, name))
}

// Takes the mark that was `shown` from this name, and gives it to each name that was entered.
pub fn corrected(tastes: Tastes, name: Str, shown: Mark, entered: [DishName]) -> Tastes {
  claim if lists(tastes, name, shown) and entered.size == 1 and is_named(entered[0]) { succeeds }
  claim if succeeds { is_correction(tastes, result, name, shown, entered) }

  // Changing how a name is written never costs it a "never".
  claim if succeeds
      and is_among(entered, name)
      and lists(tastes, name, :never)
      and not lists(tastes, name, :usually) {
    lists(result, name, :never)
  }

  var marked = without_mark(tastes, name, shown)

  // If the name is still listed, someone has given it the other mark since it was shown. That mark
  // is the newer one, so respelling the name mustn't replace it, or a "never" could be lost.
  has_other_mark = marked.any(taste => names.are_same(taste.name, name))
  for at, new_name in entered {
    invariant if at == 0 and lists(tastes, name, shown) { marked.size < 50 }
    invariant is_correction(tastes, marked, name, shown, entered[..at])

    if has_other_mark and names.are_same(names.tidy(new_name), name) { continue }
    marked = with_mark(marked, new_name, shown)

    prove loses_only_replaced(tastes, marked, name, shown, entered[..at + 1])
    prove gains_only_entered(tastes, marked, name, shown, entered[..at + 1])
  }

  marked
}

// ## What the claims mean

pub spec fn is_correction(
  before: [Taste],
  after: [Taste],
  name: Str,
  shown: Mark,
  entered: [DishName],
) -> Bool {
  lists_every_name(after, entered)
    and loses_only_replaced(before, after, name, shown, entered)
    and gains_only_entered(before, after, name, shown, entered)
}

spec fn lists_every_name(tastes: [Taste], entered: [DishName]) -> Bool {
  every new_name in entered {
    any taste in tastes { names.key(taste.name) == names.key(names.tidy(new_name)) }
  }
}

spec fn loses_only_replaced(
  before: [Taste],
  after: [Taste],
  name: Str,
  shown: Mark,
  entered: [DishName],
) -> Bool {
  every taste in before { is_replaced(taste, name, shown, entered) or after.has(taste) }
}

// Whatever wasn't kept has just been entered, and has the mark that was shown.
spec fn gains_only_entered(
  before: [Taste],
  after: [Taste],
  name: Str,
  shown: Mark,
  entered: [DishName],
) -> Bool {
  every taste in after {
    (taste.mark == shown and is_among(entered, taste.name))
      or (before.has(taste) and not is_replaced(taste, name, shown, entered))
  }
}

// The corrected name loses only the mark that was shown. Any other that's entered gets a new one.
spec fn is_replaced(taste: Taste, name: Str, shown: Mark, entered: [DishName]) -> Bool {
  if names.key(taste.name) == names.key(name) {
    taste.mark == shown
  } else {
    is_among(entered, taste.name)
  }
}

spec fn lists(tastes: [Taste], name: Str, mark: Mark) -> Bool {
  any taste in tastes {
    taste.mark == mark and names.key(taste.name) == names.key(name)
  }
}

spec fn is_among(entered: [DishName], name: Str) -> Bool {
  any new_name in entered { names.key(names.tidy(new_name)) == names.key(name) }
}

pub spec fn is_named(name: Str) -> Bool { DishName.of(names.tidy(name)) is not none }
