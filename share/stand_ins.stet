// What may go in the tin of someone whom the menu doesn't cover.
import ./lunch { Dish, Eater, Tin }
import ./names
import ./taste { Marks }

// Gives the stand-in for someone with these marks, or none if they never eat any of the menu.
pub fn propose(menu: [Dish], eaters: [Eater], marks: Marks) -> Dish? {
  claim (result is none) == (every dish in menu { marks.has(dish.name, :never) })

  // No other dish that they'd eat has more ticks, or as many and comes earlier.
  claim if result is some(best) {
    not marks.has(best.name, :never)
      and (any at in 0..menu.size {
        menu[at] == best
          and (every i in 0..menu.size {
            marks.has(menu[i].name, :never)
              or ticks_for(menu[i], eaters) < ticks_for(best, eaters)
              or (ticks_for(menu[i], eaters) == ticks_for(best, eaters) and i >= at)
          })
      })
  }

  menu
    .filter(dish => not marks.has(dish.name, :never))
    .max_by(dish => eaters.count(eater => eater.likes.has(dish.id)))
}

spec fn ticks_for(dish: Dish, eaters: [Eater]) -> Int {
  eaters.count(eater => eater.likes.has(dish.id))
}

// Says why a tin can't have its stand-in, or gives none if it can. `marks` are its owner's.
pub fn objection(tin: Tin, marks: Marks, menu: [Dish], offered: [Dish]) -> Text? {
  stand_in = try tin.stand_in
  if not tin.is_uncovered() {
    return "{tin.name} is covered by this menu, so can't have a stand-in."
  }

  if marks.has(stand_in.dish_name(), :never) {
    return "{stand_in.dish_name()} is marked \"never\" for {tin.name}."
  }

  match stand_in {
    :dish(dish) => if not menu.has(dish) { return "{dish.name} isn't on this menu." }
    :shelf(name) => {
      if offered.first_where(dish => names.are_same(dish.name, name)) is some(twin) {
        return "{twin.name} is on offer that day, so it can't come from the shelf."
      }

      // What the cook saw is saved exactly, so the page tidies the name before it shows it.
      if names.tidy(name) != name {
        return "Name what comes from the shelf, with no extra spaces or invisible characters."
      }
    }
  }

  none
}
