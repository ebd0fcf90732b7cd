// What may go in the tin of someone whom the menu doesn't cover.
import ./lunch { Dish, Tin }
import ./names
import ./taste { Marks }

// Says why a tin can't have its stand-in, or gives none if it can. `marks` are its owner's.
pub fn objection(tin: Tin, marks: Marks, menu: [Dish], offered: [Dish]) -> Text? {
  stand_in = try tin.stand_in
  if not tin.dishes.is_empty() {
    return "{tin.name} is covered by this menu, so can't have a stand-in."
  }

  if marks.has(stand_in.dish_name(), :never) {
    return "{stand_in.dish_name()} is marked \"never\" for {tin.name}."
  }

  match stand_in {
    :dish(dish) => if not menu.has(dish) { return "{dish.name} isn't on this menu." }
    :shelf(name) => {
      if offered.first_where(dish => names.key(dish.name) == names.key(name)) is some(twin) {
        return "{twin.name} is on offer that day, so it can't come from the shelf."
      }

      // What the cook saw is saved exactly, so the page tidies the name before it shows it.
      if names.tidy(name) != name {
        return "Name what comes from the shelf, with no extra spaces or invisible characters."
      }
    }
  }

  none
}
