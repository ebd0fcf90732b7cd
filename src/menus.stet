// Choosing a menu. Eight dishes make only 92 menus, so every one of them is compared.
import ../share/lunch { Dish, Eater, covered_count, total_minutes }

pub type Menu = List<Dish>

// A menu is one, two or three of the dishes, in the order that they were offered.
spec fn is_menu(menu: [Dish], dishes: [Dish]) -> Bool {
  any i in 0..dishes.size {
    menu == [dishes[i]]
      or (any j in i + 1..dishes.size {
        menu == [dishes[i], dishes[j]]
          or (any k in j + 1..dishes.size { menu == [dishes[i], dishes[j], dishes[k]] })
      })
  }
}

fn all_menus(dishes: [Dish]) -> List<Menu> {
  claim every menu: Menu { result.has(menu) == is_menu(menu, dishes) }

  var menus = List<Menu>()
  for i in 0..dishes.size {
    invariant every menu in menus { is_menu(menu, dishes) }
    invariant every a in 0..i { has_all_from(menus, dishes, a) }

    menus.push([dishes[i]])
    for j in i + 1..dishes.size {
      invariant every menu in menus { is_menu(menu, dishes) }
      invariant every a in 0..i { has_all_from(menus, dishes, a) }
      invariant menus.has([dishes[i]])
      invariant every b in i + 1..j { has_all_from_pair(menus, dishes, i, b) }

      menus.push([dishes[i], dishes[j]])
      for k in j + 1..dishes.size { menus.push([dishes[i], dishes[j], dishes[k]]) }
    }
  }

  menus
}

// These two say that `menus` has every menu that begins with this dish, or with this pair.
spec fn has_all_from(menus: [Menu], dishes: [Dish], i: Int) -> Bool {
  menus.has([dishes[i]])
    and (every j in i + 1..dishes.size { has_all_from_pair(menus, dishes, i, j) })
}

spec fn has_all_from_pair(menus: [Menu], dishes: [Dish], i: Int, j: Int) -> Bool {
  menus.has([dishes[i], dishes[j]])
    and (every k in j + 1..dishes.size { menus.has([dishes[i], dishes[j], dishes[k]]) })
}

fn that_fit(dishes: [Dish], minutes: Int) -> List<Menu> {
  claim every menu: Menu {
    result.has(menu) == (is_menu(menu, dishes) and total_minutes(menu) <= minutes)
  }

  all_menus(dishes).filter(menu => total_minutes(menu) <= minutes)
}

// The lower a menu's rank, the better it is.
fn rank(menu: [Dish], eaters: [Eater]) -> (Int, Int, Int) {
  (-covered_count(menu, eaters), total_minutes(menu), menu.size)
}

pub fn best_first(dishes: [Dish], minutes: Int, eaters: [Eater]) -> List<Menu> {
  // Just the menus that fit are listed, and none comes after a worse one.
  claim every menu: Menu { result.has(menu) == fits(menu, dishes, minutes) }
  claim every i in 1..result.size { is_at_least_as_good(result[i - 1], result[i], eaters) }

  that_fit(dishes, minutes).sorted_by(menu => rank(menu, eaters))
}

// Returns none if no menu that fits would cover anyone.
pub fn suggest(dishes: [Dish], minutes: Int, eaters: [Eater]) -> Menu? {
  claim is_the_suggestion(result else [], dishes, minutes, eaters)
  claim if result is some(best) { not best.is_empty() }

  found = try that_fit(dishes, minutes).min_by(menu => rank(menu, eaters))
  if covered_count(found, eaters) > 0 { found } else { none }
}

// The suggestion is a menu that fits, and somebody would eat it. No menu that fits is better. It
// has no dishes only if no menu that fits would cover anyone.
pub spec fn is_the_suggestion(best: [Dish], dishes: [Dish], minutes: Int, eaters: [Eater]) -> Bool {
  if best.is_empty() {
    return every other: Menu {
      if fits(other, dishes, minutes) { people_pleased(other, eaters) == 0 }
    }
  }

  fits(best, dishes, minutes)
    and people_pleased(best, eaters) > 0
    and (every other: Menu {
      if fits(other, dishes, minutes) { is_at_least_as_good(best, other, eaters) }
    })
}

spec fn fits(menu: [Dish], dishes: [Dish], minutes: Int) -> Bool {
  is_menu(menu, dishes) and time_taken(menu) <= minutes
}

// More people come first, then fewer minutes, and then fewer dishes.
spec fn is_at_least_as_good(menu: [Dish], other: [Dish], eaters: [Eater]) -> Bool {
  (ours, theirs) = (people_pleased(menu, eaters), people_pleased(other, eaters))
  if ours != theirs { return ours > theirs }
  if time_taken(menu) != time_taken(other) { return time_taken(menu) < time_taken(other) }
  menu.size <= other.size
}

// The claims do their own counting, so that they'd catch a slip in the code's.
spec fn time_taken(menu: [Dish]) -> Int { menu.sum(dish => dish.minutes) }

spec fn people_pleased(menu: [Dish], eaters: [Eater]) -> Int {
  eaters.count(eater => eater.is_covered(menu))
}

// Returns the quickest menu that covers more than this many people, however long it takes.
pub fn quickest_that_covers_more(dishes: [Dish], eaters: [Eater], covered: Int) -> Menu? {
  claim is_quickest_that_covers_more(result, dishes, eaters, covered)

  all_menus(dishes)
    .filter(menu => covered_count(menu, eaters) > covered)
    .min_by(menu => (total_minutes(menu), -covered_count(menu, eaters), menu.size))
}

pub spec fn is_quickest_that_covers_more(
  found: Menu?,
  dishes: [Dish],
  eaters: [Eater],
  covered: Int,
) -> Bool {
  menu = found else return every other: Menu {
    if is_menu(other, dishes) { people_pleased(other, eaters) <= covered }
  }

  is_menu(menu, dishes)
    and people_pleased(menu, eaters) > covered
    and (every other: Menu {
      if is_menu(other, dishes) and people_pleased(other, eaters) > covered {
        time_taken(menu) < time_taken(other)
          or (time_taken(menu) == time_taken(other) and is_at_least_as_good(menu, other, eaters))
      }
    })
}

// A menu, and how it would work out.
pub data Choice { dishes: List<Dish>, minutes: Int, covered: Int, uncovered: List<Eater> }

pub fn Choice.new(menu: [Dish], eaters: [Eater]) -> Choice {
  claim result.dishes == menu and result.is_true_for(eaters)

  // Just those who have nothing to eat are named, and everyone is either counted or named.
  claim every eater in eaters { result.uncovered.has(eater) != eater.is_covered(menu) }
  claim result.covered + result.uncovered.size == eaters.size

  Choice {
    dishes: menu,
    minutes: total_minutes(menu),
    covered: covered_count(menu, eaters),
    uncovered: eaters.filter(eater => not eater.is_covered(menu)),
  }
}

// Its figures and its names are those of its own dishes.
pub spec fn Choice.is_true_for(self, eaters: [Eater]) -> Bool {
  @minutes == time_taken(@dishes)
    and @covered == people_pleased(@dishes, eaters)
    and @uncovered == eaters.filter(eater => not eater.is_covered(@dishes))
}

// Gives "Poha + Thepla", as a table shows a menu.
pub fn title(menu: [Dish]) -> Text { menu.map(dish => "{dish.name}").join(" + ") }
