// A dish's id is its name here.
fn offer(dishes: [(Str, Int)]) -> List<Dish> {
  dishes.map(((name, minutes)) => Dish { id: name, name, minutes })
}

// Each text has one person's ticks.
fn ticks(people: [Str]) -> List<Eater> {
  people.map(likes => Eater { id: "", name: "", likes: likes.words().list().map(id => Text(id)) })
}

fn suggested(dishes: [(Str, Int)], minutes: Int, people: [Str]) -> Text? {
  suggest(offer(dishes), minutes, ticks(people)).map(menu => menu.map(dish => dish.id).join(" "))
}

test "the most popular dish is left out when two others cover more people" {
  people: [Str] = ["pulao poha", "pulao poha", "poha", "pulao idli", "pulao idli", "idli"]
  expect suggested([("pulao", 20), ("poha", 20), ("idli", 20)], 40, people) == "poha idli"
}

test "a menu may take all of the cook's minutes, and not one more" {
  expect suggested([("poha", 15), ("pulao", 30)], 45, ["poha", "pulao"]) == "poha pulao"
  expect suggested([("poha", 15), ("pulao", 30)], 44, ["poha", "pulao"]) == "poha"
}

test "a tie goes to the quicker menu, then to fewer dishes, then to what was offered first" {
  people: [Str] = ["pulao poha", "pulao idli"]
  expect suggested([("poha", 10), ("idli", 10), ("pulao", 21)], 60, people) == "poha idli"
  expect suggested([("poha", 10), ("idli", 10), ("pulao", 20)], 60, people) == "pulao"
  expect suggested([("poha", 10), ("idli", 10)], 60, ["idli poha"]) == "poha"
}

test "a menu stops at three dishes, however much time there is" {
  dishes: [(Str, Int)] = [("a", 5), ("b", 9), ("c", 5), ("d", 5)]
  expect suggested(dishes, 600, ["a", "b", "c", "d"]) == "a c d"
}

test "nothing is suggested if nobody would be covered" {
  expect suggested([], 45, ["poha"]) is none
  expect suggested([("poha", 15)], 45, []) is none
  expect suggested([("poha", 15), ("biryani", 90)], 45, ["", "biryani"]) is none
}

test "the hint asks for the least time that would cover someone more" {
  dishes = offer([("poha", 15), ("pulao", 30), ("idli", 20)])
  slower = quickest_that_covers_more(dishes, ticks(["poha", "pulao", "idli"]), 1)
  expect title(slower else []) == "poha + idli"
}

test "the hint names the menu that would be suggested with that much time" {
  dishes: [(Str, Int)] = [("poha", 10), ("idli", 10), ("pulao", 20)]
  people: [Str] = ["pulao poha", "pulao idli"]
  expect title(quickest_that_covers_more(offer(dishes), ticks(people), 1) else []) == "pulao"
  expect suggested(dishes, 20, people) == "pulao"
}

// ## Against a search of every set of dishes

// With so few values, menus often tie.
type Quick = Int where 1 <= it <= 6
type Limit = Int where 1 <= it <= 18
type DishCount = Int where 0 <= it <= 8

// The model numbers the dishes, and takes each byte for a set of them.
data ModelMenu { numbers: List<Int>, covered: Int, minutes: Int }

fn members(set: u8) -> List<Int> { List.filled_by(8, i => i).filter(i => ((set >> i) & 1) == 1) }

// Gives every menu, however long it takes, with the best first.
fn search(times: [Quick], people: [u8]) -> List<ModelMenu> {
  var found = List<ModelMenu>()
  for number in 1..=255 {
    (set, numbers) = (u8(number), members(u8(number)))
    if numbers.size > 3 or numbers.any(i => i >= times.size) { continue }
    covered = people.count(likes => (likes & set) != 0)
    found.push(ModelMenu { numbers, covered, minutes: numbers.sum(i => times[i]) })
  }

  found.sorted_by(menu => (-menu.covered, menu.minutes, menu.numbers.size, menu.numbers[..]))
}

fn numbered_dishes(times: [Quick]) -> List<Dish> {
  List.filled_by(times.size, i => Dish { id: "{i}", name: "Dish", minutes: times[i] })
}

fn numbered_ticks(people: [u8]) -> List<Eater> {
  people.map(set => Eater { id: "", name: "", likes: members(set).map(i => "{i}") })
}

fn as_model(menu: [Dish], eaters: [Eater]) -> ModelMenu {
  Choice { dishes, covered, minutes, .. } = Choice(menu, eaters)
  numbers = dishes.map(dish => dish.id.to_int() else panic("the dishes are numbered"))
  ModelMenu { numbers, covered, minutes }
}

test "the suggestion and the comparison match a search of every set of dishes" (
  times: [Quick; 8],
  left_out: DishCount,
  limit: Limit,
  people: List<u8>,
) {
  for offered in [times[..], times[left_out..]] {
    (dishes, eaters) = (numbered_dishes(offered), numbered_ticks(people))
    fitting = search(offered, people).filter(menu => menu.minutes <= limit)
    expect best_first(dishes, limit, eaters).map(menu => as_model(menu, eaters)) == fitting

    best = suggest(dishes, limit, eaters)
    expect best.map(menu => as_model(menu, eaters)) == fitting.first_where(menu => menu.covered > 0)

    // The cook is never asked to make a dish that nobody ticked.
    expect (best else []).all(dish => eaters.any(eater => eater.likes.has(dish.id)))
  }

  expect all_menus(numbered_dishes(times)).size == 92
}

test "the hint matches a search that allows one more minute at a time" (
  times: [Quick; 8],
  limit: Quick,
  people: List<u8>,
) {
  (all, eaters) = (search(times, people), numbered_ticks(people))
  covered = all.first_where(menu => menu.minutes <= limit)?.covered else 0
  var expected: ModelMenu? = none
  for longer in limit + 1..=18 {
    expected = all.first_where(menu => menu.minutes <= longer and menu.covered > covered)
    if expected is not none { break }
  }

  hint = quickest_that_covers_more(numbered_dishes(times), eaters, covered)
  expect hint.map(menu => as_model(menu, eaters)) == expected
}
