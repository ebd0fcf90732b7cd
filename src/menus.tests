// A dish's id is its name here.
fn offer(dishes: [(Str, Int)]) -> List<Dish> {
  dishes.map(((name, minutes)) => Dish { id: name, name, minutes })
}

// Each text has one person's ticks.
fn ticks(people: [Str]) -> List<Eater> {
  people.map(likes => Eater { id: "", name: "", likes: likes.words().list().map(id => Text(id)) })
}

fn suggested(dishes: [(Str, Int)], minutes: Int, people: [Str]) -> Text? {
  suggest(offer(dishes), minutes, ticks(people)).map(menu => menu.map(dish => dish.id).join(" "))
}

test "the most popular dish is left out when two others cover more people" {
  people: [Str] = ["pulao poha", "pulao poha", "poha", "pulao idli", "pulao idli", "idli"]
  expect suggested([("pulao", 20), ("poha", 20), ("idli", 20)], 40, people) == "poha idli"
}

test "a menu may take all of the cook's minutes, and not one more" {
  expect suggested([("poha", 15), ("pulao", 30)], 45, ["poha", "pulao"]) == "poha pulao"
  expect suggested([("poha", 15), ("pulao", 30)], 44, ["poha", "pulao"]) == "poha"
}

test "a tie goes to the quicker menu, then to fewer dishes, then to what was offered first" {
  people: [Str] = ["pulao poha", "pulao idli"]
  expect suggested([("poha", 10), ("idli", 10), ("pulao", 21)], 60, people) == "poha idli"
  expect suggested([("poha", 10), ("idli", 10), ("pulao", 20)], 60, people) == "pulao"
  expect suggested([("poha", 10), ("idli", 10)], 60, ["idli poha"]) == "poha"
}

test "a menu stops at three dishes, however much time there is" {
  dishes: [(Str, Int)] = [("a", 5), ("b", 9), ("c", 5), ("d", 5)]
  expect suggested(dishes, 600, ["a", "b", "c", "d"]) == "a c d"
}

test "nothing is suggested if nobody would be covered" {
  expect suggested([], 45, ["poha"]) is none
  expect suggested([("poha", 15)], 45, []) is none
  expect suggested([("poha", 15), ("biryani", 90)], 45, ["", "biryani"]) is none
}

test "the hint asks for the least time that would cover someone more" {
  dishes = offer([("poha", 15), ("pulao", 30), ("idli", 20)])
  slower = quickest_that_covers_more(dishes, ticks(["poha", "pulao", "idli"]), 1)
  expect title(slower else []) == "poha + idli"
}

type Quick = Int where 1 <= it <= 6

// The model numbers the dishes, and takes each byte for a set of them.
test "the suggestion matches a search of every set of dishes" (
  times: [Quick; 8],
  limit: Quick,
  people: List<u8>,
) {
  dishes = List.filled_by(8, i => Dish { id: "{i}", name: "Dish", minutes: times[i] })
  eaters = people.map(set => Eater { id: "", name: "", likes: members(set).map(i => "{i}") })
  var best = (0, 0)
  for number in 1..=255 {
    set = u8(number)
    score = (-people.count(likes => (likes & set) != 0), members(set).sum(i => times[i]))
    if members(set).size <= 3 and score.1 <= limit * 2 and score < best { best = score }
  }

  menu = suggest(dishes, limit * 2, eaters) else []
  expect (-covered_count(menu, eaters), total_minutes(menu)) == best
  expect all_menus(dishes).size == 92

  // The cook is never asked to make a dish that nobody ticked.
  expect menu.all(dish => eaters.any(eater => eater.likes.has(dish.id)))
}

fn members(set: u8) -> List<Int> { List.filled_by(8, i => i).filter(i => ((set >> i) & 1) == 1) }
