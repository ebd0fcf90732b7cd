// Generated races between ticks, skips, marks, changes to the offer and confirmations, in a
// household of one.
import calls { ExportCall, Seen }
import concurrency_check { Timing }
import tasks
import server/scenarios { TestClient }
import ../share/lunch { Dish, Lunch, StandIn, Tin }
import ../share/taste { Mark }
import ./days
import ./helpers { march, mark, monday, play, signed_in, skipped, tuesday }
import ./kitchen
import ./offers
import ./skips
import ./tastes
import ./ticks { TickBox }

with scenarios

type Food = poha | upma

// The menu that's confirmed is always poha, and the only tin is the cook's.
type TinState = no_tin | empty | filled | poha_stands_in | upma_from_shelf

type Step =
  | tick(Food)
  | untick(Food)
  | skip
  | skip_days
  | cancel_skips
  | mark(Food, Mark)
  | clear(Food, shown: Mark)
  | correct(Food, shown: Mark, to: Food)
  | remove(Food)
  | confirm(TinState)

data Kitchen { cook: TestClient, cook_id: Text, dishes: List<Dish> }

fn Kitchen.new() -> Kitchen {
  cook = signed_in("cook")
  cook.send(Server.offers.start(tuesday, 45))
  for food in Food.all { cook.send(Server.offers.add_dish(tuesday, food.name, 15)) }
  day = cook.send(Server.days.day(tuesday))
  :voting(vote) = day.stage else panic("that day isn't open")
  Kitchen { cook, cook_id: day.voices[0].id, dishes: vote.dishes }
}

fn Kitchen.lunch(self, state: TinState) -> Lunch {
  menu: List<Dish> = [@dishes[0]]
  stand_in: StandIn? = match state {
    :poha_stands_in => StandIn.dish(@dishes[0])
    :upma_from_shelf => StandIn.shelf("Upma")
    else => none
  }

  dishes = menu.filter(_ => state is :filled)
  tin = Tin { person_id: @cook_id, name: "Cook", dishes, stand_in }
  Lunch { menu, tins: if state is :no_tin { [] } else { [tin] } }
}

fn Kitchen.box(self, food: Food) -> TickBox {
  TickBox { date: tuesday, person_id: @cook_id, dish_id: @dishes[Int(food)].id }
}

fn Kitchen.accepts(self, step: Step) -> Bool {
  match step {
    :tick(food) => @is_accepted(Server.ticks.set(@box(food), true))
    :untick(food) => @is_accepted(Server.ticks.set(@box(food), false))
    :skip => @is_accepted(Server.ticks.set_wants_tiffin(@cook_id, tuesday, false))
    :skip_days => @is_accepted(Server.skips.add(@cook_id, monday, march(3)))
    :cancel_skips => @is_accepted(Server.skips.cancel(@cook_id, monday, march(3)))
    :mark(food, mark) => @is_accepted(Server.tastes.set(@cook_id, food.name.upper_ascii(), mark))
    :clear(food, shown) => @is_accepted(Server.tastes.clear(@cook_id, food.name, shown))
    :correct(food, shown, to) =>
      @is_accepted(Server.tastes.correct(@cook_id, food.name, shown, [to.name]))
    :remove(food) => @is_accepted(Server.offers.remove_dish(tuesday, Seen.of(@dishes[Int(food)])))
    :confirm(seen) => @is_accepted(Server.kitchen.confirm(tuesday, Seen.of(@lunch(seen))))
  }
}

// A broken rule would give a 500, which isn't a refusal.
fn Kitchen.is_accepted<T: Owned>(self, call: ExportCall<T>) -> Bool {
  status = @cook.post_call(call).status()
  expect status < 500
  status == 200
}

// What the day shows in the end.
type Ending =
  | voting(offered: List<Food>, ticked: List<Food>?)
  | confirmed(TinState, has_warning: Bool)

fn Kitchen.ending(self) -> Ending {
  match @cook.send(Server.days.day(tuesday)).stage {
    :voting(vote) => :voting(
      Food.all.filter(food => vote.dishes.has(@dishes[Int(food)])),
      vote.eaters.first()
        .map(eater => Food.all.filter(food => eater.likes.has(@box(food).dish_id))),
    )
    :confirmed(packing) => :confirmed(
      TinState.all.first_where(state => @lunch(state) == packing.lunch)
        else panic("nobody confirmed that lunch"),
      not packing.warnings.is_empty(),
    )
    :unplanned => panic("the offer has gone")
  }
}

// ## Against a model that takes one step at a time

data Model {
  is_offered: [Bool; 2] = [true, true],
  is_ticked: [Bool; 2] = [false, false],
  is_unticked: [Bool; 2] = [false, false],
  marks: [Mark?; 2] = [none, none],
  wants_tiffin: Bool = false,  // The cook's habit is to take none.
  is_skipped: Bool = false,
  skips_other_days: Bool = false,
  confirmed: TinState? = none,
}

table counts(mark: Mark?, is_ticked: Bool, is_unticked: Bool) -> Bool {
  some(:never)   | _    | _     => false
  some(:usually) | _    | false => true
  _              | true | _     => true
  _              | _    | _     => false
}

fn Model.likes(self, food: Food) -> Bool {
  counts(@marks[Int(food)], @is_ticked[Int(food)], @is_unticked[Int(food)])
}

fn Model.never_eats(self, tin: TinState) -> Bool {
  match tin {
    :no_tin | :empty => false
    :filled | :poha_stands_in => @marks[0] == :never
    :upma_from_shelf => @marks[1] == :never
  }
}

fn Model.accepts(edit self, step: Step) -> Bool {
  if @confirmed is not none
      and step is not :mark(_, _) | :clear(_, _) | :correct(_, _, _) | :skip_days | :cancel_skips {
    return false
  }

  match step {
    :tick(food) | :untick(food) => {
      if not @is_offered[Int(food)] { return false }
      if step is :tick(_) and @marks[Int(food)] == :never { return false }
      @is_ticked[Int(food)] = step is :tick(_)
      @is_unticked[Int(food)] = step is :untick(_)
      if step is :tick(_) { (@wants_tiffin, @is_skipped) = (true, false) }
    }
    :skip => (@wants_tiffin, @is_skipped) = (false, true)
    :skip_days => {
      @skips_other_days = true
      if @confirmed is none { (@wants_tiffin, @is_skipped) = (false, true) }
    }
    :cancel_skips => {
      @skips_other_days = false
      if @confirmed is none { @is_skipped = false }
    }
    :mark(food, mark) => @marks[Int(food)] = mark
    :clear(food, shown) => if @marks[Int(food)] == shown { @marks[Int(food)] = none }
    :correct(food, shown, to) => {
      if @marks[Int(food)] == shown { @marks[Int(food)] = none }
      if to != food or @marks[Int(food)] is none { @marks[Int(to)] = shown }
    }
    :remove(food) => @is_offered[Int(food)] = false
    :confirm(seen) => {
      is_uncovered = @wants_tiffin and not @likes(:poha)
      is_right = match seen {
        :no_tin => not @wants_tiffin
        :filled => @wants_tiffin and @likes(:poha)
        :empty | :poha_stands_in => is_uncovered
        :upma_from_shelf => is_uncovered and not @is_offered[1]
      }

      if not is_right or @never_eats(seen) or not @is_offered[0] { return false }
      @confirmed = seen
    }
  }

  true
}

fn Model.ending(self) -> Ending {
  if @confirmed is some(tin) { return :confirmed(tin, @never_eats(tin)) }
  offered = Food.all.filter(food => @is_offered[Int(food)])
  ticked = offered.filter(food => @likes(food))
  :voting(offered, if @wants_tiffin { ticked } else { none })
}

fn Model.skipped(self) -> List<Int> {
  [1, 2, 3].filter(day => if day == 2 { @is_skipped } else { @skips_other_days })
}

// A race is too short to get far, so this takes more steps, and looks at the day after each.
test "one phone gets the model's answers" (steps: [Step; 12], last: [Step; 4]) {
  set_time_limit(3m)
  play(() => {
    home = Kitchen()
    var model = Model {}
    confirmations = TinState.all.reversed().map(tin => Step.confirm(tin))
    for step in steps.filter(it => it is not :confirm(_) | :remove(:poha)) + confirmations + last {
      expect home.accepts(step) == model.accepts(step)
      expect home.ending() == model.ending() and skipped(home.cook, "Cook") == model.skipped()
    }
  })
}

// A request with no step looks at the day.
type Answer = accepted(Bool) | saw(Ending, skipped: List<Int>)

test "three phones at once get the answers of some order of their steps" (phones: [[Step; 2]; 3]) {
  set_time_limit(3m)
  play(() => {
    home = Kitchen()
    var records = tasks.map(phones, steps => steps.map(step => {
      concurrency_check.call(some(step), Timing {}, _ => Answer.accepted(home.accepts(step)))
    }))

    records.push([
      concurrency_check.call(
        none,
        Timing {},
        _ => Answer.saw(home.ending(), skipped(home.cook, "Cook")),
      ),
    ])
    unexplained = concurrency_check.find_violation(
      Model {},
      concurrency_check.merge(records),
      (edit model, call) => {
        expected: Answer = if call.request is some(step) {
          :accepted(model.accepts(step))
        } else {
          :saw(model.ending(), model.skipped())
        }

        call.result == expected
      },
    )

    expect unexplained is none
  })
}
