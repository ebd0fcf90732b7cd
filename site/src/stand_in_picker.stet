// Where the cook chooses what goes in an uncovered tin, while reviewing a menu.
import ../../share/lunch { Dish, DishName, StandIn, Tin }
import ../../share/names
import ../../share/stand_ins
import ../../share/taste { Marks }
import ../../src/days { Vote }
import ./words

// `was_allowed` tells a name that has been ruled out since it was typed from one that the cook is
// still typing, or has yet to be told about.
pub type Pick = dish(id: Text) | shelf(typed: Text, was_allowed: Bool) | empty

// An uncovered tin, and all that decides what may go in it.
pub type Gap { tin: Tin, marks: Marks, menu: List<Dish>, offered: List<Dish>, proposal: Dish? }

pub fn Gap.new(tin: Tin, menu: [Dish], vote: Vote) -> Gap {
  marks = vote.marks.get(tin.person_id) else panic("everyone in the household has marks")
  proposal = stand_ins.propose(menu, vote.eaters, marks)
  Gap { tin, marks, menu, offered: vote.dishes, proposal }
}

// The cook's pick stands while it's still allowed, and otherwise the proposal does.
pub fn Gap.standing(self, chosen: Pick?) -> Pick {
  if chosen is some(pick) and (pick is :shelf(_, false) or @allows(pick)) { return pick }
  if @proposal is some(dish) { :dish(dish.id) } else { :empty }
}

pub fn Gap.stand_in(self, pick: Pick) -> StandIn? {
  match pick {
    :dish(id) => StandIn.dish(try @menu.first_where(dish => dish.id == id))
    :shelf(typed, _) => StandIn.shelf(try DishName.of(names.tidy(typed)))
    :empty => none
  }
}

pub fn Gap.objection(self, pick: Pick) -> Text? {
  if pick is :empty { return none }
  stand_in = @stand_in(pick) else return "Name what {@tin.name} gets, in up to 40 characters."
  stand_ins.objection(Tin { ..@tin, stand_in }, @marks, @menu, @offered)
}

fn Gap.allows(self, pick: Pick) -> Bool { @objection(pick) is none }

fn option_for(pick: Pick) -> Text {
  match pick {
    :dish(id) => id
    :shelf(_, _) => "shelf"
    :empty => "empty"
  }
}

fn pick_for(option: Str) -> Pick {
  match option {
    "shelf" => :shelf("", false)
    "empty" => :empty
    else => :dish(option)
  }
}

pub view StandInPicker(gap: Gap, vote: Vote, chosen: Pick?, on.pick: Pick) {
  live name = gap.tin.name
  live pick = gap.standing(chosen)
  live likes = vote.eaters.first_where(eater => eater.id == gap.tin.person_id)?.likes else []
  live liked = vote.dishes.filter(dish => @likes.has(dish.id))

  <div class="picker">
    <small class="muted">
      if @liked.is_empty() { "Hasn't ticked anything" } else { "Ticked only {words.menu(@liked)}" }
    </small>
    <select
      aria-label="Stand-in for {@name}"
      value={option_for(@pick)}
      on.change={on.pick(pick_for(value))}
    >
      for dish in gap.menu if gap.allows(:dish(dish.id)) {
        <option value={dish.id}>{words.stand_in(:dish(dish))}</option>
      }
      <option value="shelf">"Something from the shelf"</option>
      <option value="empty">"Leave it empty"</option>
    </select>
    if @pick is :shelf(typed, _) {
      <input
        aria-label="From the shelf for {@name}"
        placeholder="Curd and banana"
        autocomplete="off"
        value={typed}
        on.input={on.pick(:shelf(value, gap.allows(:shelf(value, false))))}
      />
    } else if gap.proposal is none {
      <p class="alert warning">
        "No dish on this menu is allowed for {@name}, so this tin is empty."
      </p>
    }
  </div>
}
