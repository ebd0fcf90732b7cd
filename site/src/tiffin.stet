// A drawing of a steel tiffin, with a dish in each tier from the bottom up.
import ../../share/lunch { Dish, StandIn, tiers }
import ./dish_picture { DishPicture }
import ./words

pub view Tiffin(dishes: List<Dish>, stand_in: StandIn? = none) {
  live filled = if stand_in is none { dishes.size } else { dishes.size + 1 }

  <div class="tiffin">
    <div class="handle"></div>
    <div class="lid"></div>
    for _ in @filled..tiers { <div class="tier spare"></div> }
    for dish in dishes {
      <div class="tier"><DishPicture name={dish.name}/><b>{dish.name}</b></div>
    }
    if stand_in is some(filler) {
      <div class="tier">
        <DishPicture name={filler.dish_name()}/><b>{words.stand_in(filler)}</b>
      </div>
    }
  </div>
}
