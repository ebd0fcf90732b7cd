// A drawing of a steel tiffin, with a dish in each tier from the bottom up.
import ../../share/lunch { Dish, tiers }
import ./dish_picture { DishPicture }

pub view Tiffin(dishes: List<Dish>) {
  <div class="tiffin">
    <div class="handle"></div>
    <div class="lid"></div>
    for _ in dishes.size..tiers { <div class="tier spare"></div> }
    for dish in dishes {
      <div class="tier"><DishPicture name={dish.name}/><b>{dish.name}</b></div>
    }
  </div>
}
