// The menu that's suggested so far, and whom it leaves uncovered.
import avatar { Avatar }
import calls { Edit }
import icons { Icon }
import ../../share/lunch { Dish, Eater, Minutes }
import ../../src/days { Day, Vote }
import ../../src/menus { Choice }
import ../../src/offers
import ./tiffin { Tiffin }
import ./words

pub view Suggestion(day: Day, vote: Vote, on.choose: List<Text>) {
  live best = vote.suggestion

  <section class="card stack suggestion" aria-label="Suggested menu">
    <h2>"Suggested menu"</h2>
    <Tiffin dishes={@best.dishes}/>
    if @best.dishes.is_empty() {
      <p class="muted">{why_no_menu(vote)}</p>
    } else {
      <div class="gauges">
        <Gauge part={@best.covered} whole={vote.eaters.size} unit="covered"/>
        <Gauge part={@best.minutes} whole={vote.minutes} unit="minutes"/>
      </div>
      if @best.uncovered.is_empty() {
        <p class="alert success"><Icon name={icons.party_popper}/>"Something in every tiffin!"</p>
      }
    }
    if not @best.uncovered.is_empty() {
      <Uncovered eaters={@best.uncovered} dishes={vote.dishes}/>
    }
    if vote.with_more_time is some(slower) { <MoreTimeHint day={day} vote={vote} slower={slower}/> }
    if day.may_cook and not @best.dishes.is_empty() {
      <button class="primary review" on.click={on.choose(@best.dishes.map(dish => dish.id))}>
        "Review and confirm"
      </button>
    } else if not @best.dishes.is_empty() {
      <small class="muted">"This follows everyone's ticks until the cook confirms a menu."</small>
    }
  </section>
}

fn why_no_menu(vote: Vote) -> Text {
  if vote.eaters.is_empty() { return "Nobody is taking a tiffin on this day." }
  if vote.with_more_time is none {
    return "A menu will be suggested as soon as someone ticks a dish."
  }

  "None of the ticked dishes fits in {vote.minutes} min."
}

view Gauge(part: Int, whole: Int, unit: Str) {
  <div class="gauge">
    <p><b>"{part} of {whole}"</b>" {unit}"</p>
    <progress aria-label={unit} value={part} max={whole}></progress>
  </div>
}

view Uncovered(eaters: List<Eater>, dishes: List<Dish>) {
  <div class="uncovered">
    <h3>"Not covered"</h3>
    <ul>
      for eater in eaters {
        liked = dishes.filter(dish => eater.likes.has(dish.id))
        <li>
          <Avatar name={eater.name}/>
          <p>
            <b>{eater.name}</b>
            if liked.is_empty() {
              " hasn't ticked anything"
            } else {
              " ticked only {words.menu(liked)}"
            }
          </p>
        </li>
      }
    </ul>
  </div>
}

view MoreTimeHint(day: Day, vote: Vote, slower: Choice) {
  <div class="row hint">
    <p>
      "With {slower.minutes - vote.minutes} min more, {words.menu(slower.dishes)} "
      "would cover {slower.covered} of {vote.eaters.size}."
    </p>
    if day.may_cook and Minutes.of(slower.minutes) is some(minutes) {
      <button
        class="small"
        on.click={_ = await Server.offers.set_minutes(day.date, Edit.of(vote.minutes, minutes))}
      >
        "Allow {minutes} min"
      </button>
    }
  </div>
}
