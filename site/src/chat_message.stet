// A message about the day, to paste into the family's group chat.
import icons { Icon }
import widgets/toasts
import ../../share/lunch { Lunch }
import ../../src/days { Day, Vote }
import ./words

pub fn asking_for_ticks(day: Day, vote: Vote) -> Text {
  offer: Text = "On offer for {words.full_date(day.date)}: {words.menu(vote.dishes)}."
  silent = vote.eaters.filter(eater => eater.likes.is_empty()).map(eater => eater.name)
  if silent.is_empty() { offer } else { "{offer}\nStill to tick: {words.list(silent)}." }
}

pub fn listing_tins(day: Day, confirmed: Lunch) -> Text {
  lines = confirmed.tins.map(tin => "\n{tin.name}: {words.tin_contents(tin)}")
  "Tiffins for {words.full_date(day.date)}{lines.join("")}"
}

pub view CopyButton(message: Text) {
  <button
    class="small"
    on.click={
      if await Clipboard.write(message) {
        toasts.show("Copied. Paste it in the family chat.", kind: :success)
      } else {
        toasts.show("This browser wouldn't copy it.", kind: :error)
      }
    }
  >
    <Icon name={icons.message_circle}/>"Copy for the family chat"
  </button>
}
