// Skips some days for one person, or cancels their skips.
import time { Date }
import widgets/dialog
import ../../src/household { Member }
import ../../src/skips
import ./layout { Field }
import ./words

type Choice = skip | cancel

pub view SkipsDialog(member: Member, on.close) {
  live name = member.details.name
  var warning: Text? = none

  fn save(first: Date, last: Date, choice: Choice) {
    @warning = none
    too_late = match choice {
      :skip => await Server.skips.add(member.id, first, last)
      :cancel => await Server.skips.cancel(member.id, first, last)
    }

    if too_late.is_empty() {
      await on.close()
    } else {
      @warning = too_late_warning(@name, choice, too_late)
    }
  }

  <dialog.Dialog aria-label="Skip some days" on.close={on.close()}>
    <form key={member.id} on.submit={await save(form)}>
      <hgroup>
        <h2>"Skip some days for {@name}"</h2>
        <p>"They'll get no tin from the first day to the last, both included."</p>
      </hgroup>
      <Field label="First day" name="first" type="date" required/>
      <Field label="Last day" name="last" type="date" required/>
      if @warning is some(warning) { <p class="alert warning" role="alert">{warning}</p> }
      <footer>
        // Enter presses the first of these, so that has to be the one that skips.
        <button class="primary" name="choice" value="skip">"Skip these days"</button>
        <button name="choice" value="cancel">"Cancel skips"</button>
        <button type="button" class="ghost" on.click={on.close()}>"Close"</button>
      </footer>
    </form>
  </dialog.Dialog>
}

fn too_late_warning(name: Str, choice: Choice, days: [Date]) -> Text {
  (outcome, others) = match choice {
    :skip => ("still has a tin", "Any other days are skipped.")
    :cancel => ("still has no tin", "Any other skips in the range are cancelled.")
  }

  "{name} {outcome} on {words.dates(days)}, which the cook has already confirmed. {others}"
}
