// Each person's tastes, on the household's list.
import calls
import widgets/dialog
import ../../share/lunch { DishName }
import ../../share/taste { Mark, max_tastes }
import ../../src/household { Member }
import ../../src/tastes
import ./name_field { Change, NameField }
import ./words

fn names_marked(member: Member, mark: Mark) -> List<Text> {
  member.tastes.filter(taste => taste.mark == mark).map(taste => Text(taste.name))
}

pub view TasteLines(member: Member) {
  for mark in Mark.all {
    marked = names_marked(member, mark)
    if not marked.is_empty() {
      <small class="tastes">"{words.mark(mark)}: {words.list(marked)}"</small>
    }
  }
}

pub view TastesDialog(member: Member, on.close) {
  <dialog.Dialog aria-label="Tastes" on.close={on.close()}>
    <div class="stack">
      <hgroup>
        <h2>"{member.details.name}'s tastes"</h2>
        <p>
          "{member.tastes.size} of {max_tastes} dishes. Type a name and press Enter to save it."
        </p>
        <p>`If a name has a comma, put it in double quotes: "Dal, rice".`</p>
      </hgroup>
      <MarkField member={member} mark={:usually}>
        "These count as ticked whenever they're offered."
      </MarkField>
      <MarkField member={member} mark={:never}>
        "These are kept out of their tin. That goes by name alone, and not by ingredients."
      </MarkField>
      <footer><button class="primary" on.click={on.close()}>"Done"</button></footer>
    </div>
  </dialog.Dialog>
}

view MarkField(member: Member, mark: Mark, children: view()) {
  <div class="field">
    <label for="tastes-{mark.name}">{words.mark(mark)}</label>
    <NameField
      id="tastes-{mark.name}"
      autofocus={mark is :usually}
      names={names_marked(member, mark)}
      on.change={save(member.id, mark, value)}
    />
    <small class="muted">children()</small>
  </div>
}

fn dish_name(text: Str) -> DishName {
  DishName.of(text) else fail calls.invalid("Name the dish in up to 40 characters.")
}

// This isn't the view's own, so that a name is still saved, or its refusal shown, once the dialog
// has closed.
action save(person_id: Text, mark: Mark, change: Change) {
  queue if running

  entered = change.entered.map(text => dish_name(text))
  match change.replaced.map(text => dish_name(text)) {
    none => for name in entered { await Server.tastes.set(person_id, name, mark) }
    some(name) if entered.is_empty() => await Server.tastes.clear(person_id, name, mark)
    some(name) => await Server.tastes.correct(person_id, name, mark, entered)
  }
}
