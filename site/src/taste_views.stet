// Each person's tastes, on the household's list.
import calls
import widgets/combobox
import widgets/dialog
import ../../share/lunch { DishName }
import ../../share/taste { Mark, max_tastes }
import ../../src/household { Member }
import ../../src/tastes
import ./words

fn names_marked(member: Member, mark: Mark) -> List<DishName> {
  member.tastes.filter(taste => taste.mark == mark).map(taste => taste.name)
}

pub view TasteLines(member: Member) {
  for mark in Mark.all {
    marked = names_marked(member, mark).map(name => Text(name))
    if not marked.is_empty() {
      <small class="tastes">"{words.mark(mark)}: {words.list(marked)}"</small>
    }
  }
}

pub view TastesDialog(member: Member, on.close) {
  <dialog.Dialog aria-label="Tastes" on.close={on.close()}>
    <div class="stack">
      <hgroup>
        <h2>"{member.details.name}'s tastes"</h2>
        <p>
          "{member.tastes.size} of {max_tastes} dishes. Type a name and press Enter to save it."
        </p>
      </hgroup>
      <MarkField member={member} mark={:usually}>
        "These count as ticked whenever they're offered."
      </MarkField>
      <MarkField member={member} mark={:never}>
        "These are kept out of their tin. That goes by name alone, and not by ingredients."
      </MarkField>
      <footer><button class="primary" on.click={on.close()}>"Done"</button></footer>
    </div>
  </dialog.Dialog>
}

view MarkField(member: Member, mark: Mark, children: view()) {
  live marked = names_marked(member, mark)

  <div class="field">
    <label for="tastes-{mark.name}">{words.mark(mark)}</label>
    <combobox.MultiSelect
      id="tastes-{mark.name}"
      allows_custom={true}
      options={[]}
      no_options=""
      chosen={@marked.map(name => combobox.Option { value: name, label: name })}
      on.change={save(member.id, mark, @marked, value.map(option => option.value))}
    />
    <small class="muted">children()</small>
  </div>
}

// This isn't the view's own, so that a name is still saved, or its refusal shown, once the dialog
// has closed.
action save(person_id: Text, mark: Mark, shown: List<DishName>, typed: List<Text>) {
  queue if running

  wanted = typed.map(name => {
    DishName.of(name) else fail calls.invalid("Name the dish in up to 40 characters.")
  })

  // Only the differences are sent, so that a mark which someone else has just made isn't undone.
  // Names are cleared first, or one on a full list couldn't be corrected.
  for name in shown {
    if not wanted.has(name) { await Server.tastes.clear(person_id, name, mark) }
  }

  for name in wanted {
    if not shown.has(name) { await Server.tastes.set(person_id, name, mark) }
  }
}
