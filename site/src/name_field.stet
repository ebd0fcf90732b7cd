// A field for several names, which shows those that are saved as chips. It looks and works like
// the combobox's MultiSelect, which splits text by rules of its own and can't be told otherwise.
import ./name_list

// `replaced` is the chip that was removed or corrected, if one was.
pub data Change { replaced: Text?, entered: List<Text> }

pub view NameField(id: HtmlName, names: List<Text>, on.change: Change, ...input) {
  var typed = ""
  var corrected: Text? = none
  var announcement = ""
  live chips = names.filter(name => name != @corrected)
  live is_one_name = @corrected is some(name) and name_list.has_separator(name)

  // A correction that's been emptied isn't idle, or one Backspace too many would remove its name.
  live is_idle = @typed.is_empty() and @corrected is none

  fn report(change: Change) {
    @announcement = if change.entered.is_empty() and change.replaced is some(name) {
      "Removed: {name}"
    } else {
      "Added: {change.entered.join(", ")}"
    }

    on.change(change)
  }

  fn start_over(name: Text?) {
    @typed = name else ""
    @corrected = name
  }

  fn enter(text: Text) {
    entered = if @is_one_name and not text.is_blank() {
      [name_list.one_name(text)]
    } else {
      name_list.split(text)
    }

    is_change = if @corrected is some(name) { text != name } else { not entered.is_empty() }
    if is_change { report(Change { replaced: @corrected, entered }) }
    start_over(none)
  }

  fn correct(name: Text) {
    enter(@typed)
    start_over(name)
    Window.focus(id)
  }

  fn remove(name: Text) {
    report(Change { replaced: name, entered: [] })
    Window.focus(id)
  }

  // A pasted list is read here, since the field would lose its line breaks.
  fn paste(event: TextEvent) {
    (start, end) = event.selection else (@typed.size, @typed.size)
    text = "{@typed[..start]}{event.text}{@typed[end..]}"
    if @is_one_name or name_list.is_in_quotes(@typed[..start]) { return }
    if name_list.split(text).size > 1 {
      event.prevent_default()
      enter(text)
    }
  }

  // The field comes after the last chip.
  fn focus_chip(at: Int) {
    if at >= 0 {
      Window.focus(if at < @chips.size { "{id}-{at}" } else { id })
    }
  }

  <div class="multi-select" on.click={if event.target_is_self { Window.focus(id) }}>
    for at, name in @chips key name {
      // Pressing a chip doesn't leave the field, or what's entered then could move the chip.
      <span
        class="chip"
        on.mousedown={event.prevent_default()}
        on.keydown.left={focus_chip(at - 1)}
        on.keydown.right={focus_chip(at + 1)}
        on.keydown.backspace.prevent={correct(name)}
        on.keydown.delete.prevent={remove(name)}
      >
        <button type="button" class="plain" tabindex="-1" on.click={correct(name)}>{name}</button>
        <button
          type="button"
          id="{id}-{at}"
          class="plain chip-remove"
          tabindex="-1"
          aria-label="Remove: {name}"
          on.click={remove(name)}
        >
          "×"
        </button>
      </span>
    }
    <input
      id={id}
      autocomplete="off"
      value={edit @typed}
      on.input={
        if not (@is_one_name or event.is_composing) and name_list.is_ended(value) { enter(value) }
      }
      on.paste={paste(event)}
      on.blur={enter(@typed)}
      on.keydown={
        match event.key {
          "Enter" => enter(@typed)
          "Escape" if @corrected is not none => start_over(none)
          "ArrowLeft" if @is_idle => focus_chip(@chips.size - 1)
          "Backspace" if @is_idle and not event.repeat => correct(@chips.last() else return)
          else => return
        }
        event.prevent_default()
      }
      ...
    />
    <span class="sr-only" role="status">{@announcement}</span>
  </div>
}
