// Notes to the cook.
import drafts
import editing { Draft }
import icons { Icon }
import time { Date }
import ../../src/days { Day, Voice }
import ../../src/notes { Note, NoteText }

// Shows the note about one person's tin, with a way to change it if the user speaks for them.
pub view TinNote(day: Day, person_id: Text) {
  live text: NoteText = day.notes.first_where(note => note.person_id == person_id)?.text else ""
  live voice = day.voices.first_where(it => it.id == person_id and day.date >= day.today)
  var is_editing = drafts.exists(draft_name(day.date, person_id))

  if @is_editing and @voice is some(voice) {
    <NoteForm date={day.date} voice={voice} text={@text} on.close={@is_editing = false}/>
  } else {
    if not @text.is_empty() { <p class="note">{@text}</p> }
    if @voice is some(voice) {
      verb = if @text.is_empty() { "Add a note" } else { "Edit the note" }
      <button
        class="ghost small"
        aria-label="{verb} on {voice.name}'s tin"
        on.click={@is_editing = true}
      >
        <Icon name={icons.sticky_note}/>
        {verb}
        if not day.may_cook { " for the cook" }
      </button>
    }
  }
}

// The first slash lets the draft follow its day from "/" to "/days/…".
fn draft_name(date: Date, person_id: Str) -> Text { "/notes/{date}/{person_id}" }

view NoteForm(date: Date, voice: Voice, text: NoteText, on.close) {
  var draft = Draft<NoteText>.of(text)

  <form
    edits={edit @draft}
    key={voice.id}
    on.submit={
      await Server.notes.write(date, voice.id, form)
      on.close()
    }
  >
    <label>
      "Note for the cook"
      <textarea value={edit @draft} placeholder="Less chilli, please" autofocus></textarea>
    </label>
    <small class="muted">
      if voice.is_me {
        "Only you and the cook can read it."
      } else {
        "Only the cook and {voice.name}'s helper can read it."
      }
    </small>
    <drafts.Autosave name={draft_name(date, voice.id)}/>
    <div class="row">
      <button class="primary">"Save note"</button>
      <button
        type="button"
        class="ghost"
        on.click={
          form.reset()
          on.close()
        }
      >
        "Cancel"
      </button>
    </div>
  </form>
}

pub view NoteList(notes: List<Note>) {
  for note in notes { <p class="note"><b>"{note.name}: "</b>{note.text}</p> }
}
