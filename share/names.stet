// People and dishes are told apart by their names, so two that look the same count as one.
import unicode

// Names have the same key if they differ only in case, in extra spaces or in what can't be seen.
pub fn key(name: Str) -> Text {
  unicode.name_key(on_one_line(without(name, unicode.is_default_ignorable)))
}

pub fn are_same(a: Str, b: Str) -> Bool { key(a) == key(b) }

// Gives a typed name as it's saved, or "" if none of it can be seen. The invisible joiners stay,
// since Marathi spells some letters with them.
pub fn tidy(name: Str) -> Text {
  if key(name).is_empty() { "" } else { on_one_line(name) }
}

fn on_one_line(name: Str) -> Text {
  unicode.words(name)
    .map(word => without(word, letter => letter.is_unsafe_to_print()))
    .filter(word => not word.is_empty())
    .join(" ")
}

fn without(text: Str, is_dropped: fn(Char) -> Bool) -> Text {
  var kept = ""
  for letter in text.chars {
    if not is_dropped(letter) { kept.push_char(letter) }
  }

  kept
}
