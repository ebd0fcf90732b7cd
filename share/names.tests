table Invisible    | text: Str {
  zero_width_space | "\u{200b}"
  joiner           | "\u{200d}"
  soft_hyphen      | "\u{ad}"
  direction_mark   | "\u{200e}"
  reversal         | "\u{202e}"
  filler           | "\u{3164}"
  control          | "\u{7}"
}

table Gap  | text: Str {
  space    | " "
  no_break | "\u{a0}"
  tab      | "\t"
  new_line | "\n"
}

type Disguise = capitals | invisible(Invisible, at: u8) | wider(Gap) | padded(Gap)

fn disguised(name: Str, disguises: [Disguise]) -> Text {
  var text = Text(name)
  for disguise in disguises {
    text = match disguise {
      :capitals => unicode.upper(text)
      :invisible(mark, at) => {
        start = text.first_bytes(Int(at) % (text.size + 1))
        "{start}{mark.text}{text[start.size..]}"
      }
      :wider(gap) => text.replace(" ", "{gap.text} ")
      :padded(gap) => "{gap.text}{text}{gap.text}"
    }
  }

  text
}

const different_names: List<Text> = ["Dadi Ma", "DadiMa", "Dadi", "Dádi", "दादी मा", "दादा मा", ""]

test "a name looks like its own disguises, and like no other name" (disguises: [Disguise; 4]) {
  for name in different_names {
    typed = disguised(name, disguises)
    expect different_names.filter(other => key(other) == key(typed)) == [name]
    expect key(tidy(typed)) == key(name) and tidy(tidy(typed)) == tidy(typed)
  }
}

test "a tidy name is on one line, and keeps its spelling" {
  expect tidy(" Isha:\tPoha\n\u{202e}Kabir \u{7} ") == "Isha: Poha Kabir"
  expect tidy("सुर्\u{200d}या") == "सुर्\u{200d}या"
  expect tidy(each(Invisible.all).text) == ""
}
