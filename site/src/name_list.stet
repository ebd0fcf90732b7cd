// Reads a list of names as someone has typed or pasted it. A separator ends a name, unless that's
// in double quotes. Only quotes around a whole name count, since one such as 6" sub has its own.
import unicode

const separators = ascii_set(",;\t\r\n")

pub fn has_separator(text: Str) -> Bool { text.bytes.any(byte => separators.has(byte)) }

pub fn split(text: Str) -> List<Text> { read_list(text).names }

// Whether more typing could put the end of this text inside a quoted name.
pub fn is_in_quotes(text: Str) -> Bool { read_list(text).is_in_quotes }

// Whether the text ends with a separator that has ended a name.
pub fn is_ended(text: Str) -> Bool { has_separator(text.last_bytes(1)) and not is_in_quotes(text) }

// Reads all of the text as one name, whatever separators it has.
pub fn one_name(text: Str) -> Text {
  name = unicode.trim(text)
  if quoting(name) is :closed(inside, "") { inside } else { name }
}

data Reading { names: List<Text> = [], is_in_quotes: Bool = false }

fn read_list(text: Str) -> Reading {
  var reading = Reading {}, rest = unicode.trim(text)
  while not rest.is_empty() {
    first = quoting(rest)
    if first is :closed(name, after) {
      reading.names.push(name)
      rest = after
    } else {
      if first is :unclosed { reading.is_in_quotes = true }
      (name, after) = rest.cut_in(separators)
      if not name.is_empty() { reading.names.push(unicode.trim(name)) }
      rest = unicode.trim(after else "")
    }
  }

  reading
}

// How the first name in a list is written.
type Quoting = unquoted | unclosed | closed(name: Str, after: Str)

// Quotes within the name may pair up, as in "Upma "hot", large". If its first quote has been
// closed and another opens, as in "Idli" and "vada", the first wasn't around the whole name.
fn quoting(list: Str) -> Quoting {
  inside = list.strip_prefix(`"`) else return :unquoted
  var depth = 1
  for at, byte in inside.bytes {
    if byte != '"' { continue }
    (before, after) = (inside[..at], inside[at + 1..])
    if unicode.trim(after.cut_in(separators).0).is_empty() {
      depth -= 1
      if depth <= 0 { return :closed(unicode.trim(before), unicode.trim(after)) }
    } else if before.is_empty() or before.ends_with(" ") or has_separator(before.last_bytes(1)) {
      if depth <= 0 { return :unquoted }
      depth += 1
    } else {
      depth -= 1
    }
  }

  :unclosed
}
