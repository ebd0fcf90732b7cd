// Reads a list of names as someone has typed or pasted it. A separator ends a name, unless that's
// in double quotes. Only quotes around a whole name count, since one such as 6" sub has its own.
import unicode

const separators = ascii_set(",;\t\r\n")

pub fn has_separator(text: Str) -> Bool { text.bytes.any(byte => separators.has(byte)) }

pub fn split(text: Str) -> List<Text> { read_list(text).names }

// Whether more typing could put the end of this text inside a quoted name.
pub fn is_in_quotes(text: Str) -> Bool { read_list(text).is_in_quotes }

// Whether the text ends with a separator that has ended a name.
pub fn is_ended(text: Str) -> Bool { has_separator(text.last_bytes(1)) and not is_in_quotes(text) }

// Reads all of the text as one name, whatever separators it has.
pub fn one_name(text: Str) -> Text {
  name = unicode.trim(text)
  if quoting(name) is :closed(inside, "") { inside } else { name }
}

data Reading { names: List<Text> = [], is_in_quotes: Bool = false }

fn read_list(text: Str) -> Reading {
  var reading = Reading {}, rest = unicode.trim(text)
  while not rest.is_empty() {
    first = quoting(rest)
    if first is :closed(name, after) {
      reading.names.push(name)
      rest = after
    } else {
      if first is :unclosed { reading.is_in_quotes = true }
      (name, after) = rest.cut_in(separators)
      if not name.is_empty() { reading.names.push(unicode.trim(name)) }
      rest = unicode.trim(after else "")
    }
  }

  reading
}

// How the first name in a list is written.
type Quoting = unquoted | unclosed | closed(name: Str, after: Str)

// Quotes within the name may pair up, as in "Upma "hot", large", so this counts those that are
// open. An inch mark, as in "6" sub", looks like a closing quote, so the count can go below zero.
fn quoting(list: Str) -> Quoting {
  inside = list.strip_prefix(`"`) else return :unquoted
  var open_quotes = 1
  for at, byte in inside.bytes {
    if byte != '"' { continue }
    (before, after) = (inside[..at], inside[at + 1..])
    match role_of_quote(before, after) {
      // The first quote is closed, as in "Idli" and "vada", so it wasn't around the whole name.
      :opens if open_quotes <= 0 => return :unquoted
      :opens => open_quotes += 1
      :may_end_name if open_quotes <= 1 => return :closed(unicode.trim(before), unicode.trim(after))
      :may_end_name | :closes => open_quotes -= 1
    }
  }

  :unclosed
}

type QuoteRole =
  | may_end_name  // Only spaces come between it and a separator, or the end of the list.
  | opens         // It starts a word, and the name goes on.
  | closes        // It's within a word or ends one, and the name goes on.

// A straight quote looks the same whatever it does, so this goes by the text on each side of it.
fn role_of_quote(before: Str, after: Str) -> QuoteRole {
  if unicode.trim(after.cut_in(separators).0).is_empty() { return :may_end_name }
  starts_word = before.is_empty() or before.ends_with(" ") or has_separator(before.last_bytes(1))
  if starts_word { :opens } else { :closes }
}
