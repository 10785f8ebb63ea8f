// Makes names safe to print. A name may hold anything, since it comes from a path or a survey.
import system
import unicode

// Whether it would pass for a plain space, or for nothing at all.
fn is_unseen(c: Char) -> Bool {
  (c.is_space() and c != ' ') or unicode.category(c) is :format
}

fn add_escaped_bytes(edit text: Text, c: Char) {
  for byte in "{c}".bytes { text.add("\\x{byte.hex(2)}") }
}

// For a library's message, which has quoted its path but left these characters as they are.
pub fn escape_unseen(text: Str) -> Text {
  var escaped = ""
  for c in text.chars {
    if is_unseen(c) { add_escaped_bytes(edit escaped, c) } else { escaped.push_char(c) }
  }

  escaped
}

// Whether the name wouldn't show as it is, would pass for a quoted one, or would read as two in a
// list.
fn needs_quotes(name: Str) -> Bool {
  name != name.trim()
    or name.starts_with("\"")
    or name.contains(", ")
    or name.chars.any(c => c.is_unsafe_to_print() or is_unseen(c))
}

// A backslash is doubled, so that it can't pass for an escape. A `"` is left as it is.
fn quote(name: Str) -> Text {
  // A name that begins as JSON does has that brace escaped, as `system.unquoted_line` would do.
  (opening, rest) = if name.starts_with(`{"`) { (`"\x7b`, name[1..]) } else { (`"`, name) }

  var quoted: Text = opening
  for c in rest.chars {
    if c == '\\' {
      quoted.add(`\\`)
    } else if is_unseen(c) {
      add_escaped_bytes(edit quoted, c)
    } else if c.is_unsafe_to_print() {
      // This gives `\x1b` for a control character, and `\x{d6}` for a byte that isn't UTF-8.
      quoted.add("{system.unquoted_line("{c}")}")
    } else {
      quoted.push_char(c)
    }
  }

  quoted + "\""
}

// A location's or record's name as it's printed. Different names stay different.
pub fn label(name: Str) -> Text {
  if needs_quotes(name) { quote(name) } else { name }
}

pub fn name_list(names: [Text]) -> Text {
  claim every name in names { result.contains(label(name)) }
  claim if names is [only] { result == label(only) }

  names.map(name => label(name)).join(", ")
}
