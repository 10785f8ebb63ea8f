// Makes names safe to print. A name may hold anything, since it comes from a path or a survey.
import system
import unicode

// Whether it would pass for a plain space, or for nothing at all.
fn is_unseen(c: Char) -> Bool {
  (c.is_space() and c != ' ') or unicode.category(c) is :format
}

pub fn escape_unseen(text: Str) -> Text {
  var escaped = ""
  for c in text.chars {
    if is_unseen(c) {
      for byte in "{c}".bytes { escaped.add("\\x{byte.hex(2)}") }
    } else {
      escaped.push_char(c)
    }
  }

  escaped
}

// A location's or record's name as it's printed. One that wouldn't show as it is, or would read as
// two in a list, goes in quotes, with escapes, so that different names stay different.
pub fn label(name: Str) -> Text {
  is_plain = name == name.trim()
    and not name.starts_with("\"")
    and not name.contains(", ")
    and not name.chars.any(c => c.is_unsafe_to_print() or is_unseen(c))
  if is_plain { return name }

  // unquoted_line escapes what's unsafe, but not these two. quoted_line would cut a long name
  // short.
  escaped = system.unquoted_line(name.replace(`\`, `\\`).replace("\t", `\x09`))
  escape_unseen("\"{escaped}\"")
}

pub fn name_list(names: [Text]) -> Text {
  claim every name in names { result.contains(label(name)) }
  claim if names is [only] { result == label(only) }

  names.map(name => label(name)).join(", ")
}
