// How a path is spelled in a table, and read back from an owner's answer. The two have to agree.
import codec
import system
import unicode

fn spell_out(edit text: Text, part: Str) {
  for byte in system.raw_name_bytes(part) { text.add("\\x{Int(byte).hex(2)}") }
}

fn show_name(edit text: Text, name: Str) {
  (leading, rest) = unicode.split_prefix_where(name, char => char.is_space())
  (middle, trailing) = unicode.split_suffix_where(rest, char => char.is_space())
  spell_out(edit text, leading)
  for char in middle.chars {
    if char == '\\' {
      text.add(`\\`)
    } else if char.is_unsafe_to_print() or unicode.is_default_ignorable(char) {
      spell_out(edit text, "{char}")
    } else {
      text.push_char(char)
    }
  }

  spell_out(edit text, trailing)
}

// Shows a path so that no name can forge a line, steer the terminal or hide part of itself. No two
// are spelled the same, though some can look alike.
pub fn shown(path: Str) -> Text {
  var text = ""
  for name in path.split('/') {
    show_name(edit text, name)
    text.push('/')
  }

  _ = text.pop()
  text
}

// Undoes `shown`. Returns none if there's a stray backslash.
pub fn read_back(spelled: Str) -> Text? {
  typed = system.raw_name_bytes(spelled)
  var bytes = List<u8>(), at = 0
  while at < typed.size {
    if typed[at..].starts_with(`\\`) {
      bytes.push('\\')
      at += 2
    } else if typed[at..].starts_with(`\x`) {
      bytes.extend(try codec.from_hex(try typed.slice(at + 2, at + 4)))
      at += 4
    } else if typed[at] == '\\' {
      return none
    } else {
      bytes.push(typed[at])
      at += 1
    }
  }

  system.decode_file_name(bytes)
}

expect shown("é a\nb\\c\u{1b}") == `é a\x0ab\\c\x1b`
expect shown(system.decode_file_name([0xff, 'a'])) == `\xffa`
