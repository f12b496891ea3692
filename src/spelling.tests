// Unicode's Default_Ignorable_Code_Point, from DerivedCoreProperties.txt.
fn is_invisible(char: Char) -> Bool {
  Int(char) is 0xad | 0x34f | 0x61c | 0x115f..=0x1160 | 0x17b4..=0x17b5 | 0x180b..=0x180f
    | 0x200b..=0x200f | 0x202a..=0x202e | 0x2060..=0x206f | 0x3164 | 0xfe00..=0xfe0f | 0xfeff
    | 0xffa0 | 0xfff0..=0xfff8 | 0x1bca0..=0x1bca3 | 0x1d173..=0x1d17a | 0xe0000..=0xe0fff
}

// Unicode's White_Space, from PropList.txt.
fn is_white(char: Char) -> Bool {
  Int(char) is 0x9..=0xd | 0x20 | 0x85 | 0xa0 | 0x1680 | 0x2000..=0x200a | 0x2028..=0x2029 | 0x202f
    | 0x205f | 0x3000
}

// Returns the bytes that someone would name by typing what they can see of a shown path.
fn retyped(path: Str) -> List<u8> {
  var visible = ""
  for char in path.chars {
    if not is_invisible(char) { visible.push_char(char) }
  }

  typed =
    visible.split('/').map(name => copy unicode.trim_where(name, is_white)).join("/").into_bytes()
  var bytes = List<u8>(), at = 0
  while at < typed.size {
    if typed[at..].starts_with(`\x`) {
      bytes.extend(codec.from_hex(typed[at + 2..at + 4]) else panic("two digits follow"))
      at += 4
    } else {
      bytes.push(typed[at])
      at += if typed[at] == '\\' { 2 } else { 1 }
    }
  }

  bytes
}

const pieces: List<Text> = [
  "a",
  "é",
  "/",
  " ",
  "\t",
  "\u{a0}",
  "\u{3000}",
  "\u{200b}",
  "\u{fe0f}",
  `\`,
  "x20",
  system.decode_file_name([0xa0]),
]

test "whoever retypes a shown path gets that very path" {
  start = pieces[each(0..pieces.size)]
  for second in pieces {
    for third in pieces {
      for fourth in pieces {
        path = start + second + third + fourth
        expect retyped(shown(path)) == system.raw_name_bytes(path)
        expect read_back(shown(path)) == path
      }
    }
  }
}

test "a path of any bytes is retyped and read back as that very path" (bytes: List<u8>) {
  expect retyped(shown(system.decode_file_name(bytes))) == bytes
  expect read_back(shown(system.decode_file_name(bytes))) == system.decode_file_name(bytes)
}

test "a character is spelled out only if it's unsafe, invisible or white space at an end" {
  plane = each(0, 1, 14)  // No other has white space or invisible characters.
  for code in plane * 0x10000..(plane + 1) * 0x10000 {
    char = Char.of(u32(code)) else continue
    if char == '\\' { continue }
    spelled = "{char}".bytes.map(byte => "\\x{Int(byte).hex(2)}").join("")
    inside = if char.is_unsafe_to_print() or is_invisible(char) { spelled } else { "{char}" }
    outside = if is_white(char) { spelled } else { inside }
    expect shown("{char}a{char}b{char}") == "{outside}a{inside}b{outside}"
  }
}
