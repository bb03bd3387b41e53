// Makes other people's text safe to print on one line.

pub spec fn spelled_out(text: [u8]) -> [u8] { utf8_chars(text).flat_map(code => spelling(code)) }

// A character stands for itself, unless it's unsafe to print.
spec fn spelling(code: Int) -> [u8] {
  number = u32.of(code) else return []
  char = Char.of(number) else return []
  if char == '\n' { return `\n` }
  if char.is_unsafe_to_print() { "\\u{Int(char).hex(4)}".bytes } else { utf8_of(code) }
}

// Spells out the characters that could break a line or control a terminal.
pub fn escaped(text: Str) -> Text {
  claim result == spelled_out(text)
  claim every byte in result.bytes { byte >= 0x20 and byte != 0x7f }

  var shown = ""
  for char in text.chars {
    invariant shown + spelled_out(_rest) == spelled_out(text)

    if char == '\n' {
      shown.add(`\n`)
    } else if char.is_unsafe_to_print() {
      shown.add("\\u{Int(char).hex(4)}")
    } else {
      shown.push_char(char)
    }
  }

  shown
}
