// The mobile site narrowed all that it pasted, so nicknames and quotations are compared narrowed.
// This isn't NFKC, which would also turn "…" into three characters and so move the clip.

pub spec fn narrowed(text: Str) -> [Char] {
  claim result.size == text.char_count() by { utf8_chars_size(text) }

  text.chars.remaining().map(char => half_width(char))
}

// Unicode has a full-width form of each of ASCII's 94 visible characters, in order, and of space.
spec fn half_width(char: Char) -> Char {
  offset = Int(char) - 0xff01
  if 0 <= offset < 94 { Char(u8(0x21 + offset)) } else if Int(char) == 0x3000 { ' ' } else { char }
}

pub fn narrow(text: Str) -> List<Char> {
  claim result == narrowed(text)

  text.char_list().map(narrow_char)
}

pub fn is_narrow(text: Str) -> Bool {
  claim result == (narrowed(text) == text.chars.remaining())

  narrow(text) == text.char_list()
}

// This is asked for every candidate for a parent, so it doesn't allocate.
pub fn is_same(a: Str, b: Str) -> Bool {
  claim result == (narrowed(a) == narrowed(b))

  var left = a, right = b
  while left.next_char() is some(char) {
    invariant (narrowed(left) == narrowed(right)) == (narrowed(a) == narrowed(b))

    other = right.next_char() else return false
    if narrow_char(char) != narrow_char(other) { return false }
  }

  right.is_empty()
}

fn narrow_char(char: Char) -> Char {
  claim result == half_width(char)

  match char {
    '\u{3000}' => ' '
    '！'..='～' => Char(u8(Int(char) - 0xfee0))
    else => char
  }
}

expect narrow("阿Ｑ：真的？\u{3000}（１）！～") == "阿Q:真的? (1)!~".char_list()
expect narrow("「好。」……、") == "「好。」……、".char_list()

test "texts are the same if they narrow to the same" {
  texts = ["", "阿", "阿Q", "阿Ｑ", "阿q", "阿Q!"]
  (a, b) = (each(texts), each(texts))
  expect is_same(a, b) == (narrow(a) == narrow(b))
}
