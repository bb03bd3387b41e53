// The mobile site narrowed all that it pasted, so nicknames and quotations are compared narrowed.
// This isn't NFKC, which would also turn "…" into three characters and so move the clip.

pub fn narrow(text: Str) -> Text {
  var narrowed = ""
  for char in text.chars { narrowed.push_char(narrow_char(char)) }
  narrowed
}

// This is asked for every candidate for a parent, so it doesn't allocate.
pub fn is_same(a: Str, b: Str) -> Bool {
  var rest = b
  for char in a.chars {
    other = rest.next_char() else return false
    if narrow_char(char) != narrow_char(other) { return false }
  }

  rest.is_empty()
}

fn narrow_char(char: Char) -> Char {
  match char {
    '\u{3000}' => ' '
    '！'..='～' => Char(u8(Int(char) - 0xfee0))
    else => char
  }
}

expect narrow("阿Ｑ：真的？\u{3000}（１）！～") == "阿Q:真的? (1)!~"
expect narrow("「好。」……、") == "「好。」……、"

test "texts are the same if they narrow to the same" {
  texts = ["", "阿", "阿Q", "阿Ｑ", "阿q", "阿Q!"]
  (a, b) = (each(texts), each(texts))
  expect is_same(a, b) == (narrow(a) == narrow(b))
}
