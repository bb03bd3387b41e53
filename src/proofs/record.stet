// Why the reader misses no way to split a record.
part of record

proof fn char_counts_add(a: [u8], b: [u8]) {
  claim (a + b).char_count() == a.char_count() + b.char_count()
}

// Of two starts of one text, the one with more bytes has more characters.
proof fn prefixes_compare(text: Str, a: Str, b: Str) {
  require text.starts_with(a), text.starts_with(b)
  claim if a.size < b.size {
    a.char_count() < b.char_count()
  } else {
    a.char_count() >= b.char_count()
  }

  if a.size < b.size {
    prove b.bytes == a.bytes + b.bytes[a.size..]
    prove b.is_boundary(a.size)
    utf8_chars_cut(b, a.size)
    char_counts_add(a, b.bytes[a.size..])
    utf8_chars_size(b.bytes[a.size..])
    utf8_rest(b.bytes[a.size..])
    prove b.bytes[a.size..].char_count() > 0
  } else {
    prove a.bytes == b.bytes + a.bytes[b.size..]
    char_counts_add(b, a.bytes[b.size..])
  }
}

// No opening mark of either style begins inside a nickname that's followed by one.
proof fn no_opening_in_nickname(text: [u8], nickname: [u8], style: Style, other: Style, at: Int) {
  require could_be_nickname(nickname),
    text.starts_with(nickname),
    appears_at(text, style.opening, nickname.size)
  require 0 <= at < nickname.size
  claim not appears_at(text, other.opening, at)

  if appears_at(text, other.opening, at) {
    prove text[nickname.size] == 0xef or text[nickname.size] == ':' by { cases style }
    if other == :full_width {
      prove text[at + 1] == 0xbc
        and text[at + 2] == 0x9a
        and text[at + 3] == 0xe3
        and text[at + 4] == 0x80
        and text[at + 5] == 0x8c
      prove appears_at(nickname, "「", at + 3)
    } else {
      prove text[at + 1] == '"'
      prove appears_at(nickname, `"`, at + 1)
    }
  }
}

proof fn first_opening_ends_nickname(record: Str, addressed: Str, reading: Reading) {
  require record == "回复 " + addressed, reading.is_reading_of(record)
  claim addressed.starts_with(reading.nickname)
  claim first_split_index(addressed, reading.style.opening, 0) == reading.nickname.size

  opening = reading.style.opening
  ellipsis = if reading.is_clipped { reading.style.ellipsis } else { "" }
  rest = reading.quotation + ellipsis + reading.style.closing + reading.words
  prove addressed == reading.nickname + opening + rest
  prove appears_at(addressed, opening, reading.nickname.size)
  prove can_split_at(addressed, opening, reading.nickname.size)
  prove every at in 0..reading.nickname.size { not appears_at(addressed, opening, at) } by {
    no_opening_in_nickname(addressed, reading.nickname, reading.style, reading.style, at)
  }
}

// All the readings of a record have the same style and nickname.
proof fn only_one_nickname(record: Str, style: Style, nickname: Str, rest: Str, reading: Reading) {
  require record == "回复 " + nickname + style.opening + rest, could_be_nickname(nickname)
  require reading.is_reading_of(record)
  claim reading.continues(style, nickname, rest)

  addressed = nickname + style.opening + rest
  ellipsis = if reading.is_clipped { reading.style.ellipsis } else { "" }
  tail = reading.quotation + ellipsis + reading.style.closing + reading.words
  prove addressed == reading.nickname + reading.style.opening + tail
  prove appears_at(addressed, style.opening, nickname.size)
  prove appears_at(addressed, reading.style.opening, reading.nickname.size)
  if nickname.size < reading.nickname.size {
    no_opening_in_nickname(addressed, reading.nickname, reading.style, style, nickname.size)
  } else if reading.nickname.size < nickname.size {
    no_opening_in_nickname(addressed, nickname, style, reading.style, reading.nickname.size)
  }

  prove reading.nickname == nickname
  prove reading.style.opening[0] == style.opening[0]
  prove reading.style == style
  prove tail == rest
}

// Two readings of a record are the same if their quotations end at the same character.
pub proof fn length_settles_reading(record: Str, a: Reading, b: Reading) {
  require a.is_reading_of(record), b.is_reading_of(record)
  require a.quotation.char_count() == b.quotation.char_count(), a.is_clipped == b.is_clipped
  claim a == b

  ellipsis = if a.is_clipped { a.style.ellipsis } else { "" }
  rest = a.quotation + ellipsis + a.style.closing + a.words
  only_one_nickname(record, a.style, a.nickname, rest, b)
  prefixes_compare(rest, a.quotation, b.quotation)
  prefixes_compare(rest, b.quotation, a.quotation)
  prove a.quotation == b.quotation
}
