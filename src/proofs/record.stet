// Why the reader misses no way to split a record.
part of record

// Of two starts of one text, the one with more bytes has more characters.
proof fn prefixes_compare(text: Str, a: Str, b: Str) {
  require text.starts_with(a), text.starts_with(b)
  claim if a.size < b.size {
    a.char_count() < b.char_count()
  } else {
    a.char_count() >= b.char_count()
  }

  if a.size < b.size {
    utf8_chars_cut(b, a.size)
  } else {
    prove a.bytes == b.bytes + a.bytes[b.size..]
  }
}

// No opening mark of either style begins inside a nickname that's followed by one.
proof fn no_opening_in_nickname(text: [u8], nickname: [u8], style: Style, other: Style, at: Int) {
  require could_be_nickname(nickname),
    text.starts_with(nickname),
    appears_at(text, style.opening, nickname.size)
  require 0 <= at < nickname.size
  claim not appears_at(text, other.opening, at)

  if appears_at(text, other.opening, at) {
    // It can't overlap the real opening, so its bracket or quote would be in the nickname.
    if other == :full_width {
      prove appears_at(nickname, "「", at + 3)
    } else {
      prove appears_at(nickname, `"`, at + 1)
    }
  }
}

proof fn first_opening_ends_nickname(record: Str, addressed: Str, reading: Reading) {
  require record == "回复 " + addressed, reading.is_reading_of(record)
  claim addressed.starts_with(reading.nickname)
  claim first_split_index(addressed, reading.style.opening, 0) == reading.nickname.size

  opening = reading.style.opening
  prove can_split_at(addressed, opening, reading.nickname.size)
  prove every at in 0..reading.nickname.size { not appears_at(addressed, opening, at) } by {
    no_opening_in_nickname(addressed, reading.nickname, reading.style, reading.style, at)
  }
}

// All the readings of a record have the same style and nickname.
proof fn only_one_nickname(record: Str, style: Style, nickname: Str, rest: Str, reading: Reading) {
  require record == "回复 " + nickname + style.opening + rest, could_be_nickname(nickname)
  require reading.is_reading_of(record)
  claim reading.continues(style, nickname, rest)

  addressed = nickname + style.opening + rest
  ellipsis = if reading.is_clipped { reading.style.ellipsis } else { "" }
  tail = reading.quotation + ellipsis + reading.style.closing + reading.words
  prove addressed == reading.nickname + reading.style.opening + tail
  if nickname.size < reading.nickname.size {
    no_opening_in_nickname(addressed, reading.nickname, reading.style, style, nickname.size)
  } else if reading.nickname.size < nickname.size {
    no_opening_in_nickname(addressed, nickname, style, reading.style, reading.nickname.size)
  }
}

// Two readings of a record are the same if their quotations end at the same character.
pub proof fn length_settles_reading(record: Str, a: Reading, b: Reading) {
  require a.is_reading_of(record), b.is_reading_of(record)
  require a.quotation.char_count() == b.quotation.char_count(), a.is_clipped == b.is_clipped
  claim a == b

  ellipsis = if a.is_clipped { a.style.ellipsis } else { "" }
  rest = a.quotation + ellipsis + a.style.closing + a.words
  only_one_nickname(record, a.style, a.nickname, rest, b)
  prefixes_compare(rest, a.quotation, b.quotation)
  prefixes_compare(rest, b.quotation, a.quotation)
}
