// The new reader of flattened replies. legacy/quoted_reply.py defines the format.
//
// The site escaped nothing, so a closing mark may end the quotation or belong to it. This module
// lists every way to read a record, and the comments that it could be quoting decide among them.
part proofs/record

import ./width

// The site quoted at most this many characters. The specs and contracts, here and in archive.stet,
// say 30 instead of using this, so that a slip in it fails their proofs.
pub const quotation_length = 30

const reply_mark = "回复 "

pub table Style | opening: Str | closing: Str | ellipsis: Str {
  full_width    | "：「"       | "」"         | "……"
  half_width    | `:"`         | `" `         | "..."
}

// One way to read a record as a reply.
pub data Reading {
  style: Style,
  nickname: Text,
  quotation: Text,  // This leaves out the ellipsis that the site added.
  is_clipped: Bool,
  words: Text,
}

// What the site put in front of the author's words.
pub fn Reading.pasted(self) -> Text {
  reply_mark + @nickname + @style.opening + @quotation + @style.ending(@is_clipped)
}

// Whether a reading's parts make up this record, character for character.
pub spec fn Reading.spells(self, record: Str) -> Bool {
  ellipsis = if @is_clipped { @style.ellipsis } else { "" }
  record == "回复 " + @nickname + @style.opening + @quotation + ellipsis + @style.closing + @words
}

// Whether the site could have written this record from a reading's parts.
pub spec fn Reading.is_reading_of(self, record: Str) -> Bool {
  length = @quotation.char_count()
  @spells(record)
    and could_be_nickname(@nickname)
    and @style.could_paste(@nickname)
    and @style.could_paste(@quotation)
    and if @is_clipped { length == 30 } else { length <= 30 }
}

// The mobile site narrowed all that it pasted, so none of that is full-width.
spec fn Style.could_paste(self, text: Str) -> Bool {
  self == :full_width or width.narrowed(text) == text.chars.remaining()
}

spec fn could_be_nickname(text: [u8]) -> Bool {
  text.size > 0
    and not (text.contains("「")
      or text.contains(`"`)
      or text.contains("\u{ff02}")
      or text.contains("\n"))
}

fn Style.ending(self, is_clipped: Bool) -> Text {
  if is_clipped { @ellipsis + @closing } else { @closing }
}

// Whether these are all of a record's readings, from the shortest quotation to the longest.
pub spec fn are_all_readings(list: [Reading], record: Str) -> Bool {
  (every reading in list { reading.is_reading_of(record) })
    and (every reading: Reading {
      if reading.is_reading_of(record) { list.has(reading) }
    })
    and every j in 0..list.size {
      every i in 0..j { list[i].words.size >= list[j].words.size }
    }
}

// A record that has no readings isn't a reply.
pub fn readings(record: Str) -> List<Reading> {
  claim are_all_readings(result, record)

  addressed = record.strip_prefix(reply_mark) else return []
  for index, style in Style.all {
    invariant every reading: Reading {
      if reading.is_reading_of(record) { Int(reading.style) >= index }
    }

    prove every reading: Reading {
      if reading.is_reading_of(record) and reading.style == style {
        first_split_index(addressed, style.opening, 0) == reading.nickname.size
      }
    } by {
      first_opening_ends_nickname(record, addressed, reading)
    }

    (nickname, some(rest)) = addressed.cut_text(style.opening) else continue

    // A nickname has no opening mark in it, so only one style can get past this test.
    if is_nickname(nickname) {
      prove every reading: Reading {
        if reading.is_reading_of(record) { reading.continues(style, nickname, rest) }
      } by {
        only_one_nickname(record, style, nickname, rest, reading)
      }

      return readings_after_opening(style, nickname, rest)
    }
  }

  []
}

pub fn is_nickname(text: Str) -> Bool {
  claim result == could_be_nickname(text)

  not text.is_empty() and not ["「", `"`, "\u{ff02}", "\n"].any(mark => text.contains(mark))
}

// Whether a reading accounts for what follows the opening mark.
spec fn Reading.continues(self, style: Style, nickname: Str, rest: Str) -> Bool {
  length = @quotation.char_count()
  @style == style
    and @nickname == nickname
    and style.could_paste(nickname)
    and style.could_paste(@quotation)
    and rest
      == @quotation + (if @is_clipped { style.ellipsis } else { "" }) + style.closing + @words
    and if @is_clipped { length == 30 } else { length <= 30 }
}

fn readings_after_opening(style: Style, nickname: Str, rest: Str) -> List<Reading> {
  claim every reading in result { reading.continues(style, nickname, rest) }
  claim every reading: Reading {
    if reading.continues(style, nickname, rest) { result.has(reading) }
  }

  claim every j in 0..result.size {
    every i in 0..j { result[i].words.size >= result[j].words.size }
  }

  var found = List<Reading>()
  for length in 0..quotation_length + 1 {
    invariant every reading in found {
      reading.continues(style, nickname, rest)
        and not reading.is_clipped
        and reading.quotation.char_count() < length
    }

    invariant every reading: Reading {
      if reading.continues(style, nickname, rest)
          and not reading.is_clipped
          and reading.quotation.char_count() < length {
        found.has(reading)
      }
    }

    if reading_at(style, nickname, rest, length, false) is some(whole) {
      prove every shorter in found { shorter.words.size >= whole.words.size } by {
        prefixes_compare(rest, whole.quotation, shorter.quotation)
      }

      found.push(whole)
    }
  }

  if reading_at(style, nickname, rest, quotation_length, true) is some(clipped) {
    prove every shorter in found { shorter.words.size >= clipped.words.size } by {
      prefixes_compare(rest, clipped.quotation, shorter.quotation)
    }

    found.push(clipped)
  }

  found
}

// The reading whose quotation is the first `length` characters of `rest`, if one can end there.
fn reading_at(style: Style, nickname: Str, rest: Str, length: Int, is_clipped: Bool) -> Reading? {
  require 0 <= length <= 30 and (length == 30 or not is_clipped)
  claim if result is some(reading) {
    reading.continues(style, nickname, rest)
      and reading.quotation.char_count() == length
      and reading.is_clipped == is_clipped
  }

  claim every reading: Reading {
    if reading.continues(style, nickname, rest)
        and reading.quotation.char_count() == length
        and reading.is_clipped == is_clipped {
      result == some(reading)
    }
  }

  quotation = rest.first_chars(length)
  prove every reading: Reading {
    if reading.continues(style, nickname, rest) and reading.quotation.char_count() == length {
      reading.quotation == quotation
    }
  } by {
    prefixes_compare(rest, reading.quotation, quotation)
    prefixes_compare(rest, quotation, reading.quotation)
  }

  words = try rest[quotation.size..].strip_prefix(style.ending(is_clipped))
  if style == :half_width and not (width.is_narrow(nickname) and width.is_narrow(quotation)) {
    return none
  }

  Reading { style, nickname, quotation, is_clipped, words }
}
