// The new reader of flattened replies. legacy/quoted_reply.py defines the format.
//
// The site escaped nothing, so a closing mark may end the quotation or belong to it. This module
// lists every way to read a record, and the comments that it could be quoting decide among them.

// The site quoted at most this many characters.
pub const quotation_length = 30

const reply_mark = "回复 "

pub table Style | opening: Str | closing: Str | ellipsis: Str {
  full_width    | "：「"       | "」"         | "……"
  half_width    | `:"`         | `" `         | "..."
}

// One way to read a record as a reply.
pub data Reading {
  style: Style,
  nickname: Text,
  quotation: Text,  // This leaves out the ellipsis that the site added.
  is_clipped: Bool,
  words: Text,
}

// What the site put in front of the author's words.
pub fn Reading.pasted(self) -> Text {
  reply_mark + @nickname + @style.opening + @quotation + @style.ending(@is_clipped)
}

// Whether a reading's parts make up this record, character for character.
pub spec fn Reading.spells(self, record: Str) -> Bool {
  ellipsis = if @is_clipped { @style.ellipsis } else { "" }
  record == "回复 " + @nickname + @style.opening + @quotation + ellipsis + @style.closing + @words
}

fn Style.ending(self, is_clipped: Bool) -> Text {
  if is_clipped { @ellipsis + @closing } else { @closing }
}

// Returns every reading that the site could have written, from the shortest quotation to the
// longest. A record that has none isn't a reply.
pub fn readings(record: Str) -> List<Reading> {
  claim every reading in result { reading.spells(record) }

  addressed = record.strip_prefix(reply_mark) else return []
  for style in Style.all {
    (nickname, some(rest)) = addressed.cut_text(style.opening) else continue

    // A nickname has no opening mark in it, so only one style can get past this test.
    if is_nickname(nickname) { return readings_after_opening(style, nickname, rest) }
  }

  []
}

pub fn is_nickname(text: Str) -> Bool {
  not text.is_empty() and not text.char_list().any(char => char is '「' | '"' | '\u{ff02}' | '\n')
}

fn readings_after_opening(style: Style, nickname: Str, rest: Str) -> List<Reading> {
  claim every reading in result {
    reading.style == style
      and reading.nickname == nickname
      and reading.quotation + style.ending(reading.is_clipped) + reading.words == rest
  }

  var found = List<Reading>()
  for length in 0..=quotation_length {
    if reading_at(style, nickname, rest, length, false) is some(whole) { found.push(whole) }
  }

  if reading_at(style, nickname, rest, quotation_length, true) is some(clipped) {
    found.push(clipped)
  }

  found
}

// The reading whose quotation is the first `length` characters of `rest`, if one can end there.
fn reading_at(style: Style, nickname: Str, rest: Str, length: Int, is_clipped: Bool) -> Reading? {
  quotation = rest.first_chars(length)
  words = try rest[quotation.size..].strip_prefix(style.ending(is_clipped))
  Reading { style, nickname, quotation, is_clipped, words }
}

// Chooses by punctuation alone, for a reply whose quotation matches no comment. It's the shortest
// quotation that closes those nested in it, or was clipped before it could.
pub fn likeliest(readings: [Reading]) -> Reading {
  require not readings.is_empty()
  claim readings.has(result)

  readings.first_where(reading => reading.is_clipped or reading.is_balanced()) else readings[0]
}

fn Reading.is_balanced(self) -> Bool {
  match @style {
    :full_width => @quotation.count("「") <= @quotation.count("」")
    :half_width => {
      // A straight quote looks the same at both ends, so only a colon shows that it opens.
      opened = @quotation.count(`:"`)
      opened <= @quotation.count(`"`) - opened
    }
  }
}
