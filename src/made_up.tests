// Made-up comments and nicknames, which all the tests share.
import json
import ./comments { Comment }

// Random text seldom has the site's marks in it, so generated words are made of these.
pub table Fragment | text: Str {
  word             | "好"
  sentence         | "这个回答写得非常清楚，谢谢"
  emoji            | "😀"
  wide_mark        | "！"
  narrow_mark      | "!"
  space            | " "
  wide_space       | "\u{3000}"
  line_end         | "\r\n"
  wide_opening     | "回复 甲：「"
  wide_closing     | "」"
  wide_ellipsis    | "……"
  narrow_opening   | `回复 乙:"`
  narrow_closing   | `" `
  narrow_ellipsis  | "..."
}

pub fn text_of(fragments: [Fragment]) -> Text { fragments.map(fragment => fragment.text).join("") }

// A moment early on 1 January 1970.
pub fn minute(count: Int) -> Moment { Moment.epoch() + 1m * count }

pub fn said(id: Int, author: Str, minutes: Int, text: Str, answer: Int = 1) -> Comment {
  Comment { id, answer, author, posted: minute(minutes), text }
}

// The same as a line of the export, for a test that cares how the time is written.
pub fn posted(id: Int, author: Str, time: Str, text: Str, answer: Int = 1) -> Text {
  line = json.object()
    .put("id", id)
    .put("answer", answer)
    .put("author", author)
    .put("posted", time)
    .put("text", text)
    .finish()
  line + "\n"
}

// u1 posts each of these records, a minute apart. Their ids start at 1.
pub fn monologue(records: [Text]) -> List<Comment> {
  List.filled_by(records.size, at => said(at + 1, "u1", at, records[at]))
}

// A nickname table in which nobody ever changes theirs.
pub const three_authors = """
  author,since,nickname
  u1,1970-01-01T00:00:00Z,甲
  u2,1970-01-01T00:00:00Z,乙
  u3,1970-01-01T00:00:00Z,丙

  """
