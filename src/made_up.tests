// Made-up comments and nicknames, which all the tests share.
import json
import ./comments { Comment }

// Random text seldom has the site's marks in it, so generated words are made of these.
pub table Fragment | text: Str {
  word             | "好"
  sentence         | "这个回答写得非常清楚，谢谢"
  emoji            | "😀"
  wide_mark        | "！"
  narrow_mark      | "!"
  space            | " "
  wide_space       | "\u{3000}"
  line_end         | "\r\n"
  wide_opening     | "回复 甲：「"
  wide_closing     | "」"
  wide_ellipsis    | "……"
  narrow_opening   | `回复 乙:"`
  narrow_closing   | `" `
  narrow_ellipsis  | "..."
}

pub fn text_of(fragments: [Fragment]) -> Text { fragments.map(fragment => fragment.text).join("") }

// A moment early on 1 January 1970.
pub fn minute(count: Int) -> Moment { Moment.epoch() + 1m * count }

pub fn said(id: Int, author: Str, minutes: Int, text: Str, answer: Int = 1) -> Comment {
  Comment { id, answer, author, posted: minute(minutes), text }
}

// The same as a line of the export, for a test that cares how the time is written.
pub fn posted(id: Int, author: Str, time: Str, text: Str, answer: Int = 1) -> Text {
  line = json.object()
    .put("id", id)
    .put("answer", answer)
    .put("author", author)
    .put("posted", time)
    .put("text", text)
    .finish()
  line + "\n"
}

// u1 posts each of these records, a minute apart. Their ids start at 1.
pub fn monologue(records: [Text]) -> List<Comment> {
  List.filled_by(records.size, at => said(at + 1, "u1", at, records[at]))
}

// A reply to 甲's `同意`, whose id is its minute.
pub fn reply_at(minutes: Int) -> Comment { said(minutes, "u9", minutes, "回复 甲：「同意」为什么") }

// A nickname table in which nobody ever changes theirs.
pub const three_authors = """
  author,since,nickname
  u1,1970-01-01T00:00:00Z,甲
  u2,1970-01-01T00:00:00Z,乙
  u3,1970-01-01T00:00:00Z,丙

  """

// Reply 2 has a parent, 5 answers 4, and 4, 6 and 7 are ties between 1 and 3.
pub const three_ties: List<Comment> = [
  said(1, "u1", 0, "同意"),
  said(2, "u2", 1, "回复 甲：「同意」哪一点？"),
  said(3, "u1", 2, "同意"),
  said(4, "u2", 3, "回复 甲：「同意」怎么又说一遍？"),
  said(5, "u1", 4, "回复 乙：「回复 甲：「同意」怎么又说一遍？」手滑了"),
  said(6, "u3", 5, `回复 甲:"同意" 我也是`),
  said(7, "u3", 6, "回复 甲：「同意」好"),
]

// Reply 5 is a tie, 7 has the same time as its one candidate, and nothing fits 9.
pub const three_doubts: List<Comment> = [
  said(1, "u1", 0, "顶", answer: 2),
  said(2, "u1", 1, "顶", answer: 2),
  said(3, "u1", 2, "顶", answer: 2),
  said(4, "u1", 3, "顶", answer: 2),
  said(5, "u2", 4, "回复 甲：「顶」别刷了\n好吗", answer: 2),
  said(6, "u1", 5, "好！"),
  said(7, "u2", 5, `回复 甲:"好!" 1,2,3`),
  said(8, "u3", 6, "回复 甲：「好！」嗯"),
  said(9, "u3", 7, "回复 乙：「删了」别删"),
]
