// Parts for made-up comments. Random text seldom has the site's marks in it, so tests use these.

pub table Fragment | text: Str {
  word             | "好"
  sentence         | "这个回答写得非常清楚，谢谢"
  emoji            | "😀"
  wide_mark        | "！"
  narrow_mark      | "!"
  space            | " "
  wide_space       | "\u{3000}"
  line_end         | "\r\n"
  wide_opening     | "回复 甲：「"
  wide_closing     | "」"
  wide_ellipsis    | "……"
  narrow_opening   | `回复 乙:"`
  narrow_closing   | `" `
  narrow_ellipsis  | "..."
}

pub fn text_of(fragments: [Fragment]) -> Text { fragments.map(fragment => fragment.text).join("") }

// A moment early on 1 January 1970.
pub fn minute(count: Int) -> Moment { Moment.epoch() + 1m * count }
