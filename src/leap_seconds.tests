// Times around a leap second, as both files may write them.
import csv
import time
import server/scenarios { run_command }
import ./archive { Archive }
import ./commands { printed, with_files }
import ./comments
import ./made_up { posted, three_authors }
import ./nickname_table
import ./parents

fn table_of(since: Str) -> Text { "author,since,nickname\nu1,{since},甲\n" }

fn in_export(written: Str) -> Moment { comments.parse(posted(1, "u1", written, "问"))[0].posted }

// Whether the table reads this time as just that moment.
fn is_in_table(written: Str, moment: Moment) -> Bool {
  names = nickname_table.parse(table_of(written))
  names.was_called("u1", "甲", moment, moment)
    and not names.was_called("u1", "甲", moment - 1us, moment - 1us)
}

fn utc(written: Str) -> Moment { time.parse_moment(written) else panic("that's a time") }

// Writes a time in the minute that starts at `minute`, whose `second` may be 60.
fn spelled(minute: Moment, second: Int, micros: Int, offset: time.Offset) -> Text {
  local = time.format(minute + 1m * offset).first_bytes(17)
  sign = if offset < 0 { "-" } else { "+" }
  zone = "{sign}{(offset.abs() / 60).zero_pad(2)}:{(offset.abs() % 60).zero_pad(2)}"
  "{local}{second.zero_pad(2)}.{micros.zero_pad(6)}{zone}"
}

type Year = Int where 1 <= it <= 9998
type Micros = Int where 0 <= it <= 999_999

test "in both files and at any offset, a leap second is the microsecond before midnight" (
  year: Year,
  is_in_june: Bool,
  micros: Micros,
  offset: time.Offset,
) {
  midnight = utc("{year.zero_pad(4)}-{if is_in_june { "07" } else { "01" }}-01T00:00:00Z")
  for (written, expected) in [
    (spelled(midnight - 1m, 59, micros, offset), midnight - 1s + 1us * micros),
    (spelled(midnight - 1m, 60, micros, offset), midnight - 1us),
    (spelled(midnight, 0, micros, offset), midnight + 1us * micros),
  ] {
    expect in_export(written) == expected
    expect is_in_table(written, expected)
  }
}

test "no reply gets a parent that was posted at its own time or later" {
  midnight = utc("2017-01-01T00:00:00Z")
  seconds = [(midnight - 1m, 59), (midnight - 1m, 60), (midnight, 0), (midnight, 1)]
  in_order = seconds.flat_map(((minute, second)) => {
    [0, 500_000, 999_999].map(micros => (minute, second, micros)).list()
  })

  (first, second) = (each(0..in_order.size), each(0..in_order.size))
  (comment, reply) = (in_order[first], in_order[second])
  export = posted(1, "u1", spelled(comment.0, comment.1, comment.2, each(0, 480)), "问")
    + posted(2, "u1", spelled(reply.0, reply.1, reply.2, each(0, -210)), "回复 甲：「问」答")
  names = nickname_table.parse(table_of("2015-01-01T00:00:00Z"))
  if parents.recover(Archive(comments.parse(export)), names, 1)?.parent == :found(0) {
    expect first < second
  }
}

test "a leap second is found however it's spelled" {
  (written, expected) = each(
    ("2015-06-30t23:59:60z", "2015-06-30T23:59:59.999999Z"),
    ("2015-07-01 05:29:60.9999999999+0530", "2015-06-30T23:59:59.999999Z"),
    ("2015-07-01T07:59:60+08", "2015-06-30T23:59:59.999999Z"),
    ("9999-12-31T23:59:60.5Z", "9999-12-31T23:59:59.999999Z"),
    ("+012015-06-30T23:59:60.5Z", "+012015-06-30T23:59:59.999999Z"),
    ("0000-01-01T00:59:60.5+01:00", "-000001-12-31T23:59:59.999999Z"),
  )
  expect in_export(written) == utc(expected)
  expect is_in_table(written, utc(expected))
}

test "JSON's escapes don't hide a leap second" {
  line = `{"id":1,"answer":1,"author":"u1","posted":"2015-06-30T23:59\u003a\u00360Z","text":"问"}`
  expect comments.parse(line)[0].posted == utc("2015-06-30T23:59:59.999999Z")
}

test "the table takes more spellings than the export" {
  (written, expected) = each(
    ("2015-06-30 23:59:60.5 UTC", "2015-06-30T23:59:59.999999Z"),
    ("2015-06-30  23:59:60Z", "2015-06-30T23:59:59.999999Z"),
    ("2015-07-01 07:59:60 +0800 CST", "2015-06-30T23:59:59.999999Z"),
    ("2015-07-01T07:59:60+08:00[Asia/Shanghai]", "2015-06-30T23:59:59.999999Z"),
    ("2015-07-01T08:00+08:00", "2015-07-01T00:00:00Z"),
    ("2015-07-01T00:00Z[note=:60]", "2015-07-01T00:00:00Z"),
  )
  expect is_in_table(written, utc(expected))
  expect in_export(written) fails comments.InvalidLine { problem: :malformed(_), .. }
}

test "a 60th second is refused unless it ends June or December in UTC" {
  written = each("2015-06-29T23:59:60Z", "2015-06-30T23:59:60+08:00", "2015-06-30T23:59:61Z")
  expect in_export(written) fails comments.InvalidLine { problem: :malformed(_), .. }
  expect nickname_table.parse(table_of(written)) fails csv.RecordError { .. }
}

test "only the row with the leap second moves, whatever blank rows there are" {
  rows = ["u1,2015-07-01T00:00:00Z,甲", "u2,2015-06-30T23:59:60Z,甲", "u3,2015-07-01T00:00:00Z,甲"]
  blank = each("", "\n", ",,\n", `"","",""` + "\n")
  names =
    nickname_table.parse("author,since,nickname\n" + rows.map(row => "{blank}{row}\n").join(""))
  (author, last) = (each("u1", "u2", "u3"), utc("2015-06-30T23:59:59.999999Z"))
  expect names.was_called(author, "甲", last, last) == (author == "u2")
}

test "a leap second comes before the next second, and is all one time" with scenarios {
  reply = "回复 甲：「同意」为什么？"
  export = [
    posted(1, "u1", "2015-07-01T00:00:00.2Z", "同意"),
    posted(2, "u2", "2015-06-30T23:59:60.5Z", reply),
    posted(3, "u1", "2015-07-01T07:59:60+08:00", "同意", answer: 2),
    posted(4, "u2", "2015-07-01T08:00:00+08:00", reply, answer: 2),
    posted(5, "u1", "2015-06-30T23:59:60.1Z", "同意", answer: 3),
    posted(6, "u2", "2015-06-30T23:59:60.9Z", reply, answer: 3),
    posted(7, "u1", "2015-06-30T23:59:59.5Z", "同意", answer: 4),
    posted(8, "u2", "2015-06-30T23:59:60Z", reply, answer: 4),
  ]

  with_files(export.join(""), () => {
    expect run_command("trees comments nicknames").stdout.lines() == [
      "answer 1",
      "  #2 乙 → uncertain (no comment fits): {reply}",
      "  #1 甲: 同意",
      "answer 2",
      "  #3 甲: 同意",
      "    #4 乙 → #3: 为什么？",
      "answer 3",
      "  #5 甲: 同意",
      "  #6 乙 → uncertain (#5 fits, but has the same time): {reply}",
      "answer 4",
      "  #7 甲: 同意",
      "    #8 乙 → #7: 为什么？",
    ]
  })
}

test "a nickname that was given up in a leap second is gone by the next" with scenarios {
  export = [
    posted(1, "u1", "2015-07-01T00:00:00.2Z", "同意"),
    posted(2, "u2", "2015-07-01T00:01:00Z", "回复 甲：「同意」为什么？"),
  ]

  with_files(export.join(""), three_authors + "u1,2015-06-30T23:59:60.5Z,丁\n", () => {
    expect run_command("trees comments nicknames").stdout.lines() == [
      "answer 1",
      "  #1 丁: 同意",
      "  #2 乙 → uncertain (#1 fits, but not its author's nickname): 回复 甲：「同意」为什么？",
    ]
  })
}

test "a leap second is found in a table that a spreadsheet saved" with scenarios {
  export = [
    posted(1, "u1", "2015-07-01T00:00:00.2Z", "问"),
    posted(2, "u2", "2015-07-01T00:00:00.2Z", "答"),
    posted(3, "u3", "2015-07-01T00:01:00Z", "回复 甲：「问」一"),
    posted(4, "u3", "2015-07-01T00:02:00Z", "回复 乙：「答」二"),
  ]

  sheet = "\u{feff}note,nickname,since,author,note\r\n"
    + ",甲,2015-01-01T00:00:00Z,u1,\r\n"
    + ",,,,\r\n"
    + "\"闰秒,\r\n改名\",丁,2015-07-01T07:59:60.5+08:00,u1,\r\n"
    + "\r\n"
    + ",戊,2015-07-01T00:00:00.5Z,u2,\r\n"
    + ",乙,2015-01-01T00:00:00Z,u2,\r\n"
  with_files(export.join(""), sheet, () => {
    expect run_command("trees comments nicknames") == printed([
      "answer 1",
      "  #1 丁: 问",
      "  #2 戊: 答",
      "    #4 u3 → #2: 二",
      "  #3 u3 → uncertain (#1 fits, but not its author's nickname): 回复 甲：「问」一",
    ])
  })
}
