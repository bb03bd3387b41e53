import server/scenarios { run_command, write_file }
import ./commands { printed, refusal, with_thread }
import ./made_up { minute, reply_at, said }

// The rows are out of order, and u2 takes the nickname that u1 gave up.
const table_text = """
  author,since,nickname
  u1,1970-01-01T00:20:00Z,阿Ｑ
  u2,1970-01-01T00:30:00Z,小明
  u1,1970-01-01T08:40:00+08:00,老明
  u1,1970-01-01T00:10:00Z,小明
  """

fn was_called(author: Str, nickname: Str, start: Int, end: Int) -> Bool {
  Nicknames.parse(table_text).was_called(author, nickname, minute(start), minute(end))
}

test "a nickname lasts from its change to the next, both included" {
  at = each(0..50)
  expect was_called("u1", "小明", at, at) == (10 <= at <= 20)
  expect was_called("u2", "小明", at, at) == (at >= 30)
}

test "every nickname that was held during a span counts" {
  expect was_called("u1", each("小明", "阿Ｑ", "老明"), 15, 45)
  expect not was_called("u1", each("小明", "老明"), 21, 39)
}

test "width doesn't matter" { expect was_called("u1", "阿Q", 25, 25) }

test "an author who isn't in the table has no nickname" {
  expect not was_called("u3", "小明", 0, 50)
  expect Nicknames.parse(table_text).current("u3") is none
}

test "the current nickname is the latest" {
  expect Nicknames.parse(table_text).current("u1") == "老明"
}

test "a damaged row is refused" {
  row = each("u1,yesterday,小明", "u1,1970-01-01T00:10:00Z,", "u1,1970-01-01T00:10:00Z,「明」")
  expect Nicknames.parse("author,since,nickname\n{row}\n") fails csv.RecordError { .. }
}

test "two changes at the same moment both count" {
  tied = Nicknames.parse(table_text + "\nu2,1970-01-01T00:30:00Z,小红\n")
  expect tied.was_called("u2", each("小明", "小红"), minute(50), minute(50))
}

// A column that's put into the table at some place, with this in each of its rows.
data Extra { name: ExtraName, place: u8, cell: Text }
type ExtraName = note | blank | other(Text)
type Extras = List<Extra> where it.size <= 6

test "any extra columns make no difference, unless one has a name that's used" (extras: Extras) {
  // A leap second makes the table be read a second time.
  since = each("2015-06-30T23:59:59.999999Z", "2015-06-30T23:59:60Z")
  var header: List<Text> = ["author", "since", "nickname"], row: List<Text> = ["u1", since, "甲"]
  for extra in extras {
    at = Int(extra.place) % (header.size + 1)
    row.insert(at, extra.cell)
    header.insert(at, match extra.name {
      :note => "note"
      :blank => ""
      :other(name) => name
    })
  }

  var text = ""
  for cells in [header, row] { csv.add_exact_row(edit text, cells, ',') }
  if header.count(name => name == "author" or name == "since" or name == "nickname") > 3 {
    expect Nicknames.parse(text) fails csv.ParseError { kind: :duplicate_column, .. }
  } else {
    expect Nicknames.parse(text).by_author
      == Nicknames.parse("author,since,nickname\nu1,{since},甲\n").by_author
  }
}

test "a row may be longer than the library's default limit" {
  long = "author,since,nickname,note\nu1,2015-06-30T23:59:60Z,甲,{"x".repeat(2 << 20)}\n"
  expect Nicknames.parse(long).current("u1") == "甲"
}

test "the nickname table's unknown columns may share a name, but its own may not" with scenarios {
  command = "{each("trees", "doubts", "compare")} comments nicknames"
  with_thread([said(1, "u1", 2, "同意"), said(2, "u2", 3, "回复 甲：「同意」为什么")], () => {
    expected = run_command(command)
    expect expected.exit_code == 0
    write_file(
      "nicknames",
      """
        note,author,since,note,nickname
        旧表,u1,1970-01-01T00:00:00Z,,甲
        ,u2,1970-01-01T00:00:00Z,"改过,一次",乙
        """,
    )
    expect run_command(command) == expected

    again = each("author", "since", "nickname")
    write_file("nicknames", "author,since,nickname,{again}\nu1,1970-01-01T00:00:00Z,甲,丁\n")
    expect run_command(command) == refusal("nicknames: two columns have the same name, on line 1")
  })
}

test "a reply may use any nickname that was held since the comment, in either width"
    with scenarios {
  thread = [
    said(1, "u1", 0, "同意"),
    said(2, "u2", 1, "同意"),
    said(3, "u9", 3, "回复 阿Q:\"同意\" 第一行\n第二行\u{1b}[2J"),
    said(4, "u9", 6, "回复 阿Ｑ：「同意」哪一位？"),
    said(5, "u9", 7, "回复 丁：「同意」改名了？"),
  ]

  changes = """
    author,since,nickname
    u1,1970-01-01T00:00:00Z,阿Ｑ
    u2,1970-01-01T00:00:00Z,乙
    u1,1970-01-01T00:02:00Z,丁
    u2,1970-01-01T00:05:00Z,阿Q
    """
  with_thread(thread, changes, () => {
    expect run_command("trees comments nicknames") == printed([
      "answer 1",
      "  #1 丁: 同意",
      `    #3 u9 → #1: 第一行\n第二行\u001b[2J`,
      "    #5 u9 → #1: 改名了？",
      "  #2 阿Q: 同意",
      "  #4 u9 → uncertain (#1, #2 fit equally well): 回复 阿Ｑ：「同意」哪一位？",
    ])
  })
}

test "a nickname that no record could hold is refused, with its line" with scenarios {
  rows = "author,since,nickname\nu1,2015-01-01T00:00:00Z,甲\nu2,2015-01-01T00:00:00Z,「乙」\n"
  with_thread([said(1, "u1", 0, "同意"), reply_at(2)], rows, () => {
    expect run_command("trees comments nicknames")
      == refusal("nicknames: nickname: can't be empty or hold 「, \" or a line break, on line 3")
  })
}
