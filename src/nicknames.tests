import server/scenarios { run_command }
import ./commands { printed, with_thread }
import ./made_up { minute, said }
import ./nickname_table

// The rows are out of order, and u2 takes the nickname that u1 gave up.
const table_text = """
  author,since,nickname
  u1,1970-01-01T00:20:00Z,阿Ｑ
  u2,1970-01-01T00:30:00Z,小明
  u1,1970-01-01T08:40:00+08:00,老明
  u1,1970-01-01T00:10:00Z,小明
  """

fn was_called(author: Str, nickname: Str, start: Int, end: Int) -> Bool {
  nickname_table.parse(table_text).was_called(author, nickname, minute(start), minute(end))
}

test "a nickname lasts from its change to the next, both included" {
  at = each(0..50)
  expect was_called("u1", "小明", at, at) == (10 <= at <= 20)
  expect was_called("u2", "小明", at, at) == (at >= 30)
}

test "every nickname that was held during a span counts" {
  expect was_called("u1", each("小明", "阿Ｑ", "老明"), 15, 45)
  expect not was_called("u1", each("小明", "老明"), 21, 39)
}

test "width doesn't matter" { expect was_called("u1", "阿Q", 25, 25) }

test "an author who isn't in the table has no nickname" {
  expect not was_called("u3", "小明", 0, 50)
  expect nickname_table.parse(table_text).current("u3") is none
}

test "the current nickname is the latest" {
  expect nickname_table.parse(table_text).current("u1") == "老明"
}

test "two changes at the same moment both count" {
  tied = nickname_table.parse(table_text + "\nu2,1970-01-01T00:30:00Z,小红\n")
  expect tied.was_called("u2", each("小明", "小红"), minute(50), minute(50))
}

test "a reply may use any nickname that was held since the comment, in either width"
    with scenarios {
  thread = [
    said(1, "u1", 0, "同意"),
    said(2, "u2", 1, "同意"),
    said(3, "u9", 3, "回复 阿Q:\"同意\" 第一行\n第二行\u{1b}[2J"),
    said(4, "u9", 6, "回复 阿Ｑ：「同意」哪一位？"),
    said(5, "u9", 7, "回复 丁：「同意」改名了？"),
  ]

  changes = """
    author,since,nickname
    u1,1970-01-01T00:00:00Z,阿Ｑ
    u2,1970-01-01T00:00:00Z,乙
    u1,1970-01-01T00:02:00Z,丁
    u2,1970-01-01T00:05:00Z,阿Q
    """
  with_thread(thread, changes, () => {
    expect run_command("trees comments nicknames") == printed([
      "answer 1",
      "  #1 丁: 同意",
      `    #3 u9 → #1: 第一行\n第二行\u001b[2J`,
      "    #5 u9 → #1: 改名了？",
      "  #2 阿Q: 同意",
      "  #4 u9 → uncertain (#1, #2 fit equally well): 回复 阿Ｑ：「同意」哪一位？",
    ])
  })
}
