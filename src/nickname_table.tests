import server/scenarios { run_command, write_file }
import ./commands { refusal, with_thread }
import ./made_up { reply_at, said }

test "a damaged row is refused" {
  row = each("u1,yesterday,小明", "u1,1970-01-01T00:10:00Z,", "u1,1970-01-01T00:10:00Z,「明」")
  expect parse("author,since,nickname\n{row}\n") fails csv.RecordError { .. }
}

// A column that's put into the table at some place, with this in each of its rows.
data Extra { name: ExtraName, place: u8, cell: Text }
type ExtraName = note | blank | other(Text)
type Extras = List<Extra> where it.size <= 6

test "any extra columns make no difference, unless one has a name that's used" (extras: Extras) {
  // A leap second makes its cell be read a second time.
  since = each("2015-06-30T23:59:59.999999Z", "2015-06-30T23:59:60Z")
  var header: List<Text> = ["author", "since", "nickname"], row: List<Text> = ["u1", since, "甲"]
  for extra in extras {
    at = Int(extra.place) % (header.size + 1)
    row.insert(at, extra.cell)
    header.insert(at, match extra.name {
      :note => "note"
      :blank => ""
      :other(name) => name
    })
  }

  var text = ""
  for cells in [header, row] { csv.add_exact_row(edit text, cells, ',') }
  if header.count(name => name == "author" or name == "since" or name == "nickname") > 3 {
    expect parse(text) fails csv.ParseError { kind: :duplicate_column, .. }
  } else {
    expect parse(text).by_author == parse("author,since,nickname\nu1,{since},甲\n").by_author
  }
}

test "a row may be longer than the library's default limit" {
  long = "author,since,nickname,note\nu1,2015-06-30T23:59:60Z,甲,{"x".repeat(2 << 20)}\n"
  expect parse(long).current("u1") == "甲"
}

test "the nickname table's unknown columns may share a name, but its own may not" with scenarios {
  command = "{each("trees", "doubts", "compare")} comments nicknames"
  with_thread([said(1, "u1", 2, "同意"), said(2, "u2", 3, "回复 甲：「同意」为什么")], () => {
    expected = run_command(command)
    expect expected.exit_code == 0
    write_file(
      "nicknames",
      """
        note,author,since,note,nickname
        旧表,u1,1970-01-01T00:00:00Z,,甲
        ,u2,1970-01-01T00:00:00Z,"改过,一次",乙
        """,
    )
    expect run_command(command) == expected

    again = each("author", "since", "nickname")
    write_file("nicknames", "author,since,nickname,{again}\nu1,1970-01-01T00:00:00Z,甲,丁\n")
    expect run_command(command) == refusal("nicknames: two columns have the same name, on line 1")
  })
}

test "a nickname that no record could hold is refused, with its line" with scenarios {
  rows = "author,since,nickname\nu1,2015-01-01T00:00:00Z,甲\nu2,2015-01-01T00:00:00Z,「乙」\n"
  with_thread([said(1, "u1", 0, "同意"), reply_at(2)], rows, () => {
    expect run_command("trees comments nicknames")
      == refusal("nicknames: nickname: can't be empty or hold 「, \" or a line break, on line 3")
  })
}
