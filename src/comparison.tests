import server/scenarios { CommandResult, run_command }
import ./commands { with_thread }
import ./made_up { monologue, said, three_authors }
import ./nickname_table

fn report(records: [Text]) -> Text {
  render(compare(Archive(monologue(records)), nickname_table.parse(three_authors)), records.size)
}

test "the readers agree on ordinary replies" {
  parent = "好！".repeat(each(1, 15, 16))
  expect report([parent, OldSite.write("甲", parent, "是吗？", each(false, true))])
    == "The readers agree on 2 of 2 comments.\n"
}

test "an author's own ellipsis and indent are differences" {
  expect report(["唉……", "回复 甲：「唉……」  怎么了"]).lines() == [
    "#2 quotation",
    `  old: "唉"`,
    `  new: "唉……"`,
    "#2 clipped",
    "  old: true",
    "  new: false",
    "#2 words",
    `  old: "怎么了"`,
    `  new: "  怎么了"`,
    "The readers agree on 1 of 2 comments.",
  ]
}

test "a field that only one reader finds is a difference" {
  OldSite.split.answer_next(Fields {
    nickname: "乙",
    quotation: none,
    is_clipped: false,
    words: "问",
  })

  expect report(["问"])
    == "#1 nickname\n  old: \"乙\"\n  new: none\nThe readers agree on 0 of 1 comment.\n"
}

test "each field that differs is printed, whichever others do" {
  differs = [each(false, true), each(false, true), each(false, true), each(false, true)]
  OldSite.split.answer_next(Fields {
    nickname: if differs[0] { "乙" } else { "甲" },
    quotation: if differs[1] { "" } else { "问" },
    is_clipped: differs[2],
    words: if differs[3] { "答\n\u{202e}" } else { "答" },
  })

  entries = [
    "#1 nickname\n  old: \"乙\"\n  new: \"甲\"\n",
    "#1 quotation\n  old: \"\"\n  new: \"问\"\n",
    "#1 clipped\n  old: true\n  new: false\n",
    "#1 words\n  old: \"答\\n\\u202e\"\n  new: \"答\"\n",
  ]

  var expected = ""
  for at, entry in entries {
    if differs[at] { expected.add(entry) }
  }

  agreed = if expected.is_empty() { 1 } else { 0 }
  expect report(["回复 甲：「问」答"]) == expected + "The readers agree on {agreed} of 1 comment.\n"
}

test "compare exits with 1 only if the readers differ" with scenarios {
  (words, exit_code) = each(("答", 0), ("答 ", 1))
  with_thread(monologue(["问", "回复 甲：「问」{words}"]), () => {
    expect run_command("compare comments nicknames").exit_code == exit_code
  })
}

test "the old reader's faults are reported through nested and overlong quotations" with scenarios {
  long = "长".repeat(31)
  thread = [
    said(1, "u1", 0, "唉……"),
    said(2, "u2", 1, "回复 甲：「唉……」 怎么了"),
    said(3, "u1", 2, "回复 乙：「回复 甲：「唉……」 怎么了」没事"),
    said(4, "u3", 3, "回复 甲：「{long}」好"),
  ]

  expected = """
    #2 quotation
      old: "唉"
      new: "唉……"
    #2 clipped
      old: true
      new: false
    #2 words
      old: "怎么了"
      new: " 怎么了"
    #3 quotation
      old: "回复 甲：「唉"
      new: "回复 甲：「唉……」 怎么了"
    #3 clipped
      old: true
      new: false
    #3 words
      old: "怎么了」没事"
      new: "没事"
    #4 nickname
      old: "甲"
      new: none
    #4 quotation
      old: "{long}"
      new: none
    #4 words
      old: "好"
      new: "回复 甲：「{long}」好"
    The readers agree on 1 of 4 comments.

    """
  with_thread(thread, () => {
    expect run_command("compare comments nicknames")
      == CommandResult { exit_code: 1, stdout: expected }
  })
}
