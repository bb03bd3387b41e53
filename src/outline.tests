import server/scenarios { run_command }
import ./archive { Archive }
import ./commands { printed, run_deciding, with_thread }
import ./made_up { monologue, said, three_authors }
import ./nickname_table
import ./old_site { OldSite }

test "comments with the same time are shown by id, and neither is the other's parent" {
  thread = [said(2, "u1", 1, "回复 甲：「问」答"), said(1, "u1", 1, "问")]
  names = nickname_table.parse(three_authors)
  expect render(trees.rebuild(Archive(thread), names), thread, names).lines() == [
    "answer 1",
    "  #1 甲: 问",
    "  #2 甲 → uncertain (#1 fits, but has the same time): 回复 甲：「问」答",
  ]
}

test "indentation stops growing at 20 levels" {
  node = Node { at: 0, depth: each(19, 20, 1000), reply: none }
  expect render([node], [said(1, "u1", 1, "问")], nickname_table.parse(three_authors))
    == "answer 1\n{" ".repeat(40)}#1 甲: 问\n"
}

test "candidates are listed by id, whatever order the export has them in" {
  thread = [said(10, "u1", 1, "问"), said(9, "u1", 1, "问"), said(11, "u1", 1, "回复 甲：「问」答")]
  names = nickname_table.parse(three_authors)
  expect render(trees.rebuild(Archive(thread), names), thread, names).lines()[3]
    == "  #11 甲 → uncertain (#9, #10 fit equally well): 回复 甲：「问」答"
}

test "a decided reply is marked, and takes its branch with it" {
  thread = monologue([
    "问",
    "别的",
    "回复 甲：「问」答",
    "回复 甲：「回复 甲：「问」答」好",
    "回复 甲：「别的」嗯",
    "回复 甲：「问」再答",
  ])

  names = nickname_table.parse(three_authors)
  nodes = trees.rebuild(Archive(thread), names, Map.of_pairs([
    (2, :exactly(:answered(1))),
    (5, :exactly(:lost)),
  ]))
  expect render(nodes, thread, names).lines() == [
    "answer 1",
    "  #1 甲: 问",
    "  #2 甲: 别的",
    "    #3 甲 → #2 (decided, mismatch; #1 fits): 回复 甲：「问」答",
    "      #4 甲 → #3: 好",
    "    #5 甲 → #2: 嗯",
    "  #6 甲 → lost (decided; #1 fits): 回复 甲：「问」再答",
  ]
}

test "a comment can't forge a line or control the terminal" with scenarios {
  with_thread(monologue(["好\n  #2 乙: \u{1b}[2J"]), () => {
    expect run_command("trees comments nicknames").stdout.lines()
      == ["answer 1", `  #1 甲: 好\n  #2 乙: \u001b[2J`]
  })
}

test "an author who isn't in the table is shown by account, and replies to them are uncertain"
    with scenarios {
  with_thread(monologue(["问", "回复 甲：「问」答"]), "author,since,nickname\n", () => {
    expect run_command("trees comments nicknames").stdout.lines()[2]
      == "  #2 u1 → uncertain (#1 fits, but not its author's nickname): 回复 甲：「问」答"
  })
}

test "the outline marks a decided parent that doesn't fit, and shows the quotation" with scenarios {
  thread = [
    said(1, "u1", 1, "同意"),
    said(2, "u1", 2, "别的"),
    said(3, "u2", 3, "回复 甲：「同意」为什么"),
    said(4, "u1", 4, "回复 乙：「回复 甲：「同意」为什么」不为什么"),
    said(5, "u3", 5, "回复 乙：「同意」你也是？"),
    said(6, "u3", 6, "回复 甲：「原来的话」改了？"),
    said(7, "u2", 7, "回复 甲：「同意」好"),
  ]

  with_thread(thread, () => {
    expect run_deciding("trees", "reply,parent\n3,2\n5,latest\n6,2\n7,1\n") == printed([
      "answer 1",
      "  #1 甲: 同意",
      "    #5 丙 → #1 (decided, mismatch; #1 fits, but not its author's nickname): "
        + "回复 乙：「同意」你也是？",
      "    #7 乙 → #1 (decided; #1 fits): 好",
      "  #2 甲: 别的",
      "    #3 乙 → #2 (decided, mismatch; #1 fits): 回复 甲：「同意」为什么",
      "      #4 甲 → #3: 不为什么",
      "    #6 丙 → #2 (decided, mismatch; no comment fits): 回复 甲：「原来的话」改了？",
    ])
  })
}

test "a chain of 22 is followed to its end, and its last lines are indented alike" with scenarios {
  var thread = monologue(["接龙"]), changes = "author,since,nickname\n"
  var expected: List<Text> = ["answer 1", "  #1 楼1: 接龙"]
  for id in 1..=22 { changes.add("u{id},1970-01-01T00:00:00Z,楼{id}\n") }
  for id in 2..=22 {
    thread.push(
      said(id, "u{id}", id, OldSite.write("楼{id - 1}", thread[id - 2].text, "接", false))
    )
    expected.push("  ".repeat(min(id, 20)) + "#{id} 楼{id} → #{id - 1}: 接")
  }

  with_thread(thread, changes, () => {
    expect run_command("trees comments nicknames") == printed(expected)
  })
}
