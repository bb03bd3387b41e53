import ./archive { Archive }
import ./made_up { monologue, said, three_authors }

test "comments with the same time are shown by id, and neither is the other's parent" {
  thread = [said(2, "u1", 1, "回复 甲：「问」答"), said(1, "u1", 1, "问")]
  names = Nicknames.parse(three_authors)
  expect render(trees.rebuild(Archive(thread), names), thread, names).lines() == [
    "answer 1",
    "  #1 甲: 问",
    "  #2 甲 → uncertain (#1 fits, but has the same time): 回复 甲：「问」答",
  ]
}

test "indentation stops growing at 20 levels" {
  node = Node { at: 0, depth: each(19, 20, 1000), reply: none }
  expect render([node], [said(1, "u1", 1, "问")], Nicknames.parse(three_authors))
    == "answer 1\n{" ".repeat(40)}#1 甲: 问\n"
}

test "candidates are listed by id, whatever order the export has them in" {
  thread = [said(10, "u1", 1, "问"), said(9, "u1", 1, "问"), said(11, "u1", 1, "回复 甲：「问」答")]
  names = Nicknames.parse(three_authors)
  expect render(trees.rebuild(Archive(thread), names), thread, names).lines()[3]
    == "  #11 甲 → uncertain (#9, #10 fit equally well): 回复 甲：「问」答"
}

test "a decided reply is marked, and takes its branch with it" {
  thread = monologue([
    "问",
    "别的",
    "回复 甲：「问」答",
    "回复 甲：「回复 甲：「问」答」好",
    "回复 甲：「别的」嗯",
    "回复 甲：「问」再答",
  ])

  names = Nicknames.parse(three_authors)
  nodes = trees.rebuild(Archive(thread), names, Map.of_pairs([
    (2, :exactly(:answered(1))),
    (5, :exactly(:lost)),
  ]))
  expect render(nodes, thread, names).lines() == [
    "answer 1",
    "  #1 甲: 问",
    "  #2 甲: 别的",
    "    #3 甲 → #2 (decided, mismatch; #1 fits): 回复 甲：「问」答",
    "      #4 甲 → #3: 好",
    "    #5 甲 → #2: 嗯",
    "  #6 甲 → lost (decided; #1 fits): 回复 甲：「问」再答",
  ]
}
