import ./archive { Archive }
import ./made_up { minute }

const nicknames_table = "author,since,nickname\nu1,1970-01-01T00:00:00Z,甲\n"

fn said(id: Int, text: Str) -> Comment {
  Comment { id, answer: 1, author: "u1", posted: minute(1), text }
}

test "comments with the same time are shown by id, and neither is the other's parent" {
  thread = [said(2, "回复 甲：「问」答"), said(1, "问")]
  names = Nicknames.parse(nicknames_table)
  expect render(trees.rebuild(Archive(thread), names), thread, names).lines() == [
    "answer 1",
    "  #1 甲: 问",
    "  #2 甲 → uncertain (#1 fits, but has the same time): 回复 甲：「问」答",
  ]
}

test "indentation stops growing at 20 levels" {
  node = Node { at: 0, depth: each(19, 20, 1000), reply: none }
  expect render([node], [said(1, "问")], Nicknames.parse(nicknames_table))
    == "answer 1\n{" ".repeat(40)}#1 甲: 问\n"
}

test "characters that could break a line or reorder it are spelled out, and no others" {
  expect escaped("\r\t\u{7f}\u{9b}\u{2028}\u{202e}") == `\u000d\u0009\u007f\u009b\u2028\u202e`
  expect escaped(" 好\u{3000}👩\u{200d}🔬\\ ") == " 好\u{3000}👩\u{200d}🔬\\ "
}

test "candidates are listed by id, whatever order the export has them in" {
  thread = [said(10, "问"), said(9, "问"), said(11, "回复 甲：「问」答")]
  names = Nicknames.parse(nicknames_table)
  expect render(trees.rebuild(Archive(thread), names), thread, names).lines()[3]
    == "  #11 甲 → uncertain (#9, #10 fit equally well): 回复 甲：「问」答"
}

test "a decided reply is marked, and takes its branch with it" {
  records = [
    "问",
    "别的",
    "回复 甲：「问」答",
    "回复 甲：「回复 甲：「问」答」好",
    "回复 甲：「别的」嗯",
    "回复 甲：「问」再答",
  ]
  thread =
    List.filled_by(records.size, at => Comment { ..said(at + 1, records[at]), posted: minute(at) })

  names = Nicknames.parse(nicknames_table)
  nodes = trees.rebuild(Archive(thread), names, Map.of_pairs([
    (2, :exactly(:answered(1))),
    (5, :exactly(:lost)),
  ]))
  expect render(nodes, thread, names).lines() == [
    "answer 1",
    "  #1 甲: 问",
    "  #2 甲: 别的",
    "    #3 甲 → #2 (decided, mismatch; #1 fits): 回复 甲：「问」答",
    "      #4 甲 → #3: 好",
    "    #5 甲 → #2: 嗯",
    "  #6 甲 → lost (decided; #1 fits): 回复 甲：「问」再答",
  ]
}
