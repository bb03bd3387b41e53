import ./archive { Archive }
import ./made_up { minute }

const nicknames_table = "author,since,nickname\nu1,1970-01-01T00:00:00Z,甲\n"

fn said(id: Int, text: Str) -> Comment {
  Comment { id, answer: 1, author: "u1", posted: minute(1), text }
}

test "comments with the same time are shown by id, and neither is the other's parent" {
  thread = [said(2, "回复 甲：「问」答"), said(1, "问")]
  names = Nicknames.parse(nicknames_table)
  expect render(trees.rebuild(Archive(thread), names), thread, names).lines() == [
    "answer 1",
    "  #1 甲: 问",
    "  #2 甲 → uncertain (#1 fits, but has the same time): 回复 甲：「问」答",
  ]
}

test "indentation stops growing at 20 levels" {
  node = Node { at: 0, depth: each(19, 20, 1000), reply: none }
  expect render([node], [said(1, "问")], Nicknames.parse(nicknames_table))
    == "answer 1\n{" ".repeat(40)}#1 甲: 问\n"
}
