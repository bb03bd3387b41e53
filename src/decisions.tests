// `latest` and `plain` have their own tests, in latest.tests and plain.tests.
import server/scenarios
import ./commands { printed, run_deciding, with_thread }
import ./made_up { reply_at, said, three_authors, three_ties }
import ./nickname_table

// Settles the last comment of a thread.
pub fn settle_last(thread: List<Comment>, instruction: Instruction) -> Reply {
  last = thread.size - 1
  settle(
    Archive(thread),
    nickname_table.parse(three_authors),
    Map.of_pairs([(last, instruction)]),
    last,
  ) else panic("the last comment is a reply")
}

pub fn decide_last(thread: List<Comment>, decision: Decision) -> Reply {
  settle_last(thread, :exactly(decision))
}

test "a decided reply still says what was found" {
  decision: Decision = each(:answered(0), :lost, :plain)
  expect decide_last(
    [said(1, "u1", 1, "同意"), said(2, "u1", 2, "同意"), reply_at(3)],
    decision,
  ).parent == :decided(decision, :tie, [0, 1])
  expect decide_last(
    [said(1, "u1", 1, "改了"), said(2, "u1", 2, "同意"), reply_at(3)],
    decision,
  ).parent == :decided(decision, none, [1])
}

test "a decided parent decides the cut, whatever its author's nickname or its width" {
  thread = [
    said(1, "u1", 1, "好"),
    said(2, "u2", 2, "好」的！"),
    said(3, "u2", 3, "回复 甲：「好」的!」呢"),
  ]
  expect decide_last(thread, :answered(0)).reading?.words == "的!」呢"
  expect decide_last(thread, :answered(1)).reading?.words == "呢"
}

test "a decided parent's quotation has an ellipsis only if it's longer than 30 characters" {
  start = "好」".repeat(15)
  reply = said(3, "u2", 3, "回复 甲：「{start}……」呢")
  expect decide_last([said(1, "u2", 1, start + "!"), reply], :answered(0)).reading?.words == "呢"
  expect decide_last([said(1, "u2", 1, start), reply], :answered(0)).reading?.quotation == "好"
}

test "if the decided parent is lost or was edited, the shortest quotation is taken" {
  thread = [
    said(1, "u1", 1, "改了"),
    said(2, "u1", 2, "好」的"),
    said(3, "u2", 3, "回复 甲：「好」的」呢"),
  ]
  expect decide_last(thread, each(:answered(0), :lost)).reading?.words == "的」呢"
}

test "decided replies go under their parent in the usual order, with their branches"
    with scenarios {
  with_thread(three_ties, () => {
    expect run_deciding("trees", "reply,parent\n6,3\n7,\n4,3\n") == printed([
      "answer 1",
      "  #1 甲: 同意",
      "    #2 乙 → #1: 哪一点？",
      "  #3 甲: 同意",
      "    #4 乙 → #3 (decided; #1, #3 fit equally well): 怎么又说一遍？",
      "      #5 甲 → #4: 手滑了",
      "    #6 丙 → #3 (decided; #1, #3 fit equally well): 我也是",
      "  #7 丙 → uncertain (#1, #3 fit equally well): 回复 甲：「同意」好",
    ])
  })
}

test "a decision moves its own reply's cut, and not that of one just like it" with scenarios {
  reply = "回复 甲：「好」啊」真的"
  thread = [
    said(1, "u1", 0, "好"),
    said(2, "u1", 1, "好」啊"),
    said(3, "u2", 2, reply),
    said(4, "u3", 3, reply),
  ]

  with_thread(thread, () => {
    expect run_deciding("trees --json", "reply,parent\n3,2\n") == printed([
      `{"id":1,"answer":1,"author":"u1","kind":"comment","pasted":"","words":"好"}`,
      `{"id":2,"answer":1,"author":"u1","kind":"comment","pasted":"","words":"好」啊"}`,
      `{"id":3,"answer":1,"author":"u2","kind":"decided","parent":2,"doubt":"tie",`
        + `"candidates":[1,2],"pasted":"回复 甲：「好」啊」","words":"真的"}`,
      `{"id":4,"answer":1,"author":"u3","kind":"uncertain","doubt":"tie","candidates":[1,2],`
        + `"pasted":"回复 甲：「好」","words":"啊」真的"}`,
    ])
  })
}

test "a reply whose decided parent is lost or was edited is cut as for no_match" with scenarios {
  thread = [
    said(1, "u1", 0, "他说「好」吧"),
    said(2, "u2", 1, "回复 甲：「他说「好」吧」是吗"),
    said(3, "u3", 2, "该评论已被修改"),
    said(4, "u1", 3, `回复 丙:"原来的话" 不对`),
  ]

  with_thread(thread, () => {
    expect run_deciding("trees --json", "reply,parent\n2,lost\n4,3\n") == printed([
      `{"id":1,"answer":1,"author":"u1","kind":"comment","pasted":"","words":"他说「好」吧"}`,
      `{"id":2,"answer":1,"author":"u2","kind":"decided","candidates":[1],`
        + `"pasted":"回复 甲：「他说「好」","words":"吧」是吗"}`,
      `{"id":3,"answer":1,"author":"u3","kind":"comment","pasted":"","words":"该评论已被修改"}`,
      `{"id":4,"answer":1,"author":"u1","kind":"decided","parent":3,"doubt":"no_match",`
        + `"candidates":[],"pasted":"回复 丙:\"原来的话\" ","words":"不对"}`,
    ])
  })
}

test "a spreadsheet's decisions can overrule a parent that was found" with scenarios {
  thread = [
    said(1, "u1", 0, "同意"),
    said(2, "u3", 1, "同意"),
    said(3, "u2", 2, "回复 甲：「同意」为什么？"),
    said(4, "u1", 3, "回复 乙：「回复 甲：「同意」为什么？」不为什么"),
    said(5, "u2", 4, "回复 甲：「同意」我不同意"),
    said(6, "u1", 5, "回复 丁：「同意」谢谢"),
    said(7, "u3", 6, "回复 乙：「删了」别删"),
  ]

  sheet = "\u{feff}parent,note,reply\r\nlost,\"甲说过两次,删了一条\",3\r\n2,,5\r\n2,丙曾叫丁,6\r\n"
    + "lost,,7\r\n,以后再看,99\r\n"
  with_thread(thread, () => {
    expect run_deciding("trees", sheet) == printed([
      "answer 1",
      "  #1 甲: 同意",
      "  #2 丙: 同意",
      "    #5 乙 → #2 (decided, mismatch; #1 fits): 回复 甲：「同意」我不同意",
      "    #6 甲 → #2 (decided, mismatch; #1, #2 fit, but not their authors' nicknames): "
        + "回复 丁：「同意」谢谢",
      "  #3 乙 → lost (decided; #1 fits): 回复 甲：「同意」为什么？",
      "    #4 甲 → #3: 不为什么",
      "  #7 丙 → lost (decided; no comment fits): 回复 乙：「删了」别删",
    ])
  })
}
