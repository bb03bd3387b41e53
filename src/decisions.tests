import ./made_up { said, three_authors }

fn reply_at(at: Int) -> Comment { said(at, "u9", at, "回复 甲：「同意」为什么") }

// Settles the last comment of a thread.
fn settle_last(thread: List<Comment>, instruction: Instruction) -> Reply {
  last = thread.size - 1
  settle(Archive(thread), Nicknames.parse(three_authors), Map.of_pairs([(last, instruction)]), last)
    else panic("the last comment is a reply")
}

fn decide_last(thread: List<Comment>, decision: Decision) -> Reply {
  settle_last(thread, :exactly(decision))
}

test "a decided reply still says what was found" {
  decision: Decision = each(:answered(0), :lost, :plain)
  expect decide_last(
    [said(1, "u1", 1, "同意"), said(2, "u1", 2, "同意"), reply_at(3)],
    decision,
  ).parent == :decided(decision, :tie, [0, 1])
  expect decide_last(
    [said(1, "u1", 1, "改了"), said(2, "u1", 2, "同意"), reply_at(3)],
    decision,
  ).parent == :decided(decision, none, [1])
}

test "a decided parent decides the cut, whatever its author's nickname or its width" {
  thread = [
    said(1, "u1", 1, "好"),
    said(2, "u2", 2, "好」的！"),
    said(3, "u2", 3, "回复 甲：「好」的!」呢"),
  ]
  expect decide_last(thread, :answered(0)).reading.words == "的!」呢"
  expect decide_last(thread, :answered(1)).reading.words == "呢"
}

test "a decided parent's quotation has an ellipsis only if it's longer than 30 characters" {
  start = "好」".repeat(15)
  reply = said(3, "u2", 3, "回复 甲：「{start}……」呢")
  expect decide_last([said(1, "u2", 1, start + "!"), reply], :answered(0)).reading.words == "呢"
  expect decide_last([said(1, "u2", 1, start), reply], :answered(0)).reading.quotation == "好"
}

test "if the decided parent is lost or was edited, the shortest quotation is taken" {
  thread = [
    said(1, "u1", 1, "改了"),
    said(2, "u1", 2, "好」的"),
    said(3, "u2", 3, "回复 甲：「好」的」呢"),
  ]
  expect decide_last(thread, each(:answered(0), :lost)).reading.words == "的」呢"
}

fn latest_for_last(thread: List<Comment>) -> Decision? {
  if settle_last(thread, :latest).parent is :decided(decision, _, _) { decision } else { none }
}

fn agreed(id: Int, at: Int) -> Comment { said(id, "u1", at, "同意") }

test "latest goes by time, and then by the highest id, wherever they are in the export" {
  expect latest_for_last([agreed(30, 1), agreed(10, 3), agreed(20, 2), reply_at(4)]) == :answered(1)
  expect latest_for_last([agreed(-9, 2), agreed(10, 2), agreed(9, 2), agreed(30, 1), reply_at(4)])
    == :answered(1)
}

test "latest takes only a candidate, however recent another comment is" {
  expect latest_for_last([agreed(1, 1), said(2, "u2", 2, "同意"), reply_at(3)]) == :answered(0)
  expect latest_for_last([said(2, "u1", 2, "反对"), reply_at(3)]) is none
}

test "latest passes over a candidate with the reply's own timestamp" {
  expect latest_for_last([agreed(1, 1), agreed(2, 2), agreed(9, 3), reply_at(3)]) == :answered(1)
  expect latest_for_last([agreed(9, 3), reply_at(3)]) is none
  expect latest_for_last([agreed(8, 3), agreed(9, 3), reply_at(3)]) is none
}
