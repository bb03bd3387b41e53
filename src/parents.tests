import ./comments { Comment }
import ./made_up { Fragment, said, text_of }
import ./old_site { OldSite }

// u1 gives up 甲 at minute 10, and u3 takes it at minute 20.
const table_text = """
  author,since,nickname
  u1,1970-01-01T00:00:00Z,甲
  u2,1970-01-01T00:00:00Z,乙
  u1,1970-01-01T00:10:00Z,丙
  u3,1970-01-01T00:20:00Z,甲
  """

fn recover_last(thread: List<Comment>) -> Reply? {
  recover(Archive(thread), Nicknames.parse(table_text), thread.size - 1)
}

fn parent_of_last(thread: List<Comment>) -> Parent? { recover_last(thread)?.parent }

fn reply_at(at: Int) -> Comment { said(at, "u9", at, "回复 甲：「同意」为什么") }

test "a comment with nothing pasted in front isn't a reply" {
  expect recover_last([said(1, "u1", 1, "同意")]) is none
}

test "the nickname tells two comments apart" {
  expect parent_of_last([said(1, "u1", 1, "同意"), said(2, "u2", 2, "同意"), reply_at(3)])
    == :found(0)
}

test "two comments that fit equally well are a tie, however recent one is" {
  expect parent_of_last([
    said(1, "u1", 1, "同意"),
    said(2, "u2", 2, "同意"),
    said(8, "u1", 8, "同意"),
    reply_at(9),
  ]) == :uncertain(:tie, [0, 2])
}

test "a past nickname counts if the comment was ever shown with it" {
  expect parent_of_last([said(1, "u1", 1, "同意"), reply_at(15)]) == :found(0)
  expect parent_of_last([said(11, "u1", 11, "同意"), reply_at(15)])
    == :uncertain(:wrong_nickname, [0])
}

test "a nickname that changed hands" {
  expect parent_of_last([said(11, "u1", 11, "同意"), said(21, "u3", 21, "同意"), reply_at(22)])
    == :found(1)
  expect parent_of_last([said(1, "u1", 1, "同意"), said(21, "u3", 21, "同意"), reply_at(22)])
    == :uncertain(:tie, [0, 1])
}

test "a later comment, or one under another answer, isn't a candidate" {
  other = each(said(4, "u1", 4, "同意"), said(1, "u1", 1, "同意", answer: 2))
  expect parent_of_last([other, reply_at(3)]) == :uncertain(:no_match, [])
}

test "a comment with the reply's timestamp is never the parent, but casts doubt" {
  expect parent_of_last([said(3, "u1", 3, "同意"), reply_at(3)]) == :uncertain(:same_time, [0])
  expect parent_of_last([said(1, "u1", 1, "同意"), said(3, "u1", 3, "同意"), reply_at(3)])
    == :uncertain(:tie, [0, 1])
}

test "a reply that begins with its own quotation doesn't answer itself" {
  var text = "问"
  for _ in 0..9 { text = OldSite.write("甲", text, "答", false) }
  expect parent_of_last([said(1, "u1", 1, text)]) == :uncertain(:no_match, [])
}

test "the parent decides where the author's words begin" {
  reply = said(3, "u2", 3, "回复 甲：「好」的」呢")
  expect recover_last([said(1, "u1", 1, "好"), reply])?.reading.words == "的」呢"
  expect recover_last([said(1, "u1", 1, "好」的"), reply])?.reading.words == "呢"
  expect recover_last([said(1, "u1", 1, "好」的"), said(2, "u1", 2, "好"), reply])?.reading.words
    == "的」呢"
}

test "reported speech in a lost parent doesn't swallow the author's words" {
  reply = said(3, "u2", 3, OldSite.write("甲", `他说："好"。`, `我看"不好" 吧`, each(false, true)))
  expect recover_last([reply])?.reading.words == `我看"不好" 吧`
}

test "if nothing fits, the shortest quotation is taken" {
  expect recover_last([said(3, "u2", 3, "回复 甲：「「「「问」答」吧")])?.reading.words == "答」吧"
}

// Random texts seldom put an opening and a closing mark close enough, so this tries every mix.
test "whatever a lost comment ended with, a reply to it keeps all its words" {
  (start, is_mobile) = ("说".repeat(each(0, 20, 28, 30)), each(false, true))
  for last in Fragment.all {
    for first in Fragment.all {
      for second in Fragment.all {
        words = text_of([first, second])
        reply = said(3, "u2", 3, OldSite.write("甲", start + last.text, words, is_mobile))
        expect recover_last([reply]) is some(recovered)
          and recovered.parent == :uncertain(:no_match, [])
          and recovered.reading.words.ends_with(words)
      }
    }
  }
}

// The mobile site narrowed all that it pasted, so a full-width comma or mark there is the author's.
test "words that only look like the mobile site's quotation are the author's own" {
  typed = each(`回复 楼上:"你说得对，但是" 这句话不通`, `回复 阿Ｑ:"同意" 是什么意思`)
  expect recover_last([said(1, "u1", 1, "同意"), said(2, "u2", 2, typed)]) is none
}

test "a mobile quotation can't run on into the author's full-width words" {
  words = `不对，"好" 是反话`
  reply = said(3, "u2", 3, OldSite.write("甲", `他说："好`, words, true))
  expect recover_last([reply])?.reading.words == words
  expect parent_of_last([
    said(1, "u1", 1, `他说："好`),
    said(2, "u1", 2, `他说："好" 不对，"好`),
    reply,
  ]) == :found(0)
}

fn decide_last(thread: List<Comment>, decision: Decision) -> Reply {
  recovered = recover_last(thread) else panic("the last comment is a reply")
  decide(recovered, decision, thread, thread[thread.size - 1])
}

test "a decided reply still says what was found" {
  decision: Decision = each(:answered(0), :lost, :plain)
  expect decide_last(
    [said(1, "u1", 1, "同意"), said(2, "u1", 2, "同意"), reply_at(3)],
    decision,
  ).parent == :decided(decision, :tie, [0, 1])
  expect decide_last(
    [said(1, "u1", 1, "改了"), said(2, "u1", 2, "同意"), reply_at(3)],
    decision,
  ).parent == :decided(decision, none, [1])
}

test "a decided parent decides the cut, whatever its author's nickname or its width" {
  thread = [
    said(1, "u1", 1, "好"),
    said(2, "u2", 2, "好」的！"),
    said(3, "u2", 3, "回复 甲：「好」的!」呢"),
  ]
  expect decide_last(thread, :answered(0)).reading.words == "的!」呢"
  expect decide_last(thread, :answered(1)).reading.words == "呢"
}

test "a decided parent's quotation has an ellipsis only if it's longer than 30 characters" {
  start = "好」".repeat(15)
  reply = said(3, "u2", 3, "回复 甲：「{start}……」呢")
  expect decide_last([said(1, "u2", 1, start + "!"), reply], :answered(0)).reading.words == "呢"
  expect decide_last([said(1, "u2", 1, start), reply], :answered(0)).reading.quotation == "好"
}

test "if the decided parent is lost or was edited, the shortest quotation is taken" {
  thread = [
    said(1, "u1", 1, "改了"),
    said(2, "u1", 2, "好」的"),
    said(3, "u2", 3, "回复 甲：「好」的」呢"),
  ]
  expect decide_last(thread, each(:answered(0), :lost)).reading.words == "的」呢"
}

fn latest_for_last(thread: List<Comment>) -> Decision? {
  finding = parent_of_last(thread) else panic("the last comment isn't a reply")
  decision_from(:latest, finding, thread, thread[thread.size - 1])
}

fn agreed(id: Int, at: Int) -> Comment { said(id, "u1", at, "同意") }

test "latest goes by time, and then by the highest id, wherever they are in the export" {
  expect latest_for_last([agreed(30, 1), agreed(10, 3), agreed(20, 2), reply_at(4)]) == :answered(1)
  expect latest_for_last([agreed(-9, 2), agreed(10, 2), agreed(9, 2), agreed(30, 1), reply_at(4)])
    == :answered(1)
}

test "latest takes only a candidate, however recent another comment is" {
  expect latest_for_last([agreed(1, 1), said(2, "u2", 2, "同意"), reply_at(3)]) == :answered(0)
  expect latest_for_last([said(2, "u1", 2, "反对"), reply_at(3)]) is none
}

test "latest passes over a candidate with the reply's own timestamp" {
  expect latest_for_last([agreed(1, 1), agreed(2, 2), agreed(9, 3), reply_at(3)]) == :answered(1)
  expect latest_for_last([agreed(9, 3), reply_at(3)]) is none
  expect latest_for_last([agreed(8, 3), agreed(9, 3), reply_at(3)]) is none
}
