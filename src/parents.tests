import server/scenarios { CommandResult, run_command }
import ./commands { with_thread }
import ./comments { Comment }
import ./made_up { Fragment, reply_at, said, text_of }
import ./nickname_table
import ./old_site { OldSite }

// u1 gives up 甲 at minute 10, and u3 takes it at minute 20.
const table_text = """
  author,since,nickname
  u1,1970-01-01T00:00:00Z,甲
  u2,1970-01-01T00:00:00Z,乙
  u1,1970-01-01T00:10:00Z,丙
  u3,1970-01-01T00:20:00Z,甲
  """

fn recover_last(thread: List<Comment>) -> Reply? {
  recover(Archive(thread), nickname_table.parse(table_text), thread.size - 1)
}

fn parent_of_last(thread: List<Comment>) -> Parent? { recover_last(thread)?.parent }

test "a comment with nothing pasted in front isn't a reply" {
  expect recover_last([said(1, "u1", 1, "同意")]) is none
}

test "the nickname tells two comments apart" {
  expect parent_of_last([said(1, "u1", 1, "同意"), said(2, "u2", 2, "同意"), reply_at(3)])
    == :found(0)
}

test "two comments that fit equally well are a tie, however recent one is" {
  expect parent_of_last([
    said(1, "u1", 1, "同意"),
    said(2, "u2", 2, "同意"),
    said(8, "u1", 8, "同意"),
    reply_at(9),
  ]) == :uncertain(:tie, [0, 2])
}

test "a past nickname counts if the comment was ever shown with it" {
  expect parent_of_last([said(1, "u1", 1, "同意"), reply_at(15)]) == :found(0)
  expect parent_of_last([said(11, "u1", 11, "同意"), reply_at(15)])
    == :uncertain(:wrong_nickname, [0])
}

test "a nickname that changed hands" {
  expect parent_of_last([said(11, "u1", 11, "同意"), said(21, "u3", 21, "同意"), reply_at(22)])
    == :found(1)
  expect parent_of_last([said(1, "u1", 1, "同意"), said(21, "u3", 21, "同意"), reply_at(22)])
    == :uncertain(:tie, [0, 1])
}

test "a later comment, or one under another answer, isn't a candidate" {
  other = each(said(4, "u1", 4, "同意"), said(1, "u1", 1, "同意", answer: 2))
  expect parent_of_last([other, reply_at(3)]) == :uncertain(:no_match, [])
}

test "a comment with the reply's timestamp is never the parent, but casts doubt" {
  expect parent_of_last([said(3, "u1", 3, "同意"), reply_at(3)]) == :uncertain(:same_time, [0])
  expect parent_of_last([said(1, "u1", 1, "同意"), said(3, "u1", 3, "同意"), reply_at(3)])
    == :uncertain(:tie, [0, 1])
}

test "a reply that begins with its own quotation doesn't answer itself" {
  var text = "问"
  for _ in 0..9 { text = OldSite.write("甲", text, "答", false) }
  expect parent_of_last([said(1, "u1", 1, text)]) == :uncertain(:no_match, [])
}

test "the parent decides where the author's words begin" {
  reply = said(3, "u2", 3, "回复 甲：「好」的」呢")
  expect recover_last([said(1, "u1", 1, "好"), reply])?.reading?.words == "的」呢"
  expect recover_last([said(1, "u1", 1, "好」的"), reply])?.reading?.words == "呢"
  expect recover_last([said(1, "u1", 1, "好」的"), said(2, "u1", 2, "好"), reply])?.reading?.words
    == "的」呢"
}

test "reported speech in a lost parent doesn't swallow the author's words" {
  reply = said(3, "u2", 3, OldSite.write("甲", `他说："好"。`, `我看"不好" 吧`, each(false, true)))
  expect recover_last([reply])?.reading?.words == `我看"不好" 吧`
}

test "if nothing fits, the shortest quotation is taken" {
  expect recover_last([said(3, "u2", 3, "回复 甲：「「「「问」答」吧")])?.reading?.words == "答」吧"
}

// Random texts seldom put an opening and a closing mark close enough, so this tries every mix.
test "whatever a lost comment ended with, a reply to it keeps all its words" {
  (start, is_mobile) = ("说".repeat(each(0, 20, 28, 30)), each(false, true))
  for last in Fragment.all {
    for first in Fragment.all {
      for second in Fragment.all {
        words = text_of([first, second])
        reply = said(3, "u2", 3, OldSite.write("甲", start + last.text, words, is_mobile))
        expect recover_last([reply]) is some(recovered)
          and recovered.parent == :uncertain(:no_match, [])
          and recovered.reading is some(cut)
          and cut.words.ends_with(words)
      }
    }
  }
}

// The mobile site narrowed all that it pasted, so a full-width comma or mark there is the author's.
test "words that only look like the mobile site's quotation are the author's own" {
  typed = each(`回复 楼上:"你说得对，但是" 这句话不通`, `回复 阿Ｑ:"同意" 是什么意思`)
  expect recover_last([said(1, "u1", 1, "同意"), said(2, "u2", 2, typed)]) is none
}

test "a mobile quotation can't run on into the author's full-width words" {
  words = `不对，"好" 是反话`
  reply = said(3, "u2", 3, OldSite.write("甲", `他说："好`, words, true))
  expect recover_last([reply])?.reading?.words == words
  expect parent_of_last([
    said(1, "u1", 1, `他说："好`),
    said(2, "u1", 2, `他说："好" 不对，"好`),
    reply,
  ]) == :found(0)
}

test "comments are a tie only if they fit by nickname too" with scenarios {
  reply = "回复 甲：「同意」为什么？"
  thread = [
    said(1, "u2", 0, "同意"),
    said(2, "u3", 1, "同意"),
    said(4, "u2", 5, reply),
    said(5, "u2", 0, "同意", answer: 2),
    said(7, "u3", 5, reply, answer: 2),
    said(8, "u1", 0, "同意", answer: 3),
    said(9, "u2", 1, "同意", answer: 3),
    said(10, "u1", 2, "同意", answer: 3),
    said(11, "u3", 5, reply, answer: 3),
  ]

  with_thread(thread, () => {
    expect run_command("trees comments nicknames").stdout.lines() == [
      "answer 1",
      "  #1 乙: 同意",
      "  #2 丙: 同意",
      "  #4 乙 → uncertain (#1, #2 fit, but not their authors' nicknames): {reply}",
      "answer 2",
      "  #5 乙: 同意",
      "  #7 丙 → uncertain (#5 fits, but not its author's nickname): {reply}",
      "answer 3",
      "  #8 甲: 同意",
      "  #9 乙: 同意",
      "  #10 甲: 同意",
      "  #11 丙 → uncertain (#8, #10 fit equally well): {reply}",
    ]
  })
}

test "candidates with the wrong nickname are all listed, and the shortest is cut" with scenarios {
  thread = [
    said(1, "u2", 0, "好"),
    said(2, "u3", 1, "好」吧"),
    said(4, "u2", 5, "回复 甲：「好」吧」行"),
  ]

  with_thread(thread, () => {
    expect run_command("trees comments nicknames --json").stdout.lines() == [
      `{"id":1,"answer":1,"author":"u2","kind":"comment","pasted":"","words":"好"}`,
      `{"id":2,"answer":1,"author":"u3","kind":"comment","pasted":"","words":"好」吧"}`,
      `{"id":4,"answer":1,"author":"u2","kind":"uncertain","doubt":"wrong_nickname",`
        + `"candidates":[1,2],"pasted":"回复 甲：「好」","words":"吧」行"}`,
    ]
  })
}

test "a reply to a lost comment keeps its words, whatever marks are in them" with scenarios {
  thread = [
    said(2, "u2", 5, "回复 甲：「他说「好」少了个」吧"),
    said(3, "u3", 6, `回复 甲:"他说:"好" 少了个" 吧`),
  ]

  with_thread(thread, () => {
    expect run_command("trees comments nicknames --json").stdout.lines() == [
      `{"id":2,"answer":1,"author":"u2","kind":"uncertain","doubt":"no_match","candidates":[],`
        + `"pasted":"回复 甲：「他说「好」","words":"少了个」吧"}`,
      `{"id":3,"answer":1,"author":"u3","kind":"uncertain","doubt":"no_match","candidates":[],`
        + `"pasted":"回复 甲:\"他说:\"好\" ","words":"少了个\" 吧"}`,
    ]
    expect run_command("compare comments nicknames")
      == CommandResult { stdout: "The readers agree on 2 of 2 comments.\n" }
  })
}

test "a nested quotation's tail is left in the words only if its comment is lost" with scenarios {
  nested = "回复 乙：「回复 甲：「同意」为什么？」不为什么"
  clipped = "回复 丙：「{"一二三四五六七八九十".repeat(3)}……」"
  thread = [
    said(1, "u1", 0, "同意"),
    said(2, "u2", 1, "回复 甲：「同意」为什么？"),
    said(3, "u1", 2, nested),
    said(6, "u1", 2, nested, answer: 2),
    said(8, "u2", 3, clipped + "太长了", answer: 2),
  ]

  with_thread(thread, () => {
    expect run_command("trees comments nicknames --json").stdout.lines() == [
      `{"id":1,"answer":1,"author":"u1","kind":"comment","pasted":"","words":"同意"}`,
      `{"id":2,"answer":1,"author":"u2","kind":"reply","parent":1,`
        + `"pasted":"回复 甲：「同意」","words":"为什么？"}`,
      `{"id":3,"answer":1,"author":"u1","kind":"reply","parent":2,`
        + `"pasted":"回复 乙：「回复 甲：「同意」为什么？」","words":"不为什么"}`,
      `{"id":6,"answer":2,"author":"u1","kind":"uncertain","doubt":"no_match","candidates":[],`
        + `"pasted":"回复 乙：「回复 甲：「同意」","words":"为什么？」不为什么"}`,
      `{"id":8,"answer":2,"author":"u2","kind":"uncertain","doubt":"no_match","candidates":[],`
        + `"pasted":"`
        + clipped
        + `","words":"太长了"}`,
    ]
  })
}
