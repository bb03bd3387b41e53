// These tests run the real main on a simulated machine.
import json
import server/scenarios { CommandResult, run_command, write_file }
import ./comments { Comment }
import ./made_up { Fragment, minute, text_of }
import ./rows { Row }

const sample_comments: Str = embed "../sample/comments.jsonl"
const sample_nicknames: Str = embed "../sample/nicknames.csv"

fn with_sample(scene: fn()) {
  scenarios.run(
    main,
    autostart: false,
    files: [("comments", sample_comments), ("nicknames", sample_nicknames)],
    scene,
  )
}

// 甲 posts each of these records under answer 1, a minute apart. Their ids start at 1.
fn with_records(records: [Text], scene: fn()) {
  var export = ""
  for at, text in records {
    export.add(
      json.encode(Comment { id: at + 1, answer: 1, author: "u1", posted: minute(at), text }) + "\n"
    )
  }

  with_sample(() => {
    write_file("comments", export)
    write_file("nicknames", "author,since,nickname\nu1,1970-01-01T00:00:00Z,甲\n")
    scene()
  })
}

// A line of the export, with its time as it's written there.
fn posted(id: Int, author: Str, time: Str, text: Str, answer: Int = 1) -> Text {
  json.object()
    .put("id", id)
    .put("answer", answer)
    .put("author", author)
    .put("posted", time)
    .put("text", text)
    .finish()
}

const three_authors = """
  author,since,nickname
  u1,2015-01-01T00:00:00Z,甲
  u2,2015-01-01T00:00:00Z,乙
  u3,2015-01-01T00:00:00Z,丙

  """

fn with_export(lines: [Text], scene: fn()) {
  with_sample(() => {
    write_file("comments", lines.join("\n"))
    write_file("nicknames", three_authors)
    scene()
  })
}

test "the sample's trees" with scenarios {
  expected = """
    answer 101
      #1 明月几时有: 豆腐脑当然是咸的！
        #2 阿Ｑ → #1: 甜的才好吃。
          #3 明月几时有 → #2: 那叫「豆花」，不是一回事。
            #4 阿Ｑ → #3: 明明就是！
        #5 茶叶蛋 → #1: 加辣油，谢谢。
    answer 102
      #6 明月几时有: 同意
      #7 小明: 同意
        #8 茶叶蛋 → #7: 你同意哪一点？
      #9 小明: 同意
      #10 阿Ｑ → uncertain (#7, #9 fit equally well): 回复 小明：「同意」怎么又说一遍？
      #12 明月几时有 → uncertain (no comment fits): 回复 茶叶蛋：「这条后来删了」别删啊……

    """
  with_sample(() => {
    expect run_command("trees comments nicknames") == CommandResult { stdout: expected }
  })
}

test "an empty export has no trees" with scenarios {
  with_records([], () => {
    expect run_command("trees comments nicknames") == CommandResult {}
  })
}

test "a comment can't forge a line or control the terminal" with scenarios {
  with_records(["好\n  #2 乙: \u{1b}[2J"], () => {
    expect run_command("trees comments nicknames").stdout.lines()
      == ["answer 1", `  #1 甲: 好\n  #2 乙: \u001b[2J`]
  })
}

test "an author who isn't in the table is shown by account, and replies to them are uncertain"
    with scenarios {
  with_records(["问", "回复 甲：「问」答"], () => {
    write_file("nicknames", "author,since,nickname\n")
    expect run_command("trees comments nicknames").stdout.lines()[2]
      == "  #2 u1 → uncertain (#1 fits, but not its author's nickname): 回复 甲：「问」答"
  })
}

test "JSON has a row for each kind of comment" with scenarios {
  with_records(["问", "回复 甲：「问」答", "问", `回复 甲:"问" 再答`], () => {
    expect run_command("trees comments nicknames --json").stdout.lines() == [
      `{"id":1,"answer":1,"author":"u1","kind":"comment","pasted":"","words":"问"}`,
      `{"id":2,"answer":1,"author":"u1","kind":"reply","parent":1,`
        + `"pasted":"回复 甲：「问」","words":"答"}`,
      `{"id":3,"answer":1,"author":"u1","kind":"comment","pasted":"","words":"问"}`,
      `{"id":4,"answer":1,"author":"u1","kind":"uncertain","doubt":"tie","candidates":[1,3],`
        + `"pasted":"回复 甲:\"问\" ","words":"再答"}`,
    ]
  })
}

test "any words come out of the command as they went in" (start: List<Fragment>, rest: Text)
    with scenarios {
  words = text_of(start) + rest
  with_records(["问", "回复 甲：「问」" + words, `回复 甲:"问" ` + words, "说" + words], () => {
    lines = run_command("trees comments nicknames --json").stdout
    expect lines.lines().map(line => json.decode<Row>(line).words)
      == ["问", words, words, "说" + words]
  })
}

test "a reply to a lost comment keeps its words, whatever marks are in them" with scenarios {
  export = [
    posted(2, "u2", "2015-03-01T10:05:00Z", "回复 甲：「他说「好」少了个」吧"),
    posted(3, "u3", "2015-03-01T10:06:00Z", `回复 甲:"他说:"好" 少了个" 吧`),
  ]

  with_export(export, () => {
    expect run_command("trees comments nicknames --json").stdout.lines() == [
      `{"id":2,"answer":1,"author":"u2","kind":"uncertain","doubt":"no_match","candidates":[],`
        + `"pasted":"回复 甲：「他说「好」","words":"少了个」吧"}`,
      `{"id":3,"answer":1,"author":"u3","kind":"uncertain","doubt":"no_match","candidates":[],`
        + `"pasted":"回复 甲:\"他说:\"好\" ","words":"少了个\" 吧"}`,
    ]
    expect run_command("compare comments nicknames")
      == CommandResult { stdout: "The readers agree on 2 of 2 comments.\n" }
  })
}

test "a nested quotation's tail is left in the words only if its comment is lost" with scenarios {
  nested = "回复 乙：「回复 甲：「同意」为什么？」不为什么"
  clipped = "回复 丙：「{"一二三四五六七八九十".repeat(3)}……」"
  export = [
    posted(1, "u1", "2015-03-01T10:00:00Z", "同意"),
    posted(2, "u2", "2015-03-01T10:01:00Z", "回复 甲：「同意」为什么？"),
    posted(3, "u1", "2015-03-01T10:02:00Z", nested),
    posted(6, "u1", "2015-03-01T10:02:00Z", nested, answer: 2),
    posted(8, "u2", "2015-03-01T10:03:00Z", clipped + "太长了", answer: 2),
  ]

  with_export(export, () => {
    expect run_command("trees comments nicknames --json").stdout.lines() == [
      `{"id":1,"answer":1,"author":"u1","kind":"comment","pasted":"","words":"同意"}`,
      `{"id":2,"answer":1,"author":"u2","kind":"reply","parent":1,`
        + `"pasted":"回复 甲：「同意」","words":"为什么？"}`,
      `{"id":3,"answer":1,"author":"u1","kind":"reply","parent":2,`
        + `"pasted":"回复 乙：「回复 甲：「同意」为什么？」","words":"不为什么"}`,
      `{"id":6,"answer":2,"author":"u1","kind":"uncertain","doubt":"no_match","candidates":[],`
        + `"pasted":"回复 乙：「回复 甲：「同意」","words":"为什么？」不为什么"}`,
      `{"id":8,"answer":2,"author":"u2","kind":"uncertain","doubt":"no_match","candidates":[],`
        + `"pasted":"`
        + clipped
        + `","words":"太长了"}`,
    ]
  })
}

test "comments are a tie only if they fit by nickname too" with scenarios {
  reply = "回复 甲：「同意」为什么？"
  export = [
    posted(1, "u2", "2015-03-01T10:00:00Z", "同意"),
    posted(2, "u3", "2015-03-01T10:01:00Z", "同意"),
    posted(4, "u2", "2015-03-01T10:05:00Z", reply),
    posted(5, "u2", "2015-03-01T10:00:00Z", "同意", answer: 2),
    posted(7, "u3", "2015-03-01T10:05:00Z", reply, answer: 2),
    posted(8, "u1", "2015-03-01T10:00:00Z", "同意", answer: 3),
    posted(9, "u2", "2015-03-01T10:01:00Z", "同意", answer: 3),
    posted(10, "u1", "2015-03-01T10:02:00Z", "同意", answer: 3),
    posted(11, "u3", "2015-03-01T10:05:00Z", reply, answer: 3),
  ]

  with_export(export, () => {
    expect run_command("trees comments nicknames").stdout.lines() == [
      "answer 1",
      "  #1 乙: 同意",
      "  #2 丙: 同意",
      "  #4 乙 → uncertain (#1, #2 fit, but not their authors' nicknames): {reply}",
      "answer 2",
      "  #5 乙: 同意",
      "  #7 丙 → uncertain (#5 fits, but not its author's nickname): {reply}",
      "answer 3",
      "  #8 甲: 同意",
      "  #9 乙: 同意",
      "  #10 甲: 同意",
      "  #11 丙 → uncertain (#8, #10 fit equally well): {reply}",
    ]
  })
}

test "candidates with the wrong nickname are all listed, and the shortest is cut" with scenarios {
  export = [
    posted(1, "u2", "2015-03-01T10:00:00Z", "好"),
    posted(2, "u3", "2015-03-01T10:01:00Z", "好」吧"),
    posted(4, "u2", "2015-03-01T10:05:00Z", "回复 甲：「好」吧」行"),
  ]

  with_export(export, () => {
    expect run_command("trees comments nicknames --json").stdout.lines() == [
      `{"id":1,"answer":1,"author":"u2","kind":"comment","pasted":"","words":"好"}`,
      `{"id":2,"answer":1,"author":"u3","kind":"comment","pasted":"","words":"好」吧"}`,
      `{"id":4,"answer":1,"author":"u2","kind":"uncertain","doubt":"wrong_nickname",`
        + `"candidates":[1,2],"pasted":"回复 甲：「好」","words":"吧」行"}`,
    ]
  })
}

test "a leap second comes before the next second, and is all one time" with scenarios {
  reply = "回复 甲：「同意」为什么？"
  export = [
    posted(1, "u1", "2015-07-01T00:00:00.2Z", "同意"),
    posted(2, "u2", "2015-06-30T23:59:60.5Z", reply),
    posted(3, "u1", "2015-07-01T07:59:60+08:00", "同意", answer: 2),
    posted(4, "u2", "2015-07-01T08:00:00+08:00", reply, answer: 2),
    posted(5, "u1", "2015-06-30T23:59:60.1Z", "同意", answer: 3),
    posted(6, "u2", "2015-06-30T23:59:60.9Z", reply, answer: 3),
    posted(7, "u1", "2015-06-30T23:59:59.5Z", "同意", answer: 4),
    posted(8, "u2", "2015-06-30T23:59:60Z", reply, answer: 4),
  ]

  with_export(export, () => {
    expect run_command("trees comments nicknames").stdout.lines() == [
      "answer 1",
      "  #2 乙 → uncertain (no comment fits): {reply}",
      "  #1 甲: 同意",
      "answer 2",
      "  #3 甲: 同意",
      "    #4 乙 → #3: 为什么？",
      "answer 3",
      "  #5 甲: 同意",
      "  #6 乙 → uncertain (#5 fits, but has the same time): {reply}",
      "answer 4",
      "  #7 甲: 同意",
      "    #8 乙 → #7: 为什么？",
    ]
  })
}

test "a nickname that was given up in a leap second is gone by the next" with scenarios {
  export = [
    posted(1, "u1", "2015-07-01T00:00:00.2Z", "同意"),
    posted(2, "u2", "2015-07-01T00:01:00Z", "回复 甲：「同意」为什么？"),
  ]

  with_export(export, () => {
    write_file("nicknames", three_authors + "u1,2015-06-30T23:59:60.5Z,丁\n")
    expect run_command("trees comments nicknames").stdout.lines() == [
      "answer 1",
      "  #1 丁: 同意",
      "  #2 乙 → uncertain (#1 fits, but not its author's nickname): 回复 甲：「同意」为什么？",
    ]
  })
}

test "compare exits with 1 only if the readers differ" with scenarios {
  (words, exit_code) = each(("答", 0), ("答 ", 1))
  with_records(["问", "回复 甲：「问」{words}"], () => {
    expect run_command("compare comments nicknames").exit_code == exit_code
  })
}

fn refusal(message: Str) -> CommandResult {
  CommandResult { exit_code: 2, stderr: "rethread: {message}\n" }
}

test "input that can't be read is refused, and nothing is printed" with scenarios {
  with_sample(() => {
    expect run_command("trees lost nicknames") == refusal(`"lost": no such file or folder`)
    write_file("bad", `{"id":1}`)
    expect run_command("trees bad nicknames") == refusal(`bad: line 1: "answer": is needed`)
    write_file("bad", "author,since,nickname\nu1,2015-06-01T10:00:00Z,\n")
    expect run_command("trees comments bad")
      == refusal("bad: nickname: can't be empty or hold 「, \" or a line break, on line 2")
    write_file("bad", [0xba, 0xc3])  // This is 好 in GBK.
    expect run_command("trees bad nicknames") == refusal(`"bad": it isn't UTF-8 text`)
  })
}

test "a repeated id is refused by both commands, and nothing is printed" with scenarios {
  with_sample(() => {
    write_file("twice", sample_comments + sample_comments)
    expect run_command("{each("trees", "compare")} twice nicknames")
      == refusal("twice: line 12: there's already a comment 1")
  })
}

test "a missing operand is refused" with scenarios {
  with_sample(() => { expect run_command("trees comments").exit_code == 2 })
}
