// These tests run the real main on a simulated machine.
import json
import server/scenarios { CommandResult, read_file, run_command, write_file }
import ./commands { printed, refusal, run_deciding, sheet_header, with_files, with_thread }
import ./comments { Comment }
import ./json_lines { Line }
import ./made_up {
  Fragment, monologue, posted, said, text_of, three_authors, three_doubts, three_ties,
}

const sample_comments: Str = embed "../sample/comments.jsonl"
const sample_nicknames: Str = embed "../sample/nicknames.csv"

test "the sample's trees" with scenarios {
  expected = """
    answer 101
      #1 明月几时有: 豆腐脑当然是咸的！
        #2 阿Ｑ → #1: 甜的才好吃。
          #3 明月几时有 → #2: 那叫「豆花」，不是一回事。
            #4 阿Ｑ → #3: 明明就是！
        #5 茶叶蛋 → #1: 加辣油，谢谢。
    answer 102
      #6 明月几时有: 同意
      #7 小明: 同意
        #8 茶叶蛋 → #7: 你同意哪一点？
      #9 小明: 同意
      #10 阿Ｑ → uncertain (#7, #9 fit equally well): 回复 小明：「同意」怎么又说一遍？
      #12 明月几时有 → uncertain (no comment fits): 回复 茶叶蛋：「这条后来删了」别删啊……

    """
  with_files(sample_comments, sample_nicknames, () => {
    expect run_command("trees comments nicknames") == CommandResult { stdout: expected }
  })
}

test "an empty export has no trees" with scenarios {
  with_thread(monologue([]), () => {
    expect run_command("trees comments nicknames") == CommandResult {}
  })
}

test "input that can't be read is refused, and nothing is printed" with scenarios {
  with_files(sample_comments, sample_nicknames, () => {
    expect run_command("trees lost nicknames") == refusal(`"lost": no such file or folder`)
    write_file("bad", `{"id":1}`)
    expect run_command("trees bad nicknames") == refusal(`bad: line 1: "answer": is needed`)
    write_file("bad", "author,since,nickname\nu1,2015-06-01T10:00:00Z,\n")
    expect run_command("trees comments bad")
      == refusal("bad: nickname: can't be empty or hold 「, \" or a line break, on line 2")
    write_file("bad", [0xba, 0xc3])  // This is 好 in GBK.
    expect run_command("trees bad nicknames") == refusal(`"bad": it isn't UTF-8 text`)
  })
}

test "a repeated id is refused by every command, and nothing is printed" with scenarios {
  with_files(sample_comments, sample_nicknames, () => {
    write_file("twice", sample_comments + sample_comments)
    expect run_command("{each("trees", "doubts", "compare")} twice nicknames")
      == refusal("twice: line 12: there's already a comment 1")
  })
}

test "a missing operand is refused" with scenarios {
  with_files(sample_comments, sample_nicknames, () => {
    expect run_command("trees comments").exit_code == 2
  })
}

test "decided replies go under their parent in the usual order, with their branches"
    with scenarios {
  with_thread(three_ties, () => {
    expect run_deciding("trees", "reply,parent\n6,3\n7,\n4,3\n") == printed([
      "answer 1",
      "  #1 甲: 同意",
      "    #2 乙 → #1: 哪一点？",
      "  #3 甲: 同意",
      "    #4 乙 → #3 (decided; #1, #3 fit equally well): 怎么又说一遍？",
      "      #5 甲 → #4: 手滑了",
      "    #6 丙 → #3 (decided; #1, #3 fit equally well): 我也是",
      "  #7 丙 → uncertain (#1, #3 fit equally well): 回复 甲：「同意」好",
    ])
  })
}

test "a decision moves its own reply's cut, and not that of one just like it" with scenarios {
  reply = "回复 甲：「好」啊」真的"
  thread = [
    said(1, "u1", 0, "好"),
    said(2, "u1", 1, "好」啊"),
    said(3, "u2", 2, reply),
    said(4, "u3", 3, reply),
  ]

  with_thread(thread, () => {
    expect run_deciding("trees --json", "reply,parent\n3,2\n") == printed([
      `{"id":1,"answer":1,"author":"u1","kind":"comment","pasted":"","words":"好"}`,
      `{"id":2,"answer":1,"author":"u1","kind":"comment","pasted":"","words":"好」啊"}`,
      `{"id":3,"answer":1,"author":"u2","kind":"decided","parent":2,"doubt":"tie",`
        + `"candidates":[1,2],"pasted":"回复 甲：「好」啊」","words":"真的"}`,
      `{"id":4,"answer":1,"author":"u3","kind":"uncertain","doubt":"tie","candidates":[1,2],`
        + `"pasted":"回复 甲：「好」","words":"啊」真的"}`,
    ])
  })
}

test "a reply whose decided parent is lost or was edited is cut as for no_match" with scenarios {
  thread = [
    said(1, "u1", 0, "他说「好」吧"),
    said(2, "u2", 1, "回复 甲：「他说「好」吧」是吗"),
    said(3, "u3", 2, "该评论已被修改"),
    said(4, "u1", 3, `回复 丙:"原来的话" 不对`),
  ]

  with_thread(thread, () => {
    expect run_deciding("trees --json", "reply,parent\n2,lost\n4,3\n") == printed([
      `{"id":1,"answer":1,"author":"u1","kind":"comment","pasted":"","words":"他说「好」吧"}`,
      `{"id":2,"answer":1,"author":"u2","kind":"decided","candidates":[1],`
        + `"pasted":"回复 甲：「他说「好」","words":"吧」是吗"}`,
      `{"id":3,"answer":1,"author":"u3","kind":"comment","pasted":"","words":"该评论已被修改"}`,
      `{"id":4,"answer":1,"author":"u1","kind":"decided","parent":3,"doubt":"no_match",`
        + `"candidates":[],"pasted":"回复 丙:\"原来的话\" ","words":"不对"}`,
    ])
  })
}

test "a spreadsheet's decisions can overrule a parent that was found" with scenarios {
  thread = [
    said(1, "u1", 0, "同意"),
    said(2, "u3", 1, "同意"),
    said(3, "u2", 2, "回复 甲：「同意」为什么？"),
    said(4, "u1", 3, "回复 乙：「回复 甲：「同意」为什么？」不为什么"),
    said(5, "u2", 4, "回复 甲：「同意」我不同意"),
    said(6, "u1", 5, "回复 丁：「同意」谢谢"),
    said(7, "u3", 6, "回复 乙：「删了」别删"),
  ]

  sheet = "\u{feff}parent,note,reply\r\nlost,\"甲说过两次,删了一条\",3\r\n2,,5\r\n2,丙曾叫丁,6\r\n"
    + "lost,,7\r\n,以后再看,99\r\n"
  with_thread(thread, () => {
    expect run_deciding("trees", sheet) == printed([
      "answer 1",
      "  #1 甲: 同意",
      "  #2 丙: 同意",
      "    #5 乙 → #2 (decided, mismatch; #1 fits): 回复 甲：「同意」我不同意",
      "    #6 甲 → #2 (decided, mismatch; #1, #2 fit, but not their authors' nicknames): "
        + "回复 丁：「同意」谢谢",
      "  #3 乙 → lost (decided; #1 fits): 回复 甲：「同意」为什么？",
      "    #4 甲 → #3: 不为什么",
      "  #7 丙 → lost (decided; no comment fits): 回复 乙：「删了」别删",
    ])
  })
}

test "compare takes no decisions" with scenarios {
  with_thread(three_ties, () => {
    refused = run_deciding("compare", "reply,parent\n")
    expect refused.exit_code == 2 and refused.stdout.is_empty()
  })
}

test "a second decisions file is refused, and nothing is printed" with scenarios {
  command = each("trees", "doubts")
  with_thread(three_ties, () => {
    write_file("monday", "reply,parent\n4,1\n")
    write_file("tuesday", "reply,parent\n6,3\n")
    refused = run_command("{command} comments nicknames --decisions monday --decisions=tuesday")
    expect refused.exit_code == 2 and refused.stdout.is_empty()
    expect refused.stderr.contains("--decisions")
  })
}

// A way to name a decisions file, and where on the command line.
data Mention { is_monday: Bool, is_joined: Bool, is_before_operands: Bool }
type Mentions = List<Mention> where it.size <= 4

test "however decisions files are named, one is used and more are refused" (mentions: Mentions)
    with scenarios {
  (command, flags) = each(("trees", ""), ("trees", " --json --json"), ("doubts", ""))
  var before = "", after = ""
  for mention in mentions {
    edit side = if mention.is_before_operands { before } else { after }
    side.add(if mention.is_joined { " --decisions=" } else { " --decisions " })
    side.add(if mention.is_monday { "monday" } else { "tuesday" })
  }

  (monday, tuesday) = ("reply,parent\n4,1\n", "reply,parent\n6,3\n")
  with_thread(three_ties, () => {
    write_file("monday", monday)
    write_file("tuesday", tuesday)
    run = run_command("{command}{before} comments nicknames{after}{flags}")
    if mentions.size > 1 {
      expect run.exit_code == 2 and run.stdout.is_empty() and run.stderr.contains("--decisions")
    } else {
      file = mentions.first().map(only => if only.is_monday { monday } else { tuesday })
      expect run.exit_code == 0
      expect run == run_deciding(command + flags, file else "reply,parent\n")
    }
  })
}

test "latest takes each reply's most recent candidate, beside rows that give an id" with scenarios {
  thread = [
    said(1, "u1", 0, "同意"),
    said(2, "u1", 1, "同意"),
    said(3, "u2", 2, "回复 甲：「同意」怎么又说一遍？"),
    said(4, "u1", 3, "回复 乙：「回复 甲：「同意」怎么又说一遍？」手滑了"),
    said(5, "u1", 4, "同意"),
    said(6, "u3", 5, `回复 甲:"同意" 第三遍了`),
    said(7, "u3", 6, "回复 甲：「同意」我说的是第一条"),
  ]

  with_thread(thread, () => {
    expect run_deciding("trees", "reply,parent\n3,latest\n6,latest\n7,1\n") == printed([
      "answer 1",
      "  #1 甲: 同意",
      "    #7 丙 → #1 (decided; #1, #2, #5 fit equally well): 我说的是第一条",
      "  #2 甲: 同意",
      "    #3 乙 → #2 (decided; #1, #2 fit equally well): 怎么又说一遍？",
      "      #4 甲 → #3: 手滑了",
      "  #5 甲: 同意",
      "    #6 丙 → #5 (decided; #1, #2, #5 fit equally well): 第三遍了",
    ])
  })
}

test "latest goes by the time, and not by the id or how the time is written" with scenarios {
  export = [
    posted(9, "u1", "2015-06-01T18:00:00+08:00", "谢谢"),
    posted(4, "u1", "2015-06-01T10:05:00Z", "谢谢"),
    posted(7, "u1", "2015-06-01T10:02:00Z", "谢谢"),
    posted(12, "u2", "2015-06-01T10:06:00Z", "回复 甲：「谢谢」不客气"),
  ]

  with_files(export.join(""), () => {
    expect run_deciding("trees --json", "reply,parent\n12,latest\n") == printed([
      `{"id":9,"answer":1,"author":"u1","kind":"comment","pasted":"","words":"谢谢"}`,
      `{"id":7,"answer":1,"author":"u1","kind":"comment","pasted":"","words":"谢谢"}`,
      `{"id":4,"answer":1,"author":"u1","kind":"comment","pasted":"","words":"谢谢"}`,
      `{"id":12,"answer":1,"author":"u2","kind":"decided","parent":4,"doubt":"tie",`
        + `"candidates":[4,7,9],"pasted":"回复 甲：「谢谢」","words":"不客气"}`,
    ])
  })
}

test "latest takes the highest id of those that share the most recent time" with scenarios {
  export = [
    posted(30, "u1", "2015-06-01T10:00:00Z", "+1"),
    posted(10, "u1", "2015-06-01T10:01:00Z", "+1"),
    posted(9, "u1", "2015-06-01T18:01:00+08:00", "+1"),
    posted(31, "u2", "2015-06-01T10:02:00Z", "回复 甲：「+1」别刷了"),
  ]

  with_files(export.join(""), () => {
    expect run_deciding("trees", "reply,parent\n31,latest\n") == printed([
      "answer 1",
      "  #30 甲: +1",
      "  #9 甲: +1",
      "  #10 甲: +1",
      "    #31 乙 → #10 (decided; #9, #10, #30 fit equally well): 别刷了",
    ])
  })
}

test "latest cuts after its own candidate's quotation, though another is shorter" with scenarios {
  thread = [
    said(1, "u1", 0, "好"),
    said(2, "u1", 1, "好」就是好"),
    said(3, "u2", 2, "回复 甲：「好」就是好」哪里好？"),
  ]

  with_thread(thread, () => {
    expect run_deciding("trees --json", "reply,parent\n3,latest\n") == printed([
      `{"id":1,"answer":1,"author":"u1","kind":"comment","pasted":"","words":"好"}`,
      `{"id":2,"answer":1,"author":"u1","kind":"comment","pasted":"","words":"好」就是好"}`,
      `{"id":3,"answer":1,"author":"u2","kind":"decided","parent":2,"doubt":"tie",`
        + `"candidates":[1,2],"pasted":"回复 甲：「好」就是好」","words":"哪里好？"}`,
    ])
  })
}

// Reply 2 has a parent, 4 and 6 have the wrong nickname, and 5 has no candidates.
const no_ties: List<Comment> = [
  said(1, "u1", 0, "同意"),
  said(2, "u2", 1, "回复 甲：「同意」哪一点？"),
  said(3, "u3", 2, "同意"),
  said(4, "u2", 3, "回复 丁：「同意」你也是？"),
  said(5, "u3", 4, "回复 乙：「这条删了」别删啊"),
  said(6, "u1", 5, "回复 丁：「同意」好"),
]

test "latest settles a reply that isn't a tie, unless it has no candidates" with scenarios {
  with_thread(no_ties, () => {
    expect run_deciding("trees", "reply,parent\n2,latest\n4,latest\n5,latest\n") == printed([
      "answer 1",
      "  #1 甲: 同意",
      "    #2 乙 → #1 (decided; #1 fits): 哪一点？",
      "  #3 丙: 同意",
      "    #4 乙 → #3 (decided, mismatch; #1, #3 fit, but not their authors' nicknames): "
        + "回复 丁：「同意」你也是？",
      "  #5 丙 → uncertain (no comment fits): 回复 乙：「这条删了」别删啊",
      "  #6 甲 → uncertain (#1, #3 fit, but not their authors' nicknames): 回复 丁：「同意」好",
    ])
  })
}

test "the worksheet shows the id that latest came to, if any" with scenarios {
  with_thread(no_ties, () => {
    expect run_deciding("doubts", "reply,parent\n2,latest\n4,latest\n5,latest\n6,lost\n")
      == printed([
        sheet_header,
        "2,1,,1,回复 甲：「同意」哪一点？,#1 同意",
        "4,3,wrong_nickname,1 3,回复 丁：「同意」你也是？,#1 同意 | #3 同意",
        "5,,no_match,,回复 乙：「这条删了」别删啊,",
        "6,lost,wrong_nickname,1 3,回复 丁：「同意」好,#1 同意 | #3 同意",
      ])
  })
}

test "a row with latest is checked, even if it comes to nothing" with scenarios {
  command = each("trees", "doubts")
  with_thread(no_ties, () => {
    expect run_deciding(command, "reply,parent\n4,latest\n5,latest\n5,lost\n")
      == refusal("decisions: line 4: an earlier row already decided reply 5")
    expect run_deciding(command, "reply,parent\n4,latest\n6,Latest\n") == refusal(
      "decisions: line 3: the parent has to be an id, lost, latest, plain or empty, not Latest"
    )
  })
}

test "latest never puts a reply under a comment with its own timestamp" with scenarios {
  reply = "回复 甲：「同意」好"
  thread = [
    said(1, "u1", 0, "同意"),
    said(2, "u1", 1, "同意"),
    said(3, "u2", 1, reply),
    said(4, "u1", 2, "同意", answer: 2),
    said(5, "u2", 2, reply, answer: 2),
  ]

  with_thread(thread, () => {
    decided = "reply,parent\n3,latest\n5,latest\n"
    outline = printed([
      "answer 1",
      "  #1 甲: 同意",
      "    #3 乙 → #1 (decided; #1, #2 fit equally well): 好",
      "  #2 甲: 同意",
      "answer 2",
      "  #4 甲: 同意",
      "  #5 乙 → uncertain (#4 fits, but has the same time): {reply}",
    ])
    sheet = printed([
      sheet_header,
      "3,1,tie,1 2,{reply},#1 同意 | #2 同意",
      "5,,same_time,4,{reply},#4 同意",
    ])
    expect run_deciding("trees", decided) == outline
    expect run_deciding("doubts", decided) == sheet
    expect run_deciding("trees", sheet.stdout) == outline
  })
}

test "a newer export can't move what latest came to in a worksheet" with scenarios {
  reply = "回复 甲：「同意」好"
  thread = [said(1, "u1", 0, "同意"), said(3, "u2", 2, reply)]

  with_thread(thread, () => {
    sheet = run_deciding("doubts", "reply,parent\n3,latest\n").stdout
    older = read_file("comments") else panic("the export is there")
    write_file("comments", older + "\n" + json.encode(said(2, "u1", 1, "同意")))
    expect run_deciding("doubts", sheet)
      == printed([sheet_header, "3,1,tie,1 2,{reply},#1 同意 | #2 同意"])
  })
}

const typed_quotation = "回复 楼上各位，鲁迅说过：「世上本没有路」与大家共勉"

// The authors of 1 and 4 typed their whole records, which look like replies.
const typed_quotations: List<Comment> = [
  said(1, "u1", 1, typed_quotation),
  said(2, "u2", 2, "回复 甲：「{typed_quotation}」说得好"),
  said(3, "u1", 3, "同意"),
  said(4, "u3", 4, `回复 甲:"同意" 是我自己打的`),
  said(5, "u2", 5, "回复 丙：「删了」别删"),
]

const two_plain = "reply,parent\n1,plain\n4,plain\n5,lost\n"

test "a plain comment has its whole record as its words, and keeps its doubt" with scenarios {
  with_thread(typed_quotations, () => {
    expect run_deciding("trees --json", two_plain) == printed([
      `{"id":1,"answer":1,"author":"u1","kind":"decided","doubt":"no_match","candidates":[],`
        + "\"pasted\":\"\",\"words\":\"{typed_quotation}\"}",
      `{"id":2,"answer":1,"author":"u2","kind":"reply","parent":1,`
        + "\"pasted\":\"回复 甲：「{typed_quotation}」\",\"words\":\"说得好\"}",
      `{"id":3,"answer":1,"author":"u1","kind":"comment","pasted":"","words":"同意"}`,
      `{"id":4,"answer":1,"author":"u3","kind":"decided","candidates":[3],`
        + `"pasted":"","words":"回复 甲:\"同意\" 是我自己打的"}`,
      `{"id":5,"answer":1,"author":"u2","kind":"decided","doubt":"no_match","candidates":[],`
        + `"pasted":"回复 丙：「删了」","words":"别删"}`,
    ])
  })
}

test "a plain comment is placed and shown like a lost one" with scenarios {
  with_thread(typed_quotations, () => {
    expect run_deciding("trees", two_plain) == printed([
      "answer 1",
      "  #1 甲 → plain (decided; no comment fits): {typed_quotation}",
      "    #2 乙 → #1: 说得好",
      "  #3 甲: 同意",
      `  #4 丙 → plain (decided; #3 fits): 回复 甲:"同意" 是我自己打的`,
      "  #5 乙 → lost (decided; no comment fits): 回复 丙：「删了」别删",
    ])
    expect run_deciding("doubts", two_plain) == printed([
      sheet_header,
      "1,plain,no_match,,{typed_quotation},",
      `4,plain,,3,"回复 甲:""同意"" 是我自己打的",#3 同意`,
      "5,lost,no_match,,回复 丙：「删了」别删,",
    ])
  })
}

// A record that its author typed, marks and all. It may happen to quote the first comment, `好`.
data Typed { is_wide: Bool, inside: List<Fragment>, after: List<Fragment>, is_noticed: Bool }
type TypedRecords = List<Typed> where it.size <= 6

fn Typed.text(self) -> Text {
  (opening, closing) = if @is_wide { ("回复 甲：「", "」") } else { (`回复 甲:"`, `" `) }
  opening + text_of(@inside.first_items(2)) + closing + text_of(@after)
}

fn lines_by_id(output: Str) -> List<Line> {
  output.lines().map(line => json.decode<Line>(line)).sorted_by(line => line.id)
}

test "whatever someone typed, plain restores it all, changes nothing else, and is carried over" (
  typed: TypedRecords,
) with scenarios {
  records = ["好"] + typed.map(each => each.text())
  with_thread(monologue(records), () => {
    var expected = lines_by_id(run_command("trees comments nicknames --json").stdout)
    var file = "reply,parent\n"
    for edit line in expected {
      if line.kind == :comment or not typed[line.id - 2].is_noticed { continue }
      file.add("{line.id},plain\n")
      if line.parent is some(found) { line.candidates = [found] }
      line = Line { ..line, kind: :decided, parent: none, pasted: "", words: records[line.id - 1] }
    }

    decided = run_deciding("trees --json", file)
    expect lines_by_id(decided.stdout) == expected
    sheet = run_deciding("doubts", file)
    expect run_deciding("doubts", sheet.stdout) == sheet
    expect run_deciding("trees --json", sheet.stdout) == decided
  })
}
