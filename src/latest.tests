// Replies that are settled by `latest`, in every output.
import json
import server/scenarios { read_file, write_file }
import ./commands { printed, refusal, run_deciding, sheet_header, with_files, with_thread }
import ./comments { Comment }
import ./decisions { Decision, settle_last }
import ./made_up { posted, reply_at, said }

fn latest_for_last(thread: List<Comment>) -> Decision? {
  if settle_last(thread, :latest).parent is :decided(decision, _, _) { decision } else { none }
}

fn agreed(id: Int, at: Int) -> Comment { said(id, "u1", at, "同意") }

test "latest goes by time, and then by the highest id, wherever they are in the export" {
  expect latest_for_last([agreed(30, 1), agreed(10, 3), agreed(20, 2), reply_at(4)]) == :answered(1)
  expect latest_for_last([agreed(-9, 2), agreed(10, 2), agreed(9, 2), agreed(30, 1), reply_at(4)])
    == :answered(1)
}

test "latest takes only a candidate, however recent another comment is" {
  expect latest_for_last([agreed(1, 1), said(2, "u2", 2, "同意"), reply_at(3)]) == :answered(0)
  expect latest_for_last([said(2, "u1", 2, "反对"), reply_at(3)]) is none
}

test "latest passes over a candidate with the reply's own timestamp" {
  expect latest_for_last([agreed(1, 1), agreed(2, 2), agreed(9, 3), reply_at(3)]) == :answered(1)
  expect latest_for_last([agreed(9, 3), reply_at(3)]) is none
  expect latest_for_last([agreed(8, 3), agreed(9, 3), reply_at(3)]) is none
}

test "latest takes each reply's most recent candidate, beside rows that give an id" with scenarios {
  thread = [
    said(1, "u1", 0, "同意"),
    said(2, "u1", 1, "同意"),
    said(3, "u2", 2, "回复 甲：「同意」怎么又说一遍？"),
    said(4, "u1", 3, "回复 乙：「回复 甲：「同意」怎么又说一遍？」手滑了"),
    said(5, "u1", 4, "同意"),
    said(6, "u3", 5, `回复 甲:"同意" 第三遍了`),
    said(7, "u3", 6, "回复 甲：「同意」我说的是第一条"),
  ]

  with_thread(thread, () => {
    expect run_deciding("trees", "reply,parent\n3,latest\n6,latest\n7,1\n") == printed([
      "answer 1",
      "  #1 甲: 同意",
      "    #7 丙 → #1 (decided; #1, #2, #5 fit equally well): 我说的是第一条",
      "  #2 甲: 同意",
      "    #3 乙 → #2 (decided; #1, #2 fit equally well): 怎么又说一遍？",
      "      #4 甲 → #3: 手滑了",
      "  #5 甲: 同意",
      "    #6 丙 → #5 (decided; #1, #2, #5 fit equally well): 第三遍了",
    ])
  })
}

test "latest goes by the time, and not by the id or how the time is written" with scenarios {
  export = [
    posted(9, "u1", "2015-06-01T18:00:00+08:00", "谢谢"),
    posted(4, "u1", "2015-06-01T10:05:00Z", "谢谢"),
    posted(7, "u1", "2015-06-01T10:02:00Z", "谢谢"),
    posted(12, "u2", "2015-06-01T10:06:00Z", "回复 甲：「谢谢」不客气"),
  ]

  with_files(export.join(""), () => {
    expect run_deciding("trees --json", "reply,parent\n12,latest\n") == printed([
      `{"id":9,"answer":1,"author":"u1","kind":"comment","pasted":"","words":"谢谢"}`,
      `{"id":7,"answer":1,"author":"u1","kind":"comment","pasted":"","words":"谢谢"}`,
      `{"id":4,"answer":1,"author":"u1","kind":"comment","pasted":"","words":"谢谢"}`,
      `{"id":12,"answer":1,"author":"u2","kind":"decided","parent":4,"doubt":"tie",`
        + `"candidates":[4,7,9],"pasted":"回复 甲：「谢谢」","words":"不客气"}`,
    ])
  })
}

test "latest takes the highest id of those that share the most recent time" with scenarios {
  export = [
    posted(30, "u1", "2015-06-01T10:00:00Z", "+1"),
    posted(10, "u1", "2015-06-01T10:01:00Z", "+1"),
    posted(9, "u1", "2015-06-01T18:01:00+08:00", "+1"),
    posted(31, "u2", "2015-06-01T10:02:00Z", "回复 甲：「+1」别刷了"),
  ]

  with_files(export.join(""), () => {
    expect run_deciding("trees", "reply,parent\n31,latest\n") == printed([
      "answer 1",
      "  #30 甲: +1",
      "  #9 甲: +1",
      "  #10 甲: +1",
      "    #31 乙 → #10 (decided; #9, #10, #30 fit equally well): 别刷了",
    ])
  })
}

test "latest cuts after its own candidate's quotation, though another is shorter" with scenarios {
  thread = [
    said(1, "u1", 0, "好"),
    said(2, "u1", 1, "好」就是好"),
    said(3, "u2", 2, "回复 甲：「好」就是好」哪里好？"),
  ]

  with_thread(thread, () => {
    expect run_deciding("trees --json", "reply,parent\n3,latest\n") == printed([
      `{"id":1,"answer":1,"author":"u1","kind":"comment","pasted":"","words":"好"}`,
      `{"id":2,"answer":1,"author":"u1","kind":"comment","pasted":"","words":"好」就是好"}`,
      `{"id":3,"answer":1,"author":"u2","kind":"decided","parent":2,"doubt":"tie",`
        + `"candidates":[1,2],"pasted":"回复 甲：「好」就是好」","words":"哪里好？"}`,
    ])
  })
}

test "latest never puts a reply under a comment with its own timestamp" with scenarios {
  reply = "回复 甲：「同意」好"
  thread = [
    said(1, "u1", 0, "同意"),
    said(2, "u1", 1, "同意"),
    said(3, "u2", 1, reply),
    said(4, "u1", 2, "同意", answer: 2),
    said(5, "u2", 2, reply, answer: 2),
  ]

  with_thread(thread, () => {
    decided = "reply,parent\n3,latest\n5,latest\n"
    outline = printed([
      "answer 1",
      "  #1 甲: 同意",
      "    #3 乙 → #1 (decided; #1, #2 fit equally well): 好",
      "  #2 甲: 同意",
      "answer 2",
      "  #4 甲: 同意",
      "  #5 乙 → uncertain (#4 fits, but has the same time): {reply}",
    ])
    sheet = printed([
      sheet_header,
      "3,1,tie,1 2,{reply},#1 同意 | #2 同意",
      "5,,same_time,4,{reply},#4 同意",
    ])
    expect run_deciding("trees", decided) == outline
    expect run_deciding("doubts", decided) == sheet
    expect run_deciding("trees", sheet.stdout) == outline
  })
}

test "a newer export can't move what latest came to in a worksheet" with scenarios {
  reply = "回复 甲：「同意」好"
  thread = [said(1, "u1", 0, "同意"), said(3, "u2", 2, reply)]

  with_thread(thread, () => {
    sheet = run_deciding("doubts", "reply,parent\n3,latest\n").stdout
    older = read_file("comments") else panic("the export is there")
    write_file("comments", older + "\n" + json.encode(said(2, "u1", 1, "同意")))
    expect run_deciding("doubts", sheet)
      == printed([sheet_header, "3,1,tie,1 2,{reply},#1 同意 | #2 同意"])
  })
}

// Reply 2 has a parent, 4 and 6 have the wrong nickname, and 5 has no candidates.
const no_ties: List<Comment> = [
  said(1, "u1", 0, "同意"),
  said(2, "u2", 1, "回复 甲：「同意」哪一点？"),
  said(3, "u3", 2, "同意"),
  said(4, "u2", 3, "回复 丁：「同意」你也是？"),
  said(5, "u3", 4, "回复 乙：「这条删了」别删啊"),
  said(6, "u1", 5, "回复 丁：「同意」好"),
]

test "latest settles a reply that isn't a tie, unless it has no candidates" with scenarios {
  with_thread(no_ties, () => {
    expect run_deciding("trees", "reply,parent\n2,latest\n4,latest\n5,latest\n") == printed([
      "answer 1",
      "  #1 甲: 同意",
      "    #2 乙 → #1 (decided; #1 fits): 哪一点？",
      "  #3 丙: 同意",
      "    #4 乙 → #3 (decided, mismatch; #1, #3 fit, but not their authors' nicknames): "
        + "回复 丁：「同意」你也是？",
      "  #5 丙 → uncertain (no comment fits): 回复 乙：「这条删了」别删啊",
      "  #6 甲 → uncertain (#1, #3 fit, but not their authors' nicknames): 回复 丁：「同意」好",
    ])
  })
}

test "the worksheet shows the id that latest came to, if any" with scenarios {
  with_thread(no_ties, () => {
    expect run_deciding("doubts", "reply,parent\n2,latest\n4,latest\n5,latest\n6,lost\n")
      == printed([
        sheet_header,
        "2,1,,1,回复 甲：「同意」哪一点？,#1 同意",
        "4,3,wrong_nickname,1 3,回复 丁：「同意」你也是？,#1 同意 | #3 同意",
        "5,,no_match,,回复 乙：「这条删了」别删啊,",
        "6,lost,wrong_nickname,1 3,回复 丁：「同意」好,#1 同意 | #3 同意",
      ])
  })
}

test "a row with latest is checked, even if it comes to nothing" with scenarios {
  command = each("trees", "doubts")
  with_thread(no_ties, () => {
    expect run_deciding(command, "reply,parent\n4,latest\n5,latest\n5,lost\n")
      == refusal("decisions: line 4: an earlier row already decided reply 5")
    expect run_deciding(command, "reply,parent\n4,latest\n6,Latest\n") == refusal(
      "decisions: line 3: the parent has to be an id, lost, latest, plain or empty, not Latest"
    )
  })
}
