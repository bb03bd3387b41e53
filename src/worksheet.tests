import server/scenarios { run_command }
import ./commands { printed, refusal, run_deciding, sheet_header, with_thread }
import ./made_up { Fragment, monologue, said, text_of, three_doubts, three_ties }

test "the worksheet has a row for each uncertain reply" with scenarios {
  with_thread(three_doubts, () => {
    expect run_command("doubts comments nicknames") == printed([
      sheet_header,
      `7,,same_time,6,"回复 甲:""好!"" 1,2,3",#6 好！`,
      "9,,no_match,,回复 乙：「删了」别删,",
      `5,,tie,1 2 3 4,回复 甲：「顶」别刷了\n好吗,#2 顶 | #3 顶 | #4 顶`,
    ])
  })
}

test "a worksheet with no rows still has its header" with scenarios {
  thread = monologue(["问", "回复 甲：「问」答"].first_items(each(0, 2)).map(text => "{text}"))
  with_thread(thread, () => {
    expect run_command("doubts comments nicknames") == printed([sheet_header])
  })
}

test "the worksheet's rows go by time and then id, and its choices by id" with scenarios {
  text = "问\r\u{1b}"
  reply = "回复 甲：「{text}」答"
  thread = [
    said(10, "u1", 0, text),
    said(9, "u1", 1, text),
    said(-1, "u1", 3, text),
    said(8, "u1", 2, text),
    said(2, "u2", 5, reply),
    said(4, "u2", 4, reply),
    said(3, "u2", 4, reply),
  ]

  shown = `问\u000d\u001b`
  rest = "tie,-1 8 9 10,回复 甲：「{shown}」答,#8 {shown} | #9 {shown} | #10 {shown}"
  with_thread(thread, () => {
    expect run_deciding("doubts", "reply,parent\n2,10\n4,-1\n")
      == printed([sheet_header, "3,,{rest}", "4,-1,{rest}", "2,10,{rest}"])
  })
}

test "the worksheet carries decisions over" with scenarios {
  with_thread(three_ties, () => {
    expect run_deciding("doubts", "reply,parent\n4,3\n2,lost\n") == printed([
      sheet_header,
      "2,lost,,1,回复 甲：「同意」哪一点？,#1 同意",
      "4,3,tie,1 3,回复 甲：「同意」怎么又说一遍？,#1 同意 | #3 同意",
      `6,,tie,1 3,"回复 甲:""同意"" 我也是",#1 同意 | #3 同意`,
      "7,,tie,1 3,回复 甲：「同意」好,#1 同意 | #3 同意",
    ])
  })
}

test "the worksheet isn't printed if a reply is decided twice, even the same way" with scenarios {
  with_thread(three_ties, () => {
    expect run_deciding("doubts", "reply,parent\n4,\n4,3\n6,1\n4,3\n")
      == refusal("decisions: line 5: an earlier row already decided reply 4")
  })
}

test "whatever a decided reply says, its worksheet can be given back" (
  start: List<Fragment>,
  rest: Text,
) with scenarios {
  words = text_of(start) + rest
  with_thread(monologue([words, "回复 甲：「问」" + words, `回复 甲:"问" ` + words]), () => {
    decided = "reply,parent\n2,lost\n3,1\n"
    sheet = run_deciding("doubts", decided)
    expect sheet.exit_code == 0
    expect run_deciding("doubts", sheet.stdout) == sheet
    expect run_deciding("trees --json", sheet.stdout) == run_deciding("trees --json", decided)
  })
}
