import server/scenarios { CommandResult, run_command, write_file }
import ./commands { refusal, run_deciding, with_thread }
import ./made_up { monologue, reply_at, said, three_doubts, three_ties }
import ./refusals { Refused }

// Neither the ids nor the positions are in order of time.
fn read(file: Str) -> Map<Size, Instruction> {
  parse(file, [
    said(4, "u1", 2, "回复 甲：「问」答"),
    said(9, "u1", 1, "问"),
    said(-2, "u1", 3, "回复 甲：「问」再答"),
    said(3, "u1", 2, "同时"),
    said(5, "u1", 1, "问", answer: 2),
  ])
}

fn complaints(file: Str) -> Text {
  _ = read(file) catch e {
    return match e {
      InvalidRow(damage) => "{damage}"
      Refused(refused) => refused.rows.map(row => "{row}").join("\n")
    }
  }

  "accepted"
}

test "a row decides its reply" {
  expect read("reply,parent\n4,9\n-2,lost")
    == Map.of_pairs([(0, :exactly(:answered(1))), (2, :exactly(:lost))])
  expect read("reply,parent\n-2,4\n") == Map.of_pairs([(2, :exactly(:answered(0)))])
  expect read("reply,parent\n4,latest\n") == Map.of_pairs([(0, :latest)])
  expect read("reply,parent\n4,plain\n") == Map.of_pairs([(0, :exactly(:plain))])
  expect read("reply,parent\n").is_empty()
}

test "a byte order mark, CRLF, blank lines, quotes and other columns make no difference" {
  expect read("\u{feff}\"parent\",note,note,,reply\r\n\r\n\"9\",\"a,\r\nb\",,,4\r\n")
    == read("reply,parent\n4,9\n")
}

test "a row with no parent is ignored, whatever its reply is" {
  ignored = each("4", "9", "99", "以后再看", "")
  expect read("reply,parent\n{ignored},\n4,9\n{ignored},\n") == read("reply,parent\n4,9\n")
}

test "an id has one spelling" {
  form = each("0N", "+N", " N", "N ", "N.0", "#N", "N N", "Ne0", "N0000000000000000000")
  (reply, parent) = (form.replace("N", "4"), form.replace("N", "9"))
  expect read("reply,parent\n{reply},9") fails Refused {
    rows: [InvalidRow { problem: :bad_reply(_), .. }],
  }

  expect read("reply,parent\n4,{parent}") fails Refused {
    rows: [InvalidRow { problem: :bad_parent(_), .. }],
  }
}

test "a row that can't be true is refused, with what's wrong" {
  (row, reason) = each(
    (",9", `the reply has to be an id, not ""`),
    ("lost,9", "the reply has to be an id, not lost"),
    ("latest,latest", "the reply has to be an id, not latest"),
    ("4,Lost", "the parent has to be an id, lost, latest, plain or empty, not Lost"),
    ("4,Latest", "the parent has to be an id, lost, latest, plain or empty, not Latest"),
    ("4,Plain", "the parent has to be an id, lost, latest, plain or empty, not Plain"),
    ("4,latest ", `the parent has to be an id, lost, latest, plain or empty, not "latest "`),
    ("4, ", `the parent has to be an id, lost, latest, plain or empty, not " "`),
    ("99,lost", "there's no comment 99 in the export"),
    ("99,latest", "there's no comment 99 in the export"),
    ("99,plain", "there's no comment 99 in the export"),
    ("4,99", "there's no comment 99 in the export"),
    ("3,9", "comment 3 isn't a reply"),
    ("3,lost", "comment 3 isn't a reply"),
    ("3,latest", "comment 3 isn't a reply"),
    ("3,plain", "comment 3 isn't a reply"),
    ("-2,plain", "an earlier row already decided reply -2"),
    ("-2,latest", "an earlier row already decided reply -2"),
    ("-2,lost", "an earlier row already decided reply -2"),
    ("-2,9", "an earlier row already decided reply -2"),
    ("4,5", "comment 5 isn't under the same answer as reply 4"),
    ("4,-2", "comment -2 isn't earlier than reply 4"),
    ("4,3", "comment 3 isn't earlier than reply 4"),
    ("4,4", "comment 4 isn't earlier than reply 4"),
  )
  expect complaints("reply,parent\n-2,lost\n{row}\n") == "line 3: {reason}"
}

test "a refusal names the line on which its row begins" {
  row = each("\"a\nb\",4,3", "\"a\nb\",4", "\"a\nb\",4,9,", "\"a\nb\"c,4,9", "\"a\nb,4,9")
  file = "note,reply,parent\n\n\"a\nb\",-2,lost\n\n{row}\n"
  expect complaints(file.replace("\n", each("\n", "\r\n"))).lines() is [only]
    and only.starts_with("line 6: ")
}

test "the header needs each of the two columns once" {
  expect complaints("") == "line 1: there's no column reply"
  expect complaints("4,9\n") == "line 1: there's no column reply"
  expect complaints("\nreply,Parent\n") == "line 2: there's no column parent"
  expect complaints("parent,reply,parent\n") == "line 1: there's more than one column parent"
}

test "a bad decisions file is refused by name, and nothing is printed" with scenarios {
  with_thread(three_doubts, () => {
    expect run_deciding("trees", "reply,parent\n5,4\n7,6\n")
      == refusal("decisions: line 3: comment 6 isn't earlier than reply 7")
    expect run_deciding("trees", "reply,parent\n5,\"4\n")
      == refusal("decisions: line 2: a quote isn't closed")
    expect run_deciding("trees", "reply,parent\n5,\"4\n\u{1b}\"\n") == refusal(
      `decisions: line 2: the parent has to be an id, lost, latest, plain or empty, not "4\x0a\x1b"`
    )
    expect run_command("trees comments nicknames --decisions lost")
      == refusal(`"lost": no such file or folder`)
    write_file("bad", [0xba, 0xc3])
    expect run_command("trees comments nicknames --decisions bad")
      == refusal(`"bad": it isn't UTF-8 text`)
  })
}

test "a second parent column is refused on the header's line, even if it agrees" with scenarios {
  with_thread([said(1, "u1", 0, "同意"), reply_at(2)], () => {
    expect run_deciding("doubts", "\nparent,reply,note,note,parent\n1,2,,,1\n")
      == refusal("decisions: line 2: there's more than one column parent")
  })
}

test "a damaged decisions file reports just its first damage" with scenarios {
  with_thread(three_ties, () => {
    expect run_deciding("trees", "reply,parent\n4,99\n6\n1,lost\n7,\"1\n")
      == refusal("decisions: line 3: a row has a different number of cells than the header")
  })
}

test "one run names every refused row, as if those above it weren't there" with scenarios {
  command = each("trees", "doubts")
  records: List<Text> = [
    "同意",
    "同意",
    "回复 甲：「同意」为什么",
    "回复 甲：「同意」是吗",
    "[已删除]",
  ]
  with_thread(monologue(records), () => {
    expect run_deciding(command, "reply,parent\n3,9\n4,2\n5,1\n3,1\n8,lost\n") == CommandResult {
      exit_code: 2,
      stderr: "rethread: decisions: line 2: there's no comment 9 in the export\n"
        + "rethread: decisions: line 4: comment 5 isn't a reply\n"
        + "rethread: decisions: line 6: there's no comment 8 in the export\n",
    }
  })
}

// Cells for the thread with three ties, in which 1 and 3 aren't replies and 99 is gone.
table Cell | text: Str {
  first    | "1"
  third    | "3"
  fourth   | "4"
  sixth    | "6"
  seventh  | "7"
  gone     | "99"
  lost     | "lost"
  plain    | "plain"
  latest   | "latest"
  empty    | ""
}

type SomeRows = List<(Cell, Cell)> where it.size <= 10

// The model is the archivist who mends one row for each run. A row is deleted by leaving its line
// blank, so that the others keep their numbers.
test "a run names the rows that would be refused one by one, and the rest are accepted" (
  drawn: SomeRows,
) with scenarios {
  with_thread(three_ties, () => {
    var whole = "reply,parent\n", kept = "reply,parent\n", messages = ""
    for (reply, parent) in drawn {
      row = "{reply.text},{parent.text}\n"
      whole.add(row)
      message = run_deciding("doubts", kept + row).stderr
      expect message.lines().size <= 1
      messages.add(message)
      kept.add(if message.is_empty() { row } else { "\n" })
    }

    mended = run_deciding("doubts", kept)
    expect mended.exit_code == 0
    expect run_deciding("doubts", whole)
      == if messages.is_empty() { mended } else { CommandResult { exit_code: 2, stderr: messages } }
  })
}
