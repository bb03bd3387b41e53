// Comments that are decided as `plain`, in every output.
import json
import server/scenarios { run_command }
import ./commands { printed, run_deciding, sheet_header, with_thread }
import ./comments { Comment }
import ./decisions { decide_last }
import ./json_lines { Line }
import ./made_up { Fragment, monologue, reply_at, said, text_of }

const typed_quotation = "回复 楼上各位，鲁迅说过：「世上本没有路」与大家共勉"

// The authors of 1 and 4 typed their whole records, which look like replies.
const typed_quotations: List<Comment> = [
  said(1, "u1", 1, typed_quotation),
  said(2, "u2", 2, "回复 甲：「{typed_quotation}」说得好"),
  said(3, "u1", 3, "同意"),
  said(4, "u3", 4, `回复 甲:"同意" 是我自己打的`),
  said(5, "u2", 5, "回复 丙：「删了」别删"),
]

const two_plain = "reply,parent\n1,plain\n4,plain\n5,lost\n"

test "a plain comment keeps no cut that an output could take for its words" {
  thread = [said(1, "u1", 1, each("同意", "改了")), reply_at(2)]
  expect decide_last(thread, :plain).reading is none
}

test "a plain comment has its whole record as its words, and keeps its doubt" with scenarios {
  with_thread(typed_quotations, () => {
    expect run_deciding("trees --json", two_plain) == printed([
      `{"id":1,"answer":1,"author":"u1","kind":"decided","doubt":"no_match","candidates":[],`
        + "\"pasted\":\"\",\"words\":\"{typed_quotation}\"}",
      `{"id":2,"answer":1,"author":"u2","kind":"reply","parent":1,`
        + "\"pasted\":\"回复 甲：「{typed_quotation}」\",\"words\":\"说得好\"}",
      `{"id":3,"answer":1,"author":"u1","kind":"comment","pasted":"","words":"同意"}`,
      `{"id":4,"answer":1,"author":"u3","kind":"decided","candidates":[3],`
        + `"pasted":"","words":"回复 甲:\"同意\" 是我自己打的"}`,
      `{"id":5,"answer":1,"author":"u2","kind":"decided","doubt":"no_match","candidates":[],`
        + `"pasted":"回复 丙：「删了」","words":"别删"}`,
    ])
  })
}

test "a plain comment is placed and shown like a lost one" with scenarios {
  with_thread(typed_quotations, () => {
    expect run_deciding("trees", two_plain) == printed([
      "answer 1",
      "  #1 甲 → plain (decided; no comment fits): {typed_quotation}",
      "    #2 乙 → #1: 说得好",
      "  #3 甲: 同意",
      `  #4 丙 → plain (decided; #3 fits): 回复 甲:"同意" 是我自己打的`,
      "  #5 乙 → lost (decided; no comment fits): 回复 丙：「删了」别删",
    ])
    expect run_deciding("doubts", two_plain) == printed([
      sheet_header,
      "1,plain,no_match,,{typed_quotation},",
      `4,plain,,3,"回复 甲:""同意"" 是我自己打的",#3 同意`,
      "5,lost,no_match,,回复 丙：「删了」别删,",
    ])
  })
}

// A record that its author typed, marks and all. It may happen to quote the first comment, `好`.
data Typed { is_wide: Bool, inside: List<Fragment>, after: List<Fragment>, is_noticed: Bool }
type TypedRecords = List<Typed> where it.size <= 6

fn Typed.text(self) -> Text {
  (opening, closing) = if @is_wide { ("回复 甲：「", "」") } else { (`回复 甲:"`, `" `) }
  opening + text_of(@inside.first_items(2)) + closing + text_of(@after)
}

fn lines_by_id(output: Str) -> List<Line> {
  output.lines().map(line => json.decode<Line>(line)).sorted_by(line => line.id)
}

test "whatever someone typed, plain restores it all, changes nothing else, and is carried over" (
  typed: TypedRecords,
) with scenarios {
  records = ["好"] + typed.map(each => each.text())
  with_thread(monologue(records), () => {
    var expected = lines_by_id(run_command("trees comments nicknames --json").stdout)
    var file = "reply,parent\n"
    for edit line in expected {
      if line.kind == :comment or not typed[line.id - 2].is_noticed { continue }
      file.add("{line.id},plain\n")
      if line.parent is some(found) { line.candidates = [found] }
      line = Line { ..line, kind: :decided, parent: none, pasted: "", words: records[line.id - 1] }
    }

    decided = run_deciding("trees --json", file)
    expect lines_by_id(decided.stdout) == expected
    sheet = run_deciding("doubts", file)
    expect run_deciding("doubts", sheet.stdout) == sheet
    expect run_deciding("trees --json", sheet.stdout) == decided
  })
}
