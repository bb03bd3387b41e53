import ./made_up { minute }

const line = `{"id":1,"answer":7,"author":"u1","posted":"1970-01-01T08:05:00+08:00","text":" 问\n"}`

test "blank lines and a byte-order mark are passed over" {
  expect parse("") == []
  expect parse("\u{feff}{line}\r\n\n")
    == [Comment { id: 1, answer: 7, author: "u1", posted: minute(5), text: " 问\n" }]
}

test "an id can't be used twice" {
  expect parse("{line}\n\n{line}") fails InvalidLine { line_number: 3, problem: :repeated_id(1) }
}

test "a damaged line is refused, with its number" {
  damaged = each("问", `{"id":2}`, line.replace("+08:00", ""), line.replace("问", `\ud83d`))
  expect parse("\n{damaged}") fails InvalidLine { line_number: 2, problem: :malformed(_) }
}

test "only a line feed ends a line, so a raw separator stays in the author's words" {
  text = "问{each("\u{2028}", "\u{2029}", "\u{85}", "\u{feff}")}答"
  expect parse(line.replace(` 问\n`, text)).map(comment => comment.text) == [text]
}
