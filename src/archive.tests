import ./made_up { monologue, said }

// The positions of the texts, all under answer 1, that a record under `answer` quotes.
fn quoted(texts: [Text], reply: Str, answer: Int = 1) -> List<Size> {
  archive = Archive(monologue(texts))
  record.readings(reply).flat_map(reading => archive.quoted_by(answer, reading))
}

test "a quotation that wasn't clipped is the whole comment" {
  expect quoted(["同意", "同意你", "不同意", "同意"], "回复 甲：「同意」好") == [0, 3]
}

test "a clipped quotation is the start of a longer comment" {
  start = "长".repeat(30)
  expect quoted([start, start + "甲", "很" + start, start + "乙"], "回复 甲：「{start}……」好")
    == [1, 3]
}

test "width doesn't matter" {
  expect quoted(["好！", "好!", "好。"], each(`回复 甲:"好!" 嗯`, "回复 甲：「好！」嗯")) == [0, 1]
}

test "another answer's comments aren't found" {
  expect quoted(["同意"], "回复 甲：「同意」好", answer: 2) == []
}

test "some authors' comments are found once each, whether they or the authors are fewer" (
  posts: List<(Bool, u8)>,
  wanted: List<u8>,
) {
  archive = Archive(posts.map(((agrees, author)) => {
    said(1, "u{author % 8}", 0, if agrees { "同意" } else { "反对" })
  }))

  authors = Set.of(wanted.map(author => "u{author % 8}"))
  reading = record.readings("回复 甲：「同意」好")[0]
  expect archive.quoted_among(1, reading, authors).sorted()
    == archive.quoted_by(1, reading).filter(at => authors.has(archive.comments[at].author))
}
