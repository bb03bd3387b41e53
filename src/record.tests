import server/scenarios { run_command }
import ./commands { printed, with_thread }
import ./made_up { Fragment, said, text_of }
import ./old_site { OldSite }

fn words_of(record: Str) -> List<Text> { readings(record).map(reading => reading.words) }

test "both styles are read" {
  (style, record) =
    each((Style.full_width, "回复 小明：「问」 答 "), (Style.half_width, `回复 小明:"问"  答 `))
  expect readings(record)
    == [Reading { style, nickname: "小明", quotation: "问", is_clipped: false, words: " 答 " }]
}

test "what the site couldn't have written isn't a reply" {
  expect readings(
    each(
      "",
      "问",
      "回复 甲",
      "回复 ：「问」答",
      "回复 甲：「问",
      `回复 甲：「问" 答`,
      "回复 甲\n乙：「问」答",
    )
  ) == []
  expect readings("回复 甲：「{"问".repeat(31)}」答") == []
}

test "a nickname may have colons and spaces in it" {
  expect readings("回复 Re: 零：：「问」答").map(reading => reading.nickname) == ["Re: 零："]
}

test "an ellipsis is the site's only after 30 characters" {
  expect readings("回复 甲：「唉……」答").map(reading => reading.quotation) == ["唉……"]
  expect readings("回复 甲：「{"唉".repeat(30)}……」答").map(reading => reading.is_clipped) == [true]
}

test "a nested quotation gives a reading for each closing mark of the outer style" {
  expect words_of("回复 乙：「回复 甲：「问」答」谢谢") == ["答」谢谢", "谢谢"]
  expect words_of(`回复 乙：「回复 甲:"问" 答」谢谢`) == ["谢谢"]
}

test "however deeply quotations are nested, the first reading lacks none of the words" {
  is_mobile = each(false, true)
  var record = "问".repeat(each(1, 20, 40))
  for _ in 0..5 {
    record = OldSite.write("甲", record, "所谓「答」", is_mobile)
    expect words_of(record).has("所谓「答」") and words_of(record)[0].ends_with("所谓「答」")
  }
}

test "whatever the old writer was given is one of the readings" (
  parent: List<Fragment>,
  words: List<Fragment>,
  is_mobile: Bool,
) {
  record = OldSite.write("小明", text_of(parent), text_of(words), is_mobile)
  parent_length = text_of(parent).char_count()
  expect readings(record).any(reading => {
    reading.nickname == "小明"
      and reading.words == text_of(words)
      and reading.quotation.char_count() == min(parent_length, 30)
      and reading.is_clipped == (parent_length > 30)
  })
}

test "the old writer makes the same record from any of its readings" (
  nickname: List<Fragment>,
  quotation: List<Fragment>,
  words: List<Fragment>,
  style: Style,
) {
  typed = "回复 甲{text_of(nickname.first_items(1))}{style.opening}{text_of(quotation)}"
    + style.closing
    + text_of(words)
  for reading in readings(typed) {
    parent = reading.quotation + if reading.is_clipped { "还有" } else { "" }
    is_mobile = reading.style == :half_width
    expect OldSite.write(reading.nickname, parent, reading.words, is_mobile) == typed
  }
}

test "the ellipsis tells 30 characters from 31, and look-alikes aren't replies" with scenarios {
  thirty = "一二三四五六七八九！".repeat(3)
  narrow = "一二三四五六七八九!".repeat(3)
  thread = [
    said(1, "u1", 0, thirty),
    said(2, "u1", 1, thirty + "完"),
    said(3, "u2", 2, "回复 甲：「{thirty}」刚好三十"),
    said(4, "u2", 3, "回复 甲：「{thirty}……」多一个"),
    said(5, "u3", 4, "回复 甲:\"{narrow}...\" 手机上！"),
    said(6, "u3", 5, `回复 甲:"好！" 全角的`),
    said(7, "u3", 6, "回复 甲：「没有关上"),
  ]

  with_thread(thread, () => {
    expect run_command("trees comments nicknames --json") == printed([
      `{"id":1,"answer":1,"author":"u1","kind":"comment","pasted":"",` + "\"words\":\"{thirty}\"}",
      `{"id":3,"answer":1,"author":"u2","kind":"reply","parent":1,`
        + "\"pasted\":\"回复 甲：「{thirty}」\",\"words\":\"刚好三十\"}",
      `{"id":2,"answer":1,"author":"u1","kind":"comment","pasted":"",`
        + "\"words\":\"{thirty}完\"}",
      `{"id":4,"answer":1,"author":"u2","kind":"reply","parent":2,`
        + "\"pasted\":\"回复 甲：「{thirty}……」\",\"words\":\"多一个\"}",
      `{"id":5,"answer":1,"author":"u3","kind":"reply","parent":2,`
        + "\"pasted\":\"回复 甲:\\\"{narrow}...\\\" \",\"words\":\"手机上！\"}",
      `{"id":6,"answer":1,"author":"u3","kind":"comment","pasted":"",`
        + `"words":"回复 甲:\"好！\" 全角的"}`,
      `{"id":7,"answer":1,"author":"u3","kind":"comment","pasted":"","words":"回复 甲：「没有关上"}`,
    ])
  })
}
