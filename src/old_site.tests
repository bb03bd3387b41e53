// These tests run the real Python.

test "a short parent is quoted whole" {
  expect OldSite.write("小明", "真的吗？", "真的。", false) == "回复 小明：「真的吗？」真的。"
}

test "a parent is clipped only if it has over 30 characters" {
  thirty = "好😀a".repeat(10)
  expect OldSite.write("小明", thirty, "对", false) == "回复 小明：「{thirty}」对"
  expect OldSite.write("小明", thirty + "吧", "对", false) == "回复 小明：「{thirty}……」对"
  expect OldSite.write("小明", thirty + "吧", "对", true) == "回复 小明:\"{thirty}...\" 对"
}

test "the mobile site narrows what it pastes, and not the author's words" {
  expect OldSite.write("阿Ｑ", "真的吗？", "真的！", true) == `回复 阿Q:"真的吗?" 真的！`
}

test "a nickname that couldn't be read back is refused" {
  nickname = each("", "甲：「乙", `甲:"乙`, "甲\u{ff02}", "甲\n乙")
  expect OldSite.write(nickname, "问", "答", false) fails glue.LibraryError { .. }
}

test "the old reader splits both styles" {
  expect OldSite.split(each("回复 小明：「问……」答", `回复 小明:"问..." 答`))
    == Fields { nickname: "小明", quotation: "问", is_clipped: true, words: "答" }
  expect OldSite.split("问")
    == Fields { nickname: none, quotation: none, is_clipped: false, words: "问" }
}

test "the old reader keeps its faults" {
  expect OldSite.split("回复 乙：「回复 甲：「问」答」谢谢").words == "答」谢谢"
  expect OldSite.split("回复 甲：「问」\u{3000}答\n").words == "答"
}
