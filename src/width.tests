import ./old_site { OldSite }

test "every character is narrowed just as the old writer narrows it" {
  var nickname = ""
  for code in 0..=0xffff {
    // These can't be in a nickname, which is the only pasted text that's never clipped.
    if Char.of(u32(code)) is some(char) and char is not '「' | '"' | '\u{ff02}' | '\n' {
      nickname.push_char(char)
    }
  }

  quotation = "「\"\u{ff02}\n😀"
  expect OldSite.write(nickname, quotation, "", true).char_list()
    == narrow("回复 {nickname}:\"{quotation}\" ")
}
