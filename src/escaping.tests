test "characters that could break a line or reorder it are spelled out, and no others" {
  expect escaped("\r\t\u{7f}\u{9b}\u{2028}\u{202e}") == `\u000d\u0009\u007f\u009b\u2028\u202e`
  expect escaped(" 好\u{3000}👩\u{200d}🔬\\ ") == " 好\u{3000}👩\u{200d}🔬\\ "
}
