test "a farmer's text can't add lines to a sheet, or flood it" {
  expect short_line("a\r\n[ ] b\u{1b}[2J\r") == "a [ ] b\u{fffd}[2J\u{fffd}"
  expect short_line("é".repeat(500)) == "é".repeat(159) + "…"
}

test "ordinary text is shown as it is, up to 160 columns" {
  char = Char(u8(each(32..127)))
  expect short_line("{char}".repeat(160)) == "{char}".repeat(160)
  expect short_line("{char}".repeat(161)) == "{char}".repeat(159) + "…"
}
