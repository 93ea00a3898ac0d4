const row = "sheer  1-1-1  1-1-1  # 1-1-1\r\n"

fn entry_at(start: Size) -> Entry {
  Entry { measure: measure.parse("1-1-1"), start, end: start + 5 }
}

test "changes one entry, and not others that are spelled the same" {
  expect apply(row, entry_at(14), measure.parse("1-10-1+")).utf8()
    == "sheer  1-1-1  1-10-1+  # 1-1-1\r\n"
}
