// A column as text, with a dot for each minute that's lost.
fn held(column: Str) -> Text {
  cells: List<u8?> = column.bytes.map(cell => if cell == '.' { none } else { some(cell) })
  hold(cells).map(cell => "{Char(cell else '.')}").join("")
}

test "up to ten lost minutes take the value before them, and a longer run takes none" {
  expect held("a.b..cd") == "aabbbcd"
  expect held("a..........b") == "aaaaaaaaaaab"
  expect held("a...........b.c") == "a...........bbc"
  expect held("a..........b..........c") == "aaaaaaaaaaabbbbbbbbbbbc"
}

test "nothing is held at the start or the end" {
  expect held(".a.b.") == ".aab."
  column = each("", ".", "...", "a", "a..", "..a")
  expect held(column) == column
}
