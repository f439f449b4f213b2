import test_tabs { css, open_tab }
import ./samples { one_loop, wave }
import ./screen { drop_file }

with test_tabs

// A wave of eight cycles, every 400 minutes.
fn now_and_then(minute: Int) -> F64 {
  if minute % 400 < 260 { wave(20, 100, minute % 400) } else { 0.0 }
}

test "a color stands for one wobble until there are over six, and the guide says which" {
  (rows, count, in_first_color, sentence) = each(
    (2400, 6, "A", "Loops of one color share a period."),
    (2800, 7, "AG", "Each wobble has a color, and those repeat after six."),
  )
  tab = open_tab("/")
  drop_file(tab, one_loop(rows, now_and_then, now_and_then))
  expect tab.count(css(".wobble-card")) == count and tab.has_text(css(".guide"), sentence)
  expect tab.texts(css(".wobble-card.tint-0 .letter")).join("") == in_first_color
}
