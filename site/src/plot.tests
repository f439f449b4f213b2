import test_tabs { css, open_tab }
import ./historian { Historian, OneLoop }
import ./screen { edges, show_hours }
import ./waves

with test_tabs

fn twice_in_manual() -> OneLoop {
  manual = [Span { from: 2 * 60, to: 3 * 60 }, Span { from: 8 * 60, to: 10 * 60 }]
  OneLoop { opening: Trend { ..waves.trend_of(waves.flat(1), waves.flat(1)), manual } }
}

test "every time in manual is hatched in its place" with Historian = twice_in_manual() {
  tab = open_tab("/")
  tab.click("FC-101 Boiler fuel")
  for (from, to, hatched) in [
    (0, 24, [(120, 180), (480, 600)].list()),
    (4, 9, [(480, 540)].list()),
  ] {
    show_hours(tab, from, to)
    expect edges(tab, "[data-loop='101']", ".manual-time") == hatched
    expect edges(tab, ".closeup .valve", ".manual-time") == hatched
  }
}
