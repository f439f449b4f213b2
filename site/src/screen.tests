// Reads the page's drawings back, for the page tests.
import test_tabs { BrowserTab, css }

// The points of a path that's made of straight lines.
pub fn points(tab: BrowserTab, selector: Str) -> List<(Int, Int)> {
  path = tab.attribute(css(selector), "d") else panic("{selector} has no path")
  path.replace("M", "L").split('L').list().filter(part => not part.is_empty()).map(part => {
    (x, y) = part.cut(' ')
    (whole_number(x), whole_number(y else ""))
  })
}

pub fn whole_number(text: Str) -> Int { text.to_int() else panic("{text} isn't a whole number") }
