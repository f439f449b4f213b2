// Reads the page's drawings back, for the page tests.
import test_tabs { BrowserTab, css, wait }

// The points of a path that's made of straight lines.
pub fn points(tab: BrowserTab, selector: Str) -> List<(Int, Int)> {
  path = tab.attribute(css(selector), "d") else panic("{selector} has no path")
  path.replace("M", "L").split('L').list().filter(part => not part.is_empty()).map(part => {
    (x, y) = part.cut(' ')
    (whole_number(x), whole_number(y else ""))
  })
}

pub fn whole_number(text: Str) -> Int { text.to_int() else panic("{text} isn't a whole number") }

pub fn in_view(tab: BrowserTab) -> Text { tab.texts(css(".in-view")).join("") }

// Puts the pointer on a loop's strip, at a position from 0 at its left to 1 at its right.
pub fn point_along(tab: BrowserTab, number: Int, position: F64) {
  strip = css("[data-loop='{number}'] .surface")
  tab.point_at(strip, position * tab.bounding_box(strip).width, 8.0)
}

pub fn drop_file(tab: BrowserTab, text: Str, name: Str = "plant.csv") {
  tab.add_file(name, "text/csv", text.bytes)
  tab.drop_files(css("h1"), [name])
  wait(100ms)
}

pub fn open_wobble(tab: BrowserTab, index: Int) { tab.click(css(".wobble-card.tint-{index}")) }

pub fn selected_tags(tab: BrowserTab) -> List<Text> { tab.texts(css(".wall .selected b")) }

// Shows the hours from `from` to `to`, counted from minute 0. Begin with all of the time in view.
pub fn show_hours(tab: BrowserTab, from: Int, to: Int) {
  tab.type("First hour in view", "{from}")
  tab.type("Last hour in view", "{to}")
}

// A length from an element's style, such as its `left`, in percent.
pub fn style_percent(tab: BrowserTab, selector: Str, property: Str) -> F64 {
  style = tab.attribute(css(selector), "style") else ""
  (_, rest) = style.cut_text("{property}: ")
  (number, _) = (rest else "").cut('%')
  number.to_float() else panic("{selector} has no {property} in percent")
}

pub fn hours_in_view(tab: BrowserTab) -> Int {
  whole_number(tab.value("Last hour in view")) - whole_number(tab.value("First hour in view"))
}

// An SVG's left, top, width and height. Its top is the negative of its highest reading.
pub fn view_box(tab: BrowserTab, selector: Str) -> List<Int> {
  (tab.attribute(css(selector), "viewBox") else "").words().list().map(part => whole_number(part))
}

// The minutes at the two edges of each shape, as the browser has laid it out in its lane.
pub fn edges(tab: BrowserTab, lane: Str, shape: Str) -> List<(Int, Int)> {
  frame = tab.bounding_box(css("{lane} .surface"))
  [start, _, minutes, _] = view_box(tab, "{lane} .plot") else panic("a viewBox has four numbers")
  tab.bounding_boxes(css("{lane} {shape}")).map(box => {
    [from, to] = [box.x, box.x + box.width].map(x => {
      start + ((x - frame.x) / frame.width * F64(minutes)).round().to_int_clamped()
    }) else panic("a box has two edges")

    (from, to)
  })
}
