// A control loop as the page names and measures it, whichever plant it's from.
import ./gauge { Gauge }
import ./plant { Loop }

pub data Subject {
  key index: Size,  // Its position in the list of trends.
  number: Int,
  tag: Text,
  title: Text,
  quantity: Text,  // What it measures.
  gauge: Gauge,
}

pub fn made_up(each: Loop) -> Subject {
  Subject {
    index: Int(each),
    number: each.number,
    tag: each.tag(),
    title: each.title,
    quantity: each.kind.label,
    gauge: gauge.from_zero_to(each.range, each.kind.unit),
  }
}
