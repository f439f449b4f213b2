// A control loop as the page names and measures it, whichever plant it's from.
import ./gauge { Gauge }
import ./plant { Loop }
import ./recording { Recording }

pub data Subject {
  key index: Size,  // Its position in the list of trends.
  number: Int,
  tag: Text,
  title: Text,
  quantity: Text,  // What it measures.
  gauge: Gauge,
}

// Its tag, and its title if it has one.
pub fn Subject.name(self) -> Text { "{@tag} {@title}".trim() }

pub fn made_up(each: Loop) -> Subject {
  Subject {
    index: Int(each),
    number: each.number,
    tag: each.tag(),
    title: each.title,
    quantity: each.kind.label,
    gauge: gauge.from_zero_to(each.range, each.kind.unit),
  }
}

pub fn recorded(file: Recording) -> List<Subject> {
  List.filled_by(file.instruments.size, index => {
    each = file.instruments[index]
    Subject {
      index,
      number: index + 1,
      tag: each.tag,
      title: "",
      quantity: "Measurement",
      gauge: each.gauge,
    }
  })
}
