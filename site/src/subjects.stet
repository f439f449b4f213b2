// A control loop as the page names and measures it, whichever plant it's from.
import ./gauge { Gauge }
import ./plant { Loop }
import ./recording { Recording }

pub data Subject {
  key index: Size,  // Its position in the list of trends.
  number: Int,
  tag: Text,
  title: Text,
  quantity: Text,  // What it measures.
  gauge: Gauge,
}

// Its tag, and its title if it has one.
pub fn Subject.name(self) -> Text { "{@tag} {@title}".trim() }

pub fn made_up(plant_loop: Loop) -> Subject {
  Subject {
    index: plant_loop.index(),
    number: plant_loop.number,
    tag: plant_loop.tag(),
    title: plant_loop.title,
    quantity: plant_loop.kind.label,
    gauge: gauge.from_zero_to(plant_loop.range, plant_loop.kind.unit),
  }
}

pub fn recorded(file: Recording) -> List<Subject> {
  List.filled_by(file.instruments.size, index => {
    each = file.instruments[index]
    Subject {
      index,
      number: index + 1,
      tag: each.tag,
      title: "",
      quantity: "Measurement",
      gauge: each.gauge,
    }
  })
}
