// The week that the address names, and what the search found in it.
import router
import ./plant { Loop }
import ./ranking { Suspect }
import ./simulator
import ./story { WeekNumber }
import ./wobbles { Wobble }

pub live number: WeekNumber = number_in(router.query("week") else "") else 1
pub live plot = story.for_week(@number)
pub live trends = simulator.run_week(@plot)
pub live found = wobbles.find_wobbles(@trends)

fn number_in(text: Str) -> WeekNumber? { WeekNumber.of(try text.to_int()) }

// It's none for no index, or for one that's left over from another week.
pub fn wobble(index: Size?) -> Wobble? { @found.get(try index) }

// A loop's part in one of the week's wobbles.
pub data Part { key wobble_index: Size, suspect: Suspect }

pub fn parts_of(subject: Loop) -> List<Part> {
  var parts = List<Part>()
  for wobble_index, each in @found {
    if each.suspect(Int(subject)) is some(suspect) { parts.push(Part { wobble_index, suspect }) }
  }

  parts
}
