// The week that the address names, and what the search found in it.
import router
import ./historian { Historian }
import ./plant { Loop }
import ./story { WeekNumber }
import ./wobbles { Part, Wobble }

pub live number: WeekNumber = number_in(router.query("week") else "") else 1
pub live plot = story.for_week(@number)
pub live trends = Historian.trends(@plot)
pub live found = wobbles.find_wobbles(@trends)

fn number_in(text: Str) -> WeekNumber? { WeekNumber.of(try text.to_int()) }

// It's none for no index, or for one that's left over from another week.
pub fn wobble(index: Size?) -> Wobble? { @found.get(try index) }

pub fn parts_of(subject: Loop) -> List<Part> { wobbles.parts_of(Int(subject), @found) }
