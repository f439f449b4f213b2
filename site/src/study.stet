// The trends that are on the page, and what the search found in them.
import ./calendar { Calendar }
import ./historian { Historian }
import ./plant { Loop }
import ./story
import ./subjects
import ./trend { Length }
import ./week
import ./wobbles { Part, Wobble }

pub live minutes: Length = story.week_minutes
pub live calendar = Calendar.from_monday
pub live loops = Loop.all.map(subjects.made_up)
pub live trends = Historian.trends(week.plot)
pub live found = wobbles.find_wobbles(@trends)

// It's none for no index, or for one that's left over from another week.
pub fn wobble(index: Size?) -> Wobble? { @found.get(try index) }

pub fn parts_of(loop_index: Size) -> List<Part> { wobbles.parts_of(loop_index, @found) }
