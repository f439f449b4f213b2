// The trends that are on the page, and what the search found in them.
import ./calendar { Calendar }
import ./historian { Historian }
import ./plant { Loop }
import ./recording { Recording }
import ./stories
import ./subjects
import ./trend { Length }
import ./week
import ./wobbles { Part, Wobble }

pub data OwnFile { name: Text, contents: Recording }

// While one is open, it takes the place of the made-up week.
pub var file: OwnFile? = none

pub live is_made_up = @file is none
pub live minutes: Length = @file?.contents.minutes else stories.week_minutes

pub live calendar: Calendar = if @file is some(file) {
  :from(file.contents.start)
} else {
  :from_monday
}

pub live loops = if @file is some(file) {
  subjects.recorded(file.contents)
} else {
  Loop.all.map(subjects.made_up)
}

pub live trends = if @file is some(file) {
  file.contents.trends
} else {
  Historian.trends(week.story)
}

pub live found = wobbles.find_wobbles(@trends)

// What the page calls all of the time that it has.
pub live whole = if @is_made_up { "week" } else { "file" }

// Only desk.stet calls this, since its view and its selection have to change with the trends.
pub fn use(take file: OwnFile?) { @file = file }

// It's none for no index, or for one that's left over from another week.
pub fn wobble(index: Size?) -> Wobble? { @found.get(try index) }

pub fn parts_of(loop_index: Size) -> List<Part> { wobbles.parts_of(loop_index, @found) }
