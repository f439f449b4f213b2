// The made-up week that the address names.
import router
import ./stories { WeekNumber }

pub live number: WeekNumber = number_in(router.query("week") else "") else 1
pub live story = stories.for_week(@number)

fn number_in(text: Str) -> WeekNumber? { WeekNumber.of(try text.to_int()) }
