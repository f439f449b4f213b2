// The trends of the made-up weeks, for tests to compare the page with.
import ./plant { Loop }
import ./simulator
import ./stories { WeekNumber }
import ./trend { Trend }

pub fn trends(week: WeekNumber) -> List<Trend> { simulator.run_week(stories.for_week(week)) }

pub fn loop_trend(plant_loop: Loop, week: WeekNumber = 1) -> Trend {
  trends(week)[plant_loop.index()]
}
