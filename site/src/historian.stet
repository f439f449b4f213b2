// Where the page gets its trends. It's a port so that tests can show it ones that no week has.
import ./simulator
import ./stories { Story }
import ./trend { Trend }

// The trends are a week long, and in the order of `Loop.all`.
pub port Historian {
  trends(story: Story) pure -> List<Trend>
}

pub data Simulated {}

pub Simulated is Historian {
  fn trends(self, story: Story) -> List<Trend> { simulator.run_week(story) }
}
