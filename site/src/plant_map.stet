// The plant's loops and pipes. At the cursor's minute, each loop rides up or down with its error.
import icons { Icon }
import ./desk
import ./plant { Area, Link, Loop }
import ./study
import ./tints
import ./wobbles { Part }

const node_width = 40
const node_height = 18
const column_pitch = 51
const row_pitch = 47

// A loop that's this far from its target, in hundredths of a percent, is lifted by `most_lift`.
const full_error = 250.0
const most_lift = 7.0

pub view PlantMap() {
  <section class="panel map" aria-label="The plant">
    <header>
      <h2>"The plant"</h2>
      <span class="when">
        if desk.cursor is some(minute) { {study.calendar.moment(minute)} }
      </span>
      <button class="small" on.click={desk.play_or_stop()}>
        if desk.is_playing {
          <Icon name={icons.square}/>"Stop"
        } else {
          <Icon name={icons.play}/>"Play"
        }
      </button>
    </header>
    <svg viewBox="-2 0 300 284" role="img" aria-label="A map of the loops, and which upsets which">
      <defs>
        <marker
          id="arrow"
          viewBox="0 0 6 6"
          refX="6"
          refY="3"
          markerWidth="5"
          markerHeight="5"
          orient="auto"
        >
          <path d="M0 0L6 3L0 6z"/>
        </marker>
      </defs>
      for area in Area.all {
        <text class="area" x="0" y={Int(area) * row_pitch + 11}>{area.label}</text>
      }
      for i, pipe in plant.links key i {
        <path class="pipe" d={route(pipe)} marker-end="url(#arrow)"/>
      }
      for plant_loop in Loop.all { <Node plant_loop={plant_loop}/> }
    </svg>
  </section>
}

view Node(plant_loop: Loop) {
  live parts = study.parts_of(plant_loop.index())
  live lit_by = @parts.first_where(part => is_lit(part))?.wobble_index
  live (x, y) = corner_of(plant_loop)

  // The keyboard selects loops on the wall, so the map doesn't add 36 more tab stops.
  <g
    role="presentation"
    class="node {tints.of(@lit_by else 0)}"
    class.lit={@lit_by is not none}
    class.source={@parts.any(part => part.is_source and @lit_by == part.wobble_index)}
    class.selected={desk.selected == plant_loop.index()}
    data-tip={plant_loop.title}
    data-node={Int(plant_loop.number)}
    transform="translate({@x} {F64(@y) - lift(plant_loop)})"
    on.click={desk.select(plant_loop.index())}
  >
    <rect width={node_width} height={node_height} rx="5"/>
    <text x={node_width / 2} y="12.3">{plant_loop.tag()}</text>
  </g>
}

// With a cursor, the map shows what's swinging at that minute. Otherwise it shows the wobble in
// focus, or else just the likely source of each.
fn is_lit(part: Part) -> Bool {
  finding = part.suspect.finding
  if desk.cursor is some(minute) { return finding.start.minute <= minute < finding.span.to }
  if desk.focused is some(index) { return part.wobble_index == index }
  part.is_source
}

fn lift(plant_loop: Loop) -> F64 {
  minute = desk.cursor else return 0.0
  trend = study.trends[plant_loop.index()]
  error = F64(trend.measured.signal[minute] - trend.target.signal[minute])
  ((error / full_error).clamp(-1.0, 1.0) * most_lift).round_to(1)
}

fn corner_of(plant_loop: Loop) -> (Int, Int) {
  (plant_loop.place * column_pitch, Int(plant_loop.area) * row_pitch + 19)
}

// A pipe runs sideways within an area, and downward from one area to the next.
fn route(pipe: Link) -> Text {
  ((from_x, from_y), (to_x, to_y)) = (corner_of(pipe.from), corner_of(pipe.to))
  if from_y == to_y {
    (start, end) = if from_x < to_x {
      (from_x + node_width, to_x)
    } else {
      (from_x, to_x + node_width)
    }

    return "M{start} {from_y + node_height / 2}H{end}"
  }

  (start, end, bottom) = (from_x + node_width / 2, to_x + node_width / 2, from_y + node_height)
  "M{start} {bottom}C{start} {to_y - 8} {end} {bottom + 4} {end} {to_y}"
}
