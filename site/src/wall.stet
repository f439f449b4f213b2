// Every loop's trend, one above the other, with its spells picked out in their wobble's color.
import ./desk
import ./plant { Area, Loop }
import ./plot { Plot }
import ./spells { Spell }
import ./surface { Surface }
import ./traces { Scale }
import ./week

// A spell is drawn in more detail than the quiet times, or a fast wave would look ragged.
const quiet_columns = 240
const spell_columns = 1000

pub view Wall() {
  <div class="wall">
    for area in Area.all {
      <ul aria-label={area.label}>
        for subject in Loop.all if subject.area == area { <Row subject={subject}/> }
      </ul>
    }
    <div class="lane over"><div></div><div><plot.CursorLine/></div></div>
  </div>
}

view Row(subject: Loop) {
  <li class="lane" data-loop={Int(subject.number)}>
    <div class="name"><b>{subject.tag()}</b><span>{subject.title}</span></div>
    <Surface on.tap={}><Strip subject={subject}/></Surface>
  </li>
}

view Strip(subject: Loop) {
  live trend = week.trends[Int(subject)]
  live parts = week.parts_of(subject)
  live scale = plot.scale_in_view(@trend.measured)

  <Plot scale={@scale}>
    <path class="trace" d={plot.line_in_view(@trend.measured, desk.span, quiet_columns)}/>
    for part in @parts {
      for i, spell in part.suspect.finding.spells key i {
        if not spell.span().overlaps(desk.span) { continue }
        <g class="spell tint-{part.wobble_index % 6}">
          <rect
            x={spell.span().from}
            y={@scale.low}
            width={spell.span().minutes()}
            height={@scale.height()}
          />
          <path class="notches" d={notches(spell, @scale)}/>
          <path class="trace" d={plot.line_in_view(@trend.measured, spell.span(), spell_columns)}/>
        </g>
      }
    }
  </Plot>
  <plot.ManualTimes trend={@trend}/>
}

// A short upright at each end of every counted cycle.
fn notches(spell: Spell, scale: Scale) -> Text {
  ends = spell.cycles.map(cycle => cycle.from) + [spell.span().to]
  ends.map(minute => "M{minute} {scale.low}v{scale.height() / 5}").join("")
}
