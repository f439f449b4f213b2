// The selected loop at full size: its target and measurement above, and its command below.
import icons { Icon }
import ./desk
import ./plot { Plot }
import ./stalls { Stall }
import ./surface { Surface }
import ./tints
import ./traces
import ./trend { Channel, Reading, Span, Trend }
import ./study
import ./subjects { Subject }
import ./wobbles { Part }
import ./words

const columns = 700

pub view Closeup(subject: Subject) {
  live trend = study.trends[subject.index]
  live parts = study.parts_of(subject.index)
  live has_stalls = not stalls_in_view(@parts).is_empty()

  <section class="closeup" id="closeup" aria-label="Close-up of {subject.tag}">
    <header>
      <h3><b>{subject.tag}</b>" {subject.title}"</h3>
      <Readout subject={subject} trend={@trend} has_stalls={@has_stalls}/>
      <button class="ghost icon small" aria-label="Close the close-up" on.click={desk.select(none)}>
        <Icon name={icons.x}/>
      </button>
    </header>
    <Measurement subject={subject} trend={@trend} parts={@parts}/>
    <Command trend={@trend} parts={@parts}/>
  </section>
}

// It's the legend too, so it stays when there's no cursor.
view Readout(subject: Subject, trend: Trend, has_stalls: Bool) {
  <dl class="readout">
    <div class="of-target">
      <dt>"Target"</dt>
      <dd>{at_cursor(trend, trend.target, it => words.quantity(subject.gauge, it))}</dd>
    </div>
    <div class="of-measurement">
      <dt>"Measurement"</dt>
      <dd>{at_cursor(trend, trend.measured, it => words.quantity(subject.gauge, it))}</dd>
    </div>
    <div class="of-command">
      <dt>"Command"</dt>
      <dd>{at_cursor(trend, trend.command, words.percent)}</dd>
    </div>
    if has_stalls { <div class="of-stalls"><dt>"Stuck"</dt></div> }
  </dl>
}

fn at_cursor(trend: Trend, channel: Channel, in_words: fn(Int) -> Text) -> Text {
  minute = desk.cursor else return ""
  if trend.in_gap[minute] { return "No reading" }
  value = in_words(channel.signal[minute])
  if channel.held.has(minute) { "{value} (held)" } else { value }
}

view Measurement(subject: Subject, trend: Trend, parts: List<Part>) {
  live scale = plot.scale_in_view(trend.measured.signal, trend)
    .joined(plot.scale_in_view(trend.target.signal, trend))

  <div class="lane measurement">
    <Limits
      title={subject.quantity}
      high={words.quantity(subject.gauge, @scale.high)}
      low={words.quantity(subject.gauge, @scale.low)}
    />
    <Surface on.tap={}>
      for part in parts { <CycleMarks part={part}/> }
      <div class="under-marks">
        <Plot scale={@scale}>
          <plot.Gaps trend={trend} scale={@scale}/>
          <path
            class="trace target"
            d={plot.line_in_view(trend.target.signal, trend, desk.span, columns)}
          />
          <path
            class="trace measured"
            d={plot.line_in_view(trend.measured.signal, trend, desk.span, columns)}
          />
          <Stalls signal={trend.measured.signal} parts={parts}/>
        </Plot>
      </div>
      <plot.CursorLine/>
    </Surface>
  </div>
}

view Command(trend: Trend, parts: List<Part>) {
  live scale = plot.scale_in_view(trend.command.signal, trend)

  <div class="lane valve">
    <Limits
      title="Valve command"
      high={words.percent(@scale.high)}
      low={words.percent(@scale.low)}
    />
    <Surface on.tap={}>
      <plot.ManualTimes trend={trend}/>
      <Plot scale={@scale}>
        <plot.Gaps trend={trend} scale={@scale}/>
        <path
          class="trace command"
          d={plot.line_in_view(trend.command.signal, trend, desk.span, columns)}
        />
        <Stalls signal={trend.command.signal} parts={parts}/>
      </Plot>
      <plot.CursorLine/>
    </Surface>
  </div>
}

view Limits(title: Str, high: Str, low: Str) {
  <div class="limits"><small>{high}</small><span>{title}</span><small>{low}</small></div>
}

// Every counted cycle gets a band, and its number too when there's room for that.
view CycleMarks(part: Part) {
  for i, cycle in part.suspect.finding.cycles() key i {
    if not cycle.span().overlaps(desk.span) { continue }
    <div
      class="cycle {tints.of(part.wobble_index)}"
      class.even={i % 2 == 1}
      style.left="{plot.across(cycle.from)}%"
      style.right="{100.0 - plot.across(cycle.to)}%"
    >
      <span>"{i + 1}"</span>
    </div>
  }
}

view Stalls(signal: [Reading], parts: List<Part>) {
  for i, stall in stalls_in_view(parts) key i {
    <path
      class="trace stall"
      d={traces.line(signal, Span { from: stall.first, to: stall.last }, 1)}
    />
  }
}

fn stalls_in_view(parts: [Part]) -> List<Stall> {
  parts
    .flat_map(part => part.suspect.finding.stalls)
    .filter(stall => stall.span().overlaps(desk.span))
}
