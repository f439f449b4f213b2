// Every loop's trend, one above the other, with its spells picked out in their wobble's color.
import ./desk
import ./plant { Area, Loop }
import ./plot { Plot }
import ./ranking { Suspect }
import ./spells { Spell }
import ./surface { Surface }
import ./tints
import ./traces { Scale }
import ./study
import ./subjects { Subject }
import ./words

// A spell is drawn in more detail than the quiet times, or a fast wave would look ragged.
const quiet_columns = 240
const spell_columns = 1000

// Where this holds, style.css keeps the close-up in view as the wall scrolls.
const has_pinned_closeup = "(min-width: 760px) and (min-height: 640px)"

pub view Wall() {
  task reveal_selection {
    restart on desk.selected, desk.opened

    subject = study.loops[desk.selected else return]
    await next_draw()
    Window.scroll_into_view("loop-{subject.number}")
    if not Window.matches_media(has_pinned_closeup) { Window.scroll_into_view("closeup") }
  }

  <div class="wall">
    if desk.opened is some(index) and study.wobble(index) is some(wobble) {
      <p class="narrowed">
        <span>
          "The loops of wobble {words.letter(index)}"
          if wobble.is_timed() { ", in the order that they began" } else { ". {words.untimed}." }
        </span>
        <button class="link" on.click={desk.list_every_loop()}>
          "Show all {study.loops.size}"
        </button>
      </p>
      <ol
        class={tints.of(index)}
        aria-label={
          if wobble.is_timed() { "Loops in order of start" } else { "Loops of the wobble" }
        }
      >
        for suspect in wobble.in_order_of_start() {
          <Row subject={study.loops[suspect.loop_index]}><Onset suspect={suspect}/></Row>
        }
      </ol>
    } else if not study.is_made_up {
      <ul class="own" aria-label="Loops">
        for subject in study.loops { <Row subject={subject}></Row> }
      </ul>
    } else {
      for area in Area.all {
        <ul aria-label={area.label}>
          for each in Loop.all if each.area == area {
            <Row subject={study.loops[each.index()]}></Row>
          }
        </ul>
      }
    }
    <div class="lane over"><div></div><div><plot.CursorLine/></div></div>
  </div>
}

view Row(subject: Subject, children: view() = view() {}) {
  live is_selected = desk.selected == subject.index

  <li
    id="loop-{subject.number}"
    class="lane"
    class.selected={@is_selected}
    data-loop={subject.number}
  >
    <button
      class="plain name"
      class.own-tag={not study.is_made_up}
      aria-label={subject.name()}
      aria-pressed={@is_selected}
      on.click={desk.select(if @is_selected { none } else { subject.index })}
    >
      <b>{subject.tag}</b>
      <span>{subject.title}</span>
    </button>
    <Surface on.tap={desk.select(subject.index)}>
      <Strip subject={subject}/>
      children()
    </Surface>
  </li>
}

view Onset(suspect: Suspect) {
  if suspect.delay is some(delay) and desk.span.has(suspect.finding.start.minute) {
    <span class="onset" style.right="{100.0 - plot.across(suspect.finding.start.minute)}%">
      {words.delay(delay)}
    </span>
  }
}

view Strip(subject: Subject) {
  live trend = study.trends[subject.index]
  live parts = study.parts_of(subject.index)
  live scale = plot.scale_in_view(@trend.measured.signal, @trend)

  <Plot scale={@scale}>
    <plot.Gaps trend={@trend} scale={@scale}/>
    <path
      class="trace"
      d={plot.line_in_view(@trend.measured.signal, @trend, desk.span, quiet_columns)}
    />
    for part in @parts {
      for i, spell in part.suspect.finding.spells key i {
        if not spell.span().overlaps(desk.span) { continue }
        <g class="spell {tints.of(part.wobble_index)}">
          <rect
            x={spell.span().from}
            y={@scale.low}
            width={spell.span().minutes()}
            height={@scale.height()}
          />
          <path class="notches" d={notches(spell, @scale)}/>
          <path
            class="trace"
            d={plot.line_in_view(@trend.measured.signal, @trend, spell.span(), spell_columns)}
          />
        </g>
      }
    }
  </Plot>
  <plot.ManualTimes trend={@trend}/>
}

// A short upright at each end of every counted cycle.
fn notches(spell: Spell, scale: Scale) -> Text {
  ends = spell.cycles.map(cycle => cycle.from) + [spell.span().to]
  ends.map(minute => "M{minute} {scale.low}v{scale.height() / 5}").join("")
}
