// Reveals the faults that were planted in the week, beside what the search made of them.
import widgets/dialog
import ./stories { Cause, Fault }
import ./study
import ./tints
import ./week
import ./words

pub view Answers() {
  var is_open = false

  <button class="small" on.click={@is_open = true}>"What really happened"</button>
  if @is_open {
    <dialog.Dialog class="answers" aria-label="What really happened" on.close={@is_open = false}>
      <h2>"What really happened in week {week.number}"</h2>
      <p>"These faults were planted in the simulation. The search saw only the trends."</p>
      <ul>
        for i, fault in week.story.faults key i { <Answer fault={fault}/> }
      </ul>
      <footer><button autofocus on.click={@is_open = false}>"Close"</button></footer>
    </dialog.Dialog>
  }
}

view Answer(fault: Fault) {
  live traced = study.found.find_where(wobble => {
    wobble.span.overlaps(fault.span) and wobble.source().loop_index == fault.source.index()
  })

  <li>
    <div>
      <strong>"{fault.source.tag()} {fault.source.title}"</strong>
      <span class="cause">{describe(fault.cause)}</span>
      <small>{study.calendar.describe(fault.span)}</small>
    </div>
    if @traced is some(index) {
      <span class="traced">
        "Top suspect of " <span class="letter {tints.of(index)}">{words.letter(index)}</span>
      </span>
    } else {
      <span class="traced">"Missed"</span>
    }
  </li>
}

fn describe(cause: Cause) -> Text {
  match cause {
    :sticky_valve(band) => "Its valve stuck until it was pushed {band.to_fixed(1)}%."
    :high_gain => "Someone turned its controller's gain up too far."
    :outside_swing(period) => "A {period} min swing got in from outside while it was in manual."
  }
}
