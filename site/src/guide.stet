// What to look for, and how to get around. It's shown until a loop is selected.
import widgets/shortcuts
import ./commands
import ./spells
import ./study
import ./tints

pub view Guide() {
  <section class="guide" aria-label="Guide">
    <h2>"What to look for"</h2>
    <p>
      "A colored stretch is {spells.least_cycles} or more complete, regular cycles. "
      if study.found.size <= tints.count {
        "Loops of one color share a period. "
      } else {
        "Each wobble has a color, and those repeat after {tints.count_in_words}. "
      }
      "Pick a wobble to see who began it."
    </p>
    if not study.is_made_up { <p>"A loop has no reading where it's shaded gray."</p> }
    <Sign
      title="A sticking valve"
      measured="M0 8H15V32H30V8H45V32H60V8H75V32H90"
      command="M0 11L15 29 30 11 45 29 60 11 75 29 90 11"
    >
      "The command keeps moving while the response stays still, and then it jumps."
    </Sign>
    <Sign
      title="Bad tuning"
      measured="M0 20q7.5-12 15 0t15 0 15 0 15 0 15 0 15 0"
      command="M0 20q7.5 34 15 0t15 0 15 0 15 0 15 0 15 0"
    >
      "Smooth waves, which the controller answers with much larger ones."
    </Sign>
    <Sign
      title="A loop in manual"
      measured="M0 20q7.5-26 15 0t15 0 15 0 15 0 15 0 15 0"
      command="M0 20H90"
    >
      "Its controller is off, so its tuning is never to blame. The swing comes from elsewhere."
    </Sign>
    <h2>"Getting around"</h2>
    <p>
      "Drag the trends to pan. Pinch, double-click or Ctrl-scroll to zoom. Click a loop to see it close up."
    </p>
    <shortcuts.Sheet class="keys wide-only" commands={commands.all}/>
  </section>
}

view Sign(title: Str, measured: Str, command: Str, children: view()) {
  <div class="sign">
    <svg viewBox="-1 0 92 40" aria-hidden="true">
      <path class="trace command" d={command}/>
      <path class="trace measured" d={measured}/>
    </svg>
    <p><strong>{title}</strong>children()</p>
  </div>
}
