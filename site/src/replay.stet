// Replays the week with one loop changed, and shows the wobble's loops before and after.
import widgets/dialog
import ./plant { Loop }
import ./traces { Scale }
import ./trend { Reading, Span }
import ./trial { Outcome, Remedy }
import ./study
import ./week
import ./wobbles { Wobble }

pub view Remedies(plant_loop: Loop, wobble_index: Size) {
  var chosen: Remedy? = none

  <div>
    <h3>"Test the theory by replaying the week"</h3>
    <div class="choices">
      for remedy in Remedy.all {
        <button class="small" on.click={@chosen = remedy}>{remedy.label}</button>
      }
    </div>
    if @chosen is some(remedy) and study.wobble(wobble_index) is some(wobble) {
      <dialog.Dialog class="replay" aria-label="Replay" on.close={@chosen = none}>
        <Replay plant_loop={plant_loop} wobble={wobble} remedy={remedy} on.close={@chosen = none}/>
      </dialog.Dialog>
    }
  </div>
}

view Replay(plant_loop: Loop, wobble: Wobble, remedy: Remedy, on.close) {
  live outcomes = trial.replay(week.story, wobble, plant_loop, remedy)
  live left = @outcomes.count(outcome => outcome.still_swings)

  <header>
    <div>
      <h2>
        if @left == 0 { "The wobble is gone" } else { "The wobble goes on" }
      </h2>
      <p role="status">
        "With {change(plant_loop.tag(), remedy)}, {@left} of its {@outcomes.size} loops still "
        if @left == 1 { "oscillates." } else { "oscillate." }
      </p>
    </div>
    <button autofocus on.click={on.close()}>"Close"</button>
  </header>
  <div class="pair heads"><span></span><span>"As it happened"</span><span>"Replayed"</span></div>
  for outcome in @outcomes {
    <Pair outcome={outcome} span={wobble.span} is_changed={outcome.plant_loop == plant_loop}/>
  }
}

table change(tag: Str, remedy: Remedy) -> Text {
  _ | :service => "{tag}'s valve serviced"
  _ | :retune  => "{tag} back on its original tuning"
  _ | :manual  => "{tag} in manual"
}

// The two sides share a scale, so that a swing that has shrunk looks smaller.
view Pair(outcome: Outcome, span: Span, is_changed: Bool) {
  live before = study.trends[outcome.plant_loop.index()].measured.signal
  live after = outcome.trend.measured.signal
  live scale =
    traces.fitting(@before[span.from..span.to]).joined(traces.fitting(@after[span.from..span.to]))

  <div class="pair" class.changed={is_changed} data-pair={Int(outcome.plant_loop.number)}>
    <b>{outcome.plant_loop.tag()}</b>
    <Spark class="before spell" signal={@before} span={span} scale={@scale}/>
    <Spark
      class="after"
      class.spell={outcome.still_swings}
      signal={@after}
      span={span}
      scale={@scale}
    />
  </div>
}

view Spark(signal: [Reading], span: Span, scale: Scale, ...div) {
  <div ...>
    <svg
      class="plot"
      viewBox="{span.from} {-scale.high} {span.minutes()} {scale.height()}"
      preserveAspectRatio="none"
      aria-hidden="true"
    >
      <path
        class="trace"
        transform="scale(1 -1)"
        d={traces.line(signal, span, traces.stride_for(span, 400))}
      />
    </svg>
  </div>
}
