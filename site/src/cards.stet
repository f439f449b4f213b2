// A card for each of the wobbles, which names its likely source and zooms in on it.
import ./desk
import ./findings { Verdict }
import ./tints
import ./trend { Span }
import ./spells
import ./study
import ./wobbles { Wobble }
import ./words

pub view Cards() {
  <nav class="cards" class.many={study.found.size > 4} aria-label="Wobbles">
    for index, wobble in study.found key index { <Card index={index} wobble={wobble}/> }
    if study.found.is_empty() {
      <p class="panel no-wobble">
        <strong>"No wobble was found."</strong>
        " No loop has {spells.least_cycles} complete, regular cycles in a row."
      </p>
    }
  </nav>
}

view Card(index: Size, wobble: Wobble) {
  <button
    class="plain wobble-card {tints.of(index)}"
    aria-pressed={desk.opened == index}
    on.click={if desk.opened == index { desk.close() } else { desk.open(index) }}
  >
    <span class="letter">{words.letter(index)}</span>
    <strong>
      "{wobble.suspects.size.with_noun("loop", "loops")}, every {words.period(wobble.period)}"
    </strong>
    <small>
      {study.calendar.describe(Span { ..wobble.span, from: min(wobble.span.from, wobble.began()) })}
    </small>
    if not wobble.is_timed() { <small class="untimed">{words.untimed}</small> }
    source = wobble.source()
    <span class="lead">{lead(study.loops[source.loop_index].tag, source.finding.verdict)}</span>
  </button>
}

table lead(tag: Str, verdict: Verdict) -> Text {
  _ | :sticking  => "Probably {tag}: its valve sticks"
  _ | :tuning    => "Probably {tag}: it's badly tuned"
  _ | :manual    => "Probably enters at {tag}, in manual"
  _ | :following => "Perhaps enters at {tag}"
}
