// The ranking of the wobble that's in view.
import fields
import extra/data_table
import ./desk
import ./findings { Verdict }
import ./ranking { Clue, Suspect }
import ./starts { Doubt }
import ./study
import ./tints
import ./wobbles { Wobble }
import ./words

data Row { place: Int, loop_index: Size, tag: Text, verdict: Verdict, delay: Int?, points: Int }
Row is fields.Fields

pub view Suspects() {
  <section class="panel suspects" aria-label="Likely sources">
    <h2>
      "Likely sources"
      if desk.focused is some(index) {
        " of " <span class="letter {tints.of(index)}">{words.letter(index)}</span>
      }
    </h2>
    if desk.focused is some(index) and study.wobble(index) is some(wobble) {
      if wobble.doubt() is some(doubt) { <p class="hint">"{words.untimed}. {explain(doubt)}"</p> }
      <div class="ranking {tints.of(index)}" class.own-tags={not study.is_made_up}>
        <Ranking key="{index} {wobble.is_timed()}" wobble={wobble}/>
      </div>
    } else if study.found.is_empty() {
      <p class="hint">"With no wobble, there's nothing to rank."</p>
    } else {
      <p class="hint">
        "Pick a wobble above, or zoom in on one, to rank the loops that share it. A loop earns points if:"
      </p>
      <Scoring/>
    }
  </section>
}

view Scoring() {
  <ul class="scoring" aria-label="How a loop earns points">
    for clue in Clue.all {
      <li><span>{clue.label}</span><Points points={clue.points}/></li>
    }
  </ul>
}

view Points(points: Int) {
  <span class="points" style.background-size="{points * 100 / ranking.most_points}% 100%">
    "{points}"
  </span>
}

view Ranking(wobble: Wobble) {
  live rows = List.filled_by(wobble.suspects.size, i => row_for(i + 1, wobble.suspects[i]))
  live columns = [
    data_table.column("place", "Loop"),
    data_table.column("verdict", "Verdict"),
    data_table.column("delay", "Began", numeric: true),
    data_table.column("points", "Points", numeric: true),
  ].filter(column => column.field != "delay" or wobble.is_timed())
  live table =
    data_table.table(@rows, row => row.tag, @columns, default_sort: "place", is_paged: false)

  <data_table.Table table={@table} label="Suspects" cards={false} class="scroller">
    view cell(row, field) {
      match field {
        "place" => <Name row={row}/>
        "verdict" => <span class="verdict-{row.verdict.name}">{word_for(row.verdict)}</span>
        "delay" => if row.delay is some(delay) { {words.delay(delay)} }
        else => <Points points={row.points}/>
      }
    }
  </data_table.Table>
}

view Name(row: Row) {
  <button
    class="plain row-link"
    aria-label="Suspect {row.place}, {row.tag}"
    aria-current={if desk.selected == row.loop_index { "true" }}
    on.click={desk.select(row.loop_index)}
  >
    <small>"{row.place}"</small>
    <b>{row.tag}</b>
  </button>
}

fn row_for(place: Int, suspect: Suspect) -> Row {
  Row {
    place,
    loop_index: suspect.loop_index,
    tag: study.loops[suspect.loop_index].tag,
    verdict: suspect.finding.verdict,
    delay: suspect.delay,
    points: suspect.points(),
  }
}

table word_for(verdict: Verdict) -> Str {
  :sticking  => "Sticks"
  :tuning    => "Tuning"
  :manual    => "Manual"
  :following => "Follows"
}

table explain(doubt: Doubt) -> Str {
  :ran_on    =>
    "A loop's earlier wave ran straight into this one, so there's no telling where this one began."
  :unwatched => "A loop began within a cycle of a gap or of the first reading, so it may have been swinging already."
}
