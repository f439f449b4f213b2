// The case for or against the selected loop.
import ./desk
import ./findings { Finding, Verdict }
import ./focus
import ./plant { Loop }
import ./ranking { Suspect }
import ./replay { Remedies }
import ./tints
import ./valve_plot { ValvePlot }
import ./wave_plot { WavePlot }
import ./study
import ./subjects { Subject }
import ./words

pub view Evidence(subject: Subject) {
  live part = study.parts_of(subject.index).first_where(each => desk.focused == each.wobble_index)

  <section class="evidence" aria-label="Evidence">
    if @part is some(part) and part.suspect.finding.span.overlaps(desk.span) {
      <Case subject={subject} wobble_index={part.wobble_index} suspect={part.suspect}/>
    } else {
      <NoCase subject={subject}/>
    }
  </section>
}

view Case(subject: Subject, wobble_index: Size, suspect: Suspect) {
  live trend = study.trends[subject.index]
  live finding = suspect.finding

  <div class="case {tints.of(wobble_index)}">
    <header>
      <h2>"{subject.tag} {headline(@finding.verdict)}"</h2>
      <p class="dates">"Cycles counted {study.calendar.describe(@finding.span)}"</p>
      <p class="reason">{reason(@finding)}</p>
    </header>
    if @finding.span.overlap(desk.span) is some(span) {
      <ValvePlot subject={subject} trend={@trend} span={span} seen={@finding.stalls}/>
    }
    <WavePlot finding={@finding}/>
    <Clues suspect={suspect}/>
    if study.is_made_up {
      <Remedies
        key="{subject.index} {wobble_index}"
        plant_loop={plant.loop_at(subject.index)}
        wobble_index={wobble_index}
      />
    }
  </div>
}

view Clues(suspect: Suspect) {
  <div>
    <h3>"{suspect.points()} points as a source"</h3>
    <ul class="clues">
      for clue in suspect.clues {
        <li><span>{clue.label}</span><b>"+{clue.points}"</b></li>
      }
    </ul>
  </div>
}

view NoCase(subject: Subject) {
  live parts = study.parts_of(subject.index)

  <div class="case">
    <header>
      <h2>{subject.name()}</h2>
      <p class="reason">
        if @parts.is_empty() {
          "No regular oscillation was found in this loop "
          if study.is_made_up { "all week." } else { "in the whole file." }
        } else if focus.is_close(desk.window) {
          "No regular oscillation was found in this loop in the time that's in view."
        } else {
          "Zoom in on one of its spells to see the evidence."
        }
      </p>
    </header>
    for part in @parts {
      <button
        class="visit {tints.of(part.wobble_index)}"
        on.click={desk.visit(part.wobble_index, subject.index)}
      >
        <span class="letter">{words.letter(part.wobble_index)}</span>
        "{part.suspect.finding.cycles().size} cycles from {study.calendar.moment(part.suspect.finding.span.from)}"
      </button>
    }
    if focus.is_close(desk.window) {
      <ValvePlot
        subject={subject}
        trend={study.trends[subject.index]}
        span={desk.span}
        seen={none}
      />
    }
  </div>
}

table headline(verdict: Verdict) -> Str {
  :sticking  => "probably sticks"
  :tuning    => "looks badly tuned"
  :manual    => "was in manual"
  :following => "seems to be following"
}

fn reason(finding: Finding) -> Text {
  match finding.verdict {
    :sticking =>
      "{finding.stalls.size} times, the command kept moving while the response stayed still."
    :tuning => {
      gain = F64(finding.command.swing) / F64(max(finding.measured.swing, 1))
      "Its controller was on, and swung the valve {gain.to_fixed(1)} times as far as the measurement."
    }
    :manual => "Its controller was off for some or all of this time, so its tuning isn't blamed."
    :following if finding.target.swing > 0 and findings.leads(finding.target, finding.measured) =>
      "Its target swings at least half as far as its measurement, so its tuning isn't blamed."
    :following => "It swings with the others, with no sign of sticking or of bad tuning."
  }
}
