// Draws a loop's average cycle, twice over so that both of its corners show.
import ./findings { Finding }
import ./shapes { Wave }
import ./words

pub view WavePlot(finding: Finding) {
  live reach = max(finding.measured.swing, finding.command.swing) * 6 / 10 + 1

  <figure class="wave-plot">
    <h3>"The average of {finding.cycles().size} cycles"</h3>
    <div class="frame">
      <svg
        class="plot"
        viewBox="0 {-@reach} {2 * shapes.points} {2 * @reach}"
        preserveAspectRatio="none"
        aria-hidden="true"
      >
        <g transform="scale(1 -1)">
          <path class="trace command" d={path_of(finding.command)}/>
          <path class="trace measured" d={path_of(finding.measured)}/>
        </g>
      </svg>
    </div>
    <figcaption>
      "The measurement is " <b>{describe(finding.measured)}</b> ", and the command is "
      <b class="of-command">{describe(finding.command)}</b> "."
    </figcaption>
  </figure>
}

fn path_of(wave: Wave) -> Text {
  corners = List.filled_by(2 * shapes.points + 1, i => "{i} {wave.heights[i % shapes.points]}")
  "M{corners.join("L")}"
}

// A swing that would be printed as 0.0% has no shape worth naming.
fn describe(wave: Wave) -> Text {
  if wave.swing < 5 { "still" } else { "{wave.shape.name} ({words.percent(wave.swing)})" }
}
