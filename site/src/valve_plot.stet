// Plots a loop's response against its command. A healthy loop draws a line or an oval, and a
// sticking valve draws a box that's as wide as the push that it takes.
import ./stalls { Stall }
import ./subjects { Subject }
import ./traces { Scale }
import ./trend { Span, Trend }
import ./desk
import ./words

// `seen` has the loop's stalls, or is none if they weren't looked for. It marks those that are
// wholly inside `span`.
pub view ValvePlot(subject: Subject, trend: Trend, span: Span, seen: List<Stall>?) {
  live across = traces.fitting_read(trend.command.signal, trend, span)
  live up = traces.fitting_read(trend.measured.signal, trend, span)
  live shown = (seen else []).filter(stall => span.has(stall.first - 1) and span.has(stall.last))

  // The few stalls in view may have been cut short, so the push is measured from them all.
  live push = stalls.typical(seen else [], trend)?.push(trend)

  <figure class="valve-plot">
    <h3>"Command against response"</h3>
    <div class="frame">
      <small class="high">{words.quantity(subject.gauge, @up.high)}</small>
      <small class="low">{words.quantity(subject.gauge, @up.low)}</small>
      <svg
        class="plot"
        viewBox="{@across.low} {-@up.high} {@across.height()} {@up.height()}"
        preserveAspectRatio="none"
        role="img"
        aria-label="The measurement of {subject.tag}, plotted against its valve command"
      >
        <g transform="scale(1 -1)">
          <path class="trace orbit" d={traces.orbit(trend, span)}/>
          for stall in @shown key stall.first {
            <path class="trace stall" d={traces.orbit(trend, stall.span())}/>
          }
          if desk.cursor is some(at) and span.has(at) and not trend.in_gap[at] {
            <path class="now" d="M{trend.command.signal[at]} {trend.measured.signal[at]}h0"/>
          }
        </g>
      </svg>
      if @push is some(push) and stalls.most_like(@shown, push, trend) is some(stall) {
        <Ruler trend={trend} stall={stall} scale={@across}/>
      }
    </div>
    <div class="ends">
      <small>{words.percent(@across.low)}</small>
      <small>"Valve command"</small>
      <small>{words.percent(@across.high)}</small>
    </div>
    <figcaption>
      if @push is some(push) and seen is some(all) {
        "The valve is pushed " <b>{words.percent(push)}</b>
        " before it moves. That's the median of its {all.size.with_noun("stall", "stalls")}."
      } else if seen is none {
        "Sticking is only looked for during a spell."
      } else {
        "A sticking valve would draw a flat-topped box."
      }
    </figcaption>
  </figure>
}

// Spans the commands between which the valve didn't move.
view Ruler(trend: Trend, stall: Stall, scale: Scale) {
  live from = Int(min(trend.command.signal[stall.first - 1], trend.command.signal[stall.last]))
  live push = stall.push(trend)

  <div
    class="ruler"
    style.left="{scale.position_of(@from) * 100.0}%"
    style.right="{100.0 - scale.position_of(@from + @push) * 100.0}%"
  >
    <span>{words.percent(@push)}</span>
  </div>
}
