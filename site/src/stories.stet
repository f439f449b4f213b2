// Makes up what goes wrong in a week. Only the simulator and the answers read this, so the search
// has nothing to go on but the trends.
import random { Rng }
import ./plant { Loop }
import ./trend { Span }

pub const week_minutes = 7 * 24 * 60

pub type WeekNumber = Int where 1 <= it <= 52

pub type Cause =
  | sticky_valve(band: F64)  // The percent of its range that it has to be pushed before it moves.
  | high_gain
  | outside_swing(period: Int)

pub data Fault { source: Loop, cause: Cause, span: Span }

// An operator moves a target by `percent` of the range.
pub data TargetMove { moved: Loop, minute: Size, percent: F64 }

pub data Story {
  week: WeekNumber,
  faults: List<Fault>,
  manual: List<(Loop, Span)>,
  moves: List<TargetMove>,
}

pub fn for_week(week: WeekNumber) -> Story {
  var rng = random.new(week)
  faults = draw_faults(edit rng)
  Story { week, manual: draw_manual(edit rng, faults), moves: draw_moves(edit rng, faults), faults }
}

// The main plant has one fault of each kind, in turn. The effluent works has its own, during one of
// those, so that two wobbles have to be told apart by their periods.
fn draw_faults(edit rng: Rng) -> List<Fault> {
  var causes: List<Cause> = [
    draw_sticking(edit rng),
    :high_gain,
    :outside_swing(rng.between(75, 125)),
  ]
  rng.shuffle(edit causes)

  var faults = List<Fault>()
  for turn, cause in causes {
    from = turn * week_minutes / 3 + rng.between(250, 900)
    span = Span { from, to: from + rng.between(1200, 1900) }
    suitable = Loop.all.filter(each => {
      can_suffer(each, cause)
        and plant.downstream_of(each).size >= 10
        and not faults.any(fault => fault.source == each)
    })

    faults.push(Fault { source: pick(edit rng, suitable), cause, span })
  }

  cause = if rng.chance(0.6) { draw_sticking(edit rng) } else { Cause.high_gain }
  source = pick(
    edit rng,
    [Loop.waste_water, Loop.surge_tank, Loop.filter_feed].filter(each => can_suffer(each, cause)),
  )
  from = pick(edit rng, faults).span.from + rng.between(300, 800)
  faults.push(Fault { source, cause, span: Span { from, to: from + rng.between(600, 1000) } })
  faults.sorted_by(fault => fault.span.from)
}

fn draw_sticking(edit rng: Rng) -> Cause { :sticky_valve(F64(rng.between(35, 60)) / 10.0) }

// Only a flow answers its valve fast enough for sticking to show in one reading a minute.
fn can_suffer(candidate: Loop, cause: Cause) -> Bool {
  match cause {
    :sticky_valve(_) => candidate.kind == :flow
    :high_gain | :outside_swing(_) => candidate.kind is :temperature | :level
  }
}

// A swing from outside gets in through a loop that's in manual, where it looks just like bad
// tuning. Two bystanders also spend a while in manual.
fn draw_manual(edit rng: Rng, faults: [Fault]) -> List<(Loop, Span)> {
  var manual = List<(Loop, Span)>()
  for fault in faults {
    if fault.cause is :outside_swing(_) {
      manual.push((fault.source, Span { from: fault.span.from - 200, to: fault.span.to + 200 }))
    }
  }

  for bystander in rng.sample(Loop.all.filter(each => not is_source(each, faults)), 2) {
    from = rng.below(week_minutes - 4000)
    manual.push((bystander, Span { from, to: from + rng.between(1500, 4000) }))
  }

  manual
}

fn draw_moves(edit rng: Rng, faults: [Fault]) -> List<TargetMove> {
  var moves = List<TargetMove>()
  for moved in Loop.all {
    for _ in 0..rng.below(4) {
      minute = rng.below(week_minutes)
      percent = F64(rng.between(8, 18)) / if rng.chance(0.5) { 10.0 } else { -10.0 }
      is_upset = faults.any(fault => {
        fault.source == moved and fault.span.from - 200 <= minute < fault.span.to
      })

      if not is_upset { moves.push(TargetMove { moved, minute, percent }) }
    }
  }

  moves
}

fn is_source(candidate: Loop, faults: [Fault]) -> Bool {
  faults.any(fault => fault.source == candidate)
}

fn pick<T: Copy>(edit rng: Rng, choices: [T]) -> T {
  rng.choice(choices) else panic("the plant has nothing that suits this fault")
}
