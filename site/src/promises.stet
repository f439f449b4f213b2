// What the search promises of its answer, for any trends at all. None of this runs: `find_wobbles`
// is proved to keep it.
import ./cycles { Cycle }
import ./findings { Finding }
import ./groups
import ./mended { MendedTrend }
import ./ranking { Suspect }
import ./spells
import ./stalls
import ./starts
import ./wobbles { Wobble }

// What's said about one loop comes from its own trend. That covers SPEC.md's rules on manual, on
// cycles and on sticking, and also the waves that its verdict compares, and where it began.
pub spec fn is_fair(finding: Finding, loop_index: Size, trends: [MendedTrend]) -> Bool {
  loop_index < trends.size
    and findings.spares_manual(finding, trends[loop_index])
    and findings.shows_manual(finding, trends[loop_index])
    and findings.shows_sticking(finding, trends[loop_index])
    and findings.has_waves_of(finding, trends[loop_index])
    and starts.is_in_stretch(finding.start, finding.span.from, trends[loop_index])
    and not finding.spells.is_empty()
    and every spell in finding.spells {
      spells.is_real(spell, trends[loop_index])
        and finding.span.from <= spell.span().from
        and spell.span().to <= finding.span.to
    }
}

// Whatever the verdicts say, a loop earns no points for its tuning if it was in manual for a minute
// that its verdict covers, or if its target swung half as far as its measurement. It earns none for
// sticking unless its valve was seen stuck.
pub spec fn is_spared(suspect: Suspect, trend: MendedTrend) -> Bool {
  (finding, clues) = (suspect.finding, suspect.clues)
  was_off = any minute in finding.span.from..finding.span.to {
    any manual in trend.manual { manual.from <= minute < manual.to }
  }

  was_stuck = any stall in finding.stalls { stalls.is_stuck(trend, stall) }
  was_led = 2 * finding.target.swing >= finding.measured.swing
  (not (was_off or was_led) or not clues.has(:amplifies)) and (was_stuck or not clues.has(:sticks))
}

// Five complete, regular cycles in one stretch are always found: a wobble has that loop, and counts
// one or more.
pub spec fn misses_nothing(found: [Wobble], trends: [MendedTrend]) -> Bool {
  opaque
  every loop_index, trend in trends {
    every run: List<Cycle> {
      if spells.is_oscillation(trend, run) {
        any wobble in found { reports(wobble, loop_index, run) }
      }
    }
  }
}

spec fn reports(wobble: Wobble, loop_index: Int, run: [Cycle]) -> Bool {
  any suspect in wobble.suspects {
    suspect.loop_index == loop_index and spells.counts_any(suspect.finding.spells, run)
  }
}

pub spec fn is_ranked(suspects: [Suspect]) -> Bool {
  every suspect in suspects { ranking.is_scored(suspect) }
    and every i in 1..suspects.size { suspects[i - 1].points() >= suspects[i].points() }
}

// If any of its loops may have been swinging already, none has a delay, or points for when it
// began. Otherwise they all have a delay.
pub spec fn is_honest_about_starts(suspects: [Suspect]) -> Bool {
  opaque
  if any each in suspects { starts.is_too_soon(each.finding.start, each.finding.period) } {
    every suspect in suspects { ranking.is_untimed(suspect) }
  } else {
    every suspect in suspects { suspect.delay is not none }
  }
}

// No loop begins in `one` before the end of its earlier cycles in `other`.
pub spec fn begins_afresh(one: Wobble, other: Wobble) -> Bool {
  opaque
  every a in one.suspects {
    every b in other.suspects {
      a.loop_index != b.loop_index or every spell in b.finding.spells {
        if spells.end(spell) <= a.finding.span.from { spells.end(spell) <= a.finding.start.minute }
      }
    }
  }
}

// No spell in a wobble has a period that's over 15% longer than another's.
pub spec fn has_one_period(wobble: Wobble) -> Bool {
  opaque
  every a in wobble.suspects {
    every b in wobble.suspects {
      every ours in a.finding.spells {
        every theirs in b.finding.spells { groups.is_near(ours, theirs) }
      }
    }
  }
}

pub spec fn lists_loops_once(wobble: Wobble) -> Bool {
  wobble.suspects.all_distinct(suspect => suspect.loop_index)
}

// No minute of a loop is in a spell of both wobbles. Within one, Finding and Spell claim the same.
pub spec fn share_no_cycle(one: Wobble, other: Wobble) -> Bool {
  opaque
  every a in one.suspects {
    every b in other.suspects {
      a.loop_index != b.loop_index or every ours in a.finding.spells {
        every theirs in b.finding.spells {
          spells.end(ours) <= spells.start(theirs) or spells.end(theirs) <= spells.start(ours)
        }
      }
    }
  }
}
