# Who Started the Wobble

When one valve sticks in a chemical plant, twenty temperatures and flows can start swinging with it.
This page simulates a week of a made-up plant's 36 control loops, hides four faults in it, and then
searches the trends alone for the loop that started each wobble. It can search a file of your own
plant's trends too. It runs in the browser, with no server. It's written in Stet, whose pages are
experimental, and has only been tried in Chromium.

    stet run --watch    # serves it at http://127.0.0.1:8080 (needs Node 22.15 or later)
    stet test           # the page tests need Chromium
    stet prove
    stet release        # writes the site to site/dist

## Using it

- **Pick a wobble** from the cards, or drag and zoom the trends. At three days or closer, the loops
  of the wobble in view are ranked. A card opens on no more than that, and lines them up in the
  order that they began.
- **Click a loop** for its target, measurement and command, with each counted cycle marked. Beside
  those are its valve plot, how far the valve is pushed before it moves, and its average wave.
- **Point at a trend** to read its values, or tap it, or move the cursor with Shift and the arrow
  keys. A tap or those keys stop Play, which a mouse's click doesn't. The cursor then keeps its
  place on the screen, even as the view moves, until it's placed again or Escape hides it.
- **Press Play** to watch the wobble spread across the map.
- **Test the theory** by replaying the week with that loop serviced, retuned or put in manual.
- **What really happened** lists the planted faults. There are 52 weeks, and `?week=7` links to one.

## Your own trends

Press **Open a file**, or drop a CSV file anywhere on the page. It stays in the browser, and isn't
kept after a reload. The map, Play, replays and "What really happened" are hidden until you go back
to the week. Opening a file or going back shows the whole time, with no selection or cursor.

    Time,TC-7.SP,TC-7.PV,TC-7.OP,TC-7.MODE
    Range,,-20 to 60 °C,,
    2027-01-31 23:30,20,21.5,55,AUTO
    2027-01-31 23:31,20,Bad,55,man
    2027-02-01 00:29:00,20,-20,100,CAS

- **The file** is UTF-8, and may have quotes, a byte order mark, Windows line ends and blank lines.
- **Time comes first.** Each is a whole minute with no time zone, and is later than the last. They
  cover 60 to 10,080 minutes, counting both ends.
- **Each of 1 to 60 loops has four columns,** anywhere after that: target (SP), measurement (PV),
  command (OP) and mode. Other columns are ignored.
- **The Range row** gives, under PV, the low end, the high end and any unit, for both SP and PV. OP
  runs from 0 to 100. Readings are rounded to the nearest 0.01% of their range, halves up, and are
  shown finely enough to tell 0.1% of it.
- **Any mode with MAN in it is manual,** as MANUAL and IMAN are, and AUTO and CAS are automatic.
  They may be in either case. Any other word is a lost cell.

A file that breaks this form is refused, with what's wrong and on which line, and the page stays as
it was. Where the form leaves room for doubt:

- Spaces round a cell are ignored, and a row of empty cells counts as a blank line.
- Time, Range, SP, PV, OP and MODE are spelled just so. Any name that ends in `.SP`, `.PV`, `.OP` or
  `.MODE` makes a loop, so a PV with no SP is refused. Loops are in the order of their first columns.
- A number has a point for its decimals, and may have an exponent. It's out of range by its own
  digits, before it's rounded. A range has to be from 1e-90 to 1e300 wide, so that it can be shown.
- Of several files that are dropped at once, the first is opened. The browser's Back button closes
  the file if it goes to another week.

**Brief dropouts.** A bad reading doesn't refuse a file. Each of a loop's four columns is judged by
itself. A minute is lost in a column if it has no row, or if that cell is empty, out of range, or
not a number or a known mode. When ten lost minutes in a row or fewer have a good cell just before
and just after them, they're all held at the value before. A longer run isn't held at all, and nor
is one at the start or the end of the file. A good cell is never replaced.

Lines run on through held minutes, with no shading, and the cursor has "(held)" after each value
that's held. The search goes on with the held values, so they don't end a stretch or a spell. A held
MAN counts as manual, and is hatched.

Stalls are the exception, since nobody knows what happened during a dropout. A held measurement
looks still whatever the valve does, and then jumps as it catches up. So a stall may have held
minutes, but needs six after its first in which the measurement was really read. Its jump only
counts if the measurement was really read both at that minute and at the one before. This changes
nothing in a file that only loses whole rows.

**Gaps.** A loop has a gap at each minute where one of its four cells is lost and isn't held. Its
lines and plots break there, the gap is shaded, and the cursor reads "No reading" for all three
values. Each stretch between gaps is searched for cycles, stalls and starts as if it were the whole
trend, and none of those rests on a minute in a gap. A loop still has one noise, taken over every
three minutes in a row that have no gap. Spells are grouped into wobbles across gaps, and stalls
have to fill half of a verdict's time, not counting its gaps. A minute that's marked MAN, or held at
MAN, is manual even in a gap.

**Stray readings.** In SP, PV or OP, a stray is one reading that leaps and comes straight back. It's
at least 0.6% from both of its neighbors, and further than they are from each other. It isn't a
stray if five more spikes, at least half as tall, come within twelve hours of it, since that may be
a wave. The search uses the mean of a stray's neighbors, for as long as the stray is shown, and
doesn't count that as really read. The page still draws the stray and reads it out as it is.

**Who began first.** If any loop of a wobble began less than one of its own periods after the first
minute of its stretch, it may have been swinging already. The page then says that it can't tell who
began first. For that wobble it shows no "first" and no delays, and gives no points for beginning
first or early. Its loops stay in the file's order, on the wall and where their points are tied.

A loop's start is never traced back into its cycles in an earlier wobble. If it begins less than one
of that earlier wave's periods after the last of them, one wave has run straight into the next, and
again the page can't tell who began first. A short rest may be counted as part of that last cycle.

## Limits

The search's limits were chosen for this simulator, and it has seen no real plant. Percentages are
of an instrument's range.

Apart from strays, readings aren't smoothed. Instead, each loop's limits allow for its own noise.
That's the median, over its whole trend, of each measurement's distance from the mean of the one
before and the one after, or the larger of the middle two. It's at most 0.5%, and is zero without
three readings in a row. The limits on the command and on strays don't depend on it.

| The loop's limit for | Is the larger of | And |
|-|-|-|
| A rise or a fall | 0.6% | 8 times the noise |
| Staying still | 0.25% | 6 times the noise |
| The jump that ends a stall | 1% | 12 times the noise |
| The movement that begins a wave | Two fifths of its swing, or 0.24% if that's more | 6 times the noise |

None of these comes up in the 52 weeks, but each would with other trends:

- **Allowing for noise has a price.** A small wave of under ten minutes that fills half of a trend
  can be taken for noise, and noise well over the cap can still make spells. Now and then, noise
  also takes a slow drift past the limit, which shows as a one-loop wobble with very long cycles.
- **A glitch can't always be told from a movement.** A real one that lasts a single reading is
  passed over. Regular pulses of one reading may be too, if they're over 144 minutes apart. A glitch
  is believed if it lasts two readings, is next to a gap or an end of the file, or has five like it
  within twelve hours. It can then change who's blamed. A stray just as a wave starts can move that
  start by a minute.
- **Sticking in a slow loop isn't found, and the next loop may be blamed.** It needs a quick
  response, as a flow's is. With a sticking valve planted in LC-202, it blames the tuning of FC-203.
- **No wobble is found in a loop whose gaps come every five cycles,** or in a file whose rows are
  twelve minutes apart or more, where nothing is held.
- **Dropouts can hide sticking.** A held command isn't moving, so it ends a stall. A real stall is
  also lost if its measurement is held, or is a stray, at its jump or the minute before. A valve
  that loses about half of its stalls that way isn't said to stick, and no push is shown.
- **A spell needn't be the longest possible.** Of cycles that last 30, 30, 40, 40, 40, 41, 40, 40
  and 40 minutes, it counts the first five, and not the last seven.

**A file with a row every five minutes** is searched as steps, with four minutes in five held. Its
wobbles are found, with these limits:

- **Sticking is never found,** since the command has to move every minute. A loop that sticks may
  still top the ranking, but as one that "seems to be following", as FC-201 does in week 1.
- **A cycle of under 15 minutes is usually missed, or taken for a slower one.** A wave of 6 minutes
  shows as one of 30.
- **Shapes are rough.** A smooth wave of 20 minutes can look square, and then its bad tuning isn't
  blamed, as with LC-602 in week 1.
- **Noise isn't allowed for.** Most distances are zero, so the noise is too, and each limit is at
  its least. Noise of 0.2% can then make wobbles that aren't there.
- **Times are only good to five minutes.** Loops that began closer together may tie for first, or
  change places. A time in manual that falls between two rows isn't seen.

## What's proved

These rules are proved of everything that the search returns, for any trends, with any gaps. They're
stated in site/src/promises.stet and on the types Spell and Finding, and `find_wobbles` claims them.
Each loop's noise is proved to be the median that Limits describes (site/src/noise.stet).

The rules are about the trends as they were read, with their strays replaced, which may not be what
the plant did. Only a single reading that's 0.6% above both of its neighbors, or below both, is ever
replaced, with any minutes for which it's held. Gaps and times in manual never change
(site/src/strays.stet). Which of those readings are strays, and what replaces them, is only tested.
So is turning a file's cells into readings and times in manual. A held or replaced value counts as a
reading, even in the noise, except where rule 3 says not.

1. **A loop in manual is never accused of bad tuning.** A verdict covers the time from the loop's
   first counted cycle in a wobble to its last. One minute of manual in that time rules out both
   that verdict and any points for its tuning. A loop is only said to be in manual if it was. In a
   file, a word for manual that has no MAN in it, such as HAND, is a lost cell.
2. **An oscillation needs several complete, regular cycles.** A spell has at least five, end to end,
   and none lasts over a third longer than another. In each, the measurement rises, falls by at
   least its limit, and rises again. No cycle is counted twice, in one wobble or in two.
3. **Sticking is suggested only when the command keeps changing while the response stays still.** In
   a stall, the command moves the same way every minute for six minutes or more, and by at least 1%,
   while the measurement stays within its limit for staying still. The next minute, it jumps by at
   least its limit for a jump. Stalls have to fill half of the time that the verdict covers, not
   counting gaps, and a loop earns points for sticking only with that verdict. Six of a stall's
   minutes must end in a measurement that was really read, and the rest may be held. No stall ends
   in a jump from or to a held measurement.
4. **Five regular cycles in a row are never missed, if they're large enough and have no gap.** A
   wobble lists that loop, and counts at least one of the five. A cycle runs from halfway up one
   rise to halfway up the next (site/src/swings.stet). Each rise and fall has to reach the loop's
   limit, which is from 0.6% to 4%, depending on its noise. A fast wave or held values can raise
   that limit, so even a clean wave of under 4% may be missed. So may pulses that pass for strays.
5. **A wobble's loops share a period.** None of its spells has a mean period, in whole seconds,
   that's over 15% longer than another's.
6. **A wobble lists each loop once,** in order of their points, and no clue counts twice.
7. **A loop whose target swings at least half as far as its measurement is never accused of bad
   tuning,** and gets no points for that. Both swings are averaged over its counted cycles, so a
   target that swings with another period may not excuse it. The averaging itself is only tested.
8. **No counted cycle, stall or start is in a gap.** Each cycle is found within a single stretch
   between gaps. A stall has no gap from the minute before it to its jump. No gap comes between a
   loop's start and its first counted cycle.
9. **Nobody is first if a loop's start is less than a cycle after a gap or the first reading,** or
   less than one of its earlier spell's cycles after that spell. No loop of that wobble then has a
   delay, or points for beginning first or early. Otherwise they all have a delay. Finding the
   minute of a start is only tested, and so is picking that spell. So it isn't proved that the right
   loop is first, or that a loop which was swinging already is noticed. REVIEWS.md has a ramp and a
   sawtooth where each goes wrong.
10. **In each wobble, a loop has begun by the end of its second counted cycle,** and never begins
    before the end of its earlier cycles in another wobble.

**As a file is read, no good cell is replaced, and no value is held for more than ten minutes.**
Given which cells are lost, every brief dropout is held at the value before it, and nothing else is
(site/src/dropouts.stet). A loop has a gap exactly where a cell is lost and isn't held. Everywhere
else, its target, measurement and command are each the file's own reading, or are marked as held
(`Tape.finish` in site/src/recording.stet).

Three more things are proved beyond the search:

- The lists that a loop's marks are drawn from have every wobble that it's in, and every cycle
  that's counted there, once each and in order.
- The view never shows less than an hour, or anything beyond the length that it's given.
- A file that opens has 1 to 60 loops, whose trends are all of one length, from 60 to 10,080
  minutes.

The proofs stop at those values, and say nothing of what's drawn. They also cover only a search that
returns: indexes and sums that aren't proved safe are checked as it runs, and would panic.

## What's only tested

- **Reading a file.** That's which files are refused and on which line, which cells are lost,
  their times in manual, and their readings. Rounding is compared with whole numbers on generated
  halves and ends. Week 1, written out and read back, has exactly its trends and its wobbles.
- **Dropouts, from the file to the page.** Files with generated bad cells and missing rows are
  compared with a slow model. Tests read back the unbroken lines, "(held)" and a held MAN's hatch.
- **That a stray changes nothing.** With one generated in any column of a loop that sticks, hunts,
  is led or follows, the verdicts and the order are the same. Tests read back its line and value.
- **That gaps are left alone elsewhere.** With generated gaps, the whole answer is the same whatever
  is stored in them, and each stretch has the cycles and stalls that it would have by itself. Tests
  read back the broken lines, the shading, the scales and "No reading", and that the view is given
  the file's length. Gaps, or times in manual, that are under a thousandth of the view apart are
  drawn as one.
- **That each counted cycle is marked.** Tests compare the wall's tints and notches with every spell
  of every loop in weeks 1 and 27. They read back the close-up's bands, numbers and counts for a
  loop that's in three wobbles, and for one that has two spells in one (site/src/marks.tests).
- **That every time in manual is hatched,** on the wall and in the close-up. No week has a loop in
  manual twice, so that test gives the page trends of its own, through the Historian port.
- **Finding the fault.** The proofs would pass a search that accused nobody, or blamed the tuning of
  every loop in automatic with a steady target. Nor do they say which loops share a wobble, that
  those swing at the same time, or what a clue is worth. In all 52 weeks, each planted fault tops a
  ranking with the right verdict, and no other loop is accused. The measured push, which is the
  median of all of a valve's stalls, is within a tenth of the simulated valve's. A checksum of each
  week's cycles, stalls, verdicts, starts and points shows if any of them changes.
- **Finding it under noise.** With normal noise of 0.1% or 0.2% (its standard deviation) added to
  weeks 1 to 8, each fault still tops a ranking with the right verdict, and no other loop is
  accused. The level weeks that are tried, with up to 0.6%, have no spell. The simulator's is 0.04%.
- **What's said of a loop whose target swings.** It "seems to be following", for that reason, unless
  it sticks or was in manual.
- **Who began first.** In all 52 weeks, that's the source alone, and no loop begins before the
  fault. Further down the pipes, a loop can seem up to half a cycle ahead of the one that feeds it.
  A follower isn't first after a generated earlier wave, wherever that stops.
- **Replays.** In all 52 weeks, the right remedy at the source stops every loop of its wobble, and a
  wrong one stops none. A loop still oscillates if it has a spell at that time, with that period.
- **Measuring.** That's the periods that are shown, wave shapes, and the points for beginning early,
  swinging most or being square.
- **That the search doesn't panic,** in the 52 weeks and on generated waves, with gaps too.
- **The rest of the page.** Tests read back its figures, lists and drawings, and try its gestures
  and keys.

A loop "began" when it first moved by the table's last limit within a third of a cycle, and then
kept swinging, or at the end of its second counted cycle if that's sooner. So a sudden upset in the
half cycle before a wobble would make a loop seem early. The swing in that limit is the loop's
average or, if it's less, the swing when a counted cycle first grew by under a quarter on the one
before. So a wave that grows fast from the start, or whose small cycles aren't counted, can seem
late. That limit is only tested, on generated growth too.

## The code

All of it is in site/src. The first five groups have no vars or views.

| Job | Files |
|-|-|
| The search | trend, strays, noise, cycles, spells, stalls, shapes, findings, groups, ranking, wobbles |
| What's claimed of it, which never runs | promises, swings |
| The made-up plant | plant, story, simulator, historian, trial |
| A plant's own file | recording, gauge, dropouts |
| Helpers for the page | subjects, calendar, viewport, focus, traces, words |
| State | week, study, desk, commands |
| Views | app, opener, cards, timeline, wall, closeup, plot, surface, suspects, plant_map, evidence, valve_plot, wave_plot, replay, guide, answers |

It uses Stet's look, icons, data table, gestures, zoom buttons, range slider, dialogs, shortcuts,
tooltips, and uploads' button and drop zone. It leaves out extra/zoomable's frame, which magnifies a
picture both ways, since trends zoom in time alone and are redrawn in more detail. It leaves out
extra/panes too, since the columns have to stack on a phone. A refusal is the look's alert and not a
toast, since it has to stay until the file is mended, and go when another opens.
