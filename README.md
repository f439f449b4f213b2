# Who Started the Wobble

When one valve sticks in a chemical plant, twenty temperatures and flows can start swinging with it.
This page helps a process engineer find the control loop that started such a wobble. It simulates a
week of a made-up plant's 36 loops, hides four faults in it, and searches the trends alone for them.
It can search a file of your own plant's trends too. It runs in the browser, with no server.

## Find a sticking valve

You need Stet, and Node 22.15 or later. Stet's pages are experimental, and this one has only been
tried in Chromium. Start it from this folder:

    stet run --watch

1. Open http://127.0.0.1:8080. It shows week 1, with a card for each of its four wobbles.
2. Click card B, which reads "21 loops, every 71 min". The page zooms in on that wobble, lines its
   loops up in the order that they began, and ranks them.
3. Read the verdict: **"FC-201 probably sticks"**. Its valve is pushed 5.2% before it moves, and it
   tops the ranking with 115 points.
4. Press **Service its valve** to replay the week with that fixed. It says "The wobble is gone".
5. Close the replay, and press **What really happened**. FC-201's valve was made to stick until it
   was pushed 5.3%.

## How far to trust it

It's proved, for any trends, that a loop in manual is never accused of bad tuning, that an
oscillation has several complete, regular cycles, and that sticking is only suggested when the
command kept changing while the response stayed still.

That it blames the right loop is only tested. It does so for every fault of the 52 made-up weeks,
but it has seen no real plant, and [Limits](#limits) lists trends that mislead it. Most of reading a
file, and all that the page draws, are only tested too. [The rules](#the-rules) says which of the
rest are proved.

## Using the page

- **Pick a wobble** from the cards, or drag and zoom the trends. At three days or closer, the loops
  of the wobble in view are ranked. A card opens on no more than that.
- **Click a loop** for its target, measurement and command, with each counted cycle marked. Beside
  those are its valve plot, how far the valve is pushed before it moves, and its average wave.
- **Point at a trend** to read its values, or tap it, or move the cursor with Shift and the arrow
  keys. A tap or those keys stop Play, which a mouse's click doesn't. The cursor then keeps its
  place on the screen, even as the view moves, until it's placed again or Escape hides it.
- **Press Play** to watch the wobble spread across the map.
- **Replay the week** with a loop serviced, retuned or put in manual. A loop still oscillates if it
  has a spell at that time, with that period.
- **Choose another week** with the arrows, or link to one with `?week=7`.

## Your own trends

Press **Open a file**, or drop a CSV file anywhere on the page. Of several, the first is opened. It
stays in the browser, and isn't kept after a reload, or if Back goes to another week. The map, Play,
replays and "What really happened" are hidden while it's open. Opening a file or going back to the
week shows the whole time, with no selection or cursor.

This file only shows the form. It opens, but it has no wobble.

    Time,TC-7.SP,TC-7.PV,TC-7.OP,TC-7.MODE
    Range,,-20 to 60 °C,,
    2027-01-31 23:30,20,21.5,55,AUTO
    2027-01-31 23:31,20,Bad,55,man
    2027-02-01 00:29:00,20,-20,100,CAS

- **The file** is UTF-8, and may have quotes, a byte order mark, Windows line ends and blank lines.
  Spaces round a cell are ignored, and a row of empty cells is a blank line. Time, Range, SP, PV, OP
  and MODE are spelled just so.
- **Time comes first.** Each is a whole minute with no time zone, and is later than the last. They
  cover 60 to 10,080 minutes, counting both ends.
- **Each of 1 to 60 loops has four columns,** anywhere after that: target (SP), measurement (PV),
  command (OP) and mode. Any name that ends in `.SP`, `.PV`, `.OP` or `.MODE` makes a loop, which
  needs all four. Other columns are ignored. Loops are in the order of their first columns.
- **The Range row** gives, under PV, the low end, the high end and any unit, for both SP and PV. A
  range has to be from 1e-90 to 1e300 wide. OP runs from 0 to 100.
- **A number** has a point for its decimals, and may have an exponent. It's out of range by its own
  digits. It's then rounded to the nearest 0.01% of its range, halves up, and is shown finely enough
  to tell 0.1% of it.
- **Any mode with MAN in it is manual,** as MANUAL and IMAN are, and AUTO and CAS are automatic.
  They may be in either case. Any other word, even HAND, is a lost cell.

A file that breaks this form is refused, with what's wrong and on which line, and the page stays as
it was. A bad reading doesn't refuse a file, but loses a minute.

## The rules

Each rule is marked **(proved)** or **(tested)**. Percentages are of an instrument's range.

### Dropouts, gaps and strays

- A minute is lost in a column if it has no row, or if that cell is empty, out of range, or not a
  number or a known mode. (tested)
- In each column, a run of up to ten lost minutes between two good cells is a dropout, and is held
  at the value before it. Nothing else is held, and no good cell is replaced. A loop has a gap
  exactly where one of its cells is lost and isn't held. Everywhere else, each of its readings is
  the file's own or is marked as held. (proved)
- Lines run on through a dropout, and the cursor has "(held)" after each value that's held. At a
  gap, lines and plots break, the time is shaded, and all three values are "No reading". (tested)
- A minute that's marked MAN, or held at MAN, is manual and is hatched, even in a gap. Gaps, or
  times in manual, that are under a thousandth of the view apart are drawn as one. (tested)
- Each stretch between gaps is searched for cycles, stalls and starts as if it were the whole trend.
  (tested)
- In SP, PV or OP, a stray is one reading that's at least 0.6% from both of its neighbors, and
  further than they are from each other. It isn't one if five more spikes, at least half as tall,
  come within twelve hours. The search uses the mean of its neighbors for as long as it's shown,
  while the page draws it and reads it out as it is. (tested)
- Only a single reading that's 0.6% above both neighbors, or below both, is ever replaced like that,
  with any minutes for which it's held. That changes no gap or time in manual. (proved)

The rules below are about the trends with their dropouts held and their strays replaced, which may
not be what the plant did. Those values count as readings, except where a rule says "really read".

### Noise

Readings aren't otherwise smoothed. Instead, each loop's limits allow for its own noise. That's the
median distance of a measurement from the mean of its two neighbors, or the larger of the middle
two, over every three minutes in a row that have no gap. It's at most 0.5%, and is zero if there are
no such minutes. (proved)

| The loop's limit for | Is the larger of | And |
|-|-|-|
| A rise or a fall | 0.6% | 8 times the noise |
| Staying still | 0.25% | 6 times the noise |
| The jump that ends a stall | 1% | 12 times the noise |

### Cycles and wobbles

- A cycle runs from halfway up one rise to halfway up the next, within one stretch. In it, the
  measurement rises, falls by at least its limit, and rises again. (proved)
- A spell of oscillation has at least five cycles, end to end, and none lasts over a third longer
  than another. No cycle is counted twice, in one wobble or in two. (proved)
- Five such cycles in a row are never missed, if each rise and fall reaches the loop's limit. A
  wobble lists that loop, and counts at least one of them. (proved)
- No spell of a wobble has a mean period, in whole seconds, that's over 15% longer than another's.
  (proved)
- Spells that overlap in time, or nearly, and share a period are one wobble, even across gaps.
  (tested)
- The lists that a loop's marks are drawn from have every wobble that it's in, and every counted
  cycle, once each and in order. (proved) Each of those cycles is marked. (tested)

### Verdicts

A verdict covers the time from a loop's first counted cycle in a wobble to its last. (proved) Swings
and shapes are those of the average of its counted cycles. The verdict is the first of these that
fits: sticking, in manual, badly tuned, or else following. (tested)

- **Sticking** needs stalls that fill half of that time, not counting gaps. In a stall, the command
  moves the same way every minute, by at least 1% in all, while the measurement stays within its
  limit for staying still. The next minute, the measurement jumps by at least its limit. It has to
  be really read at six minutes after the stall's first, and at both ends of the jump. There's no
  gap from the minute before the stall to the jump. (proved)
- **The push** that's shown is the median of all of a valve's stalls. (tested)
- **Manual** is only the verdict if the loop was in manual in that time. One minute of it rules out
  bad tuning. (proved)
- **Bad tuning** needs a measurement whose wave isn't square, with a command that swings over twice
  as far. (tested)
- **A target that swings** at least half as far as the measurement rules out bad tuning. (proved) If
  the loop is then following, the page gives that as the reason. (tested)

### Who began first

- A loop began when it first moved far enough within a third of a cycle, and then kept swinging.
  That's two fifths of its swing, 0.24% or 6 times its noise, whichever is most. The swing is its
  average or, if it's less, the swing when a counted cycle first grew by under a quarter on the one
  before. (tested)
- It has begun by the end of its second counted cycle, and not before the end of its earlier cycles
  in another wobble. No gap comes between its start and its first counted cycle. (proved)
- Nobody is first if any loop began less than one of its own periods after a gap or the first
  reading, or less than one of its earlier spell's periods after that spell. No loop of that wobble
  then has a delay, or points for beginning first or early. Otherwise they all have a delay.
  (proved, though picking that spell is only tested)
- The page then says that it can't tell who began first, and why. The loops stay in the file's
  order, on the wall and where their points are tied. (tested)

### Points

| Clue | Points |
|-|-|
| Its verdict is sticking | 60 |
| Its verdict is bad tuning | 45 |
| It began first | 25 |
| It began after the first, by no more than its own period | 10 |
| Its measurement has the largest swing | 20 |
| Its measurement's wave is square | 10 |

A wobble lists each loop once, in order of their points, and no clue counts twice. The first two
clues go with those verdicts and no others. (proved) What a clue is worth, and who earns the other
four, is only tested.

## Limits

The search's limits were chosen for this simulator. Other trends can mislead it in these ways.

**A wobble can be missed, or made up.**

- A small wave of under ten minutes that fills half of a trend can be taken for noise. Fast waves or
  held values can raise the limit for a rise to 4%, so even a clean wave of less may be missed.
- Noise well over the cap can make spells, and so can smoothed noise of 0.2%, as from a
  transmitter's filter. Noise can also turn a slow drift into one loop's very long cycles.
- A loop with two waves at once can have neither found, or be in two overlapping wobbles.
- Nothing is found in a loop whose gaps come every five cycles.
- A real movement of a single reading is taken for a stray, and so may regular pulses be, if they're
  over 144 minutes apart.
- A spell needn't be the longest possible. Of cycles that last 30, 30, 40, 40, 40, 41, 40, 40 and 40
  minutes, it counts the first five, and not the last seven.
- An unrelated loop with a period nearly 15% away can split a wobble in two, and be first in one.

**A verdict can be wrong.**

- Sticking needs a quick response, as a flow's is, and two minutes of delay can hide it. A slow loop
  that sticks, or the next one, may be called badly tuned. With LC-202 sticking, FC-203 is blamed.
- Dropouts and strays can cost a valve too many stalls, since a held command ends one too. With one
  row in 30 lost, week 1's FC-201 isn't said to stick.
- Calm time counts against sticking, if another loop keeps the wobble going between two spells.
- The push can read too small, if a few rows are lost or the response moves in the same minute as
  the valve. With one row in 40 lost, FC-201's 5.2% reads 3.0%.
- Coarse readings change verdicts. A smooth PV in whole percents can seem to stick, and an OP in
  whole percents can hide sticking.
- An analyzer's reading that's repeated in every row can pass for sticking.
- A steady ramp is taken for a swing. In a command it can pass for bad tuning, and in a target it
  can excuse it.
- A target that swings with another period may not excuse a loop. At exactly half the swing,
  rounding decides.
- Narrow, smooth peaks are called square, which hides bad tuning.
- A loop that hunts, and is then put in manual to stop it, is only said to have been in manual.
- A glitch is believed if it lasts two readings, is next to a gap or an end of the file, or has five
  like it nearby. It can then change who's blamed.

**The wrong loop can be first, or top the ranking.**

- A loop that can't be read drops out as a gap, with no warning but its shading, and its follower is
  first. An empty SP, an unknown mode or an OP over 100 is enough.
- A loop seems early after a sudden upset in the half cycle before its wave, or after a steady ramp
  that leads up to it.
- A sawtooth that's there from the first row can be said to begin first.
- A loop can seem late if its wave grows fast from the start, if its small cycles aren't counted, or
  if a dropout or a move of its target hides them, as with FC-506 in week 26. A stray can move a
  start by a minute.
- A short rest between two waves may be counted as part of the first one's last cycle.
- A follower whose command swings far enough is called badly tuned, and can outrank the source. So
  can a cascade's inner loop outrank its outer one, just by swinging further.

**Some ordinary files are misread or refused.**

- A range with a space in its thousands, such as "0 to 25 000 kg/h", is read as ending at 25.
- Up to ten minutes of an unknown word for manual are held at the mode before, so a loop that was
  briefly in HAND can be called badly tuned.
- A file is refused if it has an indicator with only a PV, or a space before a quoted cell.

**A file with fewer rows is searched as steps,** since the minutes between them are held.

- Sticking is never found, since the command has to move every minute. With a row every five
  minutes, week 1's FC-201 tops its ranking as a loop that "seems to be following".
- With a row every two minutes, a clean wave of under 20 minutes is often missed.
- With one every five, a cycle of under 15 minutes is usually missed, or taken for a slower one: 6
  minutes shows as 30. A smooth wave of 20 minutes can look square, as LC-602's does in week 1.
- At five minutes, noise also measures zero, so 0.2% of it can make wobbles. Starts are only good to
  five minutes, so close ones may tie or change places.
- A time in manual between two rows isn't seen.
- With rows twelve minutes apart or more, nothing is held, and no wobble is found.

## The proofs and the tests

    stet prove
    stet test           # the page tests need Chromium
    stet release        # writes the site to site/dist

The search's claims are in site/src/promises.stet and on the types Spell, Start and Finding, and
`find_wobbles` is proved to keep them. Others are in strays.stet, noise.stet, dropouts.stet and
tapes.stet. It's also proved that a file that opens has 1 to 60 loops, whose trends are all of one
length from 60 to 10,080 minutes, and that the view never shows less than an hour, or anything
beyond the length that it's given.

The proofs cover only a search that returns, since indexes and sums that aren't proved safe are
checked as it runs. They would pass a search that accused nobody, or that blamed the tuning of every
loop in automatic with a steady target. So the tests check these:

- **In all 52 weeks,** each fault tops a ranking with the right verdict, and no other loop is
  accused. The source alone is first, and no loop begins before the fault, though one can seem half
  a cycle ahead of its feeder. The push is within a tenth of the simulated valve's. The right remedy
  stops the whole wobble, and a wrong one stops none of it. A checksum shows any change in a week's
  cycles, stalls, verdicts, starts or points.
- **Under noise** of 0.1% or 0.2% (its standard deviation), the faults of weeks 1 to 8 are found
  just as well. Level weeks with up to 0.6% have no spell. The simulator's own is 0.04%.
- **On generated trends,** the search doesn't panic, a stray changes no verdict or order, and what's
  stored in a gap doesn't matter. Starts are tried with generated growth, ramps and earlier waves.
- **Files** with generated dropouts are compared with a slow model, and rounding with whole numbers.
  Week 1, written out and read back, has exactly its trends and its wobbles.
- **On the page,** tests read back the figures, lists and drawings, and try the gestures and keys.
  They compare the marks with every spell of every loop in weeks 1 and 27.

## The code

All of it is in site/src. The first five groups have no vars or views.

| Job | Files |
|-|-|
| The search | trend, mended, strays, noise, cycles, spells, stalls, shapes, starts, findings, groups, ranking, wobbles |
| What's claimed of it, which never runs | promises, swings |
| The made-up plant | plant, stories, simulator, historian, trial |
| A plant's own file | recording, gauge, tapes, dropouts |
| Helpers for the page | subjects, calendar, viewport, focus, traces, tints, words |
| State | week, study, desk, commands |
| Views | app, opener, cards, timeline, wall, closeup, plot, surface, suspects, plant_map, evidence, valve_plot, wave_plot, replay, guide, answers |

The charts draw a `Trend`, which is as it was recorded, and the search reads a `MendedTrend`. A
module's tests are in the .tests file of the same name, and marks.tests follows cycles from the
search to the screen. The tests share helpers for files (samples), signals (waves), the made-up
weeks (weeks), spans (pairs) and the page (screen).

It uses Stet's look, icons, data table, gestures, zoom buttons, range slider, dialogs, shortcuts,
tooltips, and uploads' button and drop zone. It leaves out extra/zoomable's frame, which magnifies a
picture both ways, since trends zoom in time alone and are redrawn in more detail. It leaves out
extra/panes too, since the columns have to stack on a phone. A refusal is the look's alert and not a
toast, since it has to stay until the file is mended, and go when another opens.
