# Who Started the Wobble

When one valve sticks in a chemical plant, twenty temperatures and flows can start swinging with it.
This page simulates a week of a made-up plant's 36 control loops, hides four faults in it, and then
searches the trends alone for the loop that started each wobble. It runs in the browser, with no
server. It's written in Stet, whose pages are experimental, and has only been tried in Chromium.

    stet run --watch    # serves it at http://127.0.0.1:8080 (needs Node 22.15 or later)
    stet test           # the page tests need Chromium
    stet prove
    stet release        # writes the site to site/dist

## Using it

- **Pick a wobble** from the cards, or drag and zoom the trends. At three days or closer, the loops
  of the wobble in view are ranked. A card also lines them up in the order that they began.
- **Click a loop** for its target, measurement and command, with each counted cycle marked. Beside
  those are its valve plot, how far the valve is pushed before it moves, and its average wave.
- **Press Play** to watch the wobble spread across the map.
- **Test the theory** by replaying the week with that loop serviced, retuned or put in manual.
- **What really happened** lists the planted faults. There are 52 weeks, and `?week=7` links to one.

## The rules

Percentages are of an instrument's range. Each rule is proved for everything that the search
returns, for any trends at all (`find_wobbles`, in site/src/wobbles.stet).

1. **A loop in manual is never accused of bad tuning.** A verdict covers the time from the loop's
   first counted cycle in a wobble to its last. One minute of manual in that time rules it out.
2. **An oscillation needs several complete, regular cycles.** A spell has at least five, end to end,
   and none lasts over a third longer than another. In each, the measurement rises, falls by at
   least 0.6%, and rises again. That each one is marked on the page is only tested.
3. **Sticking is suggested only when the command keeps changing while the response stays still.** In
   a stall, the command moves the same way every minute for six minutes or more, and by at least 1%,
   while the measurement stays within 0.25% of where it was. Stalls have to fill half of the time
   that the verdict covers. That a stall also ends in a jump of 1% is only tested.

It's also proved that any two spells in a group have periods within 15% of each other, that suspects
are listed in order of their points, and that the view never leaves the week or shows less than an
hour.

## What's only tested

The proofs say that nothing is reported wrongly by those rules, and a search that found nothing
would pass them. These are tested:

- **Finding things.** In all 52 weeks, each planted fault tops a ranking with the right verdict, and
  no other loop is accused. The measured push is within a tenth of the simulated valve's.
- **Measuring.** That's periods, wave shapes, when each loop began, and the points that it earns.
- **The page.** Tests read back its figures, lists and drawings, and try its gestures and keys.

The search's limits were chosen for this simulator, and it has seen no real plant. It calls a loop
badly tuned if its wave isn't square and its command swings over twice as far as its measurement,
which is a rule of thumb. It only sees sticking where the response is quick, as a flow's is. A loop
"began" when it first strayed by a quarter of its swing, so a change of target just before a wobble
can make a follower seem early.

## The code

All of it is in site/src. The first three groups have no vars or views.

| Job | Files |
|-|-|
| The search | trend, cycles, spells, stalls, shapes, findings, groups, ranking, wobbles |
| The made-up plant | plant, story, simulator, trial |
| Helpers for the page | viewport, focus, traces, words |
| State | week, desk, commands |
| Views | app, cards, timeline, wall, closeup, plot, surface, suspects, plant_map, evidence, valve_plot, wave_plot, replay, guide, answers |

It uses Stet's look, icons, data table, gestures, zoom buttons, range slider, dialogs, shortcuts and
tooltips. It leaves out extra/zoomable's frame, which magnifies a picture both ways, since trends
zoom in time alone and are redrawn in more detail. It leaves out extra/panes too, since the columns
have to stack on a phone.
