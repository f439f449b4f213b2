# Reviews

## 2027-01-09, at 66f1977

I drove the built page in Chromium, and dropped files on it.

**What held up.** About 65 odd files (numbers, ranges, quotes, dates, encodings, a file cut short or
given twice). The edges of the rules for manual, five cycles, the least swing, a shared period and
ten lost minutes. Days cut from the middle of week 1's wobbles. Replacing a file with a dialog or a
loop open, Back and Forward, a phone's width, and 1,200 random steps, with no panic. Seven hard
files of 60 loops over a week each opened in under 3 s.

**The files below** have a row for each minute m, with minute 0 at 6 Jan 00:00. Unless it says
otherwise, the range is `0 to 100`, SP is 50, the mode is AUTO, and OP equals PV, to two decimals.
wave(p, s) is 0 before minute s, and then sin(2π(m − s)/p).

### Bugs, worst first

1. **A loop that was in an earlier wobble is named first in the next.** Minutes 0 to 1999. A's PV is
   50 + wave(60, 1000). B's is 50 + wave(25, 100) before minute 1000, and then
   50 + 0.9 wave(60, 1030).
   - Right: A began the 60-minute wobble, and B followed 30 minutes later. The page says just that
     if B's earlier wave is left out. SPEC.md asks which of the loops with that period began first.
   - Seen: that wobble's card says "Perhaps enters at B", and dates it from 01:44, though nothing
     has that period until 16:40. B is "first" and tops the ranking, and A is "+15 h 5 min".
2. **A source whose swing grows is said to begin after its follower.** Minutes 0 to 1399. A's PV is
   50 + 0.5 wave(40, 60) before minute 620, and then 50 + 3 wave(40, 60). B's is 50 + wave(40, 300).
   - Right: A is first. The page itself counts A's cycles from 01:40, while B is flat until 05:00.
   - Seen: "Perhaps enters at B". B is "first", and A is "+5 h 17 min", with 13 of its own marked
     cycles before that label. This fits README.md's "two fifths of its swing", but not the chart.
   - With A at 50 + (0.5 + m/300) wave(40, 0) and B at 50 + wave(40, 200), A swings from the first
     row, so nobody should be first. B is, and A is "+1 h".
3. **A few lost rows shrink the measured push, with no warning.** Write out week 1
   (`samples.first_week()`), and leave out the rows for minutes 40, 80, 120 and so on.
   - Right: FC-201's valve is pushed about 5.2%, as with the whole file, or the page says that it
     can't tell. README.md only warns that dropouts can hide sticking.
   - Seen: "The valve is pushed 3.0% before it moves." With one row lost an hour, it's 4.3%.
4. **A wave that's there from the first row "began first", if it's a sawtooth,** as a sump's level
   is. Minutes 0 to 799. A's PV is 50 + (m mod 40)/20, and B's is 50 + ((m + 35) mod 40)/25.
   - Right: "Can't tell who began first", since both were swinging already (README.md, rule 9).
   - Seen: A is "first", with 25 points for it, and B is "+5 min". A alone was "first" at five of
     the ten phases that I tried.
5. **A clean wave vanishes from a file with a row every two minutes.** The even minutes from 0 to
   798. PV is 50 + wave(18, 60), and OP is 50 + 3 wave(18, 60).
   - Right: a badly tuned loop with a period of 18 minutes, as the page says with a row every one,
     three or five minutes. README.md's limit is a wave of under ten minutes.
   - Seen: "No wobble was found." So too with periods of 10, 12, 14 and 15 minutes.
6. **Held measurements can still make a smooth loop stick.** Minutes 0 to 799. PV is
   50 + wave(40, 60), but "Bad" where (m + 5) mod 20 is under 10. OP is 50 + 3 wave(40, 58).
   - Right: not sticking. The response never stops or jumps, and SPEC.md allows that verdict only
     when it stays still. Without the bad cells, the loop looks badly tuned.
   - Seen: "A probably sticks", 36 times, pushed 5.4%, with 115 points. I only saw this with
     dropouts that keep in step with the wave.
7. **A range with a space in its thousands is misread.** The range is `0 to 25 000 kg/h`, SP is
   12000, PV is 12000 + 250 wave(40, 60) and OP is 50 + 3 wave(40, 60), for minutes 0 to 799.
   - Right: it's read as 25,000, or refused as `"0 to 1,000"` is.
   - Seen: it opens, and says "No wobble was found." A cell of 21.5 reads "21.50 000 kg/h".

### For the owner to decide

Each of these follows the written rules, and could still send an engineer to the wrong loop. I saw
them all.

- **An unknown mode is held as AUTO.** A hunting loop with ten minutes of `MANUAL` is badly tuned,
  and "Its controller was on". SPEC.md says that a loop in manual is never accused.
- **A loop that can't be read gets no warning but its shading.** With `Automatic` for every mode,
  the card says "No wobble was found." A source whose OP passes 100 for 13 minutes a cycle drops
  out, and its follower is "first".
- **Coarse readings change the verdict.** A smooth, 80-minute wave of 4% with PV in whole percents
  "probably sticks". Week 1's FC-201, with OP in whole percents, has "no sign of sticking".
- **So do a few lost rows.** With one row in 30 lost, FC-201 has "no sign of sticking". Ten lost
  minutes as a source begins make its follower "first".
- **Calm time counts against sticking.** A valve that sticks for ten hours, twice, 30 hours apart,
  has "no sign of sticking" if another loop swings with that period in between.
- **Any loop whose command swings over twice as far as its measurement may be "badly tuned",** and
  outrank the loop that began first and swings most. README.md doesn't give that ratio.
- **An unrelated loop can split a wobble.** With one already swinging every 35 minutes, loops at 40
  and 40.4 minutes land in different wobbles, and the unrelated one is "first".
- **The gaps that README.md names are real.** A sticking valve in a slow loop is itself called badly
  tuned. A step ten minutes before a wobble makes a follower "first". A target that swings with
  another period doesn't excuse a loop, and at exactly half the swing, rounding may not either. A
  6-minute wave of 2% isn't found, and with a row every five minutes is "badly tuned" at 30 minutes.
  Such rows make wobbles of 0.2% noise. Rows 12 minutes apart, or a gap every five cycles, give "No
  wobble was found."
- **Two ordinary files are refused,** with the line named: one with an indicator that has only a
  `.PV` column, and one with a space before a quoted cell.

## 2027-01-09, a second look, at 7f8b774

The code is as it was above. I drove the built page in Chromium, and looked where that review
didn't: readings that are wrong but in range, ramps, two waves in one loop, valves with a known
push, and the made-up weeks' followers. I didn't try its seven bugs again.

**What held up.** In all 52 weeks, each of the four wobbles has exactly its source and the loops
downstream, and putting any follower in manual leaves it going. Also the file chooser with an edited
file of the same name, a dropped folder, odd `?week=` values, sorting the ranking, the slider on
files of odd lengths, years 1 and 9999, a leap day, a browser in a zone whose clocks change, pinch,
drag and tap, and the readout over 400 random steps. A 212 MB file opened in under 4 s. With 98
wobbles, no key or click took a second. I saw no panic.

The files below are written as in the review above.

### Bugs, worst first

1. **One stray reading changes who's blamed.** Minutes 0 to 799. A's PV is 50 + wave(40, 200), and
   B's is 50 + 0.8 wave(40, 220). Then make one cell at minute 430 read 0, as a glitch would.
   - Right: A is first and tops the ranking, and B follows 20 minutes later, as without that cell.
     One minute of 800 isn't a swing, and can't change what happened four hours before it.
   - Seen, with B's OP at 0: "Probably B: it's badly tuned", and it "swung the valve 2.3 times as
     far as the measurement", though OP equals PV at every other minute. B is accused whichever
     minute from 400 to 439 has the 0.
   - With A's PV at 0: "Perhaps enters at B". B is "first", and A is "+3 h 24 min".
   - With A alone, its OP at 50 + 3 wave(40, 200) and its SP at 0 for that minute: it's no longer
     badly tuned, because "Its target swings at least half as far as its measurement".
   - Larger waves stand it better. One 0 didn't change the lead of week 1's first wobble in any of
     the 36 cells that I tried.
2. **A steady ramp is taken for a swing.** Minutes 0 to 1999. A's PV is 50 + wave(120, 1000), and
   B's is 50 + 0.8 wave(120, 1040). Then make one of these changes.
   - Right: A is first, and B follows 40 minutes later, as without the ramp. A straight line doesn't
     oscillate, and README.md says that a loop which began "then kept swinging".
   - Seen, with B's OP at 20 + 0.03m, which never turns: "Probably B: it's badly tuned". Its command
     is "triangular (3.4%)", and it "swung the valve 2.2 times as far as the measurement".
   - With B's SP and PV both raised by 0.02 a minute from minute 300 to 1000, and level after that:
     B is "first", at 05:32 on a straight line, and tops the ranking. A is "+11 h 26 min".
     README.md only warns of a sudden upset in the half cycle before.
   - With A alone, its OP at 50 + 3 wave(120, 1000), its SP at 40 + 0.01m and its PV at that plus
     the wave: it "seems to be following", because "Its target swings". With a level SP, it's
     badly tuned.
3. **The push is too small when the response moves in the same minute as the valve.** Minutes 0 to
   799, with PV and OP at 50 before minute 64. From then on, PV is 48 where m mod 16 is under 8, and
   52 otherwise. OP is 52 − |(m mod 16) − 8|/2. No cell is lost.
   - Right: from 3.5% to 4%. The response stays still while the command goes from 48 to 51.5, and
     has moved at 52. SPEC.md asks how far a valve is pushed before it moves.
   - Seen: "The valve is pushed 3.0% before it moves", and the ruler is shorter than the red stalls
     on the same plot. With PV a minute later, it's 4.0%. In closed loops that I simulated, a valve
     that takes 5% read from 3.2% to 6.2%, depending on the tuning and on a minute or two of lag.
4. **Narrow, smooth peaks are called square, which hides bad tuning.** Minutes 0 to 799. PV is
   50 + 2 max(0, wave(60, 120))⁸, and OP is 50 + 5 wave(60, 120).
   - Right: not square. It has no flat top and no jump. With a sine of the same swing, the loop is
     badly tuned.
   - Seen: "The measurement is square (2.0%)", under a plot of pointed peaks. It gets 10 points for
     that, and has "no sign of sticking or of bad tuning", though its command swings five times as
     far.
5. **A target's move hides a loop's first cycles, in a made-up week.** Open `?week=26`, pick wobble
   B and select FC-506.
   - Right: it began a little over three hours after LC-105. Its feeder, LC-505, is "+2 h 59 min",
     and its own chart swings from about Wed 17:00, for three cycles before its target moves.
   - Seen: "+8 h 31 min", nearly five hours after any other loop. It's a follower, so the source is
     still right. No other loop of the 52 weeks is over five and a half hours late.

### For the owner to decide

These follow the written rules. I saw them all.

- **A loop with two waves at once can have neither found.** With PV at 50 + 5 wave(100, 150) +
  0.6 wave(13, 150) and OP at 50 + 15 wave(100, 150), for 1,500 minutes, "No wobble was found", in
  a plain swing of 10%. Add a follower, and that's "first". With 0.4 for 0.6, the loop is badly
  tuned. With 0.5, it's in two overlapping wobbles, of 98 and 100 minutes. Limits doesn't say so.
- **Smoothed noise makes wobbles well under the cap.** A week of 20 calm loops, with noise of 0.2%
  smoothed over three minutes, as a transmitter's filter would, has 8 wobbles. With 0.3% over five
  minutes, it has 16. README.md's figure of 0.6% with no spell is for noise that isn't smoothed.
- **Two minutes of delay can be enough to hide sticking.** Bug 3's file, with PV two minutes later,
  has "no sign of sticking". README.md's example of a slow loop is a level.
- **Stopping a hunt clears the loop.** One that hunts in AUTO for twelve hours, and is then put in
  manual so that it dies away, reads "Probably enters at A, in manual". Rule 1 requires that it
  isn't accused, but the card suggests a swing from outside.
- **A cascade's inner loop can outrank the outer one** that sets its target, by swinging further.
  The card then says that the wobble perhaps enters there.
- **A source in manual whose SP is left empty drops out,** as one long gap, and its follower is
  "first".
