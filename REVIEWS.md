# Reviews

## 2027-01-09, at 66f1977

I drove the built page in Chromium, and dropped files on it.

**What held up.** About 65 odd files (numbers, ranges, quotes, dates, encodings, a file cut short or
given twice). The edges of the rules for manual, five cycles, the least swing, a shared period and
ten lost minutes. Days cut from the middle of week 1's wobbles. Replacing a file with a dialog or a
loop open, Back and Forward, a phone's width, and 1,200 random steps, with no panic. Seven hard
files of 60 loops over a week each opened in under 3 s.

**The files below** have a row for each minute m, with minute 0 at 6 Jan 00:00. Unless it says
otherwise, the range is `0 to 100`, SP is 50, the mode is AUTO, and OP equals PV, to two decimals.
wave(p, s) is 0 before minute s, and then sin(2π(m − s)/p).

### Bugs, worst first

1. **A loop that was in an earlier wobble is named first in the next.** Minutes 0 to 1999. A's PV is
   50 + wave(60, 1000). B's is 50 + wave(25, 100) before minute 1000, and then
   50 + 0.9 wave(60, 1030).
   - Right: A began the 60-minute wobble, and B followed 30 minutes later. The page says just that
     if B's earlier wave is left out. SPEC.md asks which of the loops with that period began first.
   - Seen: that wobble's card says "Perhaps enters at B", and dates it from 01:44, though nothing
     has that period until 16:40. B is "first" and tops the ranking, and A is "+15 h 5 min".
2. **A source whose swing grows is said to begin after its follower.** Minutes 0 to 1399. A's PV is
   50 + 0.5 wave(40, 60) before minute 620, and then 50 + 3 wave(40, 60). B's is 50 + wave(40, 300).
   - Right: A is first. The page itself counts A's cycles from 01:40, while B is flat until 05:00.
   - Seen: "Perhaps enters at B". B is "first", and A is "+5 h 17 min", with 13 of its own marked
     cycles before that label. This fits README.md's "two fifths of its swing", but not the chart.
   - With A at 50 + (0.5 + m/300) wave(40, 0) and B at 50 + wave(40, 200), A swings from the first
     row, so nobody should be first. B is, and A is "+1 h".
3. **A few lost rows shrink the measured push, with no warning.** Write out week 1
   (`samples.first_week()`), and leave out the rows for minutes 40, 80, 120 and so on.
   - Right: FC-201's valve is pushed about 5.2%, as with the whole file, or the page says that it
     can't tell. README.md only warns that dropouts can hide sticking.
   - Seen: "The valve is pushed 3.0% before it moves." With one row lost an hour, it's 4.3%.
4. **A wave that's there from the first row "began first", if it's a sawtooth,** as a sump's level
   is. Minutes 0 to 799. A's PV is 50 + (m mod 40)/20, and B's is 50 + ((m + 35) mod 40)/25.
   - Right: "Can't tell who began first", since both were swinging already (README.md, rule 9).
   - Seen: A is "first", with 25 points for it, and B is "+5 min". A alone was "first" at five of
     the ten phases that I tried.
5. **A clean wave vanishes from a file with a row every two minutes.** The even minutes from 0 to
   798. PV is 50 + wave(18, 60), and OP is 50 + 3 wave(18, 60).
   - Right: a badly tuned loop with a period of 18 minutes, as the page says with a row every one,
     three or five minutes. README.md's limit is a wave of under ten minutes.
   - Seen: "No wobble was found." So too with periods of 10, 12, 14 and 15 minutes.
6. **Held measurements can still make a smooth loop stick.** Minutes 0 to 799. PV is
   50 + wave(40, 60), but "Bad" where (m + 5) mod 20 is under 10. OP is 50 + 3 wave(40, 58).
   - Right: not sticking. The response never stops or jumps, and SPEC.md allows that verdict only
     when it stays still. Without the bad cells, the loop looks badly tuned.
   - Seen: "A probably sticks", 36 times, pushed 5.4%, with 115 points. I only saw this with
     dropouts that keep in step with the wave.
7. **A range with a space in its thousands is misread.** The range is `0 to 25 000 kg/h`, SP is
   12000, PV is 12000 + 250 wave(40, 60) and OP is 50 + 3 wave(40, 60), for minutes 0 to 799.
   - Right: it's read as 25,000, or refused as `"0 to 1,000"` is.
   - Seen: it opens, and says "No wobble was found." A cell of 21.5 reads "21.50 000 kg/h".

### For the owner to decide

Each of these follows the written rules, and could still send an engineer to the wrong loop. I saw
them all.

- **An unknown mode is held as AUTO.** A hunting loop with ten minutes of `MANUAL` is badly tuned,
  and "Its controller was on". SPEC.md says that a loop in manual is never accused.
- **A loop that can't be read gets no warning but its shading.** With `Automatic` for every mode,
  the card says "No wobble was found." A source whose OP passes 100 for 13 minutes a cycle drops
  out, and its follower is "first".
- **Coarse readings change the verdict.** A smooth, 80-minute wave of 4% with PV in whole percents
  "probably sticks". Week 1's FC-201, with OP in whole percents, has "no sign of sticking".
- **So do a few lost rows.** With one row in 30 lost, FC-201 has "no sign of sticking". Ten lost
  minutes as a source begins make its follower "first".
- **Calm time counts against sticking.** A valve that sticks for ten hours, twice, 30 hours apart,
  has "no sign of sticking" if another loop swings with that period in between.
- **Any loop whose command swings over twice as far as its measurement may be "badly tuned",** and
  outrank the loop that began first and swings most. README.md doesn't give that ratio.
- **An unrelated loop can split a wobble.** With one already swinging every 35 minutes, loops at 40
  and 40.4 minutes land in different wobbles, and the unrelated one is "first".
- **The gaps that README.md names are real.** A sticking valve in a slow loop is itself called badly
  tuned. A step ten minutes before a wobble makes a follower "first". A target that swings with
  another period doesn't excuse a loop, and at exactly half the swing, rounding may not either. A
  6-minute wave of 2% isn't found, and with a row every five minutes is "badly tuned" at 30 minutes.
  Such rows make wobbles of 0.2% noise. Rows 12 minutes apart, or a gap every five cycles, give "No
  wobble was found."
- **Two ordinary files are refused,** with the line named: one with an indicator that has only a
  `.PV` column, and one with a space before a quoted cell.
