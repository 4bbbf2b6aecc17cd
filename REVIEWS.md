# Reviews

## 2027-01-09, at 2c362eb

I found one small bug, in a drawing, and no wrong figure, lost data or panic.

### The bug

**The class's chart has no dots when it's printed, or in high contrast.**
- Input: paste `/?report=0e784e34.4812_80_50_50_90_40_10` and a few other links at `/?class`. Then print to a PDF with background graphics off, as they are by default. Or view the page with forced colors, as in Windows' contrast themes, which I emulated in Chromium.
- Right answer: a dot for each rating, as README.md says under "The class page".
- What it did: both scales are empty, above the caption "Each dot is one pupil's rating." The bars for the piles and the habits are gone too, though the numbers are all there and right. A shared class loses its dots in forced colors too. There the rating slider also loses its track, but still works.

### For the owner to decide

1. **Should someone who follows a habit's formula, but very timidly or boldly, be told a wrong pile?** A habit only covers half to all of its rating, so this is within README.md's rules. The report's warning only speaks of people who have none of the seven habits.
   - `/?report=3dc453f1.4812_25_15_25_5_25_25` gives 30% of the chance of a treat after a ring, on the slider's steps. It's called a Collector, and "Bell, nothing" is "Ignored", which is the mistake that the Forecaster was added to end. That happened on 50 of 50 seeds at 30%, on 10 at 33%, and on none at 35%, 40% or 45%.
   - `/?report=4f9db5d8.200_100_20_40_45_5_45` gives twice the Collector's rating. It's called a Forecaster, and "Bell, nothing" "Lowers your faith", though that pile played no part. That happened on 50 of 50 seeds at 175% and at 200%, and on none at 160%.
   - Random answers were given a habit in 37 of 300 sessions. The report's warning does cover those.
2. **Should the list be kinder to text from mail and spreadsheets?** Each of these follows the rule for words, but may puzzle a teacher.
   - `Ana LINK.`, `Ana <LINK>`, `"Lee, Ana","LINK"` and a link with a no-break space after it are left out as "the link doesn't open", though the pupil's link is good.
   - `Ana:LINK`, `Ana;LINK` and a name with a no-break space after it are counted as "Line 1". Nothing says that the name was dropped.
3. **Does it matter that a link can be made without playing?** A checksum catches accidents, and anyone can work one out. The class page counted 2,000 links that a script made. That only matters if the links are marked, or taken as proof of having played.

### What I tried

All but the simulated players ran in Chromium, on the built site.
- Two whole sessions, at 1280 and 360 pixels, with steps and reloads at random. My tally of the captions matched every rat's piles and effect, and each link gave the same report. In 17 window sizes, "Lock it in" never came up where "Step" had been.
- 2,400 simulated players. Each of the 1,050 who gave 50%, 75% or 100% of a habit's rating, on the slider's steps, got that habit alone.
- 150 random changes to a list and its table's order. After each, the figures matched a separate tally, and the class's link gave the same figures, dots and rows. So did the counts for 200, 600 and 2,000 pupils, where a key took about 35, 70 and 130 to 250 ms.
- 28 odd lines, with huge numbers, broken escapes, markup and two links run together. Undo after pasting over the list, typing in its middle, and copying twice.
- A class's link cut at each of 224 places, percent-encoded, and with additions. Each showed the whole class or none.
- Going back to an older copy of the page, with and without the browser's cache, after playing on, editing the list or hiding names. Nothing was lost, and no name showed or reached the server.
