# Reviews

## 2027-01-09, at 2c362eb

I found one small bug, in a drawing, and no wrong figure, lost data or panic.

### The bug

**The class's chart has no dots when it's printed, or in high contrast.**
- Input: paste `/?report=0e784e34.4812_80_50_50_90_40_10` and a few other links at `/?class`. Then print to a PDF with background graphics off, as they are by default. Or view the page with forced colors, as in Windows' contrast themes, which I emulated in Chromium.
- Right answer: a dot for each rating, as README.md says under "The class page".
- What it did: both scales are empty, above the caption "Each dot is one pupil's rating." The bars for the piles and the habits are gone too, though the numbers are all there and right. A shared class loses its dots in forced colors too. There the rating slider also loses its track, but still works.

### For the owner to decide

1. **Should someone who follows a habit's formula, but very timidly or boldly, be told a wrong pile?** A habit only covers half to all of its rating, so this is within README.md's rules. The report's warning only speaks of people who have none of the seven habits.
   - `/?report=3dc453f1.4812_25_15_25_5_25_25` gives 30% of the chance of a treat after a ring, on the slider's steps. It's called a Collector, and "Bell, nothing" is "Ignored", which is the mistake that the Forecaster was added to end. That happened on 50 of 50 seeds at 30%, on 10 at 33%, and on none at 35%, 40% or 45%.
   - `/?report=4f9db5d8.200_100_20_40_45_5_45` gives twice the Collector's rating. It's called a Forecaster, and "Bell, nothing" "Lowers your faith", though that pile played no part. That happened on 50 of 50 seeds at 175% and at 200%, and on none at 160%.
   - Random answers were given a habit in 37 of 300 sessions. The report's warning does cover those.
2. **Should the list be kinder to text from mail and spreadsheets?** Each of these follows the rule for words, but may puzzle a teacher.
   - `Ana LINK.`, `Ana <LINK>`, `"Lee, Ana","LINK"` and a link with a no-break space after it are left out as "the link doesn't open", though the pupil's link is good.
   - `Ana:LINK`, `Ana;LINK` and a name with a no-break space after it are counted as "Line 1". Nothing says that the name was dropped.
3. **Does it matter that a link can be made without playing?** A checksum catches accidents, and anyone can work one out. The class page counted 2,000 links that a script made. That only matters if the links are marked, or taken as proof of having played.

### What I tried

All but the simulated players ran in Chromium, on the built site.
- Two whole sessions, at 1280 and 360 pixels, with steps and reloads at random. My tally of the captions matched every rat's piles and effect, and each link gave the same report. In 17 window sizes, "Lock it in" never came up where "Step" had been.
- 2,400 simulated players. Each of the 1,050 who gave 50%, 75% or 100% of a habit's rating, on the slider's steps, got that habit alone.
- 150 random changes to a list and its table's order. After each, the figures matched a separate tally, and the class's link gave the same figures, dots and rows. So did the counts for 200, 600 and 2,000 pupils, where a key took about 35, 70 and 130 to 250 ms.
- 28 odd lines, with huge numbers, broken escapes, markup and two links run together. Undo after pasting over the list, typing in its middle, and copying twice.
- A class's link cut at each of 224 places, percent-encoded, and with additions. Each showed the whole class or none.
- Going back to an older copy of the page, with and without the browser's cache, after playing on, editing the list or hiding names. Nothing was lost, and no name showed or reached the server.

## 2027-01-09, at 2f32a31

This review looked where the one above didn't. I found two small bugs, and no wrong sum or panic.

### The bugs

**1. On a small phone, a tap meant for "Pause" can lock in a rating of 0.**
- Input: open `/` on a touch screen whose window is 360 by 500, tap "Watch Pip", and don't scroll. Tap "Pause" just too late, as the 40th episode ends. I tapped 150 ms after the question appeared.
- Right answer: the question is still waiting. SPEC.md has the player rate the bell, and a rating can never be changed. The page already guards against a stray Enter here.
- What it did: the page jumped, and "Lock it in" came up where "Pause" had been. The tap gave "You said 0" and "You got it exactly.", and showed the truth. That rating outlasts a reload, and only starting over gets rid of it. For Pip, it's the rating that decides whether the useless bell fooled them.
- The same happened at 360×490, 360×510, 375×500, 375×520, 390×520 and 412×530, and with "Slow" on a phone on its side, at 800×280. It didn't at 360×515. No control came under "Lock it in" at 360×640 or 390×664, or in the tablet and desktop sizes that I tried.

**2. The cards turn over in a heap in the corner, and then jump to their places.**
- Input: rate any rat, and watch the first second of "Sorting what you saw…". Or press "See your report" with the two bells' charts in view.
- Right answer: each card turns over in its own place, as the style sheet has it.
- What it did: for about 0.9 s, every card that was still turning was drawn in the chart's top left corner, in one garbled stack. In the report, the stack covers part of the label "Bell, treat". After that the cards are right, and so is their slide into piles. It doesn't happen with reduced motion. I saw it in screenshots and in a screencast, in headless Chromium 156. The cards' computed positions are right throughout.

### For the owner to decide

1. **Should the class page promise that the list "goes when you close it"?** Paste `Ana LINK` at `/?class`, close the tab, and press Ctrl+Shift+T. The box is back, with her name and link. README.md says that this may happen, but a teacher at a shared computer only sees the page's promise.
2. **Should someone who learns on the way be told that they ignore the silences?** The page teaches after each rat, so this may be a common player. The results follow README.md's rules, and the report only mentions a change of method when it names no habit.
   - `/?report=627d357a.196_70_50_40_30_80_-60` answers as a Forecaster for three rats, and then gives the exact true effects of +30, +80 and −60. It's told that it "never check[s] what happens without" a ring, and that 160 episodes told it nothing. Such a player had both silent piles called "Ignored" on 60 of 100 seeds.
   - `/?report=d2bac150.198_50_30_-10_-80_10_-20` gives the useless bell +50, and is then exactly right five times. It's "an Experimenter, a Treat Tracer or a Scorekeeper", with "Can't tell" for two piles. Such a player was left with several habits on 95 of 100 seeds.
3. **Who should count as not fooled?** Any rating of the useless bell from −10 to +10 does, whatever the other bell got. A test keeps that, but README.md doesn't give the rule.
   - `/?report=f954f906.560748_10_-50_0_0_0_0` rates the useless bell 60 points above the one that worked. The class page says "0 trusted it more than the bell that worked", above a row with +10 and −50.
   - `/?report=68ff35cb.198_0_0_0_0_0_0` never moves the slider, and is counted among those who "weren't fooled".

### What I tried

All but the simulated players ran in Chromium, on the built site. Phones were emulated.
- What comes up under "Pause", "Step", the paces, "Watch" and "Next rat" when the screen changes, in 13 window sizes. For the first three, about 25 more sizes, mostly short ones.
- The animations frame by frame, with and without reduced motion. With the processor slowed 20 times, at "Fast", all 40 outcomes still got a frame, in order.
- 2,900 simulated players: ones who learn, give only the sign, never go below 0, slip once, or give one answer throughout. Each of the 700 who strayed up to 15 points from a formula had that habit named, alone or among others.
- A rat played by keyboard alone, a hidden tab, a copied tab, Back while "Start over" was asking, a double click on "Try six new rats", a saved session cut short, and storage that was blocked or full. No answer was lost without a notice, except in the session that was cut short, as README.md allows.
- The site over plain HTTP, and at `/index.html`. Going back from a pupil's report kept the scroll position, in both kinds of class.
- Lists with other line endings, a link wrapped over two lines or inside a mail filter's, names in other scripts or typed through an input method, and 3,000 lines of chatter. Every line was counted or listed, and the class's link for the last of those opened.
