# Reviews

Each review is of the commit that it names. What these two found has since been mended or decided, and README.md
says what holds today.

## 2027-01-09, at 959b85e

I drove the built page in headless Chromium, by mouse, keys and touch.

### Bugs, worst first

**1. A double-click on a dialog's button uses the tool on the jar behind it, even on a different jar.**

- Input: at 1366 by 820, press Egg yolk and Copy jar, and bring Jar 2 to the bench. Press Tip out, and
  double-click "Tip it out". Gaps of 50, 120, 200 and 350 ms between the clicks all do it.
- Right answer: Jar 2 goes, and Jar 1 is as it was. The keeper only answered a question about Jar 2, and the
  total "changes only when you add some".
- What it did: it buried an egg in Jar 1, whose sulfur rose by 420,000 with no message, and saved that. Neither
  Undo nor the tweezers can take an egg back. With the tweezers in hand it took paper out of Jar 1, and with
  Wrap it left a dab of foil. A double-click on "Keep it", on "Save name", or on Cancel in Rename or New jar
  buries an egg in the bench jar too.

**2. If the site's localStorage is full, two tabs destroy whole jars, with no warning beforehand.**

- Input: save a shelf of two jars, and close the page. Fill the origin's localStorage to its last character, as
  another page on the same host might. Open tab A, and then tab B. In B, bury an egg in the second jar, copy
  that jar, wait six seconds and close B. In A, bury an egg in the first jar, wait six seconds and reload.
- Right answer: all three jars are there, or else the page warned that it wasn't saving. README.md says that
  the shelf moves to the latest tab, and that a full store loses only the last few seconds.
- What it did: both tabs kept a shelf to tend, and neither warned. After the reload only the first jar was left,
  with "A jar couldn't be read, so it has been set aside." The second jar and its twin were both gone, and
  didn't return at the next visit.

**3. A phone that's 320 pixels wide scrolls sideways.**

- Input: open the page at 320 by 568, on any day.
- Right answer: "a phone never scrolls sideways", as the ticket and README.md say.
- What it did: the page is 325 pixels wide. The time bar overhangs both edges, which cuts off part of the D in
  "Day" and the end of the Time-lapse button. It fits at 344 and 360.

### Known gaps, for the owner to decide

I saw each of these. README.md names all but quitting the browser.

- **The tweezers leave egg,** though the ticket says "any snack". A second press on a bright new yolk says
  "Nothing to take out here." This is README.md's open question, and it's what makes bug 1 permanent.
- **One egg can spoil a landscape with no warning.** With seed 1 and an egg buried deep on day 14, following the
  advice from day 44 reached 78%, and from day 74 reached 80%, where 85% is the aim.
- **The last few seconds can be lost without a word.** An egg was lost by a reload at once with localStorage
  full. One was also lost by quitting headless Chromium up to two seconds later, but not by closing the tab.
- **A jar whose file is cut short is set aside,** and the page offers no way to get any of it back.
- **A tab that still runs the page from before the shelf** offers "Tend it here" and seems to work, but an egg
  that's buried there never reaches the shelf.

### Tried, with nothing wrong

- 93 rounds of random presses, strokes and keys, each followed by a reload, a closed tab or a second tab. The
  jars, the picture and the figures always came back the same.
- Three tabs opened at once on six full jars, ten times over. Back, a frozen tab, site data cleared while the page
  was open, a full IndexedDB, which warns, and a save from before the shelf.
- The tweezers by touch, at the limit of their reach and dragged away. A pinch with an egg in hand.
- Names with markup, joined emoji, invisible characters and 20,000 accents. Typing a letter in the list of initials.
- Six of the widest names with both warnings, for each project, at 1366 by 820.
- In the rules alone: all nine recipes on two seeds, and 4,000 snacks piled at the edges for 300 days, followed by
  tweezers on every patch. Nothing panicked, and the sulfur added up.

## 2027-01-09, a second review, at 2c26337

The code is as it was for the review above, whose three bugs are still open. I drove the built page in headless
Chromium, and looked where that review didn't: stalls and crashes, old jars, the score, the keys and other screens.

### Bugs, worst first

**1. A tab that stalls while another is opened destroys jars when it wakes.** Storage needn't be full.

- Input: in window A, copy the jar twice, and leave it running and in sight for nine seconds. Stall A for twelve
  seconds, as by a busy loop in its console. Meanwhile open the page in window B, pause it, bury an egg, press
  Copy jar, wait six seconds and close B. Once A has woken, open the page again.
- Right answer: all four jars are there, as B saved them. README.md says that a tab that takes over a second
  "counts as crashed", that only the tab whose turn it is may save, and that a crash loses the last few seconds.
- What it did: it said "A jar couldn't be read, so it has been set aside." Jar 1 and its new twin were both gone,
  and didn't return at the next visit. With one jar to begin with, and "Tend it here" pressed in A, the whole
  shelf went: "Your saved jar couldn't be read, so here is a new one." That was four times in four, by a busy loop
  or by `alert()`.
- It needs no script in the page, and no press in B. I stopped A's process by SIGSTOP, opened B, let A go on and
  reloaded B. The only jar was destroyed in two of five stalls of 7 seconds, and in the one of 20.
- I lost no jar in stalls of 4 seconds or less with B untouched, nor when A was paused or hidden. But B, the latest
  tab, then said "Your shelf has moved to another tab", as A did, so neither had it. I had to cause every stall
  myself: a tab that Chromium froze, or that ran 20 times slower, handed over properly.

**2. A double-click on "Tend it here" uses the tool on the jar.** It's like bug 1 above, but with no dialog.

- Input: at 1366 by 820, pause and press Egg yolk. Open a second tab, close it, and double-click "Tend it here" in
  the first, with about 300 ms between the clicks.
- Right answer: the shelf comes back as it was. No jar was in sight when the keeper began, and the total "changes
  only when you add some".
- What it did: it buried an egg, with no message. The sulfur rose from 3,989,840 to 4,409,840, which can't be undone.

**3. After the browser resets its graphics, the jar vanishes, and then its foil is invisible.**

- Input: with canvases drawn by the GPU, pause, press Wrap all, and restart the GPU's process, as a driver's reset
  does. I used `--use-angle=swiftshader --ignore-gpu-blocklist --enable-gpu-rasterization
  --enable-unsafe-swiftshader --enable-gpu`, and the DevTools command `Browser.crashGpuProcess`. Then press Resume.
- Right answer: the jar is drawn again with its foil, once the browser restores the canvas.
- What it did: the bench was blank while paused, and so was the jar's picture on the shelf. After Resume the mud
  came back, but the glass looked bare, with Peek off. The foil was still there, so in a grown jar purple and green
  died back with nothing to show why. Turning Peek on and off didn't bring it back. Changing the foil did.

**4. In a dark high-contrast theme, the chosen tool and lamp can't be read.**

- Input: open the page with `forced-colors: active` and a dark scheme, which I emulated, and press Initial.
- Right answer: every control can be read, as the chosen speed and project can.
- What it did: the labels of the pressed buttons, Wrap and Daylight, were black on near-black. The other two brush
  sizes were empty boxes, and the chosen letter was mostly cut off.

### For the owner to decide

- **The score says "Grown!" for the wrong initial.** Grow an O by its stencil and amber lamps, from day 12 to day
  27, and pause. Choosing C then gives 97% and "Grown! Watch the time-lapse." So do B, D, G, J, Q, S and U, at 87%
  to 96%. In the rules alone, an E scores 97% as an F, the same as it does as an E.
- **Undo stops after 50 strokes,** which neither the page nor README.md says.

### Tried, with nothing wrong

- One jar at Fast for 15 minutes, to day 3,603. Its sulfur never moved, memory and storage didn't grow, it outlasted
  a reload, and its time-lapse was in order.
- A crashed tab, about 60 rapid reloads of a running jar, a clock that's set back a year, and storage that's
  refused, which warns. A jar's file or the manifest that can't be read for one visit: every jar came back.
- The keys on a fresh page, inside dialogs, in the time-lapse, and after the focused button is disabled. Enter held
  down on Tip out. A finger that scrolls over the jar with an egg in hand.
- 23 widths from 344 to 2560 at five heights, with and without the time-lapse: none scrolls sideways. Saving a
  picture and a filmstrip.
- In the rules alone: all 26 initials reach 96% or more, on two seeds. Plenty of paper lasts 59 days longer than
  Some, as the page says, and its landscape still passes 85%.
