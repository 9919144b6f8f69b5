# Reviews

## 2027-01-09, at 959b85e

I drove the built page in headless Chromium, by mouse, keys and touch.

### Bugs, worst first

**1. A double-click on a dialog's button uses the tool on the jar behind it, even on a different jar.**

- Input: at 1366 by 820, press Egg yolk and Copy jar, and bring Jar 2 to the bench. Press Tip out, and
  double-click "Tip it out". Gaps of 50, 120, 200 and 350 ms between the clicks all do it.
- Right answer: Jar 2 goes, and Jar 1 is as it was. The keeper only answered a question about Jar 2, and the
  total "changes only when you add some".
- What it did: it buried an egg in Jar 1, whose sulfur rose by 420,000 with no message, and saved that. Neither
  Undo nor the tweezers can take an egg back. With the tweezers in hand it took paper out of Jar 1, and with
  Wrap it left a dab of foil. A double-click on "Keep it", on "Save name", or on Cancel in Rename or New jar
  buries an egg in the bench jar too.

**2. If the site's localStorage is full, two tabs destroy whole jars, with no warning beforehand.**

- Input: save a shelf of two jars, and close the page. Fill the origin's localStorage to its last character, as
  another page on the same host might. Open tab A, and then tab B. In B, bury an egg in the second jar, copy
  that jar, wait six seconds and close B. In A, bury an egg in the first jar, wait six seconds and reload.
- Right answer: all three jars are there, or else the page warned that it wasn't saving. README.md says that
  the shelf moves to the latest tab, and that a full store loses only the last few seconds.
- What it did: both tabs kept a shelf to tend, and neither warned. After the reload only the first jar was left,
  with "A jar couldn't be read, so it has been set aside." The second jar and its twin were both gone, and
  didn't return at the next visit.

**3. A phone that's 320 pixels wide scrolls sideways.**

- Input: open the page at 320 by 568, on any day.
- Right answer: "a phone never scrolls sideways", as the ticket and README.md say.
- What it did: the page is 325 pixels wide. The time bar overhangs both edges, which cuts off part of the D in
  "Day" and the end of the Time-lapse button. It fits at 344 and 360.

### Known gaps, for the owner to decide

I saw each of these. README.md names all but quitting the browser.

- **The tweezers leave egg,** though the ticket says "any snack". A second press on a bright new yolk says
  "Nothing to take out here." This is README.md's open question, and it's what makes bug 1 permanent.
- **One egg can spoil a landscape with no warning.** With seed 1 and an egg buried deep on day 14, following the
  advice from day 44 reached 78%, and from day 74 reached 80%, where 85% is the aim.
- **The last few seconds can be lost without a word.** An egg was lost by a reload at once with localStorage
  full. One was also lost by quitting headless Chromium up to two seconds later, but not by closing the tab.
- **A jar whose file is cut short is set aside,** and the page offers no way to get any of it back.
- **A tab that still runs the page from before the shelf** offers "Tend it here" and seems to work, but an egg
  that's buried there never reaches the shelf.

### Tried, with nothing wrong

- 93 rounds of random presses, strokes and keys, each followed by a reload, a closed tab or a second tab. The
  jars, the picture and the figures always came back the same.
- Three tabs opened at once on six full jars, ten times over. Back, a frozen tab, site data cleared while the page
  was open, a full IndexedDB, which warns, and a save from before the shelf.
- The tweezers by touch, at the limit of their reach and dragged away. A pinch with an egg in hand.
- Names with markup, joined emoji, invisible characters and 20,000 accents. Typing a letter in the list of initials.
- Six of the widest names with both warnings, for each project, at 1366 by 820.
- In the rules alone: all nine recipes on two seeds, and 4,000 snacks piled at the edges for 300 days, followed by
  tweezers on every patch. Nothing panicked, and the sulfur added up.
