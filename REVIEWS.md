# Reviews

## 2027-01-08, of 9415d0f

Each input starts from Untouched ground unless it says otherwise. A spot is (column, row), and times are the park's. "The geyser" is a throat from (66, 0) to (66, 28) and then a chamber from (63, 28) to (69, 28).

### Bugs, worst first

**1. A geyser that's walled off from its pond loses its record and the visitor's words to the pond.**

- Input: carve a chamber from (56, 0) to (67, 0), which makes a shallow pond. Then carve the geyser, whose throat goes down from that pond. At 150 s give it "Mabel's". It's Mabel's Geyser, "Geyser, 12 m, every 24 s". Fill from (61, 0) to (61, 2).
- Right: columns 63 to 69 are still Mabel's Geyser, and 54 to 59 are a new vent. README.md says "Where one is cut in two, the part over its throat is kept", and the ticket says "My words stay with the vent that I gave them to".
- Seen: the cold, two-meter-deep pond at 54 to 59 is Mabel's Geyser, with the geyser's trace and "every 24 s". The real geyser is New Vent, with a blank trace. A minute later they're Mabel's Pool, at 11 °C, and Clockwork Geyser.
- It also happens with one dab of the chamber at (54, 0), a throat from there to (66, 0), the geyser, and at 100 s a fill at (61, 0). Filling in that pond afterward loses the words for good.

**2. A link that's opened in an older tab destroys the kept carving without asking.**

- Input: open the page in tab A, and leave it on Three neighbors. In a new tab B, choose Untouched ground, carve the geyser, give it "Mabel's", and close B. That park is now the kept one. Paste a shared link into A's address.
- Right: it asks first, as it does in a new tab. README.md says that a link "asks first if it would discard carving, even from an earlier visit". The last tab to open a park does become the kept one, but that rule doesn't waive the question.
- Seen: no question. The link's park replaces the kept one at once, and the next visit opens it. The carving and the words are gone, and nothing in A had shown that they were there.

**3. On a phone that's held sideways, a named vent's sign is a column of one or two letters.**

- Input: in a window of 667 by 375, or 844 by 390, open Organ pipes and give the second vent "Mabel's".
- Right: a sign that can be read, or that's shortened as the rangers' names are. The ticket says that the name "fits on a phone".
- Seen: the sign is about 50 pixels wide and 110 high. At 667 by 375 it reads "M / ab / el's / Ge / ys / er", runs down to the hot rock, and covers part of the next vent's chamber. At 800 by 360, "Grandmother Mabel's best" runs off the bottom of the picture. Upright, "Mabel's Geyser" takes one line.

### For the owner to decide

README.md allows each of these, and each was seen.

- **Should an Undo of a later stroke close an older crack?** Carve a chamber from (40, 28) to (46, 28), and at 150 s name the geyser that has cracked its way up. Fill from (38, 26) to (48, 26), and carve the same chamber again. One Undo closes the whole crack, and the geyser goes with its record and words. A second Undo doesn't bring it back.
- **Should words be lost with no warning, and for good?** Fill a named vent's mouth and Undo, and it's New Vent. Or pause, carve the geyser and name it, then dab a throat at (62, 0) and draw it to (66, 0). The two vents are as old, so the left one is kept, and it's New Vent.
- **Should a visitor's name get a number?** The ticket's name is just the words and the noun. A second vent given "Mabel's" is "Mabel's Vent 2", and keeps the 2 after the first has been filled.
- **Should a kept park that can't be read be set aside?** The page says that it couldn't be opened, and has written Three neighbors over it within six seconds. So a release that can't read it, as after a rollback, would also erase it.

### Also tried, with nothing found

- 120 random visits of 40 steps, across the five scenes, with strokes, Undo and words. The park was kept and read back after every step, and every eighth copy was run on beside the original. There was no panic, refusal, difference or shared name.
- A whole-grid cave in hot rock for 15 minutes, both sealed and with 66 vents that have the same 24 letters, read back every 150 s.
- The served page in Chromium, in real time: reloading, leaving and coming back, restarting the browser, and opening a shelved park after its kept one was replaced.
- Titles such as "..", "a/b", "\_\_proto\_\_" and 40 flags, and titles that differ only as "Straße" and "STRASSE" do. Words in Hebrew, and of 24 and 25 joined emoji.
- Shortcuts pressed in the naming box, and a link pasted while "Replace?" is being asked.

No real GPU, real phone or other browser was tried.
