# Reviews

## 2027-01-08, of 9415d0f

Each input starts from Untouched ground unless it says otherwise. A spot is (column, row), and times are the park's. "The geyser" is a throat from (66, 0) to (66, 28) and then a chamber from (63, 28) to (69, 28).

### Bugs, worst first

**1. A geyser that's walled off from its pond loses its record and the visitor's words to the pond.**

- Input: carve a chamber from (56, 0) to (67, 0), which makes a shallow pond. Then carve the geyser, whose throat goes down from that pond. At 150 s give it "Mabel's". It's Mabel's Geyser, "Geyser, 12 m, every 24 s". Fill from (61, 0) to (61, 2).
- Right: columns 63 to 69 are still Mabel's Geyser, and 54 to 59 are a new vent. README.md says "Where one is cut in two, the part over its throat is kept", and the ticket says "My words stay with the vent that I gave them to".
- Seen: the cold, two-meter-deep pond at 54 to 59 is Mabel's Geyser, with the geyser's trace and "every 24 s". The real geyser is New Vent, with a blank trace. A minute later they're Mabel's Pool, at 11 °C, and Clockwork Geyser.
- It also happens with one dab of the chamber at (54, 0), a throat from there to (66, 0), the geyser, and at 100 s a fill at (61, 0). Filling in that pond afterward loses the words for good.

**2. A link that's opened in an older tab destroys the kept carving without asking.**

- Input: open the page in tab A, and leave it on Three neighbors. In a new tab B, choose Untouched ground, carve the geyser, give it "Mabel's", and close B. That park is now the kept one. Paste a shared link into A's address.
- Right: it asks first, as it does in a new tab. README.md says that a link "asks first if it would discard carving, even from an earlier visit". The last tab to open a park does become the kept one, but that rule doesn't waive the question.
- Seen: no question. The link's park replaces the kept one at once, and the next visit opens it. The carving and the words are gone, and nothing in A had shown that they were there.

**3. On a phone that's held sideways, a named vent's sign is a column of one or two letters.**

- Input: in a window of 667 by 375, or 844 by 390, open Organ pipes and give the second vent "Mabel's".
- Right: a sign that can be read, or that's shortened as the rangers' names are. The ticket says that the name "fits on a phone".
- Seen: the sign is about 50 pixels wide and 110 high. At 667 by 375 it reads "M / ab / el's / Ge / ys / er", runs down to the hot rock, and covers part of the next vent's chamber. At 800 by 360, "Grandmother Mabel's best" runs off the bottom of the picture. Upright, "Mabel's Geyser" takes one line.

### For the owner to decide

README.md allows each of these, and each was seen.

- **Should an Undo of a later stroke close an older crack?** Carve a chamber from (40, 28) to (46, 28), and at 150 s name the geyser that has cracked its way up. Fill from (38, 26) to (48, 26), and carve the same chamber again. One Undo closes the whole crack, and the geyser goes with its record and words. A second Undo doesn't bring it back.
- **Should words be lost with no warning, and for good?** Fill a named vent's mouth and Undo, and it's New Vent. Or pause, carve the geyser and name it, then dab a throat at (62, 0) and draw it to (66, 0). The two vents are as old, so the left one is kept, and it's New Vent.
- **Should a visitor's name get a number?** The ticket's name is just the words and the noun. A second vent given "Mabel's" is "Mabel's Vent 2", and keeps the 2 after the first has been filled.
- **Should a kept park that can't be read be set aside?** The page says that it couldn't be opened, and has written Three neighbors over it within six seconds. So a release that can't read it, as after a rollback, would also erase it.

### Also tried, with nothing found

- 120 random visits of 40 steps, across the five scenes, with strokes, Undo and words. The park was kept and read back after every step, and every eighth copy was run on beside the original. There was no panic, refusal, difference or shared name.
- A whole-grid cave in hot rock for 15 minutes, both sealed and with 66 vents that have the same 24 letters, read back every 150 s.
- The served page in Chromium, in real time: reloading, leaving and coming back, restarting the browser, and opening a shelved park after its kept one was replaced.
- Titles such as "..", "a/b", "\_\_proto\_\_" and 40 flags, and titles that differ only as "Straße" and "STRASSE" do. Words in Hebrew, and of 24 and 25 joined emoji.
- Shortcuts pressed in the naming box, and a link pasted while "Replace?" is being asked.

No real GPU, real phone or other browser was tried.

## 2027-01-08, a second review, of 7eab7a9

This one looked at the water, the names that it earns, touch screens, and two tabs acting at once. Inputs are given as above, and each bug was seen on the page in Chromium. The code is the same, so the three bugs above still stand.

### Bugs, worst first

**4. A vent that never stops pouring out hot water and steam is a "Dry hole".**

- Input: carve a throat from (66, 0) to (66, 14), dab hot rock at (66, 19), and wait two minutes.
- Right: a spouter, a steam vent or a pool, but nothing dry. SPEC.md says "Each vent is named from its recorded behavior". The name does meet README.md's test for a dry hole, which never asks whether water is coming out.
- Seen: "Thirsty Hole, Dry hole", while 750 kg of water and 68 kg of steam leave it each second. The picture shows spray and a cloud over a tall terrace, and the trace beside the name shows an unbroken "water jet", of nearly 2 m. With the dab at row 17 it's a spouter, and at row 20 a geyser.
- A chamber from (66, 0) to (66, 10) with the dab at (66, 12) is a dry hole too, at 1,640 kg a second. Of the 33 dry holes at the end of the sweeps below, 31 were pouring out over 200 kg a second.

**5. Water at the open surface stays at 2.5 bar and 105 °C, on top of a throat full of steam.**

- Input: carve a throat from (66, 0) to (66, 10), and dab hot rock at (66, 18). After 45 s, point at (66, 0), and then down the throat.
- Right: about 1 bar at the mouth, and more below it, so that water at 105 °C boils there. In SPEC.md it's "the weight above" that holds hot water down, and this has nothing above it. README.md says that water boils at 100 °C in the open air.
- Seen: the mouth reads "Water, 105 °C, 2.5 bar, boils at 126 °C". A meter down it's "Steam, 104 °C, 1.2 bar", and the bottom of the throat is only 1.5 bar. No steam gets out, and the vent is Sapphire Pool, "Quiet pool, 105 °C". It's just the same after ten minutes.
- A throat to (66, 4) with the dab at (66, 13) stays at 2.3 bar and 108 °C.

**6. A stroke that ends just as another window keeps its park is lost.**

- Input: have the page showing in two windows, A and B, both on Untouched ground. In A, carve five chambers from column 2 to 129, at rows 5, 9, 13, 17 and 21, and leave it running. In B, dab a throat at (63, 0) about 20 ms before one of A's five-second keeps. Wait 15 s, and reload B.
- Right: B's park, with its vent. README.md says that the kept park is that of the tab where the visitor last carved.
- Seen: B keeps its park once, A writes over it, and from then on only A's is kept. Nothing is said, and the reload opens A's cave, with no vent.
- It's rare, and it takes a script to aim at it. It happened on the first try in two runs with a large cave in A, and on the sixteenth with a small park.

**7. On a phone that's held sideways, the hint covers the vents for good.**

- Input: open Three neighbors on a touch screen of 667 by 375.
- Right: the surface can be seen, since that's where the jets and terraces are, and where a throat has to begin.
- Seen: the picture is 167 pixels high, and the dark plate that says "Drag a throat down…" lies over the left half of the basin's surface. It dims the pool's mouth, and the geyser's mouth, terraces and lower jet. The first sign is drawn over its words. It can't be dismissed. At 844 by 390 it still covers the pool's mouth.

**8. Visitors stand in one geyser's jet to watch another.**

- Input: pause, carve the geyser and another like it at column 50, and go on for 66 s.
- Right: they stand clear of both. README.md says that visitors keep their distance from a mouth's highest jet.
- Seen: they cheer from under the 21 m jet at column 66. In Organ pipes, one stood within a meter of that column's jet five times in ten minutes.

### For the owner to decide

README.md allows both of these, and both were seen.

- **Should "Delete it" remove a park that was saved after the question was asked?** Leave "Delete “Mine”?" open in one tab, and in another save a different park over "Mine". A yes in the first tab deletes the new park, with no second question.
- **Should two vents that earn their names together both be announced?** Pause, carve throats from (30, 0) to (30, 4) and from (90, 0) to (90, 4), and go on. Both become pools, but only Shiver Pool is announced, and Mirror Pool never is.

### Also tried

- Three sweeps of the water: 210 random parks for 12 minutes each, 330 that were recarved each minute for four of their nine, and 438 plain throats, shafts and ponds over hot rock. None panicked. Of the 210, only two had more than one renaming after six minutes, both for a geyser with a long rest. The 330 kept between 10 and 400 °C, but two of them passed 100 bar, where README.md says "about 50 bar for a moment".
- A double click and a double tap on the shelf's Open, and a double tap on Delete, where the question's own button comes up under the pointer. None answered the question.
- A browser that blocks all storage, a dialog that opens while a finger is carving, and a shortcut after Undo has gone gray.
- Links under /index.html, in a folder and with a query, and with punctuation, a line break or a bad escape in them. Titles that are invisible, or have a NUL, half an emoji or 3,000 accents.
- Organ pipes in fast forward for four real minutes, with no GPU. Its memory didn't grow.

Again, no real GPU, real phone or other browser was tried.
