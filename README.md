# Plumbing for a Geyser

A slice through a geyser basin, written in Stet and drawn in the browser by WebGPU. Carve throats and chambers above hot rock, let cold groundwater fill them, and see what you've made. No eruption is scripted: each comes from the weight, heat and flow of the water in the passages.

- **Drag** to carve a throat or a chamber, to fill one in, or to lay hot rock or wet gravel.
- **Point** at water to read its temperature, its pressure and its boiling point.
- **Watch** eruptions build mineral terraces, and read each vent's rhythm in the traces along the bottom. A vent is named as a geyser, a perpetual spouter, a steam vent, a quiet pool or a dry hole.
- **Name** a vent in your own words, by choosing its name beside its trace.
- **Try** joining two vents, widening a geyser's throat, or sealing a chamber a few meters above the hot rock. One that's cut into the hot rock may boil dry and stay sealed. There are five scenes to start from, and a field guide that lists the keys.
- **Keep** a park between visits, put it on a shelf to come back to, or share its rock as a link. There's no server and no account.

```
stet run      # serves it at http://127.0.0.1:8080
stet test     # runs the tests, some of them in Chromium
stet prove    # proves the claims
```

## Undo and starting over

- **Undo takes back the latest stroke alone,** up to fifty times. A crack stays open, even where it has run through that stroke, and a running one runs on.
- **A crack closes when an Undo closes the cell where it began.** All of it closes, and so does any crack that began in it. A passage that it ran through is left as it was carved.
- **Choosing a scene asks first once the visitor has changed the rock or a vent's words in this one,** even if they've undone it since. "Keep carving", or Escape, leaves the park and its Undo as they were. The park runs on while it asks.

## Keeping, shelving and sharing

- **The park is kept in this browser** after each stroke, Undo, change of a vent's words or newly opened park, every five seconds while it runs, and when it's paused, goes on or is hidden. The next visit has the same rock, water, heat, terraces, mats, vents' records, names and words, running crack and Undo, and is paused if it was. No time has passed, and Start over asks just when it would have. Spray, clouds, daylight, onlookers, the tool and fast forward begin afresh.
- **With several tabs, the kept park is that of the tab where the visitor last carved, undid, named a vent or opened a park.** A new visit begins with the kept park, and goes on keeping it only if no other tab is doing so. Otherwise it's a copy, which isn't kept until the visitor does one of those there.
- **Opening a scene, a link or a shelved park asks first if it would replace kept carving,** whichever tab kept it. Declining leaves the kept park alone. If another tab keeps some while the question is only about this one's, a yes asks again. Carving, undoing or naming in an older tab takes over with no question.
- **"My parks" is a shelf of up to twelve,** the same in every tab, with the latest saved first. A title has 1 to 40 characters as a reader would count them, apart from spaces at its ends. One that's taken, whatever its case, asks before replacing that park. A thirteenth is refused, and nothing is dropped for it.
- **A shelved park is all that a kept one is,** as it was when "Save this park" was pressed. So it opens paused if it was saved paused, and with its own Undo. Opening one asks just when Start over would, and doesn't change the shelf. Deleting one asks first.
- **"Share" copies a link,** or shows it if the browser won't copy. It holds the rock, with its cracks, and nothing else. The same rock always gives the same link, of under 3,000 characters.
- **A link opens as a scene does,** with no time-lapse, and asks first if it would discard carving, even from an earlier visit. Once it's opened, declined or found damaged, it leaves the address, so a reload resumes the park.
- **A link whose rock is cut short or has a character changed is "damaged",** and the visitor's own park goes on.
- **A kept or shelved park that can't be read, or whose water doesn't add up, is never run.** The page says so, and opens Three neighbors in place of a kept one. A shelved one keeps its place until it's deleted or replaced.
- **If the browser won't keep the park, the page says so once a visit,** and runs on. A save that fails says so, and leaves the shelf as it was.

## Your own words on a vent

- **Choosing a vent's name beside its trace opens "Name this vent",** with any words that it was given before. The park runs on meanwhile, and Escape changes nothing.
- **The words have 1 to 24 characters,** trimmed and counted as a title's are. Longer ones are refused, and an empty box hands the naming back to the rangers, who pick a name afresh.
- **The name is those words and the rangers' Geyser, Spouter, Vent, Pool or Hole,** which goes on following what the vent does. It shows at once, even while paused, and announcements and later saves use it.
- **No two vents share a name, even so.** If another vent already has it, this one gets a number, as in "Mabel's Geyser 2", and keeps that until its character or its words change. The other is left alone, and the rangers pass over a name that a visitor has taken.
- **The words go with the vent's record,** as its mouth is reshaped, and are lost with it. If the record is lost or another park opens while the box is open, nothing is named, and the page says so.
- **Changing the words counts as carving,** for keeping the park and for asking before it's discarded. Giving the same ones again is no change. It isn't a stroke, so Undo passes over it.
- **Kept and shelved parks hold the words, and a link doesn't.** Parks that were put away before there were words still open.

## Jets and terraces

- **Spray and steam rise from the columns where they leave the ground,** as high as they go there. Two throats in one mouth are one vent with two jets. Wisps rise only from the warm parts of a mouth, and visitors keep their distance from its highest jet.
- **Terraces are laid around each column that hot water leaves.** They reach five meters past the mouth's nearer shore, and further for a jet of water. A ditch's cold water builds nothing.
- **Each part of a mouth has the water and the mats of its own temperature,** over about the last half minute. Cold water has no mats.
- **Onlookers keep to dry ground.** Visitors watch from a side of the jet that has no water, and go round behind any that's in their way.

## Limits

- Carving and the gauge need a pointer.
- A sign with under 14 meters to the next vent or the basin's end shows only its number, even if the vent has a visitor's words.
- On a phone that's held sideways, a sign with a visitor's words wraps badly where the vents are close, as in Organ pipes.
- Visitors may stand in one jet to watch another.
- Of two vents that earn their names together, only one is announced.
- Sealed passages that are recarved can go well past 50 bar, and sometimes past 100.
- Undo doesn't turn back time, as a shelved park does. It restores no terraces, nor the record of a vent that was filled or joined to another.
- Parks are only as safe as the browser's storage. Clearing the site's data erases them, and a browser that's killed may lose the last minute of the kept one.
- A stroke that ends just as another window keeps its park can be lost.
- A kept park that can't be read is written over.
- "Delete it" removes whichever park has that title by then, even one that another tab has saved since the question was asked.
- Keeping takes about 4 ms for a scene, on the page's own thread. For a whole-grid cave with 66 vents it takes about 30 ms, which can cost a frame or two.
- A vent that always rests for four minutes or more is only ever "seen once".
- A geyser whose jets barely reach 3 m can outlast its wait and be announced again.
- An irregular geyser may go between steady and fitful names, and one that erupts in bursts is waited for through its rest.

## How a vent is named

Apart from a visitor's words, a name comes only from what the vent has been seen to do. A jet counts once it's three meters high, and has stopped once it has been gone for two seconds. A vent's temperature is that of the hottest part of its mouth.

- **A vent is a geyser once an eruption has ended.** It stays one through a later jet, until that jet has lasted both more than 40 seconds and more than twice as long as the longest finished eruption in its record. Then it's a steam vent or a perpetual spouter. A former geyser is one again as soon as a new jet begins, unless it has rested for four minutes.
- **Four minutes without a jet wipe out a vent's earlier eruptions.** It's no geyser, whatever its wait would have been, and its next jet is a first jet.
- **Nobody can tell whether a first jet will stop.** During that one, a vent may be called a steam vent after about 20 seconds of steam, and is called a steam vent or a spouter after 40 seconds, even if it turns out to be a geyser.
- **A jet that played for more than three minutes isn't an eruption.** It doesn't make the vent a geyser, or count as its longest. If it had turned a geyser into a steam vent or a spouter, the next jet is a first jet again.
- **A jet that never stops is a steam vent if it's steam for most of the time,** and otherwise a spouter. Between 47 and 53 percent, it keeps the name that it has.
- **Spray that's a meter high or more for 40 unbroken seconds makes a spouter,** or a steam vent if it's steam for half of the last 20, unless the vent is a geyser. It needn't be three meters high, since it's no eruption. A spouter keeps that name down to 0.8 m, and a steam vent while it steams for a fifth of the time.
- **Any water that comes out counts as water in the mouth,** so a vent that only pours is a pool. No vent is a dry hole within a minute of any water or spray coming out.
- **A vent that has gone on in the same way for four minutes has one name, and keeps it.** That covers any cycle of two minutes or less, and a cycle that earns several names by turns keeps one of them. It also covers hovering about a line between two names: within 2 °C, five percent of the time, or about a second or a meter of an eruption. A geyser's four minutes run from the first whole eruption of its rhythm.
- **A lasting change earns a new name,** within three minutes for a pool, a steam vent, a spouter or a dry hole. A pool loses its name at once to a jet, and after about 20 seconds of steady steam. In a vent's first two minutes, while it fills and warms, its name follows it closely.
- **A steam vent reads "stopped" after 20 seconds with neither a jet nor steam,** and a spouter after 20 with no spray of 0.8 m. Each keeps its name until it has earned another.
- **A geyser that falls quiet is waited for** twice as long as the longest of its last five intervals, or 100 seconds if it has erupted only once. The wait is at least 20 seconds, and at least any interval in the two minutes up to its last eruption, but never more than four minutes. This wait, and the time that a geyser's jet is given to stop, can outlast the three and four minutes above.
- **A vent keeps its record as its mouth is reshaped.** Where two mouths are joined, the one that has been watched longer is kept, or the left one if they're as old.
- **Where a mouth is cut in two, its record and words go with the part that erupted last,** and the other is a new vent. If it hasn't erupted in four minutes, a meter of spray counts instead. Where that doesn't settle it, they go with the part that has the shortest way to the deepest passage, or the left one if that's a tie.

## The rules

Masses are whole grams, and heat is whole calories. The park moves on in ticks, thirty to a second. These are **proved** of the water:

- **Water and steam keep an exact total,** counting the passages, the aquifer and what has gone into the air.
- **Solid rock holds no water or steam,** however it's recarved.
- **Boiling a gram takes 540 calories, and condensing it returns 540.** The cells' heat, with their steam's latent heat, always equals a running account of what has come in and gone out. Neither boiling nor moving water or heat between cells ever changes that account.
- **A cell boils only above the boiling point for its pressure,** and condenses only below it. Three degrees past that point, it always does so if it has any water or steam to change. That holds for every cell at each of a tick's eight steps, and nothing else makes or condenses steam.
- **Condensing never overshoots,** to leave a cell above its boiling point, unless a single gram does it. And a tick never ends between water's moving and its turn to boil or condense.
- **A cell's temperature is its heat shared among its water, steam and walls. Its pressure is half its own water's weight, plus the push of any overfilling,** by the formula in cell.stet. More water or steam never lowers it.
- **More pressure never lowers the boiling point,** which is 100 °C in the open air.

This is **proved** of the rock that Undo works out:

- **Only the stroke's cells change, and those of any crack whose beginning is closed.** The stroke's cells go back as they were, unless a crack holds them open. The water's totals hold through Undo, as through any recarving.

These are **proved** of the vents. A vent's record is made of samples, five to a second, and these rules take the samples as true. A vent "holds water" while the middle of its mouth is over a quarter full or any water is leaving it, with no jet or steam.

- **Each opening at the surface is one vent, and all that erupts is recorded.** Whatever goes into the air is counted at some open column, unless a fill squeezed it out. Each sample is made from all that was counted at the vent's columns.
- **A vent's record never goes to one that didn't overlap it,** and widening a vent never leaves it with a shorter record.
- **Each eruption in a record is a jet that its samples show,** with its true start, end and height. No jet is missed. An eruption is forgotten only after a jet of over three minutes, after four minutes without a jet, or once it's over four minutes old and not among the last six.
- **A vent is a geyser just when "How a vent is named" says so.** That's from the end of a jet of three minutes or less until its wait runs out, and again during any later jet. A jet that passes both 40 seconds and twice the longest earlier eruption makes it a steam vent or a spouter at once.
- **No vent is a geyser after four minutes without a jet,** and its record then has no eruptions.
- **Any other kind has been earned within the last two minutes.**
  - A spouter had a jet of over 40 seconds that was steam for under 53% of the time. That's measured over the latest part of the jet: from half to all of its last two minutes. Or it sprayed 0.8 m for 40 seconds, and was steam for under 55% of the last 20.
  - A steam vent had such a jet with 47% or more, or steamed for a fifth of 20 seconds.
  - A quiet pool held water for 70% of 20 seconds. If it ebbs, it held some or had something come out at some time in a minute.
  - A dry hole held water for under 5% of a minute, and steamed for under 30% of 20 seconds.
- **No vent is a quiet pool or a dry hole within 20 seconds of a jet,** or after 20 seconds of steady steam. A vent is only left undecided in its first 40 seconds, or within 20 seconds of a jet.
- **No vent is a dry hole within a minute of water leaving it, and one that has sprayed a meter for 40 seconds is a spouter, a steam vent or a geyser.** That holds after every sample, so a park that an older program kept meets it a fifth of a second after it goes on.
- **Three minutes of one thing give a vent that kind,** unless it's a geyser whose wait hasn't run out. That covers being dry with nothing coming out, holding water with under 0.8 m of spray, steaming with no jet, and an unbroken jet of steam or of water.
- **No two vents share a name, and each name goes with its vent's character,** such as a hot pool or a fitful geyser. If the vent has a visitor's words, its name begins with those and its kind's noun instead. A name changes only when the character or the words do. The page is handed each vent's own name, words and kind.
- **A vent's words stay with its record,** through every tick and every recarving, and are lost with it. A new vent has none. A record never goes to one part of a mouth if another that's still open has been noted as erupting since. Noting that, choosing by depth, and that a mouth keeps its record at all when it's narrowed or cut in two, are only tested.
- **Giving words changes that vent's words and name, and nothing else in the park.** The name is just the words and the noun, unless another vent already has it. A change marks the park as carved, and adds no stroke.
- **A vent builds terraces only while water is leaving one of its columns,** and that column's latest sample is 80 °C or more.

These are **proved** of links, kept parks and the shelf:

- **The part of a link after its "#" gives exactly the rock that it was made from,** and is always 2,125 characters. If it's cut short, or any one character is changed, it gives no rock.
- **A park that's read back keeps the rules for its water and its vents.** They're checked on every read, and a park that breaks one is refused. Each vent is checked against its last 250 seconds of samples. Older eruptions are taken on trust, as are the terraces, the cracks and what Undo remembers.
- **Those checks never refuse true water, a true record or a name that was earned.** Every cell's water, steam and heat is restored from its kept form just as it was.
- **A title is given a free place only if it's new and there are under twelve parks.** It counts as taken just if a shelved park's title matches it. Sorting the shelf loses no park.
- **Delete removes a park only after a yes to a question.** The proof doesn't cover which park was asked about, or one that's lost when another is saved.

The proofs stop short of these, which are **only tested**:

- The cells' pressures add up, so that the pressure in still water is the weight above it. It builds evenly in a sealed chamber, though a running crack or a recarving can knock it far higher. Up to 40 bar, the boiling points are within about four degrees of a steam table's.
- A mouth with no jet never stays above 1.5 bar for ten seconds, and water that's too hot for the open air boils there.
- How much water and heat move, and where to. Deep water passes 100 °C and then flashes. The same chamber makes a pool, a geyser or a steam vent, depending on its depth.
- That a sample is true to the water: which column a jet is counted at, how high it goes, how much of it is steam, and how hot it is. It's proved that a vent with nothing coming out has no jet or steam.
- Which character a vent has within its kind, such as a hot or a warm pool, and which name it gets where several are earned. The rest of "How a vent is named", including that a settled vent keeps its name, and that a new cycle gets another.
- Which words are allowed, and that the box hands them to the vent that was chosen, and to none once it has gone. That a named park goes on just as an unnamed one does, that its words are kept and shelved, and that a park from before there were words opens.
- Carving, and cracks, which stop if they're filled in. For Undo, remembering the strokes and where each crack has run, picking the latest stroke, and putting the rock that it works out into the park.
- That a kept or shelved park opens again, and goes on exactly as it would have.
- All that deals with the browser, which has only been run in Chromium. That's when a park is kept and by which tab, and getting a link into and out of the address. It's also reading and writing the shelf, which titles are allowed or match, that a new save comes first, and that it replaces no park unasked.
- That eruptions do build terraces, where they grow and their colors. All that the page draws and says, including that the hint stays above the surface in a low window. The shaders have only been run on a software GPU.
- That the page asks before a park that's opened discards carving, in this tab or kept by another.

A proof covers only the calls that return. Where an index or an overflow isn't ruled out, it's **checked at run time**, and would stop the park with a panic.

It's a toy, and not a forecast. Gravity is tripled, heat and groundwater move very quickly, water is soft, and steam expands 120 times and not 1,600. The rock never cools. Spray, clouds and bubbles are only pictures of water that's counted elsewhere.

## The code

It's all in site/src.

- **rules/** is the simulation. Start with cell.stet and waters.stet, which hold the proofs about water. flow.stet and exchange.stet decide what should move, but only `Waters` can move it, so they only have to prove that it goes to an open cell, and that what leaves is reported. record.stet, naming.stet and vents.stet watch and name the vents. Their claims use the words in history.stet, which repeats the rules on purpose. hindsight.stet checks a kept vent against its record. cracks.stet tells the cracks from the carving, for Undo. park.stet ties it all together. link.stet and shelf.stet have the rules for links and the shelf.
- **draw/** has the shaders and the things that are only seen. picture.stet draws a frame.
- **views/** has the controls, the shelf, the naming box, the signs and the traces, which are HTML and SVG.
- world.stet runs the park and the visitor's hand, and visit.stet connects that to the page.
- snapshot.stet is all of a park as text, with each type's kept form beside that type. keeping.stet, shelving.stet and sharing.stet deal with the browser's storage, its files and its address. saved/ records those forms, so run `stet accept` after changing one.

The page uses Stet's look, icons, menus, dialog, toasts, tooltips and shortcuts. It leaves out extra/undo, whose history can't be kept. It leaves out extra/data_table, since the traces are charts and the shelf is a short list in one order, with nothing to sort or filter. It leaves out `storage.slot`, which would show one tab's park in all of them, and `storage.records`, which lists a save before it's known to have worked. It also leaves out extra/zoomable and extra/gestures, since they pan on a drag, and here a drag carves. A narrow window gets a slider instead.
