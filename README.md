# Plumbing for a Geyser

This park lets you find out what makes a geyser. Carve passages above hot rock, let cold groundwater fill them, and see whether you've made a geyser, a perpetual spouter, a steam vent, a quiet pool or a dry hole. No eruption is scripted: each comes from the water's weight, heat and flow.

It's written in Stet, and needs a browser with WebGPU, but no server or account.

## Make a first geyser

Run `stet run` in this folder, and open http://127.0.0.1:8080.

1. Press **Start over**, and choose **Untouched ground**.
2. Press **Pause**, so that no time passes while you carve.
3. Near the middle of the picture, point where the gauge reads "28 m down".
4. With **Throat**, drag from the surface straight down to that spot.
5. With **Chamber**, drag across the foot of that meter-wide throat, from three meters left of it to three right.
6. Press **Pause** again, and watch. A meter's error shifts these times by a few seconds.

| After about | You'll see |
|-|-|
| 23 seconds | The throat is full. Point at the chamber: its water is over 100 °C, but the weight above stops it from boiling. |
| 29 seconds | Bubbles lift some water out, and the rest flashes into steam. A 21 m jet plays for ten seconds. |
| 41 seconds | The rangers rename New Vent as Surprise Geyser. |
| 58 seconds | It erupts again, and becomes Clockwork Geyser. Its caption reads "Geyser, 21 m, every 28 s". |

Eruptions build mineral terraces, and the trace along the bottom shows their rhythm. Next, try widening the throat, filling it in, joining two vents, or laying hot rock or wet gravel. Or seal a chamber a few meters above the hot rock, though one that's cut into it may boil dry and stay sealed. There are five scenes to start from, and the field guide lists the keys.

## What you can rely on

It's **proved** that water and steam keep an exact total, that boiling takes the heat that condensing returns, and that a cell only boils above the boiling point for its pressure. It's also proved that a vent's kind fits its record. How the water moves is **only tested**, and so is nearly all that the page draws, says, asks and stores.

The rules below say exactly which is which, and `stet prove` and `stet test` check them. A proof covers only the calls that return. An index or an overflow that isn't ruled out is **checked at run time**, and would stop the park with a panic.

## The rules

### Water and heat

Masses are whole grams, and heat is whole calories. The park moves on in ticks, thirty to a second, and each tick has eight steps.

These are **proved**:

- **Water and steam keep an exact total,** counting the passages, the aquifer and what has gone into the air. Solid rock holds none. Both stay true through any recarving or Undo.
- **Boiling a gram takes 540 calories, and condensing it returns 540.** The cells' heat, with their steam's latent heat, always equals a running account of what has come in and gone out. Neither boiling nor moving water or heat between cells ever changes that account.
- **A cell boils only above the boiling point for its pressure,** and condenses only below it. Three degrees past that point, it always does so if it has any water or steam to change. That holds for every cell at every step, and nothing else makes or condenses steam.
- **Condensing never overshoots,** to leave a cell above its boiling point, unless a single gram does it. And a tick never ends between water's moving and its turn to boil or condense.
- **A cell's temperature is its heat shared among its water, steam and walls. Its pressure is half its own water's weight, plus the push of any overfilling,** by the formula in cell.stet. More water or steam never lowers it.
- **More pressure never lowers the boiling point,** which is 100 °C in the open air.

These are **only tested**, as is how much water and heat move where:

- **The pressure in still water is the weight above it.** It builds evenly in a sealed chamber, though a running crack or a recarving can knock it far higher. Up to 40 bar, the boiling points are within about four degrees of a steam table's.
- **A mouth with no jet never stays above 1.5 bar for ten seconds,** and water that's too hot for the open air boils there.
- **Deep water passes 100 °C and then flashes.** The same chamber makes a pool, a geyser or a steam vent, depending on its depth.

### Carving and Undo

This is **proved** of the rock that Undo works out:

- **Only the stroke's cells change, and those of any crack whose beginning is closed.** The stroke's cells go back as they were, unless a crack holds them open.

These are **only tested**, as are carving itself, remembering where each crack has run, and putting that rock into the park:

- **Undo takes back the latest stroke,** up to fifty times. A running crack runs on through an Undo, and stops if it's filled in.
- **When an Undo closes the cell where a crack began, all of that crack closes,** and so does any crack that began in it. A passage that it ran through is left as it was carved.

### A vent's record

A vent is named only from its record, apart from a visitor's words. That's made of samples, five to a second. A *jet* counts once it's three meters high, and has stopped once it has been gone for two seconds. An *eruption* is a jet that plays for three minutes or less. *Spray* is anything that's thrown up, however low. A vent *holds water* while the middle of its mouth is over a quarter full or any water is leaving it, with no jet or steam, so one that only pours is a pool. Its temperature is that of the hottest part of its mouth.

These are **proved**:

- **Each opening at the surface is one vent, and all that erupts is recorded.** Whatever goes into the air is counted at some open column, unless a fill squeezed it out. Each sample is made from all that was counted at the vent's columns, and shows no jet or steam if that was nothing.
- **Each eruption in a record is a jet that its samples show,** with its true start, end and height. No jet is missed.
- **A record forgets in just three ways.** Four minutes without a jet wipe out its eruptions, so that its next jet is a first jet. A jet of over three minutes is forgotten as it stops, and if it had turned a geyser into a steam vent or a spouter, the eruptions go with it. And an eruption may be dropped once it's over four minutes old and not among the last six.
- **A record never goes to a mouth that didn't overlap its own,** and widening a vent never leaves it with a shorter record.

These are **only tested**, except where they say otherwise:

- **A sample is true to the water,** in which column a jet is counted at, how high it goes, how much of it is steam, and how hot it is.
- **A vent keeps its record as its mouth is reshaped.** Of two that are joined, the older is kept, or the left if they're as old.
- **Where a mouth is cut in two, its record goes with the part that erupted last,** and the other is a new vent. If it hasn't erupted in four minutes, a meter of spray counts instead. Failing that, it goes with the shortest way to the deepest passage, or to the left in a tie. It's proved that an open part that was noted as erupting later is never passed over, but noting that is only tested.

### What kind a vent is

These are **proved**, taking the record's samples as true:

- **A vent is a geyser from the end of an eruption until its wait runs out,** and again during any later jet that isn't a first jet or endless. It's a geyser at no other time.
- **A geyser is waited for twice as long as the longest of its last five intervals,** or 100 seconds if it has erupted only once. The wait is at least 20 seconds, and at least any interval in the two minutes up to its last eruption, but never more than four minutes.
- **A jet is endless once it has outlasted both 40 seconds and twice the record's longest finished eruption.** That makes the vent a steam vent or a spouter at once.
- **Spray that's a meter high for 40 unbroken seconds also makes a steam vent or a spouter,** unless the vent is a geyser.
- **Any kind but a geyser has been earned within the last two minutes.**
  - A spouter had a jet of over 40 seconds that was steam for under 53% of the time. That's measured over the latest part of the jet, from half to all of its last two minutes. Or it sprayed 0.8 m for 40 seconds, and was steam for under 55% of the last 20.
  - A steam vent had such a jet with 47% or more, or steamed for a fifth of 20 seconds.
  - A quiet pool held water for 70% of 20 seconds. If it ebbs, it held some or had something come out at some time in a minute.
  - A dry hole held water for under 5% of a minute, and steamed for under 30% of 20 seconds.
- **No vent is a quiet pool or a dry hole within 20 seconds of a jet,** or after 20 seconds of steady steam. Nor is it a dry hole within a minute of any water or spray coming out. A park from an earlier version meets that, and the rule about spray, from its next sample.
- **A vent is only left undecided in its first 40 seconds,** or within 20 seconds of a jet.
- **Three minutes of one thing give a vent that kind,** unless it's a geyser whose wait hasn't run out. That covers being dry with nothing coming out, holding water with under 0.8 m of spray, steaming with no jet, and an unbroken jet of steam or of water.

Within its kind a vent has a *character*, such as a hot pool or a fitful geyser. That's **only tested**, as is the choice where several are earned:

- **An endless jet is a steam vent if it's steam for most of the time, and spray is if it's steam for half of the last 20 seconds.** Otherwise each is a spouter. The looser figures above are how far each may drift and keep its name.
- **A first jet may be called a steam vent after about 20 seconds of steam,** since nobody can tell whether it will stop.
- **A vent that has gone on in the same way for four minutes has one name, and keeps it.** That covers any cycle of two minutes or less, even one that earns several names by turns. It also covers hovering about a line between two names, within 2 °C, five percent of the time, or about a second or a meter of an eruption. A geyser's four minutes run from the first whole eruption of its rhythm.
- **A lasting change of character earns a new name too,** within three minutes unless the vent is a geyser. A geyser's wait, and the time that its jet takes to be endless, can outlast these three and four minutes. In a vent's first two minutes, while it fills and warms, its name follows it closely.
- **A steam vent's caption reads "stopped" after 20 seconds with neither a jet nor steam,** and a spouter's after 20 with no spray of 0.8 m. Each keeps its name until it has earned another.

### Names, and your own words

These are **proved**:

- **No two vents share a name, and each name goes with its vent's character.** A visitor's words are followed by Geyser, Spouter, Vent, Pool or Hole, as the vent's kind changes. That's the whole name, unless another vent already has it.
- **A name changes only when the vent's character or words do.** The page is handed each vent's own name, words and kind.
- **A vent's words stay with its record,** through every tick and every recarving, and are lost with it. A new vent has none.
- **Giving words changes that vent's words and name, and nothing else in the park.** A change counts as carving, but isn't a stroke, so Undo passes over it. Giving the same words again is no change.

These are **only tested**:

- **Choosing a vent's name beside its trace opens "Name this vent",** with any words that it was given before. The park runs on meanwhile, and Escape changes nothing. If that vent's record is lost or another park opens while the box is open, nothing is named, and the page says so.
- **The words have 1 to 24 characters,** trimmed and counted as a shelved park's title is. Longer ones are refused, and an empty box hands the naming back to the rangers, who pick a name afresh.
- **A name that's taken gets a number,** as in "Mabel's Geyser 2", and keeps it even if the other vent goes.
- **New words show at once,** even while paused, and announcements and later saves use them. A named park goes on just as an unnamed one does.

### Jets and terraces

This is **proved**:

- **A vent builds terraces only while water is leaving one of its columns,** and that column's latest sample is 80 °C or more.

These are **only tested**, as are the terraces' colors and all else that the page draws and says:

- **Terraces are laid around each column that hot water leaves.** They reach five meters past the mouth's nearer shore, and further for a jet of water.
- **Spray and steam rise from the columns where they leave the ground,** as high as they go there. So one mouth can have two jets. Wisps rise only from the warm parts of a mouth.
- **Each part of a mouth has the water and the mats of its own temperature,** over about the last half minute. Cold water has no mats.
- **Onlookers keep to dry ground, and their distance from a mouth's highest jet.** They watch from a side that has no water, and go round behind any that's in their way.
- **The hint stays above the surface,** even in a low window.

### Starting over

A park has *carving* once the visitor has changed its rock or a vent's words, in any visit, even if that's since been undone. These are **only tested**, except where they say otherwise:

- **Opening a scene, a link or a shelved park asks first if it would discard carving,** in this tab's park or in the kept one, whichever tab kept it. It's proved that an opening spares this tab's carving unless it's marked as agreed to, but not that only a yes marks it.
- **The park runs on while it asks.** "Keep carving", or Escape, leaves the park, its Undo and the kept park as they were. A link that's pasted meanwhile replaces the question with its own.
- **A yes covers only the carving that was asked about.** If another tab keeps some while the question is only about this one's, it asks again.

### Keeping, shelving and sharing

These are **proved**:

- **The part of a link after its "#" gives exactly the rock that it was made from,** and is always 2,125 characters. If it's cut short, or any one character is changed, it gives no rock.
- **A kept or shelved park that breaks the rules for its water or its vents is refused.** They're checked on every read, and a vent against its last 250 seconds of samples. Older eruptions are taken on trust, as are the terraces, the cracks and what Undo remembers.
- **Those checks never refuse true water, a true record or a name that was earned.** Every cell's water, steam and heat is restored from its kept form just as it was.
- **A title is given a free place on the shelf only if it's new and there are under twelve parks.** It counts as taken just if a shelved park's title matches it. Sorting the shelf loses no park.
- **Delete removes a park only after a yes to a question.** The proof doesn't cover which park was asked about, or one that's lost when another is saved.

These are **only tested**:

- **The park is kept in this browser** after each stroke, Undo, change of a vent's words or newly opened park, every five seconds while it runs, and when it's paused, goes on or is hidden. If the browser won't keep it, the page says so once a visit, and runs on.
- **The next visit goes on exactly as the park would have,** with no time passed. That includes its terraces, mats, records, names, words, running crack and Undo, and whether it's paused. Spray, clouds, daylight, onlookers, the tool and fast forward begin afresh.
- **With several tabs, the kept park is that of the tab where the visitor last carved, undid, named a vent or opened a park.** The first three take over with no question. A new visit begins with the kept park. If another tab is still keeping that, it's a copy, which isn't kept until the visitor does one of those there.
- **"My parks" is the same shelf in every tab,** with the latest saved first. A title has 1 to 40 characters as a reader would count them, apart from spaces at its ends. One that's taken, whatever its case, asks before replacing that park. A save that fails, or finds no room, says so and leaves the shelf as it was.
- **A shelved park is all that a kept one is,** as it was when "Save this park" was pressed. Opening it doesn't change the shelf.
- **A park that's refused or can't be read is never run.** The page says so, and opens Three neighbors in place of a kept one. A shelved one keeps its place until it's deleted or replaced. Parks from earlier versions still open.
- **"Share" copies a link,** or shows it if the browser won't copy. It holds the rock, with its cracks, and nothing else. The same rock always gives the same link, of under 3,000 characters.
- **A link opens as a scene does,** but with no time-lapse. If it gives no rock, it's "damaged", and the visitor's own park goes on. Once it's opened, declined or found damaged, it leaves the address, so a reload resumes the park.

## Limits

It's a toy, and not a forecast. Gravity is tripled, heat and groundwater move very quickly, water is soft, and steam expands 120 times and not 1,600. The rock never cools. Spray, clouds and bubbles are only pictures of water that's counted elsewhere.

In the park:

- Sealed passages that are recarved can go well past 50 bar, and sometimes past 100.
- Undo doesn't turn back time, as a shelved park does. It restores no terraces, nor the record and words of a vent that was filled or joined to another, and nothing warns of that loss.
- Undoing a stroke that carved a crack's beginning afresh closes that older crack too, for good.
- A vent that always rests for four minutes or more is only ever "seen once".
- A geyser whose jets barely reach 3 m can outlast its wait and be announced again.
- An irregular geyser may go between steady and fitful names, and one that erupts in bursts is waited for through its rest.

On the page:

- It has only been run in Chromium, on a software GPU, and on no real phone.
- Carving and the gauge need a pointer.
- A sign with under 14 meters to the next vent or the basin's end shows only its number, even if the vent has a visitor's words.
- On a phone that's held sideways, a sign with a visitor's words wraps badly where the vents are close, as in Organ pipes.
- Onlookers may stand in one jet to watch another.
- Of two vents that earn their names together, only one is announced.

In the browser's storage:

- Clearing the site's data erases every park, and a browser that's killed may lose the last minute of the kept one.
- A stroke that ends just as another window keeps its park can be lost.
- A kept park that can't be read is written over, so going back to a version that can't read it erases it.
- "Delete it" removes whichever park has that title by then, even one that another tab has saved since the question was asked.
- Keeping holds up the page for about 4 ms for a scene, and 30 ms for a whole-grid cave with 66 vents, which can cost a frame or two.

## The code

It's all in site/src. **rules/** is the simulation, and park.stet there ties it together.

- Start with cell.stet and waters.stet, which hold the proofs about water. flow.stet and exchange.stet decide what should move, but only `Waters` can move it. timing.stet defines a tick.
- vents.stet says what's always true of a vent, and has a part in vents/ for each job: sampling, following the mouths, handing out names, and the kept form.
- record.stet holds a vent's samples and eruptions. From those, judging.stet picks one of the characters in characters.stet, naming.stet spells the name, and captions.stet writes the caption. hindsight.stet checks a kept vent against its record.
- The claims about vents use the words in history.stet, which repeats the rules on purpose. Don't merge it, or any other spec function or slow model, with the code that it checks.
- cracks.stet tells the cracks from the carving, for Undo. link.stet and shelf.stet have the rules for links and the shelf.

The rest is the page.

- world.stet runs the park and the visitor's hand, and visit.stet connects that to the pointer, the GPU and the frames. starting_over.stet has the whole rule for opening another park.
- **draw/** has the shaders and the things that are only seen. **views/** has the controls, signs and traces.
- keeping.stet, shelving.stet and sharing.stet deal with the browser's storage, files and address. snapshot.stet is a whole park as text. Each type has its kept form beside it. After changing one, run `stet accept` to record it in saved/.

Each file's tests are beside it, and what several of them use is in **helpers/**. There, playing.tests carves and waits with no page, and browsing.tests does so in one. **old_parks/** has parks that earlier versions kept, so never write those afresh.

The page uses Stet's look, icons, menus, dialog, toasts, tooltips and shortcuts. It leaves out extra/undo, whose history can't be kept, and extra/data_table, since there's nothing to sort or filter. `storage.slot` would show one tab's park in all of them, and `storage.records` lists a save before it's known to have worked. extra/zoomable and extra/gestures pan on a drag, which here carves, so a narrow window gets a slider.
