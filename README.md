# Plumbing for a Geyser

A slice through a geyser basin, written in Stet and drawn in the browser by WebGPU. Carve throats and chambers above hot rock, let cold groundwater fill them, and see what you've made. No eruption is scripted: each comes from the weight, heat and flow of the water in the passages.

- **Drag** to carve a throat or a chamber, to fill one in, or to lay hot rock or wet gravel.
- **Point** at water to read its temperature, its pressure and its boiling point.
- **Watch** eruptions build mineral terraces, and read each vent's rhythm in the traces along the bottom. A vent is named as a geyser, a perpetual spouter, a steam vent, a quiet pool or a dry hole.
- **Try** joining two vents, widening a geyser's throat, or sealing a deep chamber. There are five scenes to start from, and a field guide that lists the keys. Nothing is saved when the page closes.

```
stet run      # serves it at http://127.0.0.1:8080
stet test     # runs the tests, some of them in Chromium
stet prove    # proves the claims
```

## How a vent is named

A name comes only from what the vent has been seen to do. A jet counts once it's three meters high, and has stopped once it has been gone for two seconds.

- **A vent is a geyser once an eruption has ended.** It stays one through a later jet, until that jet has lasted both more than 40 seconds and more than twice as long as the longest finished eruption in its record. Then it's a steam vent or a perpetual spouter.
- **Nobody can tell whether a first jet will stop.** During that one, a vent may be called a steam vent after about 20 seconds of steam, and is called a steam vent or a spouter after 40 seconds, even if it turns out to be a geyser.
- **A jet that played for more than three minutes isn't an eruption.** It doesn't make the vent a geyser, or count as its longest. If it had turned a geyser into a steam vent or a spouter, the next jet is a first jet again.
- **A jet that never stops is a steam vent if it's steam for most of the time,** and otherwise a spouter. Between 47 and 53 percent, it keeps the name that it has.
- **A vent that has gone on in the same way for four minutes has one name, and keeps it.** That covers any cycle of two minutes or less, and a cycle that earns several names by turns keeps one of them. It also covers hovering about a line between two names: within 2 °C, five percent of the time, or about a second or a meter of an eruption. A geyser's four minutes run from the first whole eruption of its rhythm.
- **A lasting change earns a new name,** within three minutes for a pool, a steam vent, a spouter or a dry hole. A pool loses its name at once to a jet, and after about 20 seconds of steady steam. In a vent's first two minutes, while it fills and warms, its name follows it closely.
- **A geyser that falls quiet is waited for** twice as long as the longest of its last five intervals, or 100 seconds if it has erupted only once. The wait is at least 20 seconds, and at least any interval in the two minutes up to its last eruption. This wait, and the time that a geyser's jet is given to stop, can outlast the three and four minutes above.

## The rules

Masses are whole grams, and heat is whole calories. These are **proved**:

- **Water and steam keep an exact total,** counting the passages, the aquifer and what has gone into the air.
- **Boiling a gram takes 540 calories, and condensing it returns 540.** The cells' heat, with their steam's latent heat, always equals a running account of what has come in and gone out.
- **A cell boils only above the boiling point for its pressure,** and condenses only below it. Three degrees past that point, it always does so if it has any water or steam to change. Nothing else makes steam.
- **More pressure never lowers the boiling point,** which is 100 °C in the open air.
- **A vent is a geyser only while its record has a jet that ended within three minutes,** and a quiet pool only while the last twenty seconds of its record have no jet of three meters or more. That holds however long it has kept its kind. The judging is given nothing but the record and its own earlier answers.

These are **only tested**:

- A cell's temperature and pressure are worked out rightly, so that the pressure in still water is the weight above it. The boiling points are close to a steam table's.
- Deep water passes 100 °C and then flashes. The same chamber makes a pool, a geyser or a steam vent, depending on its depth.
- Taking each vent's record, and putting its kind into words on a sign. So is the rest of "How a vent is named", including that a settled vent keeps its name, and that a changed one gets another.
- Carving, undo, cracks and terraces, and all that the page draws and says. The shaders have only been run on a software GPU.

It's a toy, and not a forecast. Gravity is tripled, heat and groundwater move very quickly, water is soft, and steam expands 120 times and not 1,600. The rock never cools. Spray, clouds and bubbles are only pictures of water that's counted elsewhere.

## The code

It's all in site/src.

- **rules/** is the simulation. Start with cell.stet and waters.stet, which hold most of the proofs. flow.stet and exchange.stet decide what should move, but only `Waters` can move it, so they can be changed without another proof. park.stet ties it all together.
- **draw/** has the shaders and the things that are only seen. picture.stet draws a frame.
- **views/** has the controls, the signs and the traces, which are HTML and SVG.
- world.stet runs the park and the visitor's hand, and visit.stet connects that to the page.

The page uses Stet's look, icons, menus, dialog, toasts, tooltips, shortcuts and undo. It leaves out extra/data_table, since the traces are charts with nothing to sort or filter. It also leaves out extra/zoomable and extra/gestures, since they pan on a drag, and here a drag carves. A narrow window gets a slider instead.
