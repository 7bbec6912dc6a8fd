# Stones Sorted by Frost

Travelers in the Arctic find rings of stones that look as if someone arranged them. This toy shows how frost does it, on a patch of ground that's seen from above. Each autumn, frost runs in through the stones and creeps out into the soil. Damp soil swells into domes, which suck in more water and shove the stones aside, until they lie in rings. You can tilt the ground, turn up the rain, dig to see the frost from the side, and paint stones to see where it takes them.

## Running it

You need Stet, and a browser that has WebGPU.

    stet run               # serves the page at http://127.0.0.1:8080
    stet prove             # proves the rules
    stet test --scripts    # needs Chromium and Python, and takes 15 to 25 minutes

For a first visit, try this.

1. Press **P** as soon as the field appears, to pause it. The wheel says "Summer", "Year 15".
2. Press **5** to choose Paint, and **U** to use it in the middle of the view. The page says "17 painted, 0 shifted".
3. Press **S** to spin the wheel, and wait half a minute while ten years go by. The page now says "17 painted, 17 shifted, farthest 30 cm".
4. Press **B** to put those stones back. It says "17 painted, 0 shifted" again.
5. Press **4** to choose Dig, and then **U**. A panel headed "3 m" shows the ground from the side. Press **P** to watch the frost go in.
6. Press the **right arrow** four times, so that the dish says "20° slope". Then press **J** to jumble the field, and watch it sort itself into stripes.

## The rules and the limits

### The field

The field has 18,618 cells, each of which counts as 10 cm, and what leaves one side comes back at the other. A tick is one step of the field, and a year has 96. A tool here is Scatter, Sweep or Water. These rules hold on any slope and in any rain.

- **Stones and soil only trade places.** There are always 5,600 stony cells and 13,018 of soil, and no two stones share a cell, whatever the frost or a hand does.
- **Ground heaves only where it's damp and freezing.** A cell's ice swells, and its dome rises, only if its water is above the damp level, the air is below zero and its frost is going deeper. There the ice does swell, unless it's at its limit. Neither grows in the warm half of the year, or because of a tool or a jumble.
- **A dome comes from heave alone.** It starts level, and never rises in a tick by more than that cell's own ice does.
- **Frost enters stones fastest.** Air that's below zero deepens the frost in every cell that isn't frozen through, and no other air does. After such a tick, a stony cell is frozen through, or else deeper than any cell of soil that had no head start. A head start is more frost in the cell itself or in its six neighbors together.
- **Frost moves a stone one cell at most in a tick,** and only if the ice under it is swelling or the ground there is thawing. So no stone stirs in winter on ground that's dry or frozen through, or in summer on ground that has thawed.
- **A stone loses its lichen only when it moves.** After a tick, one use of a tool, a jumble or putting back, a stone that's in a new cell is bare. Any other has the lichen that it had, even if it was jumbled back to where it lay. Lichen grows by one in each tick above zero, up to a limit.
- **Each tool keeps to its own job.** Watering moves no stone and dries no ground, and scattering and sweeping leave the ground as it was. No tool or jumble changes the frost.

A stone is bare until it has lain still for 1 summer, which is the warm half of a year, and then its lichen is green. It turns yellow after 5 summers, and orange after 10. Those ages are the same for every stone, and only the shade and the spots differ. The spots go on spreading for 17 summers.

Rings form on the flat, stretch on a gentle slope, become stripes on a steep one, and join into a net in heavy rain.

### The controls

- **The wheel** turns the seasons when you spin it clockwise, and its buttons pause, play or hurry them. At Play, a year takes 24 seconds. Holding the wheel anywhere stops it. A pointer turns it only after going more than 4 pixels from its press, and only outside the dark middle, so a click or a move across the middle adds no turn.
- **P** stops a wheel that's turning, however it was started, and plays one that's standing. A paused wheel counts as standing below a tenth of Play's speed.
- **The ball** in the dish tilts the ground, and **the slider** sets the rain from "No rain" to "Heavy rain".
- **Scatter** throws in stones from elsewhere in the field, **Sweep** pushes them aside, and **Water** soaks the ground.
- **Jumble** mixes up the whole field, and spins the wheel unless it's paused.
- **The keys** do all that the pointer does, and work in the middle of the view. The ⓘ button lists them, and they do nothing while that list is open.

### Gestures

One finger or the left button works whatever is chosen. Scroll or pinch to zoom, and drag with the right button or two fingers to look around.

- Letting go of the left button ends its work on the field, the wheel or the ball, even if another button is down. Dig lays its trench then, and the rest of a drag on the field looks around.
- A pinch stops the work, and lays no trench. A finger on the cut's panel, the title or the paint's words counts toward a pinch, but does nothing alone, even when it's the last to lift. A finger on a button, the wheel, the ball or the slider leaves another free to work.
- A touch that began on the field never presses a button, even one that appears under it.
- Fingers never magnify the page itself, on a screen or a trackpad. One finger still scrolls the dialog and works the slider. The browser's zoom works by its menu or keys, but not by scrolling with Ctrl, which is how a trackpad's pinch arrives.

### Digging and painting

Dig and Paint only look, so the field runs just as it would have without them, until you put stones back. Both work while the wheel is paused.

**Dig** lays a straight trench from A, at the press, to B, at the release, cut short at 6 m. A tap, U or a drag under 1 m lays one of 3 m from left to right, centered on the press. A trench stays on its ground, and may cross the field's sides. A new one replaces it, and "Fill in" or Escape removes it. While the dialog is open, Escape closes only that.

A panel shows the cut, with A at the left, and lags the field by a quarter of a second at most.

- It has the stone of each stony cell that the line crosses, with its lichen and its paint.
- The surface shows the domes, and leans as the ground does from A to B. Neither is to scale.
- Frozen ground takes up the frost's share of the soil's depth, and grows down from the surface in the cold. In the warmth it thaws from the surface, and its bottom stays where the winter left it.
- The ice is as thick as each cell's heave, so some of it outlasts the frost.
- Soil is shown as damp if it has enough water to heave, and otherwise as dry.
- The words give the mean frost of the stony cells that are crossed, and of the others, to the nearest percent. Each cell counts once, however little of it is crossed.

**Paint** puts a dab on each stone whose cell's center comes within 30 cm of the pointer, all along a drag. There's paint for 300 stones. They're painted in the order that the pointer reaches them, and nearest first among those that it reaches together. "Wash off" or W removes all paint and trails.

A trail is an arrow from where a stone was painted to where it lies, by the shortest way. Only the frost lengthens it. If Scatter, Sweep or Jumble moves the stone, its trail starts afresh where it lands. The words count the stones that have shifted from their trails' starts, and give the longest trail to the nearest 10 cm.

### Putting the painted stones back

"Put back" or B returns the painted stones to their trails' starts at once, at any pace and in any season. They glide there by the shortest way, and keep their paint but not their trails. It only moves stones, so the ground, the date, the pace, the slope, the rain, the chosen tool, the view and the trench stay as they are. It doesn't undo Scatter, Sweep or Jumble, since those start a trail afresh.

- A painted stone that hasn't shifted is left alone. The others are all lifted at once, so those that lie on each other's starts all get back.
- An unpainted stone that lies on a start is nudged to the nearest soil that's left. No other unpainted stone moves.
- Two trails can start in one cell, if a stone was painted, or landed, where another had been. A stone that hasn't shifted keeps that cell, and otherwise the one that was painted first gets it. The other goes to the nearest soil that's left, which may be where it already lies.
- The button shows whenever "Wash off" does. While no stone has shifted, it's disabled and B does nothing. Holding B down counts as one press.

### How the picture differs from the field

- Moss, flowers, snow, the aurora and the fox are only for show. So is the low bank of gravel under the stones, which follows them in any season and isn't heave.
- A frame can hold several ticks or uses. So between frames a stone may go further than one cell, or leave and come back, and be bare without seeming to have stirred.
- The picture eases toward each new height and place, and blends neighboring cells. The drawn domes lag the field by about a quarter of a second, so at Hurry some of their rise shows in the warm half of the year. A trail goes straight to its new length, while its stone takes a moment to glide there.
- A pool's shore is rounded and bent by a cell or so, to hide the honeycomb. The mud's edge is frayed by a cell or two where it meets open moss, so that water leaves no disc.
- A cut's surface and frost blend from one cell to the next, so a dome's foot may reach half a cell into dry soil. Its ice doesn't blend, and stops where the damp soil does.
- The light tints the lichen, most of all under the aurora.
- Behind the domes is a hidden strain, which is the heave spread over the neighbors. It sucks in water and limits the dome's height. It may grow in any season and under dry ground, but it's never drawn and pushes no stone.

### The limits

- Nothing is saved, so a reload brings back the opening field with no trench or paint. A jumble can't be undone.
- Rings last for centuries on the flat, but may fray over a century on a slope, and leveling the ground mends few of them.
- A frame counts as a quarter of a second at most, so the years go slower on a page that gets fewer than four frames a second.
- The second click of a double click on "Wash off" or "Fill in" reaches the field.
- If a pinch's second finger comes more than 150 ms after the first, the first works until it lands.
- Windows under 320 by 568 pixels, either way up, forced colors and enlarged text aren't catered for.

## What is proved, and what is only tested

The proofs of the field are about the engine, one tick or use at a time. They reach as far as the stones, domes, trails and cut that it hands to the picture. These things are proved:

- **The field** keeps all seven of the rules that are listed under "The field".
- **A cut** has the field's own frost, ice, dome, water and stone in each of its cells, with that stone's lichen and paint. Soil that it calls damp heaves whenever it's freezing, unless its ice is at its limit, and soil that it calls dry never does. Making a cut changes nothing.
- **Painting and washing off** change nothing but the paint. At most 300 stones are painted, and none twice. Painting leaves the old dabs and trails as they were and gives a new dab no trail, and washing off leaves none.
- **A trail** starts afresh when a tool or a jumble moves its stone, and they change no other trail. A tick moves no trail's start. None of those changes which stones are painted.
- **Putting back** leaves the ground and the time of year alone. Each painted stone ends on its start, unless it shares that with one that hadn't shifted or was painted first. One that hadn't shifted stays where it is. Of the unpainted stones, just those that lay on starts move. The same stones are painted afterward, and none has a trail. If no stone has shifted, none moves.
- **Nothing panics** in a tick, a use of a tool, a jumble, painting or putting back.
- **The color that's chosen for a lichen** follows the ages above, so a stone with more lichen never gets a younger one.
- **P** chooses Play if the wheel is paused and standing, and otherwise chooses Pause and takes all of the wheel's speed away.

These things are only tested:

- **The frost does its work.** Domes do rise, and stones move off them, toward other stones, and back a little in the thaw. Water and strain spread as they should, and the cells that count as neighbors lie side by side. A field still changes after 80 years, from one seed.
- **The patterns form in 12 years.** Round rings form with the rain at 0 or 50, and a net at 100, each from at least three seeds. They stretch at 10° and give way to stripes at 20°, from several seeds and facing at least five ways. Rings that have already formed stretch, give way or join too.
- **The tools work.** Tests check where the tools and the jumble put stones and water, which cells a trench crosses, and which stones a stroke paints in what order. They also check that digging and painting leave the field's future alone, and that a stone that gives way gets the nearest soil.
- **The controls work.** That covers the first visit, each press reaching the engine, the wheel staying put after P, the rest of the wheel, the dish, the keys and the camera, and the words on the dials and panels. It includes when "Put back" works, and that it leaves the controls, the view and the trench alone.
- **The gestures work** in Chromium's emulation of a phone, a mouse and a trackpad.
- **The controls fit** eleven sizes of window, down to the smallest, and the paint's buttons keep still as its words change.
- **The picture follows the field.** Each of the 5,600 rocks has its lichen's color, and a still stone shows it in every season. At Play, no drawn dome visibly rises from a second after the air turns warm until the next frost. Tests read pixels to find the stones, domes, ground, pools, weather, flowers, fox, dabs and trails, and to see that a cut keeps up, thaws from the top, leans and is mirrored. A stone that's put back glides the short way.

No test tries a real GPU, a real phone or trackpad, another browser, the browser's own zoom, or rings that are centuries old. The stretch at 5° is too slight to tell from chance, so it isn't tested either.

## Where things are

The code is in site/src. app.stet is the page, and runs the frames. In each one, world.stet carries out what the controls have asked for, through engine.stet, which runs the rules as Wasm.

- **rules/** has the field and no drawing. Start with field.stet, and see laws.stet for what's proved of it. trench.stet, cut.stet and paint.stet have Dig and Paint, and putting_back.stet chooses where each stone goes back to.
- **controls/** has what a person touches. viewport.stet has the canvas and the camera, gesture.stet the states of a gesture on the field, and hand.stet the chosen tool. requests.stet holds what waits for the next frame. calendar.stet and land.stet each put a dial.stet round their own control.
- **scene/** draws, starting from scene.stet. rocks.stet glides the rocks and rock_look.stet shades them, for field_rocks.stet and section_rocks.stet to draw in the field and the cut.
- **page_tests/** has the tests that open the page, in a file for each subject, and their shared helpers are in page_tests/helpers. Any other test is beside its module, as is a helper that needs that module's insides. All the tests of the patterns are in rules/patterns.tests.

The Python scripts in test/, at the project's top, do what a page test can't. They hold two mouse buttons at once, press several keys between two frames, and see whether the page is magnified.

The page uses Stet's look, icons, dialog, tooltips, shortcuts and gestures. It leaves out extra/zoomable, which is for a picture that has edges and is panned by dragging. This field has no edges, and a drag works the tool. The cut's panel isn't a dialog's Sheet, which is modal and would stop the controls from working. That the paint has run out isn't a toast, since it has to stay until the paint is washed off.
