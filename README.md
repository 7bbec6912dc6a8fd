# Stones Sorted by Frost

A patch of Arctic ground, seen from above and drawn by WebGPU. Each autumn, frost runs in through the stones and creeps out into the soil. Damp soil swells into domes, which suck in more water and shove the stones aside, until they lie in rings. Lichen shows how long each stone has lain still. A year takes 24 seconds, and brings snow, an aurora, meltwater, flowers and a fox.

- **Spin the wheel** clockwise to turn the seasons, or pause or hurry them.
- **Drag the ball** to tilt the ground. Rings stretch on a gentle slope, and become stripes on a steep one.
- **Turn up the rain** to join the rings into a net. The words by its slider go from "No rain" to "Heavy rain".
- **Scatter, sweep or water** with the pointer. Scattered stones fly in from elsewhere in the field.
- **Dig** a trench (key 4) to see the frost from the side, and **paint** stones (key 5) to see where it takes them. **Put them back** (key B) to watch them go again.
- **Jumble** the whole field, and watch it sort itself again.
- Scroll or pinch to zoom, and drag with the right button or two fingers to look around.
- The keys do all of that too, and the ⓘ button lists them. They work a tool in the middle of the view, and do nothing while that list is open.
- **P** stops a wheel that's turning, however it was started, and plays one that's standing. A paused wheel that has coasted down below a tenth of Play's speed counts as standing.

A stone is bare until it has lain still for **1 summer**, and then its lichen is **green**. It turns **yellow after 5 summers**, and **orange after 10**. A summer here is the warm half of a year, which is when lichen grows. The ages are the same for every stone, so of two stones the one that has lain still longer never has the younger color. Only the shade and the spots differ. The spots go on spreading for 17 summers, and a stone is bare again as soon as it moves.

To run it:

    stet run      # serves it at http://127.0.0.1:8080
    stet prove    # proves the rules
    stet test     # takes about twenty minutes, since it draws in software

With `--scripts`, the tests include those in test/, which need Python. They hold two mouse buttons at once and see whether the page is magnified, which a page test can't do.

## Gestures

Fingers never magnify the page itself, on a screen or a trackpad. One finger still scrolls the dialog and works the rain slider. The browser's zoom works by its menu or keys, but not by scrolling with Ctrl, which is how a trackpad's pinch arrives.

Letting go of the left button ends its work, even if another button is down. Dig lays its trench then, and the rest of a drag on the field looks around. The wheel and the ball are let go at that moment too.

A touch that began on the field never presses a button, even one that appears under it.

A pinch stops the tool. A finger on the cut's panel, the title or the paint's words, but not on a button, counts toward one as a finger on the field does. Alone it does nothing, even when it's the last of a pinch to lift. A finger on a button, the wheel, the ball or the slider leaves another free to use a tool.

The pointer turns the wheel only once it has been more than 4 pixels from where it was pressed, and only while it's outside the dark middle. So a click never turns a paused wheel that's standing, and crossing the middle adds no turn. Holding the wheel anywhere stops it.

These are the limits:

- The second click of a double click on "Wash off" or "Fill in" reaches the field.
- A first finger works the tool if the second comes more than 150 ms later. It stops when that lands, and Dig still lays no trench.
- Windows under 320 by 568, either way up, forced colors and enlarged text aren't catered for.

## Digging and painting

Both tools only look, and both work while the wheel is paused. Neither is kept over a reload. A cell counts as 10 cm.

**Dig.** A drag lays a straight trench from A, at the press, to B, at the release, cut short at 6 m. A tap, U or a drag under 1 m lays one of 3 m from left to right, centered on the press. A pinch lays none. A new trench replaces the old, and "Fill in" or Escape removes it. While the dialog is open, Escape closes only that. It stays on its ground, and may cross the field's sides.

A panel shows the cut, with A at the left, and trails the field by a quarter of a second at most.

- It has the stone of each stony cell that the line crosses, with its lichen and its paint.
- The surface shows the domes, and leans as the ground does from A to B. Neither is to scale.
- Frozen ground takes up the frost's share of the soil's depth. It grows down from the surface in the cold. In the warmth it thaws from the surface, and its bottom stays where the winter left it.
- The ice is as thick as each cell's heave, so some of it outlasts the frost.
- Soil is shown as damp if it has enough water to heave, and otherwise as dry.
- The words give the mean frost of the stony cells that are crossed, and of the others, to the nearest percent. Each cell counts once, however little of it is crossed.

**Paint.** Each stone whose cell's center comes within 30 cm of the pointer gets a dab, all along a drag. There's paint for 300. They're painted in the order that the pointer reaches them, and nearest first among those that it reaches together. "Wash off" or W removes all paint and trails.

An arrow runs from where a stone was painted to where it lies, by the shortest way. Only the frost lengthens it. If Scatter, Sweep or Jumble moves the stone, its trail starts afresh where it lands. The words count the stones that lie away from their trail's start, and give the longest trail to the nearest 10 cm.

## Putting the painted stones back

"Put back" or B returns the painted stones to where their trails start, at once, at any pace and in any season. They glide there by the shortest way, and arrive bare, with their paint and no trails. A painted stone that hasn't shifted is left alone. The frost then works on them as on any other stone.

It only moves stones, so the ground, the date, the pace, the slope, the rain, the chosen tool, the view and the trench stay as they are. It doesn't undo Scatter, Sweep or Jumble, since those start a trail afresh. The button shows whenever "Wash off" does. While no stone has shifted, it's disabled and B does nothing. Holding B down counts as one press.

The painted stones are all lifted at once, so those that lie on each other's starts all get back. But no two stones can share a cell, so some may have to make way:

- **An unpainted stone that lies on a start is nudged aside,** to the nearest soil that's left, and so is bare. No other unpainted stone moves.
- **Two trails can start in one cell,** if a stone was painted, or landed, where another had been. A stone that hasn't shifted keeps that cell, and otherwise the one that was painted first gets it. The other goes to the nearest soil that's left, and its trail starts afresh there. If that's where it already lies, it keeps its lichen.

## Its rules

These are proved of the field, which is 18,618 cells whose state is kept in whole numbers. They hold for any slope and any rain. A tick is one step of the field, and a year has 96. A tool here is Scatter, Sweep or Water.

- **Stones and soil only trade places.** There are always 5,600 stony cells and 13,018 of soil, and no two stones share a cell, whatever the frost or a hand does.
- **Ground heaves only where it's damp and freezing.** A cell's ice swells, and its dome rises, only if its water is above the damp level, the air is below zero and its frost is going deeper. There the ice does swell, unless it's at its limit. Neither grows in the warm half of the year, or because of a tool or a jumble.
- **A dome comes from heave alone.** The dome is the height that's handed to the picture. It starts level, and never rises in a tick by more than that cell's own ice does.
- **Frost enters stones fastest.** Air that's below zero deepens the frost in every cell that isn't frozen through, and no other air does. After such a tick, a stony cell is frozen through, or else deeper than any cell of soil that had no head start. A head start is more frost in the cell itself or in its six neighbors together, since frost creeps out from the stones.
- **Frost moves a stone one cell at most in a tick,** and only if the ice under it is swelling or the ground there is thawing. So no stone stirs in winter on ground that's dry or frozen through, or in summer on ground that has thawed.
- **A stone loses its lichen only when it moves.** After a tick, one use of a tool or a jumble, a stone that's in a new cell is bare. Any other has the lichen that it had, plus one for a tick above zero, up to a limit. That includes a stone that's jumbled back to where it lay.
- **Each tool keeps to its own job.** Watering moves no stone and dries no ground, and scattering and sweeping leave the ground as it was. No tool or jumble changes the frost.
- **No tick, tool or jumble panics.**

These are proved of Dig and Paint:

- **Digging and painting only look.** Painting and washing off change nothing but the paint, and making a cut changes nothing. That the field then runs just as it would have without them, until you put stones back, is only tested.
- **A cut has what the field has.** Each of its cells has the field's own frost, ice, dome and water, and the stone that lies there, if any, with its lichen and paint. Which cells the line crosses is only tested.
- **Soil that a cut calls damp heaves whenever it's freezing,** unless its ice is at its limit, and soil that it calls dry never does.
- **Only the frost lengthens a trail.** After a use of a tool or a jumble, the same stones are painted. One that's in a new cell has no trail, and any other has the trail that it had. A tick changes neither which stones are painted nor where their trails start.
- **At most 300 stones are painted, and none twice.** Painting leaves the old dabs and trails as they were, gives a new dab no trail, and never panics. Washing off leaves none. Which stones a stroke reaches, and in what order, is only tested.

These are proved of putting back:

- **It only moves stones.** The frost, ice, domes, water and time of year are as they were. There are still 5,600 stones, each in a cell of its own. One that's in a new cell is bare, and any other has the lichen that it had.
- **Each painted stone ends on its start, unless it shares that start.** It gives way only to a painted stone that hadn't shifted, or was painted before it. One that hadn't shifted stays where it is.
- **An unpainted stone that lay on a start moves,** and no other unpainted stone does.
- **The same stones are painted afterward,** and none has a trail.
- **It moves nothing if no stone has shifted,** and it never panics.

A stone that gives way, painted or not, is proved to get a cell of its own. That this is the nearest soil is only tested.

All of those proofs are about the engine, one tick or use at a time. They reach as far as the stones, domes, trails and cut that it hands to the picture. That each press reaches the engine as it should, and that the picture gets the right frost and water, is only tested. What you see also differs from the field in these ways:

- A frame can hold several ticks or uses. So between frames a stone may go further than one cell, or leave and come back. That counts as a move, so it's bare without seeming to have stirred.
- The picture eases toward each new height and place, and blends neighboring cells. The drawn domes trail the field by about a quarter of a second at any pace, so at Hurry some of their rise shows in the warm half of the year.
- A pool is drawn where the water is, but its shore is rounded and bent by a cell or so, to hide the honeycomb.
- The mud's edge is frayed by a cell or two where it meets open moss, so that meltwater and poured water leave no disc.
- A cut's surface and frost blend from one cell to the next, so a dome's foot may reach half a cell into dry soil. Its ice doesn't blend, and stops where the damp soil does.
- A trail goes straight to its new length, while the stone takes a moment to glide there.
- The stones lie on a low bank of gravel, which follows them in any season. It isn't heave.
- Behind the domes is a hidden strain, which is the heave spread over the neighbors. It sucks in water and limits the dome's height. It may grow in any season and under dry ground, but it's never drawn and pushes no stone.

Of the picture, it's proved that the color chosen for a stone's lichen follows the ages above, and that a stone with more lichen never gets a younger one. That it's drawn in that color is only tested, on each of the 5,600 rocks. The light still tints it, most of all under the aurora.

Of the controls, it's proved that P chooses Play if the wheel is paused and standing, and otherwise chooses Pause and takes all of the wheel's speed away. That the wheel then stays put is only tested.

These are only tested:

- That domes do rise in the running field, and that stones do move: off the domes, toward other stones, and back a little in the thaw.
- How water and strain spread, and that the cells that count as neighbors lie side by side.
- The patterns, after 12 years. Round rings form on the flat with the rain at 0 or 50, and a net at 100, each from at least three seeds. Rings stretch downhill on a 10° slope, and give way to stripes at 20°. Rings that have already formed stretch, give way or join into a net too. Each of those slopes is tried from several seeds, facing at least five ways, both along the honeycomb and across it. At 5° the stretch is too slight to tell from chance, and isn't tested.
- That a field still changes after 80 years, from one seed.
- That the tools and the jumble do anything, where they put stones and water, and what else the wheel, the dish, the keys and the camera do.
- That the picture keeps the rules too. A still stone shows its lichen in every season. At Play, no drawn dome visibly rises from a second after the air turns warm until the next frost.
- All that's under "Gestures", in Chromium's emulation of a phone, a mouse and a trackpad. No test tries a real device, the browser's own zoom, or the limits other than the 150 ms.
- Where a gesture lays a trench or paints, the words about both, and that the panel fits eleven sizes of window, down to 320 by 568 pixels either way up.
- That a cut's picture keeps up with the field, thaws from the top, leans and is mirrored, and that dabs and trails are drawn where they belong.
- When "Put back" and B work, and that they leave the year, the pace, the slope, the rain, the chosen tool, the view and the trench alone. Also that a stone glides back the short way, that the arrows, the words and the cut follow, and that both buttons fit a phone and keep still as the words change.
- The rest of the picture. Tests read its pixels to find stones, lichen, domes, moss, mud and its edge, pools and their shores, hoar, snow, flowers, flakes, rain, the aurora and the fox. They use a software GPU, and the page hasn't been tried on a real one.

The limits in patterns.tests were met from each of 24 seeds. Those on rings and nets in field.tests are stricter, and only a third to two thirds of seeds meet them, since one missing stone opens a wall. If a change fails only those, compare many seeds before and after it.

Rings last for centuries on the flat, but may fray over a century on a slope, and leveling the ground mends few of them. The field isn't saved, so a reload brings back the opening one, and a jumble can't be undone.

Moss, flowers, snow and the fox are only for show, and don't affect the rules.

## The code

It's in site/src. rules/ has the field and no drawing. There field.stet is the place to start, and laws.stet says what's proved of it. trench.stet, cut.stet and paint.stet have the two tools that only look, and putting_back.stet chooses where each stone goes when the painted ones are put back. engine.stet runs those rules as Wasm. scene/ draws them, controls/ has what a person touches, and world.stet keeps the field in step with the controls.

The page uses Stet's look, icons, dialog, tooltips, shortcuts and gestures. It leaves out extra/zoomable, which is for a picture that has edges and is panned by dragging. This field has no edges, and a drag works the tool. The cut's panel isn't a dialog's Sheet, which is modal and would stop the controls from working. That the paint has run out isn't a toast, since it has to stay until the paint is washed off.
