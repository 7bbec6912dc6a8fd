# Stones Sorted by Frost

A patch of Arctic ground, seen from above and drawn by WebGPU. Each autumn, frost runs in through the stones and creeps out into the soil. Damp soil swells into domes, which suck in more water and shove the stones aside, until they lie in rings. Lichen turns the stillest stones green, then yellow, then orange. A year takes 24 seconds, and brings snow, an aurora, meltwater, flowers and a fox.

- **Spin the wheel** clockwise to turn the seasons, or pause or hurry them.
- **Drag the ball** to tilt the ground. Rings stretch on a gentle slope, and become stripes on a steep one.
- **Turn up the rain** to join the rings into a net.
- **Scatter, sweep or water** with the pointer. Scattered stones fly in from elsewhere in the field.
- **Jumble** the whole field, and watch it sort itself again.
- Scroll or pinch to zoom, and drag with the right button or two fingers to look around. The ⓘ button lists the keys.

To run it:

    stet run      # serves it at http://127.0.0.1:8080
    stet prove    # proves the rules
    stet test     # takes a few minutes, since it draws in software

## Its rules

These are proved of the field, which is 18,618 cells whose state is kept in whole numbers:

- **Stones and soil only trade places.** There are always 5,600 stony cells and 13,018 of soil, and no two stones share a cell, whatever the frost or a hand does.
- **Ground heaves only where it's damp and freezing.** A cell's ice swells, and its dome rises, only if its water is above the damp level, the air is below zero and its frost is going deeper. The dome is the height that's drawn and that pushes the stones, and it never rises by more than that cell's own ice does. Neither grows in the warm half of the year, or because of a tool.
- **A stone loses its lichen only when it moves.** After a tick or a use of a tool, a stone that's still in its cell has at least the lichen that it had. A move leaves that stone bare, and changes no other. Jumbling moves each stone several times, so one may land bare where it began.
- **Frost enters stones fastest.** In the same freezing air, and from the same start, a stony cell freezes deeper in a tick than a cell of soil, until it's frozen through.

These are only tested:

- That damp ground does heave in the running field, and that stones do move: off the domes, toward other stones, and back a little in the thaw.
- That rings form on the flat, nets in heavy rain and stripes on a slope, and that a field still changes after 80 years. Each is tried from one seed.
- That lichen counts the warm ticks since a stone last moved.
- What the tools, the wheel, the keys and the camera do.
- The picture. Tests read its pixels to find stones, lichen, moss, mud, pools, hoar, snow, flowers, flakes, rain, the aurora and the fox. They use a software GPU, and the page hasn't been tried on a real one.

Moss, flowers, snow and the fox are only for show, and don't affect the rules.

## The code

It's in site/src. rules/ has the field and no drawing, and field.stet is the place to start. engine.stet runs those rules as Wasm. scene/ draws them, controls/ has what a person touches, and world.stet keeps the field in step with the controls.

The page uses Stet's look, icons, dialog, tooltips, shortcuts and gestures. It leaves out extra/zoomable, which is for a picture that has edges and is panned by dragging. This field has no edges, and a drag works the tool.
