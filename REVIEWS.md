# Reviews

## 2027-01-08, after "Put back" (cdea502)

One small bug, in the mouse's handling. I found none in the field's rules or in putting back.

### The bug

**A tool goes on working after the left button is let go, if the right one is down by then.**

- **Input:** In the opening field, press P and then 2. Press the left button near the left of the field, press the right button too, and let go of the left. Now drag across the window with just the right button, as someone might who goes from sweeping to looking around.
- **Right answer:** Sweeping stops when the left button is let go, and the drag moves the view. README.md and the dialog both say that a drag with the right button looks around.
- **What it did:** The view stayed still, and Sweep cleared a lane through every ring on the way, which can't be undone. With Paint chosen on another field, the same gesture took "13 painted" to "152 painted". A drag with the right button that starts with no button down is fine.

### For the owner to decide

1. **Should a double click on "Wash off" or "Fill in" reach the field?** The first click removes the button, so the second works the chosen tool on the ground behind it. Pause, jumble, press 5 and U, and double-click "Wash off" in a window of 900 by 600: "10 painted" becomes "11 painted", somewhere else. With Dig chosen, a double click on "Fill in" leaves a new trench. A double click on "Put back" is harmless.
2. **May putting back strip the lichen from a stone that you never painted?** README.md says so, and the ticket is silent. Pause, press 5 and U, tilt 20° toward you, hurry ten years and press B: one unpainted stone that was yellow or orange is nudged, and is bare. With 247 painted, after 30 years on that slope in heavy rain, 18 were nudged by up to 26 cm, and 12 of them were yellow or orange.
3. **May a painted stone lose its start for good?** README.md says so, but the ticket says that the stones return to their starts, and it takes little. Pause, press 5 and U, hurry ten years, and press U again and then B. Two of the 20 stones end 10 cm from where they were painted, and their trails start there from then on. The words are just "20 painted, 0 shifted".
4. **Must the cut be readable in a window smaller than 320 by 568 or 568 by 320?** README.md stops there, but a phone's browser takes some of the screen for its own bars. With a trench open and the paint run out, the cut's picture is 34 pixels high at 640 by 280, 30 at 320 by 454, and 24 at 568 by 270. At 533 by 320 it's 8, even with no paint. At 480 by 320 the panel collapses, its words and key lie over the dials, and the paint's bar overlaps the title.
5. **Should a slow pinch work the tool?** With Paint chosen, a second finger that landed a quarter of a second after the first left 10 stones painted. Two fingers that landed together painted none.

### What was tried

- **The built page, in Chromium with a software GPU,** by mouse, touch and keys, with its frames stepped by hand. The words of the ticket's first four cases were right, before B and after it. I also tried keys with the dialog open and with the focus in odd places, scrolling the dialog, drags that end on a control, a cancelled touch, B while the GPU was lost, 38 sizes of window, painting and digging at the field's corner and 600 m away, and a century at 20° in heavy rain. 2,500 random keys, presses and frames brought no panic.
- **The engine, from tests that aren't committed.** Three runs of 400 random acts across the field's corner mixed ticks, tools, slopes, rain, jumbles, paint, cuts and putting back. Each putting back kept the count of stones, the frost, water and domes, the paint and the rule for lichen, and moved just the stones that README.md says. That held with a heap scattered on the starts too. No cut repeated a cell, or missed one that its line was in for more than about a centimeter.
- **Not tried:** a real GPU, a real phone, or any other browser.
