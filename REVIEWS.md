# Reviews

Nothing below is still open. The three bugs and questions 6 and 7 have been fixed, and the owner settled the other questions with no change. README.md has the rules and the limits.

## 2027-01-08, after "Put back" (cdea502)

One small bug, in the mouse's handling. I found none in the field's rules or in putting back.

### The bug

**A tool goes on working after the left button is let go, if the right one is down by then.**

- **Input:** In the opening field, press P and then 2. Press the left button near the left of the field, press the right button too, and let go of the left. Now drag across the window with just the right button, as someone might who goes from sweeping to looking around.
- **Right answer:** Sweeping stops when the left button is let go, and the drag moves the view. README.md and the dialog both say that a drag with the right button looks around.
- **What it did:** The view stayed still, and Sweep cleared a lane through every ring on the way, which can't be undone. With Paint chosen on another field, the same gesture took "13 painted" to "152 painted". A drag with the right button that starts with no button down is fine.

### For the owner to decide

1. **Should a double click on "Wash off" or "Fill in" reach the field?** The first click removes the button, so the second works the chosen tool on the ground behind it. Pause, jumble, press 5 and U, and double-click "Wash off" in a window of 900 by 600: "10 painted" becomes "11 painted", somewhere else. With Dig chosen, a double click on "Fill in" leaves a new trench. A double click on "Put back" is harmless.
2. **May putting back strip the lichen from a stone that you never painted?** README.md says so, and the ticket is silent. Pause, press 5 and U, tilt 20° toward you, hurry ten years and press B: one unpainted stone that was yellow or orange is nudged, and is bare. With 247 painted, after 30 years on that slope in heavy rain, 18 were nudged by up to 26 cm, and 12 of them were yellow or orange.
3. **May a painted stone lose its start for good?** README.md says so, but the ticket says that the stones return to their starts, and it takes little. Pause, press 5 and U, hurry ten years, and press U again and then B. Two of the 20 stones end 10 cm from where they were painted, and their trails start there from then on. The words are just "20 painted, 0 shifted".
4. **Must the cut be readable in a window smaller than 320 by 568 or 568 by 320?** README.md stops there, but a phone's browser takes some of the screen for its own bars. With a trench open and the paint run out, the cut's picture is 34 pixels high at 640 by 280, 30 at 320 by 454, and 24 at 568 by 270. At 533 by 320 it's 8, even with no paint. At 480 by 320 the panel collapses, its words and key lie over the dials, and the paint's bar overlaps the title.
5. **Should a slow pinch work the tool?** With Paint chosen, a second finger that landed a quarter of a second after the first left 10 stones painted. Two fingers that landed together painted none.

### What was tried

- **The built page, in Chromium with a software GPU,** by mouse, touch and keys, with its frames stepped by hand. The words of the ticket's first four cases were right, before B and after it. I also tried keys with the dialog open and with the focus in odd places, scrolling the dialog, drags that end on a control, a cancelled touch, B while the GPU was lost, 38 sizes of window, painting and digging at the field's corner and 600 m away, and a century at 20° in heavy rain. 2,500 random keys, presses and frames brought no panic.
- **The engine, from tests that aren't committed.** Three runs of 400 random acts across the field's corner mixed ticks, tools, slopes, rain, jumbles, paint, cuts and putting back. Each putting back kept the count of stones, the frost, water and domes, the paint and the rule for lichen, and moved just the stones that README.md says. That held with a heap scattered on the starts too. No cut repeated a cell, or missed one that its line was in for more than about a centimeter.
- **Not tried:** a real GPU, a real phone, or any other browser.

## 2027-01-08, a second look (920cef4)

Two more bugs, both on a touch screen. I found none in the field's rules. The code hasn't changed since the review above, so its bug and its questions still stand.

### The bugs

Both were seen in Chromium's emulation of a phone, in a window of 390 by 750. Places are in pixels from its top left.

**1. Zooming in on the cut and then filling it in can put every control out of reach.**

- **Input:** Tap Pause, tap Dig, tap the field, and tap Paint. Spread two fingers on the cut's picture to see it closer, which makes the browser magnify the whole page (five times, here). Slide the panel until "Fill in" is near the top of the screen, with the title out of sight, and tap it. Now pinch to zoom out.
- **Right answer:** The controls come back, or never leave. README.md and the dialog both say that a pinch zooms, and no gesture should strand a visitor.
- **What it did:** The screen showed only a blurred patch of ground, 78 by 150 of the page's pixels, with no control on it. Three pinches, two drags and a double tap left the page magnified just as it was, and they painted 47 stones. I found no gesture that gets out, and a reload loses the field. A pinch on the panel does zoom out, before it's filled in.

**2. One touch with Dig or Paint can press the button that it has just brought up, and so undo itself.**

- **Input:** Pause, and choose Dig. With no trench open, tap the ground at (350, 120), where "Fill in" is about to be. Or choose Paint, and with nothing painted, rest a finger for a fifth of a second at (344, 487), where "Wash off" is about to be.
- **Right answer:** A trench of 3 m, since README.md says that a tap lays one. With Paint, "6 painted, 0 shifted", which is what a tap of a tenth of a second gives there.
- **What it did:** It left no trench and no paint, every time, since the same touch also clicked "Fill in" or "Wash off". For Dig, the patch that fails is about 50 by 30 pixels. It's there at 844 by 390 and 1024 by 768 too, near the top right corner. A mouse's click at (350, 120) lays the trench. This isn't question 1 above, which takes two clicks and goes from the button to the field.

### For the owner to decide

6. **Is it a pinch if one finger is on the cut's panel?** README.md says that a pinch lays no trench, but on an upright phone the panel ends just above the middle of the screen. With a trench of 4.1 m open, two fingers that landed together at (195, 300) and (195, 390) and spread apart replaced it with one of 3 m. With Paint chosen, they painted 15 stones.
7. **Should an unsteady click on the wheel's hub spin it?** Pause, and click the words in the wheel's middle, letting the mouse slip 2 pixels clockwise. Pause stays lit, but 2.6 years go by if the click is a pixel from the center, and 1 year if it's 10 pixels away. On the rim it's a fifth of a year. The wheel can't be turned back.
8. **Must the page work in high contrast, or with large text?** With the system's colors forced, the dish has no ball and the cut's key has no colors, though the picture keeps its own. With the browser's text at 24 pixels on a phone, the rim cuts off both ends of "Year 15".

### What was tried

- **The built page, in Chromium with a software GPU,** mostly with its drawing switched off between pictures. Besides the above, I tried a pen, Caps Lock, the number pad, digits typed with Shift, keys after using the rain slider, tooltips near the paint's buttons, leaving the page and coming back, and a frozen tab. Windows from 1 by 1 to 9,000 pixels wide, and huge scrolls, brought no panic. In over 500 sizes from 320 by 568 or 568 by 320 up, with a mouse and with touch, no control overlapped another or left the window.
- **Long and heavy use.** Memory leveled off over 20,000 frames and 320 years at Hurry, with a trench and paint. Digging and filling in 200 times left no key listeners behind. Rings came back after most of the view was flooded, and Sweep cleared a heap from a minute of Scatter.
- **The field, from tests that aren't committed.** Checks written apart from the claims found no break of the rules on counts, heave, domes, creep or lichen, nor of when the frost deepens. They ran on each tick of 20 years with random tools, jumbles, slopes and rain. Stones crept downhill on each of four slopes, in three rains. Closed rings or meshes formed after each of eight jumbles, spread through the year and with the rain from 10 to 90.
- **Not tried:** a real phone, a real GPU, or any other browser.
