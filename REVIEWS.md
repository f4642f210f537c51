# Reviews

## 2027-01-08, at b3effce

Two small bugs, both in double presses. Neither costs a try or a star. I found no fault in the weighing, scores, stars, guide or green line.

### Bugs

README.md says, "A double press of a button under the road counts as one press."

1. **On a phone that's scrolled down, a double tap also moves the tool.**
   - Input: on a 412 by 915 touch screen, open `/?lunch=toast&seed=9`, let the roller pass, and scroll to the foot of the page. Tap twice, 200 ms apart, at (248, 321), which is on **Cut and weigh**.
   - Right answer: one cut, with the knife still at 90 degrees. That's what a single tap gives, and a double tap on a page that isn't scrolled.
   - What it did: it cut once, the controls dropped by 32 pixels, and the second tap worked the slider. The knife jumped to 323 degrees.
   - Likewise, at `/?lunch=pickled&seed=14`, a double tap at (248, 251) took the ring from 150 mm to 329. On a 390 by 800 phone at the toast link, cut, show the answer and scroll to the foot: a double tap on **Another helping** at (234, 177) left the new lunch's knife at 333 degrees.
   - The guide's switch slides under the finger too. A quick second tap there is ignored, but one about half a second later switched it on, which costs a star.

2. **A slow double click on Show answer skips the sweep.**
   - Input: at `/?lunch=toast&seed=9`, double-click **Show answer** with 650 ms between the clicks, as a mouse that's set to a slow double click allows. I sent the second with a click count of 2.
   - Right answer: the sweep plays. The same double click on **Another helping** counts as one press.
   - What it did: it jumped to the end, and the button said **Watch again**. On **Skip ahead**, the same double click started the sweep over.

### For the owner to decide

These look deliberate, or README.md already names them, but could hurt a player.

- A double click on the bread guide's switch leaves it off and "Paid for", so the star goes for nothing.
- The guide sometimes wins unaided. At `/?lunch=sandwich&seed=3`, G and then C score 99 for two stars. By my count that's about 12% of sandwiches, 7 or 8% of deckers and platters, and up to about 3% of the other dishes.
- Reloading a link forgets the tries, the guide and the answer, so it can then earn three stars.
- If the saved record is damaged, every dish shows no stars, and the page doesn't say why. The next win saves over it, though the old text is kept under `record.unread`. I only got there by editing it.
- A link with a full stop or a space after its seed, as in `/?lunch=club&seed=9.`, serves some other lunch without saying so.
- The freeze at `/?lunch=club&seed=501982` is 0.8 s in an optimized build, and 3 s with the processor slowed four times.

### What I tried

All of the play was on the built page in Chromium, by mouse, touch and keyboard.

- 362 random rounds of keys, slider, guide, looking back and showing the answer, with 1,022 cuts and 112 wins. The shares, scores, blame, refusals, stars and the green line's way round all matched a separate model.
- 4,000 lunches, outside the page and recounted. Every sweep keeps the bread halved, starts on a loss and ends at 98 or more. The guided knife halves the bread at every degree, each lunch has a guided win, and no turned line shifts by over 0.1 mm.
- Changing the picked try about 60 times in one sweep, which kept the bread at 450 and still took five seconds.
- A copied link, odd and extreme seeds, two tabs, Back, and storage that's full or damaged.
- Double presses, a held Enter, two fingers, a right click in a drag, reduced motion, a slow processor, and screens from 320 to 1,366 pixels wide.

## 2027-01-08, a second look, at 1e5a364

Two more bugs, both in what the page shows. Neither changes a score or the saved stars. The code is the same as in the review above, so its two bugs still stand.

### Bugs

1. **If the browser restarts its graphics, the lunch vanishes and the round goes on without it.** A browser does that after a fault in the graphics driver, for example.
   - Input: in Chromium with an accelerated canvas, open `/?lunch=toast&seed=9` and cut at 50 degrees. Restart the graphics process, which I did by DevTools' `Browser.crashGpuProcess`. The canvas gets `contextlost` and then `contextrestored`. Press E twice, and then **Show answer**.
   - Right answer: the road and the food are drawn again. The browser has given the canvas back, there are two tries left, and nobody can aim without seeing the food.
   - What it did: the road went blank, with no message. After E, the knife came back with no food under it, away from the middle where it really was, and left a trail. The sweep was a smear of pink and blue, still with no food.
   - Cuts still spend tries. At `/?lunch=pickled&seed=14` on a 390 by 800 screen, E and C after the restart spent Cut 1 on an empty road.
   - A new lunch mends it, and so does a resize that changes the road's width. Only the resize keeps the round.
   - Without a GPU, start Chromium with `--enable-gpu --use-angle=swiftshader --enable-unsafe-swiftshader --ignore-gpu-blocklist --enable-gpu-rasterization`.

2. **In a high-contrast theme, every win shows three stars, and so do dishes that were never played.**
   - Input: with nothing saved, turn on forced colors, as Windows' contrast themes do. I emulated `forced-colors: active`. At `/?lunch=toast&seed=9`, cut at 50, 60 and 33 degrees.
   - Right answer: one star on the sign, since README.md gives a win "one at the last" try, and none under dishes 2 to 8.
   - What it did: it saved one star, but the sign showed three solid stars, all alike. So did each of dishes 2 to 8. In the menu, only the dish in play shows its true stars, in a light theme or a dark one.
   - The seesaws' beams vanish too, though their numbers stay.

### For the owner to decide

- A cut that looks the same as a weighed one can spend a try. At `/?lunch=pickled&seed=14`, press G, C and **Cut 1**, which says "Already weighed" at 221 mm. Press E, Q and C. The ring has the same center and still says 221 mm, but differs by a fraction of a millimeter, so it's taken as Cut 2 and scores 41 again.
- On a Russian keyboard layout, the Q, E, C and G keys do nothing.
- Where the browser blocks storage, a win brings up "Your changes couldn't be saved on this device". At 1,366 by 768, that covers the answer button and most of **Next lunch**.

### What I tried

All of it was on the built page in Chromium. Touch, the contrast themes and the keyboard layout were emulated. Apart from the above, I found nothing wrong.

- About 1,500 random steps, mostly mouse drags, with releases off the road, keys pressed in a drag, resizes, and 105 changes of dish at random moments. Nothing threw an error, no drag stuck, and each new round started clean. All 59 guided cuts that I read off the scales halved the bread.
- The help: keys pressed while it's open, and a double press on **Back to lunch** at 26 window sizes. In many of them it lies over the controls, but no press got through.
- Caps Lock, Ctrl+C, G while the slider has the focus, and dragging a handle away and back before cutting again.
- Back to a page that the browser hadn't kept, which doesn't switch the guide on again. A tab hidden in the middle of the sweep.
- Blocked storage, a refused clipboard, and links with extra or reordered parts.
- The ring's longest message on a 390 by 800 phone, and a phone on its side.
