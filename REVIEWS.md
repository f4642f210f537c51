# Reviews

## 2027-01-08, at b3effce

Two small bugs, both in double presses. Neither costs a try or a star. I found no fault in the weighing, scores, stars, guide or green line.

### Bugs

README.md says, "A double press of a button under the road counts as one press."

1. **On a phone that's scrolled down, a double tap also moves the tool.**
   - Input: on a 412 by 915 touch screen, open `/?lunch=toast&seed=9`, let the roller pass, and scroll to the foot of the page. Tap twice, 200 ms apart, at (248, 321), which is on **Cut and weigh**.
   - Right answer: one cut, with the knife still at 90 degrees. That's what a single tap gives, and a double tap on a page that isn't scrolled.
   - What it did: it cut once, the controls dropped by 32 pixels, and the second tap worked the slider. The knife jumped to 323 degrees.
   - Likewise, at `/?lunch=pickled&seed=14`, a double tap at (248, 251) took the ring from 150 mm to 329. On a 390 by 800 phone at the toast link, cut, show the answer and scroll to the foot: a double tap on **Another helping** at (234, 177) left the new lunch's knife at 333 degrees.
   - The guide's switch slides under the finger too. A quick second tap there is ignored, but one about half a second later switched it on, which costs a star.

2. **A slow double click on Show answer skips the sweep.**
   - Input: at `/?lunch=toast&seed=9`, double-click **Show answer** with 650 ms between the clicks, as a mouse that's set to a slow double click allows. I sent the second with a click count of 2.
   - Right answer: the sweep plays. The same double click on **Another helping** counts as one press.
   - What it did: it jumped to the end, and the button said **Watch again**. On **Skip ahead**, the same double click started the sweep over.

### For the owner to decide

These look deliberate, or README.md already names them, but could hurt a player.

- A double click on the bread guide's switch leaves it off and "Paid for", so the star goes for nothing.
- The guide sometimes wins unaided. At `/?lunch=sandwich&seed=3`, G and then C score 99 for two stars. By my count that's about 12% of sandwiches, 7 or 8% of deckers and platters, and up to about 3% of the other dishes.
- Reloading a link forgets the tries, the guide and the answer, so it can then earn three stars.
- If the saved record is damaged, every dish shows no stars, and the page doesn't say why. The next win saves over it, though the old text is kept under `record.unread`. I only got there by editing it.
- A link with a full stop or a space after its seed, as in `/?lunch=club&seed=9.`, serves some other lunch without saying so.
- The freeze at `/?lunch=club&seed=501982` is 0.8 s in an optimized build, and 3 s with the processor slowed four times.

### What I tried

All of the play was on the built page in Chromium, by mouse, touch and keyboard.

- 362 random rounds of keys, slider, guide, looking back and showing the answer, with 1,022 cuts and 112 wins. The shares, scores, blame, refusals, stars and the green line's way round all matched a separate model.
- 4,000 lunches, outside the page and recounted. Every sweep keeps the bread halved, starts on a loss and ends at 98 or more. The guided knife halves the bread at every degree, each lunch has a guided win, and no turned line shifts by over 0.1 mm.
- Changing the picked try about 60 times in one sweep, which kept the bread at 450 and still took five seconds.
- A copied link, odd and extreme seeds, two tabs, Back, and storage that's full or damaged.
- Double presses, a held Enter, two fingers, a right click in a drag, reduced motion, a slow processor, and screens from 320 to 1,366 pixels wide.
