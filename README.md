# Split the Flattened Lunch

A steamroller has gone over Mo and Bert's lunch, and you have to find the one cut that halves every food. Four dishes are bread and cheese, for a straight knife. Four more add pickle, and a round cutter called the ring.

The game is a web page written in Stet, whose pages are experimental. It has only been tried in Chromium. To start it, run this and open the address that it prints. It needs Node 22.15 or later.

    stet run --watch

## Your first round

1. Add `/?lunch=toast&seed=9` to the address, and watch the roller pass.
2. Set the **Angle** slider to 33.
3. Press **Cut and weigh**. You score 99, and win three stars.
4. Watch the green line sweep round to the page's own answer, and press **Next lunch**.

Most lunches need the cut moved too. Drag anywhere on the road to move it, drag an outer handle to turn the knife, and drag the rim to resize the ring. By keyboard, the arrows move, Q and E turn or resize, and C cuts. If you're stuck, switch on the **Bread guide** or press G, and it keeps the bread halved for the price of a star.

## Rules that must always hold

1. Every cut weighed with the guide on gives each worker at least 446 crumbs of bread, and is scored like any other.
2. A round in which the guide was ever on never earns three stars.
3. Looking back and switching the guide never spend, return or alter a try, and no round weighs the same cut twice.
4. Every link goes on serving the same lunch, every cut keeps its score, and saved stars are kept.
5. With a try picked, the green line never ends more than 90 degrees from that try's knife.
6. Which way round the green line is shown never changes a try, its score or the stars.
7. A double press of a button under the road, or of the guide's switch, does just what one press does, however the page is scrolled.
8. The page shows the lunch that's in play, and the stars that you've really earned.

## The other rules

### Shares and scores

- Each food is whole crumbs of equal weight: 900 of bread, 600 of cheese and 300 of any pickle. Covered crumbs count, and a dark crust shows where the bread ends under the other foods.
- Mo gets what's inside the ring, or on the left of a knife that points down the screen. She also gets a crumb that's exactly on the cut.
- A food's score is its smaller share as a percentage of a true half, rounded down. A cut gets its worst food's score. A score of 92 wins, so each worker needs at least 46% of everything.
- After each cut, the verdict names the least fair food, who got more of it, and by how many crumbs. That's the food whose smaller share is the smallest part of its total, however slight the difference.
- A worker complains only when they have under 46% of something, and then about the food that they got the smallest part of.
- On an exact tie, for the verdict or a complaint, bread comes before cheese, and cheese before pickle.

### Tries and stars

- You get three tries with the knife, and five with the ring. **Show answer** gives up the rest. Nothing asks before ending a round: not that button, a reload or a press on a dish.
- A repeated cut is refused at no cost, and the page says which try it was. Sliding the knife exactly along its own length doesn't make a new cut. Half a turn does, since it swaps the shares.
- A win earns three stars at the first try, one at the last, and two in between. Once the guide has been on in a round, a win earns one fewer, but at least one. The browser keeps your best for each dish.

### Lunches and links

- Every dish is open from the start, and is flattened afresh each time it's picked. Without a link, a visit or a reload serves the first dish that you haven't won.
- Every lunch can be won by the keys alone, and none without moving the tool. The guide's own shift counts as a move, even if it happens to win.
- The link button copies an address that serves the very same lunch, which may be replayed for stars.
- An address that has a lunch or a seed, but doesn't name a lunch, gets what a plain visit would, and nothing is guessed. The panel says so until another lunch is served.

### The bread guide

- The guide starts off at each lunch, and can be switched while there's a try left. Switching it ends a drag, and switching it off leaves the tool where it is.
- Its switch says "Costs a star", or "Free now" at the last try, when a win earns one either way. Once it has been on, it says "Paid for".
- While it's on, the tool gives each worker 450 crumbs of bread, give or take four. The same angle or center always gives the same cut. Nothing is weighed until you cut.
- With the knife you choose only the angle, in whole degrees, by any drag, the slider, or Q and E. The arrows don't move it, unless the slider has the focus. To part a row of crumbs, the guide may tilt it by up to a tenth of a degree.
- With the ring you choose only the center, by any drag or the arrows. The slider shows the radius but is disabled, and Q and E do nothing. Where no ring can halve the bread, the nearest size is shown, the page says why, and a cut is refused at no cost.

### Looking back

- Pressing a used try's box picks it, and a new cut picks itself. The verdict, workers, scales and dashed mark are all about the picked try.
- While there's a try left, the press also switches the guide off, and puts the tool exactly on that cut.
- Once the answer is shown, the press changes only the verdict, the dashed mark, the "was" figures and which way round the green line is. It does so at once, and neither restarts nor ends the sweep.

### The answer

- Once you've won, run out of tries or asked for the answer, a green cut sweeps to a fair one, and keeps the bread halved all the way. The tags, tints, workers, scales and graph follow it as it's shown.
- Where a green line would break rule 5, the whole sweep is shown half a turn round, and Mo and Bert change sides. What counts is the picked try's exact direction, not the slider's whole degree or where the knife was left. No other sweep is turned, so a ring's never is.
- To the eye, a turned sweep takes the same path, turns the same way, lasts as long and ends in the same place. **Skip ahead** and **Watch again** keep the same way round.
- Turning swaps the two shares exactly. A crumb on the line would be Mo's either way round, so there the turned line shifts by a hair to give it to Bert.

### Presses

- While you have a try left, moving the cut ends the roller or the weighing at once.
- A press is double if the browser counts it so, however slow it is. So is a second press within half a second, or 0.7 seconds by finger, unless the tool has moved in between.
- At the guide's switch, a mouse is judged only by the browser's count. Two separate clicks switch it twice however quick they are, and so do two presses of G.
- Holding C or G down counts as one press.

### The screen

- A press leaves the controls where they were under your finger, however the page is scrolled. Where the page would get shorter, it keeps blank room at its foot until you scroll up.
- A 390 by 800 phone shows the road, the controls and the verdict together, with the scales below them.
- In a high-contrast theme, earned stars and Mo's share of each seesaw are solid. The other stars and Bert's share are hollow.
- If the browser restarts its graphics, the picture comes back by itself, and the round goes on as it was.

## Limits

- Lunches that hardly overlap are served. In about one in a thousand, five crumbs of cheese or fewer are on the bread, and in `/?lunch=ploughmans&seed=603740` none are.
- The page freezes briefly while a lunch is made. One of the hardest, `/?lunch=club&seed=501982`, takes nearly two seconds in a development build.
- A cut that differs from a weighed one by less than the slider shows is a new cut.
- The letter keys need a Latin layout.
- The notice that saving failed can cover the buttons until it's dismissed.
- On a phone, the handles can hide Mo's tag on the smallest rings.

## How it's checked

    stet prove
    stet test           # needs Chromium
    stet test --scripts # also runs test/, which needs Python 3

### What's proved

The proofs cover the rules of play for every lunch and cut, within one round, but not the page that follows them. They don't rule out a crash or a hang, and only cut.stet is proved never to panic.

- Rules 2, 3 and 5 hold. Picking a try or showing the answer never changes a try or the stars. Rule 6 follows, since the way round is worked out from the picked try and never stored.
- Each crumb goes to the worker that the rules name, and a food's shares count those crumbs and add up to its total. A line that pivots clear of the road's edge has road on both sides (cut.stet, scales.stet).
- The scores, the win, the least fair food and the complaints are as the rules say, ties included. A worker is pleased exactly when the cut wins (scales.stet, mood.stet).
- A round is over exactly when it's won or out of tries, and then takes no cut. Each cut spends one try, picks it and keeps its true weighing, and no try is given back (round.stet, play.stet).
- While you're aiming, any cut that divides the road in a new way is taken, unless rule 1 forbids it. None is taken at any other time. The answer comes unasked only when the round is over, starts with the sweep, and ends all cuts and stars (play.stet).
- Only a win earns stars, and as many as the rules say. Adding a round to your record keeps its dish's better result, and changes no other. Your first unwon dish is the earliest with no stars (round.stet, record.stet).
- The guide starts off, can be switched only while there's a try left, and then goes off when you look back. The same whole degree or center gives the same cut. It never moves a ring's center, and finds a size within its four crumbs if there is one (play.stet, guide.stet).
- A sweep is turned only where rule 5 needs it. It then has the same lines in order, each pointing the other way, with no room for a crumb between its old and new places. Every crumb changes hands, so no line's score changes (way_round.stet, half_turn.stet).

### What's checked as it runs

A round checks each guided cut against rule 1, and it's proved that none is weighed without passing.

The kitchen checks each lunch, and makes another if it fails. It's proved that none is served without passing these checks, but not that one ever passes (kitchen.stet, lunch.stet).

- It's the dish that was ordered, with each of its foods once and all of their crumbs.
- Its answer is a cut for that dish's tool, scores 98 or more, and gives each worker some of every food.
- The resting cut loses, and some run of key presses wins. This takes what a press does, `aim.nudged`, as given.
- Every cut in its sweep halves the bread exactly. The first loses, and the last is the answer.

The page would panic if a line made from an angle had no direction, if a knife's sweep held a ring, or if a line that has to shift left Bert no road.

### What's only tested

Everything that the page shows and does is only tested, including rules 4, 7 and 8, the words, the pointer, the keys, links and saving. So are these:

- The kitchen finishes, and the roaming ring keeps the cheese fair, on 12 seeds of each dish. For one seed of each, some cheese lands on the bread, and a link's lunch is pinned.
- The guided knife keeps its angle, halves the bread at every degree and wins at one, on 12 seeds of each knife dish. The kitchen doesn't check that a lunch can be won with the guide on.
- A drag and the slider reach any cut that the keys can, and a turned line shifts by a tenth of a millimeter at most.
- A saved record that can't be read counts as no stars.

Each control is pressed in each of its jobs, by mouse, finger and key, and on five screens. The graphics are restarted in every phase of a round. Touch, contrast themes and the GPU are emulated.

## The files

These are in site/src. A view's styles are in the .css file beside it, and site/style.css has what they share.

| Job | Files |
|-|-|
| Geometry and weighing | cut.stet has exact cuts, and vector.stet has smooth geometry. scales.stet weighs and scores, and mood.stet says how the workers take it. |
| Making a lunch | menu.stet lists the dishes, and order.stet names a lunch. spill.stet flattens it, line_search.stet and ring_search.stet find its answer, and reach.stet finds keys that win. lunch.stet checks it, and kitchen.stet runs them all. |
| The rules of play | round.stet has the tries and stars, play.stet has the phases, and record.stet has your best results. aim.stet moves a cut, and guide.stet fits it to the bread. way_round.stet decides whether to turn the sweep, and half_turn.stet turns a line. |
| The page's state | game.stet has the lunch in play. link.stet reads the address, saved_stars.stet keeps the record, animation.stet runs the clock, drag.stet tracks the pointer, and sweep.stet places the green cut. |
| Input | keys.stet has the keys, presses.stet takes a double press as one, and scrolling.stet keeps the page from shrinking under a finger. |
| Views | app.stet lays out menu_bar, help, stage, stars, controls and panel. The panel holds commentary, balances, workers and chart. paint/ draws the stage's canvas. |

The line's sweep is the search itself. The ring's is traced backward from the answer, so it leaves out the dead ends.

Each .tests file is named for its subject. That's the module beside it, or else a rule, as in looking_back.tests, repeated_cuts.tests and layout.tests. Their helpers are in support/. The spec functions, the count in support/recount.tests and the `Model` in play.tests are second opinions, so keep them apart from the code that they check.

The scripts in test/ drive Chromium for what a page test can't do, such as restart the graphics, force the colors or refuse the clipboard. To run just one, use `stet build --dev`, and then `SITE=site/tmp/site test/high_contrast.py`.

The page uses Stet's look, icons, dialog, shortcuts, toasts and tooltips. It leaves out these parts:

- extra/gestures and extra/zoomable pan and zoom a picture, but here the picture stays still while a tool turns.
- extra/data_table is for rows and columns, and the scales are two or three tilting seesaws.
- A toast isn't used for a damaged link, since it can cover the buttons, and the page can't take it down.
- widgets/tabs would take the arrow keys, and each press would throw away the lunch in play.
