# Split the Flattened Lunch

A steamroller has gone over Mo and Bert's lunch. Find the one cut that halves every food. Four lunches are bread and cheese, for a straight knife. Four more add pickle, and a round cutter.

It's a web page written in Stet, whose pages are experimental. It has only been tried in Chromium.

    stet run --watch    # serves the page, and needs Node 22.15 or later
    stet prove
    stet test           # needs Chromium
    stet test --scripts # also runs test/, which needs Python 3

## How to play

Drag anywhere on the road to move the cut. Drag an outer handle to turn the knife, or the rim to resize the cutter. Then press **Cut and weigh**. By keyboard, the arrows move, Q and E turn or resize, and C cuts.

If you're stuck, switch on the **Bread guide**, or press G. For the price of a star, it holds the bread halved while you hunt for the rest. Press a used try's box to look back at that cut.

Once you've won, run out of tries or asked for the answer, a green cut sweeps round to a fair one, and keeps the bread halved all the way.

## Rules

- Each food is whole crumbs of equal weight: 900 of bread, 600 of cheese, and in the last four dishes, 300 of pickle.
- Covered crumbs count like any other. A dark crust shows where the bread ends under the other foods.
- Mo gets what's inside the ring, or on the left of a knife that points down the screen. A crumb that's exactly on the cut goes to Mo.
- A food's score is its smaller share as a percentage of a true half, rounded down. A cut gets its worst food's score. 92 wins, so each worker has to get at least 46% of everything.
- After each cut, the page names the least fair food, and says who got more of it and by how many crumbs. That's the food whose smaller share is the smallest part of its total, however slight the difference.
- A worker complains only when they have under 46% of something, and then about the food that they got the smallest part of.
- On an exact tie, for the page or for a worker, bread comes before cheese, and cheese before pickle.
- You get three tries with the knife, and five with the cutter. Asking for the answer gives up the rest.
- A cut that's already been weighed in this round is refused at no cost, and the page says which it was. Sliding the knife exactly along its own length doesn't make a new cut. Half a turn does, since it swaps the shares.
- Nothing asks before ending a round: not a reload, a press on a dish, or **Show answer**.
- While you have a try left, moving the cut ends the roller or the weighing at once.
- A press leaves the controls where they were under your finger, however the page is scrolled. Where the page would get shorter, it keeps blank room at its foot until you scroll up.
- A double press of a button under the road, or of the guide's switch, counts as one press, and so does holding C down. It's double if the browser counts it so, however slow it is. So is a second press within half a second, or 0.7 by finger, unless the tool has moved in between.
- Every lunch can be won by the keys alone, and none without moving the tool. The guide's own shift counts as a move, even if it happens to win.
- A win earns three stars at the first try, one at the last, and two in between. Once the guide has been on in a round, it earns one fewer, but at least one. The browser keeps your best for each dish.
- Every dish is open from the start, and is flattened afresh each time it's picked. Unless you're at a linked lunch, a reload serves the first dish that you haven't won.
- The link button copies an address that serves the very same lunch. A linked lunch may be replayed, and earns stars like any other.
- If the browser restarts its graphics, the picture comes back by itself, and the round goes on as it was.
- An address that has a lunch or a seed, but doesn't name a lunch, gets what a plain visit would. The panel says so until another lunch is served. Nothing is guessed.
- In a high-contrast theme, earned stars are solid and the rest are hollow. On each seesaw, Mo's share is solid and Bert's is hollow.
- A 390 by 800 phone shows the road, the controls and the verdict together. The scales come below them.

The bread guide:

- It starts off at each lunch, can be switched while there's a try left, and costs no try. Switching it off leaves the tool where it is. A double click or tap switches it once, and so does holding G down. Two clicks that the browser counts as separate switch it twice, however quick they are, and so do two presses of G. Switching it ends a drag.
- The switch says "Costs a star", or "Free now" at the last try, when a win earns one either way. Once it has been on, it says "Paid for".
- While it's on, the tool keeps the bread halved: 450 crumbs each, give or take four. The same angle or center always gives the same cut. Nothing is weighed until you cut.
- With the knife you choose only the angle, in whole degrees, by any drag, the slider, or Q and E. The arrows don't move it, though they still work a slider that has the focus. Where it lies along a row of crumbs, the guide may tilt it by up to a tenth of a degree to part them.
- With the ring you choose only the center, by any drag or the arrows. The slider shows the radius but is disabled, and Q and E do nothing.
- Where no ring can halve the bread, the nearest size is shown, the page says why, and a cut is refused at no cost.

Looking back:

- Pressing a used try's box picks it, and a new cut picks itself. The verdict, workers, scales and dashed mark are all about the picked try.
- While there's a try left, the press also switches the guide off, and puts the tool exactly on that cut.
- Once the answer is shown, it changes only the verdict, the dashed mark, the "was" figures and which way round the green line is.

Which way round the green line is:

- If it would end pointing more than 90 degrees from the picked try's knife, the whole sweep is shown half a turn round, and Mo and Bert change sides. To the eye it takes the same path, turns the same way, lasts as long, and ends in the same place.
- It isn't turned at 90 degrees or less, or if no cut has been weighed, and a ring never is. What counts is the picked try's exact direction, not the whole degree that the slider shows, nor where the knife was left.
- The tags, tints, workers, scales and graph follow the line as it's shown. The verdict, dashed mark and "was" figures stay the try's own.
- Turning it swaps the two shares exactly, so the bread stays halved. A crumb that's on the line would be Mo's either way round, so there the turned line shifts by a hair to give it to Bert.
- Pressing another try's box applies this at once, and neither restarts nor ends the sweep. **Skip ahead** and **Watch again** keep the same way round.

These must always hold:

1. Every cut weighed with the guide on gives each worker at least 446 crumbs of bread, and is scored like any other.
2. A round in which the guide was ever on never earns three stars.
3. Looking back and switching the guide never spend, return or alter a try, and no round weighs the same cut twice.
4. Every link goes on serving the same lunch, every cut keeps its score, and saved stars are kept.
5. With a try picked, the green line never ends more than 90 degrees from that try's knife.
6. Which way round the green line is shown never changes a try, its score or the stars.
7. A double press of a button under the road, or of the guide's switch, does just what one press does, however the page is scrolled.
8. The page shows the lunch that's in play, and the stars that you've really earned.

## Limits

- Lunches that hardly overlap are served. In about one in a thousand, five crumbs of cheese or fewer are on the bread, and in `/?lunch=ploughmans&seed=603740` none are.
- The page freezes briefly while a lunch is made. One of the hardest, `/?lunch=club&seed=501982`, takes nearly two seconds in a development build.
- A cut that differs from a weighed one by less than the slider shows is a new cut.
- The letter keys need a Latin layout.
- The notice that saving failed can cover the buttons until it's dismissed.
- On a phone, the handles can hide Mo's tag on the smallest rings.

## What's proved

These hold for every lunch and every cut. They're about the rules of play: that the page follows them, draws them and saves your stars is only tested. Nor do they rule out a crash or a hang. Only cut.stet is proved never to panic.

What's said of tries, stars and the guide holds within one round. Reloading a link starts a new round on the same lunch, with every try and all three stars on offer again.

Sides and scores:

- Each crumb goes to the worker whose side it's on, judged by distances, and to Mo if it's exactly on the cut. A line that pivots clear of the road's edge has road on both sides (cut.stet).
- A food's two shares are the counts of its crumbs on each side, and add up to its total (scales.stet).
- A cut's score is that of its least fairly divided food. It wins exactly when both workers get at least 46% of every food (scales.stet).
- No food is divided less fairly than the one that's picked as least fair, and the cut's score is that food's score (scales.stet, round.stet).
- A worker complains exactly when they have under 46% of something, and never about one food while having a smaller part of another (mood.stet).
- On an exact tie, for the least fair food or for a complaint, bread comes before cheese, and cheese before pickle (scales.stet, mood.stet).
- A worker is pleased with a cut exactly when both have at least 46% of everything (mood.stet).

Tries and stars:

- A round is over exactly when it's won, or after three cuts with the knife or five with the cutter. It takes no cut after that. It keeps each cut's true weighing, and never gives a try back (round.stet).
- No round weighs the same cut twice, even if the knife has slid along its length (cut.stet, round.stet).
- While you're aiming, any cut that divides the road in a new way is taken, unless the guide is on and the cut doesn't halve the bread. None is taken while the roller passes or a cut is being weighed (round.stet, play.stet).
- Each cut spends exactly one try. No cut, animation or request for the answer starts the round afresh. The answer always starts with the sweep (play.stet).
- Once the answer has been shown, that round takes no more cuts and earns no more stars. The end of an animation only brings on the answer if the round is over (play.stet).
- Without the guide, a win earns three stars at the first try, one at the last, and two in between. If the guide was ever on, it earns two at the first try and one after that, so never three. Nothing else earns any (round.stet).
- When a round is added to your record, its dish keeps the better of its old and new stars, and no other dish changes. Your first unwon dish is the earliest with no stars (record.stet).

The guide, and looking back:

- The guide is off at first. It can be switched while there's a try left, and not after. A round never forgets that it was on (round.stet, play.stet).
- Neither switching it nor looking back spends, returns or alters a try. A new cut picks itself, and looking back with a try left switches the guide off (play.stet).
- The guide gives the same cut for the same whole degree or center, and never moves a ring's center (guide.stet).
- If the cutter has a size that halves the bread from that center, give or take four crumbs, the guide finds one. That it halves the bread with the knife is only tested (guide.stet).

Which way round the green line is:

- With a try picked, it never ends more than 90 degrees from that try's knife (sweep.stet).
- The sweep is turned only if it would otherwise end more than 90 degrees away (sweep.stet).
- A turned sweep has the same lines in the same order, each pointing exactly the other way. A line may shift by a hair, but never far enough for a crumb to lie between its old and new places (sweep.stet).
- Turning a line gives every crumb to the other worker. So Mo still has 450 crumbs of bread all through the sweep, and no line's score changes (half_turn.stet, sweep.stet).
- Picking a try, showing the answer, skipping and watching again never change a try, its score or the stars (play.stet). Nor can the way round, which is worked out from the picked try and never stored.

## What's checked on every call

The kitchen checks each lunch, and makes another if it fails. It's proved that none is served without passing these checks, but not that one ever passes.

- It's the dish that was ordered, and has that dish's foods, each once and with all of its crumbs (lunch.stet, kitchen.stet).
- Its answer is a winning cut for that dish's tool, scores 98 or more, and gives each worker some of every food (lunch.stet, kitchen.stet).
- Some run of key presses takes the tool from its rest to a winning cut, and the resting cut doesn't win. This takes what a press does, `aim.nudged`, as given (reach.stet, kitchen.stet).
- Every cut in its sweep halves the bread exactly. The first loses, and the last is the answer (kitchen.stet).

A round checks each cut that's made with the guide on. It's proved that none is weighed unless it gives each worker at least 446 crumbs of bread, and that it's then scored like any other (round.stet, play.stet).

No line can be made without a direction. Where one is made from an angle, that's checked at run time, and would panic (cut.stet, vector.stet).

Turning a knife's sweep would panic on meeting a ring in it, or on shifting a line that leaves Bert no road (sweep.stet, half_turn.stet).

## What's only tested

- That the kitchen finishes. It's tested on 12 seeds of each dish.
- That the side which a crumb is counted on is the side where it's drawn. The tests read the canvas's pixels.
- What each press does, that the page's keys make those presses, and that a drag and the slider can reach any cut that the keys can.
- That the page draws the answer only once the round has stopped taking cuts, and that picking a dish starts the new round on a fresh lunch.
- That each win is added to your record, and that the browser keeps it. A saved record that can't be read counts as no stars.
- That a link goes on serving the same lunch, which is pinned for one seed of each dish.
- That the guided knife keeps its angle and halves the bread at every degree, and that one of those degrees wins. It's tested on 12 seeds of each knife dish. The kitchen doesn't check that a lunch can be won with the guide on.
- That the page passes each move through the guide while it's on, and that looking back puts the tool on the picked cut.
- That the road, workers, scales and graph show the sweep the way round that was worked out, and that picking a try leaves its timing alone.
- That a turned line shifts by no more than a tenth of a millimeter.
- That the roaming ring keeps the cheese fair.
- That some cheese lands on the bread, for one seed of each dish.
- That the sentences name the food that was picked, with its own worker and number of crumbs.
- That a double press counts once, and that no press moves the controls. Each control is tried in each of its jobs, by mouse, finger and key, and on five screens. Touch is emulated.
- That the picture comes back after the graphics restart, which is tried in every phase of a round, on a GPU that's drawn in software.
- That a high-contrast theme shows the true stars and the beams. The tests read the window's pixels, with the theme emulated.
- That a damaged link gets its message, and a good one doesn't.
- All that the page shows and does: the scales, the graph, the words, the pointer, the keys, links and saving.

## How it's made

In site/src, spill.stet flattens a lunch, and line_search.stet and ring_search.stet look for its answer. The line's sweep is the search itself. The ring's is traced backward from the answer, so it leaves out the dead ends. sweep.stet decides which way round to show it, and half_turn.stet turns a line. reach.stet finds key presses that win. guide.stet fits a cut to the bread. round.stet and play.stet have the rules of play, game.stet has the state, paint/ draws the canvas, and app.stet lays out the views. presses.stet takes a double press as one, and scrolling.stet keeps the page from shrinking under a finger.

The scripts in test/ drive Chromium over DevTools, for what a page test can't do: restart the graphics, force the colors, show a scroll bar or double-click slowly. To run just one, use `stet build --dev`, and then `SITE=site/tmp/site test/high_contrast.py`.

The page uses Stet's look, icons, dialog, shortcuts, toasts and tooltips. It leaves out these parts:

- extra/gestures and extra/zoomable pan and zoom a picture, but here the picture stays still while a tool turns.
- extra/data_table is for rows and columns, and the scales are two or three tilting seesaws.
- A toast isn't used for a damaged link, since it can cover the buttons, and the page can't take it down.
- widgets/tabs would take the arrow keys, and each press would throw away the lunch in play.
