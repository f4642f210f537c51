# Split the Flattened Lunch

A steamroller has gone over Mo and Bert's lunch. Find the one cut that halves every food. Four lunches are bread and cheese, for a straight knife. Four more add pickle, and a round cutter.

It's a web page written in Stet, whose pages are experimental. It has only been tried in Chromium.

    stet run --watch    # serves the page, and needs Node 22.15 or later
    stet prove
    stet test           # needs Chromium

## How to play

Drag anywhere on the road to move the cut. Drag an outer handle to turn the knife, or the rim to resize the cutter. Then press **Cut and weigh**. By keyboard, the arrows move, Q and E turn or resize, and C cuts.

Once you've won, run out of tries or asked for the answer, a green cut sweeps round to a fair one, and keeps the bread halved all the way.

## Rules

- Each food is whole crumbs of equal weight. One that's exactly on the cut goes to Mo.
- A food's score is its smaller share as a percentage of a true half, rounded down. A cut gets its worst food's score. 92 wins, so each worker has to get at least 46% of everything.
- After each cut, the page names the least fair food, and says who got more of it and by how many crumbs. That's the food whose smaller share is the smallest part of its total, however slight the difference.
- A worker complains only when they have under 46% of something, and then about the food that they got the smallest part of.
- On an exact tie, for the page or for a worker, bread comes before cheese, and cheese before pickle.
- You get three tries with the knife, and five with the cutter. The cut has to be moved between tries, and asking for the answer gives up the rest.
- A win earns three stars at the first try, one at the last, and two in between. The browser keeps your best for each dish.
- Every dish is open from the start, and is flattened afresh each time it's picked. Unless you're at a linked lunch, a reload serves the first dish that you haven't won.
- The link button copies an address that serves the very same lunch. A linked lunch may be replayed, and earns stars like any other.

## What's proved

These hold for every lunch and every cut.

- A food's two shares are the counts of its crumbs on each side, and add up to its total (scales.stet).
- A cut's score is that of its least fairly divided food. It wins exactly when both workers get at least 46% of every food (scales.stet).
- No food is divided less fairly than the one that's picked as least fair, and the cut's score is that food's score (scales.stet, round.stet).
- A worker complains exactly when they have under 46% of something, and never about one food while having a smaller part of another (mood.stet).
- In both of those, an exact tie goes to the earlier food.
- Every lunch served has a winning cut, for the tool that the player is given. That's checked on every call: the kitchen weighs its search's answer, and makes another lunch if it fails (lunch.stet, kitchen.stet).
- Every cut in a lunch's sweep halves the bread exactly, and the last is that winning cut. This is checked on every call too.
- A round takes no more cuts than it allows, and none after a win. It keeps each cut's true weighing, and earns stars exactly when it's won (round.stet).
- Adding a result to the record never lowers a dish's stars (record.stet).

## What's only tested

- That the kitchen finishes. It tries until a lunch passes, and is tested on 12 seeds of each dish. A hard lunch can hold up the page for half a second or more.
- That the side which a crumb is counted on is the side where it's drawn. The proofs take the test for sides as given, and the tests compare it with angles, distances and the canvas's pixels.
- That the page's answer scores 98 or more, that the controls can get close enough to it to win, and that the roaming ring keeps the cheese fair.
- That the sentences name the food that was picked, with its own worker and number of crumbs.
- All that the page shows and does: the scales, the graph, the words, the pointer, the keys, links and saving.

## How it's made

In site/src, spill.stet flattens a lunch, and line_search.stet and ring_search.stet look for its answer. The line's sweep is the search itself. The ring's is traced backward from the answer, so it leaves out the dead ends. game.stet has the state, paint/ draws the canvas, and app.stet lays out the views.

The page uses Stet's look, icons, dialog, shortcuts, toasts and tooltips. It leaves out these parts:

- extra/gestures and extra/zoomable pan and zoom a picture, but here the picture stays still while a tool turns.
- extra/data_table is for rows and columns, and the scales are two or three tilting seesaws.
- widgets/tabs would take the arrow keys, and each press would throw away the lunch in play.
