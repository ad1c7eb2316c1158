# Steer the Crack

A game in a web page. A bowl comes out of the kiln, and its glaze tightens as it cools. You steer the
tip of a crack through it until every painted flower has an island of its own. Then the cracks are
stained gold, and the bowl goes on your shelf. There are nine bowls.

    stet run --watch    # serves it at http://127.0.0.1:8080
    stet test           # needs Node 22.15 or later, and Chromium
    stet release        # writes the site to site/dist

It's written in Stet, whose pages are experimental. It has been tried only in Chromium.

## How to play

- **Press** to start a crack at the arrow, and **lead the tip** with the pointer or a finger. With a
  keyboard, the arrow keys aim and steer, and Space starts.
- Deep color is tight, and the tip races through it. Pale glaze is slack, and the tip stalls there.
- A crack drains the glaze beside it. What's left runs along the fine strokes, so a later crack can't
  run beside an old one, and is bent to meet it squarely.
- A bowl is *flawless* if every crack made a new island for a flower. Z undoes a crack, R starts
  over, N goes to the next bowl, M switches the sound, and ? shows the help.

## The rules that it keeps

The rules see the bowl as a lattice 160 cells across. Cracks run along the cells' edges, and the
glaze is the cells. What's proved is proved about that lattice, whatever the player does.

| Proved | Where |
|-|-|
| A crack is an unbroken chain that never goes on from a point that any crack has reached, itself included. So it ends when it meets another, and never crosses it. | `Glaze` |
| A crack takes a step exactly when enough tension remains at the point ahead, for the bearing that it's given. It ends only by stalling, or at a crack or the rim. | `Glaze.advance` |
| The first crack starts off the edge of the glaze. Each later one starts on a line, and only once the last has ended. | `Glaze.start_crack` |
| Running a crack never adds tension anywhere. | `Game.run` |
| Between cracks, a flower counts as separated exactly when no unbroken stretch of glaze joins its center to another flower's. The game is finished exactly when that's so of them all. | `survey`, `Game`, `Game.phase` |
| Adding a finished bowl to the shelf never removes one, or replaces it with one that took more cracks. | `Collection.keep` |

These are only tested:

- **The smooth lines on the screen agree with the lattice.** Random games are checked by plain
  geometry. Their lines never cross, never enter a flower, and part just the flowers that the game
  says they do.
- How the tip moves: its speed, its steering, the bearing that it gives the glaze, how much tension it
  releases, and its bend toward an older crack.
- Which branches are offered, and noticing that none is left.
- Every bowl can be finished flawlessly. The tests replay a solution to each.
- The page: the pointer, touch and keys, the figures, Undo, saving, and the canvas's colors at
  chosen points.

No test listens to the sound, or looks inside the downloaded picture.

## What the brief left open

- Paint holds no tension, so a crack stalls at a flower and never cuts one in two.
- There's no limit on cracks, apart from the tension. The page says when no branch is left, but a bowl
  may have become impossible before that.
- A branch leaves its line squarely. It's offered only where it has the tension to get going, and
  leads into glaze that flowers still share. None starts right at a junction, where it would look
  like a crossing.
- Finished bowls are saved in the browser. A half-finished one waits while you look at others, but is
  lost on a reload. Undo goes back 60 steps, and stops once the bowl is finished.

## The code

In site/src, rules/ is the game, with no vars or views, and bowls.stet has the nine designs. paint/
draws on the canvas. play.stet has the state, hand.stet the input, and stage.stet the frame loop.

It uses Stet's look, icons, dialog, shortcuts and extra/undo. The held arrow keys are handled by hand,
since widgets/shortcuts hears only presses.
