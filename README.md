# Steer the Crack

A game in a web page. A bowl comes out of the kiln, and its glaze tightens as it cools. You steer the
tip of a crack through it until every painted flower has an island of its own. Then the cracks are
stained gold, and the bowl goes on your shelf. There are nine bowls.

    stet run --watch    # serves it at http://127.0.0.1:8080
    stet test           # needs Node 22.15 or later, and Chromium
    stet release        # writes the site to site/dist

It's written in Stet, whose pages are experimental. It has been tried only in Chromium.

## Questions for the owner

The brief doesn't settle these, and each of the first three can cost a player something that they made.

1. **Should a half-finished bowl outlast a reload?** Today it's lost, with no warning. The page could
   ask before it's closed, or save each crack's steering and play it again.
2. **Should the shelf keep more than one piece of a bowl?** Today a piece is replaced by a later one
   that took as few cracks, and a worse one is gone once the player leaves it. Either can be saved as
   a picture first. A tie could keep the older piece instead, or the shelf could keep them all.
3. **Should there be a Redo?** Today a crack that's undone can only be steered again.
4. **Must every ending allow a branch?** Today there's none if no line has the tension for one, which
   can happen after one short crack in slack glaze. The player has to undo, or start over. The rim
   could be offered again instead.

## How to play

- **Press** to start a crack at the arrow, and **lead the tip** with the pointer or a finger. With a
  keyboard, the arrow keys aim and steer, and Space starts.
- Deep color is tight, and the tip races through it. Pale glaze is slack, and the tip stalls there.
- A crack drains the glaze beside it. What's left runs along the fine strokes, so a later crack can't
  run beside an old one, and is bent to meet it squarely.
- A bowl is *flawless* if every crack made a new island for a flower. Z undoes a crack, R starts
  over, N goes to the next bowl, M switches the sound, and ? shows the help.

## The rules that it keeps

The rules see the bowl as a lattice 160 cells across. Cracks run along the cells' edges, and the
glaze is the cells. What's proved is proved about that lattice, whatever the player does.

| Proved | Where |
|-|-|
| A crack is an unbroken chain that never goes on after it steps to a point that any crack has reached, itself included. So it ends when it meets another, and never crosses it. | `Glaze` |
| A crack takes a step exactly when enough tension remains at the point ahead. It ends only by stalling, or at a crack or the rim. | `Glaze.advance` |
| The tension that counts for that is on the bearing of the tip's own course. Only the tip can move a crack on. | `Tip.creep`, app.stet |
| No other tension affects the tip's speed, and more of it never slows the tip. | `speed_is_set_by_own_bearing` |
| The first crack starts off the edge of the glaze. Each later one starts on a line, and only once the last has ended. | `Glaze.start_crack` |
| While any start is on offer in an unfinished game, aiming anywhere starts a crack. That crack takes at least one step before it ends. | `Game.start`, `Game` |
| At every point of the lines that it's given, the search for branches tries one square to each side, unless the point is off the bowl or near one of the junctions that the game has listed. | `branch_starts` |
| Starting or running a crack never adds tension anywhere, and leaves the earlier cracks as they were. | `Game.start`, `Game.run` |
| Between cracks, a flower counts as separated exactly when no unbroken stretch of glaze joins its center to another flower's. The score is the number of those, and the game is finished exactly when that's all of them. | `survey`, `Game`, `Game.alone_count`, `Game.phase` |
| Glaze counts as shared, and so as worth a branch, exactly when it's joined to a flower that has no island of its own. | `survey` |
| Every crack that has taken a step has a line to draw, with a point for each point that it reached, in order. Listing those lines can't panic. | `Game.lines` |
| A game gives a piece for the shelf exactly when it's finished. The piece has every point of every line, to a tenth of a cell. The downloaded picture's painter is given all of them. | `Piece.of`, `Piece.lines`, souvenir.stet |
| Adding a piece to the shelf keeps the better of the two for that bowl, and leaves the others alone. | `Collection.keep` |

Where those proofs stop:

- They're about calls that return. That the tip stays on the lattice, and that a crack ends at all,
  are only tested.
- They take `bearing_of`, which rounds a heading to one of eight bearings, as it is. They do the same
  with `Game.mark_at`, which says where a point is drawn. Tests check both.
- They'd all hold if a crack released no tension, or if no start were ever offered. Tests check both.
- A crack's first step is certain because each start is tried out before it's offered.
- Nothing is proved about play.stet, which holds the page's state, or about what's painted.

These are only tested:

- **The smooth lines on the screen agree with the lattice.** Random games are checked by plain
  geometry. Their lines never cross, never go as much as a cell into a flower, part just the flowers
  that the game says they do, and end as the page says they did.
- No flower of the nine bowls holds any tension. That's tried at every point, so no flower is ever cut.
- How the tip moves: how fast it goes for a given tension, its steering, how much tension it releases,
  and its bend toward an older crack. These have tests of their own, apart from the recorded solutions.
- Listing the junctions, which of the possible branches are worth offering, and noticing that none is
  left. In random games, every branch that's withheld, apart from those at a junction, is run anyway,
  and none may free a flower.
- Every bowl can be finished flawlessly. The tests replay a solution to each.
- **The gold runs the whole length of every crack.** It's read back from what's saved, from the bowl
  on display, and from the shelf.
- **Undo, Start over and changing bowls.** Random sessions are compared with a plain model. Start over
  is tried on every bowl, and Undo to its 60th step. After each event in a page test, two `tested
  claim`s check that the game and the piece on display belong to the chosen bowl.
- The rest of the page: the pointer, touch and keys, the figures, saving, two tabs at once, the help in
  small windows, and the canvas's colors at chosen points.

Indexes and sums that the compiler couldn't prove safe are checked as the page runs. No test listens
to the sound, or looks inside the downloaded picture.

## What the brief left open

- Paint holds no tension, so a crack stalls at a flower and never cuts one in two.
- There's no limit on cracks, apart from the tension. The page says when no branch is left, but a bowl
  may have become impossible before that.
- A branch leaves its line squarely. It's offered only where it has the tension to run four cells or
  to reach the rim, and leads into glaze that flowers still share. None starts right at a junction,
  where it would look like a crossing.
- Finished bowls are saved in the browser. A half-finished one waits while you look at others, but is
  lost on a reload. Undo goes back 60 steps, and stops once the bowl is finished. Starting over is one
  step, and changing bowls costs none.
- A saved piece with fewer cracks than its bowl's flawless number counts as no piece. Nothing else
  about a piece is checked.
- Choosing a bowl that's on the shelf shows the finished piece, unless a new try at it has cracks.
  Start over puts the piece back, and Undo then has that try's steps again.

## The code

In site/src, rules/ is the game, with no vars or views, and bowls.stet has the nine designs. paint/
draws on the canvas. play.stet has the state, hand.stet the input, and stage.stet the frame loop.

It uses Stet's look, icons, dialog, shortcuts and extra/undo. The held arrow keys are handled by hand,
since widgets/shortcuts hears only presses.
