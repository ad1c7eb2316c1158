# Steer the Crack

Steer the Crack is a game in a web page. A bowl comes out of the kiln, and its glaze tightens as it
cools. You steer the tip of a crack through it until every painted flower has an island of its own.
Then the cracks are stained gold, and the bowl goes on your shelf. There are nine bowls, and a kiln
that fires more.

## Running it

    stet run --watch    # serves it at http://127.0.0.1:8080
    stet test           # needs Chromium too
    stet release        # writes the site to site/dist

You need Stet, whose pages are experimental, and Node 22.15 or later. The game has been tried only
in Chromium.

## Your first bowl

1. Run `stet run --watch`, and open http://127.0.0.1:8080. With nothing saved, it opens on First
   Frost, which has three flowers.
2. Click just inside the rim, halfway up the bowl's left side, and leave the pointer there. A crack
   runs across to the far rim, and the card beside the bowl says "1 of 3".
3. Click just below the middle of that line, and leave the pointer there. A branch runs down between
   the other two flowers. The card says "3 of 3" and "Flawless!", and the gold runs in.

## How to play

A **try** is the cracks that you've made on a bowl that isn't finished yet. A **piece** is a
finished bowl on a shelf. It's **flawless** if every crack made a new island for a flower. A **way**
is a flawless solution, with a place to press and a place to lead to for each crack. The bowl that
you've chosen is **on the table**.

Press to start a crack at the arrow, and lead its tip with the pointer or a finger. With a keyboard,
the arrow keys aim and steer, and Space starts a crack.

The tip races through deep color, which is tight, and crawls through pale. Dotted glaze, inside a
red outline, stalls it. A crack drains the glaze beside it, so a later crack can't run beside an old
one, and is bent to meet it squarely.

| Key | What it does |
|-|-|
| Z or Ctrl+Z | **Undo** takes back a crack. |
| R | **Start over** gives you bare glaze. |
| N | **Next bowl** goes on to the next bowl, or to the next number of a kiln bowl. |
| S | **Show me** plays a way from bare glaze. Back or Escape returns to your own try. |
| T | **Take over** makes the cracks that Show me has ended your try. |
| K | **New bowl** opens the kiln, where you pick a grade and a number. |
| M | This switches the sound on or off. |
| ? | This shows the help. |

## Rules that must always hold

1. A crack ends when it meets another, and never crosses it. It advances only where enough tension
   remains.
2. Two flowers count as separated exactly when no unbroken stretch of glaze joins them.
3. Every bowl that the kiln gives can be finished flawlessly with the ordinary controls. Show me
   plays such a way, by the same rules as your cracks.
4. The same grade and number always give the same bowl, whatever has been played or saved.
5. Firing and watching never cost a piece, an ended crack or its step of Undo, unless that bowl is
   given away.
6. Watching never earns a piece. Take over leaves out the crack that finishes the bowl, and one
   that's running.
7. Take over never replaces a crack of yours unless you've agreed.
8. A try that's taken over, or comes back after a reload, has its cracks exactly as they were shown,
   and plays on as if you had just made them. They count, are saved and are undone like any others,
   and it can still be flawless.
9. A reload never costs an ended crack of a try, unless the page said that it couldn't save, or
   another tab saved that bowl later.
10. No try, even a damaged one, costs a piece.
11. A piece that you've finished and a shelf shows is saved, or else the card says that it isn't and
    names it, whichever bowl is on the table.

## The other rules

### Cracks

- Paint holds no tension, so a crack stalls at a flower and never cuts one in two.
- Glaze is dotted where it stalls a crack from every direction. Where only some directions would
  stall, it has fine strokes, along which the remaining tension runs.
- Only the first crack starts at the rim. Each later one is a branch, which leaves its line
  squarely.
- A branch is offered only where it leads into glaze that flowers still share, and has the tension
  to run four cells or to reach the rim. The bowl is 160 cells across. No branch starts right at a
  junction, where it would look like a crossing.
- Nothing but the tension limits the number of cracks. When no branch is left, the page says so, and
  you undo or start over. The bowl may have become impossible before that.
- That message, "No line has the tension left", overlooks branches at a junction.
- A running crack waits while a dialog is open or the kiln fires, and so does Show me. The crack is
  dropped when any bowl is chosen, or arrives from the kiln.

### Undo and Start over

- Undo goes back 60 steps, and stops once the bowl is finished. Holding Z goes on undoing, and
  there's no Redo.
- Starting over is one step. Changing bowls costs none, and a try waits while you look at others.
- After a reload, Undo takes back up to 60 of the try's cracks, but can't take back a Start over.

### The shelves

- A shelf keeps one piece of each bowl. That's the one with the fewest cracks, and the newer in a
  tie.
- Choosing a bowl that has a piece shows that piece, unless a new try at it has cracks. Start over
  puts the piece back, and Undo then has that try's steps again. A new try leaves the piece alone.
- A bowl is marked as half finished while its saved try has a crack, even if it also has a piece.
- A kiln bowl joins the kiln shelf when its first crack ends or is taken over. It keeps its place
  there until you give it away, which asks first and can't be undone.
- With twelve or more on the kiln shelf, the kiln asks for one to be given away before it fires
  another. So a shelf that two tabs have overfilled shrinks only by Give away.
- A bowl that's given away to make room stays gone if the kiln then can't load.

### The kiln and links

- Easy bowls have 4 to 6 flowers, Medium 7 to 9, and Hard 10 to 13. The number is from 1 to 999999,
  and a blank one is picked at random.
- The page's address ends like `#hard-417` for a kiln bowl, and whoever opens it gets the same bowl.
  The grade is in lower case, and the number may have leading zeros.
- After a bad link or Cancel, the address names the bowl on the table again. Changing bowls adds
  nothing to the browser's history.
- Choosing another bowl calls off a firing.
- The kiln is downloaded when it's first needed. If that fails, the page says so, and the kiln
  shelf's bowls can't be chosen until it loads.

### Show me and Take over

- While you watch, the card's figures are Show me's, and its cracks are silent.
- Show me's marks stay on the bowl at the end, numbered in order. Where they crowd, a number stands
  aside, with a line to a small dot or ring on its place.
- Take over is offered once Show me's first crack has ended, but not while the kiln fires. At the
  way's end it's still on offer, and the card says that the last crack is left to you.
- Its question says how many cracks you'd lose, and that a reload makes that final. It counts those
  on the table or those in the saved try, which may be another tab's, whichever are more. Cancel or
  Escape closes only the question.
- If you had cracks of your own, taking over first starts over. That's one step, so Undo goes back
  through Show me's cracks to bare glaze, and then to your own try. On a bowl that has a piece, it
  begins a new try.

### Saving

- The browser keeps both shelves, one try for each bowl, the last bowl that was chosen, and the
  sound's switch. If it's killed outright, it can lose its last minute of saves.
- A try is saved whenever a crack ends, and after Undo, Start over or Take over. A running crack is
  left out. Finishing a bowl ends its try.
- The page opens on the bowl that a link names. Without one, it opens on the bowl that was last
  chosen in any tab if that has cracks, and otherwise on the first of the nine that's unfinished.
  That bowl then counts as chosen.
- If a try can't be saved, the card says so until that bowl's next save works, and play goes on.
- A finished bowl's saved try stays as a fallback until its piece is saved, so a reload brings back
  one or the other. Meanwhile the tab that finished it shows the piece, and doesn't mark it as half
  finished. A piece that fits only in its fallback's room is given that room.
- Start over leaves the fallback saved, and a new try replaces it once that has a crack.
- A tab tries its unsaved pieces again whenever one of your cracks ends there, or you give a bowl
  away there. They join what other tabs have saved, and count as the newer in a tie.

### Several tabs

- On the same bowl, the later save wins. Another tab never changes the try on your table, but if you
  leave that bowl and come back, you get the later save.
- A second tab's Undo can save an empty try, which then replaces the first tab's with no warning.
- Giving a bowl away in any tab removes its unsaved piece too. If that bowl is on your table, you
  keep your try until you leave it, and it rejoins the shelf if you save a crack.

### Damaged saves

- A try is dropped if it can't be read, if its cracks don't end when they did, or if it would finish
  its bowl.
- A piece with fewer cracks than its bowl's flawless number counts as no piece. Its lines aren't
  checked against the flowers.
- One piece that can't be read empties its whole shelf of pieces, with no warning.
- Damaged text can cost a kiln bowl its try, its piece or its place in the order, but it stays on
  the shelf.

### Double clicks and sound

- A double click on a dialog's button does just what one click does. The browser says what a double
  click is. For a finger or a pen, it's a second tap within half a second and 30 pixels.
- Switching the sound off stops new tones. A chime that's already under way plays out.

## What's proved

The rules see the bowl as a lattice of cells, and cracks run along the cells' edges. The proofs are
about that lattice, whatever the player does.

| Proved | Where |
|-|-|
| A crack is unbroken, ends when it meets any crack, itself included, and never crosses one. | `Glaze` |
| It takes a step exactly when enough tension remains ahead, in the direction that it's heading. It ends only by stalling, or at a crack or the rim. | `Glaze.advance`, `Tip.creep` |
| No other tension affects the tip's speed, and more of it never slows the tip. | `speed_is_set_by_own_bearing` |
| The first crack starts off the glaze's edge, and each later one on a line, once the last has ended. | `Glaze.start_crack` |
| While any start is on offer, a crack starts wherever you aim, and takes at least one step. It adds no tension, and leaves earlier cracks as they were. | `Game.start`, `Game.run` |
| The search for branches skips only points that are off the bowl, or near a listed junction. | `branch_starts` |
| Between cracks, a flower counts as separated exactly when no unbroken glaze joins its center to another's. The score counts those, and the bowl is finished exactly when that's all of them. | `survey`, `Game.alone_count`, `Game.phase` |
| Every crack is listed for drawing, with every point that it reached. A game gives a piece exactly when it's finished, and the piece and its downloaded picture are given all those points. | `Game.lines`, `Piece.of`, `souvenir.paint` |
| Of two pieces of a bowl, a shelf keeps the one with fewer cracks, also when unsaved pieces join it. Other bowls' pieces are left alone. | `Collection.keep`, `Collection.joined_by` |
| A shelf that can be read gives exactly those pieces that have at least their bowl's flawless number of cracks. | `Collection.read` |
| A try that's reloaded or taken over is on its own bowl, has as many cracks as were recorded, and is neither running nor finished. | `Attempt.replayed` |
| Saving or dropping a try writes only under its bowl's name. Joining the kiln shelf writes only that bowl's place there. | `tries.save`, `tries.drop`, `kiln_shelf.join` |
| A kiln bowl has the grade and number that were asked for, its grade's number of flowers, room round each, and a way that finishes it flawlessly. | `firing.fire` |
| A link's name reads back as the same grade and number. The next number is one more, and 1 after 999999. | `name_reads_back`, `Label.next` |
| Show me's game never reads or writes anything that's saved. | `watch.start`, `watch.advance` |
| Every press and lead has a mark. As they're laid out, no number touches another or covers another's place. | `marks_for` |
| Take over is offered all of Show me's cracks, apart from a last one that's running or has finished the bowl. | `Demo.moves_on_offer` |
| Take over goes ahead only if you've agreed, or it has counted no cracks of yours. It adds no piece. | `questions.consent_to_take_over`, `play.take_over` |
| Giving a bowl away removes its piece and no other. Only Give away and the full shelf's question can do that. | `Collection.give_away`, app.stet |

### Where the proofs stop

- They're about calls that return. That a crack ends at all, and that its tip stays on the lattice,
  are only tested. Indexes and sums that aren't proved safe are checked as the page runs.
- They take three helpers as they are, which tests check. `bearing_of` rounds a heading,
  `Game.mark_at` says where a point is drawn, and `Bowl.has_label` picks out the bowl that's given
  away.
- They'd all hold if a crack released no tension, or if no start were ever offered.
- Four rules hold because they're checked on every call: a crack's first step, that a returning try
  is neither running nor finished, the kiln's rules, and a number's spot. So it's only tested that a
  good try is never refused, that the kiln soon finds a bowl, and that every number finds a spot.
- They say little about how the page uses these rules, and nothing about what's painted.

## What's only tested

- **The lines on the screen agree with the lattice,** by plain geometry in random games. No flower
  holds tension, on the nine or on 93 kiln bowls.
- **The tip moves as described,** in its speed, steering, released tension and bend. No branch that
  would free a flower is withheld, except at a junction.
- **Show me plays the way that was found, and a hand can follow it.** One that's up to a cell off
  and a quarter of a second late still finishes the nine, and about 98 in 100 Hard bowls.
- **A grade and a number give one bowl,** and 93 are pinned to the bit. Every browser should agree,
  since the page does its own sines and angles, but one that rounded differently could give another
  bowl. Firefox and Safari haven't been tried.
- **A try comes back exactly, and what's taken over is what was shown.** Tests also cover when Take
  over is offered, and how it counts your cracks.
- **A piece is saved, or the card names it and its fallback is kept.** Two tabs play at random in
  Chromium's real quota. Other tests cover when tries are saved, damage, older saves and refused
  writes.
- **Tries leave room for the pieces.** Nine of the longest that was found fit beside nine pieces.
  With a full kiln shelf, 21 might not, and the page would then say that it couldn't save.
- **Undo, Start over, Take over, changing bowls and reloading agree with a plain model** in random
  sessions, also with watching and firing in between.
- **The picture is right.** That covers the dots, Show me's marks, and the gold along every crack
  wherever a piece is shown.
- **The rest of the page works.** That's the pointer, touch and keys, the figures, links, dialogs,
  small windows and the sound's switch, and that Give away asks and removes the right bowl and its
  try.

No test hears what a tone sounds like, or stops the kiln from loading.

## The code

It's all in site/src.

| Files | What they do |
|-|-|
| rules/ | This is the game, with no vars or views. |
| bowls.stet, ways.stet | They have the nine designs, and their ways. |
| kiln/, orders.stet | The kiln drafts bowls, in a worker, until rules/route.stet finds a way for one. |
| play.stet, watch.stet | They hold your game and Show me's. |
| on_view.stet | It decides which of those card.stet and stage.stet show. paint/ draws the canvas. |
| saving.stet | It tells what's saved, and what happens if that fails. tries.stet, pieces.stet and kiln_shelf.stet do the writing. |
| hand.stet, commands.stet, dialogs.stet | They take the pointer, the buttons and keys, and the answers to dialogs. |

A try is saved as how each crack was aimed and steered, and is played again to bring it back. So a
change to how cracks move, or to a bowl's design, will drop or alter saved tries. A change to how
cracks move, to kiln/ or to the search may also change which bowl a link gives.

The page uses Stet's look, icons, dialog, toasts, shortcuts and extra/undo, with these exceptions:

- The held arrow keys are handled by hand, since widgets/shortcuts hears only presses.
- A failed save is shown by an alert and not a toast, since it has to stay for as long as it's true.
- Tries use `Storage`, since storage.records saves a moment later, and asks before a reload until it
  has.
- Pieces are read with `Storage`, since a storage.slot that has failed to save stops hearing other
  tabs.
