# Steer the Crack

A game in a web page. A bowl comes out of the kiln, and its glaze tightens as it cools. You steer the
tip of a crack through it until every painted flower has an island of its own. Then the cracks are
stained gold, and the bowl goes on your shelf. There are nine bowls, and a kiln that fires more.

    stet run --watch    # serves it at http://127.0.0.1:8080
    stet test           # needs Node 22.15 or later, and Chromium
    stet release        # writes the site to site/dist

It's written in Stet, whose pages are experimental. It has been tried only in Chromium.

## How to play

- **Press** to start a crack at the arrow, and **lead the tip** with the pointer or a finger. With a
  keyboard, the arrow keys aim and steer, and Space starts.
- Deep color is tight, and the tip races through it. In pale glaze it crawls. **Dotted glaze**, inside
  a red outline, stalls any crack.
- A crack drains the glaze beside it. What's left runs along the fine strokes, so a later crack can't
  run beside an old one, and is bent to meet it squarely.
- A bowl is *flawless* if every crack made a new island for a flower. Z undoes a crack, R starts
  over, N goes to the next bowl, M switches the sound, and ? shows the help.
- **Show me**, or S, plays a flawless way from bare glaze. Back or Escape returns to your own try. Where
  its marks crowd, a number stands aside, with a line to a small dot or ring on its place.
- **Take over**, or T, ends the watching, and the cracks that Show me has ended become your try. It's
  offered once the first has ended, and asks before it replaces cracks of your own.
- **New bowl**, or K, opens the kiln. Pick Easy (4 to 6 flowers), Medium (7 to 9) or Hard (10 to 13),
  and a number from 1 to 999999, or leave that blank. The address then ends like `#hard-417`, and
  whoever opens it gets the same bowl.
- A kiln bowl joins the **kiln shelf** when its first crack ends or is taken over, and stays until you
  give it away. With twelve there, the kiln asks which to give away before it fires another.

## The kiln

These always hold:

- Every bowl that the kiln gives can be finished flawlessly with the ordinary controls, and Show me
  plays such a way, by the same rules as the player's cracks.
- The same grade and number always give the same bowl, whatever has been played or saved.
- Firing and watching never cost a piece, an ended crack or its Undo step, unless that bowl is given
  away. Watching never earns a piece.

The kiln drafts a bowl from the grade and number, with its flowers in one of five patterns, slack pools
in the widest gaps between them and tight pools in the narrowest. It looks for a flawless way by playing
the bowl, and goes on to the next draft if it finds none. Of 10,000 bowls, none took more than nine
drafts, and that one arrived in about 0.6 s on the machine that this was written on.

**Other browsers.** A bowl depends on floating-point arithmetic. The page does its own sines and angles,
and takes only IEEE 754's exactly rounded operations from the browser, so every browser should give the
same bowl. That has been tried on 93 bowls, as native code and as V8's JavaScript and Wasm, but not in
Firefox or Safari. A browser that rounded differently could give another bowl for the same link.

The owner has confirmed these choices:

- While the kiln fires or a question is open, a running crack waits. It's dropped when the new bowl
  arrives, as it is when any bowl is chosen. Choosing another bowl calls off a firing.
- A link's number may have leading zeros, and its grade is in lower case. After a bad link or Cancel,
  the address names the bowl on the table again. Changing bowls adds nothing to the browser's history.
- Giving a bowl away can't be undone. A bowl keeps its place on the shelf when it's played again.
- An overfilled shelf asks for one bowl at each firing, so it shrinks only by Give away.
- If another tab gives away the bowl on your table, you keep your try until you leave it, and it
  rejoins the shelf if you save a crack.
- While you watch, the card's figures are Show me's, and its cracks are silent. Its marks stay on the
  bowl at the end, numbered in order.
- The kiln is downloaded when it's first needed. If that fails, the page says so.

## Taking over

These always hold:

- The cracks that you take over are exactly as they were shown, and the bowl plays on just as if you had
  made them, also after a reload. They count, are saved and are undone like your own, and the bowl can
  still be flawless.
- A crack that's still running is left out, and so is the one that finishes the bowl.
- It never replaces a crack of yours unless you've agreed. The question says how many, and that a reload
  makes it final. Show me waits while it's open, and Cancel or Escape closes only the question.

The owner has confirmed these choices:

- It stays on offer at the way's end, and leaves the last crack to you. The card says so.
- On a bowl that's on the shelf, it begins a new try, and leaves the piece alone.
- It isn't offered while the kiln fires.

Where the tickets left it open:

- It also asks if the cracks are only in the bowl's saved try, as when another tab made them. If that and
  the try on the table differ, it gives the larger number.
- If you had cracks of your own, taking over first starts over, as one step of Undo. So Undo goes back
  through Show me's cracks to bare glaze, and then to your own try. As with Start over, that step doesn't
  outlast a reload.

## The rules that it keeps

The rules see the bowl as a lattice 160 cells across. Cracks run along the cells' edges, and the
glaze is the cells. What's proved is proved about that lattice, whatever the player does. A *move* is
the record of how one crack was aimed and steered.

| Proved | Where |
|-|-|
| A crack is an unbroken chain that never goes on after it steps to a point that any crack has reached, itself included. So it ends when it meets another, and never crosses it. | `Glaze` |
| A crack takes a step exactly when enough tension remains at the point ahead. It ends only by stalling, or at a crack or the rim. | `Glaze.advance` |
| Only the tension in the direction that the tip is heading counts for that. Only the tip can move a crack on. | `Tip.creep`, app.stet |
| No other tension affects the tip's speed, and more of it never slows the tip. | `speed_is_set_by_own_bearing` |
| The first crack starts off the edge of the glaze. Each later one starts on a line, and only once the last has ended. | `Glaze.start_crack` |
| While an unfinished bowl offers any place to start, a crack starts wherever you aim. It takes at least one step before it ends. | `Game.start`, `Game` |
| The search for branches looks at every point of the lines that it's given, at a right angle to each side. It skips only points that are off the bowl, or near a junction that the game has listed. | `branch_starts` |
| Starting or running a crack never adds tension anywhere, and leaves the earlier cracks as they were. | `Game.start`, `Game.run` |
| Between cracks, a flower counts as separated exactly when no unbroken stretch of glaze joins its center to another flower's. The score is the number of those, and the game is finished exactly when that's all of them. | `survey`, `Game`, `Game.alone_count`, `Game.phase` |
| Glaze counts as shared exactly when it's joined to a flower that has no island of its own. | `survey` |
| Every crack that has taken a step has a line to draw, with a point for each point that it reached, in order. Listing those lines can't panic. | `Game.lines` |
| A game gives a piece for the shelf exactly when it's finished. The piece has every point of every line, to a tenth of a cell. The downloaded picture's painter is given all of them. | `Piece.of`, `Piece.lines`, souvenir.stet |
| When a piece is added for a bowl that has one, the shelf keeps the one with fewer cracks. Other bowls' pieces are left alone. | `Collection.keep` |
| Joining the unsaved pieces to the saved ones gives no other piece, and for each of them, one of its bowl with no more cracks. | `Collection.joined_by` |
| If all of a saved shelf can be read, it gives exactly those of its pieces that have at least their bowl's flawless number of cracks. If any piece can't be read, it gives none of them. | `Collection.read` |
| A try that comes back from a save, or is taken over, is on its own bowl, has a crack for each move, and is neither running nor finished. | `Attempt.replayed` |
| Saving or dropping a try writes only under that bowl's name, so it never overwrites the shelf. | tries.stet |
| A bowl that the kiln gives has the grade and number that were asked for, and its grade's number of flowers. Their edges are more than 6 cells apart, and less than 74 from the center. | `fire` |
| It comes with a way, which is a press and a place to lead to for each crack. Played on bare glaze by the player's own rules, that finishes it with one crack fewer than it has flowers. | `fire`, `find_way` |
| The name that's written in a link reads back as the same grade and number. Next bowl's number is one more, and 1 after 999999. | `Label` |
| Show me's own game never reads or writes anything that's saved. | watch.stet |
| Show me's marks are laid out with one on each press and each lead. No number touches another, or covers another mark's place. | `marks_for` |
| Show me offers all its moves to Take over, in order, apart from a last one that's running or has finished the bowl. | `Demo.moves_on_offer` |
| Take over goes ahead only once the player has agreed, or it has counted no cracks of theirs to replace. Counting them is only tested. | consent.stet |
| Taking over adds no piece to either shelf. | `play.take_over` |
| When a bowl joins the kiln shelf, only its own place there is saved, and nothing is erased. Giving a bowl away removes its piece, and no other piece. Only Give away and the full shelf's question can give one away. | `kiln_shelf.join`, `Collection.give_away`, app.stet |

Where those proofs stop:

- They're about calls that return. That the tip stays on the lattice, and that a crack ends at all,
  are only tested.
- They take `bearing_of`, which rounds a heading to one of eight bearings, as it is. They do the same
  with `Game.mark_at`, which says where a point is drawn. Tests check both.
- They'd all hold if a crack released no tension, or if no start were ever offered. Tests check both.
- A try that comes back or is taken over is checked each time, and refused if it's running or finished.
  That a good one is never refused, and that it has the same lines as before, are only tested.
- A crack's first step is certain because each start is tried out before it's offered.
- The kiln's rules hold because it checks them on every firing, and passes over a draft that fails. That
  it ever finds a bowl, and how soon, are only tested. So is that Show me plays the way that was found.
- A number's spot is checked each time that one is picked. That there's always such a spot, on the canvas,
  and that each mark has the right number and kind, are only tested.
- They say little about how the page uses these rules, and nothing about what's painted. So it's only
  tested that a finished piece gets saved, that no two bowls are saved under one name, that pressing
  Show me leaves your try alone, that Take over uses the moves on offer, and that giving a bowl away
  removes the right bowl and its try.

These are only tested:

- **The smooth lines on the screen agree with the lattice.** Random games are checked by plain
  geometry. Their lines never cross, never go as much as a cell into a flower, part just the flowers
  that the game says they do, and end as the page says they did.
- No flower holds any tension, so none is ever cut. That's tried at every point of the nine, and of 93
  kiln bowls.
- How the tip moves: how fast it goes for a given tension, its steering, how much tension it releases,
  and its bend toward an older crack. These have tests of their own, apart from the recorded solutions.
- Listing the junctions, which of the possible branches are worth offering, and noticing that none is
  left. In 32 short random games, every branch that's withheld, apart from those at a junction, is run
  anyway, and none may free a flower.
- Each of the nine can be finished flawlessly. The tests replay Show me's way, and another.
- **A real hand can follow Show me.** The tests miss each place by up to a cell, and are up to a quarter
  of a second late. That still finishes the nine, and about 98 in 100 Hard bowls.
- **The same grade and number give the same bowl.** The compiler lets the kiln see nothing else, and 93
  bowls are pinned to the bit. Those are also checked for variety, and for patches that lie on the route.
- The kiln's dialog, links, the kiln shelf through reloads, other tabs and damage, and that the page
  asks before it gives a bowl away. Random sessions with watching and firing between their moves still
  have to agree with the plain model.
- The dots are on glaze that stalls every crack, and not on the palest that doesn't.
- **The gold runs the whole length of every crack.** It's read back from what's saved, from the bowl
  on display, from the shelf, and from the downloaded picture, which has to hold the whole bowl.
- **A saved try comes back exactly.** Random games on every bowl are replayed from their moves, and
  have to equal the ones that were played, also a crack later. Page tests cover when a try is saved,
  several tabs, damaged tries and a full store.
- **What's taken over is what was shown.** On the nine and three kiln bowls, it's tried whenever a crack
  starts or ends, and the game and each step of Undo have to equal Show me's. Page tests cover when it's
  offered, asks and is saved, and random sessions with it have to agree with the plain model.
- **A piece is saved, or the card names it and its try is kept.** Two tabs play at random in Chromium's
  real quota, while room comes and goes. Other tests cover a piece that needs its try's room, a new try,
  another tab's better piece, and a browser that refuses every write.
- Two quick presses on each button that closes a dialog do what one does, with a mouse or a finger.
- Tries leave room for the shelf. One of 61 cracks, which is about as long as any that was found, takes
  206,000 characters, and nine of those fit in a browser beside nine pieces. With a full kiln shelf,
  21 that long might not, and the page would then say that it couldn't save.
- With the sound off, no new tone is played.
- **Undo, Start over, changing bowls and reloading.** Random sessions are compared with a plain model.
  Start over is tried on every bowl, and Undo to its 60th step. After each event in a page test, three
  `tested claim`s check that the game, the piece on display and Show me belong to the chosen bowl.
- The rest of the page: the pointer, touch and keys, the figures, saving, two tabs at once, the help in
  small windows, and the canvas's colors at chosen points.

Indexes and sums that the compiler couldn't prove safe are checked as the page runs. No test hears
what a tone sounds like.

## What the brief left open

- Paint holds no tension, so a crack stalls at a flower and never cuts one in two.
- Glaze is dotted where it stalls a crack from every direction. Where only some directions would stall,
  it has fine strokes along its grain.
- A bowl is marked as half finished while its saved try has a crack, even if it also has a piece.
- There's no limit on cracks, apart from the tension. The page says when no branch is left, but a bowl
  may have become impossible before that. Only the first crack starts at the rim, so where no line has
  the tension for a branch, the player undoes or starts over.
- A branch leaves its line squarely. It's offered only where it has the tension to run four cells or
  to reach the rim, and leads into glaze that flowers still share. None starts right at a junction,
  where it would look like a crossing.
- A half-finished bowl waits while you look at others. Undo goes back 60 steps, and stops once the bowl
  is finished. Starting over is one step, and changing bowls costs none. There's no Redo.
- The shelf keeps one piece of each bowl: the one with the fewest cracks, and the newer in a tie.
- A saved piece with fewer cracks than its bowl's flawless number counts as no piece. Its lines aren't
  checked against the flowers.
- Choosing a bowl that's on the shelf shows the finished piece, unless a new try at it has cracks.
  Start over puts the piece back, and Undo then has that try's steps again.
- A double click on a dialog's button does just what one click does. The browser says what a double click
  is. For a finger or a pen, it's a second tap within half a second and 30 pixels.
- Switching the sound off stops new tones. A chime that's already under way plays out.

## What's saved

The browser keeps both shelves, each bowl's unfinished try, the last bowl that was chosen, and the sound's
switch. These always hold:

- A reload never costs a crack that's on an unfinished bowl and has ended, unless the page said that it
  couldn't save, or another tab saved that bowl later.
- A bowl that comes back plays on just as it would have without the reload.
- No unfinished try, even a damaged one, costs a piece on the shelf.
- A piece that you've finished and a shelf shows is saved, or else the card says that it isn't, and names
  its bowl, whichever bowl is on the table.

And in detail:

- A try is saved whenever a crack ends, and after Undo, Start over or Take over. A running crack is left
  out. Finishing a bowl ends its try. A new try at a bowl that's on the shelf leaves that piece alone.
- The page opens on the bowl that was last chosen in any tab, if its try has cracks, and otherwise on
  the first of the nine that's unfinished. A link wins over both. The bowl that it opens on counts as
  chosen.
- After a reload, Undo takes back up to 60 of the try's cracks, but can't take back a Start over.
- On the same bowl, the later save wins. Another tab never changes the try on your table, but if you
  leave that bowl and come back, you get the later save, as you would after a reload.
- A try that can't be read is dropped. So is one whose cracks don't end when they did, or that would
  finish its bowl.
- If a try can't be saved, the card says so until that bowl's next save works, and play goes on.
- A finished bowl's saved try is kept until its piece is saved, so a reload brings back one or the other.
  Meanwhile the tab that finished it shows the piece, and doesn't mark it as half finished. A piece that
  fits only in its own try's room is given that.
- A bowl has one saved try. While its piece is unsaved, Start over leaves the old try saved, and a new try
  replaces it once that has a crack.
- A tab tries its unsaved pieces again whenever one of your cracks ends there, or you give a bowl away
  there. They join what other tabs have saved, and in a tie they count as the newer. Giving a bowl away,
  in any tab, removes its unsaved piece too.
- Saved text that's damaged can cost a kiln bowl its try, its piece or its place in the order, but it
  stays on the shelf.
- A browser that's killed outright can lose its last minute of saves.

## Known limits

- A second tab's Undo can save an empty try. If a tab with no cracks starts one and takes it back, that
  replaces another tab's saved try at the same bowl, with no warning.
- A bowl that's given away to make room stays gone if the kiln then can't load. Until it does load, the
  other bowls on the kiln shelf can't be opened either.
- Holding Z goes on undoing, and each step is saved.
- "No line has the tension left" overlooks branches at a junction, so now and then it's untrue.
- One piece that can't be read empties its whole shelf, with no warning.

## The code

In site/src, rules/ is the game, with no vars or views, and bowls.stet has the nine designs. paint/
draws on the canvas. play.stet has the state, pieces.stet the finished bowls, hand.stet the input, and
stage.stet the frame loop. kiln/ makes new bowls, and runs as Wasm in a worker. rules/route.stet is its
search, and ways.stet has the ways for the nine. orders.stet, link.stet, kiln_shelf.stet and watch.stet
hold the kiln's and Show me's state.

A try is saved as its moves (rules/move.stet, tries.stet), and is played again to bring it back
(attempt.stet). Take over plays Show me's moves in the same way. A change to how cracks move, or to a
bowl's design, will drop or alter the tries that players have saved. A change to how cracks move, to kiln/
or to the search may also change which bowl a link gives, and a test fails if it does so for any of the 93.

It uses Stet's look, icons, dialog, toasts, shortcuts and extra/undo. The held arrow keys are handled by
hand, since widgets/shortcuts hears only presses. An unsaved try or piece is shown by the look's alert and
not by a toast, since that has to stay for just as long as it's true. Tries use `Storage` and not
storage.records, which saves a moment later, and asks before a reload until it has. Pieces are written
through storage.slot but read with `Storage`, since a slot that has failed to save stops hearing other tabs.
