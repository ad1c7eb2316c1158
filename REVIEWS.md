# Reviews

## 2027-01-09, a second look, of 347a777

Four bugs. Two lose finished bowls without a warning, but both need the browser's store to have been
nearly full, and I filled it by hand. The other two are small. I found no panic.

### What I tried

- **The built page in Chromium:** a store that's blocked, nearly full, or full and then freed. Double
  clicks on the dialogs and on Next bowl, keys inside dialogs, and a key or a finger that's held while
  one opens. Back and Forward, links beside a saved kiln bowl, odd numbers, and firing again after the
  kiln failed to load. Twelve window sizes from 280 to 2560 wide with a full kiln shelf, the picture,
  Copy link, and 377 random steps in two tabs. A try of 47 cracks, steered by a restless pointer, took
  62,000 characters and reloaded in 0.6 s.
- **The rules, through tests that I didn't commit:** 34,000 random cracks on the nine, in games led by
  the pointer or by the keys. None ended on a tiny loop of its own, or stalled in its first three steps.
  Of 1,780 that met an older crack, 26 were more than 45 degrees from square.

### Bugs

To make a crack below, press at the first place and lead to the second. Show me gives the same ways.
To fill the store, save the longest text that fits under a spare key of `localStorage`.

1. **Once one failed save has been dismissed, later pieces are lost with no warning.**
   - Input: fill the store to within 3,000 characters, which is room for a try and not for a piece.
     Finish First Frost, and dismiss "Your changes couldn't be saved on this device". Go on to Four
     Winds, finish it, and reload.
   - Right answer: the page says that Four Winds couldn't be saved. An earlier ticket has "If saving
     fails, the page says so", and the first notice was about another bowl.
   - What it did: Four Winds said "Flawless!" and went on the shelf, with no warning anywhere on the
     page. Its try of three cracks, which had been saved, was erased. After the reload, it had neither
     a piece nor a try. This goes beyond point 3 of the review below, where the page did warn.
2. **After a failed save, a tab can stop saving pieces, even when there's room again.**
   - Input: fill the store, finish First Frost in tab A, and dismiss the notice. Empty the spare key.
     Finish Four Winds in tab B, and close that. In A, finish Still Pond, and then First Frost again.
     Reload.
   - Right answer: three pieces. The store was almost empty for the last three finishes, and README.md
     says that the browser keeps the shelves. Without tab B, a later finish does save every piece.
   - What it did: A never showed Four Winds. It showed Still Pond and First Frost as flawless, and by
     the end had no warning left. After the reload, only Four Winds was there, and Still Pond's saved
     try was gone too. If the notice isn't dismissed, it stays up, and Still Pond is lost all the same.
3. **A double click on a dialog's button makes a crack in the bowl behind it.** It can be undone.
   - Input: in a window of 1280 by 800, open `#easy-7` with reduced motion on, and press S and T. Click
     its Give away, and double-click Cancel. Then do the same, but double-click Give away.
   - Right answer: Cancel leaves the 3 cracks as they were. Give away takes the bowl off the shelf and
     leaves it on the table uncracked, as the kiln's ticket says.
   - What it did: after Cancel, there was a fourth, wasted crack, which was saved, so the try could no
     longer be flawless. After Give away, the bowl got a new crack and rejoined the shelf as half
     finished, also after a reload. The kiln's Cancel and the help's "Back to the bowl" start cracks
     too. Double taps on Cancel and Give away at 390 by 800 didn't.
4. **The Give away question's heading runs into the sentence below it.** Both can still be read.
   - Input: click Give away under any kiln bowl, at 1280 by 800 or 390 by 800.
   - Right answer: a gap under the heading, as in the other dialogs.
   - What it did: the sentence starts 8 pixels above the heading's lower edge, and the tail of the "y"
     in "away" is drawn through its letters.

### For the owner to decide

1. **Making room doesn't save a piece that couldn't be saved.** With a piece of Easy 7 saved and the
   store nearly full, finish First Frost. Dismiss the notice, and give Easy 7 away. First Frost is still
   shown as flawless, with no warning, but a reload loses it.
2. **"No line has the tension left for a useful branch" is now and then untrue.** In 5 of 441 random
   games that ended so, a branch within three cells of a junction had the tension, and would have freed
   a flower. README.md withholds those on purpose. Each of the five had 20 cracks or more.

## 2027-01-09, of ac4170b

One small bug. I found no wrong score, crossing or panic, and no loss of cracks in ordinary play
beyond what README.md already gives.

### What I tried

- **The built page in Chromium:** the ticket's cases 1 to 4, and T too early. Taking over twice, over my
  own try, and after giving the bowl away. Double clicks and taps, held keys, a drag off the bowl, and
  phone windows. Two tabs, a full kiln shelf, a dozen odd links, a kiln that won't load, a full store and
  a damaged shelf. Show me finished each of 150 kiln bowls flawlessly.
- **The rules, through tests that I didn't commit:** 2,000 random games on the nine and on kiln drafts,
  played to their end, with up to 78 cracks. No lines crossed or cut a flower, each score agreed with
  plain geometry, and the 400 that I replayed came back the same. In 600 short games, and in 739 that
  had no branch left, no branch that was withheld for lack of a clear run would have freed a flower.
  1,200 more kiln bowls all fired, with room round their flowers.

### Bugs

1. **At the end of Show me, one mark can hide another.** This is small, and costs no saved work.
   - Input: with reduced motion on, open `#hard-41` in a window of 1280 by 800, and press S.
   - Right answer: all ten gold numbers and all ten rings can be read. The card says "Press at each gold
     number, and lead to its ring", and README.md says that the marks stay, numbered in order. With
     reduced motion, this picture is all that Show me gives.
   - What it did: no ring 5 can be found. It's at (14, 4), under gold 6, and only a sliver of its edge
     shows. On `#medium-121`, ring 1 is lost under ring 4 in the same way. Two marks are less than a cell
     and a half apart on 6 of Hard 1 to 200, and on 3 of Medium 1 to 200.

### For the owner to decide

I saw each of these. README.md allows them or leaves them open, but they could hurt a player.

1. **Take over replaces your own try without asking, and a reload makes that final.** Make two cracks on
   Four Winds, press S and T, and reload. Undo stops at bare glaze. The help warns of it, but the card
   doesn't.
2. **A tab with no cracks can wipe another tab's try.** Open Rapids in two tabs, and make two cracks in
   the first. In the second, start a crack and press Z while it runs. The saved try is now empty, and the
   first tab loses its cracks too, with no warning, once it looks at another bowl and comes back.
3. **Finishing a bowl while the store is full costs both the try and the piece.** With four cracks of
   Rapids saved, fill the store and make the fifth. The page says that it couldn't save. After a reload,
   there's no piece, and the four cracks that had been saved are gone too.
4. **One unreadable piece empties the whole shelf, with no warning.** Finish First Frost, add
   `{"bowl":"rapids","cracks":[[{"x":1}]]}` to the pieces saved under `shelf`, and reload. It says "0 of 9
   finished", and the next finish starts a new shelf. The old text is kept under `shelf.unread`, where a
   player can't get at it. I could cause this only by hand.
5. **A bowl that's given away to make room is gone even if the firing fails.** With twelve on the kiln
   shelf and the kiln unable to load, ask for another, and give one away. Eleven are left, and no new
   bowl comes. While the kiln can't load, the other bowls on its shelf can't be opened either.
6. **Holding Z goes on undoing, and there's no Redo.** Each repeat of the key takes a crack and saves.
7. **README.md's question about the last crack still stands.** At Show me's end, Take over leaves out a
   crack that has ended, though the ticket has every one stay.
