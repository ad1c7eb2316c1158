# Reviews

## 2027-01-09, of ac4170b

One small bug. I found no wrong score, crossing or panic, and no loss of cracks in ordinary play
beyond what README.md already gives.

### What I tried

- **The built page in Chromium:** the ticket's cases 1 to 4, and T too early. Taking over twice, over my
  own try, and after giving the bowl away. Double clicks and taps, held keys, a drag off the bowl, and
  phone windows. Two tabs, a full kiln shelf, a dozen odd links, a kiln that won't load, a full store and
  a damaged shelf. Show me finished each of 150 kiln bowls flawlessly.
- **The rules, through tests that I didn't commit:** 2,000 random games on the nine and on kiln drafts,
  played to their end, with up to 78 cracks. No lines crossed or cut a flower, each score agreed with
  plain geometry, and the 400 that I replayed came back the same. In 600 short games, and in 739 that
  had no branch left, no branch that was withheld for lack of a clear run would have freed a flower.
  1,200 more kiln bowls all fired, with room round their flowers.

### Bugs

1. **At the end of Show me, one mark can hide another.** This is small, and costs no saved work.
   - Input: with reduced motion on, open `#hard-41` in a window of 1280 by 800, and press S.
   - Right answer: all ten gold numbers and all ten rings can be read. The card says "Press at each gold
     number, and lead to its ring", and README.md says that the marks stay, numbered in order. With
     reduced motion, this picture is all that Show me gives.
   - What it did: no ring 5 can be found. It's at (14, 4), under gold 6, and only a sliver of its edge
     shows. On `#medium-121`, ring 1 is lost under ring 4 in the same way. Two marks are less than a cell
     and a half apart on 6 of Hard 1 to 200, and on 3 of Medium 1 to 200.

### For the owner to decide

I saw each of these. README.md allows them or leaves them open, but they could hurt a player.

1. **Take over replaces your own try without asking, and a reload makes that final.** Make two cracks on
   Four Winds, press S and T, and reload. Undo stops at bare glaze. The help warns of it, but the card
   doesn't.
2. **A tab with no cracks can wipe another tab's try.** Open Rapids in two tabs, and make two cracks in
   the first. In the second, start a crack and press Z while it runs. The saved try is now empty, and the
   first tab loses its cracks too, with no warning, once it looks at another bowl and comes back.
3. **Finishing a bowl while the store is full costs both the try and the piece.** With four cracks of
   Rapids saved, fill the store and make the fifth. The page says that it couldn't save. After a reload,
   there's no piece, and the four cracks that had been saved are gone too.
4. **One unreadable piece empties the whole shelf, with no warning.** Finish First Frost, add
   `{"bowl":"rapids","cracks":[[{"x":1}]]}` to the pieces saved under `shelf`, and reload. It says "0 of 9
   finished", and the next finish starts a new shelf. The old text is kept under `shelf.unread`, where a
   player can't get at it. I could cause this only by hand.
5. **A bowl that's given away to make room is gone even if the firing fails.** With twelve on the kiln
   shelf and the kiln unable to load, ask for another, and give one away. Eleven are left, and no new
   bowl comes. While the kiln can't load, the other bowls on its shelf can't be opened either.
6. **Holding Z goes on undoing, and there's no Redo.** Each repeat of the key takes a crack and saves.
7. **README.md's question about the last crack still stands.** At Show me's end, Take over leaves out a
   crack that has ended, though the ticket has every one stay.
