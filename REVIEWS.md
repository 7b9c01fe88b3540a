# Reviews

## 2027-01-07, at 1cd2728
No bug found.

### What was tried
- A separate model, which reads the printed board, played the built game at every position of 650 auctions
  and 650 banquets: the first 600 of each, and 50 large numbers up to the largest. That's about 630,000
  positions. Every sale, refusal, block, win, loss, `hint`, `hint more`, `undo` and `rewind` matched it, and
  so did the ledger along each winning plan and at a tenth of the other positions.
- In each of those, just one play wins, and grabbing, waiting and rivals with 999 coins all lose it. Every
  banquet has its shape, 200 plays and two rivals who overspend. No line is over 80 columns.
- The first 3,000 of each series all open. The slowest auction took 1.2 s, and the slowest banquet 0.4 s.
- Bad arguments, numbers out of range, tabs, CR LF, a byte order mark, bytes that aren't text, a line of
  200 MB, no last newline, closed input, a terminal with Ctrl-D, and the game piped into itself.
- The 26 given cases match exactly.

### For the owner to decide
All three follow NOTES.md, so none is counted as a bug.

1. **`hint more` often adds nothing late in a game, where the ticket asks for a target.** This is the open
   question in NOTES.md. In auction 6, after `p b`, it says only "Watch Bram's purse", though Bram explains
   the win. In banquet 1 it names Nell only after her crate has gone, so she never has a target. It happens
   somewhere along the winning plan in 469 of the 650 auctions, and 648 of the 650 banquets. The old target
   would mislead, but a stuck player gets no more help, and isn't told why.
2. **A hint can name a purse that's already empty.** In banquet 1, after `p p p b p p b`, both hints say
   "Watch Marta's purse", and Marta has 0 coins. Her purse matters by the rule, since the plan would fail if
   she had 999. But nothing that the player does can change it now, and the next winning move is to let
   Nell spend 10 of her 13 coins.
3. **A banquet's win can be explained by a rival who made no difference to it.** Win banquet 137 with
   `b p p p p p p b p b b p p b`, and its last lines begin "You let Marta have crate 9 at 9." They're true,
   and she overspent by the rule. But the same moves would win if she had started with 999 coins, so a
   player may learn the wrong trick. It's rare: 5 of the 650 banquets, and none of the auctions.
