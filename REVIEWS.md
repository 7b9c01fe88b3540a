# Reviews

## 2027-01-07, at 1cd2728
No bug found.

### What was tried
- A separate model, which reads the printed board, played the built game at every position of 650 auctions
  and 650 banquets: the first 600 of each, and 50 large numbers up to the largest. That's about 630,000
  positions. Every sale, refusal, block, win, loss, `hint`, `hint more`, `undo` and `rewind` matched it, and
  so did the ledger along each winning plan and at a tenth of the other positions.
- In each of those, just one play wins, and grabbing, waiting and rivals with 999 coins all lose it. Every
  banquet has its shape, 200 plays and two rivals who overspend. No line is over 80 columns.
- The first 3,000 of each series all open. The slowest auction took 1.2 s, and the slowest banquet 0.4 s.
- Bad arguments, numbers out of range, tabs, CR LF, a byte order mark, bytes that aren't text, a line of
  200 MB, no last newline, closed input, a terminal with Ctrl-D, and the game piped into itself.
- The 26 given cases match exactly.

### For the owner to decide
All three follow NOTES.md, so none is counted as a bug.

1. **`hint more` often adds nothing late in a game, where the ticket asks for a target.** This is the open
   question in NOTES.md. In auction 6, after `p b`, it says only "Watch Bram's purse", though Bram explains
   the win. In banquet 1 it names Nell only after her crate has gone, so she never has a target. It happens
   somewhere along the winning plan in 469 of the 650 auctions, and 648 of the 650 banquets. The old target
   would mislead, but a stuck player gets no more help, and isn't told why.
2. **A hint can name a purse that's already empty.** In banquet 1, after `p p p b p p b`, both hints say
   "Watch Marta's purse", and Marta has 0 coins. Her purse matters by the rule, since the plan would fail if
   she had 999. But nothing that the player does can change it now, and the next winning move is to let
   Nell spend 10 of her 13 coins.
3. **A banquet's win can be explained by a rival who made no difference to it.** Win banquet 137 with
   `b p p p p p p b p b b p p b`, and its last lines begin "You let Marta have crate 9 at 9." They're true,
   and she overspent by the rule. But the same moves would win if she had started with 999 coins, so a
   player may learn the wrong trick. It's rare: 5 of the 650 banquets, and none of the auctions.

## 2027-01-07, at 79e3f51
No bug found. This review looked where the one above didn't.

### What was tried
- 100 random sittings of 1,500 commands each, which moved among 557 auctions and banquets. They had `next`
  at the largest number, reopening a board in mid-play, `board`, rewinding after a win or a loss and out of
  range, and lines of moves that ran past the end, met a price too high or ended in a stray word. Every
  answer matched a new model of the printed board, word for word.
- 1,000 boards of each series: 1 to 30, 3,001 to 3,500, numbers at and near powers of two, and random large
  ones. No two are the same. Each has one winning play, with an overspend, and each banquet is deep enough.
- Taking the prompts, targets and explanations on those boards at their word, as a new player would.
- Input that comes a byte at a time, pipes that don't block, a slow reader, a folder as input, a full disk
  as output, an empty environment, and `--banquet` repeated or after the number.
- At a terminal: stopping and resuming, two idle minutes, an arrow key, Ctrl-D in mid-line, and Ctrl-C
  while auctions are being generated.
- A sitting of 200,000 commands. It took 6 s, and stayed under 18 MB.

### For the owner to decide
These all follow NOTES.md, so none is counted as a bug. The three above still stand.

1. **A player can meet a target exactly, and still have no way to win.** Banquet 1 says "Get Marta down to
   0 coins by crate 7." `b p p p p p b` does that and buys the crate, but it slipped away at crate 1. The
   first target has such a play in 949 of the 1,000 banquets, and 406 of the 1,000 auctions. The ticket only
   promises that a win meets the target, but `help` doesn't warn that meeting it may not be enough.
2. **A target can ask for what's already done.** In auction 7, after `p p p`, it's "Get Marta down to 0 coins
   by crate 5", and she has 0. A player who passes on to crate 5 can no longer win, since they had to buy
   crate 4. A target is given early and already met in 616 of those auctions, and 789 of the banquets.
3. **A numbered auction's win, too, can be explained by a rival whose purse made no difference,** and there
   it's the whole explanation. Win auction 2402 with `b p p p p p p b b`, and it names only Yuki, though the
   same moves would win if Yuki had 999 coins. The hints rightly name Nell and then Bram, so `hint more`
   never gives a target in that auction. It's the only one in the first 3,000. Another is 4013115311796737718.
4. **The crate that explains a win may not be why the rival ran short.** Auction 13's win, `p p p p b b p p b`,
   says that you let Dara have crate 3 at 17, which left 4 coins for crate 5. That's true. But take crate 3
   yourself, with `p p b p`, and Dara still has 4 coins at crate 5, which still costs 10. The pass mattered
   because it saved your own coins. The like happens in 3 of the first 300 auctions, and for at least one
   rival in 85 of the first 300 banquets. README.md names this gap.
5. **"You can't pay 13: pass, or rewind" can suggest a mistake where there's none.** Auction 2 opens with
   it, and `rewind` answers "You're already at the first crate." That prompt comes up on the winning plan in
   926 of the 1,000 auctions, and 530 of the banquets.
