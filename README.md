# Let the Price Fall

A shopping puzzle at a falling-price fish auction, played a line at a time in a terminal. You're a
cook with a list, and too few coins to outbid everyone. Every rival's purse and habits are printed,
and the only way to fill your list is to let one of them overspend.

    stet build       # writes tmp/main
    tmp/main         # starts with auction 1
    tmp/main 10      # starts with auction 10

Auction 1 opens like this:

    Crate 1 of 5: squid, on your list
      Pavel  26 coins  doesn't want it
      Otto   26 coins  bids 10
      25 24 23 22 21 20 19 18 17 16 15 14 13 12 11 10!
    Otto reaches for it. You have 14 coins, and need eel and squid.
    Buy at 10, or pass?

Type `buy` or `pass`, or several moves at once, as in `p b p`. `undo` and `rewind 2` take sales back,
`ledger` lists them, `board` shows the habits again, and `hint` says whether you can still win,
and whose purse to watch, if anyone's still matters. `next` and `auction 7` change the auction, `help`
has the full rules, and `quit` leaves.

When you win, the game shows where a rival's coins went:

    You let Otto have crate 1 at 10.
    Otto also spent 12 coins on crate 3.
    That left Otto 4 coins, too few to top the 4 that you paid for crate 5.

| Auctions | Level | What's new |
|-|-|-|
| 1 | Apprentice | Two steady rivals |
| 2 to 5 | Line cook | One temper in each: stubborn, rash, anxious, jealous |
| 6 to 9 | Sous chef | Three rivals, and three fish to get |
| 10 to 14 | Head chef | Ten crates, and all four tempers at once |
| 15 and up | Old salt | You have to buy a crate that you don't need, to deny it to a rival |

Auctions are generated from their numbers. An Old salt's can take a second or two to find.

## What's proved
Sales
- Every bid is exactly what the rival's habits give: their usual price, moved by their temper, and cut
  to their coins and to 25. `src/habits.stet` states those rules apart from the code that bids.
- Nobody spends more than their purse, and only a crate's buyer pays for it.
- A crate goes to at most one buyer. If you pass, that's the first rival with the highest bid. If you
  buy, you pay that bid, or 1 if there's none, and you're refused only if you can't pay.

Commands
- You're always in an auction that was checked, and every sale in your ledger followed those rules.
- A line of moves is made in order, and stops at the end of the auction or at a crate you can't pay for.
- `undo` goes back one crate, and `rewind N` to crate N if it has gone. Each brings back exactly the
  earlier ledger, from which every purse and bid is worked out.
- `next` and `auction N` open that auction at its start. No other command changes anything, not even a hint.
- Every command ends. None panics, except in generating an auction, or if the stack runs out.

Hints and wins
- Until you've won, a hint says that you can still win exactly when you can. If you can't, the crate
  that it names is the last from which you could, and rewinding to it makes the auction winnable again.
- The rival whom a hint names has a purse that matters: if they alone had 999 coins from here on, your
  remaining winning moves would fail. Nobody is named only when no purse matters. It's the rival who
  overspends in the solution while their purse matters, and otherwise the first of the richest whose
  purses do.
- The overspend that explains your win is in your own ledger. You gave the rival a crate that you needed
  and could pay for. Later you bought a needed one, and they'd have raised its price if they had just
  been handed back what they paid for the last such crate. The earliest such purchase is the one that's
  picked.
- The figures worked out to explain it are your ledger's: every other crate that the rival bought before
  your purchase, in order, what those cost in all, and the coins that were left. With the crate that you
  let go, they add up to the rival's whole purse. The coins left are never more than you paid.
- In an offered auction, a rival who is imagined with 999 coins never runs short, and is no poorer for it.

## What's checked at run time
Each auction is checked before it's offered, and the generator tries another if it fails. It's proved
that no auction gets past those checks unless:
- It can be won, by just one plan, which brings about an overspend.
- Grabbing each needed fish at the first chance loses it, and so does waiting for the last crates.
- Every plan would lose if each rival had 999 coins.
- Its solution would fail without the tempers, if there are any.
- Nobody starts with more than 999 coins, and it has at most 39 crates.

## What's only tested
The proofs begin at a parsed command. Of what's printed, they cover only a hint's sentence, as the
session hands it to `main`. For the rest, a separate model reads the board's text and plays by it.
- That the board prints the habits that the bids follow, and that the block shows the right purses,
  bids and price, and what a rival who is short would pay. The model is compared with the game on every
  possible play of auctions 1 to 17, and of random small ones.
- That the ledger shows the right sales and purses, in random sittings at auctions 9 and 12.
- That the lines that explain a win print the right name and figures. They're compared with the model's,
  and read back against the printed ledger, in auctions 1 to 17 and on every win of random small ones.
  An example covers which rival is picked if two ran short at one crate.
- That the generator finds an auction for a number without panicking, and that it suits its level. It
  gives up after a million attempts, and the hardest level takes about 10,000 on average.
- Reading a command, and the rest of what's printed.
