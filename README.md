# Let the Price Fall

A shopping puzzle at a falling-price fish auction, played a line at a time in a terminal. You're a
cook with a list, and too few coins to outbid everyone. Every rival's purse and habits are printed,
and the only way to fill your list is to let one of them overspend.

    stet build       # writes tmp/main
    tmp/main         # starts with auction 1
    tmp/main 10      # starts with auction 10

Auction 1 opens like this:

    Crate 1 of 5: squid, on your list
      Pavel  26 coins  doesn't want it
      Otto   26 coins  bids 10
      25 24 23 22 21 20 19 18 17 16 15 14 13 12 11 10!
    Otto reaches for it. You have 14 coins, and need eel and squid.
    Buy at 10, or pass?

Type `buy` or `pass`, or several moves at once, as in `p b p`. `undo` and `rewind 2` take sales back,
`ledger` lists them, `board` shows the habits again, and `hint` says whether you can still win,
and whose purse to watch, if anyone's still matters. `next` and `auction 7` change the auction, `help`
has the full rules, and `quit` leaves.

| Auctions | Level | What's new |
|-|-|-|
| 1 | Apprentice | Two steady rivals |
| 2 to 5 | Line cook | One temper in each: stubborn, rash, anxious, jealous |
| 6 to 9 | Sous chef | Three rivals, and three fish to get |
| 10 to 14 | Head chef | Ten crates, and all four tempers at once |
| 15 and up | Old salt | You have to buy a crate that you don't need, to deny it to a rival |

Auctions are generated from their numbers. An Old salt's can take a second or two to find.

## What's proved
- Nobody spends more than their purse, and only a crate's buyer pays for it.
- A crate goes to at most one buyer. If you pass, that's the first rival with the highest bid. If you
  buy, you pay that bid, or 1 if there's none, and you're refused only if you can't pay.
- Rewinding brings back exactly the earlier ledger, from which every purse and bid is worked out.
- The search behind the hints finds a winning plan whenever there is one, and the latest crate from
  which you could win.
- The rival who is chosen for a hint has a purse that matters: if they alone had 999 coins from here
  on, your remaining winning moves would fail. Nobody is chosen only when no purse matters. It's the
  hint's first choice while their purse matters, and otherwise the first of the richest whose purses do.
- Asking for a hint changes nothing in the auction.
- Every auction is checked before it's offered. One that passes can be won, by just one plan. Grabbing
  each needed fish at the first chance loses it, and so would every plan if each rival had 999 coins.

## What's only tested
- That the bids are what the printed habits say. A separate model reads the board's text, and is
  compared with the game on every possible play of auctions 1 to 17, and of random small ones.
- That a hint prints the chosen rival's name, and that its first choice is the rival from the lines that
  explain the win. The same model checks the hint at every position of auctions 1 to 17.
- That the winning plan gives up a crate you need to a rival who later runs short. The generator
  checks this for each auction, with code that isn't proved.
- That the generator finds an auction for a number, the commands, and all that's printed.
