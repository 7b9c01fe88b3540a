# Let the Price Fall

A shopping puzzle at a falling-price fish auction, played a line at a time in a terminal. You're a
cook with a list, and too few coins to outbid everyone. Every rival's purse and habits are printed,
and the only way to fill your list is to let one of them overspend.

    stet build            # writes tmp/main
    tmp/main              # starts with auction 1
    tmp/main 10           # starts with auction 10
    tmp/main --banquet    # starts with banquet 1
    tmp/main --banquet 3  # starts with banquet 3

Auction 1 opens like this:

    Crate 1 of 5: squid, on your list
      Pavel  26 coins  doesn't want it
      Otto   26 coins  bids 10
      25 24 23 22 21 20 19 18 17 16 15 14 13 12 11 10!
    Otto reaches for it. You have 14 coins, and need eel and squid.
    Buy at 10, or pass?

Type `buy` or `pass`, or several moves at once, as in `p b p`. `undo` and `rewind 2` take sales back,
`ledger` lists them, `board` shows the habits again, and `hint` says whether you can still win,
and whose purse to watch, if one that still matters has coins in it. `next` and `auction 7` change the
auction, `help` has the full rules, and `quit` leaves.

If a crate costs more than you have, the game says "You can't pay 13, so pass." You still type the pass.
It doesn't mean that you've gone wrong, since most winning plans have such a crate.

If you're stuck, `hint more` says what `hint` does, and adds a target for that purse:

    You can still win from here. Watch Otto's purse.
    Get Otto down to 4 coins by crate 5.

If you go on to win, Otto has just 4 coins when crate 5 comes up, and you buy it. Once he's down to 4,
that line becomes:

    Otto is already down to 4 coins, low enough for crate 5.

Only a rival who would explain your win has a target, and only until its crate has gone. Otherwise the
line is "There's no target for now." If you've won, or no plan wins, you get just the plain hint.

When you win, the game shows where a rival's coins went. It's always a rival whose purse made a difference:

    You let Otto have crate 1 at 10.
    Otto also spent 12 coins on crate 3.
    That left Otto 4 coins, too few to top the 4 that you paid for crate 5.

| Auctions | Level | What's new |
|-|-|-|
| 1 | Apprentice | Two steady rivals |
| 2 to 5 | Line cook | One temper in each: stubborn, rash, anxious, jealous |
| 6 to 9 | Sous chef | Three rivals, and three fish to get |
| 10 to 14 | Head chef | Ten crates, and all four tempers at once |
| 15 and up | Old salt | You have to buy a crate that you don't need, to deny it to a rival |

Auctions are generated from their numbers. An Old salt's can take a second or two to find.

## Banquets
Banquets are a second, deeper series, numbered from 1. `banquet 3` opens one, `next` then opens the next
banquet, and `auction 7` goes back to the auctions.

A banquet has 14 crates, four rivals with a different temper each, and a list of five crates of three
kinds of fish, such as "3 crab, squid and tuna". You need a fish until you have its whole count, and you
lose as soon as too few of its crates are left. The heading warns you when there's none to spare.

There are at least 200 ways to play each banquet. Just one wins, and at least two rivals overspend in it.
A win is explained for each of them, and a hint names the first of them whose purse still matters and
isn't empty. All else works as in any auction. Banquet 1 is a fixed board. The others are generated from
their numbers, usually in under half a second.

## What's proved
From here on, "auction" covers banquets too, unless it has a number.

The proofs cover what the game works out. Reading your command and printing the answer are only tested,
and that includes announcing a win or a loss. The one exception is a hint, whose words are proved too,
apart from how a target's coins are printed.

Sales
- Every bid is exactly what the rival's habits give: their usual price, moved by their temper, and cut
  to their coins and to 25. `src/habits.stet` states those rules apart from the code that bids.
- Nobody spends more than their purse, and only a crate's buyer pays for it.
- A crate goes to at most one buyer. If you pass, that's the first rival with the highest bid. If you
  buy, you pay that bid, or 1 if there's none, and you're refused only if you can't pay.
- You've won just when you have every crate that your list counts, and lost just when some fish has
  fewer crates left than you need.

Commands
- You're always in an auction that was checked, and every sale in your ledger followed those rules.
- A line of moves is made in order, and stops at the end of the auction or at a crate you can't pay for.
- `undo` goes back one crate, and `rewind N` to crate N if it has gone. Each brings back exactly the
  earlier ledger, from which every purse and bid is worked out.
- `auction N` and `banquet N` open that one at its start, and `next` the next of its series, if there is
  one. No other command changes anything, not even a hint.
- Every command ends. None panics, except in generating an auction, or if the stack runs out.

Explaining a win
- Each overspend that explains your win is in your own ledger. You let the rival have a crate that you
  needed and could pay for. Later you bought a needed crate, which would have cost more if they had just
  been handed back the price of the last one that you let them have in that way. The rival might have run
  short even without that crate.
- To explain a banquet's win, the game picks every rival who overspent, each at your earliest such purchase.
  They come in the order of those purchases, and for the same purchase, in the order in which you first
  let them have such a crate. For any other win, it picks just the first.
- The figures are your ledger's: the other crates that the rival bought before your purchase, in order,
  what those cost in all, and the coins that were left. With the crate that you let go, they add up to the
  rival's whole purse. The coins left are never more than you paid.

Hints
- Until you've won, a hint says that you can still win exactly when you can. If you can't, the crate
  that it names is the last from which you could, and rewinding to it makes the auction winnable again.
- While you can still win, a hint names a rival who has at least 1 coin and whose purse matters, if there
  is one, and otherwise nobody. A purse matters if your remaining winning moves would fail with 999 coins
  in it. No rival has more than 999 coins, and nobody with that many could run short.
- Of those rivals, it names the first who would explain your win. If none would, it names the richest, and
  a tie goes to the one who is listed first.
- `hint more` says exactly what `hint` does. While you can still win and haven't yet, it adds just one line,
  and otherwise none. That line is a target just when the hint names a rival who would explain your win by
  a crate that's on the block or still to come. Otherwise it says that there's no target for now.
- A target tells you to get a purse down just when that purse is above it. Otherwise the rival has exactly
  the target's coins, and it says so.
- However you go on to win, that rival has just the target's coins when its crate comes up, and you buy
  that crate. They're the same coins and crate that explain the win.

## What's checked at run time
Each auction is checked before it's offered, and the generator tries another if it fails. It's proved
that no auction gets past those checks unless:
- It can be won, by just one plan, which brings about an overspend.
- Grabbing each needed fish at the first chance loses it, and so does waiting until there's none to spare.
- Every plan would lose if each rival had 999 coins.
- Its solution would fail if any one rival who explains the win had started with 999 coins.
- Its solution would fail without the tempers, if there are any.
- Nobody starts with more than 999 coins, and it has at most 39 crates.
- If it's a banquet, the first too, it has at least 200 plays, and at least two rivals overspend in the
  one that wins.

## What's only tested
To test what's printed, a separate model reads the board's text and plays by it.
- That the board prints the habits that the bids follow, and that the block shows the right purses,
  bids and price, what a rival who is short would pay, what you still need, when there's none to
  spare, and when you have to pass. The model is compared with the game on every possible play of auctions
  1 to 17, of banquets 1 to 8, and of random small ones.
- That a loss gives the right fish and counts, on every play of banquets 1 to 8.
- That the ledger shows the right sales and purses, in random sittings at auctions 9 and 12 and banquet 1.
- That the lines that explain a win print the right rivals, in order, with the right figures. They're
  compared with the model's, and read back against the printed ledger, in auctions 1 to 17, in banquets
  1 to 8 and on every win of random small ones.
- That a target's coins are printed rightly, both the number and "coin" or "coins". Both hints are compared
  with the model's wherever you can stand in auctions 1 to 17 and banquets 1 to 8.
- That the generator finds an auction for a number without panicking, and that it suits its level. It
  gives up after a million attempts, and the hardest level takes about 10,000 on average.
- That a banquet has its 14 crates, four tempers and list of five, and is found soon. It takes about 50
  attempts on average.
- Reading a command, and the rest of what's printed.
