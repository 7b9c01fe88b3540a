$ pricefall
LET THE PRICE FALL

You're a cook with a list, and too few coins to outbid everyone. Each crate's
price falls until someone takes it. A rival takes it at their price, or at all
the coins they have left if that's less. You can step in first at that same
price (buy), or let them spend (pass). Type help for the rules and commands.

=== Auction 1: Apprentice ===
You start with 14 coins. Your list (*): eel and squid.

The crates in order, and the price at which each rival usually takes one:
  Crate  Fish     Pavel  Otto
      1  squid *      -    10
      2  eel *        4     8
      3  cod          8    12
      4  eel *        4     8
      5  squid *      -    10

What the rivals start with, and their tempers:
  Pavel  26 coins  steady: keeps to the usual prices
  Otto   26 coins  steady: keeps to the usual prices
Ties go to you, and then to the rivals in this order.

Crate 1 of 5: squid, on your list
  Pavel  26 coins  doesn't want it
  Otto   26 coins  bids 10
  25 24 23 22 21 20 19 18 17 16 15 14 13 12 11 10!
Otto reaches for it. You have 14 coins, and need eel and squid.
Buy at 10, or pass?
> help
Get every crate that's on your list. Every auction and banquet can be won.
- A crate opens at 25, and falls a coin at a time. At 1 it's yours if you want
  it, and otherwise it goes unsold.
- A rival's bid is their usual price, moved by their temper. It's never more
  than the coins they have left, or than 25. They never tire of a fish.
- The highest bid takes the crate, unless you buy it at that price. Between
  rivals, a tie goes to the one who is listed first.
- A rival is denied when they bid on a crate, and you or another rival get it.
- If you can't pay for a crate, pass. That needn't mean you've gone wrong.
- You may buy a fish that you don't need, just to deny it to a rival.
- A banquet is a longer auction, with 14 crates and a list of five, such as
  "3 crab, squid and tuna". You lose as soon as too few of a fish are left.
  Just one plan wins, and at least two rivals overspend in it.

buy, b       take the crate on the block
pass, p      let it go; a line such as "p b p" makes several moves
undo, u      take back the last sale
rewind N, r  go back to crate N, or with no number, to the start
ledger       show every sale so far, and everyone's coins after it
board        show the crates, and the rivals' habits
hint         say whether you can still win, and whose purse to watch (never an
             empty one), or where it went wrong
hint more    the same, and while you can still win, a target: how low to get
             that purse and by which crate, or that it's already low enough,
             or that there's no target for now
next         go on to the next auction, or in a banquet, the next banquet
auction N    go to auction N
banquet N    go to banquet N
quit         leave
An empty line shows the crate on the block again.
> p
Otto takes crate 1 (squid) at 10, and has 16 coins left.

Crate 2 of 5: eel, on your list
  Pavel  26 coins  bids 4
  Otto   16 coins  bids 8
  25 24 23 22 21 20 19 18 17 16 15 14 13 12 11 10 9 8!
Otto reaches for it. You have 14 coins, and need eel and squid.
Buy at 8, or pass?
> ?
Get every crate that's on your list. Every auction and banquet can be won.
- A crate opens at 25, and falls a coin at a time. At 1 it's yours if you want
  it, and otherwise it goes unsold.
- A rival's bid is their usual price, moved by their temper. It's never more
  than the coins they have left, or than 25. They never tire of a fish.
- The highest bid takes the crate, unless you buy it at that price. Between
  rivals, a tie goes to the one who is listed first.
- A rival is denied when they bid on a crate, and you or another rival get it.
- If you can't pay for a crate, pass. That needn't mean you've gone wrong.
- You may buy a fish that you don't need, just to deny it to a rival.
- A banquet is a longer auction, with 14 crates and a list of five, such as
  "3 crab, squid and tuna". You lose as soon as too few of a fish are left.
  Just one plan wins, and at least two rivals overspend in it.

buy, b       take the crate on the block
pass, p      let it go; a line such as "p b p" makes several moves
undo, u      take back the last sale
rewind N, r  go back to crate N, or with no number, to the start
ledger       show every sale so far, and everyone's coins after it
board        show the crates, and the rivals' habits
hint         say whether you can still win, and whose purse to watch (never an
             empty one), or where it went wrong
hint more    the same, and while you can still win, a target: how low to get
             that purse and by which crate, or that it's already low enough,
             or that there's no target for now
next         go on to the next auction, or in a banquet, the next banquet
auction N    go to auction N
banquet N    go to banquet N
quit         leave
An empty line shows the crate on the block again.
> board
=== Auction 1: Apprentice ===
You start with 14 coins. Your list (*): eel and squid.

The crates in order, and the price at which each rival usually takes one:
  Crate  Fish     Pavel  Otto
      1  squid *      -    10
      2  eel *        4     8
      3  cod          8    12
      4  eel *        4     8
      5  squid *      -    10

What the rivals start with, and their tempers:
  Pavel  26 coins  steady: keeps to the usual prices
  Otto   26 coins  steady: keeps to the usual prices
Ties go to you, and then to the rivals in this order.

Crate 2 of 5: eel, on your list
  Pavel  26 coins  bids 4
  Otto   16 coins  bids 8
  25 24 23 22 21 20 19 18 17 16 15 14 13 12 11 10 9 8!
Otto reaches for it. You have 14 coins, and need eel and squid.
Buy at 8, or pass?
> quit
> b
