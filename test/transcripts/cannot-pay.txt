$ pricefall 2
LET THE PRICE FALL

You're a cook with a list, and too few coins to outbid everyone. Each crate's
price falls until someone takes it. A rival takes it at their price, or at all
the coins they have left if that's less. You can step in first at that same
price (buy), or let them spend (pass). Type help for the rules and commands.

=== Auction 2: Line cook ===
You start with 12 coins. Your list (*): crab and tuna.

The crates in order, and the price at which each rival usually takes one:
  Crate  Fish    Yuki  Bram
      1  crab *    12    13
      2  hake       -    14
      3  tuna *     4     -
      4  tuna *     4     -
      5  tuna *     4     -
      6  crab *    12    13

What the rivals start with, and their tempers:
  Yuki  19 coins  stubborn: +2 for each crate denied, until they buy one
  Bram  24 coins  steady: keeps to the usual prices
Ties go to you, and then to the rivals in this order.
A rival is denied when they bid on a crate, and you or another rival get it.

Crate 1 of 6: crab, on your list
  Yuki  19 coins  bids 12
  Bram  24 coins  bids 13
  25 24 23 22 21 20 19 18 17 16 15 14 13!
Bram reaches for it. You have 12 coins, and need crab and tuna.
You can't pay 13, so pass.
> rewind
You're already at the first crate.
> b
You can't pay for crate 1, so it's still on the block.

Crate 1 of 6: crab, on your list
  Yuki  19 coins  bids 12
  Bram  24 coins  bids 13
  25 24 23 22 21 20 19 18 17 16 15 14 13!
Bram reaches for it. You have 12 coins, and need crab and tuna.
You can't pay 13, so pass.
> hint
You can still win from here. Watch Yuki's purse.
> p
Bram takes crate 1 (crab) at 13, and has 11 coins left.

Crate 2 of 6: hake
  Yuki  19 coins  doesn't want it
  Bram  11 coins  bids 11, all they have, but would pay 14
  25 24 23 22 21 20 19 18 17 16 15 14 13 12 11!
Bram reaches for it. You have 12 coins, and need crab and tuna.
Buy at 11, or pass?
> undo
Back to crate 1.

Crate 1 of 6: crab, on your list
  Yuki  19 coins  bids 12
  Bram  24 coins  bids 13
  25 24 23 22 21 20 19 18 17 16 15 14 13!
Bram reaches for it. You have 12 coins, and need crab and tuna.
You can't pay 13, so pass.
