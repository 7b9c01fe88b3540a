$ pricefall 1
LET THE PRICE FALL

You're a cook with a list, and too few coins to outbid everyone. Each crate's
price falls until someone takes it. A rival takes it at their price, or at all
the coins they have left if that's less. You can step in first at that same
price (buy), or let them spend (pass). Type help for the rules and commands.

=== Auction 1: Apprentice ===
You start with 14 coins. Your list (*): eel and squid.

The crates in order, and the price at which each rival usually takes one:
  Crate  Fish     Pavel  Otto
      1  squid *      -    10
      2  eel *        4     8
      3  cod          8    12
      4  eel *        4     8
      5  squid *      -    10

What the rivals start with, and their tempers:
  Pavel  26 coins  steady: keeps to the usual prices
  Otto   26 coins  steady: keeps to the usual prices
Ties go to you, and then to the rivals in this order.

Crate 1 of 5: squid, on your list
  Pavel  26 coins  doesn't want it
  Otto   26 coins  bids 10
  25 24 23 22 21 20 19 18 17 16 15 14 13 12 11 10!
Otto reaches for it. You have 14 coins, and need eel and squid.
Buy at 10, or pass?
> p b p
Otto takes crate 1 (squid) at 10, and has 16 coins left.
You take crate 2 (eel) at 8, and have 6 coins left.
Otto takes crate 3 (cod) at 12, and has 4 coins left.

Crate 4 of 5: eel
  Pavel  26 coins  bids 4
  Otto    4 coins  bids 4, all they have, but would pay 8
  25 24 23 22 21 20 19 18 17 16 15 14 13 12 11 10 9 8 7 6 5 4!
Pavel reaches for it. You have 6 coins, and need squid.
Buy at 4, or pass?
> hint more
You can still win from here. Watch Otto's purse.
Otto is already down to 4 coins, low enough for crate 5.
> b
You take crate 4 (eel) at 4, and have 2 coins left.

Crate 5 of 5: squid, on your list, and the last one
  Pavel  26 coins  doesn't want it
  Otto    4 coins  bids 4, all they have, but would pay 10
  25 24 23 22 21 20 19 18 17 16 15 14 13 12 11 10 9 8 7 6 5 4!
Otto reaches for it. You have 2 coins, and need squid.
You can't pay 4, so pass.
> hint more
No plan wins from here. It slipped away at crate 4, so type: rewind 4
> b
You can't pay for crate 5, so it's still on the block.

Crate 5 of 5: squid, on your list, and the last one
  Pavel  26 coins  doesn't want it
  Otto    4 coins  bids 4, all they have, but would pay 10
  25 24 23 22 21 20 19 18 17 16 15 14 13 12 11 10 9 8 7 6 5 4!
Otto reaches for it. You have 2 coins, and need squid.
You can't pay 4, so pass.
> p p
Otto takes crate 5 (squid) at 4, and has 0 coins left.
There's nothing more to decide.

The last squid has gone, and you needed it.
Type rewind to try another plan, or ask for a hint.
