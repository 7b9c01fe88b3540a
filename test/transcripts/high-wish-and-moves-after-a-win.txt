$ pricefall 19
LET THE PRICE FALL

You're a cook with a list, and too few coins to outbid everyone. Each crate's
price falls until someone takes it. A rival takes it at their price, or at all
the coins they have left if that's less. You can step in first at that same
price (buy), or let them spend (pass). Type help for the rules and commands.

=== Auction 19: Old salt ===
You start with 18 coins. Your list (*): cod and crab.

The crates in order, and the price at which each rival usually takes one:
  Crate  Fish    Kofi  Otto  Marta
      1  cod *     15     9      8
      2  tuna       8    10      4
      3  hake       9     -      -
      4  tuna       8    10      4
      5  hake       9     -      -
      6  crab *     -     -     13
      7  hake       9     -      -
      8  cod *     15     9      8
      9  crab *     -     -     13

What the rivals start with, and their tempers:
  Kofi   17 coins  stubborn: +4 for each crate denied, until they buy one
  Otto   28 coins  rash: once denied, bids 14 on ANY fish until they buy one
  Marta  28 coins  jealous: +4 for each crate that you have bought
Ties go to you, and then to the rivals in this order.
A rival is denied when they bid on a crate, and you or another rival get it.

Crate 1 of 9: cod, on your list
  Kofi   17 coins  bids 15
  Otto   28 coins  bids 9
  Marta  28 coins  bids 8
  25 24 23 22 21 20 19 18 17 16 15!
Kofi reaches for it. You have 18 coins, and need cod and crab.
Buy at 15, or pass?
> p p b p b p b
Kofi takes crate 1 (cod) at 15, and has 2 coins left.
Otto takes crate 2 (tuna) at 14, and has 14 coins left.
You take crate 3 (hake) at 2, and have 16 coins left.
Otto takes crate 4 (tuna) at 10, and has 4 coins left.
You take crate 5 (hake) at 2, and have 14 coins left.
Marta takes crate 6 (crab) at 21, and has 7 coins left.
You take crate 7 (hake) at 2, and have 12 coins left.

Crate 8 of 9: cod, on your list, and the last one
  Kofi   2 coins  bids 2, all they have, but would pay 25 (stubborn)
  Otto   4 coins  bids 4, all they have, but would pay 9
  Marta  7 coins  bids 7, all they have, but would pay 20 (jealous)
  25 24 23 22 21 20 19 18 17 16 15 14 13 12 11 10 9 8 7!
Marta reaches for it. You have 12 coins, and need cod and crab.
Buy at 7, or pass?
> rewind
Back to crate 1.

Crate 1 of 9: cod, on your list
  Kofi   17 coins  bids 15
  Otto   28 coins  bids 9
  Marta  28 coins  bids 8
  25 24 23 22 21 20 19 18 17 16 15!
Kofi reaches for it. You have 18 coins, and need cod and crab.
Buy at 15, or pass?
> p p b p b p p b b p
Kofi takes crate 1 (cod) at 15, and has 2 coins left.
Otto takes crate 2 (tuna) at 14, and has 14 coins left.
You take crate 3 (hake) at 2, and have 16 coins left.
Otto takes crate 4 (tuna) at 10, and has 4 coins left.
You take crate 5 (hake) at 2, and have 14 coins left.
Marta takes crate 6 (crab) at 21, and has 7 coins left.
Kofi takes crate 7 (hake) at 2, and has 0 coins left.
You take crate 8 (cod) at 7, and have 7 coins left.
You take crate 9 (crab) at 7, and have 0 coins left.
There's nothing more to decide.

You let Kofi have crate 1 at 15.
Kofi also spent 2 coins on crate 7.
That left Kofi 0 coins, too few to top the 7 that you paid for crate 8.
Your list is complete, with 0 coins to spare. Dinner is served!
Type next for another auction.
> b
There's nothing more to decide.

You let Kofi have crate 1 at 15.
Kofi also spent 2 coins on crate 7.
That left Kofi 0 coins, too few to top the 7 that you paid for crate 8.
Your list is complete, with 0 coins to spare. Dinner is served!
Type next for another auction.
