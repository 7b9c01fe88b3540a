$ pricefall 13
LET THE PRICE FALL

You're a cook with a list, and too few coins to outbid everyone. Each crate's
price falls until someone takes it. A rival takes it at their price, or at all
the coins they have left if that's less. You can step in first at that same
price (buy), or let them spend (pass). Type help for the rules and commands.

=== Auction 13: Head chef ===
You start with 26 coins. Your list (*): cod, crab and sole.

The crates in order, and the price at which each rival usually takes one:
  Crate  Fish    Ines  Nell  Dara  Otto
      1  cod *     12    14     -     -
      2  sole *     -     -     9    15
      3  crab *    10     -    13     -
      4  tuna       -    12     9     -
      5  crab *    10     -    13     -
      6  sole *     -     -     9    15
      7  eel        -     -     -     5
      8  crab *    10     -    13     -
      9  cod *     12    14     -     -
     10  tuna       -    12     9     -

What the rivals start with, and their tempers:
  Ines  22 coins  anxious: +6 on the last crate of a fish
  Nell  24 coins  jealous: +2 for each crate that you have bought
  Dara  21 coins  stubborn: +4 for each crate denied, until they buy one
  Otto  24 coins  rash: once denied, bids 18 on ANY fish until they buy one
Ties go to you, and then to the rivals in this order.
A rival is denied when they bid on a crate, and you or another rival get it.

Crate 1 of 10: cod, on your list
  Ines  22 coins  bids 12
  Nell  24 coins  bids 14
  Dara  21 coins  doesn't want it
  Otto  24 coins  doesn't want it
  25 24 23 22 21 20 19 18 17 16 15 14!
Nell reaches for it. You have 26 coins, and need cod, crab and sole.
Buy at 14, or pass?
> p b p p p p
Nell takes crate 1 (cod) at 14, and has 10 coins left.
You take crate 2 (sole) at 15, and have 11 coins left.
Otto takes crate 3 (crab) at 18, and has 6 coins left.
Dara takes crate 4 (tuna) at 17, and has 4 coins left.
Ines takes crate 5 (crab) at 10, and has 12 coins left.
Otto takes crate 6 (sole) at 6, and has 0 coins left.

Crate 7 of 10: eel
  Ines  12 coins  doesn't want it
  Nell  10 coins  doesn't want it
  Dara   4 coins  doesn't want it
  Otto   0 coins  wants it, but is broke
  25 24 23 22 21 20 19 18 17 16 15 14 13 12 11 10 9 8 7 6 5 4 3 2 1!
Nobody stirs. You have 11 coins, and need cod and crab.
Buy at 1, or pass?
> p
Nobody takes crate 7 (eel). The gulls get it.

Crate 8 of 10: crab, on your list, and the last one
  Ines  12 coins  bids 12, all they have, but would pay 16 (anxious)
  Nell  10 coins  doesn't want it
  Dara   4 coins  bids 4, all they have, but would pay 21 (stubborn)
  Otto   0 coins  doesn't want it
  25 24 23 22 21 20 19 18 17 16 15 14 13 12!
Ines reaches for it. You have 11 coins, and need cod and crab.
You can't pay 12, so pass.
> ledger
The ledger, with everyone's coins after each sale:
  Crate  Fish  Buyer   Price  You  Ines  Nell  Dara  Otto
                               26    22    24    21    24
      1  cod   Nell       14   26    22    10    21    24
      2  sole  You        15   11    22    10    21    24
      3  crab  Otto       18   11    22    10    21     6
      4  tuna  Dara       17   11    22    10     4     6
      5  crab  Ines       10   11    12    10     4     6
      6  sole  Otto        6   11    12    10     4     0
      7  eel   nobody      -   11    12    10     4     0
> undo
Back to crate 7.

Crate 7 of 10: eel
  Ines  12 coins  doesn't want it
  Nell  10 coins  doesn't want it
  Dara   4 coins  doesn't want it
  Otto   0 coins  wants it, but is broke
  25 24 23 22 21 20 19 18 17 16 15 14 13 12 11 10 9 8 7 6 5 4 3 2 1!
Nobody stirs. You have 11 coins, and need cod and crab.
Buy at 1, or pass?
> b
You take crate 7 (eel) at 1, and have 10 coins left.

Crate 8 of 10: crab, on your list, and the last one
  Ines  12 coins  bids 12, all they have, but would pay 16 (anxious)
  Nell  10 coins  doesn't want it
  Dara   4 coins  bids 4, all they have, but would pay 21 (stubborn)
  Otto   0 coins  doesn't want it
  25 24 23 22 21 20 19 18 17 16 15 14 13 12!
Ines reaches for it. You have 10 coins, and need cod and crab.
You can't pay 12, so pass.
