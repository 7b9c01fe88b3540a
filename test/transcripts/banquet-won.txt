$ pricefall --banquet
LET THE PRICE FALL

You're a cook with a list, and too few coins to outbid everyone. Each crate's
price falls until someone takes it. A rival takes it at their price, or at all
the coins they have left if that's less. You can step in first at that same
price (buy), or let them spend (pass). Type help for the rules and commands.

=== Banquet 1 ===
You start with 35 coins. Your list (*): 3 crab, squid and tuna.

The crates in order, and the price at which each rival usually takes one:
  Crate  Fish     Nell  Otto  Marta  Kofi
      1  cod         -    14      -     -
      2  tuna *      -    10     13     9
      3  squid *    15     9      -    11
      4  crab *      6     -      6     5
      5  squid *    15     9      -    11
      6  sole        4     -     14     -
      7  tuna *      -    10     13     9
      8  crab *      6     -      6     5
      9  cod         -    14      -     -
     10  crab *      6     -      6     5
     11  crab *      6     -      6     5
     12  tuna *      -    10     13     9
     13  crab *      6     -      6     5
     14  squid *    15     9      -    11

What the rivals start with, and their tempers:
  Nell   28 coins  jealous: +2 for each crate that you have bought
  Otto   35 coins  stubborn: +4 for each crate denied, until they buy one
  Marta  24 coins  rash: once denied, bids 17 on ANY fish until they buy one
  Kofi   33 coins  anxious: +5 on the last crate of a fish
Ties go to you, and then to the rivals in this order.
A rival is denied when they bid on a crate, and you or another rival get it.

Crate 1 of 14: cod
  Nell   28 coins  doesn't want it
  Otto   35 coins  bids 14
  Marta  24 coins  doesn't want it
  Kofi   33 coins  doesn't want it
  25 24 23 22 21 20 19 18 17 16 15 14!
Otto reaches for it. You have 35 coins, and need 3 crab, squid and tuna.
Buy at 14, or pass?
> p p p b p p b p p b b p p b
Otto takes crate 1 (cod) at 14, and has 21 coins left.
Marta takes crate 2 (tuna) at 13, and has 11 coins left.
Nell takes crate 3 (squid) at 15, and has 13 coins left.
You take crate 4 (crab) at 6, and have 29 coins left.
Otto takes crate 5 (squid) at 17, and has 4 coins left.
Marta takes crate 6 (sole) at 11, and has 0 coins left.
You take crate 7 (tuna) at 9, and have 20 coins left.
Nell takes crate 8 (crab) at 10, and has 3 coins left.
Otto takes crate 9 (cod) at 4, and has 0 coins left.
You take crate 10 (crab) at 5, and have 15 coins left.
You take crate 11 (crab) at 5, and have 10 coins left.
Kofi takes crate 12 (tuna) at 14, and has 19 coins left.
Kofi takes crate 13 (crab) at 10, and has 9 coins left.
You take crate 14 (squid) at 9, and have 1 coin left.

You let Marta have crate 2 at 13.
Marta also spent 11 coins on crate 6.
That left Marta 0 coins, too few to top the 9 that you paid for crate 7.

You let Otto have crate 5 at 17.
Otto also spent 14 coins on crate 1.
That left Otto 4 coins, too few to top the 9 that you paid for crate 7.

You let Nell have crate 8 at 10.
Nell also spent 15 coins on crate 3.
That left Nell 3 coins, too few to top the 5 that you paid for crate 10.
Your list is complete, with 1 coin to spare. Dinner is served!
Type next for another banquet.
