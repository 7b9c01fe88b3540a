$ pricefall --banquet 9223372036854775806
LET THE PRICE FALL

You're a cook with a list, and too few coins to outbid everyone. Each crate's
price falls until someone takes it. A rival takes it at their price, or at all
the coins they have left if that's less. You can step in first at that same
price (buy), or let them spend (pass). Type help for the rules and commands.

=== Banquet 9223372036854775806 ===
You start with 53 coins. Your list (*): 2 crab, 2 hake and tuna.

The crates in order, and the price at which each rival usually takes one:
  Crate  Fish    Nell  Yuki  Bram  Dara
      1  tuna *    13     4    12     5
      2  sole       9     -     -     -
      3  crab *     -     6     9    10
      4  tuna *    13     4    12     5
      5  tuna *    13     4    12     5
      6  sole       9     -     -     -
      7  tuna *    13     4    12     5
      8  crab *     -     6     9    10
      9  hake *    15    14     9    14
     10  hake *    15    14     9    14
     11  hake *    15    14     9    14
     12  crab *     -     6     9    10
     13  crab *     -     6     9    10
     14  crab *     -     6     9    10

What the rivals start with, and their tempers:
  Nell  30 coins  rash: once denied, bids 18 on ANY fish until they buy one
  Yuki  34 coins  anxious: +4 on the last crate of a fish
  Bram  40 coins  stubborn: +2 for each crate denied, until they buy one
  Dara  33 coins  jealous: +3 for each crate that you have bought
Ties go to you, and then to the rivals in this order.
A rival is denied when they bid on a crate, and you or another rival get it.

Crate 1 of 14: tuna, on your list
  Nell  30 coins  bids 13
  Yuki  34 coins  bids 4
  Bram  40 coins  bids 12
  Dara  33 coins  bids 5
  25 24 23 22 21 20 19 18 17 16 15 14 13!
Nell reaches for it. You have 53 coins, and need 2 crab, 2 hake and tuna.
Buy at 13, or pass?
> next
=== Banquet 9223372036854775807 ===
You start with 44 coins. Your list (*): bass, cod and 3 tuna.

The crates in order, and the price at which each rival usually takes one:
  Crate  Fish    Ines  Dara  Yuki  Otto
      1  bass *     -     -     -     8
      2  tuna *     4     9    11    14
      3  crab      12    15    10     -
      4  bass *     -     -     -     8
      5  cod *     13     6    11    13
      6  bass *     -     -     -     8
      7  cod *     13     6    11    13
      8  bass *     -     -     -     8
      9  tuna *     4     9    11    14
     10  tuna *     4     9    11    14
     11  tuna *     4     9    11    14
     12  crab      12    15    10     -
     13  cod *     13     6    11    13
     14  tuna *     4     9    11    14

What the rivals start with, and their tempers:
  Ines  41 coins  rash: once denied, bids 18 on ANY fish until they buy one
  Dara  33 coins  jealous: +3 for each crate that you have bought
  Yuki  32 coins  anxious: +4 on the last crate of a fish
  Otto  29 coins  stubborn: +4 for each crate denied, until they buy one
Ties go to you, and then to the rivals in this order.
A rival is denied when they bid on a crate, and you or another rival get it.

Crate 1 of 14: bass, on your list
  Ines  41 coins  doesn't want it
  Dara  33 coins  doesn't want it
  Yuki  32 coins  doesn't want it
  Otto  29 coins  bids 8
  25 24 23 22 21 20 19 18 17 16 15 14 13 12 11 10 9 8!
Otto reaches for it. You have 44 coins, and need bass, cod and 3 tuna.
Buy at 8, or pass?
> p
Otto takes crate 1 (bass) at 8, and has 21 coins left.

Crate 2 of 14: tuna, on your list
  Ines  41 coins  bids 4
  Dara  33 coins  bids 9
  Yuki  32 coins  bids 11
  Otto  21 coins  bids 14
  25 24 23 22 21 20 19 18 17 16 15 14!
Otto reaches for it. You have 44 coins, and need bass, cod and 3 tuna.
Buy at 14, or pass?
> next
This is the very last banquet.
>
Crate 2 of 14: tuna, on your list
  Ines  41 coins  bids 4
  Dara  33 coins  bids 9
  Yuki  32 coins  bids 11
  Otto  21 coins  bids 14
  25 24 23 22 21 20 19 18 17 16 15 14!
Otto reaches for it. You have 44 coins, and need bass, cod and 3 tuna.
Buy at 14, or pass?
> auction 9223372036854775807
=== Auction 9223372036854775807: Old salt ===
You start with 17 coins. Your list (*): bass and cod.

The crates in order, and the price at which each rival usually takes one:
  Crate  Fish    Marta  Yuki  Kofi
      1  sole        -     -     5
      2  bass *     14    15     -
      3  cod *       -     5    12
      4  tuna        4     -     -
      5  sole        -     -     5
      6  cod *       -     5    12
      7  tuna        4     -     -
      8  cod *       -     5    12
      9  bass *     14    15     -

What the rivals start with, and their tempers:
  Marta  28 coins  jealous: +3 for each crate that you have bought
  Yuki   19 coins  stubborn: +4 for each crate denied, until they buy one
  Kofi   27 coins  anxious: +7 on the last crate of a fish
Ties go to you, and then to the rivals in this order.
A rival is denied when they bid on a crate, and you or another rival get it.

Crate 1 of 9: sole
  Marta  28 coins  doesn't want it
  Yuki   19 coins  doesn't want it
  Kofi   27 coins  bids 5
  25 24 23 22 21 20 19 18 17 16 15 14 13 12 11 10 9 8 7 6 5!
Kofi reaches for it. You have 17 coins, and need bass and cod.
Buy at 5, or pass?
> next
This is the very last auction.
> auction 9223372036854775808
Type auction and a number from 1 up, as in: auction 7
