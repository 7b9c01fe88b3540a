$ pricefall 1
LET THE PRICE FALL

You're a cook with a list, and too few coins to outbid everyone. Each crate's
price falls until someone takes it. A rival takes it at their price, or at all
the coins they have left if that's less. You can step in first at that same
price (buy), or let them spend (pass). Type help for the rules and commands.

=== Auction 1: Apprentice ===
You start with 14 coins. Your list (*): eel and squid.

The crates in order, and the price at which each rival usually takes one:
  Crate  Fish     Pavel  Otto
      1  squid *      -    10
      2  eel *        4     8
      3  cod          8    12
      4  eel *        4     8
      5  squid *      -    10

What the rivals start with, and their tempers:
  Pavel  26 coins  steady: keeps to the usual prices
  Otto   26 coins  steady: keeps to the usual prices
Ties go to you, and then to the rivals in this order.

Crate 1 of 5: squid, on your list
  Pavel  26 coins  doesn't want it
  Otto   26 coins  bids 10
  25 24 23 22 21 20 19 18 17 16 15 14 13 12 11 10!
Otto reaches for it. You have 14 coins, and need eel and squid.
Buy at 10, or pass?
> p p
Otto takes crate 1 (squid) at 10, and has 16 coins left.
Otto takes crate 2 (eel) at 8, and has 8 coins left.

Crate 3 of 5: cod
  Pavel  26 coins  bids 8
  Otto    8 coins  bids 8, all they have, but would pay 12
  25 24 23 22 21 20 19 18 17 16 15 14 13 12 11 10 9 8!
Pavel reaches for it. You have 14 coins, and need eel and squid.
Buy at 8, or pass?
> rewind 3
You can rewind to a crate that has gone, up to crate 2.
> rewind 0
You can rewind to a crate that has gone, up to crate 2.
> rewind x
Type rewind to start over, or add a crate's number, as in: rewind 3
> rewind 1 2
Type rewind to start over, or add a crate's number, as in: rewind 3
> buy 12
The price stops by itself at the last safe moment, so just type buy.
> auction
Type auction and a number from 1 up, as in: auction 7
> auction 0
Type auction and a number from 1 up, as in: auction 7
> p x
I don't know that command. Type help for the list.
>
Crate 3 of 5: cod
  Pavel  26 coins  bids 8
  Otto    8 coins  bids 8, all they have, but would pay 12
  25 24 23 22 21 20 19 18 17 16 15 14 13 12 11 10 9 8!
Pavel reaches for it. You have 14 coins, and need eel and squid.
Buy at 8, or pass?
> q
> p
