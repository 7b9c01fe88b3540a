# Notes

## Open questions
None.

## What must always hold
Here and below, "auction" covers banquets too, unless it says "numbered auction".

1. Rivals do exactly what the board says they will.
2. Nobody spends coins they don't have, and nobody pays for a crate they didn't get.
3. A crate goes to at most one buyer: whoever takes it first as the price falls.
4. Every auction I'm offered can be won.
5. Grabbing each fish I need at the first chance never wins. I have to let a rival overspend.
6. Rewinding puts everything back exactly as it was.
7. A hint never misleads me. It names a rival only if their purse still matters to my winning.
8. Asking for a hint changes nothing in the auction.
9. The lines that explain my win say only what my ledger shows.
10. They account for the rival's whole purse: the crate that I let go, the other spending and the coins
    left add up to what the rival started with.
11. The rival never had more coins left than I paid for the later crate that those lines name.
12. I win just when I have every crate that my list counts, and lose just when too few are left.
13. Every banquet has at least 200 plays. Just one wins, and at least two rivals overspend in it.
14. `hint more` begins with exactly what `hint` says.
15. If I go on to win, the rival has just the target's coins when its crate comes up, and I buy that crate.
16. While I can still win and haven't yet, `hint more` adds exactly one line, and it tells me to get a purse
    down only if that purse is above its target.
17. A hint never names a rival who has no coins.
18. My winning moves would fail if any one rival who explains the win had started with 999 coins.

## Other rules
- A crate opens at 25 and falls to 1. If nobody takes it, it goes unsold.
- The cook chooses crates, and never names a price. The fall stops where a rival would take the crate,
  and the cook buys there or passes.
- "The first chance" is the first crate of a needed fish that the cook can pay for, at that price.
- The cook wins a tie. Between rivals, the one who is listed first does.
- A rival keeps buying the fish they want for as long as they have a coin, and bids their whole purse
  when their price is more than that.
- A rival is denied when they bid on a crate and anyone else gets it. A rival with no coins doesn't bid.
- A list can count several crates of a fish, as in "3 crab, squid and tuna". The fish is needed until the
  cook has them all, and a crate beyond that is like any other that isn't needed.
- A needed fish has none to spare when just as many crates are left as the cook needs, counting the one on
  the block. The heading says "none to spare" if that's two or more, and "the last one" if it's one.
- The auction is won as soon as the list is full, and lost once a fish has fewer crates left than the
  cook needs. The loss gives both numbers, unless no crate is left. The player isn't told sooner that it
  can't be won, unless they ask for a hint.
- A play is a series of passes, and buys that the cook can pay for, from the first crate to a win or a loss.
- A rival's purse matters if the remaining winning moves would no longer win, were that one rival to
  hold 999 coins from the crate on the block onward, with all else the same.
- While the cook can still win, a hint chooses among the rivals who have at least 1 coin now and whose
  purses matter. It names the first of them in the lines that explain the win. Otherwise it names whichever
  has the most coins now, and a tie goes to the one who is listed first. If there are none, it names nobody.
- `hint more` adds a target only if the hint names a rival whom the lines that explain the win name too.
  Its coins and crate are those of that rival's last line there. It's given while that crate is on the
  block or still to come, and not once it has gone. If the rival has those coins already, even with that
  crate on the block, the line says so and asks for nothing.
- A rival never gets a later target. Without one, `hint more` adds "There's no target for now." It adds
  nothing once the cook has won, or when no plan wins.
- A rival overspends if the cook buys a needed crate that would have cost more, had that rival just been
  handed back the price of their lure. A rival's lure is the latest crate that the cook needed, could pay
  for and let them have.
- The lines that explain a win at a banquet name every rival who overspent, once each, at the first such
  crate for that rival. They come in the order of those crates, and at one crate, in the order in which
  they were first given a lure, with an empty line between two rivals. A numbered auction names only the
  first of them.
- Those lines give the lure and its price. Then they give the total for every other crate that the rival
  bought before the named one, and list those crates in order, unless there are none. They end with the
  rival's coins when the named crate came up, and what the cook paid for it. One coin is "1 coin".
- The block says what a rival who has run short would pay with coins to spare, which is never above 25.
- Nobody starts an auction with more than 999 coins, and it has at most 39 crates, so 999 coins never
  run short.
- A number whose board would break rule 18 gets the next board that its search finds and that keeps it.
- If a million attempts give no auction for a number, the game stops with a panic. No number is known
  or expected to do that.
- A hint depends only on where the player stands, so rewinding brings back the earlier hint.
- Passing is never automatic, even on a crate that the cook can't pay for, so that a line of moves
  always has one for each crate.
- A line of moves stops at the first that can't be made. A line with an unknown word makes none.
- Waiting, which is buying a needed fish only when there's none to spare, never wins either. Where there
  are tempers, the solution wouldn't work without them.
- A banquet has 14 crates, a list of five crates of three kinds of fish, and four rivals: one stubborn, one
  rash, one anxious and one jealous.
- Banquets are numbered from 1, as far as the numbered auctions are. Banquet 1 is the owner's board. The
  others are made from their numbers, the same each time, in a few seconds at most.
- `next` stays in its series. At the largest number it says that this is the very last auction, or banquet.
- Nothing is saved, and every auction is open from the start. The end of input leaves the game.
