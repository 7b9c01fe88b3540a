# Notes

## What must always hold
These are in the player's words. "Auction" covers banquets too, unless it says "numbered auction".

1. Rivals do exactly what the board says they will.
2. Nobody spends coins they don't have, and nobody pays for a crate they didn't get.
3. A crate goes to at most one buyer: whoever takes it first as the price falls.
4. I win just when I have every crate that my list counts, and lose just when too few are left.
5. Rewinding puts everything back exactly as it was.
6. Every auction I'm offered can be won, but never by grabbing each fish I need at the first chance. I have
   to let a rival overspend.
7. Every banquet has at least 200 plays. Just one wins, and at least two rivals overspend in it.
8. The lines that explain my win say only what my ledger shows, and account for the rival's whole purse:
   the crate that I let go, the other spending and the coins left add up to what the rival started with.
   The coins left are never more than I paid for the later crate that those lines name.
9. My winning moves would fail if any one rival who explains the win had started with 999 coins.
10. Asking for a hint changes nothing in the auction.
11. A hint never misleads me. It names a rival only if they have coins, and their purse still matters to my
    winning.
12. `hint more` begins with exactly what `hint` says. While I can still win and haven't yet, it adds exactly
    one line, which tells me to get a purse down only if that purse is above its target.
13. If I go on to win, the rival has just the target's coins when its crate comes up, and I buy that crate.

## Other rules
### Sales
- A rival keeps buying the fish they want for as long as they have a coin.
- A rival is denied when they bid on a crate and anyone else gets it. A rival with no coins doesn't bid.
- The block says what a rival who has run short would pay with coins to spare, which is never above 25.
- A fish is needed until the cook has all that the list counts. A crate beyond that is like any other that
  isn't needed.
- A needed fish has none to spare when just as many crates are left as the cook needs, counting the one on
  the block. The heading says "none to spare" if that's two or more, and "the last one" if it's one.
- A loss says how many crates are left and how many are needed, unless none is left. The player isn't told
  sooner that the auction can't be won, unless they ask for a hint.

### Commands
- A line of moves stops at the first that can't be made. A line with an unknown word makes none.
- Both series go up to the same largest number. There, `next` says that this is the very last auction, or
  banquet.
- The end of input leaves the game.

### Explaining a win
- A rival's lure is the latest crate that the cook needed, could pay for and let them have. The rival
  overspends if the cook then buys a needed crate that would have cost more, had that rival just been handed
  back the price of their lure.
- A banquet's win is explained by every rival who overspent, once each, at the first such crate for that
  rival. They come in the order of those crates, and at one crate, in the order in which they were first
  given a lure, with an empty line between two rivals. A numbered auction names only the first of them.
- A rival's lines give the lure and its price. Then they give the total for every other crate that the rival
  bought before the named one, and list those crates in order, unless there are none. They end with the
  rival's coins when the named crate came up, and what the cook paid for it. One coin is "1 coin".

### Hints
- A hint depends only on where the player stands, so rewinding brings back the earlier hint.
- A rival's purse matters if the remaining winning moves would no longer win, were that one rival to
  hold 999 coins from the crate on the block onward, with all else the same.
- Of the rivals whom a hint may name, it takes the first in the lines that explain the win. Otherwise it takes
  whichever has the most coins now, and a tie goes to the one who is listed first. If there are none, it
  names nobody.
- `hint more` gives a target only if the hint names a rival who explains the win. Its coins and crate are
  those of that rival's last line there. It's given while that crate is on the block or still to come, and
  the rival never gets a later one. If the rival has those coins already, even with that crate on the block,
  the line says so and asks for nothing.
- Without a target, `hint more` adds "There's no target for now." It adds nothing once the cook has won, or
  when no plan wins.

### Boards
- "The first chance" is the first crate of a needed fish that the cook can pay for, at that price.
- A play is a series of passes, and buys that the cook can pay for, from the first crate to a win or a loss.
- A number whose board would break rule 9 gets the next board that its search finds and that keeps it.
