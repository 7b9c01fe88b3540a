# Let the Price Fall

This is a shopping puzzle at a fish auction, which you play a line at a time in a terminal. You're a cook
with a list, and you have too few coins to outbid everyone. But every rival's purse and habits are printed,
so you can plan ahead. Let a rival spend too much early, and they can't outbid you later.

## A first game
Run `stet build` once, and then `tmp/main` to play. This command makes all five moves of the first auction,
and wins it:

    $ echo 'pass buy pass pass buy' | tmp/main
    LET THE PRICE FALL

    You're a cook with a list, and too few coins to outbid everyone. Each crate's
    price falls until someone takes it. A rival takes it at their price, or at all
    the coins they have left if that's less. You can step in first at that same
    price (buy), or let them spend (pass). Type help for the rules and commands.

    === Auction 1: Apprentice ===
    You start with 14 coins. Your list (*): eel and squid.

    The crates in order, and the price at which each rival usually takes one:
      Crate  Fish     Pavel  Otto
          1  squid *      -    10
          2  eel *        4     8
          3  cod          8    12
          4  eel *        4     8
          5  squid *      -    10

    What the rivals start with, and their tempers:
      Pavel  26 coins  steady: keeps to the usual prices
      Otto   26 coins  steady: keeps to the usual prices
    Ties go to you, and then to the rivals in this order.

    Crate 1 of 5: squid, on your list
      Pavel  26 coins  doesn't want it
      Otto   26 coins  bids 10
      25 24 23 22 21 20 19 18 17 16 15 14 13 12 11 10!
    Otto reaches for it. You have 14 coins, and need eel and squid.
    Buy at 10, or pass?
    Otto takes crate 1 (squid) at 10, and has 16 coins left.
    You take crate 2 (eel) at 8, and have 6 coins left.
    Otto takes crate 3 (cod) at 12, and has 4 coins left.
    Pavel takes crate 4 (eel) at 4, and has 22 coins left.
    You take crate 5 (squid) at 4, and have 2 coins left.

    You let Otto have crate 1 at 10.
    Otto also spent 12 coins on crate 3.
    That left Otto 4 coins, too few to top the 4 that you paid for crate 5.
    Your list is complete, with 2 coins to spare. Dinner is served!
    Type next for another auction.

Buying the first squid would have cost you 10 coins. You let Otto have it, and got the second for 4.

## How to play
Each crate's price falls from 25 until a rival reaches for it. They do so at their own price, or at all the
coins they have left if that's less. You never name a price. You either buy the crate at theirs, or pass and
let them have it. If no rival bids, you can have it for 1 coin, or else it goes unsold. Ties go to you, and
then to the rival who is listed first.

You win as soon as your list is full, and you lose as soon as a fish has fewer crates left than you need.
If you can't pay for a crate, you still have to type the pass. That needn't mean that you've gone wrong.

| Type | To |
|-|-|
| `buy` or `pass` | decide on a crate, or on several at once, as in `p b p` |
| `undo` or `rewind 2` | take back the last sale, or go back to crate 2 |
| `ledger` or `board` | see the sales so far, or the crates and the rivals' habits |
| `hint` | learn whether you can still win, and whose purse to watch or where you went wrong |
| `hint more` | get a target too, such as "Get Otto down to 4 coins by crate 5." |
| `auction 7` or `banquet 3` | open that puzzle |
| `next` | open the next auction, or in a banquet, the next banquet |
| `help` or `quit` | read the full rules, or leave |

Nothing is saved, and every puzzle is open from the start. `tmp/main 10` begins with auction 10, and
`tmp/main --banquet 3` with banquet 3. A number always gives the same puzzle.

The auctions get harder as the rivals gain tempers, which move their prices in ways that the board explains.

| Auctions | Level | What's new |
|-|-|-|
| 1 | Apprentice | There are two steady rivals. |
| 2 to 5 | Line cook | Each brings in one temper: stubborn, rash, anxious or jealous. |
| 6 to 9 | Sous chef | There are three rivals, and three fish to get. |
| 10 to 14 | Head chef | There are ten crates, and all four tempers at once. |
| 15 and up | Old salt | You have to buy a crate that you don't need, to deny it to a rival. |

Banquets are a second series of longer auctions, numbered from 1. Each has 14 crates, one rival of each of
those four tempers, and a list of five crates of three kinds of fish, such as "3 crab, squid and tuna".
Banquet 1 is a fixed board that the game's owner chose. Every other puzzle is generated from its number.

## Limits
- Meeting a target may not be enough to win. In auction 1, `p b p` gets Otto down to 4 coins, and buying
  crate 4 still loses.
- There isn't always a target. Only a rival who would explain your win has one, and only until its crate
  has gone.
- A win is explained by a crate that you let a rival have, but they might have run short even without it.
- An Old salt's auction can take a second or two to generate. A banquet usually takes under half a second,
  and a few seconds at most.
- The game stops with a panic if a million attempts give no puzzle for a number. No number is known or
  expected to do that. The hardest level takes about 10,000 attempts on average, and a banquet about 50.

## What's proved
These hold in every auction and banquet. The proofs cover what the game works out, and not how it reads your
command or prints the answer. The exception is a hint, whose words are proved too, apart from how a target's
coins are printed. NOTES.md has the exact rules.

- Rivals bid exactly as their habits say. Nobody spends coins that they don't have, and only a crate's one
  buyer pays for it.
- Each sale goes to the right buyer at the right price, and you win or lose just when the rules say so.
- Each command changes only what it should. Going back restores everything, and a hint changes nothing.
- Every command ends. None panics, except in generating a puzzle, or if the stack runs out.
- The explanation of a win picks the right rivals. Its figures are your ledger's, and they add up to each
  of those rivals' whole purse.
- A hint says that you can still win exactly when you can. Otherwise it names the last crate from which
  you could. It names a rival only if they have coins, and their purse matters to your winning.
- Every win meets the targets that you were given, and you're told to get a purse down only if it's too high.

Each puzzle is also checked before it's offered, and the game tries another if it fails. It's proved that
only a puzzle like this gets past those checks:

- Just one plan wins, and a rival overspends in it. A banquet has at least 200 ways to play, and at least two
  rivals who overspend.
- You lose if you grab each fish that you need at the first chance, or if you always wait until there's none
  to spare. If there are tempers, the winning plan would fail without them.
- Nobody starts with more than 999 coins, and there are at most 39 crates, so 999 coins could never run short.
- No plan would win if every rival were that rich. The winning plan would fail if even one of those who
  explain the win were.

## What's only tested
To test what's printed, a separate model reads the board's text, plays by it, and is compared with the game.

- The board, and what's shown of each crate, are compared on every possible play of auctions 1 to 17,
  banquets 1 to 8 and small random auctions. So are the lines that explain a win.
- Both hints, including a target's coins, are compared wherever you can stand in those numbered auctions and
  banquets. The announcement of a loss is compared on every play of those banquets.
- The ledger is compared in random sittings at auctions 9 and 12 and banquet 1.

Other tests try some numbers, to see that each soon gives a puzzle, that it suits its level or has a banquet's
shape, and that its board hasn't changed. Reading a command and the rest of what's printed are tested by
examples, including the one above.
