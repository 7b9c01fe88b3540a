// What the player reads about the game itself, whichever auction they are in.

pub const welcome = """
  LET THE PRICE FALL

  You're a cook with a list, and too few coins to outbid everyone. Each crate's
  price falls until someone takes it. A rival takes it at their price, or at all
  the coins they have left if that's less. You can step in first at that same
  price (buy), or let them spend (pass). Type help for the rules and commands.
  """

pub const rules_and_commands = """
  Get every crate that's on your list. Every auction and banquet can be won.
  - A crate opens at 25, and falls a coin at a time. At 1 it's yours if you want
    it, and otherwise it goes unsold.
  - A rival's bid is their usual price, moved by their temper. It's never more
    than the coins they have left, or than 25. They never tire of a fish.
  - The highest bid takes the crate, unless you buy it at that price. Between
    rivals, a tie goes to the one who is listed first.
  - A rival is denied when they bid on a crate, and you or another rival get it.
  - If you can't pay for a crate, pass. That needn't mean you've gone wrong.
  - You may buy a fish that you don't need, just to deny it to a rival.
  - A banquet is a longer auction, with 14 crates and a list of five, such as
    "3 crab, squid and tuna". You lose as soon as too few of a fish are left.
    Just one plan wins, and at least two rivals overspend in it.

  buy, b       take the crate on the block
  pass, p      let it go; a line such as "p b p" makes several moves
  undo, u      take back the last sale
  rewind N, r  go back to crate N, or with no number, to the start
  ledger       show every sale so far, and everyone's coins after it
  board        show the crates, and the rivals' habits
  hint         say whether you can still win, and whose purse to watch (never an
               empty one), or where it went wrong
  hint more    the same, and while you can still win, a target: how low to get
               that purse and by which crate, or that it's already low enough,
               or that there's no target for now
  next         go on to the next auction, or in a banquet, the next banquet
  auction N    go to auction N
  banquet N    go to banquet N
  quit         leave
  An empty line shows the crate on the block again.
  """
