import ./auction { Auction }
import ./samples { after, crab_feast, rival, small_auction }

test "the board shows every crate, price, purse and temper" {
  expect board(Market(small_auction())) == """
    You start with 10 coins. Your list (*): cod and crab.

    The crates in order, and the price at which each rival usually takes one:
      Crate  Fish    Marta  Otto
          1  cod *      10     6
          2  crab *      9     4
          3  eel         -     8
          4  cod *      10     6
          5  eel         -     8

    What the rivals start with, and their tempers:
      Marta  13 coins  steady: keeps to the usual prices
      Otto   20 coins  steady: keeps to the usual prices
    Ties go to you, and then to the rivals in this order.
    """
}

test "the board explains denial if a temper depends on it" {
  rivals = [rival("A", 9, [(:cod, 3)], each(Temper.stubborn(2), Temper.rash(9)))]
  expect board(Market(Auction { ..small_auction(), rivals })).contains("A rival is denied when")
}

test "the block shows the bids, and the price falling to the highest" {
  expect block(after(small_auction(), [:pass])) == """
    Crate 2 of 5: crab, on your list, and the last one
      Marta   3 coins  bids 3, all they have, but would pay 9
      Otto   20 coins  bids 4
      25 24 23 22 21 20 19 18 17 16 15 14 13 12 11 10 9 8 7 6 5 4!
    Otto reaches for it. You have 10 coins, and need cod and crab.
    Buy at 4, or pass?
    """
}

test "the block says why a bid has moved, and when the cook can't pay" {
  rivals = [
    rival("A", 30, [(:cod, 2)], :rash(14)),
    rival("B", 40, [(:cod, 2), (:crab, 9)], :stubborn(20)),
    rival("C", 0, [(:crab, 9)]),
    rival("D", 1, [(:eel, 9)]),
  ]

  expect block(after(Auction { ..small_auction(), rivals }, [:buy])) == """
    Crate 2 of 5: crab, on your list, and the last one
      A  30 coins  bids 14 (rash)
      B  40 coins  bids 25, the opening price (stubborn)
      C   0 coins  wants it, but is broke
      D    1 coin  doesn't want it
      25!
    B reaches for it. You have 8 coins, and need crab.
    You can't pay 25, so pass.
    """
}

test "each kind of sale is announced" {
  expect last_sale(after(small_auction(), [:pass]))
    == "Marta takes crate 1 (cod) at 10, and has 3 coins left."
  expect last_sale(after(small_auction(), [:pass, :buy]))
    == "You take crate 2 (crab) at 4, and have 6 coins left."

  quiet = Auction { ..small_auction(), rivals: [rival("A", 9, [(:eel, 3)])] }
  expect block(Market(quiet)).contains("3 2 1!\nNobody stirs.")
  expect last_sale(after(quiet, [:pass])) == "Nobody takes crate 1 (cod). The gulls get it."
}

test "the ledger shows each sale, and the coins that it left" {
  rivals = [rival("Marta", 13, [(:cod, 10), (:crab, 9)])]
  expect ledger(after(Auction { ..small_auction(), rivals }, [:pass, :buy, :pass])) == """
    The ledger, with everyone's coins after each sale:
      Crate  Fish  Buyer   Price  You  Marta
                                   10     13
          1  cod   Marta      10   10      3
          2  crab  You         3    7      3
          3  eel   nobody      -    7      3
    """
}

test "a rival's other spending can be a single coin" {
  rivals = [rival("Lone", 6, [(:cod, 5), (:eel, 4)])]
  auction = Auction { crates: [:cod, :eel, :cod], rivals, purse: 5, list: [:cod] }
  ending = after(auction, [:pass, :pass, :buy])
  expect overspend(ending, Overspend { seat: 0, lure: 0, bargain: 2 }) == """
    You let Lone have crate 1 at 5.
    Lone also spent 1 coin on crate 2.
    That left Lone 0 coins, too few to top the 1 that you paid for crate 3.
    """
}

test "the board counts the whole list, and the block what's still needed" {
  market = after(crab_feast(), [:buy])
  expect board(market).contains("Your list (*): 3 crab and tuna.\n")
  expect block(market).contains(", and need 2 crab and tuna.\n")
  expect block(after(crab_feast(), [:buy, :buy])).contains(", and need crab and tuna.\n")
}

fn heading_after(moves: [market.Move]) -> Text { block(after(crab_feast(), moves)).lines()[0] }

test heading_after {
  []                  => "Crate 1 of 5: crab, on your list"
  [:pass]             => "Crate 2 of 5: crab, on your list, and none to spare"
  [:pass, :buy]       => "Crate 3 of 5: crab, on your list, and none to spare"
  [:pass, :buy, :buy] => "Crate 4 of 5: crab, on your list, and the last one"
  [:buy, :buy, :buy]  => "Crate 4 of 5: crab"
}

test "a loser is told how many crates are left, if any are" {
  expect shortage(after(crab_feast(), [:pass, :pass]), :crab)
    == "Only 2 crates of crab are left, and you need 3."
  expect shortage(after(crab_feast(), [:pass, :buy, :pass]), :crab)
    == "Only 1 crate of crab is left, and you need 2."
  expect shortage(after(crab_feast(), [:pass, :buy, :buy, :pass]), :crab)
    == "The last crab has gone, and you needed it."
}

fn printed_list(list: [Fish]) -> Text { shopping_list(Market(Auction { ..small_auction(), list })) }

expect printed_list([:cod]) == "cod"
expect printed_list([:cod, :eel, :tuna]) == "cod, eel and tuna"
expect printed_list([:cod, :eel, :eel, :tuna, :tuna]) == "cod, 2 eel and 2 tuna"
expect printed_list([:tuna, :cod, :tuna]) == "2 tuna and cod"
