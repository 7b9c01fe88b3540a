// Auctions and helpers that several modules' tests share.
import ./auction { Auction, Coins, Fish, Price, Rival, Temper, Want }
import ./market { Market, Move }
import ./offers { Number, Series }

pub fn rival(name: Str, purse: Coins, wants: [(Fish, Price)], temper: Temper = :steady) -> Rival {
  Rival { name, purse, wants: wants.map(((fish, price)) => Want { fish, price }), temper }
}

// The only way to win is to let Marta have the first cod, which leaves her 3 coins for the rest.
pub fn small_auction() -> Auction {
  Auction {
    crates: [:cod, :crab, :eel, :cod, :eel],
    rivals: [
      rival("Marta", 13, [(:cod, 10), (:crab, 9)]),
      rival("Otto", 20, [(:cod, 6), (:crab, 4), (:eel, 8)]),
    ],
    purse: 10,
    list: [:cod, :crab],
  }
}

// The list counts three of the four crates of crab, and the cook can pay for everything.
pub fn crab_feast() -> Auction {
  Auction {
    crates: [:crab, :crab, :crab, :crab, :tuna],
    rivals: [rival("Marta", 20, [(:crab, 2)])],
    purse: 20,
    list: [:crab, :crab, :crab, :tuna],
  }
}

pub fn after(auction: Auction, moves: [Move]) -> Market {
  var market = Market(auction)
  for move in moves { expect market.settle(move) }
  market
}

// Enough of a series to reach every level, or several banquets that were drawn.
pub fn each_early_number(series: Series) -> Number {
  match series {
    :auction => each(1..=17)
    :banquet => each(1..=8)
  }
}

// The search turns down a board for each of these, whose win would be credited to a rival who made
// no difference.
pub fn each_redrawn_number(series: Series) -> Number {
  match series {
    :auction => each(2402, 4013115311796737718)
    :banquet => each(137, 149, 391, 482, 569)
  }
}
