import ./auction { Auction, Coins }
import ./samples { after, rival, small_auction }

test "an overspend is a crate given up to a rival, who then can't contest one that the cook buys" {
  expect find_overspend(after(small_auction(), [:pass, :buy]))
    == Overspend { seat: 0, lure: 0, bargain: 1 }
  expect find_overspend(after(small_auction(), [:pass, :pass])) is none
  expect find_overspend(Market(small_auction())) is none
}

test "a crate is no lure unless the cook needed it and could pay for it" {
  expect find_overspend(after(Auction { ..small_auction(), list: [:crab] }, [:pass, :buy])) is none
  expect find_overspend(after(Auction { ..small_auction(), purse: 9 }, [:pass, :buy])) is none
}

test "a crate is no bargain unless the cook needed it" {
  expect find_overspend(after(Auction { ..small_auction(), list: [:cod] }, [:pass, :buy])) is none
}

// The cook lets a lone rival have two crates of cod, and buys the third.
fn after_two_lures(purse: Coins) -> Market {
  rivals = [rival("Lone", purse, [(:cod, 5)])]
  after(Auction { crates: [:cod; 3], rivals, purse: 9, list: [:cod] }, [:pass, :pass, :buy])
}

test "the lure is the latest crate given up, and a rival who can still bid in full hasn't overspent" {
  expect find_overspend(after_two_lures(14)) == Overspend { seat: 0, lure: 1, bargain: 2 }
  expect find_overspend(after_two_lures(15)) is none
}

test "of two rivals who ran short at one crate, it's the one who was lured first" {
  rivals = [rival("A", 6, [(:cod, 5)]), rival("B", 7, [(:cod, 6)])]
  auction = Auction { crates: [:cod; 3], rivals, purse: 9, list: [:cod] }
  expect find_overspend(after(auction, [:pass, :pass, :buy]))
    == Overspend { seat: 1, lure: 0, bargain: 2 }
}
