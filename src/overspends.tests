import ./auction { Auction, Coins }
import ./samples { after, rival, small_auction }

test "an overspend is a crate given up to a rival, who then can't contest one that the cook buys" {
  expect find_overspends(after(small_auction(), [:pass, :buy]))
    == [Overspend { seat: 0, lure: 0, bargain: 1 }]
  expect find_overspends(after(small_auction(), [:pass, :pass])).is_empty()
  expect find_overspends(Market(small_auction())).is_empty()
}

test "a crate is no lure unless the cook needed it and could pay for it" {
  expect find_overspends(after(Auction { ..small_auction(), list: [:crab] }, [:pass, :buy]))
    .is_empty()
  expect find_overspends(after(Auction { ..small_auction(), purse: 9 }, [:pass, :buy])).is_empty()
}

test "a crate is no bargain unless the cook needed it" {
  expect find_overspends(after(Auction { ..small_auction(), list: [:cod] }, [:pass, :buy]))
    .is_empty()
}

// The cook lets a lone rival have two crates of cod, and buys the third.
fn after_two_lures(purse: Coins) -> Market {
  rivals = [rival("Lone", purse, [(:cod, 5)])]
  after(Auction { crates: [:cod; 3], rivals, purse: 9, list: [:cod] }, [:pass, :pass, :buy])
}

test "the lure is the latest crate given up, and a rival who can still bid in full hasn't overspent" {
  expect find_overspends(after_two_lures(14)) == [Overspend { seat: 0, lure: 1, bargain: 2 }]
  expect find_overspends(after_two_lures(15)).is_empty()
}

test "of two rivals who ran short at one crate, the one who was lured first comes first" {
  rivals = [rival("A", 6, [(:cod, 5)]), rival("B", 7, [(:cod, 6)])]
  auction = Auction { crates: [:cod; 3], rivals, purse: 9, list: [:cod] }
  expect find_overspends(after(auction, [:pass, :pass, :buy]))
    == [Overspend { seat: 1, lure: 0, bargain: 2 }, Overspend { seat: 0, lure: 1, bargain: 2 }]
}

test "a second lure doesn't cost a rival their place at one crate" {
  rivals = [rival("A", 6, [(:cod, 5)]), rival("B", 10, [(:cod, 6)])]
  auction = Auction { crates: [:cod; 4], rivals, purse: 9, list: [:cod] }
  expect find_overspends(after(auction, [:pass, :pass, :pass, :buy]))
    == [Overspend { seat: 1, lure: 2, bargain: 3 }, Overspend { seat: 0, lure: 1, bargain: 3 }]
}

test "each rival is listed once, at their first bargain, in the order of those crates" {
  auction = Auction {
    crates: [:cod, :eel, :eel, :cod, :eel],
    rivals: [rival("A", 6, [(:cod, 5)]), rival("B", 6, [(:eel, 5)])],
    purse: 9,
    list: [:cod, :eel, :eel],
  }

  expect find_overspends(after(auction, [:pass, :pass, :buy, :buy, :buy]))
    == [Overspend { seat: 1, lure: 1, bargain: 2 }, Overspend { seat: 0, lure: 0, bargain: 3 }]
}
