import ./samples { after, rival, small_auction }

test "a fair auction comes with its solution, and the overspend that it turns on" {
  offer = check(:auction, small_auction())
  expect offer.solution == [:pass, :buy, :pass, :buy]
  expect offer.overspends == [Overspend { seat: 0, lure: 0, bargain: 1 }]
}

test "an auction is refused if the list can't be paid for" {
  expect check(:auction, Auction { ..small_auction(), purse: 9 }) fails :unaffordable
  expect check(:auction, Auction { ..small_auction(), list: [:cod, :tuna] }) fails :unaffordable
  expect check(:auction, Auction { ..small_auction(), crates: [] }) fails :unaffordable
}

test "an auction is refused if grabbing wins" {
  expect check(:auction, Auction { ..small_auction(), purse: 19 }) fails :grabbing_wins
  expect check(:auction, Auction { ..small_auction(), list: [] }) fails :grabbing_wins
}

test "an auction is refused if a second plan wins" {
  // The cook now has enough to buy the eel on the way.
  expect check(:auction, Auction { ..small_auction(), purse: 18 }) fails :several_plans
}

test "an auction is refused if the cook wins without anyone running short" {
  // Passing on the first cod only avoids making the rival jealous.
  auction = Auction {
    crates: [:cod, :crab, :cod],
    rivals: [rival("Jealous", 99, [(:crab, 5)], :jealous(9))],
    purse: 6,
    list: [:cod, :crab],
  }

  expect check(:auction, auction) fails :no_overspend
}

test "an auction is refused if the plan would win even against rich rivals" {
  // The rival's last coins make the crab cheaper, but the cook could pay for it anyway.
  auction = Auction {
    crates: [:cod, :crab, :cod],
    rivals: [
      rival("Jealous", 3, [(:cod, 1), (:crab, 3)], :jealous(1)),
      rival("Rich", 99, [(:crab, 1)], :jealous(20)),
    ],
    purse: 5,
    list: [:cod, :crab],
  }

  expect not overspends.find_overspends(after(auction, [:pass, :buy, :buy])).is_empty()
  expect check(:auction, auction) fails :no_overspend
}

test "an auction is refused if anyone starts with more than a deep purse" {
  var auction = small_auction()
  auction.rivals[1].purse = 999
  expect check(:auction, auction) succeeds

  auction.rivals[1].purse = 1000
  expect check(:auction, auction) fails :too_large
  expect check(:auction, Auction { ..small_auction(), purse: 999 }) fails :grabbing_wins
  expect check(:auction, Auction { ..small_auction(), purse: 1000 }) fails :too_large
}

test "an auction is refused if a deep purse couldn't pay for every crate" {
  var auction = small_auction()
  auction.crates.grow_to(39, :tuna)
  expect check(:auction, auction) succeeds

  auction.crates.push(:tuna)
  expect check(:auction, auction) fails :too_large
}
