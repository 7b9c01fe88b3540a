import ./samples { after, rival, small_auction }

test "a crate that the cook passes goes to the highest bid, at that bid" {
  market = after(small_auction(), [:pass])
  expect market.ledger == [Sale { buyer: :rival(0), price: 10, bids: [10, 6] }]
  expect (market.cook_coins(), market.rival_coins(0), market.rival_coins(1)) == (10, 3, 20)
}

test "the cook pays what the first rival would have, and no rival pays anything" {
  market = after(small_auction(), [:buy])
  expect market.ledger == [Sale { buyer: :cook, price: 10, bids: [10, 6] }]
  expect (market.cook_coins(), market.rival_coins(0), market.rival_coins(1)) == (0, 13, 20)
}

test "a rival who overspent waits until the price falls to what's in their purse" {
  market = after(small_auction(), [:pass])
  expect (market.wish(0), market.bid(0), market.cook_price()) == (9, 3, 4)
}

test "a rival who was denied one crate still has the coins for the next" {
  expect after(small_auction(), [:buy]).sale_if_passed().buyer == :rival(0)
}

test "the cook can't buy on credit" {
  var market = after(small_auction(), [:buy])
  expect not market.settle(:buy)
  expect market == after(small_auction(), [:buy])
}

test "a tie between rivals goes to the earlier seat" {
  rivals = [rival("A", 9, [(:cod, 4)]), rival("B", 9, [(:cod, 7)]), rival("C", 7, [(:cod, 8)])]
  market = after(Auction { ..small_auction(), rivals }, [:pass])
  expect market.ledger == [Sale { buyer: :rival(1), price: 7, bids: [4, 7, 7] }]
}

test "a crate that no rival can take costs 1 coin, or goes unsold" {
  quiet = Auction { ..small_auction(), rivals: [rival("Broke", 0, [(:cod, 9)])] }
  expect after(quiet, [:buy]).ledger == [Sale { buyer: :cook, price: 1, bids: [0] }]
  expect after(quiet, [:pass]).ledger == [Sale { buyer: none, price: 0, bids: [0] }]
  expect not Market(Auction { ..quiet, purse: 0 }).can_afford()
}

test "the cook wins with a full list, and loses once a needed fish has sold out" {
  expect after(small_auction(), [:pass, :buy, :pass]).status() == :playing
  expect after(small_auction(), [:pass, :buy, :pass]).missing_fish() == [:cod]
  expect after(small_auction(), [:pass, :buy, :pass, :buy]).status() == :won
  expect after(small_auction(), [:buy, :pass]).status() == :lost
  expect after(small_auction(), [:buy, :pass]).sold_out_fish() == :crab
}
