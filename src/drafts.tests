import ./generator

test "the least purse is the bill of the cheapest plan" {
  auction = Auction { ..generator.offer(:auction, 1).auction, purse: 99 }
  least = least_purse(auction) else panic("auction 1 can be won")
  expect plans.find_plan(Market(Auction { ..auction, purse: least })) is not none
  expect least_purse(Auction { ..auction, purse: least - 1 }) is none
}
