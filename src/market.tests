import ./auction { Temper }
import ./samples { after, crab_feast, rival, small_auction }

test "a crate that the cook passes goes to the highest bid, at that bid" {
  market = after(small_auction(), [:pass])
  expect market.ledger == [Sale { buyer: :rival(0), price: 10, bids: [10, 6] }]
  expect (market.cook_coins(), market.rival_coins(0), market.rival_coins(1)) == (10, 3, 20)
}

test "the cook pays what the first rival would have, and no rival pays anything" {
  market = after(small_auction(), [:buy])
  expect market.ledger == [Sale { buyer: :cook, price: 10, bids: [10, 6] }]
  expect (market.cook_coins(), market.rival_coins(0), market.rival_coins(1)) == (0, 13, 20)
}

test "a rival who overspent waits until the price falls to what's in their purse" {
  market = after(small_auction(), [:pass])
  expect (market.wish(0), market.bid(0), market.cook_price()) == (9, 3, 4)
}

test "a rival who was denied one crate still has the coins for the next" {
  expect after(small_auction(), [:buy]).sale_if_passed().buyer == :rival(0)
}

test "the cook can't buy on credit" {
  var market = after(small_auction(), [:buy])
  expect not market.settle(:buy)
  expect market == after(small_auction(), [:buy])
}

test "a tie between rivals goes to the earlier seat" {
  rivals = [rival("A", 9, [(:cod, 4)]), rival("B", 9, [(:cod, 7)]), rival("C", 7, [(:cod, 8)])]
  market = after(Auction { ..small_auction(), rivals }, [:pass])
  expect market.ledger == [Sale { buyer: :rival(1), price: 7, bids: [4, 7, 7] }]
}

test "a crate that no rival can take costs 1 coin, or goes unsold" {
  quiet = Auction { ..small_auction(), rivals: [rival("Broke", 0, [(:cod, 9)])] }
  expect after(quiet, [:buy]).ledger == [Sale { buyer: :cook, price: 1, bids: [0] }]
  expect after(quiet, [:pass]).ledger == [Sale { buyer: none, price: 0, bids: [0] }]
  expect not Market(Auction { ..quiet, purse: 0 }).can_afford()
}

test "the cook wins with a full list, and loses once a needed fish has sold out" {
  expect after(small_auction(), [:pass, :buy, :pass]).status() == :playing
  expect after(small_auction(), [:pass, :buy, :pass]).missing_fish() == [:cod]
  expect after(small_auction(), [:pass, :buy, :pass, :buy]).status() == :won
  expect after(small_auction(), [:buy, :pass]).status() == :lost
  expect after(small_auction(), [:buy, :pass]).scarce_fish() == :crab
}

test "a fish is needed until the cook has its whole count, and a crate beyond it fills no gap" {
  bought = each(0..=4)
  market = after(crab_feast(), List.filled(bought, Move.buy))
  expect market.crates_needed(:crab) == [3, 2, 1, 0, 0][bought]
  expect market.missing_fish() == if bought < 3 { [:crab, :tuna] } else { [:tuna] }
  expect market.status() == :playing
}

test "the cook wins with every crate that the list counts, and loses once too few are left" {
  expect after(crab_feast(), [:buy, :pass, :buy, :buy, :buy]).status() == :won
  expect after(crab_feast(), [:pass]).status() == :playing
  expect after(crab_feast(), [:pass, :pass]).status() == :lost
  expect after(crab_feast(), [:pass, :pass]).scarce_fish() == :crab
  expect after(crab_feast(), [:buy, :buy, :buy, :buy, :pass]).scarce_fish() == :tuna
}

// The bids of a lone rival who usually pays 5 for cod, and wants nothing else.
fn bids_of(temper: Temper, crates: [Fish], moves: [Move], purse: Int = 99) -> List<Int> {
  rivals = [rival("Lone", purse, [(:cod, 5)], temper)]
  market = after(Auction { crates, rivals, purse: 99, list: [:tuna] }, moves)
  market.ledger.map(sale => Int(sale.bids[0]))
}

test "a steady rival never moves" {
  expect bids_of(:steady, [:cod, :eel, :cod, :cod], [:buy, :buy, :pass, :pass]) == [5, 0, 5, 5]
}

test "a stubborn rival climbs with each denial, and calms down after buying" {
  expect bids_of(:stubborn(3), [:cod; 4], [:buy, :buy, :pass, :pass]) == [5, 8, 11, 5]
}

test "a crate that a rival didn't want is no denial, and doesn't calm them either" {
  expect bids_of(:stubborn(3), [:eel, :cod, :eel, :cod], [:buy; 4]) == [0, 5, 0, 8]
}

test "a rival can be denied by another rival" {
  rivals = [rival("A", 9, [(:cod, 9)]), rival("B", 20, [(:cod, 5)], :stubborn(2))]
  market = after(Auction { ..small_auction(), crates: [:cod, :cod], rivals }, [:pass, :pass])
  expect market.ledger[1] == Sale { buyer: :rival(1), price: 7, bids: [0, 7] }
}

test "a rash rival chases any fish from a denial until they buy one" {
  expect bids_of(
    :rash(12),
    [:eel, :cod, :eel, :crab, :eel, :cod],
    [:buy, :buy, :buy, :pass, :pass, :pass],
  ) == [0, 5, 12, 12, 0, 5]
}

test "an anxious rival pays more for the last crate of a fish they want" {
  expect bids_of(:anxious(4), [:cod, :eel, :cod, :crab], [:pass; 4]) == [5, 0, 9, 0]
}

test "a jealous rival climbs with every crate that the cook has, and never calms down" {
  expect bids_of(:jealous(2), [:cod, :eel, :cod, :cod, :cod], [:pass, :buy, :buy, :pass, :pass])
    == [5, 0, 7, 9, 9]
}

test "no temper takes a bid above the purse or the opening price" {
  expect bids_of(:stubborn(20), [:cod; 3], [:buy; 3]) == [5, 25, 25]
  expect bids_of(:stubborn(20), [:cod; 3], [:buy, :pass, :pass], purse: 11) == [5, 11, 0]
}

test "rewinding restores purses and tempers, so that the same moves sell the same way" {
  rivals = [rival("A", 30, [(:cod, 3), (:crab, 2)], :stubborn(2))]
  auction = Auction { ..small_auction(), rivals }
  moves: List<Move> = [:buy, :pass, :buy, :pass, :pass]
  turn = each(0..=5)
  var market = after(auction, moves)
  market.rewind(turn)
  expect market == after(auction, moves[..turn])

  for move in moves[turn..] { expect market.settle(move) }
  expect market == after(auction, moves)
}
