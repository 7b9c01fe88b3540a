import ./auction { Auction, Coins }
import ./samples { after, rival }

// The cook can just pay for the last cod, since A and B are down to their last coins. The richest
// rival doesn't want cod.
fn last_cod(a_coins: Coins, b_coins: Coins) -> Market {
  rivals = [
    rival("Rich", 50, [(:eel, 9)]),
    rival("A", a_coins, [(:cod, 9)]),
    rival("B", b_coins, [(:cod, 9)]),
  ]

  Market(Auction { crates: [:cod], rivals, purse: 5, list: [:cod] })
}

test "a favorite is named while their purse matters, even if another is richer" {
  expect rival_to_watch(last_cod(5, 1), [:buy], favorites: [2]) == 2
}

test "of several favorites, it's the first whose purse matters" {
  expect rival_to_watch(last_cod(5, 1), [:buy], favorites: [0, 2, 1]) == 2
  expect rival_to_watch(last_cod(1, 5), [:buy], favorites: [1, 2]) == 1
}

test "otherwise it's the richest whose purse matters, and a tie goes to the earlier seat" {
  expect rival_to_watch(last_cod(4, 5), [:buy], favorites: [0]) == 2
  expect rival_to_watch(last_cod(5, 4), [:buy], favorites: [0]) == 1
  expect rival_to_watch(last_cod(5, 5), [:buy], favorites: [0]) == 1
  expect rival_to_watch(last_cod(1, 1), [:buy], favorites: [0]) == 1
}

test "a rival with no coins isn't named, favorite or not" {
  expect rival_to_watch(last_cod(5, 0), [:buy], favorites: [2]) == 1
  expect rival_to_watch(last_cod(5, 0), [:buy], favorites: [0, 2, 1]) == 1
  expect rival_to_watch(last_cod(0, 5), [:buy], favorites: [1, 2]) == 2
  expect rival_to_watch(last_cod(0, 0), [:buy], favorites: [0]) is none
}

test "a purse doesn't matter for what it would have changed in earlier sales" {
  // With more coins, Marta would have made the cod too dear. But the cook already has it.
  rivals = [rival("Marta", 2, [(:cod, 9)])]
  auction = Auction { crates: [:cod, :eel], rivals, purse: 3, list: [:cod, :eel] }
  expect rival_to_watch(Market(auction), [:buy, :buy], favorites: [0]) == 0
  expect rival_to_watch(after(auction, [:buy]), [:buy], favorites: [0]) is none
}
