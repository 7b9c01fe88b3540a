import ./auction { Auction }
import ./samples { after, crab_feast, rival, small_auction }

test "the search finds the one way through, and knows when it has been missed" {
  start = Market(small_auction())
  expect find_plan(start) == [:pass, :buy, :pass, :buy]
  expect is_only_plan(start, [:pass, :buy, :pass, :buy])
  expect find_plan(after(small_auction(), [:pass, :buy])) == [:pass, :buy]
  expect find_plan(after(small_auction(), [:buy])) is none
  expect find_plan(Market(Auction { ..small_auction(), purse: 9 })) is none
}

test "the last winnable turn is the one with the first mistake" {
  expect last_winnable_turn(after(small_auction(), [:pass, :buy])) == 2
  expect last_winnable_turn(after(small_auction(), [:pass, :buy, :pass, :pass])) == 3
  expect last_winnable_turn(after(small_auction(), [:buy, :pass])) == 0
  expect last_winnable_turn(after(Auction { ..small_auction(), purse: 9 }, [:pass])) is none
}

test "a plan has to be paid for, and has to fill the list" {
  start = Market(small_auction())
  expect wins(start, [:pass, :buy, :pass, :buy])
  expect not wins(start, [:buy, :buy])
  expect not wins(start, [:pass, :buy])
  expect follow(start, [:pass, :buy]) == after(small_auction(), [:pass, :buy])
}

test "a richer cook has more than one plan" {
  rich = Market(Auction { ..small_auction(), purse: 19 })
  expect not is_only_plan(rich, [:pass, :buy, :pass, :buy])
  expect not is_only_plan(rich, [:buy, :buy])
}

test "the search buys a fish that isn't needed, to send a rash rival on a spree" {
  auction = Auction {
    crates: [:eel, :crab, :cod],
    rivals: [rival("Rash", 15, [(:eel, 2), (:cod, 12)], :rash(14))],
    purse: 3,
    list: [:cod],
  }

  expect find_plan(Market(auction)) == [:buy, :pass, :buy]
}

test "grabbing wins only if the cook can outbid everyone" {
  expect not shortcut_wins(Market(Auction { ..small_auction(), purse: 18 }), :grab)
  expect shortcut_wins(Market(Auction { ..small_auction(), purse: 19 }), :grab)
}

test "a grabber who can't pay for the first crate takes the next" {
  auction = Auction { ..small_auction(), purse: 6, list: [:cod] }
  expect shortcut_wins(Market(auction), :grab)
}

test "waiting fails if the last crate is the dear one" {
  expect shortcut_wins(Market(small_auction()), :wait)

  rivals = [rival("Anxious", 30, [(:cod, 4)], :anxious(9))]
  expect not shortcut_wins(Market(Auction { ..small_auction(), rivals }), :wait)
}

test "a play ends at a win or a loss, and has no buy that the cook can't pay for" {
  // Six ways to pass two crates of crab, and five to get enough, each with or without the tuna.
  expect count_plays(Market(crab_feast()), limit: 99) == 16
  expect count_plays(Market(crab_feast()), limit: 15) == 15
  expect count_plays(Market(Auction { ..crab_feast(), purse: 0 }), limit: 99) == 1
}
