import ./generator { offer }
import ./market { Market }
import ./plans
import ./samples { each_redrawn_number }

test "each level has its size and its tempers" {
  (number, crates, rivals, tempers) =
    each((1, 5, 2, 0), (2, 6, 2, 1), (9, 8, 3, 2), (10, 10, 4, 4), (16, 9, 3, 3))
  auction = offer(:auction, number).auction
  expect (auction.crates.size, auction.rivals.size) == (crates, rivals)
  expect auction.rivals.count(rival => rival.temper != :steady) == tempers
}

test "auctions 2 to 5 introduce the tempers one at a time" {
  expect offer(:auction, 2).auction.rivals.any(rival => rival.temper is :stubborn(_))
  expect offer(:auction, 3).auction.rivals.any(rival => rival.temper is :rash(_))
  expect offer(:auction, 4).auction.rivals.any(rival => rival.temper is :anxious(_))
  expect offer(:auction, 5).auction.rivals.any(rival => rival.temper is :jealous(_))
}

test "the cook has a choice of crates for each fish, and waiting for the last ones fails" {
  auction = offer(:auction, each(1..=14)).auction
  for fish in auction.list { expect auction.crates.count(crate => crate == fish) >= 2 }
  expect not plans.shortcut_wins(Market(auction), :wait)
}

test "every fish has a rival who wants it, and the cook can pay for most crates on the way" {
  found = offer(:auction, each(1..=14))
  for fish in found.auction.crates {
    expect found.auction.rivals.any(rival => rival.usual_price(fish) is not none)
  }

  expect interest.real_choices(found) > found.auction.crates.size / 2
}

test "an old salt has to buy a crate just to deny it to a rival" {
  found = offer(:auction, 16)
  expect found.solution.count(move => move == :buy) > found.auction.list.size
}

test "an auction that replaces one whose win was wrongly credited is still an old salt's" {
  set_time_limit(120s)
  found = offer(:auction, each_redrawn_number(:auction))
  expect (found.auction.crates.size, found.auction.rivals.size) == (9, 3)
  expect found.solution.count(move => move == :buy) > found.auction.list.size
}
