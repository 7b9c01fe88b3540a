import ./generator { offer }
import ./reader { read_board }
import ./screen

test "banquet 1 passes the checks, and three rivals overspend in it" {
  found = check(first_banquet()) else panic("banquet 1 is fit to offer")
  expect found.is_rightly_credited()
  expect offer(:banquet, 1) == found
  expect found.overspends.map(moment => found.auction.rivals[moment.seat].name)
    == ["Marta", "Otto", "Nell"]
  expect read_board(screen.board(Market(found.auction))).plays() >= 200
}

test "a head chef's auction is too shallow for a banquet" {
  expect check(offer(:auction, each(10..=14)).auction) is none
}

// Checks all that the ticket promises of a banquet, by the model's reading of its board.
fn check_promises(number: Number) {
  auction = offer(:banquet, number).auction
  expect (auction.crates.size, auction.rivals.size) == (14, 4)
  expect (auction.list.size, Set.of(auction.list).size) == (5, 3)

  board = screen.board(Market(auction))
  for temper in ["stubborn", "rash", "anxious", "jealous"] {
    expect board.count(" {temper}: ") == 1
  }

  model = read_board(board)
  expect model.plays() >= 200

  winners = model.winning_plans()
  expect winners.size == 1
  explained = model.explain_win(winners[0])
  expect explained.size >= 2
  for (name, _) in explained { expect model.purse_matters(name, winners[0]) }
  expect not model.grabbing_wins()
  expect not model.waiting_wins()
  expect not model.without_tempers().winning_plans().has(winners[0])
  expect model.with_rich_rivals().winning_plans().is_empty()
}

test "the first banquets and the last keep every promise" {
  set_time_limit(120s)
  check_promises(each(1, 2, 3, 4, 5, 6, 7, 8, Int.max_value()))
}

test "a banquet that replaces one whose win was wrongly credited keeps every promise" {
  set_time_limit(120s)
  check_promises(each(137, 149, 391, 482, 569))
}

test "any banquet keeps every promise" (number: Number) {
  set_time_limit(120s)
  check_promises(number)
}

test "200 plays are enough" {
  expect read_board(screen.board(Market(offer(:banquet, 99).auction))).plays() == 200
}
