import ./generator { offer }
import ./reader { read_board }
import ./screen

test "banquet 1 passes the checks, and three rivals overspend in it" {
  found = check(first_banquet()) else panic("banquet 1 is fit to offer")
  expect found.is_rightly_credited()
  expect offer(:banquet, 1) == found
  expect found.overspends.map(moment => found.auction.rivals[moment.seat].name)
    == ["Marta", "Otto", "Nell"]
  expect read_board(screen.board(Market(found.auction))).plays() >= 200
}

test "a head chef's auction is too shallow for a banquet" {
  expect check(offer(:auction, each(10..=14)).auction) is none
}

test "200 plays are enough" {
  expect read_board(screen.board(Market(offer(:banquet, 99).auction))).plays() == 200
}
