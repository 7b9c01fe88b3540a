import ./reader { read_board }
import ./screen

test "banquet 1 passes the checks, and three rivals overspend in it" {
  found = check(first_banquet()) else panic("banquet 1 is fit to offer")
  expect found.overspends.map(moment => found.auction.rivals[moment.seat].name)
    == ["Marta", "Otto", "Nell"]
  expect read_board(screen.board(Market(found.auction))).plays() >= 200
}

test "a head chef's auction is too shallow for a banquet" {
  expect check(generator.offer(each(10..=14)).auction) is none
}
