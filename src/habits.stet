// What the board and the help say that a rival does, for claims to hold the market to. It reads
// only the auction and the sales so far, and mustn't call the code that it judges.
import ./auction { Auction, Fish, Rival }
import ./market { Sale }

pub spec fn coins_left(auction: Auction, sales: [Sale], seat: Size) -> Int {
  require seat < auction.rivals.size

  auction.rivals[seat].purse - market.paid(sales, :rival(seat))
}

// "A rival is denied when they bid on a crate, and you or another rival get it."
spec fn is_denied(sale: Sale, seat: Size) -> Bool {
  sale.bids.get(seat) is some(bid) and bid > 0 and sale.buyer != :rival(seat)
}

// Denials count "until they buy one".
pub spec fn times_denied(sales: [Sale], seat: Size) -> Int {
  bought = sales.find_last_where(sale => sale.buyer == :rival(seat)) else -1
  sales[bought + 1..].count(sale => is_denied(sale, seat))
}

// The number in the rival's column of the board, or 0 for a dash.
pub spec fn listed_price(rival: Rival, fish: Fish) -> Int {
  at = rival.wants.find_where(want => want.fish == fish) else return 0
  rival.wants[at].price
}

// "A rival's bid is their usual price, moved by their temper."
pub spec fn tempered_price(auction: Auction, sales: [Sale], seat: Size) -> Int {
  require sales.size < auction.crates.size, seat < auction.rivals.size

  fish = auction.crates[sales.size]
  usual = listed_price(auction.rivals[seat], fish)
  is_last = every later in sales.size + 1..auction.crates.size { auction.crates[later] != fish }
  match auction.rivals[seat].temper {
    :rash(price) if times_denied(sales, seat) > 0 => price
    _ if usual == 0 => 0
    :stubborn(step) => usual + step * times_denied(sales, seat)
    :anxious(extra) if is_last => usual + extra
    :jealous(step) => usual + step * sales.count(sale => sale.buyer == :cook)
    else => usual
  }
}

// "It's never more than the coins they have left, or than 25."
pub spec fn printed_bid(auction: Auction, sales: [Sale], seat: Size) -> Int {
  require sales.size < auction.crates.size, seat < auction.rivals.size

  min(min(tempered_price(auction, sales, seat), coins_left(auction, sales, seat)), 25)
}
