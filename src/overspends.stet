// Finds the overspend that the lines that explain a win describe.
import ./auction { opening_price }
import ./market { Market }

// The cook let a rival have a crate that they needed and could pay for, and later bought one that
// the same rival had too few coins left to contest. The sales in between aren't replayed, so the
// rival might have run short even without the lure.
pub data Overspend {
  seat: Size,
  lure: Size,     // the position of the crate that the rival got
  bargain: Size,  // the position of the crate that the cook got
  wish: Int,      // what the rival would have bid on it, if just handed back the lure's price
}

// Whether the cook needed this crate when it was sold, and could pay for it.
spec fn was_chance(market: Market, at: Size) -> Bool {
  at < market.turn()
    and market.as_of(at).needs(market.auction.crates[at])
    and market.as_of(at).cook_price() <= market.as_of(at).cook_coins()
}

spec fn was_given_up(market: Market, at: Size, seat: Size) -> Bool {
  was_chance(market, at) and market.ledger[at].buyer == :rival(seat)
}

// Whether the lure is the last crate that the cook gave up to this rival before that turn.
spec fn is_latest_lure(market: Market, seat: Size, lure: Size, turn: Size) -> Bool {
  lure < turn
    and was_given_up(market, lure, seat)
    and every later in lure + 1..turn { not was_given_up(market, later, seat) }
}

// Whether the market's ledger shows this overspend.
pub spec fn has_overspend(market: Market, moment: Overspend) -> Bool {
  Overspend { seat, lure, bargain, wish } = moment
  if seat >= market.auction.rivals.size or not was_chance(market, bargain) { return false }

  before = market.as_of(bargain)
  is_latest_lure(market, seat, lure, bargain)
    and market.ledger[bargain].buyer == :cook
    and wish
      == min(min(before.wish(seat), before.rival_coins(seat) + market.ledger[lure].price), 25)
    and wish > before.cook_price()
}

// Returns the overspend with the earliest bargain, or none if the ledger shows none.
pub fn find_overspend(market: Market) -> Overspend? {
  claim if result is some(found) { has_overspend(market, found) }
  claim every other: Overspend {
    if has_overspend(market, other) { result is some(found) and found.bargain <= other.bargain }
  }

  var lures = Map<Size, Size>()  // By seat, the latest crate given up to a rival.
  for turn, sale in market.ledger {
    invariant every seat, lure in lures { is_latest_lure(market, seat, lure, turn) }
    invariant every at in 0..turn {
      every seat: Size {
        if was_given_up(market, at, seat) { lures.has(seat) }
      }
    }

    invariant every other: Overspend {
      if has_overspend(market, other) { other.bargain >= turn }
    }

    before = market.as_of(turn)
    if not (before.needs(before.fish_on_block()) and before.can_afford()) { continue }
    match sale.buyer {
      none => {}
      some(:rival(seat)) => lures[seat] = turn
      some(:cook) => for seat, lure in lures {
        coins_without_lure = before.rival_coins(seat) + market.ledger[lure].price
        wish = min(before.wish(seat), min(coins_without_lure, opening_price))
        if wish > before.cook_price() { return Overspend { seat, lure, bargain: turn, wish } }
      }
    }
  }

  none
}

// The rival really "couldn't bid" that much. They were short of it by no more than the lure's
// price, and it's more than the cook paid.
pub proof fn lure_left_them_short(market: Market, moment: Overspend) {
  require market.is_fairly_played(), has_overspend(market, moment)

  spec coins = market.as_of(moment.bargain).rival_coins(moment.seat)
  claim coins < moment.wish <= coins + market.ledger[moment.lure].price
  claim market.ledger[moment.bargain].price < moment.wish
}
