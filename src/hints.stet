// Chooses the rival whom a hint names, while the cook can still win.
import ./market { Market, Move }
import ./plans

// Whether the plan would fail if this one rival had 999 coins, from the crate on the block onward.
pub spec fn purse_matters(market: Market, plan: [Move], seat: Size) -> Bool {
  seat < market.auction.rivals.size and not plans.is_winning(market.with_deep_purse(seat), plan)
}

// An empty purse can matter too, but nothing that the player does can change it.
pub spec fn is_worth_watching(market: Market, plan: [Move], seat: Size) -> Bool {
  purse_matters(market, plan, seat) and market.rival_coins(seat) >= 1
}

// Whether a rival has more coins than the other, or as many and isn't listed later.
spec fn ranks_first(market: Market, seat: Size, other: Size) -> Bool {
  market.rival_coins(seat) > market.rival_coins(other)
    or (market.rival_coins(seat) == market.rival_coins(other) and seat <= other)
}

// Returns the seat of the rival to watch, or none if nobody is worth watching.
pub fn rival_to_watch(market: Market, plan: [Move], favorites: [Size]) -> Size? {
  require every seat in favorites { seat < market.auction.rivals.size }
  proved require plans.is_winning(market, plan)

  // The player is never sent to a purse that's empty or makes no difference, and is told of one
  // if any is worth watching.
  claim if result is some(named) { is_worth_watching(market, plan, named) }
  claim if result is none {
    every seat in 0..market.auction.rivals.size { not is_worth_watching(market, plan, seat) }
  }

  // It's the first favorite who is worth watching, and otherwise the richest, with a tie to the
  // earlier seat.
  claim every at, seat in favorites {
    is_first = every earlier in favorites[..at] { not is_worth_watching(market, plan, earlier) }
    if is_first and is_worth_watching(market, plan, seat) { result == seat }
  }

  claim if result is some(named) and not favorites.has(named) {
    every seat in 0..market.auction.rivals.size {
      if is_worth_watching(market, plan, seat) { ranks_first(market, named, seat) }
    }
  }

  for seat in favorites {
    if market.rival_coins(seat) == 0 { continue }
    if not plans.wins(market.with_deep_purse(seat), plan) { return seat }
  }

  var richest: Size? = none
  for seat in 0..market.auction.rivals.size {
    invariant if richest is some(best) { best < seat and is_worth_watching(market, plan, best) }
    invariant every earlier in 0..seat {
      if is_worth_watching(market, plan, earlier) {
        richest is some(best) and ranks_first(market, best, earlier)
      }
    }

    if market.rival_coins(seat) == 0 { continue }
    if plans.wins(market.with_deep_purse(seat), plan) { continue }
    if richest is not some(best) or market.rival_coins(seat) > market.rival_coins(best) {
      richest = seat
    }
  }

  richest
}
