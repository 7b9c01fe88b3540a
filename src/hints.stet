// Chooses the rival whom a hint names, while the cook can still win.
import ./market { Market, Move }
import ./plans

// Whether the plan would fail if this one rival had 999 coins, from the crate on the block onward.
pub spec fn purse_matters(market: Market, plan: [Move], seat: Size) -> Bool {
  seat < market.auction.rivals.size and not plans.is_winning(market.with_deep_purse(seat), plan)
}

// Whether a rival has more coins than the other, or as many and isn't listed later.
spec fn ranks_first(market: Market, seat: Size, other: Size) -> Bool {
  market.rival_coins(seat) > market.rival_coins(other)
    or (market.rival_coins(seat) == market.rival_coins(other) and seat <= other)
}

// Returns the seat of the rival to watch, or none if no rival's purse matters to the plan.
pub fn rival_to_watch(market: Market, plan: [Move], first_choice: Size) -> Size? {
  require first_choice < market.auction.rivals.size
  proved require plans.is_winning(market, plan)

  // The player is never sent to a purse that makes no difference, and is told of one if any does.
  claim if result is some(named) { purse_matters(market, plan, named) }
  claim if result is none {
    every seat in 0..market.auction.rivals.size { not purse_matters(market, plan, seat) }
  }

  // It's the first choice if possible, and otherwise the richest, with a tie to the earlier seat.
  claim if purse_matters(market, plan, first_choice) { result == first_choice }
  claim if result is some(named) and named != first_choice {
    every seat in 0..market.auction.rivals.size {
      if purse_matters(market, plan, seat) { ranks_first(market, named, seat) }
    }
  }

  var richest: Size? = none
  for seat in 0..market.auction.rivals.size {
    invariant first_choice >= seat or not purse_matters(market, plan, first_choice)
    invariant if richest is some(best) { best < seat and purse_matters(market, plan, best) }
    invariant every earlier in 0..seat {
      if purse_matters(market, plan, earlier) {
        richest is some(best) and ranks_first(market, best, earlier)
      }
    }

    if plans.wins(market.with_deep_purse(seat), plan) { continue }
    if seat == first_choice { return seat }
    if richest is not some(best) or market.rival_coins(seat) > market.rival_coins(best) {
      richest = seat
    }
  }

  richest
}
