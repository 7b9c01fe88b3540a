// Chooses the rival whom a hint names, while the cook can still win.
import ./market { Market, Move }
import ./plans

// Whether the plan would fail if this one rival had 999 coins, from the crate on the block onward.
spec fn purse_matters(market: Market, plan: [Move], seat: Size) -> Bool {
  seat < market.auction.rivals.size and not plans.is_winning(market.with_deep_purse(seat), plan)
}

// Returns the seat of the rival to watch, or none if no rival's purse matters to the plan.
pub fn rival_to_watch(market: Market, plan: [Move], first_choice: Size) -> Size? {
  require first_choice < market.auction.rivals.size
  proved require plans.is_winning(market, plan)

  // The player is never sent to a purse that makes no difference, and is told of one if any does.
  claim if result is some(named) { purse_matters(market, plan, named) }
  claim if result is none {
    every seat in 0..market.auction.rivals.size { not purse_matters(market, plan, seat) }
  }

  // It's the first choice if possible, and otherwise the richest, with a tie to the earlier seat.
  claim if purse_matters(market, plan, first_choice) { result == first_choice }
  claim if result is some(named) and named != first_choice {
    every seat in 0..market.auction.rivals.size {
      if seat != named and purse_matters(market, plan, seat) {
        market.rival_coins(seat) < market.rival_coins(named)
          or (market.rival_coins(seat) == market.rival_coins(named) and named < seat)
      }
    }
  }

  first_choice
}
