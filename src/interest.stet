// Turns down auctions and banquets that are fair but dull.
import ./auction { Auction, Rival }
import ./market { Market }
import ./offers { Offer }
import ./plans

// Whether the solution is beyond a player who waits for the last crates, or ignores the tempers.
pub spec fn takes_thought(found: Offer) -> Bool {
  auction = found.auction
  calm = auction.rivals.map(rival => Rival { ..rival, temper: :steady })
  not plans.waiting_wins(Market(auction))
    and if auction.rivals.any(rival => rival.temper != :steady) {
      not plans.is_winning(Market(Auction { ..auction, rivals: calm }), found.solution)
    }
}

pub fn is_interesting(found: Offer) -> Bool {
  claim if result { takes_thought(found) }

  auction = found.auction
  sales = found.ending.ledger
  lasts_to_the_end = sales.size >= auction.crates.size - 1
  has_no_giveaway = sales.all(sale => sale.buyer != :cook or sale.price > 1)
  has_no_bystander = every seat in 0..auction.rivals.size {
    sales.any(sale => sale.bids[seat] == sale.price > 0)
  }

  lasts_to_the_end
    and has_no_giveaway
    and has_no_bystander
    and 3 * real_choices(found) >= 2 * auction.crates.size
    and not plans.shortcut_wins(Market(auction), :wait)
    and tempers_matter(found)
}

// At how many of the solution's crates the cook could either buy or pass.
pub fn real_choices(found: Offer) -> Int {
  var count = 0
  for turn in 0..found.ending.turn() {
    if found.ending.as_of(turn).can_afford() { count += 1 }
  }

  count
}

// A player who ignores the tempers mustn't arrive at the solution.
fn tempers_matter(found: Offer) -> Bool {
  auction = found.auction
  calm = Auction {
    ..auction,
    rivals: auction.rivals.map(rival => Rival { ..rival, temper: :steady }),
  }

  calm == auction or not plans.wins(Market(calm), found.solution)
}
