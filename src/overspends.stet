// Finds the overspends that the lines that explain a win describe.
import ./auction { opening_price }
import ./market { Market, paid }

// The cook let a rival have a crate that they needed and could pay for, and later bought one that
// the same rival had too few coins left to contest. The sales in between aren't replayed, so the
// rival might have run short even without the lure.
pub data Overspend {
  seat: Size,
  lure: Size,     // the position of the crate that the rival got
  bargain: Size,  // the position of the crate that the cook got
}

// Whether the cook needed this crate when it was sold, and could pay for it.
spec fn was_chance(market: Market, at: Size) -> Bool {
  at < market.turn()
    and market.as_of(at).needs(market.auction.crates[at])
    and market.as_of(at).cook_price() <= market.as_of(at).cook_coins()
}

spec fn was_given_up(market: Market, at: Size, seat: Size) -> Bool {
  was_chance(market, at) and market.ledger[at].buyer == :rival(seat)
}

// Whether the lure is the last crate that the cook gave up to this rival before that turn.
spec fn is_latest_lure(market: Market, seat: Size, lure: Size, turn: Size) -> Bool {
  lure < turn
    and was_given_up(market, lure, seat)
    and every later in lure + 1..turn { not was_given_up(market, later, seat) }
}

// Whether the market's ledger shows this overspend.
pub spec fn has_overspend(market: Market, moment: Overspend) -> Bool {
  Overspend { seat, lure, bargain } = moment
  if seat >= market.auction.rivals.size or not was_chance(market, bargain) { return false }

  before = market.as_of(bargain)
  is_latest_lure(market, seat, lure, bargain)
    and market.ledger[bargain].buyer == :cook
    and min(min(before.wish(seat), before.rival_coins(seat) + market.ledger[lure].price), 25)
      > before.cook_price()
}

// Whether a rival was given a lure before the other had been given any.
spec fn was_lured_sooner(market: Market, seat: Size, other: Size) -> Bool {
  any at in 0..market.turn() {
    was_given_up(market, at, seat)
      and every earlier in 0..=at { not was_given_up(market, earlier, other) }
  }
}

spec fn are_as_first_lured(market: Market, seats: [Size]) -> Bool {
  every at, seat in seats {
    every earlier in 0..at { was_lured_sooner(market, seats[earlier], seat) }
  }
}

spec fn comes_before(market: Market, first: Overspend, second: Overspend) -> Bool {
  first.bargain < second.bargain
    or (first.bargain == second.bargain and was_lured_sooner(market, first.seat, second.seat))
}

// Whether these are the first overspend of every rival who has one, once each and in order.
pub spec fn are_first_overspends(market: Market, moments: [Overspend]) -> Bool {
  are_real = every moment in moments { has_overspend(market, moment) }
  are_complete = every other: Overspend {
    if has_overspend(market, other) { is_covered(moments, other) }
  }

  are_real and are_complete and are_in_order(market, moments)
}

// Whether the other overspend's rival is listed, at that bargain or an earlier one.
spec fn is_covered(moments: [Overspend], other: Overspend) -> Bool {
  any moment in moments {
    moment.seat == other.seat and moment.bargain <= other.bargain
  }
}

spec fn are_in_order(market: Market, moments: [Overspend]) -> Bool {
  every at, moment in moments {
    every earlier in moments[..at] {
      earlier.seat != moment.seat and comes_before(market, earlier, moment)
    }
  }
}

// Returns each rival's first overspend, in the order of their bargains. At one bargain, the rivals
// come in the order in which they were first given a lure.
pub fn find_overspends(market: Market) -> List<Overspend> {
  claim are_first_overspends(market, result)

  var found = List<Overspend>()
  var lures = Map<Size, Size>()  // By seat, the latest crate given up to a rival.
  for turn, sale in market.ledger {
    invariant every seat, lure in lures { is_latest_lure(market, seat, lure, turn) }
    invariant every at in 0..turn {
      every seat: Size {
        if was_given_up(market, at, seat) { lures.has(seat) }
      }
    }

    // A later lure doesn't move a rival in the map.
    invariant are_as_first_lured(market, lures.keys())

    invariant every moment in found { has_overspend(market, moment) and moment.bargain < turn }
    invariant are_in_order(market, found)

    // Every rival who has overspent so far has been found, so a new one is found at their first.
    invariant every other: Overspend {
      if has_overspend(market, other) and other.bargain < turn { is_covered(found, other) }
    }

    before = market.as_of(turn)
    if not (before.needs(before.fish_on_block()) and before.can_afford()) { continue }
    match sale.buyer {
      none => {}
      some(:rival(seat)) => lures[seat] = turn
      some(:cook) => {
        seats = lures.keys()
        for at, seat in seats {
          invariant every moment in found {
            has_overspend(market, moment) and moment.bargain <= turn
          }

          invariant every moment in found { moment.bargain < turn or seats[..at].has(moment.seat) }
          invariant are_in_order(market, found)
          invariant every other: Overspend {
            is_past =
              other.bargain < turn or (other.bargain == turn and seats[..at].has(other.seat))
            if has_overspend(market, other) and is_past { is_covered(found, other) }
          }

          if found.any(moment => moment.seat == seat) { continue }
          moment = Overspend { seat, lure: lures[seat], bargain: turn }
          if would_raise_price(market, moment) { found.push(moment) }
        }
      }
    }
  }

  found
}

// Whether the bargain would have cost more, had the rival just been handed back the lure's price.
fn would_raise_price(market: Market, moment: Overspend) -> Bool {
  before = market.as_of(moment.bargain)
  coins_without_lure = before.rival_coins(moment.seat) + market.ledger[moment.lure].price
  min(before.wish(moment.seat), min(coins_without_lure, opening_price)) > before.cook_price()
}

// Where the rest of the rival's purse was when the bargain came up, apart from the lure's price.
pub data Account {
  other_crates: List<Size>,  // the positions of the other crates that they had bought
  other_spending: Int,
  coins_left: Int,
}

pub fn account_for(market: Market, moment: Overspend) -> Account {
  proved require market.is_fairly_played() and has_overspend(market, moment)

  // It says only what the ledger shows, and lists each crate once, in order.
  spec crates = result.other_crates
  claim every at: Size {
    crates.has(at)
      == (at < moment.bargain
        and at != moment.lure
        and market.ledger[at].buyer == :rival(moment.seat))
  }

  claim every i in 1..crates.size { crates[i - 1] < crates[i] }
  claim result.other_spending == crates.sum(at => market.ledger[at].price)
  claim result.coins_left == market.as_of(moment.bargain).rival_coins(moment.seat)

  // No coin goes unexplained, and the rival really couldn't top what the cook paid.
  claim market.ledger[moment.lure].price + result.other_spending + result.coins_left
    == market.auction.rivals[moment.seat].purse
  claim result.coins_left <= market.ledger[moment.bargain].price

  before = market.as_of(moment.bargain)
  var other_crates = List<Size>(), other_spending = 0
  for at, sale in before.ledger {
    invariant paid(before.ledger[..at], :rival(moment.seat))
      == other_spending + if moment.lure < at { market.ledger[moment.lure].price } else { 0 }

    if at != moment.lure and sale.buyer == :rival(moment.seat) {
      other_crates.push(at)
      other_spending += sale.price
    }
  }

  Account { other_crates, other_spending, coins_left: before.rival_coins(moment.seat) }
}
