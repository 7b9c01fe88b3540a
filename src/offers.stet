// Decides which auctions are fit to offer. Play starts from an Offer, which only `check` can make.
import ./auction { Auction, Rival, deep_purse, opening_price }
import ./market { Market, Move }
import ./plans

// The moment that a plan turns on. The cook let a rival have a crate that they needed and could pay
// for, and later bought one that the same rival had too few coins left to contest.
pub data Overspend {
  seat: Size,
  lure: Size,     // the position of the crate that the rival got
  bargain: Size,  // the position of the crate that the cook got
  wish: Int,      // what the rival would have bid on it, with the lure's price still in their purse
}

pub type Offer {
  pub readonly auction: Auction,
  pub readonly solution: List<Move>,
  pub readonly overspend: Overspend,
}
  // Nobody starts with more than 999 coins, and 999 would pay for every crate at any price.
  claim @auction.purse <= 999 and every rival in @auction.rivals { rival.purse <= 999 }
  claim @auction.crates.size * opening_price <= 999

  // The list is affordable, by one plan alone.
  claim plans.is_winning(Market(@auction), @solution)
  claim plans.is_forced(Market(@auction), @solution)

  claim not plans.grabbing_wins(Market(@auction))

  // No plan would win if the rivals couldn't overspend.
  claim not plans.is_winnable(Market(with_deep_purses(@auction)))

pub type Flaw = too_large | unaffordable | grabbing_wins | several_plans | no_overspend

pub fn check(take auction: Auction) -> Offer {
  claim if succeeds { result.auction == old auction }

  if not is_within_deep_purse(auction) { fail Flaw.too_large }
  start = Market(auction)
  if plans.shortcut_wins(start, :grab) { fail Flaw.grabbing_wins }
  solution = plans.find_plan(start) else fail Flaw.unaffordable
  overspend = find_overspend(start, solution) else fail Flaw.no_overspend
  if not plans.is_only_plan(start, solution) { fail Flaw.several_plans }
  if plans.find_plan(Market(with_deep_purses(auction))) is not none { fail Flaw.no_overspend }
  Offer { auction, solution, overspend }
}

// Otherwise a deep purse could run short, or be less than a rival really has.
fn is_within_deep_purse(auction: Auction) -> Bool {
  auction.crates.size * opening_price <= deep_purse
    and auction.purse <= deep_purse
    and auction.rivals.all(rival => rival.purse <= deep_purse)
}

// The same auction with rivals too rich to overspend.
fn with_deep_purses(auction: Auction) -> Auction {
  claim result == Auction { ..auction, rivals: result.rivals }
  claim result.rivals.size == auction.rivals.size
  claim every seat, rival in auction.rivals { result.rivals[seat] == Rival { ..rival, purse: 999 } }

  Auction { ..auction, rivals: auction.rivals.map(rival => Rival { ..rival, purse: deep_purse }) }
}

// Whether a rival bids all that they'd like to on every crate, whatever was sold before it.
spec fn is_never_short(auction: Auction, seat: Size) -> Bool {
  every market: Market {
    if market.auction == auction and market.has_crates() and seat < auction.rivals.size {
      market.bid(seat) == min(market.wish(seat), opening_price)
    }
  }
}

// In an offered auction, 999 coins stand for a purse that can't run short, whatever is played. That
// goes for the rivals in the offer's last claim, and for the one whom a hint imagines to be rich.
pub proof fn deep_purses_never_run_short(offer: Offer, market: Market, seat: Size) {
  require market.auction == offer.auction, seat < offer.auction.rivals.size

  claim is_never_short(with_deep_purses(offer.auction), seat)
  claim is_never_short(market.with_deep_purse(seat).auction, seat)
  claim market.with_deep_purse(seat).rival_coins(seat) >= market.rival_coins(seat)
}

fn find_overspend(start: Market, plan: [Move]) -> Overspend? {
  var market = start, lures = Map<Size, Size>()  // By seat, the latest crate given up to a rival.
  for turn, move in plan {
    if market.needs(market.fish_on_block()) and market.can_afford() {
      match move {
        :pass => if market.sale_if_passed().buyer is some(:rival(seat)) { lures[seat] = turn }
        :buy => for seat, lure in lures {
          coins_without_lure = market.rival_coins(seat) + market.ledger[lure].price
          wish = min(market.wish(seat), min(coins_without_lure, opening_price))
          if wish > market.cook_price() { return Overspend { seat, lure, bargain: turn, wish } }
        }
      }
    }

    market = try market.after(move)
  }

  none
}
