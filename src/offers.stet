// Decides which auctions are fit to offer. Play starts from an Offer, which only `check` can make.
import ./auction { Auction, Rival, deep_purse, opening_price }
import ./market { Market, Move }
import ./overspends { Overspend }
import ./plans

pub type Series = auction | banquet
pub type Number = Int where it >= 1  // of an offer in its series

pub type Offer {
  pub readonly series: Series,
  pub readonly auction: Auction,
  pub readonly solution: List<Move>,
  pub readonly ending: Market,  // where the solution leads
  pub readonly overspends: List<Overspend>,
}
  // Nobody starts with more than 999 coins, and 999 would pay for every crate at any price.
  claim @auction.purse <= 999 and every rival in @auction.rivals { rival.purse <= 999 }
  claim @auction.crates.size * opening_price <= 999

  // The list is affordable, by one plan alone.
  claim plans.is_winning(Market(@auction), @solution)
  claim plans.is_forced(Market(@auction), @solution)
  claim @ending == plans.outcome(Market(@auction), @solution)

  claim not plans.grabbing_wins(Market(@auction))

  // Somebody overspends in the solution, and each rival who does is listed at their first bargain.
  claim @overspends.size >= 1
  claim overspends.are_first_overspends(@ending, @overspends)

  // No plan would win if the rivals couldn't overspend.
  claim not plans.is_winnable(Market(with_deep_purses(@auction)))

// A win at a banquet is explained by every rival who overspent, and at an auction by the first.
pub fn Offer.explained_overspends(self) -> [Overspend] {
  claim result == if @series == :banquet { @overspends } else { [@overspends[0]] }

  match @series {
    :auction => @overspends[..1]
    :banquet => @overspends
  }
}

pub fn Offer.explaining_seats(self) -> List<Size> {
  claim result.size == @explained_overspends().size
  claim every at, seat in result { seat == @overspends[at].seat }

  @explained_overspends().map(moment => moment.seat)
}

// Whether every rival who explains the win made a difference to it.
pub fn Offer.is_rightly_credited(self) -> Bool {
  claim result == every moment in @explained_overspends() {
    plans.purse_matters(Market(@auction), @solution, moment.seat)
  }

  start = Market(@auction)
  @explaining_seats().all(seat => plans.depends_on_purse(start, @solution, seat))
}

pub type Flaw = too_large | unaffordable | grabbing_wins | several_plans | no_overspend

pub fn check(series: Series, take auction: Auction) -> Offer {
  claim if succeeds { result.series == series and result.auction == old auction }

  if not is_within_deep_purse(auction) { fail Flaw.too_large }
  start = Market(auction)
  if plans.shortcut_wins(start, :grab) { fail Flaw.grabbing_wins }
  solution = plans.find_plan(start) else fail Flaw.unaffordable
  ending = plans.follow(start, solution)
  moments = overspends.find_overspends(ending)
  if moments.is_empty() { fail Flaw.no_overspend }
  if not plans.is_only_plan(start, solution) { fail Flaw.several_plans }
  if plans.find_plan(Market(with_deep_purses(auction))) is not none { fail Flaw.no_overspend }
  Offer { series, auction, solution, ending, overspends: moments }
}

// Otherwise a deep purse could run short, or be less than a rival really has.
fn is_within_deep_purse(auction: Auction) -> Bool {
  auction.crates.size * opening_price <= deep_purse
    and auction.purse <= deep_purse
    and auction.rivals.all(rival => rival.purse <= deep_purse)
}

// The same auction with rivals too rich to overspend.
fn with_deep_purses(auction: Auction) -> Auction {
  claim result == Auction { ..auction, rivals: result.rivals }
  claim result.rivals.size == auction.rivals.size
  claim every seat, rival in auction.rivals { result.rivals[seat] == Rival { ..rival, purse: 999 } }

  Auction { ..auction, rivals: auction.rivals.map(rival => Rival { ..rival, purse: deep_purse }) }
}

// Whether a rival bids all that they'd like to on every crate, whatever was sold before it.
spec fn is_never_short(auction: Auction, seat: Size) -> Bool {
  every market: Market {
    if market.auction == auction and market.has_crates() and seat < auction.rivals.size {
      market.bid(seat) == min(market.wish(seat), opening_price)
    }
  }
}

// In an offered auction, 999 coins stand for a purse that can't run short, whatever is played. That
// goes for the rivals in the offer's last claim, and for the one whom a hint imagines to be rich.
pub proof fn deep_purses_never_run_short(offer: Offer, market: Market, seat: Size) {
  require market.auction == offer.auction, seat < offer.auction.rivals.size

  claim is_never_short(with_deep_purses(offer.auction), seat)
  claim is_never_short(market.with_deep_purse(seat).auction, seat)
  claim market.with_deep_purse(seat).rival_coins(seat) >= market.rival_coins(seat)
}
