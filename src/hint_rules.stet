// What a hint may say, in the very words that the player reads, for claims to hold hints.stet to.
// None of this runs. Where it looks like a copy of that code, keep it apart, or one slip would
// change both.
import ./hints
import ./market { Market, Move }
import ./offers { Offer }
import ./overspends { Overspend }
import ./plans
import ./screen

// Whether the player has got here by playing the offer's auction, and hasn't won it yet.
pub spec fn can_advise(offer: Offer, market: Market) -> Bool {
  market.auction == offer.auction and market.is_fairly_played() and market.status() != :won
}

// Whether every sale so far is the solution's.
pub spec fn is_on_the_way(offer: Offer, market: Market) -> Bool {
  market.turn() <= offer.ending.turn() and market == offer.ending.as_of(market.turn())
}

// An empty purse can matter too, but nothing that the player does can change it.
pub spec fn is_worth_watching(market: Market, plan: [Move], seat: Size) -> Bool {
  plans.purse_matters(market, plan, seat) and market.rival_coins(seat) >= 1
}

// Whether a rival has more coins than the other, or as many and isn't listed later.
pub spec fn ranks_first(market: Market, seat: Size, other: Size) -> Bool {
  market.rival_coins(seat) > market.rival_coins(other)
    or (market.rival_coins(seat) == market.rival_coins(other) and seat <= other)
}

// The seat of the rival whom a hint names, if it names one. The claims on `rival_to_watch` say who
// that is.
pub spec fn watched_seat(offer: Offer, market: Market) -> Size? {
  require can_advise(offer, market)

  hints.rival_to_watch(market, try plans.find_plan(market), offer.explaining_seats())
}

pub spec fn is_true_hint(offer: Offer, market: Market, text: Str) -> Bool {
  require can_advise(offer, market)

  if not plans.is_winnable(market) {
    return any crate in 1..=market.turn() {
      plans.slipped_away_at(market, crate - 1)
        and text
          == "No plan wins from here. It slipped away at crate {crate}, so type: rewind {crate}"
    }
  }

  plan = plans.find_plan(market) else return false
  seat = watched_seat(offer, market) else return text == "You can still win from here."
  is_worth_watching(market, plan, seat)
    and text == "You can still win from here. Watch {market.auction.rivals[seat].name}'s purse."
}

// Whether the text is the plain hint, and then just one line while there's a win to play for.
pub spec fn is_true_hint_more(offer: Offer, market: Market, text: Str) -> Bool {
  require can_advise(offer, market)

  hint = hints.hint(offer, market)
  if not plans.is_winnable(market) { return text == hint }

  watched = watched_seat(offer, market)
  target = offer.explained_overspends()
    .first_where(moment => watched == moment.seat and moment.bargain >= market.turn())
  moment = target else return text == "{hint}\nThere's no target for now."
  name = market.auction.rivals[moment.seat].name
  coins = offer.ending.as_of(moment.bargain).rival_coins(moment.seat)
  coins_now = market.rival_coins(moment.seat)
  crate = moment.bargain + 1

  // The player is told to get a purse down only if it's too high, and that it's down only if it is.
  if coins_now > coins {
    return text == "{hint}\nGet {name} down to {screen.coins(coins)} by crate {crate}."
  }

  coins_now == coins
    and text
      == "{hint}\n{name} is already down to {screen.coins(coins)}, low enough for crate {crate}."
}

// However the player goes on to win, the rival has just the target's coins when its crate comes up,
// and the player buys that crate. The lines that explain the win give the same coins.
pub proof fn every_win_meets_the_target(offer: Offer, moment: Overspend, win: Market) {
  require offer.explained_overspends().has(moment)  // `find_target` claims this of every target.
  require win.auction == offer.auction, win.is_fairly_played(), win.status() == :won

  spec coins = offer.ending.as_of(moment.bargain).rival_coins(moment.seat)
  claim moment.bargain < win.turn() and win.ledger[moment.bargain].buyer == :cook
  claim win.as_of(moment.bargain).rival_coins(moment.seat) == coins
  claim overspends.account_for(win, moment).coins_left == coins

  plans.every_win_is_the_solution(win, offer.solution)
}
