// Works out the advice for a player who hasn't won yet, and puts it into words. The claims here
// hold it to hint_rules.stet.
import ./hint_rules { can_advise, is_on_the_way, is_worth_watching, ranks_first }
import ./market { Market, Move, purses_never_grow }
import ./offers { Offer }
import ./overspends { Overspend }
import ./plans
import ./screen

type Advice =
  | slipped_away(turn: Size)  // the last turn from which the cook could win
  | winnable(seat: Size?)     // the rival to watch, if there is one

pub fn hint(offer: Offer, market: Market) -> Text {
  proved require can_advise(offer, market)

  claim hint_rules.is_true_hint(offer, market, result)

  advice_line(market, advise(offer, market))
}

pub fn hint_more(offer: Offer, market: Market) -> Text {
  proved require can_advise(offer, market)

  claim hint_rules.is_true_hint_more(offer, market, result)

  advice = advise(offer, market)
  line = advice_line(market, advice)
  :winnable(watched) = advice else return line
  moment = find_target(offer, market, watched) else return "{line}\nThere's no target for now."
  "{line}\n{target_line(offer, market, moment)}"
}

fn advice_line(market: Market, advice: Advice) -> Text {
  match advice {
    :slipped_away(turn) => {
      crate = turn + 1
      "No plan wins from here. It slipped away at crate {crate}, so type: rewind {crate}"
    }
    :winnable(none) => "You can still win from here."
    :winnable(some(seat)) =>
      "You can still win from here. Watch {market.auction.rivals[seat].name}'s purse."
  }
}

// Says how low the rival's purse is when the bargain comes up, and whether it's there yet.
fn target_line(offer: Offer, market: Market, moment: Overspend) -> Text {
  name = market.auction.rivals[moment.seat].name
  left = offer.ending.as_of(moment.bargain).rival_coins(moment.seat)
  crate = moment.bargain + 1
  if market.rival_coins(moment.seat) > left {
    "Get {name} down to {screen.coins(left)} by crate {crate}."
  } else {
    "{name} is already down to {screen.coins(left)}, low enough for crate {crate}."
  }
}

fn advise(offer: Offer, market: Market) -> Advice {
  proved require can_advise(offer, market)

  claim match result {
    :slipped_away(turn) => plans.slipped_away_at(market, turn) and not plans.is_winnable(market)
    :winnable(seat) => plans.is_winnable(market) and seat == hint_rules.watched_seat(offer, market)
  }

  claim if result is :winnable(_) { is_on_the_way(offer, market) }

  if plans.find_plan(market) is some(plan) {
    proof plans.winnable_is_on_the_way(market, plan, offer.solution)
    return :winnable(rival_to_watch(market, plan, favorites: offer.explaining_seats()))
  }

  // The search goes on from the turn before this one, back as far as the offer itself.
  prove market.as_of(market.turn()) == market
  prove market.as_of(0) == Market(offer.auction)
  earlier = market.as_of(market.turn() - 1)
  prove every turn in 0..market.turn() { earlier.as_of(turn) == market.as_of(turn) }
  :slipped_away(plans.last_winnable_turn(earlier) else panic("every offer can be won"))
}

// The overspend that explains the win for the watched rival, unless its bargain has gone. After
// that their purse matters to some later crate, and the old figures would mislead.
fn find_target(offer: Offer, market: Market, watched: Size?) -> Overspend? {
  proved require plans.is_winnable(market) and is_on_the_way(offer, market)

  claim if result is some(named) { offer.explained_overspends().has(named) }
  claim every moment in offer.explained_overspends() {
    (result == moment) == (watched == moment.seat and moment.bargain >= market.turn())
  }

  // The player is never given a deadline that has passed, and a purse is never below its target.
  claim if result is some(named) { named.bargain >= market.turn() }
  claim if result is some(named) {
    market.rival_coins(named.seat) >= offer.ending.as_of(named.bargain).rival_coins(named.seat)
  }

  moment = try offer.explained_overspends().first_where(moment => watched == moment.seat)
  if moment.bargain < market.turn() { return none }

  proof purses_never_grow(offer.ending, moment.seat, market.turn(), moment.bargain)
  moment
}

// Returns the seat of the rival to watch, or none if nobody is worth watching.
pub fn rival_to_watch(market: Market, plan: [Move], favorites: [Size]) -> Size? {
  require every seat in favorites { seat < market.auction.rivals.size }
  proved require plans.is_winning(market, plan)

  // The player is never sent to a purse that's empty or makes no difference, and is told of one
  // if any is worth watching.
  claim if result is some(named) { is_worth_watching(market, plan, named) }
  claim if result is none {
    every seat in 0..market.auction.rivals.size { not is_worth_watching(market, plan, seat) }
  }

  // It's the first favorite who is worth watching, and otherwise the richest, with a tie to the
  // earlier seat.
  claim every at, seat in favorites {
    is_first = every earlier in favorites[..at] { not is_worth_watching(market, plan, earlier) }
    if is_first and is_worth_watching(market, plan, seat) { result == seat }
  }

  claim if result is some(named) and not favorites.has(named) {
    every seat in 0..market.auction.rivals.size {
      if is_worth_watching(market, plan, seat) { ranks_first(market, named, seat) }
    }
  }

  for seat in favorites {
    if can_be_named(market, plan, seat) { return seat }
  }

  var richest: Size? = none
  for seat in 0..market.auction.rivals.size {
    invariant if richest is some(best) { best < seat and is_worth_watching(market, plan, best) }
    invariant every earlier in 0..seat {
      if is_worth_watching(market, plan, earlier) {
        richest is some(best) and ranks_first(market, best, earlier)
      }
    }

    if not can_be_named(market, plan, seat) { continue }
    if richest is not some(best) or market.rival_coins(seat) > market.rival_coins(best) {
      richest = seat
    }
  }

  richest
}

fn can_be_named(market: Market, plan: [Move], seat: Size) -> Bool {
  market.rival_coins(seat) > 0 and plans.depends_on_purse(market, plan, seat)
}
