// Searches for ways to win. A plan is a move for each crate, from the one on the block onward.
import ./market { Market, Move }

// Whether the moves, made in order, are all paid for and fill the cook's list.
pub spec fn is_winning(market: Market, plan: [Move]) -> Bool {
  match market.status() {
    :won => true
    :lost => false
    :playing =>
      plan.size > 0 and market.after(plan[0]) is some(next) and is_winning(next, plan[1..])
  }
}

pub spec fn is_winnable(market: Market) -> Bool {
  any plan: List<Move> { is_winning(market, plan) }
}

// Whether the cook could still win when this crate came up, and never since.
pub spec fn slipped_away_at(market: Market, turn: Size) -> Bool {
  turn < market.turn()
    and is_winnable(market.as_of(turn))
    and every later in turn + 1..=market.turn() { not is_winnable(market.as_of(later)) }
}

// Whether the plan would fail if this one rival had 999 coins, from the crate on the block onward.
pub spec fn purse_matters(market: Market, plan: [Move], seat: Size) -> Bool {
  seat < market.auction.rivals.size and not is_winning(market.with_deep_purse(seat), plan)
}

// Whether every plan that wins begins with these moves.
pub spec fn is_forced(market: Market, moves: [Move]) -> Bool {
  every plan: List<Move> {
    if is_winning(market, plan) { plan.size >= moves.size and plan[..moves.size] == moves }
  }
}

// The market after the moves, as far as they can be made.
pub spec fn outcome(market: Market, plan: [Move]) -> Market {
  claim result.auction == market.auction

  if plan.size == 0 or not market.has_crates() { return market }
  next = market.after(plan[0]) else return market
  outcome(next, plan[1..])
}

// The market after a line of moves, which stops at the auction's end or at a move that can't be
// made.
pub spec fn after_line(market: Market, moves: [Move]) -> Market {
  if moves.size == 0 or market.status() != :playing { return market }
  next = market.after(moves[0]) else return market
  after_line(next, moves[1..])
}

// Whether the cook fills the list by buying every needed fish that they can pay for.
pub spec fn grabbing_wins(market: Market) -> Bool {
  decreases market.auction.crates.size - market.turn()

  if market.status() != :playing { return market.status() == :won }
  if market.needs(market.fish_on_block()) and market.after(:buy) is some(next) {
    return grabbing_wins(next)
  }

  market.after(:pass) is some(next) and grabbing_wins(next)
}

// Whether the cook fills the list by buying a needed fish only when there's none to spare.
pub spec fn waiting_wins(market: Market) -> Bool {
  decreases market.auction.crates.size - market.turn()

  if market.status() != :playing { return market.status() == :won }
  fish = market.fish_on_block()
  later = market.auction.crates[market.turn() + 1..].count(each => each == fish)
  is_last_chance = later < market.crates_needed(fish)
  if is_last_chance and market.after(:buy) is some(next) { return waiting_wins(next) }

  market.after(:pass) is some(next) and waiting_wins(next)
}

pub fn wins(market: Market, plan: [Move]) -> Bool {
  claim result == is_winning(market, plan)

  if market.status() != :playing { return market.status() == :won }
  move = plan.first() else return false
  next = market.after(move) else return false
  wins(next, plan[1..])
}

// Whether a rival's purse makes a difference to a plan that wins.
pub fn depends_on_purse(market: Market, plan: [Move], seat: Size) -> Bool {
  require seat < market.auction.rivals.size

  claim result == purse_matters(market, plan, seat)

  not wins(market.with_deep_purse(seat), plan)
}

// Returns a plan that wins, or none if there isn't one. It ends with the purchase that wins.
pub fn find_plan(market: Market) -> List<Move>? {
  decreases (market.auction.crates.size - market.turn(), 1)

  claim if result is some(found) { is_winning(market, found) }
  claim if result is none {
    every plan: List<Move> { not is_winning(market, plan) }
  }

  match market.status() {
    :won => []
    :lost => none
    :playing => find_plan_from(market, :pass) else find_plan_from(market, :buy)
  }
}

fn find_plan_from(market: Market, move: Move) -> List<Move>? {
  require market.status() == :playing
  decreases (market.auction.crates.size - market.turn(), 0)

  claim if result is some(found) { is_winning(market, found) }
  claim if result is none {
    every other: List<Move> {
      if other.first() == move { not is_winning(market, other) }
    }
  }

  var plan = try find_plan(try market.after(move))
  plan.insert(0, move)
  plan
}

// The latest turn, up to the present one, from which the cook could win.
pub fn last_winnable_turn(market: Market) -> Size? {
  claim if result is some(turn) { turn <= market.turn() and is_winnable(market.as_of(turn)) }
  claim every later in 0..=market.turn() {
    if result is not some(turn) or later > turn { not is_winnable(market.as_of(later)) }
  }

  for turn in reverse 0..market.turn() + 1 {
    if find_plan(market.as_of(turn)) is not none { return turn }
  }

  none
}

// Plays out a plan that the cook can pay for.
pub fn follow(take market: Market, plan: [Move]) -> Market {
  claim result == outcome(old market, plan)

  for at, move in plan {
    invariant outcome(market, plan[at..]) == outcome(old market, plan)

    if not market.settle(move) { panic("the cook can pay for every move of the plan") }
  }

  market
}

// Whether a plan that wins is the only one: the other move at any of its crates loses.
pub fn is_only_plan(market: Market, plan: [Move]) -> Bool {
  claim if result { is_forced(market, plan) }

  if market.status() != :playing { return plan.is_empty() }
  move = plan.first() else return false
  next = market.after(move) else return false
  other: Move = if move == :buy { :pass } else { :buy }
  find_plan_from(market, other) is none and is_only_plan(next, plan[1..])
}

// How many series of passes, and buys that the cook can pay for, lead from here to a win or a loss.
pub spec fn play_count(market: Market) -> Int {
  decreases market.auction.crates.size - market.turn()

  claim result >= 1

  if market.status() != :playing { return 1 }
  passing = if market.after(:pass) is some(next) { play_count(next) } else { 0 }
  buying = if market.after(:buy) is some(next) { play_count(next) } else { 0 }
  passing + buying
}

// Counts the plays from here, and stops once it has reached the limit.
pub fn count_plays(market: Market, limit: Size) -> Size {
  decreases market.auction.crates.size - market.turn()

  claim result == min(play_count(market), limit)

  if limit == 0 { return 0 }
  if market.status() != :playing { return 1 }
  var count = 0
  if market.after(:pass) is some(next) { count += count_plays(next, limit) }
  if market.after(:buy) is some(next) { count += count_plays(next, limit - count) }
  count
}

// Ways to shop without planning.
pub type Shortcut =
  | grab  // buy each needed fish at the first chance
  | wait  // buy a needed fish only when there's none to spare

pub fn shortcut_wins(market: Market, shortcut: Shortcut) -> Bool {
  decreases market.auction.crates.size - market.turn()

  claim if shortcut == :grab { result == grabbing_wins(market) }
  claim if shortcut == :wait { result == waiting_wins(market) }

  if market.status() != :playing { return market.status() == :won }
  is_due = shortcut == :grab or market.has_none_to_spare()
  is_buying = market.needs(market.fish_on_block()) and is_due and market.can_afford()
  next = market.after(if is_buying { :buy } else { :pass }) else panic("the move is affordable")
  shortcut_wins(next, shortcut)
}

// The moves that led to this market are a plan that wins, and no fewer of them would.
proof fn moves_made_win(ending: Market, turn: Size) {
  require ending.is_fairly_played(), ending.status() == :won, turn <= ending.turn()
  decreases ending.turn() - turn

  spec moves = ending.ledger.map(sale => market.move_of(sale))
  claim is_winning(ending.as_of(turn), moves[turn..])
  claim outcome(ending.as_of(turn), moves[turn..]) == ending
  claim every cut in turn..ending.turn() { not is_winning(ending.as_of(turn), moves[turn..cut]) }

  if turn < ending.turn() { moves_made_win(ending, turn + 1) }
}

// If only one plan wins, then whoever has won ends up just where that plan does.
pub proof fn every_win_is_the_solution(ending: Market, solution: [Move]) {
  require ending.is_fairly_played(), ending.status() == :won
  require is_winning(Market(ending.auction), solution), is_forced(Market(ending.auction), solution)

  claim ending == outcome(Market(ending.auction), solution)

  moves_made_win(ending, 0)

  // The moves that were made win, so they begin with the solution. No fewer would, so they end
  // there.
  prove solution == ending.ledger.map(sale => market.move_of(sale))
}

// If only one plan wins, then whoever can still win has followed that plan so far.
pub proof fn winnable_is_on_the_way(market: Market, plan: [Move], solution: [Move]) {
  require market.is_fairly_played(), is_winning(market, plan)
  require is_winning(Market(market.auction), solution), is_forced(Market(market.auction), solution)
  decreases market.auction.crates.size - market.turn()

  spec ending = outcome(Market(market.auction), solution)
  claim market.turn() <= ending.turn() and market == ending.as_of(market.turn())

  if market.status() == :won {
    every_win_is_the_solution(market, solution)
  } else if market.after(plan[0]) is some(next) {
    winnable_is_on_the_way(next, plan[1..], solution)
  }
}
