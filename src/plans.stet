// Searches for ways to win. A plan is a move for each crate, from the one on the block onward.
import ./market { Market, Move }

// Whether the moves, made in order, are all paid for and fill the cook's list.
pub fn wins(market: Market, plan: [Move]) -> Bool {
  if market.status() != :playing { return market.status() == :won }
  move = plan.first() else return false
  next = market.after(move) else return false
  wins(next, plan[1..])
}

// Returns a plan that wins, or none if there isn't one. It ends with the purchase that wins.
pub fn find_plan(market: Market) -> List<Move>? {
  match market.status() {
    :won => []
    :lost => none
    :playing => find_plan_from(market, :pass) else find_plan_from(market, :buy)
  }
}

fn find_plan_from(market: Market, move: Move) -> List<Move>? {
  require market.status() == :playing

  var plan = try find_plan(try market.after(move))
  plan.insert(0, move)
  plan
}

// The latest turn, up to the present one, from which the cook could win.
pub fn last_winnable_turn(market: Market) -> Size? {
  var earlier = copy market
  while find_plan(earlier) is none {
    if earlier.turn() == 0 { return none }
    earlier.rewind(earlier.turn() - 1)
  }

  earlier.turn()
}

// Plays out a plan that the cook can pay for.
pub fn follow(take market: Market, plan: [Move]) -> Market {
  for move in plan {
    if not market.settle(move) { panic("the cook can pay for every move of the plan") }
  }

  market
}

// Whether a plan that wins is the only one: the other move at any of its crates loses.
pub fn is_only_plan(market: Market, plan: [Move]) -> Bool {
  if market.status() != :playing { return true }
  move = plan.first() else return false
  next = market.after(move) else return false
  other: Move = if move == :buy { :pass } else { :buy }
  find_plan_from(market, other) is none and is_only_plan(next, plan[1..])
}

// Ways to shop without planning.
pub type Shortcut =
  | grab  // buy each needed fish at the first chance
  | wait  // buy each needed fish from its last crate

pub fn shortcut_wins(market: Market, shortcut: Shortcut) -> Bool {
  if market.status() != :playing { return market.status() == :won }
  is_due = shortcut == :grab or market.is_last_of_its_fish()
  is_buying = market.needs(market.fish_on_block()) and is_due and market.can_afford()
  next = market.after(if is_buying { :buy } else { :pass }) else panic("the move is affordable")
  shortcut_wins(next, shortcut)
}
