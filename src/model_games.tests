// Plays whole games beside the model in reader.tests, and compares every sale, block and
// explanation.
import ./auction { Auction, Price, Temper }
import ./generator
import ./market { Market, Move }
import ./overspends
import ./plans
import ./reader { Model, check_explanation, read_board }
import ./samples { after, each_early_number, each_redrawn_number, rival }
import ./screen

fn sales_of(market: Market) -> List<Text> {
  market.ledger.map(sale => match sale.buyer {
    none => "nobody {sale.price}"
    some(:cook) => "You {sale.price}"
    some(:rival(seat)) => "{market.auction.rivals[seat].name} {sale.price}"
  })
}

// Tries both moves at every crate, and returns whether the model can win from here.
fn compare_all_plays(market: Market, model: Model) -> Bool {
  expect sales_of(market) == model.sales
  expect [market.cook_coins()]
      + List.filled_by(model.purses().size - 1, seat => market.rival_coins(seat))
    == model.purses()
  expect (market.status() == :won) == model.missing.is_empty()

  var can_win = model.missing.is_empty()
  if not model.is_over() {
    model.check_block(screen.block(market))
    for move in Move.all {
      next = market.after(move)
      expected = model.sell(move == :buy)
      expect (next is none) == (expected is none)
      if next is some(real) and expected is some(modeled) and compare_all_plays(real, modeled) {
        can_win = true
      }
    }
  }

  expect (plans.find_plan(market) is not none) == can_win
  can_win
}

test "an offered auction plays as printed, and can be won" {
  set_time_limit(120s)
  number = if each(true, false) {
    each_early_number(:auction)
  } else {
    each_redrawn_number(:auction)
  }

  start = Market(generator.offer(:auction, number).auction)
  expect compare_all_plays(start, read_board(screen.board(start)))
}

// Few kinds of fish and small purses, so that rivals clash and run short.
type Kind = Int where 0 <= it <= 2
type Purse = Int where 0 <= it <= 40
type Kinds = List<Kind> where 1 <= it.size <= 7
data Drawn { purse: Purse, wants: List<(Kind, Price)>, temper: Temper }
type Rivals = List<Drawn> where 1 <= it.size <= 4
type Extras = List<Kind> where it.size <= 2  // more crates for the list, which may repeat a fish

fn drawn_auction(
  crates: Kinds,
  drawn: Rivals,
  purse: Purse,
  needs_two: Bool,
  extras: Extras,
) -> Auction {
  kinds = auction.Fish.all
  rivals = List.filled_by(
    drawn.size,
    seat => rival(
      "R{seat}",
      drawn[seat].purse,
      drawn[seat].wants.map(((kind, price)) => (kinds[kind], price)),
      drawn[seat].temper,
    ),
  )
  var list = kinds[..if needs_two { 2 } else { 1 }] + extras.map(kind => kinds[kind])
  list.sort_by(fish => Int(fish))
  Auction { crates: crates.map(kind => kinds[kind]), rivals, purse, list }
}

test "any auction plays as printed, offered or not" (
  crates: Kinds,
  drawn: Rivals,
  purse: Purse,
  needs_two: Bool,
  extras: Extras,
) {
  start = Market(drawn_auction(crates, drawn, purse, needs_two, each([], extras)))
  model = read_board(screen.board(start))
  _ = compare_all_plays(start, model)
  expect plans.shortcut_wins(start, :grab) == model.grabbing_wins()
  expect plans.shortcut_wins(start, :wait) == model.waiting_wins()
  expect plans.count_plays(start, limit: 200) == model.plays()
  if plans.find_plan(start) is some(plan) {
    expect plans.is_only_plan(start, plan) == (model.winning_plans().size == 1)
  }
}

test "any win by an overspend is explained by the ledger, and as the model does" (
  crates: Kinds,
  drawn: Rivals,
  purse: Purse,
  needs_two: Bool,
  extras: Extras,
) {
  start = Market(drawn_auction(crates, drawn, purse, needs_two, each([], extras)))
  model = read_board(screen.board(start))
  for plan in model.winning_plans() {
    ending = after(start.auction, plan.bytes.map(letter => if letter == 'b' {
      Move.buy
    } else {
      Move.pass
    }))

    explanations =
      overspends.find_overspends(ending).map(moment => screen.overspend(ending, moment))
    for lines in explanations { check_explanation(lines, screen.ledger(ending)) }
    expect explanations == model.explain_win(plan).map(((_, lines)) => lines)
  }
}
