// Checks what's promised of every board that's offered, by the model in reader.tests.
import ./generator
import ./market { Market, Move }
import ./offers { Number, Series }
import ./reader { read_board }
import ./samples { each_early_number, each_redrawn_number }
import ./screen

fn letters(plan: [Move]) -> Text {
  plan.map(move => if move == :buy { "b" } else { "p" }).join("")
}

fn check_promises(series: Series, number: Number) {
  offer = generator.offer(series, number)
  auction = offer.auction
  board = screen.board(Market(auction))
  model = read_board(board)

  plan = letters(offer.solution)
  expect model.winning_plans() == [plan]
  expect not model.grabbing_wins()
  expect not model.waiting_wins()
  expect auction.rivals.all(rival => rival.temper == :steady)
    or not model.without_tempers().winning_plans().has(plan)
  expect model.with_rich_rivals().winning_plans().is_empty()

  explained = model.explanations_told(plan, is_banquet: series == :banquet)
  for (name, _) in explained { expect model.purse_matters(name, plan) }

  if series == :banquet {
    expect (auction.crates.size, auction.rivals.size) == (14, 4)
    expect (auction.list.size, Set.of(auction.list).size) == (5, 3)
    for temper in ["stubborn", "rash", "anxious", "jealous"] {
      expect board.count(" {temper}: ") == 1
    }

    expect model.plays() >= 200
    expect explained.size >= 2
  }
}

test "the first boards of each series keep every promise" {
  set_time_limit(120s)
  series = each(Series.all)
  check_promises(series, each_early_number(series))
}

test "a board that replaces one whose win was wrongly credited keeps every promise" {
  set_time_limit(120s)
  series = each(Series.all)
  check_promises(series, each_redrawn_number(series))
}

test "the last banquet keeps every promise" {
  set_time_limit(120s)
  check_promises(:banquet, Int.max_value())
}

test "any banquet keeps every promise" (number: Number) {
  set_time_limit(120s)
  check_promises(:banquet, number)
}
