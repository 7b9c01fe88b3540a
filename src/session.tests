import ./reader { Model, read_board }

// Asks for a hint at every position that play can reach, and compares it with the model's.
// `last_chance` is the latest crate before this one from which the model could win.
fn compare_all_hints(edit game: Session, model: Model, first_choice: Str, last_chance: Int) {
  if game.market.status() == :won { return }

  hint = game.respond(:hint) else panic("a hint doesn't end the game")
  var crate = last_chance
  if model.winning_plans().first() is some(plan) {
    crate = model.sales.size + 1
    advice = model.rival_to_watch(plan, first_choice).map(name => " Watch {name}'s purse.")
    expect hint == "You can still win from here.{advice else ""}"
  } else {
    expect hint
      == "No plan wins from here. It slipped away at crate {crate}, so type: rewind {crate}"
  }

  if game.market.status() == :lost { return }
  for move in Move.all {
    next = model.sell(move == :buy) else continue
    _ = game.respond(:moves([move]))
    compare_all_hints(edit game, next, first_choice, crate)
    _ = game.respond(:undo)
  }
}

test "wherever the player stands, a hint names a rival who matters, or the crate that lost it" {
  set_time_limit(120s)
  var game = Session(each(1..=17))
  model = read_board(screen.board(game.market))
  (first_choice, _) = model.explain_win(model.winning_plans()[0])
  compare_all_hints(edit game, model, first_choice, last_chance: 0)
}

test "a winner is told of the overspend that the model finds" {
  set_time_limit(120s)
  var game = Session(each(1..=17))
  model = read_board(screen.board(game.market))
  (_, explanation) = model.explain_win(model.winning_plans()[0])
  answer = game.respond(:moves(game.offer.solution)) else panic("a win doesn't end the game")
  expect answer.contains("\n\n{explanation}\nYour list is complete")
}
