import ./reader { Model, read_board }

// Asks for a hint at every position that play can reach, and compares it with the model's.
fn compare_all_hints(edit game: Session, model: Model, first_choice: Str) {
  if game.market.status() == :won { return }

  hint = game.respond(:hint) else panic("a hint doesn't end the game")
  if model.winning_plans().first() is some(plan) {
    advice = model.rival_to_watch(plan, first_choice).map(name => " Watch {name}'s purse.")
    expect hint == "You can still win from here.{advice else ""}"
  } else {
    expect hint.starts_with("No plan wins from here.")
  }

  if game.market.status() == :lost { return }
  for move in Move.all {
    next = model.sell(move == :buy) else continue
    _ = game.respond(:moves([move]))
    compare_all_hints(edit game, next, first_choice)
    _ = game.respond(:undo)
  }
}

test "wherever the player stands, a hint names a rival only if their purse matters" {
  set_time_limit(120s)
  var game = Session(each(1..=17))
  first_choice = game.offer.auction.rivals[game.offer.overspend.seat].name
  compare_all_hints(edit game, read_board(screen.board(game.market)), first_choice)
}
