import ./reader { Model, check_explanation, check_ledger, read_board }
import ./samples { each_early_number, each_redrawn_number }

// Asks for both hints at every position that play can reach, and compares them with the model's.
// `last_chance` is the latest crate before this one from which the model could win.
fn compare_all_hints(
  edit game: Session,
  model: Model,
  explained: [(Text, Text)],
  last_chance: Int,
) {
  hint = answer(edit game, "hint")
  more = answer(edit game, "hint more")
  if game.market.status() == :won {
    expect more == hint
    return
  }

  var crate = last_chance
  if model.winning_plans().first() is some(plan) {
    crate = model.sales.size + 1
    named = model.rival_to_watch(plan, explained.map(((name, _)) => name))
    advice = named.map(name => " Watch {name}'s purse.")
    expect hint == "You can still win from here.{advice else ""}"

    target = if named is some(name) { model.target_for(name, explained) } else { none }
    expect more == "{hint}\n{target else "There's no target for now."}"
  } else {
    expect hint
      == "No plan wins from here. It slipped away at crate {crate}, so type: rewind {crate}"
    expect more == hint
  }

  if game.market.status() == :lost { return }
  for move in Move.all {
    next = model.sell(move == :buy) else continue
    _ = game.respond(:moves([move]))
    compare_all_hints(edit game, next, explained, crate)
    _ = game.respond(:undo)
  }
}

test "wherever the player stands, a hint names a rival who matters, or the crate that lost it" {
  set_time_limit(120s)
  series = each(Series.all)
  var game = Session(series, each_early_number(series))
  model = read_board(screen.board(game.market))
  explained = model.explanations_told(model.winning_plans()[0], is_banquet: series == :banquet)
  compare_all_hints(edit game, model, explained, last_chance: 0)
}

// Compares the prompt with the model at every position that play can reach, won or lost too.
fn compare_all_prompts(edit game: Session, model: Model) {
  model.check_prompt(answer(edit game, ""))
  if model.is_decided() { return }
  for move in Move.all {
    next = model.sell(move == :buy) else continue
    _ = answer(edit game, move.name)
    compare_all_prompts(edit game, next)
    _ = answer(edit game, "undo")
  }
}

test "every play of a banquet goes as its board says, and ends just when the model's does" {
  set_time_limit(120s)
  var game = Session(:banquet, each(1..=8))
  compare_all_prompts(edit game, read_board(screen.board(game.market)))
}

test "a winner is told of the overspends that the model finds" {
  set_time_limit(120s)
  series = each(Series.all)
  var game = Session(series, each_early_number(series))
  model = read_board(screen.board(game.market))
  explained = model.explanations_told(model.winning_plans()[0], is_banquet: series == :banquet)
  explanations = explained.map(((_, lines)) => lines)
  ending = game.respond(:moves(game.offer.solution)) else panic("a win doesn't end the game")
  expect ending.contains(" left.\n\n{explanations.join("\n\n")}\nYour list is complete")
  for lines in explanations { check_explanation(lines, screen.ledger(game.market)) }
}

test "a win isn't credited to a rival who made no difference" {
  set_time_limit(120s)
  series = each(Series.all)
  var game = Session(series, each_redrawn_number(series))
  model = read_board(screen.board(game.market))
  [plan] = model.winning_plans() else panic("just one plan wins")
  ending = game.respond(:moves(game.offer.solution)) else panic("a win doesn't end the game")
  credited = ending.lines()
    .filter_map(line => line.strip_prefix("You let ").map(rest => "{rest.cut(' ').0}"))
  expect not credited.is_empty()
  expect credited.filter(name => not model.purse_matters(name, plan)) == []
}

type Crate = Int where -1 <= it <= 15
type Step = moves(List<Move>) | solve | undo | rewind(Crate) | hint | hint_more | board | reopen
type Steps = List<Step> where it.size <= 20

fn answer(edit game: Session, line: Str) -> Text {
  game.respond(commands.parse(line)) else panic("only quit ends the game")
}

// Types the moves, and adds to the history those that the model can make.
fn type_moves(edit game: Session, edit history: List<Model>, moves: [Move]) {
  _ = answer(edit game, moves.map(move => move.name).join(" "))
  for move in moves {
    model = history[history.size - 1]
    if model.is_decided() { return }
    next = model.sell(move == :buy) else return
    history.push(next)
  }
}

// Auction 9 is the quickest to generate, and auction 12 has all four tempers.
test "whatever is typed, the block and the ledger show what the model has" (steps: Steps) {
  set_time_limit(120s)
  (series, number) = each((Series.auction, 9), (Series.auction, 12), (Series.banquet, 1))
  start = Session(series, number)
  var game = copy start, history: List<Model> = [read_board(screen.board(game.market))]
  for step in steps {
    match step {
      :moves(moves) => type_moves(edit game, edit history, moves)
      :solve => type_moves(
        edit game,
        edit history,
        start.offer.solution[min(history.size - 1, start.offer.solution.size)..],
      )
      :undo => {
        _ = answer(edit game, "undo")
        if history.size > 1 { history.truncate(history.size - 1) }
      }
      :rewind(crate) => {
        _ = answer(edit game, "rewind {crate}")
        if crate >= 1 { history.truncate(crate) }
      }
      :hint => _ = answer(edit game, "hint")
      :hint_more => _ = answer(edit game, "hint more")
      :board => expect answer(edit game, "board").contains(screen.board(start.market))
      :reopen => {
        expect answer(edit game, "{series} {number}") == start.overview()
        history.truncate(1)
      }
    }

    history[history.size - 1].check_prompt(answer(edit game, ""))
    check_ledger(answer(edit game, "ledger"), history)
  }
}
