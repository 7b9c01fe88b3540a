// One sitting at the game. It takes commands and returns what to print, and uses no ports.
import ./banquets
import ./commands { Command }
import ./generator { Number }
import ./help
import ./hints
import ./market { Market, Move }
import ./offers { Offer, Series }
import ./overspends { Overspend }
import ./plans
import ./screen

pub type Session { number: Number, offer: Offer, market: Market }
  // The player is in the auction that was checked, and every sale in it has followed the rules.
  claim @market.auction == @offer.auction
  claim @market.is_fairly_played()
  claim if @offer.series == :banquet { banquets.is_deep(@offer) }

  // The winning moves would fail if any one rival who explains the win had started with 999 coins.
  claim every moment in @offer.explained_overspends() {
    hints.purse_matters(Market(@offer.auction), @offer.solution, moment.seat)
  }

pub fn Session.new(series: Series, number: Number) -> Session {
  claim result.offer.series == series and result.number == number
  claim if series == :auction { result.offer == generator.offer(number) }
  claim if series == :banquet { result.offer == banquets.offer(number) }
  claim result.market.ledger.is_empty()

  offer = match series {
    :auction => generator.offer(number)
    :banquet => banquets.offer(number)
  }

  Session { number, market: Market(offer.auction), offer }
}

pub fn Session.overview(self) -> Text {
  title = match @offer.series {
    :auction => "=== Auction {@number}: {generator.level_of(@number).title} ==="
    :banquet => "=== Banquet {@number} ==="
  }

  "{title}\n{screen.board(@market)}\n\n{@prompt()}"
}

spec fn Session.has_moved(self, before: Session, market: Market) -> Bool {
  @number == before.number and @offer == before.offer and @market == market
}

// Returns the answer to a command, or none if the player is leaving.
pub fn Session.respond(edit self, command: Command) -> Text? {
  // Every command is answered. Only generating another auction can panic, and the recursions go no
  // deeper than there are crates.
  claim terminates
  claim never panics except [
    banquets.offer,
    generator.offer,
    generator.least_purse,
    generator.real_choices,
    plans.follow,
    "deep recursion",
  ]

  // That list excuses a function whoever calls it, so the other commands mustn't call them at all.
  claim if command is not (:next | :auction(_) | :banquet(_)) {
    banquets.offer never called
      and generator.offer never called
      and generator.least_purse never called
      and generator.real_choices never called
      and plans.follow never called
  }

  claim if command is :hint | :hint_more { self == old self }
  claim if command == :hint { result is some(text) and @is_true_hint(text) }
  claim if command == :hint_more { result is some(text) and @is_hint_with_target(text) }
  claim (result is none) == (command == :quit)

  // Each command does this to the session, and nothing else.
  spec sold = (old self).market.turn()
  claim match command {
    :moves(moves) => @has_moved(old self, plans.after_line(old @market, moves))
    :undo if sold > 0 => @has_moved(old self, (old @market).as_of(sold - 1))
    :rewind(crate) if 1 <= crate <= sold => @has_moved(old self, (old @market).as_of(crate - 1))
    :next if old @number < Int.max_value() => self == Session(old @offer.series, old @number + 1)
    :auction(number) => self == Session(:auction, number)
    :banquet(number) => self == Session(:banquet, number)
    else => self == old self
  }

  match command {
    :moves(moves) => @play(moves)
    :look => @prompt()
    :board => @overview()
    :ledger => screen.ledger(@market)
    :undo => @rewind(@market.turn())
    :rewind(crate) => @rewind(crate)
    :hint => @hint()
    :hint_more => @hint_with_target()
    :next => @open(
      @offer.series,
      @number.checked_add(1) else return "This is the very last {@offer.series}.",
    )
    :auction(number) => @open(:auction, number)
    :banquet(number) => @open(:banquet, number)
    :help => help.rules_and_commands
    :quit => none
  }
}

fn Session.open(edit self, series: Series, number: Number) -> Text {
  self = Session(series, number)
  @overview()
}

// Stops at a move that can't be made, since the rest were planned to follow it.
fn Session.play(edit self, moves: [Move]) -> Text {
  claim @has_moved(old self, plans.after_line(old @market, moves))

  var report = ""
  for at, move in moves {
    invariant @market.auction == @offer.auction and @market.is_fairly_played()
    invariant plans.after_line(@market, moves[at..]) == plans.after_line(old @market, moves)

    if @market.status() != :playing {
      report.add("There's nothing more to decide.\n")
      break
    }

    if not @market.settle(move) {
      report.add("You can't pay for crate {@market.turn() + 1}, so it's still on the block.\n")
      break
    }

    report.add("{screen.last_sale(@market)}\n")
  }

  "{report}\n{@prompt()}"
}

fn Session.rewind(edit self, crate: Int) -> Text {
  sold = @market.turn()
  if sold == 0 { return "You're already at the first crate." }
  if not (1 <= crate <= sold) {
    return "You can rewind to a crate that has gone, up to crate {sold}."
  }

  @market.rewind(crate - 1)
  "Back to crate {crate}.\n\n{@prompt()}"
}

// Whether a hint tells the truth, in the very words that the player reads.
spec fn Session.is_true_hint(self, text: Str) -> Bool {
  if @market.status() == :won { return text == @prompt() }
  if not plans.is_winnable(@market) {
    return any crate in 1..=@market.turn() {
      plans.slipped_away_at(@market, crate - 1)
        and text
          == "No plan wins from here. It slipped away at crate {crate}, so type: rewind {crate}"
    }
  }

  plan = plans.find_plan(@market) else return false
  seat = hints.rival_to_watch(@market, plan, @offer.explaining_seats())
    else return text == "You can still win from here."
  hints.is_worth_watching(@market, plan, seat)
    and text == "You can still win from here. Watch {@market.auction.rivals[seat].name}'s purse."
}

fn Session.hint(self) -> Text {
  claim @is_true_hint(result)

  if @market.status() == :won { return @prompt() }

  // The search for a winnable turn begins at the present, and goes back as far as the offer itself.
  prove @market.as_of(@market.turn()) == @market
  prove @market.as_of(0) == Market(@offer.auction)
  turn = plans.last_winnable_turn(@market) else panic("every offer can be won")
  if turn < @market.turn() {
    crate = turn + 1
    return "No plan wins from here. It slipped away at crate {crate}, so type: rewind {crate}"
  }

  plan = plans.find_plan(@market) else panic("this turn is winnable")
  seat = hints.rival_to_watch(@market, plan, favorites: @offer.explaining_seats())
    else return "You can still win from here."
  "You can still win from here. Watch {@market.auction.rivals[seat].name}'s purse."
}

// The seat of the rival whom a hint names, if it names one.
spec fn Session.watched_seat(self) -> Size? {
  if @market.status() == :won { return none }
  hints.rival_to_watch(@market, try plans.find_plan(@market), @offer.explaining_seats())
}

// The overspend that explains the win for the rival whom a hint names, unless its bargain has gone.
// After that their purse matters to some later crate, and the old figures would mislead.
fn Session.target(self) -> Overspend? {
  claim if result is some(named) { @offer.explained_overspends().has(named) }
  claim every moment in @offer.explained_overspends() {
    (result == moment) == (@watched_seat() == moment.seat and moment.bargain >= @market.turn())
  }

  // The player is never given a deadline that has passed, or a target when they can't win.
  claim if result is some(named) {
    named.bargain >= @market.turn() and plans.is_winnable(@market)
  }

  // A purse is never below its target, since the player is on the way to the offer's ending.
  claim if result is some(named) {
    @market.rival_coins(named.seat) >= @offer.ending.as_of(named.bargain).rival_coins(named.seat)
  }

  plan = try plans.find_plan(@market)
  seat = try hints.rival_to_watch(@market, plan, favorites: @offer.explaining_seats())
  moment = try @offer.explained_overspends().first_where(moment => moment.seat == seat)
  if moment.bargain < @market.turn() { return none }

  proof plans.winnable_is_on_the_way(@market, plan, @offer.solution)
  proof market.purses_never_grow(@offer.ending, moment.seat, @market.turn(), moment.bargain)
  moment
}

// Whether the text is the plain hint, and then just one line while there's a win to play for.
spec fn Session.is_hint_with_target(self, text: Str) -> Bool {
  if @market.status() == :won or not plans.is_winnable(@market) { return text == @hint() }

  moment = @target() else return text == "{@hint()}\nThere's no target for now."
  name = @market.auction.rivals[moment.seat].name
  coins = @offer.ending.as_of(moment.bargain).rival_coins(moment.seat)
  coins_now = @market.rival_coins(moment.seat)
  crate = moment.bargain + 1

  // The player is told to get a purse down only if it's too high, and that it's down only if it is.
  if coins_now > coins {
    return text == "{@hint()}\nGet {name} down to {screen.coins(coins)} by crate {crate}."
  }

  coins_now == coins
    and text
      == "{@hint()}\n{name} is already down to {screen.coins(coins)}, low enough for crate {crate}."
}

fn Session.hint_with_target(self) -> Text {
  claim @is_hint_with_target(result)

  if @market.status() == :won or plans.find_plan(@market) is none { return @hint() }
  moment = @target() else return "{@hint()}\nThere's no target for now."
  "{@hint()}\n{screen.target(@market, @offer.ending, moment)}"
}

fn Session.prompt(self) -> Text {
  if @market.scarce_fish() is some(fish) {
    return "{screen.shortage(@market, fish)}\nType rewind to try another plan, or ask for a hint."
  }

  if @market.status() == :playing { return screen.block(@market) }

  // An offer has only one plan that wins, so its overspends are the ones that the player brought
  // about.
  proof plans.every_win_is_the_solution(@market, @offer.solution)
  explanations = @offer.explained_overspends().map(moment => screen.overspend(@market, moment))
  """
    {explanations.join("\n\n")}
    Your list is complete, with {screen.coins(@market.cook_coins())} to spare. Dinner is served!
    Type next for another {@offer.series}.
    """
}

// A player who does what a losing hint says can win again.
pub fn rewinding_rescues(take game: Session, crate: Int) -> ProofOnly<Bool> {
  proved require crate >= 1 and plans.slipped_away_at(game.market, crate - 1)

  claim result

  _ = game.respond(:rewind(crate))
  proof_only(plans.is_winnable(game.market))
}

// However the player goes on to win, the rival has just the target's coins when its crate comes up,
// and the player buys that crate. The lines that explain the win give the same coins.
pub proof fn every_win_meets_the_target(game: Session, moment: Overspend, win: Market) {
  require game.target() == moment
  require win.auction == game.market.auction, win.is_fairly_played(), win.status() == :won

  spec coins = game.offer.ending.as_of(moment.bargain).rival_coins(moment.seat)
  claim moment.bargain < win.turn() and win.ledger[moment.bargain].buyer == :cook
  claim win.as_of(moment.bargain).rival_coins(moment.seat) == coins
  claim overspends.account_for(win, moment).coins_left == coins

  plans.every_win_is_the_solution(win, game.offer.solution)
}
