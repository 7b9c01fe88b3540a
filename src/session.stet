// One sitting at the game. It takes commands and returns what to print, and uses no ports.
import ./banquets
import ./commands { Command }
import ./drafts
import ./generator
import ./help
import ./hint_rules
import ./hints
import ./levels
import ./market { Market, Move }
import ./offers { Number, Offer, Series }
import ./plans
import ./screen

pub type Session { number: Number, offer: Offer, market: Market }
  // The player is in the auction that was checked, and every sale in it has followed the rules.
  claim @market.auction == @offer.auction
  claim @market.is_fairly_played()
  claim if @offer.series == :banquet { banquets.is_deep(@offer) }

  // The winning moves would fail if any one rival who explains the win had started with 999 coins.
  claim every moment in @offer.explained_overspends() {
    plans.purse_matters(Market(@offer.auction), @offer.solution, moment.seat)
  }

pub fn Session.new(series: Series, number: Number) -> Session {
  claim result.offer.series == series and result.number == number
  claim result.offer == generator.offer(series, number)
  claim result.market.ledger.is_empty()

  offer = generator.offer(series, number)
  Session { number, market: Market(offer.auction), offer }
}

pub fn Session.overview(self) -> Text {
  title = match @offer.series {
    :auction => "=== Auction {@number}: {levels.level_of(@number).title} ==="
    :banquet => "=== Banquet {@number} ==="
  }

  "{title}\n{screen.board(@market)}\n\n{@prompt()}"
}

spec fn Session.has_moved(self, before: Session, market: Market) -> Bool {
  @number == before.number and @offer == before.offer and @market == market
}

// Returns the answer to a command, or none if the player is leaving.
pub fn Session.respond(edit self, command: Command) -> Text? {
  // Every command is answered. Only generating another auction can panic, and the recursions go no
  // deeper than there are crates.
  claim terminates
  claim never panics except [generator.offer, drafts.least_purse, plans.follow, "deep recursion"]

  // That list excuses a function whoever calls it, so the other commands mustn't call them at all.
  claim if command is not (:next | :auction(_) | :banquet(_)) {
    generator.offer never called and drafts.least_purse never called and plans.follow never called
  }

  // A hint changes nothing and tells the truth. A winner is just told of the win again.
  claim if command is :hint | :hint_more { self == old self }
  claim if command is :hint | :hint_more and @market.status() == :won { result == @prompt() }
  claim if command == :hint and @market.status() != :won {
    result is some(text) and hint_rules.is_true_hint(@offer, @market, text)
  }

  claim if command == :hint_more and @market.status() != :won {
    result is some(text) and hint_rules.is_true_hint_more(@offer, @market, text)
  }

  claim (result is none) == (command == :quit)

  // Each command does this to the session, and nothing else.
  spec sold = (old self).market.turn()
  claim match command {
    :moves(moves) => @has_moved(old self, plans.after_line(old @market, moves))
    :undo if sold > 0 => @has_moved(old self, (old @market).as_of(sold - 1))
    :rewind(crate) if 1 <= crate <= sold => @has_moved(old self, (old @market).as_of(crate - 1))
    :next if old @number < Int.max_value() => self == Session(old @offer.series, old @number + 1)
    :auction(number) => self == Session(:auction, number)
    :banquet(number) => self == Session(:banquet, number)
    else => self == old self
  }

  match command {
    :moves(moves) => @play(moves)
    :look => @prompt()
    :board => @overview()
    :ledger => screen.ledger(@market)
    :undo => @rewind(@market.turn())
    :rewind(crate) => @rewind(crate)
    :hint | :hint_more if @market.status() == :won => @prompt()
    :hint => hints.hint(@offer, @market)
    :hint_more => hints.hint_more(@offer, @market)
    :next => {
      number = @number.checked_add(1) else return "This is the very last {@offer.series}."
      @open(@offer.series, number)
    }
    :auction(number) => @open(:auction, number)
    :banquet(number) => @open(:banquet, number)
    :help => help.rules_and_commands
    :quit => none
  }
}

fn Session.open(edit self, series: Series, number: Number) -> Text {
  self = Session(series, number)
  @overview()
}

// Stops at a move that can't be made, since the rest were planned to follow it.
fn Session.play(edit self, moves: [Move]) -> Text {
  claim @has_moved(old self, plans.after_line(old @market, moves))

  var report = ""
  for at, move in moves {
    invariant @market.auction == @offer.auction and @market.is_fairly_played()
    invariant plans.after_line(@market, moves[at..]) == plans.after_line(old @market, moves)

    if @market.status() != :playing {
      report.add("There's nothing more to decide.\n")
      break
    }

    if not @market.settle(move) {
      report.add("You can't pay for crate {@market.turn() + 1}, so it's still on the block.\n")
      break
    }

    report.add("{screen.last_sale(@market)}\n")
  }

  "{report}\n{@prompt()}"
}

fn Session.rewind(edit self, crate: Int) -> Text {
  sold = @market.turn()
  if sold == 0 { return "You're already at the first crate." }
  if not (1 <= crate <= sold) {
    return "You can rewind to a crate that has gone, up to crate {sold}."
  }

  @market.rewind(crate - 1)
  "Back to crate {crate}.\n\n{@prompt()}"
}

fn Session.prompt(self) -> Text {
  if @market.scarce_fish() is some(fish) {
    return "{screen.shortage(@market, fish)}\nType rewind to try another plan, or ask for a hint."
  }

  if @market.status() == :playing { return screen.block(@market) }

  // An offer has only one plan that wins, so its overspends are the ones that the player brought
  // about.
  proof plans.every_win_is_the_solution(@market, @offer.solution)
  explanations = @offer.explained_overspends().map(moment => screen.overspend(@market, moment))
  """
    {explanations.join("\n\n")}
    Your list is complete, with {screen.coins(@market.cook_coins())} to spare. Dinner is served!
    Type next for another {@offer.series}.
    """
}

// A player who does what a losing hint says can win again.
pub fn rewinding_rescues(take game: Session, crate: Int) -> ProofOnly<Bool> {
  proved require crate >= 1 and plans.slipped_away_at(game.market, crate - 1)

  claim result

  _ = game.respond(:rewind(crate))
  proof_only(plans.is_winnable(game.market))
}
