import cli
import io
import ./commands
import ./help
import ./offers { Number, Series }
import ./session { Session }

// Let the Price Fall: a shopping puzzle at a falling-price fish auction.
data Options {
  auction: Number = 1,  // the auction to start with, from 1 up; later ones are harder
  banquet: Bool,  // start with the banquet of that number, which is longer and has a bigger list
}

Options is cli.Cli { auction as "AUCTION" }

fn play(series: Series, number: Number) {
  var game = Session(series, number), input = io.stdin()
  Console.print("{help.welcome}\n\n{game.overview()}")
  while input.read_line() is some(line) {
    command = commands.parse(line) catch mistake {
      Console.print(mistake.message)
      continue
    }

    Console.print(game.respond(command) else return)
  }
}

fn main() -> u8 {
  options = cli.read<Options>("pricefall") catch e { return cli.report(e) }
  series: Series = if options.banquet { :banquet } else { :auction }
  play(series, options.auction) catch e { return io.report(1, "pricefall: {e}") }
  0
}
