import cli
import io
import ./commands
import ./generator { Number }
import ./session { Session }

// Let the Price Fall: a shopping puzzle at a falling-price fish auction.
data Options {
  auction: Number = 1,  // the auction to start with, from 1 up; later ones are harder
}

Options is cli.Cli { auction as "AUCTION" }

fn play(number: Number) {
  var game = Session(number), input = io.stdin()
  Console.print("{session.welcome}\n\n{game.overview()}")
  while input.read_line() is some(line) {
    command = commands.parse(line) catch mistake {
      Console.print(mistake.message)
      continue
    }

    Console.print(game.respond(command) else return)
  }
}

fn main() -> u8 {
  options = cli.read<Options>("pricefall") catch e { return cli.report(e) }
  play(options.auction) catch e { return io.report(1, "pricefall: {e}") }
  0
}
