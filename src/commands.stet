// Turns a line of input into a command.
import ./market { Move }
import ./offers { Number }

pub type Command =
  | moves(List<Move>)
  | undo
  | rewind(crate: Int)  // numbered from 1, as the player sees it
  | look                // at the crate on the block
  | board
  | ledger
  | hint
  | hint_more
  | next
  | auction(Number)
  | banquet(Number)
  | help
  | quit

pub table Mistake | message: Str {
  unknown         | "I don't know that command. Type help for the list."
  named_price     | "The price stops by itself at the last safe moment, so just type buy."
  bad_rewind      | "Type rewind to start over, or add a crate's number, as in: rewind 3"
  bad_auction     | "Type auction and a number from 1 up, as in: auction 7"
  bad_banquet     | "Type banquet and a number from 1 up, as in: banquet 3"
}

pub fn parse(line: [u8]) -> Command {
  text = line.lower_ascii().utf8_lossy()
  words = text.words().list()
  match words {
    [] => :look
    ["board"] => :board
    ["ledger"] => :ledger
    ["undo" | "u"] => :undo
    ["rewind" | "r" | "restart"] => :rewind(1)
    ["rewind" | "r", digits] => :rewind(digits.to_int() else fail Mistake.bad_rewind)
    ["rewind" | "r", ..] => fail Mistake.bad_rewind
    ["hint"] => :hint
    ["hint", "more"] => :hint_more
    ["next"] => :next
    ["auction", digits] => :auction(parse_number(digits) else fail Mistake.bad_auction)
    ["auction", ..] => fail Mistake.bad_auction
    ["banquet", digits] => :banquet(parse_number(digits) else fail Mistake.bad_banquet)
    ["banquet", ..] => fail Mistake.bad_banquet
    ["help" | "rules" | "?"] => :help
    ["quit" | "exit" | "q"] => :quit
    ["buy" | "b", price] if price.to_int() is not none => fail Mistake.named_price
    else => :moves(words.map(word => parse_move(word)))
  }
}

fn parse_number(digits: Str) -> Number? { Number.of(try digits.to_int()) }

fn parse_move(word: Str) -> Move {
  match word {
    "buy" | "b" => :buy
    "pass" | "p" => :pass
    else => fail Mistake.unknown
  }
}

expect parse("  Buy\t") == :moves([:buy])
expect parse("p b pass") == :moves([:pass, :buy, :pass])
expect parse(" ") == :look
expect parse("auction 7") == :auction(7)
expect parse("Banquet 3") == :banquet(3)
expect parse("r") == :rewind(1)
expect parse("rewind 3") == :rewind(3)
expect parse(each("rewind x", "rewind 1 2")) fails :bad_rewind
expect parse("  HINT   More ") == :hint_more
expect parse(each("hint 2", "hint more please", "more")) fails :unknown
expect parse("pass bye") fails :unknown
expect parse([0xff, 0]) fails :unknown
expect parse("buy 12") fails :named_price

expect parse(
  each(
    "auction",
    "auction 0",
    "auction -1",
    "auction x",
    "auction 1 2",
    "auction 9223372036854775808",
  )
) fails :bad_auction

expect parse(each("banquet", "banquet -1", "banquet 9223372036854775808")) fails :bad_banquet
