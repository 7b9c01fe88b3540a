// Everything that the player reads about an auction. Each function returns whole lines, without
// the last newline, and crates are numbered from 1.
import unicode
import ./auction { Fish, Rival, Temper, opening_price }
import ./market { Buyer, Market }
import ./overspends { Overspend }

pub fn coins(amount: Int) -> Text { amount.with_noun("coin", "coins") }

// As in "cod, eel and crab".
fn listed(words: [Text]) -> Text {
  if words.size < 2 { return words.join("") }
  "{words[..words.size - 1].join(", ")} and {words[words.size - 1]}"
}

// What the cook still needs, as in "3 crab, squid and tuna".
fn shopping_list(market: Market) -> Text {
  listed(market.missing_fish().map(fish => {
    count = market.crates_needed(fish)
    if count > 1 { "{count} {fish}" } else { "{fish}" }
  }))
}

// As in "crate 4" or "crates 2, 4 and 6".
fn crate_numbers(positions: [Size]) -> Text {
  noun = if positions.size == 1 { "crate" } else { "crates" }
  "{noun} {listed(positions.map(at => "{at + 1}"))}"
}

// The columns that aren't listed as words hold numbers, and are aligned to the right.
fn indented_table(rows: [List<Text>], word_columns: [Int]) -> Text {
  width = rows.map(row => row.size).max() else return ""
  alignments = List.filled_by(width, column => if word_columns.has(column) {
    unicode.Align.left
  } else {
    unicode.Align.right
  })

  unicode.format_table(rows, alignments).lines().map(line => "  {line}").join("\n")
}

// Everything there is to know about the auction: the list, the crates, and each rival's habits.
pub fn board(market: Market) -> Text {
  auction = market.auction
  var rows: List<List<Text>> = [["Crate", "Fish"] + auction.rivals.map(rival => rival.name)]
  for at, fish in auction.crates {
    label = if auction.list.has(fish) { "{fish} *" } else { "{fish}" }
    rows.push(["{at + 1}", label] + auction.rivals.map(rival => price_cell(rival, fish)))
  }

  [
    "You start with {coins(auction.purse)}. Your list (*): {shopping_list(Market(auction))}.",
    "",
    "The crates in order, and the price at which each rival usually takes one:",
    indented_table(rows, [1]),
    "",
    "What the rivals start with, and their tempers:",
    indented_table(
      auction.rivals.map(rival => [rival.name, coins(rival.purse), habit(rival.temper)]),
      [0, 2],
    ),
    small_print(auction.rivals),
  ].join("\n")
}

fn small_print(rivals: [Rival]) -> Text {
  ties = "Ties go to you, and then to the rivals in this order."
  if not rivals.any(rival => rival.temper is :stubborn(_) | :rash(_)) { return ties }
  "{ties}\nA rival is denied when they bid on a crate, and you or another rival get it."
}

fn price_cell(rival: Rival, fish: Fish) -> Text {
  if rival.usual_price(fish) is some(price) { "{price}" } else { "-" }
}

fn habit(temper: Temper) -> Text {
  match temper {
    :steady => "steady: keeps to the usual prices"
    :stubborn(step) => "stubborn: +{step} for each crate denied, until they buy one"
    :rash(price) => "rash: once denied, bids {price} on ANY fish until they buy one"
    :anxious(extra) => "anxious: +{extra} on the last crate of a fish"
    :jealous(step) => "jealous: +{step} for each crate that you have bought"
  }
}

// The crate on the block: where each rival stands, how far the price falls, and the cook's choice.
pub fn block(market: Market) -> Text {
  require market.has_crates()

  fish = market.fish_on_block()
  note = if not market.needs(fish) {
    ""
  } else if market.is_last_of_its_fish() {
    ", on your list, and the last one"
  } else if market.has_none_to_spare() {
    ", on your list, and none to spare"
  } else {
    ", on your list"
  }

  var rows = List<List<Text>>()
  for seat, rival in market.auction.rivals {
    rows.push([rival.name, coins(market.rival_coins(seat)), stance(market, seat)])
  }

  price = market.cook_price()
  var fall = ""
  for called in reverse price..=opening_price { fall.add(" {called}") }

  taker = if market.sale_if_passed().buyer is some(buyer) {
    "{buyer_name(market, buyer)} reaches for it."
  } else {
    "Nobody stirs."
  }

  choice = if market.can_afford() {
    "Buy at {price}, or pass?"
  } else {
    "You can't pay {price}, so pass."
  }

  [
    "Crate {market.turn() + 1} of {market.auction.crates.size}: {fish}{note}",
    indented_table(rows, [0, 2]),
    " {fall}!",
    "{taker} You have {coins(market.cook_coins())}, and need {shopping_list(market)}.",
    choice,
  ].join("\n")
}

// A rival's bid, and why it isn't their usual price.
fn stance(market: Market, seat: Size) -> Text {
  require market.has_crates(), seat < market.auction.rivals.size

  rival = market.auction.rivals[seat]
  wish = market.wish(seat)
  bid = market.bid(seat)
  if wish == 0 { return "doesn't want it" }
  if bid == 0 { return "wants it, but is broke" }

  is_moved = rival.usual_price(market.fish_on_block()) != wish
  mood = if is_moved { " ({temper_name(rival.temper)})" } else { "" }
  if bid == wish {
    "bids {bid}{mood}"
  } else if bid == opening_price {
    "bids {bid}, the opening price{mood}"
  } else {
    "bids {bid}, all they have, but would pay {min(wish, opening_price)}{mood}"
  }
}

table temper_name(temper: Temper) -> Str {
  :steady      => "steady"
  :stubborn(_) => "stubborn"
  :rash(_)     => "rash"
  :anxious(_)  => "anxious"
  :jealous(_)  => "jealous"
}

fn buyer_name(market: Market, buyer: Buyer) -> Text {
  match buyer {
    :cook => "You"
    :rival(seat) => market.auction.rivals[seat].name
  }
}

// Every sale so far, with each buyer's coins after it.
pub fn ledger(market: Market) -> Text {
  auction = market.auction
  var rows: List<List<Text>> = [
    ["Crate", "Fish", "Buyer", "Price", "You"] + auction.rivals.map(rival => rival.name),
    ["", "", "", ""] + purses(Market(auction)),
  ]

  for at, sale in market.ledger {
    (name, price) = if sale.buyer is some(buyer) {
      (buyer_name(market, buyer), "{sale.price}")
    } else {
      ("nobody", "-")
    }

    rows.push(["{at + 1}", "{auction.crates[at]}", name, price] + purses(market.as_of(at + 1)))
  }

  "The ledger, with everyone's coins after each sale:\n{indented_table(rows, [1, 2])}"
}

fn purses(market: Market) -> List<Text> {
  var cells: List<Text> = ["{market.cook_coins()}"]
  for seat in 0..market.auction.rivals.size { cells.push("{market.rival_coins(seat)}") }
  cells
}

// Announces the sale that has just been settled.
pub fn last_sale(market: Market) -> Text {
  require market.turn() > 0

  at = market.turn() - 1
  sale = market.ledger[at]
  crate = "crate {at + 1} ({market.auction.crates[at]})"
  match sale.buyer {
    none => "Nobody takes {crate}. The gulls get it."
    some(:cook) => "You take {crate} at {sale.price}, and have {coins(market.cook_coins())} left."
    some(:rival(seat)) => "{market.auction.rivals[seat].name} takes {crate} at {sale.price}, and has {coins(market.rival_coins(seat))} left."
  }
}

// Tells a loser which fish has too few crates left.
pub fn shortage(market: Market, fish: Fish) -> Text {
  needed = market.crates_needed(fish)
  match market.crates_left(fish) {
    0 => "The last {fish} has gone, and you needed it."
    1 => "Only 1 crate of {fish} is left, and you need {needed}."
    left => "Only {left} crates of {fish} are left, and you need {needed}."
  }
}

// Tells a winner where all of the rival's coins went.
pub fn overspend(market: Market, moment: Overspend) -> Text {
  proved require market.is_fairly_played() and overspends.has_overspend(market, moment)

  name = market.auction.rivals[moment.seat].name
  account = overspends.account_for(market, moment)
  var text = "You let {name} have crate {moment.lure + 1} at {market.ledger[moment.lure].price}.\n"
  if not account.other_crates.is_empty() {
    crates = crate_numbers(account.other_crates)
    text.add("{name} also spent {coins(account.other_spending)} on {crates}.\n")
  }

  paid = "the {market.ledger[moment.bargain].price} that you paid for crate {moment.bargain + 1}"
  "{text}That left {name} {coins(account.coins_left)}, too few to top {paid}."
}
