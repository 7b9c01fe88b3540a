// A player's-eye model of the game. It knows only what the board prints and what the help says, and
// calls none of the game's code: it keeps running purses, and calls out each price in turn.

data Bidder {
  name: Text,
  coins: Int,
  prices: List<Int?>,  // one for each crate
  temper: Text,
  amount: Int,  // the number in the temper's description
  denied: Int = 0,
}

pub data Model {
  fish: List<Text>,
  bidders: List<Bidder>,
  coins: Int,
  missing: List<Text>,  // a fish for each crate that's still needed
  crates_bought: Int = 0,
  sales: List<Text> = [],  // such as "Otto 10", "You 4" or "nobody 0"
}

pub fn read_board(board: Str) -> Model {
  [intro, crates, rivals] = board.split_text("\n\n").list() else panic("a board has three parts")
  rows = crates.lines()[2..].map(line => line.words().map(word => "{word}"))
  names = crates.lines()[1].words().list()[2..]

  var bidders = List<Bidder>()
  for seat, name in names {
    words = rivals.lines()[seat + 1].words().list()
    expect words[0] == name
    bidders.push(Bidder {
      name,
      coins: first_number(words[1..]),
      prices: rows.map(row => row[row.size - names.size + seat].to_int()),
      temper: words[3],
      amount: if words[3] == "steady:" { 0 } else { first_number(words[4..]) },
    })
  }

  list = intro.cut(':').1 else panic("the list follows a colon")
  Model {
    fish: rows.map(row => row[1]),
    bidders,
    coins: first_number(intro.words().list()),
    missing: read_list(list),
  }
}

// Reads "2 crab and tuna." as crab, crab and tuna.
fn read_list(list: Str) -> List<Text> {
  var crates = List<Text>(), count = 1
  for word in list.words().filter(word => word != "and") {
    if word.to_int() is some(number) {
      expect number > 1
      count = number
    } else {
      crates.grow_by(count, "{word.trim_chars(ascii_set(",."))}")
      count = 1
    }
  }

  crates
}

fn first_number(words: [Str]) -> Int {
  words.filter_map(word => word.to_int()).first() else panic("there's a number")
}

// Whether the game has ended for the player: the list is full, or some fish has fewer crates left
// than the cook needs.
pub fn Model.is_decided(self) -> Bool {
  @missing.is_empty() or @missing.any(fish => @left(fish) < @needed(fish))
}

// Whether the list is full, or every crate has gone. A lost auction can be decided before it's
// over. The searches sell on until it's over, so that they don't rely on the rule for an early
// loss.
pub fn Model.is_over(self) -> Bool { @missing.is_empty() or @sales.size == @fish.size }

fn Model.needed(self, fish: Str) -> Int { @missing.count(other => other == fish) }

fn Model.left(self, fish: Str) -> Int { @fish[@sales.size..].count(other => other == fish) }

fn Model.would_take(self, bidder: Bidder, called: Int) -> Bool {
  at = @sales.size
  if called > bidder.coins { return false }
  if bidder.temper == "rash:" and bidder.denied > 0 { return called <= bidder.amount }
  var limit = bidder.prices[at] else return false
  if bidder.temper == "stubborn:" { limit += bidder.amount * bidder.denied }
  if bidder.temper == "jealous:" { limit += bidder.amount * @crates_bought }
  if bidder.temper == "anxious:" and @fish.find_last_where(fish => fish == @fish[at]) == at {
    limit += bidder.amount
  }

  called <= limit
}

fn Model.stopping_price(self) -> Int {
  var called = 25
  while called > 1 and not @bidders.any(bidder => @would_take(bidder, called)) { called -= 1 }
  called
}

fn Model.taker(self) -> Size? {
  called = @stopping_price()
  @bidders.find_where(bidder => @would_take(bidder, called))
}

// The model after the next crate has gone, or none if the cook wants it and can't pay.
pub fn Model.sell(self, cook_wants_it: Bool) -> Model? {
  called = @stopping_price()
  var next = copy self
  for seat, bidder in @bidders {
    if @would_take(bidder, 1) { next.bidders[seat].denied += 1 }
  }

  if cook_wants_it {
    if called > @coins { return none }
    next.coins -= called
    next.crates_bought += 1
    if @missing.find(@fish[@sales.size]) is some(at) { next.missing.remove(at) }
    next.sales.push("You {called}")
  } else if @taker() is some(seat) {
    next.bidders[seat].coins -= called
    next.bidders[seat].denied = 0
    next.sales.push("{@bidders[seat].name} {called}")
  } else {
    next.sales.push("nobody 0")
  }

  next
}

// Every way to fill the list, each as a string such as "pbppb".
pub fn Model.winning_plans(self) -> List<Text> {
  if @is_over() {
    return if @missing.is_empty() { [""] } else { [] }
  }

  var plans = List<Text>()
  for letter in ["b", "p"] {
    next = @sell(letter == "b") else continue
    for rest in next.winning_plans() { plans.push(letter + rest) }
  }

  plans
}

// How many ways there are to play on until the cook has won or lost.
pub fn Model.plays(self) -> Int {
  if @is_decided() { return 1 }
  [true, false].filter_map(is_buying => @sell(is_buying)).sum(next => next.plays())
}

pub fn Model.grabbing_wins(self) -> Bool {
  if @is_over() { return @missing.is_empty() }
  next = @sell(@missing.has(@fish[@sales.size])) else @sell(false) else panic("passing is free")
  next.grabbing_wins()
}

pub fn Model.waiting_wins(self) -> Bool {
  if @is_over() { return @missing.is_empty() }
  fish = @fish[@sales.size]
  is_buying = @missing.has(fish) and @left(fish) == @needed(fish)
  @sell(is_buying) is some(next) and next.waiting_wins()
}

pub fn Model.without_tempers(self) -> Model {
  Model { ..self, bidders: @bidders.map(bidder => Bidder { ..bidder, temper: "steady:" }) }
}

// The same auction, if the rivals never ran short.
pub fn Model.with_rich_rivals(self) -> Model {
  Model { ..self, bidders: @bidders.map(bidder => Bidder { ..bidder, coins: 1_000_000 }) }
}

// Whether the plan would fail if this rival had 999 coins now.
pub fn Model.purse_matters(self, name: Str, plan: Str) -> Bool {
  seat = @bidders.find_where(bidder => bidder.name == name) else panic("the rival is on the board")
  var imagined = copy self
  imagined.bidders[seat].coins = 999
  not imagined.is_won_by(plan)
}

// Whom a hint should name, if the plan is the rest of the winning moves.
pub fn Model.rival_to_watch(self, plan: Str, overspenders: [Text]) -> Text? {
  var named: Text? = none, most_coins = -1, mattering = List<Text>()
  for bidder in @bidders {
    if bidder.coins == 0 or not @purse_matters(bidder.name, plan) { continue }
    mattering.push(bidder.name)
    if bidder.coins > most_coins {
      named = bidder.name
      most_coins = bidder.coins
    }
  }

  overspenders.first_where(name => mattering.has(name)) else named
}

// Each rival who overspent on the way to a win, and the lines that say so. It gives each lured
// rival their coins back, and sees whether the price would have stopped any higher.
pub fn Model.explain_win(self, plan: Str) -> List<(Text, Text)> {
  var explained = List<(Text, Text)>(), waiting = List<Size>()  // The seats, as first lured.
  var model = copy self, lures = Map<Size, (Int, Int)>()        // By seat, a crate and its price.
  for at, letter in plan.bytes {
    price = model.stopping_price()
    is_chance = model.missing.has(@fish[at]) and price <= model.coins
    if is_chance and letter == 'p' and model.taker() is some(seat) {
      if not lures.has(seat) { waiting.push(seat) }
      lures[seat] = (at + 1, price)
    }

    for seat in copy waiting {
      (lure, lure_price) = lures.get(seat) else panic("the rival was lured")
      var refunded = copy model
      refunded.bidders[seat].coins += lure_price
      if is_chance and letter == 'b' and refunded.stopping_price() > price {
        lines = model.explain_purse(model.bidders[seat], lure, lure_price)
        explained.push((@bidders[seat].name, lines))
        waiting.retain(other => other != seat)
      }
    }

    model = model.sell(letter == 'b') else panic("the cook can pay for the plan")
  }

  explained
}

// Those that the winner is told of: all at a banquet, and otherwise just the first.
pub fn Model.explanations_told(self, plan: Str, is_banquet: Bool) -> List<(Text, Text)> {
  explained = @explain_win(plan)
  if is_banquet { explained } else { [explained[0]] }
}

// The line that `hint more` adds for a rival, read from the last of their lines in the explanation.
pub fn Model.target_for(self, name: Str, explained: [(Text, Text)]) -> Text? {
  (_, lines) = try explained.first_where(((other, _)) => other == name)
  last_line = lines.lines().last() else panic("an explanation has lines")
  numbers = last_line.words().filter_map(word => word.trim_chars(".").to_int())
  [left, _, crate] = numbers else panic("the last line has three numbers")
  if crate <= @sales.size { return none }
  if @bidders.any(bidder => bidder.name == name and bidder.coins == left) {
    return "{name} is already down to {in_coins(left)}, low enough for crate {crate}."
  }

  "Get {name} down to {in_coins(left)} by crate {crate}."
}

// Says where a rival's coins have gone, if the cook buys the crate on the block.
fn Model.explain_purse(self, bidder: Bidder, lure: Int, lure_price: Int) -> Text {
  name = bidder.name
  var others = List<Text>(), total = 0
  for at, sale in @sales {
    if at + 1 == lure or not sale.starts_with("{name} ") { continue }
    others.push("{at + 1}")
    total += first_number(sale.words().list())
  }

  var text = "You let {name} have crate {lure} at {lure_price}.\n"
  if others.pop() is some(last) {
    crates = if others.is_empty() {
      "crate {last}"
    } else {
      "crates {others.join(", ")} and {last}"
    }

    text.add("{name} also spent {in_coins(total)} on {crates}.\n")
  }

  text.add("That left {name} {in_coins(bidder.coins)}, too few to top the {@stopping_price()} ")
  text + "that you paid for crate {@sales.size + 1}."
}

fn in_coins(amount: Int) -> Text {
  if amount == 1 { "1 coin" } else { "{amount} coins" }
}

fn Model.is_won_by(self, plan: Str) -> Bool {
  var model = copy self
  for letter in plan.bytes { model = model.sell(letter == 'b') else return false }
  model.missing.is_empty()
}

pub fn Model.purses(self) -> List<Int> { [@coins] + @bidders.map(bidder => bidder.coins) }

// The first price at which a rival would take the crate on the block, or 0 if there's none.
fn Model.bid_of(self, bidder: Bidder) -> Int {
  for called in reverse 1..=25 {
    if @would_take(bidder, called) { return called }
  }

  0
}

// Checks the question that the player is asked, or what's said of an auction that has ended.
pub fn Model.check_prompt(self, prompt: Str) {
  if @missing.is_empty() {
    expect prompt.contains("Your list is complete, with {@coins} coin")
    return
  }

  if @missing.first_where(fish => @left(fish) < @needed(fish)) is some(short) {
    left = @left(short)
    crates = if left == 1 { "crate of {short} is" } else { "crates of {short} are" }
    expect prompt.starts_with(
      if left == 0 {
        "The last {short} has gone"
      } else {
        "Only {left} {crates} left, and you need {@needed(short)}.\n"
      }
    )
    return
  }

  @check_block(prompt)
}

// Checks what's printed about the crate on the block.
pub fn Model.check_block(self, block: Str) {
  at = @sales.size
  lines = block.lines()
  expect lines[0].starts_with("Crate {at + 1} of {@fish.size}: {@fish[at]}")
  expect lines[0].contains("on your list") == @missing.has(@fish[at])

  needed = @needed(@fish[at])
  expect lines[0].ends_with(", and none to spare") == (needed >= 2 and @left(@fish[at]) == needed)
  expect lines[lines.size - 2].cut_text(", and need ").1.map(list => read_list(list)) == @missing
  for seat, bidder in @bidders { @check_stance(bidder, lines[seat + 1]) }

  price = @stopping_price()
  taker = @taker().map(seat => "{@bidders[seat].name} reaches for it.") else "Nobody stirs."
  expect block.contains(" {price}!\n{taker} You have {@coins} coin")
  expect block.contains("Buy at {price}, or pass?") == (price <= @coins)
  expect block.ends_with("\nYou can't pay {price}, so pass.") == (price > @coins)

  // The block doesn't know whether the player has gone wrong, so it mustn't suggest going back.
  expect not block.contains("rewind") and not block.contains("undo")
}

// Every number in a rival's line has to be true: their coins, any bid, and if they're short, what
// they'd really bid with coins to spare.
fn Model.check_stance(self, bidder: Bidder, line: Str) {
  bid = @bid_of(bidder)
  rich_bid = @bid_of(Bidder { ..bidder, coins: 1_000_000 })
  var numbers: List<Int> = [bidder.coins]
  if bid > 0 { numbers.push(bid) }
  if 0 < bid < rich_bid { numbers.push(rich_bid) }

  expect line.words().first() == bidder.name
  expect line.words().filter_map(word => word.trim_chars(",").to_int()) == numbers
  expect line.contains(" bids {bid}") == (bid > 0)
  expect line.contains("doesn't want it") == (rich_bid == 0)
  expect line.contains("is broke") == (bid == 0 and rich_bid > 0)
}

// Checks a printed ledger, given the model at the start and after each sale.
pub fn check_ledger(ledger: Str, history: [Model]) {
  rows = ledger.lines()[2..].map(line => line.words().list().join(" "))
  expect rows.size == history.size
  for crate, model in history {
    purses = model.purses().map(coins => "{coins}").join(" ")
    if model.sales.last() is some(sale) {
      expect rows[crate]
        == "{crate} {model.fish[crate - 1]} {sale.replace("nobody 0", "nobody -")} {purses}"
    } else {
      expect rows[crate] == purses
    }
  }
}

// Checks the lines that explain a win against the printed ledger alone. Every number in them has to
// be the ledger's, and together they have to account for the rival's whole purse.
pub fn check_explanation(explanation: Str, ledger: Str) {
  lines = explanation.lines()
  name = lines[0].words().list()[2]
  numbers =
    lines.map(line => line.words().filter_map(word => word.trim_chars(ascii_set(",.")).to_int()))

  // Row 0 has just the purses at the start, and row N the sale of crate N and the purses after it.
  heading = ledger.lines()[1].words().list()
  rows = ledger.lines()[2..].map(line => line.words().list())
  column = heading.find(name) else panic("the rival is in the ledger")

  [lure, lure_price] = numbers[0] else panic("the first line has a crate and its price")
  expect rows[lure][2..4] == [name, "{lure_price}"]

  [left, paid, bargain] = numbers[lines.size - 1] else panic("the last line has three numbers")
  expect rows[bargain][2..4] == ["You", "{paid}"]
  expect rows[bargain - 1][column] == "{left}"
  expect left <= paid

  var also_spent = 0
  if lines.size > 2 {
    also_spent = numbers[1][0]
    crates = numbers[1][1..]
    expect lines.size == 3
    expect crates.all(crate => crate != lure and crate < bargain and rows[crate][2] == name)
    expect crates.sum(crate => first_number(rows[crate][3..])) == also_spent
  }

  expect rows[0][column - 4] == "{lure_price + also_spent + left}"
}
