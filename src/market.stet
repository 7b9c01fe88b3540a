// An auction in progress. The ledger is the only state: purses and baskets are worked out from it.
import ./auction { Auction, Fish, Rival, deep_purse, opening_price }
import ./habits

pub type Buyer = cook | rival(Size)
pub type Move = buy | pass
pub type Status = playing | won | lost

// The price at which a rival takes a crate, or 0 if they let it go at any price.
pub type Bid = Int where 0 <= it <= opening_price

// One line of the ledger. A crate that nobody took has no buyer, and a price of 0.
pub data Sale { buyer: Buyer?, price: Bid, bids: List<Bid> }

pub type Market { pub readonly auction: Auction, pub readonly ledger: List<Sale> }
  // A crate has at most one line in the ledger, and a line has at most one buyer.
  claim @ledger.size <= @auction.crates.size

  // A line has a bid for each rival, and its buyer is someone at the auction.
  claim every sale in @ledger {
    sale.bids.size == @auction.rivals.size
      and if sale.buyer is some(:rival(seat)) { seat < @auction.rivals.size }
  }

  // No crate is given away, and nobody pays for one that went unsold.
  claim every sale in @ledger { (sale.buyer is none) == (sale.price == 0) }

  // Nobody has spent coins that they didn't have.
  claim paid(@ledger, :cook) <= @auction.purse
  claim every seat, rival in @auction.rivals { paid(@ledger, :rival(seat)) <= rival.purse }

spec fn charge(sale: Sale, buyer: Buyer) -> Int {
  if sale.buyer == buyer { sale.price } else { 0 }
}

pub spec fn move_of(sale: Sale) -> Move {
  if sale.buyer == :cook { :buy } else { :pass }
}

pub spec fn paid(ledger: [Sale], buyer: Buyer) -> Int { ledger.sum(sale => charge(sale, buyer)) }

pub fn Market.new(take auction: Auction) -> Market {
  claim result.auction == old auction and result.ledger.is_empty()

  Market { auction, ledger: [] }
}

// The position of the crate that's on the block, which is also how many have been settled.
pub fn Market.turn(self) -> Size { @ledger.size }

pub fn Market.has_crates(self) -> Bool { @turn() < @auction.crates.size }

pub fn Market.fish_on_block(self) -> Fish {
  require @has_crates()

  @auction.crates[@turn()]
}

pub fn Market.spent_by(self, buyer: Buyer) -> Int {
  @ledger.sum(sale => if sale.buyer == buyer { sale.price } else { 0 })
}

pub fn Market.cook_coins(self) -> Int {
  claim result == @auction.purse - paid(@ledger, :cook)

  @auction.purse - @spent_by(:cook)
}

pub fn Market.rival_coins(self, seat: Size) -> Int {
  require seat < @auction.rivals.size

  claim result == habits.coins_left(@auction, @ledger, seat)

  @auction.rivals[seat].purse - @spent_by(:rival(seat))
}

// How many crates of a fish the cook has bought.
spec fn Market.bought(self, fish: Fish) -> Int {
  range_list(0, @turn()).count(at => @ledger[at].buyer == :cook and @auction.crates[at] == fish)
}

// How many more crates of a fish the cook needs.
pub fn Market.crates_needed(self, fish: Fish) -> Size {
  claim result == max(@auction.list.count(each => each == fish) - @bought(fish), 0)

  var needed = @auction.list.count(each => each == fish)
  for at, sale in @ledger {
    if needed > 0 and sale.buyer == :cook and @auction.crates[at] == fish { needed -= 1 }
  }

  needed
}

// How many crates of a fish are still to be sold, counting the one on the block.
pub fn Market.crates_left(self, fish: Fish) -> Size {
  @auction.crates[@turn()..].count(each => each == fish)
}

pub fn Market.needs(self, fish: Fish) -> Bool {
  claim result == (@bought(fish) < @auction.list.count(each => each == fish))

  @crates_needed(fish) > 0
}

// Each kind of fish that the cook still needs, once, in the order of the list.
pub fn Market.missing_fish(self) -> List<Fish> {
  var missing = List<Fish>()
  for fish in @auction.list {
    if @needs(fish) { missing.push_unique(fish) }
  }

  missing
}

// Returns a fish that has fewer crates left than the cook needs.
pub fn Market.scarce_fish(self) -> Fish? {
  @auction.list.first_where(fish => @crates_left(fish) < @crates_needed(fish))
}

pub fn Market.status(self) -> Status {
  claim (result == :won)
    == every fish in @auction.list { @bought(fish) >= @auction.list.count(each => each == fish) }

  claim (result == :lost) == any fish in @auction.list {
    @bought(fish) + @auction.crates[@turn()..].count(each => each == fish)
      < @auction.list.count(each => each == fish)
  }

  // The player is never left in an auction that's undecided, with nothing to decide.
  claim if result == :playing { @has_crates() }

  if not @auction.list.any(fish => @needs(fish)) { return :won }
  if @scarce_fish() is none { :playing } else { :lost }
}

// How many crates a rival has been denied since they last bought one.
pub fn Market.denials(self, seat: Size) -> Size {
  require seat < @auction.rivals.size

  claim result == habits.times_denied(@ledger, seat)

  var count = 0
  for sale in @ledger {
    if sale.buyer == :rival(seat) { count = 0 } else if sale.bids[seat] > 0 { count += 1 }
  }

  count
}

pub fn Market.is_last_of_its_fish(self) -> Bool {
  require @has_crates()

  not @auction.crates[@turn() + 1..].has(@fish_on_block())
}

// Whether the cook needs the crate on the block, and every later one of its fish.
pub fn Market.has_none_to_spare(self) -> Bool {
  require @has_crates()

  @crates_left(@fish_on_block()) == @crates_needed(@fish_on_block())
}

// A rival's usual price for the crate on the block, moved by their temper, or 0 if they don't want
// it. It can be above the opening price, which is the most that anyone would really pay.
pub fn Market.wish(self, seat: Size) -> Int {
  require @has_crates(), seat < @auction.rivals.size

  claim result == habits.tempered_price(@auction, @ledger, seat)

  rival = @auction.rivals[seat]
  if rival.temper is :rash(price) and @denials(seat) > 0 { return price }
  usual = rival.usual_price(@fish_on_block()) else return 0
  match rival.temper {
    :steady | :rash(_) => usual
    :stubborn(step) => usual + step * @denials(seat)
    :anxious(extra) => if @is_last_of_its_fish() { usual + extra } else { usual }
    :jealous(step) => usual + step * @ledger.count(sale => sale.buyer == :cook)
  }
}

pub fn Market.bid(self, seat: Size) -> Bid {
  require @has_crates(), seat < @auction.rivals.size

  claim result == habits.printed_bid(@auction, @ledger, seat)
  claim result <= @rival_coins(seat)

  // A player who trusts the board isn't caught out. A rival with a coin never sits out a fish that
  // they want, and only a rash one who has been denied goes for a fish that they don't.
  spec is_wanted = @auction.rivals[seat].wants.any(want => want.fish == @fish_on_block())
  claim if is_wanted and @rival_coins(seat) > 0 { result > 0 }
  claim if not is_wanted and result > 0 {
    @auction.rivals[seat].temper is :rash(_)
      and any sale in @ledger { sale.bids[seat] > 0 and sale.buyer != :rival(seat) }
  }

  min(@wish(seat), min(@rival_coins(seat), opening_price))
}

// How the crate on the block sells if the cook passes. The price reaches the highest bid first, and
// a tie goes to the earlier seat.
pub fn Market.sale_if_passed(self) -> Sale {
  require @has_crates()

  claim result.bids.size == @auction.rivals.size
  claim every seat, bid in result.bids { bid == @bid(seat) and bid <= result.price }
  claim match result.buyer {
    none => result.price == 0
    some(:cook) => false
    some(:rival(seat)) => seat < result.bids.size
      and result.price == result.bids[seat] > 0
      and every earlier in 0..seat { result.bids[earlier] < result.price }
  }

  var sale = Sale { buyer: none, price: 0, bids: [] }
  for seat in 0..@auction.rivals.size {
    bid = @bid(seat)
    sale.bids.push(bid)
    if bid > sale.price {
      sale.buyer = :rival(seat)
      sale.price = bid
    }
  }

  sale
}

// The cook wins ties, so can wait until a rival reaches for the crate, or for the last coin.
pub fn Market.cook_price(self) -> Bid {
  require @has_crates()

  claim result >= 1 and every seat in 0..@auction.rivals.size { @bid(seat) <= result }
  claim result == 1 or any seat in 0..@auction.rivals.size { @bid(seat) == result }

  max(@sale_if_passed().price, 1)
}

pub fn Market.can_afford(self) -> Bool {
  require @has_crates()

  @cook_price() <= @cook_coins()
}

// Settles the crate on the block. Returns false if the cook tries to buy it and can't pay.
pub fn Market.settle(edit self, move: Move) -> Bool {
  require @has_crates()

  claim result == (move == :pass or (old self).cook_price() <= (old self).cook_coins())
  claim @auction == old @auction
  claim @ledger
    == if not result {
      old @ledger
    } else if move == :pass {
      old @ledger + [(old self).sale_if_passed()]
    } else {
      old @ledger
        + [Sale { ..(old self).sale_if_passed(), buyer: :cook, price: (old self).cook_price() }]
    }

  // Only the buyer pays.
  claim if result {
    sale = @ledger[@turn() - 1]
    @cook_coins() == (old self).cook_coins() - charge(sale, :cook)
      and every seat in 0..@auction.rivals.size {
        @rival_coins(seat) == (old self).rival_coins(seat) - charge(sale, :rival(seat))
      }
  }

  var sale = @sale_if_passed()
  if move == :buy {
    if not @can_afford() { return false }
    sale.buyer = :cook
    sale.price = @cook_price()
  }

  @ledger.push(sale)
  true
}

// The market after a move, or none if the cook can't pay for it.
pub fn Market.after(self, move: Move) -> Market? {
  require @has_crates()

  claim (result is not none) == (move == :pass or @cook_price() <= @cook_coins())
  claim if result is some(settled) {
    passed = @sale_if_passed()
    sale = if move == :pass {
      passed
    } else {
      Sale { ..passed, buyer: :cook, price: @cook_price() }
    }

    settled.auction == @auction and settled.ledger == @ledger + [sale]
  }

  var next = copy self
  if next.settle(move) { next } else { none }
}

// Takes back sales until the crate at this position is on the block again.
pub fn Market.rewind(edit self, turn: Size) {
  require turn <= @turn()

  claim @auction == old @auction and @ledger == (old @ledger)[..turn]

  @ledger.truncate(turn)
}

// The market as it was when the crate at this position came up.
pub fn Market.as_of(self, turn: Size) -> Market {
  require turn <= @turn()

  claim result.auction == @auction and result.ledger == @ledger[..turn]

  var earlier = copy self
  earlier.rewind(turn)
  earlier
}

// Whether every line of the ledger is what the cook's move led to, in an auction that wasn't over.
// This isn't one of Market's own claims, since it needn't hold after `with_deep_purse`.
pub spec fn Market.is_fairly_played(self) -> Bool {
  every at, sale in @ledger {
    @as_of(at).status() == :playing and @as_of(at).after(move_of(sale)) == @as_of(at + 1)
  }
}

// The same market, except that one rival now holds 999 coins. The sales so far stand as they are.
pub fn Market.with_deep_purse(self, seat: Size) -> Market {
  require seat < @auction.rivals.size

  claim result.rival_coins(seat) == 999 and result.ledger == @ledger
  claim result.auction == Auction { ..@auction, rivals: result.auction.rivals }
  claim result.auction.rivals.size == @auction.rivals.size
  claim every other, rival in result.auction.rivals {
    before = @auction.rivals[other]
    rival == if other == seat { Rival { ..before, purse: rival.purse } } else { before }
  }

  var auction = copy @auction
  auction.rivals[seat].purse = @spent_by(:rival(seat)) + deep_purse
  Market { auction, ledger: @ledger }
}

// Whatever is played next, rewinding to this crate brings back this very market.
pub fn rewinding_restores(market: Market, moves: [Move]) -> Bool {
  claim result

  var later = copy market
  for move in moves {
    if later.has_crates() { _ = later.settle(move) }
  }

  later.rewind(market.turn())
  later == market
}

pub proof fn purses_never_grow(market: Market, seat: Size, earlier: Size, later: Size) {
  require seat < market.auction.rivals.size, earlier <= later <= market.turn()

  claim market.as_of(earlier).rival_coins(seat) >= market.as_of(later).rival_coins(seat)
}
