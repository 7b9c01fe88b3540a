// Draws the banquets: longer auctions with a bigger list, and too many plays to try them all.
import random
import ./auction { Auction, Fish, Price, Rival, Want }
import ./drafts
import ./interest { is_interesting, takes_thought }
import ./market { Market }
import ./offers { Number, Offer }
import ./overspends
import ./plans

const crate_count = 14
const min_plays = 200

// Whether a banquet has at least 200 plays, and two different rivals overspend in the one that
// wins.
pub spec fn is_deep(found: Offer) -> Bool {
  ending = plans.outcome(Market(found.auction), found.solution)
  plans.play_count(Market(found.auction)) >= 200
    and found.overspends.size >= 2
    and found.overspends[0].seat != found.overspends[1].seat
    and overspends.has_overspend(ending, found.overspends[0])
    and overspends.has_overspend(ending, found.overspends[1])
}

// About one attempt in 50 succeeds, so even the unluckiest of all the numbers should need only some
// 2,300. That's what keeps every banquet within a few seconds, and it's easily lost: with poorer
// rivals, or fewer wants, hardly any draw has enough plays.
pub fn attempt(edit rng: random.Rng, number: Number) -> Offer? {
  claim if result is some(found) {
    found.series == :banquet and takes_thought(found) and is_deep(found)
  }

  if number == 1 { return check(first_banquet()) }

  var auction = try drafts.tighten(draw_banquet(edit rng))
  exact = try check(auction)

  // Spare coins keep the purse from giving away the bill, but they often let a second play win.
  auction.purse += rng.below(3)
  check(auction) else exact
}

fn draw_banquet(edit rng: random.Rng) -> Auction {
  fish = rng.sample(Fish.all, 4)

  // Three crates of one fish and two others, or two each of two fish and one other.
  list = fish[..3] + [fish[0], fish[rng.below(2)]]
  crates = drafts.draw_crates(edit rng, fish, list, crate_count)

  var tempers = drafts.draw_each_temper(edit rng)
  rng.shuffle(edit tempers)

  var rivals = List<Rival>()
  for seat, name in rng.sample(drafts.names, tempers.size) {
    prices = drafts.draw_wants(edit rng, fish, 3)
    rivals.push(Rival { name, purse: rng.between(28, 42), wants: prices, temper: tempers[seat] })
  }

  // `attempt` cuts this purse down.
  Auction { crates, rivals, purse: 60, list: list.sorted_by(each => Int(each)) }
}

// A banquet has to be fair and interesting, as any auction does, and deep too.
fn check(auction: Auction) -> Offer? {
  claim if result is some(found) {
    found.series == :banquet
      and found.auction == auction
      and takes_thought(found)
      and is_deep(found)
  }

  found = offers.check(:banquet, auction) catch _flaw { return none }
  if found.overspends.size < 2 or not is_interesting(found) { return none }
  if plans.count_plays(Market(auction), limit: min_plays) < min_plays { return none }
  found
}

// The owner chose this board.
fn first_banquet() -> Auction {
  Auction {
    crates: [
      :cod,
      :tuna,
      :squid,
      :crab,
      :squid,
      :sole,
      :tuna,
      :crab,
      :cod,
      :crab,
      :crab,
      :tuna,
      :crab,
      :squid,
    ],
    rivals: [
      Rival {
        name: "Nell",
        purse: 28,
        wants: wants([(:squid, 15), (:crab, 6), (:sole, 4)]),
        temper: :jealous(2),
      },
      Rival {
        name: "Otto",
        purse: 35,
        wants: wants([(:cod, 14), (:tuna, 10), (:squid, 9)]),
        temper: :stubborn(4),
      },
      Rival {
        name: "Marta",
        purse: 24,
        wants: wants([(:tuna, 13), (:crab, 6), (:sole, 14)]),
        temper: :rash(17),
      },
      Rival {
        name: "Kofi",
        purse: 33,
        wants: wants([(:tuna, 9), (:squid, 11), (:crab, 5)]),
        temper: :anxious(5),
      },
    ],
    purse: 35,
    list: [:crab, :crab, :crab, :squid, :tuna],
  }
}

fn wants(prices: [(Fish, Price)]) -> List<Want> {
  prices.map(((fish, price)) => Want { fish, price })
}
