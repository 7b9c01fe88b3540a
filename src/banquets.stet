// Makes the banquets: longer auctions with a bigger list, and too many plays to try them all.
import ./auction { Auction, Fish, Price, Rival, Want }
import ./generator
import ./market { Market }
import ./offers { Offer }
import ./overspends
import ./plans

const min_plays = 200

// Whether a banquet has at least 200 plays, and two different rivals overspend in the one that
// wins.
pub spec fn is_deep(found: Offer) -> Bool {
  ending = plans.outcome(Market(found.auction), found.solution)
  plans.play_count(Market(found.auction)) >= 200
    and found.overspends.size >= 2
    and found.overspends[0].seat != found.overspends[1].seat
    and overspends.has_overspend(ending, found.overspends[0])
    and overspends.has_overspend(ending, found.overspends[1])
}

// A banquet has to pass every check that a head chef's auction does, and be deep too.
pub fn check(auction: Auction) -> Offer? {
  claim if result is some(found) {
    found.auction == auction and generator.takes_thought(found) and is_deep(found)
  }

  found = offers.check(auction) catch _flaw { return none }
  if found.overspends.size < 2 or not generator.is_interesting(found, :head_chef) { return none }
  if plans.count_plays(Market(auction), limit: min_plays) < min_plays { return none }
  found
}

// The owner chose this board.
pub fn first_banquet() -> Auction {
  Auction {
    crates: [
      :cod,
      :tuna,
      :squid,
      :crab,
      :squid,
      :sole,
      :tuna,
      :crab,
      :cod,
      :crab,
      :crab,
      :tuna,
      :crab,
      :squid,
    ],
    rivals: [
      Rival {
        name: "Nell",
        purse: 28,
        wants: wants([(:squid, 15), (:crab, 6), (:sole, 4)]),
        temper: :jealous(2),
      },
      Rival {
        name: "Otto",
        purse: 35,
        wants: wants([(:cod, 14), (:tuna, 10), (:squid, 9)]),
        temper: :stubborn(4),
      },
      Rival {
        name: "Marta",
        purse: 24,
        wants: wants([(:tuna, 13), (:crab, 6), (:sole, 14)]),
        temper: :rash(17),
      },
      Rival {
        name: "Kofi",
        purse: 33,
        wants: wants([(:tuna, 9), (:squid, 11), (:crab, 5)]),
        temper: :anxious(5),
      },
    ],
    purse: 35,
    list: [:crab, :crab, :crab, :squid, :tuna],
  }
}

fn wants(prices: [(Fish, Price)]) -> List<Want> {
  prices.map(((fish, price)) => Want { fish, price })
}
