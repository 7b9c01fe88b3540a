// The steps in drawing up a board that both series share. Every number has to keep its board, so
// no random draw may be added, dropped or moved, here or in the callers.
import random
import ./auction { Auction, Fish, Temper, Want }
import ./market { Market }
import ./plans

pub const names: List<Text> = [
  "Marta", "Otto", "Ines", "Bram", "Yuki", "Dara", "Pavel", "Nell", "Kofi",
]

// Every fish comes up, and a needed one with a crate to spare, so that there's always a choice.
pub fn draw_crates(edit rng: random.Rng, fish: [Fish], list: [Fish], count: Size) -> List<Fish> {
  var crates = fish + list
  while crates.size < count { crates.push(fish[rng.below(fish.size)]) }
  rng.shuffle(edit crates)
  crates
}

pub fn draw_wants(edit rng: random.Rng, fish: [Fish], count: Size) -> List<Want> {
  var wants = List<Want>()
  for wanted in rng.sample(fish, count) {
    wants.push(Want { fish: wanted, price: rng.between(4, 15) })
  }

  wants
}

// One of each kind other than steady.
pub fn draw_each_temper(edit rng: random.Rng) -> List<Temper> {
  [
    :stubborn(rng.between(2, 4)),
    :rash(rng.between(13, 18)),
    :anxious(rng.between(4, 8)),
    :jealous(rng.between(2, 4)),
  ]
}

// Cuts the cook's purse down to the least that can fill the list. Returns none if it can't be
// filled, or if there's a fish that no rival wants.
pub fn tighten(take auction: Auction) -> Auction? {
  if not auction.crates.all(fish => is_wanted(auction, fish)) { return none }
  auction.purse = try least_purse(auction)
  auction
}

fn is_wanted(auction: Auction, fish: Fish) -> Bool {
  auction.rivals.any(rival => rival.usual_price(fish) is not none)
}

// The smallest purse that can fill the list, or none if even the auction's own can't.
fn least_purse(take auction: Auction) -> Int? {
  var least: Int? = none
  loop {
    decreases auction.purse

    start = Market(copy auction)
    plan = plans.find_plan(start) else return least
    bill = plans.follow(start, plan).spent_by(:cook)
    least = bill
    auction.purse = bill - 1
  }
}
