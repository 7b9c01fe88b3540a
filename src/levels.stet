// Draws the numbered auctions, which get harder level by level.
import random
import ./auction { Auction, Fish, Rival, Temper }
import ./drafts
import ./interest { is_interesting, takes_thought }
import ./offers { Number, Offer }

// `tempers` is how many of the rivals aren't steady. With `feint`, the solution has to buy a crate
// that the cook doesn't need, just to deny it to a rival.
pub table Level | title: Str | crates: Size | fish: Size | list: Size | rivals: Size | tempers: Size
    | feint: Bool {
  apprentice | "Apprentice" | 5  | 3 | 2 | 2 | 0 | false
  line_cook  | "Line cook"  | 6  | 3 | 2 | 2 | 1 | false
  sous_chef  | "Sous chef"  | 8  | 4 | 3 | 3 | 2 | false
  head_chef  | "Head chef"  | 10 | 5 | 3 | 4 | 4 | false
  old_salt   | "Old salt"   | 9  | 4 | 2 | 3 | 3 | true
}

pub table level_of(number: Number) -> Level {
  1       => :apprentice
  2..=5   => :line_cook
  6..=9   => :sous_chef
  10..=14 => :head_chef
  else    => :old_salt
}

pub fn attempt(edit rng: random.Rng, number: Number) -> Offer? {
  claim if result is some(found) { found.series == :auction and takes_thought(found) }

  var auction = try drafts.tighten(draw_auction(edit rng, number))
  auction.purse += rng.below(3)  // Spare coins, so that the purse doesn't give away the exact bill.
  found = offers.check(:auction, auction) catch _flaw { return none }
  if level_of(number).feint and not has_feint(found) { return none }
  if is_interesting(found) { found } else { none }
}

fn has_feint(found: Offer) -> Bool {
  found.solution.count(move => move == :buy) > found.auction.list.size
}

fn draw_auction(edit rng: random.Rng, number: Number) -> Auction {
  level = level_of(number)
  fish = rng.sample(Fish.all, level.fish)
  list = copy fish[..level.list]
  crates = drafts.draw_crates(edit rng, fish, list, level.crates)

  tempers = draw_tempers(edit rng, number)
  var rivals = List<Rival>()
  for seat, name in rng.sample(drafts.names, level.rivals) {
    want_count = rng.between(2, min(3, fish.size))
    wants = drafts.draw_wants(edit rng, fish, want_count)
    rivals.push(Rival { name, purse: rng.between(12, 28), wants, temper: tempers[seat] })
  }

  // This purse is more than a puzzle should ever need, and `attempt` cuts it down.
  Auction { crates, rivals, purse: 12 * level.list, list: list.sorted_by(each => Int(each)) }
}

// One for each seat. Auctions 2 to 5 introduce the kinds in order.
fn draw_tempers(edit rng: random.Rng, number: Number) -> List<Temper> {
  level = level_of(number)
  kinds = drafts.draw_each_temper(edit rng)
  first = if level.tempers > 1 { rng.below(kinds.size) } else { (number - 2).floor_mod(kinds.size) }
  var tempers = List.filled_by(level.tempers, at => kinds[(first + at) % kinds.size])
  tempers.grow_to(level.rivals, :steady)
  rng.shuffle(edit tempers)
  tempers
}
