// Finds the board for a number in either series. A number always gives the same board.
import random
import ./banquets
import ./interest
import ./levels
import ./offers { Number, Offer, Series }

// An old salt's auction is the rarest, at about one attempt in 10,000. The chance that a number
// needs this many is then below 1 in 10^40, and there are fewer than 10^19 numbers. So running out
// means that a change has made a level's demands too hard to meet.
const max_attempts = 1_000_000

spec fn is_fit_for(series: Series, found: Offer) -> Bool {
  found.series == series
    and interest.takes_thought(found)
    and found.is_rightly_credited()
    and if series == :banquet { banquets.is_deep(found) }
}

pub fn offer(series: Series, number: Number) -> Offer {
  claim terminates
  claim is_fit_for(series, result)

  search(series, number, max_attempts) else panic("every number has a board that's fit to offer")
}

fn search(series: Series, number: Number, attempts: Size) -> Offer? {
  claim if result is some(found) { is_fit_for(series, found) }

  var rng = random.new(number)
  for _ in 0..attempts {
    drawn = match series {
      :auction => levels.attempt(edit rng, number)
      :banquet => banquets.attempt(edit rng, number)
    }

    // This comes last, since spare coins can change who overspends, and only the finished board
    // counts.
    if drawn is some(found) and found.is_rightly_credited() { return found }
  }

  none
}
