// An auction as it's printed before the first crate is sold. Nothing here changes during play.

// Every crate opens at this price, and falls a coin at a time to 1.
pub const opening_price = 25

// What a rival is imagined to hold, to see how things would go if they couldn't run short.
pub const deep_purse = 999

pub type Coins = Int where it >= 0
pub type Price = Int where 1 <= it <= opening_price
pub type Fish = bass | cod | crab | eel | hake | sole | squid | tuna

// A fish that a rival is after, and the price at which they usually take it.
pub data Want { fish: Fish, price: Price }

// How a rival's prices move during the auction. A rival is denied a crate when they were ready to
// take it at some price, and someone else got it.
pub type Temper =
  | steady           // never moves
  | stubborn(Price)  // adds this for each crate denied since they last bought one
  | rash(Price)      // once denied, goes for any fish at this price, until they buy a crate
  | anxious(Price)   // adds this on the last crate of a fish
  | jealous(Price)   // adds this for each crate that the cook has bought

pub data Rival { name: Text, purse: Coins, wants: List<Want>, temper: Temper }

pub data Auction {
  crates: List<Fish>,   // in the order of sale
  rivals: List<Rival>,  // in the order that settles ties
  purse: Coins,         // the cook's
  list: List<Fish>,     // a fish for each crate that the cook needs, so it may repeat
}

pub fn Rival.usual_price(self, fish: Fish) -> Price? {
  @wants.first_where(want => want.fish == fish)?.price
}
