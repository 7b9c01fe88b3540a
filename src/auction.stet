// An auction as it's printed before the first crate is sold. Nothing here changes during play.

// Every crate opens at this price, and falls a coin at a time to 1.
pub const opening_price = 25

pub type Coins = Int where 0 <= it <= 999
pub type Price = Int where 1 <= it <= opening_price
pub type Fish = bass | cod | crab | eel | hake | sole | squid | tuna

// A fish that a rival is after, and the price at which they usually take it.
pub data Want { fish: Fish, price: Price }

pub data Rival { name: Text, purse: Coins, wants: List<Want> }

pub data Auction {
  crates: List<Fish>,   // in the order of sale
  rivals: List<Rival>,  // in the order that settles ties
  purse: Coins,         // the cook's
  list: List<Fish>,     // the cook needs one crate of each
}

pub fn Rival.usual_price(self, fish: Fish) -> Price? {
  @wants.first_where(want => want.fish == fish)?.price
}
