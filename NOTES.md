# Notes

## Open questions
- Does "chooses when to buy" mean naming a price? Here it means choosing crates. The price stops where
  a rival would take the crate, and the cook buys there or passes. No habit looks at what the cook
  paid, so buying any sooner would only waste coins.
- What is "the first chance"? Here it's the first crate of a needed fish that the cook can pay for, at
  that same lowest safe price. Grabbing has to fail even when it's done that well.

## What must always hold
1. Rivals do exactly what the board says they will.
2. Nobody spends coins they don't have, and nobody pays for a crate they didn't get.
3. A crate goes to at most one buyer: whoever takes it first as the price falls.
4. Every auction I'm offered can be won.
5. Grabbing each fish I need at the first chance never wins. I have to let a rival overspend.
6. Rewinding puts everything back exactly as it was.
7. A hint never misleads me.
