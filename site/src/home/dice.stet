// The generator's only source of chance. A saved game holds just its house's number, so these use
// only the draws that Stet promises to keep the same from one release to the next.
import random { Rng }

pub type Dice { rng: Rng }

pub fn Dice.new(seed: Int) -> Dice { Dice { rng: random.new(seed) } }

// Both ends are included.
pub fn Dice.between(edit self, low: Int, high: Int) -> Int { low + @rng.below(high - low + 1) }

pub fn Dice.toss(edit self) -> Bool { @rng.float() < 0.5 }

pub fn Dice.choice<T: Copy>(edit self, items: [T]) -> T? {
  if items.is_empty() { return none }
  items[@rng.below(items.size)]
}
