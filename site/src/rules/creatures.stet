import ./grid { Layer }
import ./leaves { Leaf }

// The same two are painted on each page of every board.
pub table Creature | title: Str | layer: Layer {
  snail            | "Snail"    | 0
  bee              | "Bee"      | 0
  whale            | "Whale"    | 1
  crab             | "Crab"     | 1
  cockerel         | "Cockerel" | 2
  hare             | "Hare"     | 2
  owl              | "Owl"      | 3
  swan             | "Swan"     | 3
  spider           | "Spider"   | 4
  tortoise         | "Tortoise" | 4
  minotaur         | "Minotaur" | 5
  serpent          | "Serpent"  | 5
}

pub fn Creature.leaf(self) -> Leaf { Leaf.all[@layer] }

expect Creature.all.map(it => it.layer) == [0, 0, 1, 1, 2, 2, 3, 3, 4, 4, 5, 5]
