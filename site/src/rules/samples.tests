// Plants for the rules' tests to cut up.
import ./plant { LeafCount, Plant }

// This has 9 nodes and 11 leaves. Each node's leaves are in brackets.
//
//     4[2]   7[1]
//     3[1]   6[2]
//     2[2]   5[0]
//        \   /
//        1[1]
//        0[0]    8[2]
//     ~~~~~~ soil ~~~~~~
pub fn forked_plant() -> Plant {
  var plant = Plant()
  _ = plant.sprout(none, 0)
  _ = plant.sprout(0, 1)
  _ = plant.sprout(1, 2)
  _ = plant.sprout(2, 1)
  _ = plant.sprout(3, 2)
  _ = plant.sprout(1, 0)
  _ = plant.sprout(5, 2)
  _ = plant.sprout(6, 1)
  _ = plant.sprout(none, 2)
  plant
}

// This is small, so that generated cuts often land on the plant, and on the same stem.
pub type SmallId = Size where it <= 15

pub type Reach = Int where 1 <= it <= 4

// Each node grows from the one that's `reach` places before it, or from the soil if there's none.
pub fn plant_from(sprouts: [(Reach, LeafCount)]) -> Plant {
  var plant = Plant()
  for id, (reach, leaves) in sprouts { _ = plant.sprout(Size.of(id - reach), leaves) }
  plant
}
