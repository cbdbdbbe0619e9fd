// Plants for the tests to cut up.
import ../growing/species { Stock }
import ../lesson { Lesson }
import ../rules/plant { LeafCount, Plant }

pub const young_jade = Lesson { stock: Stock { species: :jade, age: :young, seed: 2 } }

// The largest plant that's grown has 50 nodes.
pub type AnyNode = Size where it < 50

// This has 9 nodes and 11 leaves. Each node's leaves are in brackets. Stem A goes from 0 up to 4,
// B is its side shoot from 5 to 7, and C is node 8.
//
//     4[2]   7[1]
//     3[1]   6[2]
//     2[2]   5[0]
//        \   /
//        1[1]
//        0[0]    8[2]
//     ~~~~~~ soil ~~~~~~
pub fn forked_plant() -> Plant {
  var plant = Plant()
  _ = plant.sprout(none, 0)
  _ = plant.sprout(0, 1)
  _ = plant.sprout(1, 2)
  _ = plant.sprout(2, 1)
  _ = plant.sprout(3, 2)
  _ = plant.sprout(1, 0, begins_shoot: true)
  _ = plant.sprout(5, 2)
  _ = plant.sprout(6, 1)
  _ = plant.sprout(none, 2)
  plant
}

// This is small, so that generated cuts often land on the plant, and on the same stem.
pub type SmallId = Size where it <= 15

pub type Reach = Int where 1 <= it <= 4

// Each node grows from the one that's `reach` places before it, or from the soil if there's none.
// The first to grow from a node goes on with its shoot, and any other begins a side shoot.
pub fn plant_from(sprouts: [(Reach, LeafCount)]) -> Plant {
  var plant = Plant()
  for id, (reach, leaves) in sprouts {
    below = Size.of(id - reach)
    _ = plant.sprout(below, leaves, begins_shoot: plant.nodes.any(node => node.below == below))
  }

  plant
}
