// The plants that the shop keeps as stock, and how each one grows.
import json { Json }

pub table Species | label: Str      | latin: Str {
  pothos          | "Golden pothos" | "Epipremnum aureum"
  coleus          | "Coleus"        | "Coleus scutellarioides"
  zebrina         | "Inch plant"    | "Tradescantia zebrina"
  jade            | "Jade plant"    | "Crassula ovata"
}

pub table Age | label: Str  | nodes: Int | extra_stems: Int {
  young       | "Young"     | 18         | 0
  mature      | "Mature"    | 32         | 1
  overgrown   | "Overgrown" | 50         | 2
}

pub const seed_count = 10_000

pub type Seed = Int where 0 <= it < seed_count

// This is all that it takes to grow the same plant again.
pub data Stock { species: Species, age: Age, seed: Seed }

pub Stock is Json

pub fn Stock.title(self) -> Text { "{@species.label} no. {@seed}" }

pub data Habit {
  stems: Int,      // How many come from the soil of a young plant.
  fan: F64,        // The heading of the outermost of those.
  droop: F64,      // How far a level stem turns toward the ground at each node, in degrees.
  branching: F64,  // The chance that a node has a side shoot.
  internode: F64,  // The length of stem between two nodes.
  thickness: F64,
  has_paired_leaves: Bool,
  stalk: F64,
  blade: F64,
}

pub fn Species.habit(self) -> Habit {
  match self {
    :pothos => Habit {
      stems: 3,
      fan: 58.0,
      droop: 24.0,
      branching: 0.35,
      internode: 74.0,
      thickness: 9.0,
      has_paired_leaves: false,
      stalk: 20.0,
      blade: 68.0,
    }
    :coleus => Habit {
      stems: 2,
      fan: 44.0,
      droop: -5.0,
      branching: 0.55,
      internode: 86.0,
      thickness: 11.0,
      has_paired_leaves: true,
      stalk: 10.0,
      blade: 60.0,
    }
    :zebrina => Habit {
      stems: 3,
      fan: 62.0,
      droop: 12.0,
      branching: 0.4,
      internode: 68.0,
      thickness: 8.0,
      has_paired_leaves: false,
      stalk: 2.0,
      blade: 68.0,
    }
    :jade => Habit {
      stems: 1,
      fan: 26.0,
      droop: -4.0,
      branching: 0.75,
      internode: 70.0,
      thickness: 22.0,
      has_paired_leaves: true,
      stalk: 4.0,
      blade: 48.0,
    }
  }
}

pub fn Species.advice(self) -> Text {
  match self {
    :pothos => "Bury the lowest node, and keep the mix moist. The sap can irritate skin."
    :coleus => "The soft stems wilt fast, so pot them at once and keep them out of the sun."
    :zebrina => "The stems snap easily at the nodes, so handle them gently."
    :jade => "Let the cut ends dry for a few days before potting, or they may rot."
  }
}
