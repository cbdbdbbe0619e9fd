// Where the pots and the compost tub stand on the bench.
import ../growing/geometry { Point }
import ./pose { Area, Pose }
import ./scene { table_top, width }

// A pot or the tub is drawn this deep, down from the middle of its rim.
pub const vessel_depth = 64.0

pub const shelves_height = 250.0

// `headroom` is the space that its pieces may fill, measured from the middle of its rim.
pub data Vessel { pose: Pose, headroom: Area }

pub const compost = Vessel {
  pose: Pose { at: Point(890.0, table_top - vessel_depth) },
  headroom: Area { left: -70.0, top: -150.0, right: 70.0, bottom: vessel_depth },
}

// Pots are numbered from 1. The more there are, the smaller they get, and the more shelves they
// fill.
pub fn pot_on_shelf(number: Int, pots: Int) -> Vessel {
  shelves = if pots <= 8 { 1 } else if pots <= 30 { 2 } else { 3 }
  per_shelf = pots.ceil_div(shelves)
  (shelf, place) = ((number - 1) / per_shelf, (number - 1) % per_shelf)
  (across, high) = (min((width - 100.0) / F64(per_shelf), 270.0), shelves_height / F64(shelves))
  scale = 1.0 / F64(shelves)

  // A pot's label hangs below its shelf, and has to stay clear of the parent's letters.
  depth = (vessel_depth + 12.0) * scale
  x = width / 2.0 + across * (F64(place) - F64(per_shelf - 1) / 2.0)
  Vessel {
    pose: Pose { at: Point(x, high * F64(shelf + 1) - depth), scale },
    headroom: Area {
      left: -across / 2.0,
      top: depth + 14.0 - high,
      right: across / 2.0,
      bottom: depth,
    },
  }
}
