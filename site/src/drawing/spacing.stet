// Finds each label a place of its own. Places are in whole units, so that the rules can be proved.
import ../growing/geometry { Point }

// Labels stay in this much of the picture. Below it are the table and the zoom buttons.
pub const room_width = 1000
pub const room_height = 680

// How far a label reaches from its middle.
pub type Extent = Int where 1 <= it <= max_extent
const max_extent = 22

// Spare places lie on a grid, so far apart that no label can be in the way of two.
const pitch = 4 * max_extent
const columns = 11
pub const max_labels = 8 * columns

pub data Shape { half_width: Extent, half_height: Extent }

// The rectangle that's kept for a label, whose middle is at `x` and `y`.
pub data Plot { x: Coordinate, y: Coordinate, shape: Shape }
pub type Coordinate = Int where 0 <= it <= room_width

pub fn Plot.middle(self) -> Point { Point(F64(@x), F64(@y)) }

// A label belongs `distance` away from `anchor`, along one of `headings`, which has the best first.
pub data Wish { shape: Shape, anchor: Point, distance: F64, headings: List<F64> }

pub spec fn is_in_view(plot: Plot) -> Bool {
  plot.x - plot.shape.half_width >= 0
    and plot.x + plot.shape.half_width <= room_width
    and plot.y - plot.shape.half_height >= 0
    and plot.y + plot.shape.half_height <= room_height
}

pub spec fn are_apart(a: Plot, b: Plot) -> Bool {
  a.x + a.shape.half_width <= b.x - b.shape.half_width
    or b.x + b.shape.half_width <= a.x - a.shape.half_width
    or a.y + a.shape.half_height <= b.y - b.shape.half_height
    or b.y + b.shape.half_height <= a.y - a.shape.half_height
}

// Earlier wishes choose first. A label keeps off the points in `avoided`, except in a spare place.
pub fn space_out(wishes: [Wish], avoided: [Point]) -> List<Plot> {
  require wishes.size <= max_labels

  // No label is left out or shrunk, none is cut off, and none covers another.
  claim result.size == wishes.size
  claim every at in 0..result.size { result[at].shape == wishes[at].shape }
  claim every plot in result { is_in_view(plot) }
  claim every later in 0..result.size {
    every earlier in 0..later { are_apart(result[earlier], result[later]) }
  }

  var plots = List<Plot>()
  for wish in wishes {
    plot = nearby_plot(wish, plots, avoided) else spare_plot(wish.shape, plots)
    plots.push(plot)
  }

  plots
}

fn is_free(plot: Plot, taken: [Plot]) -> Bool {
  claim result == (is_in_view(plot) and every other in taken { are_apart(other, plot) })

  Shape { half_width, half_height } = plot.shape
  half_width <= plot.x <= room_width - half_width
    and half_height <= plot.y <= room_height - half_height
    and taken.all(other => {
      (plot.x - other.x).abs() >= half_width + other.shape.half_width
        or (plot.y - other.y).abs() >= half_height + other.shape.half_height
    })
}

// Looks in wider and wider rings around the anchor.
fn nearby_plot(wish: Wish, taken: [Plot], avoided: [Point]) -> Plot? {
  claim if result is some(plot) { plot.shape == wish.shape and is_free(plot, taken) }

  clearance = F64(max(wish.shape.half_width, wish.shape.half_height))
  for ring in 0..80 {
    for heading in wish.headings {
      spot = wish.anchor.toward(heading, wish.distance + 5.0 * F64(ring))
      plot = Plot { x: coordinate(spot.x), y: coordinate(spot.y), shape: wish.shape }
      if is_free(plot, taken)
          and avoided.all(point => point.distance_to(plot.middle()) >= clearance) {
        return plot
      }
    }
  }

  none
}

fn coordinate(exact: F64) -> Coordinate { exact.round().to_int_clamped(0, room_width) }

// This is the last resort, which is why there's room for every label however crowded the plant is.
fn spare_plot(shape: Shape, taken: [Plot]) -> Plot {
  proved require taken.size < max_labels
  claim terminates
  claim result.shape == shape and is_in_view(result)
  claim every other in taken { are_apart(other, result) }

  blocked = taken.map(plot => nearest_spare(plot))
  var spare = 0
  while blocked.has(spare) {
    invariant 0 <= spare <= blocked.count(it => it < spare)
    decreases blocked.size - spare

    spare += 1
  }

  Plot { x: max_extent + spare % columns * pitch, y: max_extent + spare / columns * pitch, shape }
}

fn nearest_spare(plot: Plot) -> Int {
  (plot.y + max_extent) / pitch * columns + (plot.x + max_extent) / pitch
}
