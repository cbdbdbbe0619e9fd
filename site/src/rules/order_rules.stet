// What an order of cuts has to meet. cutting_order.stet finds an order that does.
import ./plant { NodeId, Plant, Shoot }

// Cuts that miss the plant are left out, and one that's given twice is made once.
pub spec fn has_each_cut_once(plant: Plant, order: [NodeId], cuts: [NodeId]) -> Bool {
  every id in order { id < plant.nodes.size and cuts.has(id) } and every id in 0..plant.nodes.size {
    order.count(it => it == id) == if cuts.has(id) { 1 } else { 0 }
  }
}

// No cut is on a piece that has already come off.
pub spec fn cuts_no_loose_piece(plant: Plant, order: [NodeId]) -> Bool {
  every later in 0..order.size {
    every earlier in 0..later {
      order[later] < plant.nodes.size and not plant.carries(order[earlier], order[later])
    }
  }
}

// The higher of two cuts is made first, and of two at one height, the one whose node grew first.
pub spec fn comes_before(plant: Plant, cut: NodeId, other: NodeId) -> Bool {
  if cut >= plant.nodes.size or other >= plant.nodes.size { return false }

  plant.height(cut) > plant.height(other)
    or (plant.height(cut) == plant.height(other) and cut < other)
}

pub spec fn is_highest_first(plant: Plant, order: [NodeId]) -> Bool {
  every later in 0..order.size {
    every earlier in 0..later { comes_before(plant, order[earlier], order[later]) }
  }
}

pub spec fn shoot_of(plant: Plant, id: NodeId) -> Shoot? { plant.nodes.get(id)?.shoot }

// No cut is on a loose piece, and of two on one stem, the higher is first.
pub spec fn works_inward(plant: Plant, order: [NodeId]) -> Bool {
  cuts_no_loose_piece(plant, order) and every later in 0..order.size {
    every earlier in 0..later {
      shoot_of(plant, order[earlier]) != shoot_of(plant, order[later])
        or comes_before(plant, order[earlier], order[later])
    }
  }
}

// The rest are the rules of One stem at a time.

// Between two cuts on one stem, there's none on another.
pub spec fn never_comes_back(plant: Plant, order: [NodeId]) -> Bool {
  every last in 0..order.size {
    every between in 0..last {
      every first in 0..between {
        shoot_of(plant, order[first]) != shoot_of(plant, order[last])
          or shoot_of(plant, order[between]) == shoot_of(plant, order[last])
      }
    }
  }
}

// Whether making a stem's cuts now would put one of the others that are `left` on a loose piece.
pub spec fn would_strand(plant: Plant, left: [NodeId], shoot: Shoot) -> Bool {
  any cut in left {
    any other in left {
      shoot_of(plant, cut) == shoot
        and other < plant.nodes.size
        and shoot_of(plant, other) != shoot
        and plant.carries(cut, other)
    }
  }
}

// Whenever a stem is begun, each earlier letter that's left has been passed over for that reason.
pub spec fn takes_earliest_letter(plant: Plant, order: [NodeId]) -> Bool {
  every at in 0..order.size {
    if at == 0 or shoot_of(plant, order[at - 1]) != shoot_of(plant, order[at]) {
      every later in at..order.size {
        if shoot_of(plant, order[at]) is some(begun)
            and shoot_of(plant, order[later]) is some(passed)
            and passed < begun {
          would_strand(plant, order[at..], passed)
        }
      }
    }
  }
}
