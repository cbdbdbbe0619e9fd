// What a plant comes apart into. A cut is known by the node just above it.
import ./cutting_order { cutting_order, order_ignores_marking }
import ./order_rules {
  comes_before, cuts_no_loose_piece, never_comes_back, shoot_of, takes_earliest_letter,
}
import ./plant { NodeId, Plant, leaves_among }

pub data Piece { cut: NodeId, nodes: List<NodeId> }

// The pieces are in the order in which they're cut off, and `parent` is what stays in the pot.
pub data Division { pieces: List<Piece>, parent: List<NodeId> }

pub fn Division.order(self) -> List<NodeId> {
  claim result.size == @pieces.size
    and every at in 0..@pieces.size { result[at] == @pieces[at].cut }

  @pieces.map(piece => piece.cut)
}

// The first cut on the way from a node down to the soil.
pub spec fn cut_below(plant: Plant, cuts: [NodeId], id: NodeId) -> NodeId? {
  require id < plant.nodes.size
  decreases id
  claim if result is some(cut) { cut <= id and cuts.has(cut) and plant.carries(cut, id) }

  if cuts.has(id) { return id }
  cut_below(plant, cuts, try plant.nodes[id].below)
}

pub spec fn is_ascending(ids: [NodeId]) -> Bool { ids.strictly_sorted((id, later) => id < later) }

// Splits the nodes into those that a cut takes away, and those that it leaves.
fn snip(plant: Plant, attached: [NodeId], cut: NodeId) -> (List<NodeId>, List<NodeId>) {
  proved require every id in attached { id < plant.nodes.size }
  claim leaves_among(plant, result.0) + leaves_among(plant, result.1)
    == leaves_among(plant, attached)

  taken = attached.filter(id => plant.carries(cut, id))
  kept = attached.filter(id => not plant.carries(cut, id))
  prove is_permutation(taken + kept, attached)
  prove leaves_among(plant, taken + kept) == leaves_among(plant, attached)
  (taken, kept)
}

// This works as the scissors do: each cut takes whatever is still attached above it.
pub fn divide(plant: Plant, cuts: [NodeId], is_stem_by_stem: Bool = false) -> Division {
  // Every node is in exactly one place.
  claim every id in 0..plant.nodes.size {
    result.parent.count(it => it == id)
        + result.pieces.sum(piece => piece.nodes.count(it => it == id))
      == 1
  }

  // So the nodes and the leaves add up to the whole plant's.
  claim result.parent.size + result.pieces.sum(piece => piece.nodes.size) == plant.nodes.size
  claim leaves_among(plant, result.parent)
      + result.pieces.sum(piece => leaves_among(plant, piece.nodes))
    == plant.nodes.sum(node => node.leaves)

  // Each cut gives one piece, which has the nodes from there up to the next cuts.
  claim every piece in result.pieces { piece.cut < plant.nodes.size and cuts.has(piece.cut) }
  claim every id in 0..plant.nodes.size {
    result.pieces.count(piece => piece.cut == id) == if cuts.has(id) { 1 } else { 0 }
  }

  claim every piece in result.pieces {
    every id in piece.nodes {
      id < plant.nodes.size and cut_below(plant, cuts, id) == piece.cut
    }
  }

  claim every id in result.parent { id < plant.nodes.size and cut_below(plant, cuts, id) is none }
  claim every id in 0..plant.nodes.size {
    if cut_below(plant, cuts, id) is none { result.parent.has(id) }
  }

  claim is_ascending(result.parent) and every piece in result.pieces { is_ascending(piece.nodes) }

  claim result.order() == cutting_order(plant, cuts, is_stem_by_stem)

  // In either order, nobody is asked to cut a stem that has already come off.
  claim cuts_no_loose_piece(plant, result.order())

  // The highest cut is first, and no tie is left open. Stem by stem, that holds along each stem.
  claim every later in 0..result.pieces.size {
    every earlier in 0..later {
      (cut, other) = (result.pieces[earlier].cut, result.pieces[later].cut)
      if not is_stem_by_stem or shoot_of(plant, cut) == shoot_of(plant, other) {
        plant.height(cut) >= plant.height(other) and comes_before(plant, cut, other)
      }
    }
  }

  claim if is_stem_by_stem {
    never_comes_back(plant, result.order()) and takes_earliest_letter(plant, result.order())
  }

  var pieces = List<Piece>(), attached = plant.ids()
  order = cutting_order(plant, cuts, is_stem_by_stem)
  for done, cut in order {
    invariant pieces.map(piece => piece.cut) == order[..done]
    invariant every id in attached { id < plant.nodes.size }
    invariant every id in attached {
      every made in 0..done { cut_below(plant, cuts, id) != order[made] }
    }

    invariant every id in 0..plant.nodes.size {
      if cut_below(plant, cuts, id) is none { attached.has(id) }
    }

    invariant every piece in pieces {
      every id in piece.nodes {
        id < plant.nodes.size and cut_below(plant, cuts, id) == piece.cut
      }
    }

    invariant every id in 0..plant.nodes.size {
      attached.count(it => it == id) + pieces.sum(piece => piece.nodes.count(it => it == id)) == 1
    }

    invariant is_ascending(attached) and every piece in pieces { is_ascending(piece.nodes) }
    invariant attached.size + pieces.sum(piece => piece.nodes.size) == plant.nodes.size
    invariant leaves_among(plant, attached) + pieces.sum(piece => leaves_among(plant, piece.nodes))
      == plant.nodes.sum(node => node.leaves)

    prove every id in attached {
      plant.carries(cut, id) == (cut_below(plant, cuts, id) == cut)
    } by {
      nearest_cut_is_carried(plant, cuts, cut, id)
      if cut_below(plant, cuts, id) is some(nearest) { prove order.has(nearest) }
    }

    (taken, kept) = snip(plant, attached, cut)
    pieces.push(Piece { cut, nodes: taken })
    attached = kept
  }

  prove every id in 0..plant.nodes.size {
    pieces.count(piece => piece.cut == id) == order.count(it => it == id)
  }

  Division { pieces, parent: attached }
}

// A printed guide and its link have the same numbers, since the order in which the cuts were
// marked makes no difference.
pub proof fn same_cuts_same_order(
  plant: Plant,
  cuts: [NodeId],
  others: [NodeId],
  is_stem_by_stem: Bool,
) {
  require every id in 0..plant.nodes.size { cuts.has(id) == others.has(id) }
  claim divide(plant, cuts, is_stem_by_stem).order()
    == divide(plant, others, is_stem_by_stem).order()

  order_ignores_marking(plant, cuts, others, is_stem_by_stem)
}

// Whoever follows the guide finds each stem still on the plant: the node below a cut hasn't gone
// with an earlier piece. This doesn't rest on what `height` and `carries` mean.
pub proof fn stump_is_still_there(
  plant: Plant,
  cuts: [NodeId],
  is_stem_by_stem: Bool,
  earlier: Size,
  later: Size,
) {
  spec pieces = divide(plant, cuts, is_stem_by_stem).pieces

  require earlier < later < pieces.size

  claim if plant.nodes[pieces[later].cut].below is some(stump) {
    not pieces[earlier].nodes.has(stump)
  }
}

// Any other cut between a node and the soil would take off the nearest, and so is made after it.
proof fn nearest_cut_is_carried(plant: Plant, cuts: [NodeId], cut: NodeId, id: NodeId) {
  require cut < plant.nodes.size and id < plant.nodes.size and cuts.has(cut)
  decreases id
  claim if plant.carries(cut, id) {
    cut_below(plant, cuts, id) is some(nearest) and plant.carries(cut, nearest)
  }

  if plant.nodes[id].below is some(below) { nearest_cut_is_carried(plant, cuts, cut, below) }
}
