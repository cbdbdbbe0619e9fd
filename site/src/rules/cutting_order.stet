// The order in which the cuts are made. order_rules.stet defines the words in these claims.
import ./order_rules {
  comes_before, cuts_no_loose_piece, has_each_cut_once, is_highest_first, never_comes_back,
  takes_earliest_letter, works_inward,
}
import ./plant { NodeId, Plant }
import ./stem_order { stem_by_stem }

pub fn cutting_order(plant: Plant, cuts: [NodeId], is_stem_by_stem: Bool) -> List<NodeId> {
  claim has_each_cut_once(plant, result, cuts)
  claim works_inward(plant, result)
  claim if is_stem_by_stem {
    never_comes_back(plant, result) and takes_earliest_letter(plant, result)
  } else {
    is_highest_first(plant, result)
  }

  order = tips_first(plant, cuts)
  if is_stem_by_stem { stem_by_stem(plant, order) } else { order }
}

fn tips_first(plant: Plant, cuts: [NodeId]) -> List<NodeId> {
  claim has_each_cut_once(plant, result, cuts)
  claim is_highest_first(plant, result)
  claim cuts_no_loose_piece(plant, result)

  order = plant.ids().filter(id => cuts.has(id)).sorted_by(id => -plant.height(id))
  prove every base in order {
    every id in order {
      if plant.carries(base, id) { base == id or plant.height(base) < plant.height(id) }
    }
  } by {
    carried_is_higher(plant, base, id)
  }

  order
}

pub proof fn order_ignores_marking(
  plant: Plant,
  cuts: [NodeId],
  others: [NodeId],
  is_stem_by_stem: Bool,
) {
  require every id in 0..plant.nodes.size { cuts.has(id) == others.has(id) }
  claim cutting_order(plant, cuts, is_stem_by_stem) == cutting_order(plant, others, is_stem_by_stem)

  (first, second) = (tips_first(plant, cuts), tips_first(plant, others))

  // Both lists are sorted with no ties, so it's enough that each has all of the other's cuts.
  prove every cut in first { second.has(cut) } by { prove second.count(it => it == cut) == 1 }

  // The same goes the other way round.
  prove every cut in second { first.has(cut) }

  same_members_sorted(first, second, (cut, other) => comes_before(plant, cut, other))
}

proof fn carried_is_higher(plant: Plant, base: NodeId, id: NodeId) {
  require base < plant.nodes.size and id < plant.nodes.size
  decreases id
  claim if plant.carries(base, id) { base == id or plant.height(base) < plant.height(id) }

  if plant.nodes[id].below is some(below) { carried_is_higher(plant, base, below) }
}
