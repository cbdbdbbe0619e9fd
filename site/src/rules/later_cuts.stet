// Lemmas for cuts that are made one at a time. A cut on the parent changes no earlier piece.
import ./division { cut_below }
import ./guide { Guide }
import ./guide_facts { guide_has_the_parts, is_part, part_is_unique }
import ./plant { NodeId, Plant, leaves_among }
import ./requirements { Requirements }

// Whether `all` has the `first` cuts, and its others are on the parent that those leave.
pub spec fn goes_on_from(plant: Plant, first: [NodeId], all: [NodeId]) -> Bool {
  every id in 0..plant.nodes.size {
    if first.has(id) { all.has(id) } else { not all.has(id) or cut_below(plant, first, id) is none }
  }
}

// Wherever a guide has got to, the rest of its cuts are on the parent.
pub proof fn guide_goes_on(plant: Plant, cuts: [NodeId], wanted: Requirements, made: Size) {
  spec order = Guide(plant, cuts, wanted).order()

  require made <= order.size

  claim goes_on_from(plant, order[..made], cuts)
  claim made == order.size
    or (cuts.has(order[made]) and Guide(plant, order[..made], wanted).parent_nodes.has(order[made]))

  guide_has_the_parts(plant, cuts, wanted)
  prove every later in made..order.size { cut_below(plant, order[..made], order[later]) is none }
}

pub proof fn cut_takes_what_it_carries(plant: Plant, cuts: [NodeId], cut: NodeId, id: NodeId) {
  require cut < plant.nodes.size and id < plant.nodes.size and cut_below(plant, cuts, cut) is none
  decreases id
  claim (cut_below(plant, cuts + [cut], id) == cut)
    == (cut_below(plant, cuts, id) is none and plant.carries(cut, id))

  if plant.nodes[id].below is some(below) { cut_takes_what_it_carries(plant, cuts, cut, below) }
}

pub proof fn node_stays_with_its_cut(plant: Plant, first: [NodeId], all: [NodeId], id: NodeId) {
  require goes_on_from(plant, first, all) and id < plant.nodes.size
  decreases id
  claim cut_below(plant, first, id)
    == if cut_below(plant, all, id) is some(cut) and first.has(cut) { some(cut) } else { none }

  if plant.nodes[id].below is some(below) { node_stays_with_its_cut(plant, first, all, below) }
}

pub proof fn piece_stays(
  plant: Plant,
  first: [NodeId],
  all: [NodeId],
  cut: NodeId,
  nodes: [NodeId],
) {
  require goes_on_from(plant, first, all) and first.has(cut)
  claim is_part(plant, first, cut, nodes) == is_part(plant, all, cut, nodes)

  prove every id in 0..plant.nodes.size {
    (cut_below(plant, first, id) == cut) == (cut_below(plant, all, id) == cut)
  }
}

pub proof fn verdicts_stay(plant: Plant, first: [NodeId], all: [NodeId], wanted: Requirements) {
  require goes_on_from(plant, first, all)
  claim every step in Guide(plant, first, wanted).steps {
    any same in Guide(plant, all, wanted).steps {
      same.cut == step.cut and same.verdict == step.verdict
    }
  }

  guide_has_the_parts(plant, first, wanted)
  guide_has_the_parts(plant, all, wanted)
  prove every step in Guide(plant, first, wanted).steps {
    every same in Guide(plant, all, wanted).steps {
      same.cut != step.cut or same.nodes == step.nodes
    }
  } by {
    piece_stays(plant, first, all, step.cut, step.nodes)
    if same.cut == step.cut { part_is_unique(plant, all, step.cut, step.nodes, same.nodes) }
  }
}

pub proof fn parent_only_loses(plant: Plant, first: [NodeId], all: [NodeId], wanted: Requirements) {
  require goes_on_from(plant, first, all)
  claim Guide(plant, all, wanted).parent.leaves <= Guide(plant, first, wanted).parent.leaves

  (before, after) =
    (Guide(plant, first, wanted).parent_nodes, Guide(plant, all, wanted).parent_nodes)
  guide_has_the_parts(plant, first, wanted)
  guide_has_the_parts(plant, all, wanted)
  prove every id in after { before.has(id) } by { node_stays_with_its_cut(plant, first, all, id) }
  same_members_sorted(after, before.filter(id => after.has(id)), (id, later) => id < later)
  prove leaves_among(plant, before.filter(id => after.has(id))) <= leaves_among(plant, before)
}
