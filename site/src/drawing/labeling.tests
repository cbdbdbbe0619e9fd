import ../growing/growth { grow }
import ../growing/species { Age, Stock }
import ../growing/specimen { shoot_names }
import ../rules/guide { Guide }
import ../rules/requirements { Requirements }
import ../test_helpers/samples { AnyNode }
import ./bench { Bench }
import ./scene { pulled_apart }
import ./spacing { max_labels }

// The claims would let a label go anywhere that's free. This is about two nodes' length of stem.
const nearby = 160.0

// Labels are placed in the order of the cuts.
fn either_order() -> Requirements { Requirements { is_stem_by_stem: each(false, true) } }

test "no plant has more labels than there's room for" {
  expect Age.all.all(age => age.nodes + shoot_names.size <= max_labels)
}

test "each stem that's still standing has its letter, at its last node" (
  stock: Stock,
  cuts: List<AnyNode>,
  position: AnyNode,
) {
  grown = grow(stock)
  guide = Guide(grown.plant, cuts.map(cut => Size(cut)), either_order())
  made = min(position, guide.steps.size)
  gone = guide.steps[..made].flat_map(step => step.nodes)
  letters = Bench(grown, guide, made).labeling(guide.steps[made..]).letters
  for name in shoot_names.chars {
    stem = grown.plant.ids().filter(id => grown.shoot_name(id) == name and not gone.has(id))
    lettered = letters.filter(letter => letter.name == name).map(letter => letter.node)
    expect lettered.size <= 1 and lettered.first() == stem.last()
  }
}

test "no label is drawn over a node or a cut, in any picture" (
  stock: Stock,
  is_cut: [Bool; 50],
  position: AnyNode,
) {
  grown = grow(stock)
  guide = Guide(grown.plant, grown.plant.ids().filter(id => is_cut[id]), either_order())
  rehearsed = min(position, guide.steps.size)
  for (layout, made) in [
    (pulled_apart(grown, guide), 0),
    (Bench(grown, guide, rehearsed).layout, rehearsed),
  ] {
    gone = guide.steps[..made].flat_map(step => step.nodes)
    labeling = Labeling(grown, layout, guide.steps[made..], gone)
    standing = grown.plant.ids().filter(id => not gone.has(id))
    nodes = standing.map(id => layout.poses[id].place(grown.joints[id].stem.end))
    for point in nodes + labeling.marks.map(mark => mark.gap) {
      // A number's circle has a radius of 22 on a phone, where labels are largest.
      for mark in labeling.marks { expect mark.plot.middle().distance_to(point) >= 22.0 }
      for letter in labeling.letters { expect letter.plot.middle().distance_to(point) >= 16.0 }
    }
  }
}

fn expect_labels_nearby(stock: Stock) {
  grown = grow(stock)
  guide = Guide(grown.plant, grown.plant.ids(), either_order())
  layout = pulled_apart(grown, guide)
  labeling = Labeling(grown, layout, guide.steps)
  for letter in labeling.letters {
    expect letter.tip == layout.poses[letter.node].place(grown.joints[letter.node].stem.end)
    expect letter.tip.distance_to(letter.plot.middle()) < nearby
  }

  for mark in labeling.marks {
    cut_end = layout.poses[mark.step.cut].place(grown.joints[mark.step.cut].stem.middle())
    expect mark.gap.distance_to(cut_end) < 13.0
    expect mark.gap.distance_to(mark.plot.middle()) < nearby
  }
}

test "labels stay near what they name, even on a plant that's cut at every node" (stock: Stock) {
  expect_labels_nearby(stock)
}

test "labels stay near what they name on the most tangled plants" {
  expect_labels_nearby(Stock {
    species: :pothos,
    age: :overgrown,
    seed: each(1502, 3763, 5483, 5820, 6713, 8757),
  })
}

test "on a crowded bench, the next cut's number is still near it" (
  stock: Stock,
  position: AnyNode,
) {
  grown = grow(stock)
  guide = Guide(grown.plant, grown.plant.ids(), either_order())
  made = position % guide.steps.size
  next = Bench(grown, guide, made).labeling(guide.steps[made..]).marks[0]
  expect next.gap.distance_to(next.plot.middle()) < nearby
}
