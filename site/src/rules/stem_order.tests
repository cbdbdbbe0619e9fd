import ../growing/growth { grow }
import ../growing/species { Stock }
import ../growing/specimen { Specimen }
import ../test_helpers/samples { AnyNode, forked_plant }
import ./guide { Guide, Step }
import ./requirements { Requirements }
import ./suggestion { with_suggestions }
import ./target { target_for }

const ticked = Requirements { is_stem_by_stem: true }

fn order_of(plant: Plant, cuts: [NodeId]) -> List<NodeId> { Guide(plant, cuts, ticked).order() }

test "each stem is cut from its highest place to its lowest, and the earliest letter is first" {
  expect order_of(forked_plant(), [8, 5, 2, 7, 4]) == [4, 2, 7, 5, 8]
  expect order_of(forked_plant(), [7, 2]) == [2, 7]
  expect order_of(forked_plant(), []) == []
}

test "a stem waits for a side shoot that it would take off, even with its cuts above the fork" {
  expect order_of(forked_plant(), [1, 4, 6, 8]) == [6, 4, 1, 8]
}

test "a cut that's repeated or misses the plant changes nothing" {
  expect order_of(forked_plant(), [6, 9, 2, 6, 500]) == [2, 6]
}

fn letters_in_order(grown: Specimen, cuts: [NodeId]) -> Text {
  order_of(grown.plant, cuts).map(cut => "{grown.shoot_name(cut)}").join("")
}

test "while a stem waits, the earliest of the others is next, and not its own side shoot" {
  grown = grow(Stock { species: :pothos, age: :mature, seed: 12 })

  // B is cut at the soil, and so waits for F and K.
  expect letters_in_order(grown, [26, 23, 20, 17, 14, 1, 27]) == "CDFGKBB"
  expect letters_in_order(grown, grown.plant.ids()) == "EAAAFFFGGGGHDDDJJJCCCCCCKBBBBBBB"
}

// This model knows a cut's stem only by its name.
fn letter_of(grown: Specimen, cut: NodeId) -> u8 { grown.locate(cut)["Stem ".size] }

fn way_down(plant: Plant, from: NodeId) -> List<NodeId> {
  var way: List<NodeId> = [from]
  while plant.nodes[way[way.size - 1]].below is some(below) { way.push(below) }

  way
}

// It tries each letter in turn, and takes the first that leaves every other cut on the plant.
fn model_order(grown: Specimen, cuts: [NodeId]) -> List<NodeId> {
  var made = List<NodeId>()
  while made.size < cuts.size {
    left = cuts.filter(cut => not made.has(cut))
    letters = left.map(cut => letter_of(grown, cut)).sorted()
    choices = letters.map(letter => left.filter(cut => letter_of(grown, cut) == letter))
    stem = choices.first_where(own => {
      left.all(cut => own.has(cut) or not way_down(grown.plant, cut).any(id => own.has(id)))
    })

    made += (stem else panic("no stem can be next")).sorted_by(cut => -grown.joints[cut].place)
  }

  made
}

test "any grown plant is cut in the order that a plain model gives" (
  stock: Stock,
  marked: List<AnyNode>,
  is_cut: [Bool; 50],
) {
  grown = grow(stock)
  ids = grown.plant.ids()
  for cuts in [ids.filter(id => marked.any(it => it == id)), ids.filter(id => is_cut[id])] {
    expect order_of(grown.plant, cuts.reversed()) == model_order(grown, cuts)
  }
}

fn without_order(guide: Guide) -> Guide {
  steps = guide.steps.map(step => Step { ..step, number: 0, pot: step.pot.map(_ => 0) })
  Guide { ..guide, steps: steps.sorted_by(step => step.cut) }
}

test "the order changes no piece, verdict, total, warning, suggestion or target" (
  stock: Stock,
  marked: List<AnyNode>,
  wanted: Requirements,
) {
  (plant, cuts) = (grow(stock).plant, marked.map(cut => Size(cut)))
  other = Requirements { ..wanted, is_stem_by_stem: not wanted.is_stem_by_stem }
  expect without_order(Guide(plant, cuts, other)) == without_order(Guide(plant, cuts, wanted))
  expect with_suggestions(plant, cuts, other) == with_suggestions(plant, cuts, wanted)
  expect target_for(plant, other, 0) == target_for(plant, wanted, 0)
}
