// The potting bench: the parent on the table, a shelf of pots above it and a compost tub beside it.
import ../growing/specimen { Specimen }
import ../rules/guide { Guide, Step }
import ./labeling { Labeling }
import ./pose { Area }
import ./potting { Potting, composted }
import ./scene { Scene, standing_in, table_top }
import ./vessels { pot_on_shelf, shelves_height }

// The parent stands below the shelves, and to the left of the tub.
const parent_room = Area { left: 30.0, top: shelves_height + 40.0, right: 830.0, bottom: table_top }

// The bench once the first `made` of these steps have been made, with `pots` on its shelves.
pub type Bench {
  pub readonly specimen: read Specimen,
  steps: [Step],
  made: Size,
  pub readonly pots: Int,
  pub readonly layout: Scene,
}

// It has the guide's pots, and enough spare ones to make `least_pots`.
pub fn Bench.new(specimen: Specimen, guide: Guide, made: Size, least_pots: Int = 0) -> Bench {
  pots = max(guide.pots, least_pots)
  var layout = standing_in(parent_room, specimen)
  for step in guide.steps[..made] {
    if step.pot is some(number) {
      Potting(specimen, step, guide.steps, pot_on_shelf(number, pots)).pot_up(edit layout)
    } else {
      pose = composted(specimen, step, guide.steps, layout.parent.scale)
      for id in step.nodes { layout.poses[id] = pose }
    }
  }

  Bench { specimen, steps: guide.steps, made, pots, layout }
}

pub fn Bench.steps_made(self) -> [Step] { @steps[..@made] }

// Letters the stems that are still on the parent, and numbers the cuts that are `coming`.
pub fn Bench.labeling(self, coming: [Step]) -> Labeling {
  Labeling(@specimen, @layout, coming, gone: @steps_made().flat_map(step => step.nodes))
}

// The plant as it's drawn here, with each cutting's lowest leaves and stems out of the mix.
pub fn Bench.as_potted(self) -> Specimen {
  var potted = copy @specimen
  for step in @steps_made() {
    pot = pot_on_shelf(step.pot else continue, @pots)
    Potting(@specimen, step, @steps, pot).reach_out_of_mix(edit potted, @layout)
  }

  potted
}
