// Draws the potting bench: the plant, the shelves, the pots and the compost tub.
import ../rules/plant { NodeId }
import ./bench { Bench }
import ./parts { Posed }
import ./plant_drawing { PlantDrawing, Table }
import ./pose { Pose }
import ./vessels { compost, pot_on_shelf, vessel_depth }

// The nodes in `lit` are picked out.
pub view BenchDrawing(bench: Bench, lit: [NodeId]) {
  live potted = bench.as_potted()

  <Table/>
  <Pots bench={bench}/>
  <PlantDrawing
    specimen={@potted}
    layout={bench.layout}
    made={bench.steps_made()}
    lit={lit}
    has_borders={false}
  />
  <CompostTub/>
}

// The pots are clear, so they're drawn behind the plant, whose buried nodes then show.
view Pots(bench: Bench) {
  (pots, layout, made) = (bench.pots, bench.layout, bench.steps_made())

  for number in 1..=pots {
    vessel = pot_on_shelf(number, pots)
    plank = vessel.headroom.width() / vessel.pose.scale + 4.0
    <Posed pose={vessel.pose}>
      <rect class="shelf" x={-plank / 2.0} y={vessel_depth} width={plank} height="11" rx="2"/>
      <NurseryPot number={number} is_planted={made.any(step => step.pot == number)}/>
    </Posed>
  }
  for step in made {
    pot = pot_on_shelf(step.pot else continue, pots).pose
    node = layout.poses[step.cut].place(bench.specimen.joints[step.cut].stem.end)

    // Roots near a pot's side turn toward its middle.
    turn = (node.x - pot.at.x) / pot.scale * 0.5
    <Roots pose={Pose { at: node, turn, scale: (pot.scale + layout.poses[step.cut].scale) / 2.0 }}/>
  }
}

// It's drawn over the plant, to hide the cut ends.
view CompostTub() {
  <Posed pose={compost.pose}>
    <path class="tub" d="M-66 0L-56 {vessel_depth}H56L66 0Z"/>
    <rect class="tub-rim" x="-71" y="-3" width="142" height="11" rx="5"/>
    <text class="tub-label" y="35">"Compost"</text>
  </Posed>
}

// Its label is on the edge of the shelf, where it hides nothing.
view NurseryPot(number: Int, is_planted: Bool) {
  <g class="nursery-pot" class.planted={is_planted}>
    <path class="soil" d="M-46 0L-38 {vessel_depth - 2.0}H38L46 0Z"/>
    <rect x="-34" y={vessel_depth} width="68" height="21" rx="4"/>
    <text y={vessel_depth + 11.0}>"Pot {number}"</text>
  </g>
}

// They all start at the origin.
view Roots(pose: Pose) {
  <Posed pose={pose} class="roots">
    <path class="root" pathLength="1" d="M0 0C-13 5-7 17-15 27"/>
    <path class="root" pathLength="1" d="M0 0C-7 11-2 21-7 34"/>
    <path class="root" pathLength="1" d="M0 0C8 10 2 22 8 33"/>
    <path class="root" pathLength="1" d="M0 0C13 4 9 16 15 25"/>
  </Posed>
}
