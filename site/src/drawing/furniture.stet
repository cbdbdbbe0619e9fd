// The shelves, the pots and the compost tub. They're drawn over the plant, to hide the cut ends.
import ../rules/guide { Step }
import ./bench { compost, pot_on_shelf, vessel_depth }
import ./parts { Posed }

pub view Furniture(pots: Int, made: [Step]) {
  for number in 1..=pots {
    vessel = pot_on_shelf(number, pots)
    plank = vessel.headroom.width() / vessel.pose.scale + 4.0
    <Posed pose={vessel.pose}>
      <rect class="shelf" x={-plank / 2.0} y={vessel_depth} width={plank} height="11" rx="2"/>
      <NurseryPot number={number} is_planted={made.any(step => step.pot == number)}/>
    </Posed>
  }
  <Posed pose={compost.pose}>
    <path class="tub" d="M-66 0L-56 {vessel_depth}H56L66 0Z"/>
    <rect class="tub-rim" x="-71" y="-3" width="142" height="11" rx="5"/>
    <text class="tub-label" y="35">"Compost"</text>
  </Posed>
}

// It's a clear pot, in which roots appear once it has a cutting.
view NurseryPot(number: Int, is_planted: Bool) {
  <g class="nursery-pot" class.planted={is_planted}>
    <path class="soil" d="M-38 8L-29 {vessel_depth - 2.0}H29L38 8Z"/>
    <path class="root" pathLength="1" d="M0 16C-8 28 7 38-1 57"/>
    <path class="root" pathLength="1" d="M-13 16C-10 30-25 34-19 52"/>
    <path class="root" pathLength="1" d="M13 16C22 28 12 38 21 50"/>
    <path class="root" pathLength="1" d="M-2 28Q-12 36-10 48M0 38Q10 42 10 54M-14 26Q-24 27-28 35"/>
    <rect x="-43" y="-2" width="86" height="21" rx="4"/>
    <text y="9">"Pot {number}"</text>
  </g>
}
