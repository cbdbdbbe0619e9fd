// Each species' leaf. A blade is drawn 100 long, pointing up from the origin, and then scaled.
import ../growing/geometry { Point }
import ../growing/species { Species }
import ../growing/specimen { Leaf }

pub view LeafDrawing(species: Species, leaf: Leaf, node: Point) {
  <g class="leaf" transform="translate({node.x} {node.y}) rotate({leaf.heading})">
    <line class="stalk" y2={-leaf.stalk - 8.0}/>
    <g transform="translate(0 {-leaf.stalk}) scale({leaf.blade / 100.0})">
      match species {
        :pothos => <PothosBlade/>
        :coleus => <ColeusBlade/>
        :zebrina => <ZebrinaBlade/>
        :jade => <JadeBlade/>
      }
    </g>
  </g>
}

view PothosBlade() {
  <path
    class="blade"
    d="M0-6C-14 8-41 0-39-30C-37-60-10-76 3-100C11-76 38-60 38-28C38 0 14 8 0-6Z"
  />
  <path
    class="marking"
    d="M3-20Q20-22 31-42Q13-38 3-20ZM-3-36Q-21-38-27-55Q-10-51-3-36ZM3-50Q16-55 17-68Q7-64 3-50ZM-4-14Q-20-10-31-25Q-16-24-4-14Z"
  />
  <path class="vein" d="M0-6Q-2-50 2-88"/>
}

view ColeusBlade() {
  <path
    class="blade"
    d="M0 0Q-14 0-20-7Q-30-11-29-20Q-37-27-32-35Q-37-44-29-50Q-32-61-23-64Q-23-76-14-78Q-11-90 0-100Q11-90 14-78Q23-76 23-64Q32-61 29-50Q37-44 32-35Q37-27 29-20Q30-11 20-7Q14 0 0 0Z"
  />
  <path class="marking" d="M0-4C-36-10-28-52 0-86C28-52 36-10 0-4Z"/>
  <path class="flame" d="M0-4L-15-24L-7-23L-14-43L-5-39L0-72L5-39L14-43L7-23L15-24Z"/>
}

view ZebrinaBlade() {
  <path class="blade" d="M0 0C-36-10-30-62 0-100C30-62 36-10 0 0Z"/>
  <path
    class="marking"
    d="M-4-8C-27-22-21-58-2-88C-9-58-10-30-4-8ZM4-8C27-22 21-58 2-88C9-58 10-30 4-8Z"
  />
}

view JadeBlade() {
  <path
    class="blade"
    d="M0 0C-14-8-36-40-34-66C-32-90-14-100 0-100C14-100 32-90 34-66C36-40 14-8 0 0Z"
  />
  <path class="marking" d="M-10-30C-24-50-28-80-6-88C-14-70-14-50-10-30Z"/>
}
