// Grows a plant from a seed. Its stems and leaves turn toward open space, as real ones do, which
// keeps them far enough apart to count.
import random { Rng }
import ../rules/plant { LeafCount, NodeId, Plant }
import ./geometry { Curve, Point }
import ./species { Habit, Stock }
import ./specimen { Joint, Leaf, Specimen, shoot_names }

// The turns that a stem or a leaf tries, in order, when it looks for room.
const swerves = [0.0, 14.0, -14.0, 28.0, -28.0]

// A place where the plant may grow next. One whose `place` is 1 would begin a shoot.
data Bud { below: NodeId?, at: Point, heading: F64, place: Int = 1 }

pub fn grow(stock: Stock) -> Specimen {
  var rng = random.new(stock.seed)
  var grown = grow_stems(stock, edit rng)

  // Now and then a plant boxes itself in or never branches, and has little to teach.
  while grown.joints.size < stock.age.nodes or not has_side_shoot(grown) {
    grown = grow_stems(stock, edit rng)
  }

  for id in grown.plant.ids() { add_leaves(edit grown, id, stock.species.habit(), edit rng) }

  grown
}

fn has_side_shoot(grown: Specimen) -> Bool {
  grown.joints.count(joint => joint.place == 1) > grown.plant.nodes.count(it => it.below is none)
}

fn grow_stems(stock: Stock, edit rng: Rng) -> Specimen {
  habit = stock.species.habit()
  var grown = Specimen { species: stock.species, plant: Plant(), joints: [] }
  var buds = buds_in_soil(habit, habit.stems + stock.age.extra_stems, edit rng)
  while grown.joints.size < stock.age.nodes {
    bud = buds.pop_front() else break
    id = open_bud(edit grown, bud, habit, edit rng) else continue
    for next in buds_on(grown.joints[id], id, habit, edit rng) { buds.push_back(next) }
  }

  grown
}

fn wobble(edit rng: Rng, most: F64) -> F64 { (rng.float() * 2.0 - 1.0) * most }

fn buds_in_soil(habit: Habit, count: Int, edit rng: Rng) -> Deque<Bud> {
  var buds = Deque<Bud>()
  for index in 0..count {
    across = if count == 1 { 0.0 } else { 2.0 * F64(index) / F64(count - 1) - 1.0 }
    at = Point(across * 12.0 * F64(count), 0.0)
    buds.push_back(Bud { below: none, at, heading: across * habit.fan + wobble(edit rng, 6.0) })
  }

  buds
}

fn buds_on(joint: Joint, id: NodeId, habit: Habit, edit rng: Rng) -> List<Bud> {
  (at, heading) = (joint.stem.end, joint.stem.end_heading())
  tip = Bud { below: id, at, heading, place: joint.place + 1 }
  if joint.place == 1 or not rng.chance(habit.branching) { return [tip] }

  turn = if rng.chance(0.5) { 58.0 } else { -58.0 }
  [tip, Bud { below: id, at, heading: heading + turn }]
}

// Returns the new node, or none if the bud has no room to grow.
fn open_bud(edit grown: Specimen, bud: Bud, habit: Habit, edit rng: Rng) -> NodeId? {
  begins_shoot = bud.place == 1
  if begins_shoot and grown.plant.shoot_count >= shoot_names.size { return none }

  stem = try find_room(grown.joints, bud, habit, edit rng)
  height = bud.below.map(below => grown.plant.height(below)) else 0
  thickness = habit.thickness * (0.45 + 0.55 * (0.8).powi(height))
  grown.joints.push(Joint { stem, thickness, leaves: [], place: bud.place })
  grown.plant.sprout(bud.below, leaves_kept(habit, height, edit rng), begins_shoot)
}

fn find_room(joints: [Joint], bud: Bud, habit: Habit, edit rng: Rng) -> Curve? {
  half = habit.internode * (0.5 + wobble(edit rng, 0.06))
  bend = bud.at.toward(bud.heading, half)
  heading = bud.heading + habit.droop * bud.heading.to_radians().sin() + wobble(edit rng, 14.0)
  for swerve in swerves {
    end = bend.toward(heading + swerve, half)
    is_crowded = joints.any(joint => joint.stem.end.distance_to(end) < habit.internode * 0.82)
    is_by_pot = end.y > -20.0 and end.x.abs() < 160.0
    is_too_far = end.y > 80.0 or end.x.abs() > 470.0 or end.y < -600.0
    if bud.below is none or not (is_crowded or is_by_pot or is_too_far) {
      return Curve { start: bud.at, bend, end }
    }
  }

  none
}

// A stock plant has dropped some of its leaves, mostly the old ones near the soil.
fn leaves_kept(habit: Habit, height: Int, edit rng: Rng) -> LeafCount {
  drop_chance = 0.5 / F64(1 + 4 * height * height)
  if rng.chance(drop_chance) { return 0 }
  if habit.has_paired_leaves and not rng.chance(drop_chance) { 2 } else { 1 }
}

fn add_leaves(edit grown: Specimen, id: NodeId, habit: Habit, edit rng: Rng) {
  is_tip = grown.next_on_shoot(id) is none
  (size, spread) = if is_tip { (0.78, 46.0) } else { (1.0, 72.0) }
  for index in 0..grown.plant.nodes[id].leaves {
    joint = grown.joints[id]
    side = if (joint.place + index) % 2 == 0 { 1.0 } else { -1.0 }
    ahead = joint.stem.end_heading() + wobble(edit rng, 8.0)
    blade = habit.blade * (size + wobble(edit rng, 0.1))

    // Leaves take turns left and right, but a single one may cross over if its side is taken.
    sides: List<F64> = if grown.plant.nodes[id].leaves == 1 { [side, -side] } else { [side] }
    headings = sides.flat_map(it => swerves.map(swerve => ahead + it * spread + swerve))
    choices = headings.map(heading => Leaf { heading, stalk: habit.stalk, blade })
    leaf = choices.min_by(it => crowding(grown.joints, joint.middle_of(it), blade))
    grown.joints[id].leaves.push(leaf else panic("there's always a swerve to try"))
  }
}

// Adds up how far the nearby stems and leaves reach into a leaf's space.
fn crowding(joints: [Joint], middle: Point, space: F64) -> Int {
  neighbors = joints.flat_map(joint => {
    joint.leaves.map(leaf => joint.middle_of(leaf)) + [joint.stem.end, joint.stem.middle()]
  })

  neighbors.sum(point => (space * 0.8 - point.distance_to(middle)).to_int_clamped(0, 100).pow(2))
}
