// How a plant is joined together, with nothing about how it looks.

// A node is known by its place in the plant's list.
pub type NodeId = Size

// A node is bare, or has one leaf or a pair.
pub type LeafCount = Int where 0 <= it <= 2

// A shoot is one lettered stem. They're numbered from 0 as they begin, and 0 is A.
pub type Shoot = Size

// `below` is the node that this one grows from, or none if it grows from the soil.
pub data Node { below: NodeId?, leaves: LeafCount, shoot: Shoot }

pub type Plant { pub readonly nodes: List<Node>, pub readonly shoot_count: Size = 0 }
  // A node only grows from an older one, so every stem leads down to the soil.
  claim every id in 0..@nodes.size {
    if @nodes[id].below is some(below) { below < id }
  }
  // A side shoot has a later letter than the shoot that it leaves.
  claim every id in 0..@nodes.size {
    if @nodes[id].below is some(below) { @nodes[below].shoot <= @nodes[id].shoot }
  }
  claim every node in @nodes { node.shoot < @shoot_count }

pub fn Plant.new() -> Plant { Plant { nodes: [] } }

// A node that grows from the soil always begins a shoot.
pub fn Plant.sprout(
  edit self,
  below: NodeId?,
  leaves: LeafCount,
  begins_shoot: Bool = false,
) -> NodeId {
  require if below is some(id) { id < @nodes.size }

  shoot = if below is some(id) and not begins_shoot { @nodes[id].shoot } else { @shoot_count }
  if shoot == @shoot_count { @shoot_count += 1 }
  @nodes.push(Node { below, leaves, shoot })
  @nodes.size - 1
}

pub fn Plant.ids(self) -> List<NodeId> {
  claim result == range_list(0, @nodes.size)
  claim leaves_among(self, result) == @nodes.sum(node => node.leaves)

  var ids = List<NodeId>()
  for id in 0..@nodes.size { ids.push(id) }

  ids
}

// Claims count leaves with this, since it can't panic.
pub spec fn leaves_among(plant: Plant, ids: [NodeId]) -> Int {
  ids.sum(id => if id < plant.nodes.size { plant.nodes[id].leaves } else { 0 })
}

pub fn Plant.leaves_on(self, ids: [NodeId]) -> Int {
  require ids.all(id => id < @nodes.size)
  claim result == leaves_among(self, ids)

  ids.sum(id => @nodes[id].leaves)
}

pub fn Plant.leaf_count(self) -> Int { @nodes.sum(node => node.leaves) }

// The number of nodes on the way from the soil to this one, including itself.
pub fn Plant.height(self, id: NodeId) -> Int {
  require id < @nodes.size
  decreases id
  claim terminates
  claim 1 <= result <= id + 1

  below = @nodes[id].below else return 1
  @height(below) + 1
}

// Whether the way from `id` down to the soil goes through `base`. A node carries itself.
pub fn Plant.carries(self, base: NodeId, id: NodeId) -> Bool {
  require id < @nodes.size
  decreases id
  claim terminates

  if id == base { return true }
  below = @nodes[id].below else return false
  @carries(base, below)
}
