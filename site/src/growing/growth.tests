import ./species { Age, Species }

test "the same stock grows the same plant, and another seed grows another" {
  stock = Stock { species: each(Species.all), age: :mature, seed: 7 }
  expect grow(stock) == grow(stock)
  expect grow(stock) != grow(Stock { ..stock, seed: 8 })
}

test "what's drawn is what's counted" (stock: Stock) {
  grown = grow(stock)
  expect grown.joints.size == grown.plant.nodes.size
  for id, node in grown.plant.nodes {
    joint = grown.joints[id]
    expect joint.leaves.size == node.leaves
    if node.below is some(below) {
      expect joint.stem.start == grown.joints[below].stem.end
    } else {
      expect joint.stem.start.y == 0.0
    }
  }
}

test "every plant reaches its full size, and branches" (stock: Stock) {
  grown = grow(stock)
  expect grown.joints.size == stock.age.nodes
  expect grown.plant.ids().any(id => grown.locate(id).contains("where it leaves"))
}

test "no two cuts are described in the same words" (stock: Stock) {
  grown = grow(stock)
  expect Set.of(grown.plant.ids().map(id => grown.locate(id))).size == grown.joints.size
}

test "a seed whose first try has no side shoot still gives a branching plant" {
  expect has_side_shoot(grow(Stock { species: :pothos, age: :young, seed: 19 }))
}

// Saved lessons and links hold only a seed. If this fails, their cuts would land on other stems.
test "seeds grow the plants that they always have" {
  fingerprints = Species.all.map(kind => {
    plant = grow(Stock { species: kind, age: :overgrown, seed: 2027 }).plant
    plant.ids().sum(id => id * (plant.height(id) + 10 * plant.nodes[id].leaves))
  })

  expect fingerprints == [19030, 30696, 18293, 31685]
}
