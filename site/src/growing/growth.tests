import codec
import sha256
import ./species { Age, Species, seed_count }

test "the same stock grows the same plant, and another seed grows another" {
  stock = Stock { species: each(Species.all), age: :mature, seed: 7 }
  expect grow(stock) == grow(stock)
  expect grow(stock) != grow(Stock { ..stock, seed: 8 })
}

test "what's drawn is what's counted" (stock: Stock) {
  grown = grow(stock)
  expect grown.joints.size == grown.plant.nodes.size
  for id, node in grown.plant.nodes {
    joint = grown.joints[id]
    expect joint.leaves.size == node.leaves
    if node.below is some(below) {
      expect joint.stem.start == grown.joints[below].stem.end
    } else {
      expect joint.stem.start.y == 0.0
    }
  }
}

test "every plant reaches its full size, and branches" (stock: Stock) {
  grown = grow(stock)
  expect grown.joints.size == stock.age.nodes
  expect grown.plant.ids().any(id => grown.locate(id).contains("where it leaves"))
}

test "no two cuts are described in the same words" (stock: Stock) {
  grown = grow(stock)
  expect Set.of(grown.plant.ids().map(id => grown.locate(id))).size == grown.joints.size
}

fn first_try(stock: Stock) -> Specimen {
  var rng = random.new(stock.seed)
  grow_stems(stock, edit rng)
}

test "a seed whose first try has no side shoot still gives a branching plant" {
  stock = Stock { species: :pothos, age: :young, seed: 42 }
  expect not has_side_shoot(first_try(stock)) and has_side_shoot(grow(stock))
}

test "a seed whose first try boxes itself in still gives a plant of full size" {
  stock = Stock { species: :pothos, age: :mature, seed: 20 }
  expect first_try(stock).joints.size < 32 and grow(stock).joints.size == 32
}

// Saved lessons and links hold only a seed. If this fails, their cuts would land on other stems.
test "seeds grow the plants that they always have" {
  fingerprints = Species.all.map(kind => {
    plant = grow(Stock { species: kind, age: :overgrown, seed: 2027 }).plant
    plant.ids().sum(id => id * (plant.height(id) + 10 * plant.nodes[id].leaves))
  })

  expect fingerprints == [19030, 30696, 18293, 31685]
}

// All that a saved cut rests on. For each node in turn, this has its letter and place, the node
// that it grows from, and its leaves.
fn spelled_out(stock: Stock) -> Text {
  grown = grow(stock)
  names = grown.plant.ids().map(id => "{grown.shoot_name(id)}{grown.joints[id].place}")
  words = grown.plant.ids().map(id => {
    node = grown.plant.nodes[id]
    "{names[id]}/{node.below.map(below => names[below]) else "soil"}/{node.leaves}"
  })

  words.join(" ")
}

test "a seed that needs a second try grows the plant that it always has, node by node" {
  expect spelled_out(Stock { species: :pothos, age: :young, seed: 42 })
    == "A1/soil/1 B1/soil/1 C1/soil/0 A2/A1/1 B2/B1/1 C2/C1/0 A3/A2/1 B3/B2/1 C3/C2/1 "
      + "D1/C2/1 B4/B3/1 E1/B3/1 D2/D1/1 B5/B4/1 E2/E1/1 D3/D2/1 B6/B5/1 F1/B5/1"
}

// This takes a hundred seeds, from the first to the last.
fn digest_of(kind: Species, age: Age) -> Text {
  var plants = ""
  for seed in 0..seed_count by 101 {
    plants.add("{spelled_out(Stock { species: kind, age, seed })}\n")
  }

  codec.hex(sha256.sha256(plants)[..6])
}

// To see which plants have changed, give `spelled_out` to `stet eval --since`.
test digest_of {
  :pothos, :young      => "81811544bc68"
  :pothos, :mature     => "5411262933c5"
  :pothos, :overgrown  => "18798208cecd"
  :coleus, :young      => "39f1a1ace538"
  :coleus, :mature     => "e221dd803a37"
  :coleus, :overgrown  => "1fe9fb11cea5"
  :zebrina, :young     => "08f26fa57191"
  :zebrina, :mature    => "1b691cf4ca1c"
  :zebrina, :overgrown => "586a1ab0628f"
  :jade, :young        => "f90b095f0439"
  :jade, :mature       => "c3d39b6947ad"
  :jade, :overgrown    => "1ae8f4fce704"
}
