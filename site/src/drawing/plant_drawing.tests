import ../growing/growth { grow }
import ../growing/species { Stock }
import ../rules/guide { Guide }
import ../rules/requirements { Requirements }

test "every leaf is drawn once, and no other's comes between a piece's border and its own" (
  stock: Stock,
  is_cut: [Bool; 50],
) {
  grown = grow(stock)
  guide = Guide(grown.plant, grown.plant.ids().filter(id => is_cut[id]), Requirements {})
  order = piece_by_piece(grown, guide.steps)
  expect order.sorted() == grown.plant.ids()
  expect order[..guide.parent.nodes] == guide.parent_nodes
  for step in guide.steps {
    border = order.find(step.cut) else panic("every node is drawn")
    expect order[border..border + step.nodes.size] == step.nodes
  }
}
