// A table that accounts for every node and leaf.
import fields
import extra/data_table
import ../rules/guide { Guide, Step }
import ../rules/plant { Plant }

data Row { part: Text, nodes: Int, leaves: Int }
Row is fields.Fields

fn row_for(part: Str, steps: [Step]) -> Row {
  Row { part, nodes: steps.sum(it => it.tally.nodes), leaves: steps.sum(it => it.tally.leaves) }
}

// The last row is counted from the plant itself, so a reader can check the others against it.
fn rows_of(plant: Plant, guide: Guide) -> List<Row> {
  [
    row_for("Cuttings", guide.steps.filter(step => step.verdict == :cutting)),
    row_for("Waste", guide.steps.filter(step => step.verdict != :cutting)),
    Row { part: "Parent", nodes: guide.parent.nodes, leaves: guide.parent.leaves },
    Row { part: "Whole plant", nodes: plant.nodes.size, leaves: plant.leaf_count() },
  ]
}

pub view Ledger(plant: Plant, guide: Guide) {
  live columns = [
    data_table.column("part", "Part", sortable: false),
    data_table.column("nodes", "Nodes", sortable: false),
    data_table.column("leaves", "Leaves", sortable: false),
  ]
  live table = data_table.table(rows_of(plant, guide), row => row.part, @columns)

  <data_table.Table
    table={@table}
    label="Where every node and leaf goes"
    cards={false}
    class="ledger"
  />
}
