// The drawing on which cuts are marked, by pointer or by keyboard.
import ../drawing/labeling { Labeling }
import ../drawing/plant_drawing { PlantDrawing, Table, fate_of }
import ../drawing/scene
import ../rules/guide { Guide }
import ../rules/plant { NodeId }
import ../session
import ../wording
import ./stem_picker { StemPicker }

// `aim` is the stem that the pointer or the keyboard is on.
pub view CuttingBoard(edit aim: NodeId?) {
  live layout = scene.pulled_apart(session.specimen, session.guide)
  live labeling = Labeling(session.specimen, @layout, session.guide.steps)
  live trial = @aim.map(id => Guide(session.specimen.plant, session.cuts + [id], session.wanted))
  live piece = if @aim is some(id) { @trial?.step_at(id) } else { none }

  <StemPicker
    specimen={session.specimen}
    layout={@layout}
    labeling={@labeling}
    places={session.specimen.plant.ids()}
    chosen={session.cuts}
    sighted={if @aim is some(id) and not session.cuts.has(id) { some(id) } else { none }}
    aim={edit @aim}
    on.pick={session.toggle_cut(value)}
    on.pick_number={Window.focus("note-{value}")}
  >
    <Table/>
    <PlantDrawing
      specimen={session.specimen}
      layout={@layout}
      made={session.guide.steps}
      lit={@piece?.nodes else []}
    />
  </StemPicker>
  <p class="caption">
    if @trial is some(trial) and @piece is some(piece) {
      <span>
        if session.cuts.has(piece.cut) { "Cut {piece.number}: " } else { "Cut here: " }
      </span>
      "{wording.counts(piece.tally)}. "
      <strong class="fate-{fate_of(piece).name}">
        "{wording.verdict(piece, session.wanted)}. "
      </strong>
      <Consequence trial={trial} is_marked={session.cuts.has(piece.cut)}/>
    } else {
      <strong>"Click a stem to cut it. "</strong>
      "The pale dots are nodes, the joints that new growth comes from."
    }
  </p>
}

view Consequence(trial: Guide, is_marked: Bool) {
  if is_marked {
    "Click the stem again to mend it."
  } else if trial.is_parent_gone and not session.guide.is_parent_gone {
    <strong class="danger">"The parent would have no node left to grow from."</strong>
  } else if trial.is_parent_short {
    <strong class="danger">
      "The parent would keep only {wording.leaves(trial.parent.leaves)}."
    </strong>
  } else {
    "The parent would keep {wording.leaves(trial.parent.leaves)}."
  }
}
