// The drawing on which cuts are marked, by pointer or by keyboard.
import browser
import extra/gestures { Taps }
import extra/zoomable { Zoom, Zoomable }
import ../drawing/labeling { Labeling }
import ../drawing/labels { Labels }
import ../drawing/parts { Posed, path_around }
import ../drawing/plant_drawing { PlantDrawing, Table, fate_of }
import ../drawing/scene { Scene }
import ../growing/geometry { Point }
import ../growing/specimen { Specimen }
import ../rules/guide { Guide }
import ../rules/plant { NodeId, Plant }
import ../session
import ../wording

// How far to the side of a stem a click still counts.
const reach = 17.0

// `aim` is the stem that the pointer or the keyboard is on.
pub view CuttingBoard(edit aim: NodeId?) {
  var zoom = Zoom()
  var zoom_at_press = Zoom()
  var taps = Taps()
  var was_stem_clicked = false
  var is_second_tap = false
  live layout = scene.pulled_apart(session.specimen, session.guide)
  live labeling = Labeling(session.specimen, @layout, session.guide.steps)
  live trial = @aim.map(id => Guide(session.specimen.plant, session.cuts + [id], session.wanted))
  live piece = if @aim is some(id) { @trial?.step_at(id) } else { none }

  // On a stem the arrow keys don't move the picture, so it follows the keyboard's focus instead.
  fn follow_focus() {
    if @zoom.scale == 1.0 { return }
    stem = document.query_selector(".stem-button:focus-visible") else return
    picture = stem.closest("svg") else panic("a stem is always in the picture")
    (part, whole) = (stem.get_bounding_client_rect(), picture.get_bounding_client_rect())
    @zoom = Zoom(
      scale: @zoom.scale,
      x: (part.x + part.width / 2.0 - whole.x) / whole.width,
      y: (part.y + part.height / 2.0 - whole.y) / whole.height,
    )
  }

  // Zoomable zooms as the second press of a double click lifts, and can't be told not to. If the
  // first was on a stem, this puts the zoom back before anything is drawn.
  fn lift(event: PointerEvent) {
    is_repeat = @taps.is_double(event) and @was_stem_clicked
    if is_repeat { @zoom = @zoom_at_press }

    // A mouse's clicks say which is the second, but a finger's may not.
    @is_second_tap = is_repeat and event.touch
    @was_stem_clicked = false
  }

  <div
    class="picture"
    on.focusin={follow_focus()}
    on.pointerdown={@zoom_at_press = @zoom}
    on.pointerup={lift(event)}
  >
    <Zoomable label="The plant" fills={true} most={4.0} zoom={edit @zoom}>
      <svg viewBox="0 0 {scene.width} {scene.height}" role="group" aria-label="Places to cut">
        <Table/>
        <PlantDrawing
          specimen={session.specimen}
          layout={@layout}
          made={session.guide.steps}
          lit={@piece?.nodes else []}
        />
        <g role="presentation" on.click={@was_stem_clicked = true}>
          <StemButtons
            layout={@layout}
            aim={edit @aim}
            on.pick={if not @is_second_tap { session.toggle_cut(value) }}
          />
        </g>
        <Labels
          labeling={@labeling}
          class="clickable"
          on.pick={if not @is_second_tap { Window.focus("note-{value}") }}
        />
      </svg>
    </Zoomable>
  </div>
  <p class="caption">
    if @trial is some(trial) and @piece is some(piece) {
      <span>
        if session.cuts.has(piece.cut) { "Cut {piece.number}: " } else { "Cut here: " }
      </span>
      "{wording.counts(piece.tally)}. "
      <strong class="fate-{fate_of(piece).name}">
        "{wording.verdict(piece, session.wanted)}. "
      </strong>
      <Consequence trial={trial} is_marked={session.cuts.has(piece.cut)}/>
    } else {
      <strong>"Click a stem to cut it. "</strong>
      "The pale dots are nodes, the joints that new growth comes from."
    }
  </p>
}

view Consequence(trial: Guide, is_marked: Bool) {
  if is_marked {
    "Click the stem again to mend it."
  } else if trial.is_parent_gone and not session.guide.is_parent_gone {
    <strong class="danger">"The parent would have no node left to grow from."</strong>
  } else if trial.is_parent_short {
    <strong class="danger">
      "The parent would keep only {wording.leaves(trial.parent.leaves)}."
    </strong>
  } else {
    "The parent would keep {wording.leaves(trial.parent.leaves)}."
  }
}

// The Tab key stops at only one stem, and the arrow keys go on from there.
view StemButtons(layout: Scene, edit aim: NodeId?, on.pick: NodeId) {
  var tab_stop: NodeId = 0

  fn click(id: NodeId, event: PointerEvent) {
    // A finger has left the stem by now, and a second tap brings no focus event.
    @aim = id
    if event.click_count < 2 { on.pick(id) }
  }

  fn press(id: NodeId, event: KeyEvent) {
    if event.key is "Enter" | " " {
      session.toggle_cut(id)
    } else {
      next = neighbor(session.specimen.plant, id, event.key) else return
      Window.focus("stem-{next}")
    }

    event.prevent_default()
    event.stop_propagation()
  }

  for id, joint in session.specimen.joints key id {
    // A button stays with the stump, so that it's still under the pointer after the cut.
    <Posed pose={layout.pose_below(session.specimen, id)}>
      <path
        id="stem-{id}"
        class="stem-button"
        d={path_around(target_of(session.specimen, id))}
        role="button"
        tabindex={if id == @tab_stop { 0 } else { -1 }}
        aria-label={session.specimen.locate(id)}
        aria-pressed={session.cuts.has(id)}
        on.click={click(id, event)}
        on.keydown={press(id, event)}
        on.pointerenter={@aim = id}
        on.pointerleave={@aim = none}
        on.focus={(@aim, @tab_stop) = (id, id)}
        on.blur={@aim = none}
      />
      if @aim == id and not session.cuts.has(id) {
        middle = joint.stem.middle()
        <path
          class="aim"
          d="M-26 0H26"
          transform="translate({middle.x} {middle.y}) rotate({joint.stem.middle_heading()})"
        />
      }
    </Posed>
  }
}

// The corners of a stem's button. It tapers toward a fork, so as not to cover the other stem there.
fn target_of(specimen: Specimen, id: NodeId) -> List<Point> {
  (stem, below) = (specimen.joints[id].stem, specimen.plant.nodes[id].below)
  is_forked = below is not none and specimen.plant.nodes.count(node => node.below == below) > 1
  spine = [
    (stem.start, stem.start.heading_to(stem.bend), if is_forked { 0.0 } else { reach }),
    (stem.middle(), stem.middle_heading(), reach),
    (stem.end, stem.end_heading(), reach),
  ]
  left = spine.map(((point, heading, out)) => point.toward(heading - 90.0, out))
  right = spine.map(((point, heading, out)) => point.toward(heading + 90.0, out))
  left + right.reversed()
}

// Up and down follow a stem. The plant grew a level at a time, so the next id is the next across.
fn neighbor(plant: Plant, id: NodeId, key: Str) -> NodeId? {
  match key {
    "ArrowUp" => plant.nodes.find_where(node => node.below == id) else id
    "ArrowDown" => plant.nodes[id].below else id
    "ArrowLeft" => max(id, 1) - 1
    "ArrowRight" => min(id + 1, plant.nodes.size - 1)
    else => none
  }
}
