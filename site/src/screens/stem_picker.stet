// A picture that zooms, in which a stem is picked by pointer or by keyboard.
import browser
import extra/gestures { Taps }
import extra/zoomable { Zoom, Zoomable }
import ../drawing/labeling { Labeling }
import ../drawing/labels { Labels }
import ../drawing/parts { Posed, path_around }
import ../drawing/scene { Scene }
import ../growing/geometry { Point }
import ../growing/specimen { Specimen }
import ../rules/plant { NodeId, Plant }

// How far to the side of a stem a click still counts.
const reach = 17.0

// The children draw the plant. Its `places` can be picked, and those that are `chosen` already have
// been. A line crosses the `sighted` stem, and `aim` is the one that the pointer or keyboard is on.
pub view StemPicker(
  specimen: Specimen,
  layout: Scene,
  labeling: Labeling,
  places: [NodeId],
  chosen: [NodeId],
  sighted: NodeId?,
  children: view(),
  edit aim: NodeId? = none,
  on.pick: NodeId,
  on.pick_number: NodeId,
) {
  var zoom = Zoom()
  var zoom_at_press = Zoom()
  var taps = Taps()
  var was_stem_clicked = false
  var is_second_tap = false

  // On a stem the arrow keys don't move the picture, so it follows the keyboard's focus instead.
  fn follow_focus() {
    if @zoom.scale == 1.0 { return }
    stem = document.query_selector(".stem-button:focus-visible") else return
    picture = stem.closest("svg") else panic("a stem is always in the picture")
    (part, whole) = (stem.get_bounding_client_rect(), picture.get_bounding_client_rect())
    @zoom = Zoom(
      scale: @zoom.scale,
      x: (part.x + part.width / 2.0 - whole.x) / whole.width,
      y: (part.y + part.height / 2.0 - whole.y) / whole.height,
    )
  }

  // Zoomable zooms as the second press of a double click lifts, and can't be told not to. If the
  // first was on a stem, this puts the zoom back before anything is drawn.
  fn lift(event: PointerEvent) {
    is_repeat = @taps.is_double(event) and @was_stem_clicked
    if is_repeat { @zoom = @zoom_at_press }

    // A mouse's clicks say which is the second, but a finger's may not.
    @is_second_tap = is_repeat and event.touch
    @was_stem_clicked = false
  }

  <div
    class="picture"
    on.focusin={follow_focus()}
    on.pointerdown={@zoom_at_press = @zoom}
    on.pointerup={lift(event)}
  >
    <Zoomable label="The plant" fills={true} most={4.0} zoom={edit @zoom}>
      <svg viewBox="0 0 {scene.width} {scene.height}" role="group" aria-label="Places to cut">
        children()
        <g role="presentation" on.click={@was_stem_clicked = true}>
          <StemButtons
            specimen={specimen}
            layout={layout}
            places={places}
            chosen={chosen}
            sighted={sighted}
            aim={edit @aim}
            on.pick_by_pointer={if not @is_second_tap { on.pick(value) }}
            on.pick_by_key={on.pick(value)}
          />
        </g>
        <Labels
          labeling={labeling}
          class="clickable"
          on.pick={if not @is_second_tap { on.pick_number(value) }}
        />
      </svg>
    </Zoomable>
  </div>
}

// The Tab key stops at only one stem, and the arrow keys go on from there.
view StemButtons(
  specimen: Specimen,
  layout: Scene,
  places: [NodeId],
  chosen: [NodeId],
  sighted: NodeId?,
  edit aim: NodeId?,
  on.pick_by_pointer: NodeId,
  on.pick_by_key: NodeId,
) {
  var last_focused: NodeId = 0
  live tab_stop = nearest_place(specimen.plant, places, @last_focused)

  fn click(id: NodeId, event: PointerEvent) {
    // A finger has left the stem by now, and a second tap brings no focus event.
    @aim = id
    if event.click_count < 2 { on.pick_by_pointer(id) }
  }

  fn press(id: NodeId, event: KeyEvent) {
    if event.key is "Enter" | " " {
      on.pick_by_key(id)
    } else {
      next = neighbor(specimen.plant, places, id, event.key) else return
      Window.focus("stem-{next}")
    }

    event.prevent_default()
    event.stop_propagation()
  }

  for id in places key id {
    // A button stays with the stump, so that it's still under the pointer after the cut.
    <Posed pose={layout.pose_below(specimen, id)}>
      <path
        id="stem-{id}"
        class="stem-button"
        d={path_around(target_of(specimen, id))}
        role="button"
        tabindex={if @tab_stop == id { 0 } else { -1 }}
        aria-label={specimen.locate(id)}
        aria-pressed={chosen.has(id)}
        on.click={click(id, event)}
        on.keydown={press(id, event)}
        on.pointerenter={@aim = id}
        on.pointerleave={@aim = none}
        on.focus={(@aim, @last_focused) = (id, id)}
        on.blur={@aim = none}
      />
      if sighted == id {
        stem = specimen.joints[id].stem
        <path
          class="aim"
          d="M-26 0H26"
          transform="translate({stem.middle().x} {stem.middle().y}) rotate({stem.middle_heading()})"
        />
      }
    </Posed>
  }
}

// The corners of a stem's button. It tapers toward a fork, so as not to cover the other stem there.
fn target_of(specimen: Specimen, id: NodeId) -> List<Point> {
  (stem, below) = (specimen.joints[id].stem, specimen.plant.nodes[id].below)
  is_forked = below is not none and specimen.plant.nodes.count(node => node.below == below) > 1
  spine = [
    (stem.start, stem.start.heading_to(stem.bend), if is_forked { 0.0 } else { reach }),
    (stem.middle(), stem.middle_heading(), reach),
    (stem.end, stem.end_heading(), reach),
  ]
  left = spine.map(((point, heading, out)) => point.toward(heading - 90.0, out))
  right = spine.map(((point, heading, out)) => point.toward(heading + 90.0, out))
  left + right.reversed()
}

// The first of the places on the way from a stem down to the soil, or else the first of them all.
pub fn nearest_place(plant: Plant, places: [NodeId], id: NodeId) -> NodeId? {
  places.last_where(place => plant.carries(place, id)) else places.first()
}

// Up and down follow a stem. The plant grew a level at a time, so the next id is the next across.
fn neighbor(plant: Plant, places: [NodeId], id: NodeId, key: Str) -> NodeId? {
  match key {
    "ArrowUp" => places.first_where(place => plant.nodes[place].below == id) else id
    "ArrowDown" => plant.nodes[id].below else id
    "ArrowLeft" => places.last_where(place => place < id) else id
    "ArrowRight" => places.first_where(place => place > id) else id
    else => none
  }
}
