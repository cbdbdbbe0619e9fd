// The numbers on the cuts and the letters on the stems, which keep their size at any scale.
import ../growing/geometry { Point }
import ../rules/plant { NodeId }
import ./labeling { Labeling, Letter, Mark }
import ./parts { Posed }
import ./plant_drawing { fate_of }
import ./pose { Pose }

// Cuts whose numbers come after `current` are gray. `on.pick` hears of a click on a number.
pub view Labels(labeling: Labeling, current: Int = Int.max_value(), on.pick: NodeId, ...g) {
  <g ...>
    // The lines come first, so that none is drawn through a label.
    for letter in labeling.letters {
      if letter.needs_line { <LetterLine letter={letter}/> }
    }
    for mark in labeling.marks key mark.step.cut {
      <CutLine mark={mark} class.later={mark.step.number > current}/>
    }
    for letter in labeling.letters {
      <Posed pose={Pose { at: letter.plot.middle() }} aria-hidden="true">
        <text class="stem-letter">"{letter.name}"</text>
      </Posed>
    }
    // A number can appear under a double click on a stem, whose second press leaves the focus
    // alone.
    for mark in labeling.marks key mark.step.cut {
      <CutMark
        mark={mark}
        class.later={mark.step.number > current}
        on.mousedown={event.prevent_default()}
        on.click={if event.click_count < 2 { on.pick(mark.step.cut) }}
      />
    }
  </g>
}

view LetterLine(letter: Letter) {
  live tip = letter.tip.minus(letter.plot.middle())
  live start = Point {}.toward(Point {}.heading_to(@tip), 10.0)

  <Posed pose={Pose { at: letter.plot.middle() }}>
    <line class="letter-line" x1={@start.x} y1={@start.y} x2={@tip.x} y2={@tip.y}/>
  </Posed>
}

// It runs from the number through the cut, and a little way past.
view CutLine(mark: Mark, ...line) {
  live tag = mark.plot.middle().minus(mark.gap)
  live tail = Point {}.toward(@tag.heading_to(Point {}), 18.0)

  <Posed pose={Pose { at: mark.gap }}>
    <line
      class="cut-line fate-{fate_of(mark.step).name}"
      x1={@tail.x}
      y1={@tail.y}
      x2={@tag.x}
      y2={@tag.y}
      ...
    />
  </Posed>
}

view CutMark(mark: Mark, ...g) {
  live tag = mark.plot.middle().minus(mark.gap)

  <Posed pose={Pose { at: mark.gap }}>
    <g class="cut-mark fate-{fate_of(mark.step).name}" role="presentation" ...>
      <circle cx={@tag.x} cy={@tag.y} r="14"/>
      <text x={@tag.x} y={@tag.y}>{mark.step.number}</text>
    </g>
  </Posed>
}
