// How one cut is described, on every screen and on paper.
import ../drawing/plant_drawing { fate_of }
import ../growing/specimen { Specimen }
import ../rules/guide { Step }
import ../rules/requirements { Requirements }
import ../wording

pub view StepHeading(step: Step, specimen: Specimen, wanted: Requirements) {
  <span class="step-number fate-{fate_of(step).name}">{step.number}</span>
  <div>
    <h3>{specimen.locate(step.cut)}</h3>
    <p class="outcome">
      "{wording.counts(step.tally)}. "
      <strong class="fate-{fate_of(step).name}">"{wording.verdict(step, wanted)}."</strong>
      if step.pot is some(pot) { " Pot {pot}." }
    </p>
  </div>
}

pub view Note(text: Str) {
  if not text.is_blank() { <p class="note">{text.trim()}</p> }
}
