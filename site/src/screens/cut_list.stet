// The cuts in the order in which they're made, each with its piece and the owner's note.
import icons { Icon }
import ../rules/guide { Step }
import ../rules/plant { NodeId }
import ../session
import ./step_parts { StepHeading }

pub view CutList(edit aim: NodeId?) {
  <section class="cuts" aria-labelledby="cuts" tabindex="-1">
    <header>
      <h2 id="cuts">"Cuts, tips first"</h2>
      <button class="small" on.click={session.suggest_cuts()}>
        <Icon name={icons.lightbulb}/>"Suggest cuts"
      </button>
      <button
        class="small ghost"
        disabled={session.cuts.is_empty()}
        on.click={session.clear_cuts()}
      >
        "Clear"
      </button>
    </header>
    if session.guide.steps.is_empty() {
      <p class="empty">
        "No cuts yet. Click a stem between two nodes, and all that's above comes off as one piece."
      </p>
    }
    <ol class="steps">
      for step in session.guide.steps { <CutRow step={step} aim={edit @aim}/> }
    </ol>
  </section>
}

view CutRow(step: Step, edit aim: NodeId?) {
  fn remove() {
    @aim = none
    session.toggle_cut(step.cut)
  }

  <li
    class="step"
    class.current={@aim == step.cut}
    on.pointerenter={@aim = step.cut}
    on.pointerleave={@aim = none}
  >
    <StepHeading step={step} specimen={session.specimen} wanted={session.wanted}/>
    <button
      class="icon small ghost"
      aria-label="Remove cut {step.number}"
      on.click={if event.click_count < 2 { remove() }}
    >
      <Icon name={icons.x}/>
    </button>
    <textarea
      id="note-{step.cut}"
      rows="1"
      aria-label="Note on cut {step.number}"
      placeholder="Why cut here? Add a note."
      value={session.lesson.note_on(step.cut)}
      on.input={session.set_note(step.cut, value)}
      on.blur={session.end_gesture()}
    ></textarea>
  </li>
}
