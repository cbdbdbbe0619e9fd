// A dry run for new staff, which goes through the guide one cut at a time.
import ../drawing/bench { Bench }
import ../drawing/furniture { BenchDrawing }
import ../drawing/labels { Labels }
import ../drawing/scene
import ../session
import ../wording
import ./step_buttons { StepButtons }
import ./step_parts { Note, StepHeading }
import ./summary { ParentWarning }

pub view Rehearsal() {
  var made: Size = 0

  <div class="workspace">
    <section class="stage" aria-label="Potting bench">
      <BenchPicture made={@made}/>
      <Progress made={@made}/>
    </section>
    <div class="panel rehearsal">
      <Playback made={edit @made}/>
      <ParentWarning guide={session.guide} plant={session.specimen.plant} wanted={session.wanted}/>
      <div class="panel-body">
        <section aria-live="polite"><NextUp made={@made}/></section>
        <Primer/>
      </div>
    </div>
  </div>
}

view Playback(edit made: Size) {
  live total = session.guide.steps.size
  live is_done = @made == @total

  <div class="playback">
    <StepButtons made={@made} is_done={@is_done} on.back={@made -= 1} on.cut={@made += 1}/>
    <button disabled={@total == 0} on.click={@made = if @is_done { 0 } else { @total }}>
      if @is_done { "Start over" } else { "Make all" }
    </button>
  </div>
}

view BenchPicture(made: Size) {
  live bench = Bench(session.specimen, session.guide, made)
  live coming = session.guide.steps[made..]
  live labeling = @bench.labeling(@coming)

  <div class="picture bench">
    <svg
      viewBox="0 0 {scene.width} {scene.height}"
      role="img"
      aria-label="The plant, the pots and the compost"
    >
      <BenchDrawing bench={@bench} lit={@coming.first()?.nodes else []}/>
      <Labels labeling={@labeling} current={made + 1}/>
    </svg>
  </div>
}

view Progress(made: Size) {
  steps = session.guide.steps
  potted = steps[..made].count(step => step.pot is not none)
  still_on = session.guide.parent.leaves + steps[made..].sum(step => step.tally.leaves)

  <p class="caption">
    "{wording.cuttings(potted)} potted, {(made - potted).with_noun("piece", "pieces")} in the compost, "
    "{wording.leaves(still_on)} on the plant."
  </p>
}

view NextUp(made: Size) {
  guide = session.guide

  if guide.steps.get(made) is some(step) {
    <h2>"Cut {step.number} of {guide.steps.size}"</h2>
    <div class="step current">
      <StepHeading step={step} specimen={session.specimen} wanted={session.wanted}/>
      <Note text={session.lesson.note_on(step.cut)}/>
    </div>
  } else if made == 0 {
    <p class="empty">"There's nothing to rehearse yet. Mark some cuts first."</p>
  } else {
    <h2>"That's every cut"</h2>
    <p class="result">
      "You have {wording.cuttings(guide.cuttings)} in {guide.pots.with_noun("pot", "pots")}. "
      "The parent keeps {wording.nodes(guide.parent.nodes)} and {wording.leaves(guide.parent.leaves)}."
    </p>
  }
}

view Primer() {
  <section>
    <h2>"What to look for"</h2>
    <dl class="primer">
      <dt>"Count the nodes"</dt>
      <dd>
        "They're the joints that new growth comes from, drawn as pale dots. A cutting needs {session.wanted.min_nodes}."
      </dd>
      <dt>"Start at the tips"</dt>
      <dd>
        "Work inward, and each stem is still on the plant, the right way up, when you come to cut it."
      </dd>
      <dt>"Spare the parent"</dt>
      <dd>
        "Its leaves feed it while it grows back. This one needs {session.wanted.parent_leaves}."
      </dd>
      <dt>{session.stock.species.label}</dt>
      <dd>{session.stock.species.advice()}</dd>
    </dl>
  </section>
}
