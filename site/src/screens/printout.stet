// The cutting guide as it's printed, to take to the potting bench.
import icons { Icon }
import ../drawing/labeling { Labeling }
import ../drawing/labels { Labels }
import ../drawing/plant_drawing { PlantDrawing }
import ../drawing/scene
import ../session
import ../sharing
import ../wording
import ./step_parts { Note, StepHeading }
import ./ledger { Ledger }
import ./summary { ParentWarning }

pub view Printout() {
  <article class="printout">
    <header>
      <hgroup>
        <h2>"Cutting guide: {session.stock.title()}"</h2>
        <p><i>{session.stock.species.latin}</i>", {session.stock.age.name}"</p>
      </hgroup>
      <button on.click={sharing.copy_link(:lesson)}><Icon name={icons.link}/>"Copy link"</button>
      <button on.click={sharing.copy_link(:practice)}>
        <Icon name={icons.link}/>"Copy practice link"
      </button>
      <button class="primary" on.click={Window.print()}><Icon name={icons.printer}/>"Print"</button>
    </header>
    <ParentWarning guide={session.guide} plant={session.specimen.plant} wanted={session.wanted}/>
    <div class="overview">
      <Diagram/>
      <Expectations/>
    </div>
    <p class="advice">
      <strong>"{session.stock.species.label}: "</strong>
      <span>{session.stock.species.advice()}</span>
    </p>
    <Instructions/>
  </article>
}

view Diagram() {
  live layout = scene.pulled_apart(session.specimen, session.guide)
  live labeling = Labeling(session.specimen, @layout, session.guide.steps)

  <svg
    viewBox="0 0 {scene.width} {scene.height}"
    role="img"
    aria-label="The plant, with its cuts numbered"
  >
    <PlantDrawing specimen={session.specimen} layout={@layout} made={session.guide.steps}/>
    <Labels labeling={@labeling}/>
  </svg>
}

view Expectations() {
  (guide, wanted) = (session.guide, session.wanted)

  <div class="expectations">
    <p class="pots">"Expect " <strong>{guide.pots.with_noun("pot", "pots")}</strong></p>
    <p>"{wording.cuttings(guide.cuttings)}, up to {wanted.per_pot} to a pot."</p>
    <Ledger plant={session.specimen.plant} guide={guide}/>
    <p class="muted">{wording.needs(wanted)}</p>
  </div>
}

view Instructions() {
  if session.guide.steps.is_empty() {
    <p class="empty">"No cuts are marked on this plant yet."</p>
    return
  }

  <p class="method">
    <strong>"Cut in this order, from the tips inward, "</strong>
    "with clean, sharp scissors. Nodes are the pale dots, and are counted from the base of each lettered stem. "
    "A cutting has a solid line around it, and waste has a dashed one."
  </p>
  if session.wanted.is_stem_by_stem {
    <p class="method"><strong>"Finish each stem before you start the next."</strong></p>
  }
  <ol class="steps">
    for step in session.guide.steps {
      <li class="step">
        <StepHeading step={step} specimen={session.specimen} wanted={session.wanted}/>
        <span class="tick-box"></span>
        <Note text={session.lesson.note_on(step.cut)}/>
      </li>
    }
  </ol>
}
