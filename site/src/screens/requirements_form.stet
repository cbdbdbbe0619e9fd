// The owner's requirements. The numbers are sliders so that none can be left blank or half typed.
import ../rules/requirements { Requirements }
import ../session
import ./slider { Slider }

pub view RequirementsForm() {
  live wanted = session.wanted

  <section class="requirements" aria-labelledby="requirements">
    <h2 id="requirements">"Your requirements"</h2>
    <Slider
      label="Nodes a cutting needs"
      count={@wanted.min_nodes}
      least={requirements.least_nodes}
      most={requirements.most_nodes}
      on.slide={session.set_by_slider(Requirements { ..@wanted, min_nodes: value })}
      on.finish={session.end_gesture()}
    />
    <Slider
      label="Leaves a cutting needs"
      count={@wanted.min_leaves}
      least={requirements.least_leaves}
      most={requirements.most_leaves}
      on.slide={session.set_by_slider(Requirements { ..@wanted, min_leaves: value })}
      on.finish={session.end_gesture()}
    />
    <Slider
      label="Leaves the parent needs"
      count={@wanted.parent_leaves}
      least={requirements.least_parent_leaves}
      most={requirements.most_parent_leaves}
      on.slide={session.set_by_slider(Requirements { ..@wanted, parent_leaves: value })}
      on.finish={session.end_gesture()}
    />
    <Slider
      label="Cuttings to a pot"
      count={@wanted.per_pot}
      least={requirements.least_per_pot}
      most={requirements.most_per_pot}
      on.slide={session.set_by_slider(Requirements { ..@wanted, per_pot: value })}
      on.finish={session.end_gesture()}
    />
    <label class="stem-by-stem">
      <input
        type="checkbox"
        checked={@wanted.is_stem_by_stem}
        on.change={session.set_stem_by_stem(checked)}
      />
      "One stem at a time"
    </label>
  </section>
}
