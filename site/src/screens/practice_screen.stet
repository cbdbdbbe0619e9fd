// Where staff make the cuts themselves, and only hear of each one once it's made.
import icons { Icon }
import ../drawing/bench { Bench }
import ../drawing/furniture { BenchDrawing }
import ../practice
import ../rules/attempt { Attempt, Mistake, Outcome }
import ../rules/guide { Guide }
import ../wording
import ./stem_picker { StemPicker, nearest_place }
import ./step_buttons { StepButtons }
import ./step_parts { Note, StepHeading }
import ./summary { ParentWarning, Summary }

pub view Practice() {
  live attempt = practice.shown
  live guide = @attempt.guide()

  <div class="workspace practice">
    <section class="stage" aria-label="Practice bench">
      <Task/>
      // The key shows a new plant or the demonstration whole, however it was zoomed.
      <BenchPicker
        attempt={@attempt}
        guide={@guide}
        key={(practice.stock, practice.demonstrated is none)}
      />
      if practice.demonstrated is some(made) {
        <Demonstration made={made}/>
      } else if @attempt.is_finished {
        <Result/>
      } else if @attempt.target > 0 {
        <Scissors/>
      }
    </section>
    <div class="panel">
      <Summary guide={@guide} plant={@attempt.plant}/>
      <ParentWarning guide={@guide} plant={@attempt.plant} wanted={@attempt.wanted}/>
      <div class="panel-body"><Outcomes attempt={@attempt}/></div>
      <Again/>
    </div>
  </div>
}

view Task() {
  fn finish() {
    practice.finish()
    Window.focus("grade")
  }

  fn end_demonstration() {
    practice.demonstrate(none)
    Window.focus("grade")
  }

  (target, wanted) = (practice.attempt.target, practice.attempt.wanted)

  <header class="task">
    if target == 0 {
      <h2>"This plant can't spare a cutting."</h2>
    } else if practice.demonstrated is not none {
      <h2>"Demonstration: {wording.cuttings(target)}"</h2>
      <button on.click={end_demonstration()}>"Back to my attempt"</button>
    } else {
      <h2>"Take {wording.cuttings(target)}"</h2>
      if not practice.attempt.is_finished {
        <button id="finish" on.click={finish()}>"Finish"</button>
      }
    }
    <p>
      "{practice.stock.title()}. {wording.needs(wanted)} A pot holds {wording.cuttings(wanted.per_pot)}."
    </p>
  </header>
}

view BenchPicker(attempt: Attempt, guide: Guide) {
  // The pots that the target needs are set out from the start.
  live least_pots = attempt.wanted.pots_for(attempt.target)
  live bench = Bench(practice.specimen, guide, guide.steps.size, @least_pots)

  <StemPicker
    specimen={practice.specimen}
    layout={@bench.layout}
    labeling={@bench.labeling(practice.coming)}
    places={practice.attempt.places()}
    chosen={if practice.picked is some(place) { [place] } else { [] }}
    sighted={practice.picked}
    on.pick={practice.pick(value)}
  >
    <BenchDrawing bench={@bench} lit={practice.coming.flat_map(step => step.nodes)}/>
  </StemPicker>
}

view Scissors() {
  fn cut(event: PointerEvent) {
    place = practice.picked else return
    practice.cut()

    // The button is now disabled, so a keyboard goes on from the stump.
    if event.click_count == 0 {
      stump = nearest_place(practice.attempt.plant, practice.attempt.places(), place)
      Window.focus(if stump is some(id) { "stem-{id}" } else { "finish" })
    }

    // On a phone, what's said of the cut is below the screen. This is last, since the focus scrolls
    // too.
    Window.scroll_into_view("said-{place}")
  }

  <div class="caption controls">
    <p role="status">
      if practice.picked is some(place) {
        <strong>{practice.specimen.locate(place)}</strong>
      } else if practice.attempt.places().is_empty() {
        "There's nothing left to cut."
      } else {
        "Pick a place on a stem. A cut can't be undone."
      }
    </p>
    <button class="primary" disabled={practice.picked is none} on.click={cut(event)}>
      <Icon name={icons.scissors}/>"Cut"
    </button>
  </div>
}

view Result() {
  fn demonstrate() {
    practice.demonstrate(0)
    Window.focus("demonstrate")
  }

  attempt = practice.attempt

  <div class="caption controls">
    <p id="grade" class="grade" tabindex="-1">
      if attempt.has_passed() {
        <strong class="success">"Passed"</strong>
      } else {
        <strong class="danger">"Not yet"</strong>
        " {attempt.mistakes().with_noun("mistake", "mistakes")}, {wording.cuttings(attempt.missing())} missing."
      }
    </p>
    <button class="primary" on.click={demonstrate()}>"Show me a way"</button>
  </div>
}

view Demonstration(made: Size) {
  next = practice.coming.first()?.cut

  <div class="caption controls">
    <p role="status">
      if next is some(cut) {
        "Next: " <strong>{practice.specimen.locate(cut)}</strong>
      } else {
        "That meets the target, with no mistake."
      }
    </p>
    <div class="row">
      <StepButtons
        id="demonstrate"
        made={made}
        is_done={next is none}
        on.back={practice.demonstrate(made - 1)}
        on.cut={practice.demonstrate(made + 1)}
      />
    </div>
  </div>
}

view Again() {
  <div class="again" tabindex="-1">
    <button on.click={practice.start_again()}>"Start again"</button>
    <button on.click={practice.try_another_plant()}>"Try another plant"</button>
    if practice.other_stock is not none {
      <button on.click={practice.return_to_lesson()}>"Back to the lesson's plant"</button>
    }
  </div>
}

// The latest comes first, so that it's in view beside the picture, or just under it on a phone.
view Outcomes(attempt: Attempt) {
  <section aria-labelledby="outcomes">
    <h2 id="outcomes">"Cuts, latest first"</h2>
    if attempt.outcomes.is_empty() { <p class="empty">"No cuts have been made."</p> }
    <ol class="steps" reversed aria-live="polite">
      for outcome in attempt.outcomes.reversed() key outcome.step.cut {
        <li id="said-{outcome.step.cut}" class="step">
          <StepHeading step={outcome.step} specimen={practice.specimen} wanted={attempt.wanted}/>
          <Remarks outcome={outcome}/>
          <Note text={practice.note_on(outcome.step.cut)}/>
        </li>
      }
    </ol>
  </section>
}

table words_for(mistake: Mistake) -> Str {
  :waste        => "This piece is waste."
  :at_soil      => "Leave each stem its lowest node."
  :parent_short => "The parent is left too few leaves."
}

view Remarks(outcome: Outcome) {
  for mistake in outcome.mistakes {
    <p class="remark mistake"><Icon name={icons.circle_x}/>{words_for(mistake)}</p>
  }
  if outcome.could_be_two {
    <p class="remark">
      <Icon name={icons.lightbulb}/>"This could have been two cuttings. Start nearer the tip."
    </p>
  }
}
