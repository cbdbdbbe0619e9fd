// The attempt that's under way on the Practice screen. It only reads the lesson, and isn't saved.
import ./growing/growth { grow }
import ./growing/species { Stock, seed_count }
import ./rules/attempt { Attempt }
import ./rules/guide { Step }
import ./rules/plant { NodeId }
import ./rules/target { demonstration, target_for }
import ./session

// This is none while the plant is the lesson's own.
pub var other_stock: Stock? = none

// This is none until a cut is made or the attempt is finished, so other screens do no work for it.
var begun: Attempt? = none
pub var picked: NodeId? = none

// How many of its cuts the demonstration has made, while it's showing.
pub var demonstrated: Size? = none

pub live stock = @other_stock else session.stock
pub live specimen = grow(@stock)
live target = target_for(@specimen.plant, session.wanted, Size(session.guide.cuttings))
pub live attempt = @begun else Attempt(@specimen.plant, session.wanted, @target)

// The attempt that's drawn and listed, which is the trainee's own or the demonstration.
pub live shown = if @demonstrated is some(made) { way_as_far_as(made) } else { @attempt }

// The cut that the demonstration makes next.
pub live coming: List<Step> = if @demonstrated is some(made) and made < @target {
  way_as_far_as(made + 1).guide().steps[made..]
} else {
  []
}

fn way_as_far_as(made: Size) -> Attempt {
  demonstration(@specimen.plant, session.wanted, @target, made)
}

// The owner's notes are only about her own plant.
pub fn note_on(place: NodeId) -> Text {
  if @other_stock is none { session.lesson.note_on(place) } else { "" }
}

pub fn pick(place: NodeId) { @picked = place }

pub fn cut() {
  place = @picked else return
  change(it => it.cut(place))
}

pub fn finish() { change(it => it.finish()) }

fn change(make_change: fn(edit Attempt)) {
  var changed = copy @attempt
  make_change(edit changed)
  (@begun, @picked) = (changed, none)
}

pub fn demonstrate(made: Size?) { @demonstrated = made }

pub fn start_again() { (@begun, @picked, @demonstrated) = (none, none, none) }

pub fn try_another_plant() {
  var seed = @stock.seed
  while seed == @stock.seed or seed == session.stock.seed { seed = Random.below(seed_count) }

  @other_stock = Stock { ..session.stock, seed }
  start_again()
}

pub fn return_to_lesson() {
  @other_stock = none
  start_again()
}

// The order in which the cuts were marked is no part of a lesson.
task follow_lesson {
  restart on session.stock, session.wanted, session.cuts.sorted()

  return_to_lesson()
}
