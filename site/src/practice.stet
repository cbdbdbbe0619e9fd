// The attempt that's under way on the Practice screen. It only reads the lesson, and isn't saved.
import ./rules/attempt { Attempt }
import ./rules/plant { NodeId }
import ./rules/target { target_for }
import ./session

// This is none until a cut is made or the attempt is finished, so other screens do no work for it.
var begun: Attempt? = none
pub var picked: NodeId? = none

pub live stock = session.stock
pub live specimen = session.specimen
live target = target_for(@specimen.plant, session.wanted, Size(session.guide.cuttings))
pub live attempt = @begun else Attempt(@specimen.plant, session.wanted, @target)

pub fn pick(place: NodeId) { @picked = place }

pub fn cut() {
  place = @picked else return
  change(it => it.cut(place))
}

pub fn finish() { change(it => it.finish()) }

fn change(make_change: fn(edit Attempt)) {
  var changed = copy @attempt
  make_change(edit changed)
  (@begun, @picked) = (changed, none)
}

pub fn start_again() { (@begun, @picked) = (none, none) }

// The order in which the cuts were marked is no part of a lesson.
task follow_lesson {
  restart on session.stock, session.wanted, session.cuts.sorted()

  start_again()
}
