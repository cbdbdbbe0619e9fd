// When a touch on a slider is a tap, a drag or a scroll.
//
// The browser sets its slider as soon as a finger lands, before it knows whether that finger will
// scroll. So the value is held back until the touch turns out to be a tap or a drag.
//
// That takes both kinds of event. The browser moves the knob by touch events, which go on until the
// finger has left, so those say when to hold values back. They don't say whether the page is
// scrolling, but pointer events do, since they stop as soon as it is.

// `absent` is also the state for a mouse or the keyboard. A finger is `stopping_page` if it landed
// while the page was gliding.
pub table Touch | holds_values: Bool {
  absent        | false
  undecided     | true
  stopping_page | true
  dragging      | false
}

// `lands`, `stops_glide` and `leaves` come from touch events, and the rest from pointer events.
// The browser `takes_over` a finger to scroll with it, or when something interrupts the touch.
pub type Signal = lands | stops_glide | goes_sideways | lifts | takes_over | leaves

// To set is to report the value that's held, and to finish is to report that the gesture is over.
pub table Reaction | sets: Bool | finishes: Bool {
  wait             | false      | false
  set              | true       | false
  finish           | false      | true
  set_and_finish   | true       | true
}

pub table next_state(touch: Touch, signal: Signal) -> (Touch, Reaction) {
  _                            | :lands                => (:undecided, :wait)
  _                            | :stops_glide          => (:stopping_page, :wait)
  _                            | :leaves               => (:absent, :wait)

  // A tap. A finger that only stopped the page isn't one.
  :undecided                   | :lifts                => (:absent, :set_and_finish)
  :stopping_page               | :lifts                => (touch, :wait)

  // A drag, whose later values go straight through.
  :undecided or :stopping_page | :goes_sideways        => (:dragging, :set)
  :dragging or :absent         | :goes_sideways        => (touch, :wait)
  :dragging or :absent         | :lifts or :takes_over => (touch, :finish)

  // A scroll. No more pointer events come, so its values are held until it leaves, and never set.
  :undecided or :stopping_page | :takes_over           => (touch, :wait)
}
