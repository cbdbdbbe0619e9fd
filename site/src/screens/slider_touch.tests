// touching.tests has real fingers. These follow each kind of touch through the table.
fn reactions_to(signals: [Signal]) -> List<Reaction> {
  var touch = Touch.absent, reactions = List<Reaction>()
  for signal in signals {
    (next, reaction) = next_state(touch, signal)
    touch = next
    if reaction != :wait { reactions.push(reaction) }
  }

  expect touch == :absent
  reactions
}

test "a tap sets the slider as it lifts, unless it only stopped the page" {
  expect reactions_to([:lands, :lifts, :leaves]) == [:set_and_finish]
  expect reactions_to([:stops_glide, :lifts, :leaves]) == []
}

test "a drag sets it once it goes sideways, and is finished however it ends" {
  (start, end) = (each(Signal.lands, Signal.stops_glide), each(Signal.lifts, Signal.takes_over))
  expect reactions_to([start, :goes_sideways, :goes_sideways, end, :leaves]) == [:set, :finish]
}

test "a scroll reports nothing" {
  expect reactions_to([each(Signal.lands, Signal.stops_glide), :takes_over, :leaves]) == []
}
