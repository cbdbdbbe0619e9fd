// The buttons that go through cuts one at a time, in the rehearsal and in Show me a way.
import icons { Icon }

// Any other attributes go on the button that cuts.
pub view StepButtons(made: Size, is_done: Bool, on.back, on.cut, ...button) {
  <button disabled={made == 0} on.click={on.back()}>"Back"</button>
  <button class="primary" disabled={is_done} on.click={on.cut()} ...>
    <Icon name={icons.scissors}/>
    if is_done { "No cuts left" } else { "Make cut {made + 1}" }
  </button>
}
