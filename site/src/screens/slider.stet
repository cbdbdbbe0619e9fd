// A slider that a finger can scroll past. The browser sets its own as soon as a finger lands, so
// this holds that value back until the touch turns out to be a tap or a sideways drag.
import browser
import ../session

// By the time that a finger has gone this many pixels, the browser has taken it if it's to scroll.
const drag_distance = 24.0

// A page that has sent no scroll event for this many milliseconds is still.
const glide_gap = 300.0

// A finger that landed at `x` and `y` in the window, and may yet scroll. `held` is the value under
// it. One that `stops_page` landed while the page was gliding, and so is no tap.
data Finger { x: F64, y: F64, stops_page: Bool, held: Int? = none }

var last_scrolled: F64? = none

task follow_scrolling {
  document.on_scroll(event => @last_scrolled = event.time_stamp, capture: true)
  document.on_scrollend(_ => @last_scrolled = none, capture: true)
}

pub view Slider(label: Str, count: Int, least: Int, most: Int, on.slide: Int) {
  var finger: Finger? = none

  fn land(handle: EventHandle) {
    event = browser.event_of(handle)?.as<TouchEvent>() else return
    touch = event.changed_touches.first() else return
    stops_page = @last_scrolled is some(time) and event.time_stamp - time < glide_gap
    @finger = Finger { x: touch.client_x, y: touch.client_y, stops_page }
  }

  fn input(chosen: Int, handle: EventHandle) {
    if edit @finger is some(finger) {
      finger.held = chosen

      // The knob stays where it was too.
      field = browser.event_of(handle)?.target?.as<HTMLInputElement>() else return
      field.value = "{count}"
    } else {
      on.slide(chosen)
    }
  }

  // The browser sends a new value after a move, unless the finger is back over `count`.
  fn forget_value() {
    if edit @finger is some(finger) { finger.held = none }
  }

  fn let_through() {
    if @finger.take()?.held is some(chosen) { on.slide(chosen) }
  }

  // Once the page scrolls, the finger sends no more pointer events, so neither of these is called.
  fn move(event: PointerEvent) {
    landed = @finger else return
    (across, down) = ((event.client_x - landed.x).abs(), (event.client_y - landed.y).abs())
    if across > max(drag_distance, 2.0 * down) { let_through() }
  }

  fn lift() {
    if @finger?.stops_page == true { return }
    let_through()
    session.end_gesture()
  }

  <label>
    <span>{label} <b>{count}</b></span>
    <input
      type="range"
      aria-label={label}
      min={least}
      max={most}
      value={count}
      on.input={input(value, event.handle)}
      on.change={session.end_gesture()}
      on.pointermove={if event.touch or event.pen { move(event) }}
      on.pointerup={if event.touch or event.pen { lift() }}
      on.pointercancel={if @finger is none { session.end_gesture() }}
      on.touchstart={land(event.handle)}
      on.touchmove={forget_value()}
      on.touchend={@finger = none}
      on.touchcancel={@finger = none}
    />
  </label>
}
