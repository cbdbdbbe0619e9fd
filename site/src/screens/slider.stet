// A slider that a finger can scroll past. This turns the browser's events into the signals of
// slider_touch.stet, which decides what a touch is.
import browser
import ../growing/geometry { Point }
import ./slider_touch { Signal, Touch, next_state }

// By the time that a finger has gone this many pixels, the browser has taken it if it's to scroll.
const drag_distance = 24.0

// A page that has sent no scroll event for this many milliseconds is still.
const glide_gap = 300.0

var last_scrolled: F64? = none

task follow_scrolling {
  document.on_scroll(event => @last_scrolled = event.time_stamp, capture: true)
  document.on_scrollend(_ => @last_scrolled = none, capture: true)
}

fn is_sideways(from: Point, to: Point) -> Bool {
  moved = to.minus(from)
  moved.x.abs() > max(drag_distance, 2.0 * moved.y.abs())
}

// `on.slide` hears each value that's chosen, and `on.finish` the end of a run of them.
pub view Slider(label: Str, count: Int, least: Int, most: Int, on.slide: Int, on.finish) {
  var touch = Touch.absent

  // These are where in the window the latest finger landed, and the value that's under it.
  var landed = Point {}
  var held: Int? = none

  fn hear(signal: Signal) {
    (next, reaction) = next_state(@touch, signal)
    @touch = next
    if reaction.sets and @held is some(chosen) { on.slide(chosen) }
    if reaction.finishes { on.finish() }
  }

  fn land(handle: EventHandle) {
    event = browser.event_of(handle)?.as<TouchEvent>() else return
    finger = event.changed_touches.first() else return
    (@landed, @held) = (Point(finger.client_x, finger.client_y), none)
    is_gliding = @last_scrolled is some(time) and event.time_stamp - time < glide_gap
    hear(if is_gliding { :stops_glide } else { :lands })
  }

  fn move(event: PointerEvent) {
    if is_sideways(@landed, Point(event.client_x, event.client_y)) { hear(:goes_sideways) }
  }

  // The knob stays where it was too.
  fn hold(chosen: Int, handle: EventHandle) {
    @held = chosen
    field = browser.event_of(handle)?.target?.as<HTMLInputElement>() else return
    field.value = "{count}"
  }

  // The browser sends a new value after a move, unless the finger is back over `count`.
  fn forget_value() { @held = none }

  <label>
    <span>{label} <b>{count}</b></span>
    <input
      type="range"
      aria-label={label}
      min={least}
      max={most}
      value={count}
      on.input={if @touch.holds_values { hold(value, event.handle) } else { on.slide(value) }}
      on.change={on.finish()}
      on.touchstart={land(event.handle)}
      on.touchmove={forget_value()}
      on.touchend={hear(:leaves)}
      on.touchcancel={hear(:leaves)}
      on.pointermove={if event.touch or event.pen { move(event) }}
      on.pointerup={if event.touch or event.pen { hear(:lifts) }}
      on.pointercancel={hear(:takes_over)}
    />
  </label>
}
