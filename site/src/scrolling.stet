// Scrolls the page for the player, but never out from under a finger.
import browser
import ./clues { Step }
import ./game
import ./screen

var is_pointer_down = false

// Where each finger came down. A pinch cancels the fingers' pointers, but not their touches.
var touched = List<Element>()

live is_held = @is_pointer_down or not @touched.is_empty()

// The tracing that the latest Undo left.
var undone_to: List<Step>? = none

// If a scrolled page got shorter, the browser would slide it down. So while it's held, and between
// one Undo and the next, it goes on reaching to the foot of the window.
var foot = 0.0
pub live least_height = if @is_held or @undone_to == game.attempt.route { @foot } else { 0.0 }

fn note_foot() {
  @foot = if window.scroll_y > 0.0 { window.scroll_y + F64(window.inner_height) } else { 0.0 }
}

// Keeps the page where it's scrolled to, until the tracing next changes.
pub fn keep_place() {
  note_foot()
  @undone_to = game.attempt.route
}

// The browser can't tell a swipe on the board from a stroke, so it leaves the page to follow one.
// Above the notebook, the board may leave a finger nowhere else to scroll from. `pixels_down` is
// how far below the top of the board the swipe began.
pub fn follow_swipe(event: PointerEvent, pixels_down: F64) {
  if screen.is_stacked and (event.touch or event.pen) {
    window.scroll_by(0.0, pixels_down - event.y)
  }
}

pub action bring_into_view(id: Text) {
  restart if running

  // After a reload, the page's old scroll position has to be restored first, or it would undo this.
  linger()
  await until not @is_held and not linger.running
  Window.scroll_into_view(id)
}

// A tap's click, or the second half of a double tap, would land on whatever had scrolled under it.
action linger() {
  restart if running

  await sleep(300ms)
}

task watch_presses {
  window.on_pointerdown(event => if event.button == 0 { press_pointer() })
  window.on_pointerup(_ => release_pointer())
  window.on_pointercancel(_ => release_pointer())
  window.on_touchstart(event => note_touches(event))
}

fn press_pointer() {
  @is_pointer_down = true
  note_foot()
}

fn release_pointer() {
  @is_pointer_down = false
  linger()
}

// A touch's end is told to the element that it began on. If a move has removed that, the window
// never hears of it.
task watch_touches {
  restart on @touched

  for element in @touched {
    element.on_touchend(event => note_touches(event))
    element.on_touchcancel(event => note_touches(event))
  }
}

fn note_touches(event: TouchEvent) {
  @touched = event.touches.filter_map(touch => touch.target.as<Element>())
  linger()
}
