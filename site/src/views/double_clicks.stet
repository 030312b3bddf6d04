// The first half of a double click or a double tap may close a dialog. The rest was meant for the
// dialog too, so it's kept from everything that was behind it.
import browser
import ../state/painting

// A press repeats the one before if it's this soon after that was let go, and this near.
const max_gap = 500ms
const max_pixels = 48.0

// The latest press and the one before it, each if it was meant for a dialog.
var latest: MouseEvent? = none
var previous: MouseEvent? = none

// Whether the latest press was meant for a dialog that has gone.
var is_stray = false

// These listeners run ahead of any element's, for as long as the caller waits.
pub fn guard() {
  window.on_pointerdown(event => begin(event), capture: true)
  window.on_mousedown(event => count_clicks(event), capture: true)
  window.on_touchstart(event => drop_if_stray(event), capture: true, passive: false)
  window.on_pointerup(event => end(event), capture: true)
  window.on_dblclick(event => drop_if_stray(event), capture: true)

  // A key's click has no count, and is no part of a press.
  window.on_click(event => if event.detail > 0 { end(event) }, capture: true)
  await sleep(forever)
}

fn begin(press: MouseEvent) {
  @previous = @latest
  judge(press, is_repeat: time_the_gap.running and @previous is some(it) and are_near(press, it))
}

// Someone's system may allow a slower double click. The browser only says so here, once the press
// has begun a stroke.
fn count_clicks(press: MouseEvent) {
  judge(press, is_repeat: @is_stray or (press.detail > 1 and @previous is not none))
  if @is_stray { painting.cancel_stroke() }
}

fn judge(press: MouseEvent, is_repeat: Bool) {
  has_dialog = document.query_selector("dialog[open]") is not none
  @latest = if is_repeat or has_dialog { press } else { none }
  @is_stray = is_repeat and not has_dialog
  drop_if_stray(press)
}

fn end(event: Event) {
  if @latest is not none { time_the_gap() }
  drop_if_stray(event)
}

// The time starts once the page is drawn again, since making a large map holds up the next press.
action time_the_gap() {
  restart if running

  _ = await Window.next_frame()
  await sleep(max_gap)
}

fn are_near(a: MouseEvent, b: MouseEvent) -> Bool {
  (a.client_x - b.client_x).hypot(a.client_y - b.client_y) <= max_pixels
}

fn drop_if_stray(event: Event) {
  if not @is_stray { return }
  event.prevent_default()
  event.stop_propagation()
}
