// A press can put another button under the finger, as when a menu closes or a row of buttons
// changes. This keeps a second press at that spot from costing a plant.
import browser

// A button that can cost a plant has the first class. The second is the yes to such a question.
const costly = ".costly, .confirm .danger"

const second_press_time = 2s

// In pixels. A finger doesn't come down on quite the same spot twice.
const second_press_reach = 24.0

// It has a label if a costly button took it. Compost is drawn afresh for the next plant, so it's
// the label that tells one button from another.
data Press { release: browser.PointerEvent, at: MonotonicTime, label: Text? = none }

// The latest press, after those that had ended within two seconds of its start.
var recent: List<Press> = []

// It listens at the window, so as to hear presses on what's disabled or behind a dialog too, and to
// come before any button's own handler.
pub fn watch() {
  window.on_pointerdown(_ => forget_old_presses(), capture: true)
  window.on_pointerup(
    release => @recent.push(Press { release, at: Clock.monotonic() }),
    capture: true,
  )
  window.on_click(click => drop_if_stray(click), capture: true)
}

fn forget_old_presses() {
  now = Clock.monotonic()
  @recent.retain(it => now - it.at <= second_press_time)
}

// A press that's dropped is forgotten, or someone who meant it could be put off for ever.
fn drop_if_stray(click: browser.PointerEvent) {
  is_by_key = click.detail == 0
  if is_by_key { return }
  button = click.target?.as<Element>()?.closest(costly) else return
  label = button.text_content
  press = @recent.pop() else return
  if @recent.any(it => it.label != label and is_near(it.release, press.release)) {
    click.stop_propagation()
  } else {
    @recent.push(Press { ..press, label })
  }
}

fn is_near(one: browser.PointerEvent, other: browser.PointerEvent) -> Bool {
  (one.client_x - other.client_x).hypot(one.client_y - other.client_y) <= second_press_reach
}
