// A browser sends no click for a tap if another finger is down at any time during it. A player
// often has one on the seat, so this clicks the button instead.
import browser
import ./double_press { double_press_time }
import ./rules/plane { Point, point }

// A finger that ends more pixels than this from where it began was dragging, and not tapping.
const longest_tap = 30.0

// Where each finger came down, and whether there have been several since the screen was last clear.
var landings = Map<Int, Point>()
var is_crowded = false

// The button that this has just clicked, and where it was.
var just_clicked: (HTMLElement, DOMRect)? = none

// These are touch events, since pointer events stop once any finger has begun to scroll.
pub fn listen(page: HTMLElement) {
  page.on_touchstart(event => land(event), passive: true)
  page.on_touchend(event => lift(event))
}

fn land(event: TouchEvent) {
  @is_crowded = event.touches.size > 1
  if not @is_crowded { @landings.clear() }
  for finger in event.changed_touches { @landings[finger.identifier] = on_screen(finger) }
}

fn lift(event: TouchEvent) {
  if not @is_crowded { return }

  for finger in event.changed_touches {
    landing = @landings.swap_remove(finger.identifier) else continue
    button = finger.target.as<Element>()?.closest("button")?.as<HTMLElement>() else continue
    if (on_screen(finger) - landing).length() > longest_tap { continue }

    // If some browser would have clicked it after all, that would make twice.
    event.prevent_default()
    if not is_unintended(finger, button) { click(button) }
  }
}

fn on_screen(finger: Touch) -> Point { point(finger.screen_x, finger.screen_y) }

// Whether this is the rest of a double tap, whose first half put another button in its place. Stet
// drops those from the browser's own clicks, but not from these.
fn is_unintended(finger: Touch, button: HTMLElement) -> Bool {
  @just_clicked is some((earlier, box))
    and earlier != button
    and box.left <= finger.client_x <= box.right
    and box.top <= finger.client_y <= box.bottom
}

action click(button: HTMLElement) {
  restart if running

  @just_clicked = (button, button.get_bounding_client_rect())
  await button.click()
  await sleep(double_press_time)
  @just_clicked = none
}
