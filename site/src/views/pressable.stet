// A button that several fingers can play. A browser makes a click only of a finger that's alone on
// the screen, and sends no pointer events once any finger has slid, so this follows the touches.
import browser

// A finger that stays within this many pixels of where it landed is being held still.
const wobble = 8.0

// `landing` is measured on the screen, since the page may move under the finger.
data Finger {
  button: Element,
  landing: (F64, F64),
  zoom: F64,
  has_moved: Bool = false,
  has_slid_off: Bool = false,
  has_seen_scroll: Bool = false,
  has_seen_zoom: Bool = false,
}

fn Finger.follow(edit self, touch: Touch) {
  if (touch.screen_x - @landing.0).hypot(touch.screen_y - @landing.1) <= wobble { return }
  @has_moved = true
  if not @button.contains(document.element_from_point(touch.client_x, touch.client_y)) {
    @has_slid_off = true
  }
}

// A finger that's held still can be one end of a pinch, but it takes a moving one to scroll.
fn Finger.is_press(self) -> Bool {
  not (@has_slid_off or @has_seen_zoom or (@has_moved and @has_seen_scroll))
}

pub view Pressable(children: view(), on.press, ...button) {
  var fingers = Map<Int, Finger>()

  fn land(event: TouchEvent) {
    button = element_of(event)
    for touch in event.changed_touches {
      if not button.contains(touch.target.as<Node>()) { continue }
      @fingers[touch.identifier] = Finger {
        button,
        landing: (touch.screen_x, touch.screen_y),
        zoom: zoom(),
      }
    }
  }

  fn slide(event: TouchEvent) {
    for touch in event.changed_touches {
      if edit @fingers.get(touch.identifier) is some(finger) { finger.follow(touch) }
    }
  }

  fn lift(event: TouchEvent) {
    // This stops a lone finger's click, which would count it twice.
    if event.cancelable { event.prevent_default() }
    for touch in event.changed_touches {
      var finger = @fingers.swap_remove(touch.identifier) else continue
      finger.follow(touch)
      if finger.is_press() and finger.button.matches(":enabled") { on.press() }
    }
  }

  fn cancel(event: TouchEvent) {
    for touch in event.changed_touches { _ = @fingers.swap_remove(touch.identifier) }
  }

  task watch_page {
    run while not @fingers.is_empty()

    document.on_scroll(event => {
      for _, edit finger in @fingers {
        if event.target?.as<Node>()?.contains(finger.button) == true {
          finger.has_seen_scroll = true
        }
      }
    }, capture: true)

    viewport().on_scroll(_ => {
      for _, edit finger in @fingers { finger.has_seen_scroll = true }
    })

    viewport().on_resize(_ => {
      for _, edit finger in @fingers {
        if zoom() != finger.zoom { finger.has_seen_zoom = true }
      }
    })

    await until @fingers.is_empty()
  }

  <button
    on.click={on.press()}
    // With its click stopped, a tap wouldn't move the focus.
    on.pointerup={if event.touch { take_focus(event.handle) }}
    on.touchstart={land(touches_of(event.handle))}
    on.touchmove={slide(touches_of(event.handle))}
    on.touchend={lift(touches_of(event.handle))}
    on.touchcancel={cancel(touches_of(event.handle))}
    ...
  >
    children()
  </button>
}

fn viewport() -> VisualViewport { window.visual_viewport else panic("the page is showing") }
fn zoom() -> F64 { viewport().scale }

fn touches_of(handle: EventHandle) -> TouchEvent {
  browser.event_of(handle)?.as<TouchEvent>() else panic("a touch handler is given a touch")
}

fn take_focus(handle: EventHandle) {
  event = browser.event_of(handle) else panic("a handler is given an event")
  element_of(event).focus(focus_visible: false, prevent_scroll: true)
}

fn element_of(event: Event) -> Element {
  event.current_target?.as<Element>() else panic("a handler is on an element")
}
