// Short ways to write the screens that tests use.

import ./geometry { Rect }
import ./screen { Device, Element, Role, Screen, Scroll }

// A point is one pixel on it.
pub const phone = Device { name: "phone", width: 320, height: 568 }

// All of the phone's display.
pub const full = Rect(0, 0, 320, 568)

pub fn capture(elements: List<Element>, device: Device = phone) -> Screen {
  Screen { name: "s", device, elements }
}

pub fn box(id: Str, role: Role, frame: Rect, children: List<Element> = []) -> Element {
  Element { id, role, frame, children }
}

pub fn clipper(frame: Rect, children: List<Element>) -> Element {
  Element { id: "clipper", role: :group, frame, children, clips: true }
}

pub fn scroller(frame: Rect, scroll: Scroll, children: List<Element>) -> Element {
  Element { id: "scroller", role: :group, frame, children, scroll }
}

pub fn tappable(element: Element, tap_area: Rect) -> Element { Element { ..element, tap_area } }
