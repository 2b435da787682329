// Short ways to write the screens that tests use.

import ./geometry { Rect }
import ./screen { Device, Element, Role, Screen, Scroll }

// A screen of 320 by 480, on which a point is one pixel.
pub fn phone(elements: List<Element>) -> Screen {
  Screen { name: "pay", device: Device { name: "phone", width: 320, height: 480 }, elements }
}

pub fn box(id: Str, role: Role, frame: Rect, children: List<Element> = []) -> Element {
  Element { id, role, frame, children }
}

pub fn clipper(frame: Rect, children: List<Element>) -> Element {
  Element { id: "clipper", role: :group, frame, children, clips: true }
}

pub fn scroller(frame: Rect, scroll: Scroll, children: List<Element>) -> Element {
  Element { id: "scroller", role: :group, frame, children, scroll }
}

pub fn tappable(element: Element, tap_area: Rect) -> Element { Element { ..element, tap_area } }
