// What an interface test passes in: a tree of elements, captured on one device at one text size.

import ./geometry { Length, Rect }

// `is_drawn` says whether an element hides what's beneath it.
pub table Role  | is_drawn: Bool | is_control: Bool {
  group         | false          | false  // A container that draws nothing, a shadow or a ripple.
  panel         | true           | false  // A background, a card, a toolbar or a keyboard.
  overlay       | true           | false  // A dialog or a menu, which is meant to cover the page.
  image         | true           | false
  badge         | true           | false  // A dot or a count, which is meant to sit on a control's corner.
  text          | true           | false
  amount        | true           | false  // Text that has to be seen whole, such as a price.
  control       | true           | true
  risky_control | true           | true  // A control that's costly to tap by mistake, such as Send or Delete.
}

// How many more pixels there are to scroll in each direction, from where the screen was captured.
// Scrolling down moves the contents up.
pub data Scroll { up: Length = 0, down: Length = 0, left: Length = 0, right: Length = 0 }

pub data Element {
  // Names the same element on every device. Only a group that isn't required may share its id.
  id: Text,
  role: Role,
  // In the screen's pixels, before any clipping.
  frame: Rect,
  // These are drawn over their parent.
  children: List<Element> = [],
  // Of two siblings, the one with the higher z is on top, or else the later one.
  z: Int = 0,
  // Whether the children are cut off at the frame. They always are if the element scrolls.
  clips: Bool = false,
  scroll: Scroll? = none,
  // Whether the user has to be able to see all of it at once.
  required: Bool = false,
  // Where a control takes taps besides its frame, in the same pixels. Other roles ignore it.
  tap_area: Rect? = none,
}

// The tap area before any clipping. It's the frame, unless a control is given one that has pixels.
pub inline fn Element.whole_tap_area(self) -> Rect {
  claim result.contains(@frame)

  // The role is looked at first, since the tap area may have to come from memory.
  if not @role.is_control { return @frame }
  given = @tap_area else return @frame
  if given.x.size() == 0 or given.y.size() == 0 { return @frame }
  Rect { x: @frame.x.hull(given.x), y: @frame.y.hull(given.y) }
}

// Pixels for every 160 points, as on Android. An iPhone's 2x is 320, and its 3x is 480.
pub type Density = u16 where it > 0

// The width and height are in pixels.
pub data Device { name: Text, width: Extent, height: Extent, density: Density = 160 }
pub type Extent = Int where 1 <= it <= geometry.max_coordinate

pub data Screen { name: Text, device: Device, text_percent: u16 = 100, elements: List<Element> }

// A rectangle holds the whole tap area just if it holds the frame and the tap area that's given.
pub proof fn the_tap_area_is_the_smallest_that_holds_both(element: Element, rect: Rect) {
  spec whole = element.whole_tap_area()

  claim if element.role.is_control and element.tap_area is some(given) and given.has_pixels() {
    rect.contains(whole) == (rect.contains(element.frame) and rect.contains(given))
  } else {
    whole == element.frame
  }
}
