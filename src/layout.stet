// Flattens a screen's tree into the order that it's drawn in, and clips each element.

import ./boxes { Boxes, Edges }
import ./geometry { Rect }
import ./screen { Element, Screen, Scroll }

// An element that's drawn, and isn't all clipped away. Nodes are listed from the bottom of the
// stack to the top, so a node's descendants come straight after it.
pub data Node {
  element: read Element,
  // The part of the frame that some scroll position shows.
  shown: Rect,
  layer: Size,
  // The first node in the nearest overlay, which may be this one, or 0 if there's no overlay.
  overlay_start: Size,
  // One past the last descendant.
  end: Size,
}

// The display, or the contents of a scroller. It has the nodes from `start` up to `end`, some of
// which may be in layers inside it.
pub data Layer { viewport: Rect, scroll: Scroll, outer: Size, start: Size, end: Size }

// The display is the first layer, and the rest are in drawing order.
pub const display = 0

// A required element, which needn't be a node. `end` is the first node above it and its contents.
pub data Required { element: read Element, is_clipped: Bool, layer: Size, end: Size }

pub data Layout {
  nodes: List<Node> = [],
  layers: List<Layer> = [],
  required: List<Required> = [],
  // The ids that a finding could name, in drawing order.
  ids: List<Str> = [],
}

pub simd fn Layout.shown_boxes(self) -> Boxes {
  var shown = Boxes()
  shown.fill(@nodes, node => Edges(node.shown))
  shown
}

// What an element's ancestors do to it. Most elements pass their own scope on to their children.
type Scope {
  // All that the ancestors can ever show.
  window: Rect?,
  layer: Size,
  overlay_start: Size,
  // The nearest ancestor that's required.
  required: Size?,
}

// Siblings that are yet to be listed. `holder` is their nearest ancestor that's a node.
type Pending { elements: [Element], scope: Size, holder: Size? }

pub fn flatten(screen: Screen) -> Layout {
  viewport = Rect(0, 0, screen.device.width, screen.device.height)
  var layout = Layout {}, scopes = List<Scope>(), stack = List<Pending>()
  layout.layers.push(Layer { viewport, scroll: Scroll {}, outer: display, start: 0, end: 0 })
  scopes.push(Scope { window: viewport, layer: display, overlay_start: 0, required: none })

  var next =
    in_stacking_order(Pending { elements: screen.elements, scope: 0, holder: none }, edit stack)
  loop {
    scope = scopes[next.scope]
    start = layout.nodes.size
    if next.elements.is_empty() {
      // An ancestor's own children are the last to finish, so they have the last word on its end.
      layout.layers[scope.layer].end = start
      if scope.required is some(required) { layout.required[required].end = start }
      if next.holder is some(holder) { layout.nodes[holder].end = start }
      next = stack.pop() else break
      continue
    }

    element = next.elements[0]
    next.elements = next.elements[1..]
    if element.role.is_drawn or element.required { layout.ids.push(element.id) }

    var inside = Pending { elements: element.children, scope: next.scope, holder: next.holder }
    shown = clip(element.frame, scope.window)
    overlay_start = if element.role is :overlay { start } else { scope.overlay_start }
    if element.role.is_drawn and shown is some(rect) {
      layout.nodes.push(Node {
        element,
        shown: rect,
        layer: scope.layer,
        overlay_start,
        end: start + 1,
      })

      inside.holder = start
    }

    if element.clips or element.required or element.scroll is not none or element.role is :overlay {
      inside.scope = scopes.size
      scopes.push(layout.open(element, shown, Scope { ..scope, overlay_start }))
    }

    if not inside.elements.is_empty() {
      stack.push(next)
      next = in_stacking_order(inside, edit stack)
    }
  }

  layout
}

// Returns the siblings to list first. If they aren't all in order, the rest go on the stack.
inline fn in_stacking_order(take siblings: Pending, edit stack: List<Pending>) -> Pending {
  elements = siblings.elements
  for index in 1..elements.size {
    if elements[index - 1].z > elements[index].z {
      push_by_z(siblings, edit stack)
      return Pending { ..siblings, elements: elements[..0] }
    }
  }

  siblings
}

// Pushes the topmost sibling first, so that it's the last to be popped.
fn push_by_z(take siblings: Pending, edit stack: List<Pending>) {
  first = stack.size
  for index in reverse 0..siblings.elements.size {
    stack.push(Pending { ..siblings, elements: siblings.elements[index..index + 1] })
  }

  stack[first..].sort_with((a, b) => a.elements[0].z > b.elements[0].z)
}

fn clip(frame: Rect, window: Rect?) -> Rect? { frame.intersection(try window) }

// Notes an element that's required or scrolls, and returns the scope of its children.
fn Layout.open(edit self, take element: read Element, shown: Rect?, outer: Scope) -> Scope {
  var scope = outer
  start = @nodes.size
  if element.required {
    scope.required = @required.size
    is_clipped = shown != element.frame
    @required.push(Required { element, is_clipped, layer: outer.layer, end: start })
  }

  if element.clips or element.scroll is not none { scope.window = shown }
  if element.scroll is some(scroll) and shown is some(viewport) {
    scope.window = scrolled_window(viewport, scroll)
    scope.layer = @layers.size
    @layers.push(Layer { viewport, scroll, outer: outer.layer, start, end: start })
  }

  scope
}

// The part of a scroller's contents that can be brought into its viewport.
fn scrolled_window(viewport: Rect, scroll: Scroll) -> Rect {
  Rect {
    x: viewport.x.widened(scroll.left, scroll.right),
    y: viewport.y.widened(scroll.up, scroll.down),
  }
}
