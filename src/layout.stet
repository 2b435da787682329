// Flattens a screen's tree into the order that it's drawn in, and clips each element.

import ./geometry { Rect }
import ./screen { Element, Screen, Scroll }

// An element's place in the layout. Nodes are listed from the bottom of the stack to the top, so a
// node's descendants come straight after it.
pub data Node {
  element: read Element,
  // The part of the frame that some scroll position shows, or none if it's all clipped away.
  shown: Rect?,
  parent: Size?,
  // The nearest ancestor that scrolls.
  scroller: Size?,
  // The nearest overlay, which may be the node itself.
  overlay: Size?,
  // One past the last descendant.
  end: Size,
}

// An element that's yet to be listed. Its window is all that its ancestors can ever show.
type Pending { element: read Element, window: Rect?, parent: Size? }

pub fn flatten(screen: Screen) -> List<Node> {
  var nodes = List<Node>(), stack = List<Pending>()
  display = Rect(0, 0, screen.device.width, screen.device.height)
  push_siblings(edit stack, screen.elements, display, none)

  while stack.pop() is some(next) {
    index = nodes.size
    element = next.element
    var node = Node {
      element,
      shown: clip(element.frame, next.window),
      parent: next.parent,
      scroller: none,
      overlay: none,
      end: index + 1,
    }

    if next.parent is some(parent) {
      node.scroller = if nodes[parent].element.scroll is none {
        nodes[parent].scroller
      } else {
        parent
      }

      node.overlay = nodes[parent].overlay
    }

    if element.role is :overlay { node.overlay = index }
    push_siblings(
      edit stack,
      element.children,
      inner_window(element, node.shown, next.window),
      index,
    )
    nodes.push(node)
  }

  for index in reverse 0..nodes.size {
    if nodes[index].parent is some(parent) {
      nodes[parent].end = max(nodes[parent].end, nodes[index].end)
    }
  }

  nodes
}

// Pushes the topmost sibling first, so that it's the last to be popped.
fn push_siblings(edit stack: List<Pending>, siblings: [Element], window: Rect?, parent: Size?) {
  from siblings

  first = stack.size
  for element in reverse siblings { stack.push(Pending { element, window, parent }) }
  if siblings.any(element => element.z != 0) {
    stack[first..].sort_with((a, b) => a.element.z > b.element.z)
  }
}

fn clip(frame: Rect, window: Rect?) -> Rect? { frame.intersection(try window) }

fn inner_window(element: Element, shown: Rect?, window: Rect?) -> Rect? {
  if element.scroll is some(scroll) {
    return shown.map(viewport => scrolled_window(viewport, scroll))
  }

  if element.clips { shown } else { window }
}

// The part of a scroller's contents that can be brought into its viewport.
fn scrolled_window(viewport: Rect, scroll: Scroll) -> Rect {
  Rect {
    x: viewport.x.widened(scroll.left, scroll.right),
    y: viewport.y.widened(scroll.up, scroll.down),
  }
}
