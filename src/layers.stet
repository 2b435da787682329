// Sorts the boxes into layers: one for the display, and one for the contents of each scroller.
//
// Scrolling moves everything in a layer together, so two boxes are compared in the innermost layer
// that has them both. A box is also a member of every layer outside its own, where it can travel.

import ./footprint { Footprint }
import ./geometry { Rect }
import ./layout { Node }
import ./screen { Scroll }

pub data Member {
  node: Size,
  footprint: Footprint,
  // What shows of it while the scrollers inside this layer stay where they were captured.
  resting: Rect?,
  // The first node above it that it doesn't share an inner layer with.
  first_rival: Size,
}

// Each layer is under its scroller's index, or none for the display. Members are in drawing order.
pub type Layers = Map<Size?, List<Member>>

pub fn split(nodes: [Node]) -> Layers {
  var layers = Layers()
  for index, node in nodes {
    if not node.element.role.is_drawn { continue }
    shown = node.shown else continue

    var member = Member {
      node: index,
      footprint: Footprint.fixed(shown),
      resting: shown,
      first_rival: index + 1,
    }

    var layer = node.scroller
    loop {
      layers.get_or_insert(layer, []).push(member)
      scroller = nodes[layer else break]
      member = member.seen_from_outside(scroller)
      layer = scroller.scroller
    }
  }

  layers
}

fn Member.seen_from_outside(self, scroller: Node) -> Member {
  (viewport, scroll) = scrolling(scroller)
  Member {
    node: @node,
    footprint: Footprint {
      x: @footprint.x.scrolled(viewport.x, scroll.left, scroll.right),
      y: @footprint.y.scrolled(viewport.y, scroll.up, scroll.down),
    },
    resting: if @resting is some(rect) { rect.intersection(viewport) } else { none },
    first_rival: scroller.end,
  }
}

// The viewport and the range of a scroller that holds something that can be shown.
pub fn scrolling(scroller: Node) -> (Rect, Scroll) {
  viewport = scroller.shown else panic("nothing shows through a scroller that's clipped away")
  (viewport, scroller.element.scroll else panic("a node's scroller scrolls"))
}

// The position of the first member whose node is `node` or is above it.
pub fn first_from(members: [Member], node: Size) -> Size {
  members.partition_point(member => member.node < node)
}
