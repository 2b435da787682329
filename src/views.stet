// How the nodes look from each layer, for claims to use.

import ./footprint { Footprint }
import ./layout { Area, Layer, Layout, display }

// Where a node can be in a layer: what shows of its frame or its tap area, taken out through each
// scroller inside that layer that holds it, from the innermost on.
pub spec fn footprint_in(layout: Layout, area: Area, node: Int, layer: Int) -> Footprint {
  require 0 <= node < layout.nodes.size
  decreases layout.layers.size - layer

  inner = layout.layers.get(layer + 1) else return Footprint.fixed(layout.nodes[node].rect(area))
  box = footprint_in(layout, area, node, layer + 1)

  // A valid layout's nodes are always in the window, as `stays_in_its_window` shows.
  if inner.has(node) and box.stays_in(inner.window()) { from_outside(box, inner) } else { box }
}

// Its size is the most of the tap area that can show at once.
pub spec fn tap_on_display(layout: Layout, node: Int) -> Footprint {
  require 0 <= node < layout.nodes.size

  footprint_in(layout, :tap, node, display)
}

pub spec fn from_outside(box: Footprint, layer: Layer) -> Footprint {
  require box.stays_in(layer.window())

  Footprint {
    x: box.x.scrolled(layer.viewport.x, layer.scroll.left, layer.scroll.right),
    y: box.y.scrolled(layer.viewport.y, layer.scroll.up, layer.scroll.down),
  }
}

// `holder` is the last layer up to `layer` that has the node.
pub proof fn stays_in_its_window(layout: Layout, area: Area, node: Int, holder: Int, layer: Int) {
  require layout.is_valid(),
    0 <= node < layout.nodes.size,
    0 <= holder <= layer < layout.layers.size
  require layout.layers[holder].has(node)
  require every later in holder + 1..=layer { not layout.layers[later].has(node) }
  decreases layout.layers.size - layer

  claim footprint_in(layout, area, node, layer).stays_in(layout.layers[holder].window())

  if layout.layers.get(layer + 1) is some(inner) {
    stays_in_its_window(
      layout,
      area,
      node,
      if inner.has(node) { layer + 1 } else { holder },
      layer + 1,
    )
  }
}

// The innermost layer that has both nodes. Scrolling that one moves them together.
pub spec fn meeting_layer(layout: Layout, lower: Int, upper: Int) -> Int {
  opaque

  claim 0 <= result < max(layout.layers.size, 1)
  claim result == display or (layout.layers[result].has(lower) and layout.layers[result].has(upper))
  claim every later in result + 1..layout.layers.size {
    not (layout.layers[later].has(lower) and layout.layers[later].has(upper))
  }

  layout.layers.find_last_where(layer => layer.has(lower) and layer.has(upper)) else display
}

// A node looks the same from two layers, if none of those between them has it.
pub proof fn looks_the_same(layout: Layout, area: Area, node: Int, outer: Int, inner: Int) {
  require 0 <= node < layout.nodes.size, 0 <= outer <= inner < layout.layers.size
  require every between in outer + 1..=inner { not layout.layers[between].has(node) }
  decreases inner - outer

  claim footprint_in(layout, area, node, outer) == footprint_in(layout, area, node, inner)

  if outer < inner { looks_the_same(layout, area, node, outer + 1, inner) }
}

// From any layer, a tap area reaches at least as far as its frame does.
pub proof fn the_tap_area_holds_the_frame(layout: Layout, node: Int, layer: Int) {
  require layout.is_valid(), 0 <= node < layout.nodes.size, 0 <= layer < layout.layers.size
  decreases layout.layers.size - layer

  claim footprint_in(layout, :tap, node, layer).holds(footprint_in(layout, :frame, node, layer))

  if layout.layers.get(layer + 1) is some(inner) {
    the_tap_area_holds_the_frame(layout, node, layer + 1)
    if inner.has(node) {
      stays_in_its_window(layout, :tap, node, layer + 1, layer + 1)
    }
  }
}

// A node that's captured whole in each viewport can stay where it is, as any layer sees it.
pub proof fn can_stay_as_captured(layout: Layout, node: Int, layer: Int) {
  require 0 <= node < layout.nodes.size, 0 <= layer < layout.layers.size

  spec frame = layout.nodes[node].frame
  spec box = footprint_in(layout, :frame, node, layer)

  require every holder in layout.layers { not holder.has(node) or holder.viewport.contains(frame) }
  decreases layout.layers.size - layer

  claim box.x.size == frame.x.size() and box.x.can_start_at(frame.x.start)
  claim box.y.size == frame.y.size() and box.y.can_start_at(frame.y.start)

  if layer + 1 < layout.layers.size { can_stay_as_captured(layout, node, layer + 1) }
}
