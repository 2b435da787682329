// Why a required element is reported just when it can't be uncovered.

part of reach

// The boxes are the nodes as this layer sees them, with the scrollers inside it as captured.
spec fn is_as_captured(layout: Layout, captured: Boxes, layer: Int) -> Bool {
  captured.blocks.size == layout.nodes.size.ceil_div(boxes.lanes)
    and every node in 0..layout.nodes.size {
      captured.box(node)
        == if at_stop(layout, node, layer, :captured) is some(rect) {
          Edges(rect)
        } else {
          boxes.unused
        }
    }
}

spec fn can_succeed(layout: Layout, walk: Walk, layer: Int) -> Bool {
  any x: Int {
    any y: Int {
      has_place(walk.places, x, y)
        and can_get_clear(layout, walk.size, layer, walk.first_above, x, y)
    }
  }
}

// The list has just the nodes that are overlays, in order.
spec fn are_overlays_of(overlays: [Size], layout: Layout) -> Bool {
  overlays.is_sorted()
    and (every node in overlays {
      node < layout.nodes.size and layout.nodes[node].element.role is :overlay
    })
    and every index, node in layout.nodes {
      node.element.role is not :overlay or overlays.has(index)
    }
}

// The element can be uncovered just if one of the places in this layer leads there. Its own dialogs
// are looked for as it crosses its own layer.
spec fn Attempt.is_on_course(self, layout: Layout, layer: Int) -> Bool {
  required = layout.required.get(@required) else return false
  not required.is_clipped
    and @walk.is_valid(layout)
    and @walk.size == required.element.frame.size()
    and layer <= required.layer
    and can_be_uncovered(layout, required)
      == (can_succeed(layout, @walk, layer)
        and not (layer == required.layer and is_under_own_dialog(layout, required)))
}

// Attempts wait only at the layers before `end`.
spec fn are_waiting(layout: Layout, waiting: [List<Attempt>], end: Int) -> Bool {
  waiting.size == layout.layers.size and every layer, attempts in waiting {
    every attempt in attempts { layer < end and attempt.is_on_course(layout, layer) }
  }
}

spec fn has_attempt(attempts: [Attempt], required: Int) -> Bool {
  any attempt in attempts { attempt.required == required }
}

spec fn is_waiting(waiting: [List<Attempt>], required: Int) -> Bool {
  any attempts in waiting { has_attempt(attempts, required) }
}

spec fn is_in_hand(
  layout: Layout,
  found: [(Size, Obstacle)],
  waiting: [List<Attempt>],
  required: Int,
) -> Bool {
  require 0 <= required < layout.required.size

  can_be_uncovered(layout, layout.required[required])
    or is_found(found, required)
    or is_waiting(waiting, required)
}

// `clear` has the places that the layer's boxes leave, and `after` has where scrolling takes those.
proof fn crossing(layout: Layout, index: Int, before: Walk, clear: Walk, after: Walk) {
  require 0 < index < layout.layers.size, layout.layers[index].outer < index

  spec layer = layout.layers[index]

  require clear.size == before.size, after.size == before.size, after.has_left(clear, layer)
  require every x: Int {
    every y: Int {
      has_place(clear.places, x, y)
        == (has_place(before.places, x, y)
          and is_clear(layout, before.size, index, before.first_above, layer.end, x, y))
    }
  }

  claim can_succeed(layout, after, layer.outer) == can_succeed(layout, before, index)

  // A clear place that can be scrolled to one that leads out leads out itself.
  prove every to_x: Int {
    every to_y: Int {
      if has_place(after.places, to_x, to_y)
          and can_get_clear(layout, before.size, layer.outer, layer.end, to_x, to_y) {
        every x: Int {
          every y: Int {
            if has_place(clear.places, x, y) and can_shift(layer.scroll, to_x - x, to_y - y) {
              can_get_clear(layout, before.size, index, before.first_above, x, y)
            }
          }
        }
      }
    }
  }
}

// A required element that no scroller holds can't get out from under a node that none holds either.
pub proof fn is_stuck_under(layout: Layout, required: Required, node: Int) {
  require layout.is_valid(), required.end <= node < layout.nodes.size
  require required.layer == display and layout.nodes[node].layer == display
  require layout.nodes[node].frame.intersection(required.element.frame) is not none

  claim not can_be_uncovered(layout, required)

  stops.looks_the_same(layout, node, display, layout.layers.size - 1, :captured)
}

// Nor from under an overlay of its own that sticks out.
pub proof fn is_stuck_under_own(layout: Layout, required: Required, node: Int) {
  require layout.is_valid(), required.start <= node < required.end <= layout.nodes.size
  require required.layer == display and layout.nodes[node].layer == display
  require layout.nodes[node].element.role is :overlay and node < layout.nodes[node].end
  require layout.nodes[node].frame.intersection(required.element.frame) is not none
  require not required.element.frame.contains(layout.nodes[node].frame)

  claim not can_be_uncovered(layout, required)

  stops.looks_the_same(layout, node, display, layout.layers.size - 1, :captured)
}
