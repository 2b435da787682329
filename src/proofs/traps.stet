// Why an amount is reported just when it's trapped.

part of traps

pub spec fn are_nodes(nodes: [Size], layout: Layout) -> Bool {
  every node in nodes { node < layout.nodes.size }
}

spec fn Walk.is_valid(self, layout: Layout) -> Bool {
  @subject.frame.has_pixels() and corners.is_solid(@places) and are_nodes(@culprits, layout)
}

spec fn Walk.can_succeed(self, layout: Layout, others: Others, layer: Int) -> Bool {
  require layout.is_valid(), 0 <= layer < layout.layers.size

  any x: Int {
    any y: Int {
      has_place(@places, x, y) and can_get_clear(layout, others, @subject, layer, x, y)
    }
  }
}

// The subject is clear of a node of the layer, or of the scroller that has it.
spec fn is_past(
  layout: Layout,
  others: Others,
  subject: Subject,
  layer: Int,
  node: Size,
  x: Int,
  y: Int,
) -> Bool {
  require layout.is_valid(), node < layout.nodes.size

  if not subject.minds(layout, node) { return true }
  if layout.nodes[node].layer == layer {
    return not is_under(layout.nodes[node].shown, subject.frame, x, y)
  }

  every scroller in 1..layout.layers.size {
    not is_outermost(layout, scroller, layer, node)
      or can_pass(layout, others, subject, scroller, x, y)
  }
}

// Only the nodes that would be over it if nothing clipped them can matter.
proof fn passing(layout: Layout, others: Others, subject: Subject, layer: Int, x: Int, y: Int) {
  require layout.is_valid(), 0 <= layer < layout.layers.size

  claim is_clear(layout, others, subject, layer, x, y)
    or any node in layout.layers[layer].start..layout.layers[layer].end {
      is_under(layout.nodes[node].shown, subject.frame, x, y)
        and not is_past(layout, others, subject, layer, node, x, y)
    }
}

// `clear` has the places that the layer's covers leave, and `after` has where scrolling takes
// those.
proof fn crossing(
  layout: Layout,
  others: Others,
  index: Int,
  before: Walk,
  clear: [Rect],
  after: Walk,
) {
  require layout.is_valid(), 0 < index < layout.layers.size

  spec layer = layout.layers[index]

  require after.subject == from_outside(before.subject, layer)
  require every x: Int {
    every y: Int {
      has_place(clear, x, y)
        == (has_place(before.places, x, y)
          and is_clear(layout, others, before.subject, index, x, y))
    }
  }

  require every x: Int {
    every y: Int {
      has_place(after.places, x, y)
        == (is_within(layer.viewport, after.subject.frame, x, y)
          and corners.can_arrive(clear, layer.scroll, x, y))
    }
  }

  claim after.can_succeed(layout, others, layer.outer) == before.can_succeed(layout, others, index)
}
