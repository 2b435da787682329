// Why an amount is reported just when it's trapped.

part of traps

spec fn can_succeed(layout: Layout, others: Others, amount: Size, walk: Walk, layer: Int) -> Bool {
  require layout.is_valid(), 0 <= layer < layout.layers.size

  any x: Int {
    any y: Int {
      has_place(walk.places, x, y)
        and can_get_clear(layout, others, subject_on(walk, amount), layer, x, y)
    }
  }
}

// The subject is clear of a node of the layer, or of the scroller that has it.
spec fn is_past(
  layout: Layout,
  others: Others,
  subject: Subject,
  layer: Int,
  node: Size,
  x: Int,
  y: Int,
) -> Bool {
  require layout.is_valid(), node < layout.nodes.size

  if not subject.minds(layout, node) { return true }
  if layout.nodes[node].layer == layer {
    return not is_under(layout.nodes[node].frame, subject.size, x, y)
  }

  every scroller in 1..layout.layers.size {
    not is_outermost(layout, scroller, layer, node)
      or can_pass(layout, others, subject, scroller, x, y)
  }
}

// Only the nodes that would be over it if nothing clipped them can matter.
proof fn passing(layout: Layout, others: Others, subject: Subject, layer: Int, x: Int, y: Int) {
  require layout.is_valid(), 0 <= layer < layout.layers.size

  claim is_clear(layout, others, subject, layer, x, y)
    or any node in layout.layers[layer].start..layout.layers[layer].end {
      is_under(layout.nodes[node].frame, subject.size, x, y)
        and not is_past(layout, others, subject, layer, node, x, y)
    }
}

// `clear` has the places that the layer's covers leave, and `after` has where scrolling takes
// those.
proof fn crossing(
  layout: Layout,
  others: Others,
  amount: Size,
  index: Int,
  before: Walk,
  clear: Walk,
  after: Walk,
) {
  require layout.is_valid(), 0 < index < layout.layers.size

  spec layer = layout.layers[index]

  require clear.size == before.size, after.has_left(clear, layer)
  require every x: Int {
    every y: Int {
      has_place(clear.places, x, y)
        == (has_place(before.places, x, y)
          and is_clear(layout, others, subject_on(before, amount), index, x, y))
    }
  }

  claim can_succeed(layout, others, amount, after, layer.outer)
    == can_succeed(layout, others, amount, before, index)

  (inside, outside) = (subject_on(before, amount), subject_on(after, amount))
  prove outside == from_outside(inside, layer)

  // A clear place that can be scrolled to one that leads out leads out itself.
  prove every to_x: Int {
    every to_y: Int {
      if has_place(after.places, to_x, to_y)
          and can_get_clear(layout, others, outside, layer.outer, to_x, to_y) {
        every x: Int {
          every y: Int {
            if has_place(clear.places, x, y) and can_shift(layer.scroll, to_x - x, to_y - y) {
              can_get_clear(layout, others, inside, index, x, y)
            }
          }
        }
      }
    }
  }
}

// Where neither of them scrolls, one pixel under a cover traps an amount. No other proof uses this,
// since such an amount is reported as a pair. It's kept as the one claim that `is_trapped` is ever
// true: the others would all hold if a slip in that definition let every amount escape.
pub proof fn is_trapped_under(layout: Layout, amount: Size, cover: Size) {
  require layout.is_valid(), amount < cover < layout.nodes.size

  spec low = layout.nodes[amount]
  spec high = layout.nodes[cover]

  require low.layer == display, high.layer == display
  require low.end <= cover, high.overlay_start <= amount
  require low.frame.intersection(high.frame) is not none

  claim is_trapped(layout, amount)
}

// As captured, every viewport has all of the node, and nothing that it minds is over it.
pub spec fn is_in_plain_view(layout: Layout, amount: Size) -> Bool {
  require amount < layout.nodes.size

  node = layout.nodes[amount]
  (every layer in layout.layers {
    if layer.has(amount) { layer.viewport.contains(node.frame) }
  })
    and every above in node.end..layout.nodes.size {
      if layout.nodes[above].overlay_start <= amount
          and stops.at_stop(layout, above, display, :captured) is some(cover) {
        cover.intersection(node.frame) is none
      }
    }
}

// It can stay where it is in each layer that has it.
pub proof fn plain_view_is_no_trap(layout: Layout, amount: Size) {
  require layout.is_valid(), layout.is_of(layout.outline.screen)
  require amount < layout.nodes.size, is_in_plain_view(layout, amount)

  claim not is_trapped(layout, amount)

  node = layout.nodes[amount]
  prove every layer in 0..layout.layers.size {
    if layout.layers[layer].has(amount) { node.end <= layout.layers[layer].end }
  } by {
    layout.ends_in_its_layer(amount, layer)
  }

  staying(
    layout,
    Subject { node: amount, size: node.frame.size(), first_above: node.end },
    node.layer,
  )
}

proof fn staying(layout: Layout, subject: Subject, layer: Int) {
  require layout.is_valid(), subject.node < layout.nodes.size, 0 <= layer < layout.layers.size
  require is_in_plain_view(layout, subject.node), layout.layers[layer].has(subject.node)

  spec frame = layout.nodes[subject.node].frame

  require subject.first_above >= layout.nodes[subject.node].end
  require every holder in layout.layers {
    not holder.has(subject.node) or layout.nodes[subject.node].end <= holder.end
  }

  require subject.size == frame.size()
  decreases layer

  claim can_get_clear(layout, :at_any_stop, subject, layer, frame.x.start, frame.y.start)

  prove every above in layout.layers[layer].start..layout.layers[layer].end {
    if subject.minds(layout, above)
        and stops.at_stop(layout, above, layer, :captured) is some(cover) {
      cover.intersection(frame) is none
    }
  } by {
    still_over(layout, subject.node, above, layer)
  }

  prove every index, node in layout.nodes {
    if node.layer == layer { stops.at_stop(layout, index, layer, :captured) == node.frame }
  } by {
    stops.looks_the_same(layout, index, layer, layout.layers.size - 1, :captured)
  }

  prove every scroller in 1..layout.layers.size {
    if layout.layers[scroller].outer == layer {
      subject.is_clear_of(layout, scroller, :captured, frame.x.start, frame.y.start)
    }
  }

  prove is_clear(layout, :at_any_stop, subject, layer, frame.x.start, frame.y.start)
  if layer != display {
    staying(layout, from_outside(subject, layout.layers[layer]), layout.layers[layer].outer)
  }
}

// The layers that have them both can't clip a cover off what's in plain view.
proof fn still_over(layout: Layout, amount: Size, above: Int, layer: Int) {
  require layout.is_valid(), amount < layout.nodes.size, 0 <= layer < layout.layers.size
  require layout.layers[layer].has(amount), layout.layers[layer].has(above)

  spec frame = layout.nodes[amount].frame

  require every holder in layout.layers {
    not holder.has(amount) or holder.viewport.contains(frame)
  }

  decreases layer

  claim if stops.at_stop(layout, above, layer, :captured) is some(cover)
      and cover.intersection(frame) is not none {
    stops.at_stop(layout, above, display, :captured) is some(seen)
      and seen.intersection(frame) is not none
  }

  if layer != display {
    stops.looks_the_same(layout, above, layout.layers[layer].outer, layer - 1, :captured)
    still_over(layout, amount, above, layout.layers[layer].outer)
  }
}
