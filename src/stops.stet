// What a scroller shows at each of its three stops.
//
// A pair is measured where all of both boxes shows, but nobody has to bring a cover into view. A
// sheet that can slide up over a balance can also stay below it. So a scroller's contents are also
// looked at with it as captured, at its start and at its end. stop_cache.stet keeps what it shows
// there, for three modules that ask:
// - clearing.stet, whether a box can get clear of them all at once
// - reading.stet, whether a text can be read around them
// - traps.stet, where they hide an amount for good

import ./geometry { Length, Rect, Span, max_coordinate }
import ./layout { Layer, Layout }

// Where a scroller is, along with all the scrollers inside it.
pub type Stop = captured | start | end

// What a layer sees of a node, with the scrollers inside it at a stop.
pub spec fn at_stop(layout: Layout, node: Int, layer: Int, stop: Stop) -> Rect? {
  decreases layout.layers.size - layer
  claim if result is some(rect) {
    0 <= node < layout.nodes.size
      and (rect.has_pixels() or not layout.nodes[node].frame.has_pixels())
      and (stop is not :captured or layout.nodes[node].frame.contains(rect))
  }

  inner = layout.layers.get(layer + 1) else return (try layout.nodes.get(node)).frame
  rect = try at_stop(layout, node, layer + 1, stop)
  if not inner.has(node) { return rect }
  match stop {
    :captured => moved(rect, 0, 0, inner.viewport)
    :start => moved(rect, inner.scroll.left, inner.scroll.up, inner.viewport)
    :end => moved(rect, -inner.scroll.right, -inner.scroll.down, inner.viewport)
  }
}

// What can be seen of a node from a layer that has it.
pub fn shown_at(layout: Layout, node: Size, layer: Size, stop: Stop) -> Rect? {
  proved require layout.is_valid(), node < layout.nodes.size, layer < layout.layers.size
  proved require layout.layers[layer].has(node)

  claim result == at_stop(layout, node, layer, stop)

  var rect: Rect? = layout.nodes[node].frame, inner = layout.nodes[node].layer
  proof looks_the_same(layout, node, inner, layout.layers.size - 1, stop)
  while inner > layer {
    invariant layer <= inner < layout.layers.size and layout.layers[inner].has(node)
    invariant rect == at_stop(layout, node, inner, stop)
    decreases inner

    Layer { viewport, scroll, outer, .. } = layout.layers[inner]
    (right, down) = (stop.shift(scroll.left, scroll.right), stop.shift(scroll.up, scroll.down))
    rect = if rect is some(part) { moved(part, right, down, viewport) } else { none }
    inner = outer
  }

  rect
}

// A node looks the same from two layers, if none of those between them has it.
pub proof fn looks_the_same(layout: Layout, node: Int, outer: Int, inner: Int, stop: Stop) {
  require 0 <= outer <= inner < layout.layers.size
  require every between in outer + 1..=inner { not layout.layers[between].has(node) }
  decreases inner - outer

  claim at_stop(layout, node, outer, stop) == at_stop(layout, node, inner, stop)

  if outer < inner { looks_the_same(layout, node, outer + 1, inner, stop) }
}

// How far the contents are from where they were captured.
type Shift = Int where -2 * max_coordinate <= it <= 2 * max_coordinate

fn Stop.shift(self, back: Length, forward: Length) -> Shift {
  match self {
    :captured => 0
    :start => back
    :end => -forward
  }
}

// The part of a rectangle that's in the viewport once it has been shifted.
fn moved(rect: Rect, right: Shift, down: Shift, viewport: Rect) -> Rect? {
  claim if result is some(part) { part.has_pixels() }
  claim every x: Int {
    every y: Int {
      (result is some(part) and part.has(x, y))
        == (viewport.has(x, y) and rect.has(x - right, y - down))
    }
  }

  Rect { x: try moved_span(rect.x, right, viewport.x), y: try moved_span(rect.y, down, viewport.y) }
}

fn moved_span(span: Span, shift: Shift, viewport: Span) -> Span? {
  (start, end) = (max(span.start + shift, viewport.start), min(span.end + shift, viewport.end))
  if start < end { Span { start, end } } else { none }
}

// The scroller is directly in `layer`, and has the node.
pub spec fn is_outermost(layout: Layout, scroller: Int, layer: Int, node: Int) -> Bool {
  0 < scroller < layout.layers.size
    and layout.layers[scroller].outer == layer
    and layout.layers[scroller].has(node)
}

// The scroller that's directly in `layer`, and has the node.
pub fn outermost(layout: Layout, layer: Size, node: Size) -> Size {
  proved require layout.is_valid(), layer < layout.layers.size, node < layout.nodes.size
  proved require layout.layers[layer].has(node), layout.nodes[node].layer != layer

  claim every scroller: Int {
    is_outermost(layout, scroller, layer, node) == (scroller == result)
  }

  claim is_outermost(layout, result, layer, node)

  var scroller = layout.nodes[node].layer
  while layout.layers[scroller].outer > layer {
    invariant layer < scroller < layout.layers.size and layout.layers[scroller].has(node)
    decreases scroller

    scroller = layout.layers[scroller].outer
  }

  scroller
}
