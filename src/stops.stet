// What a scroller shows at each of its three stops.
//
// A pair is measured where all of both boxes shows, but nobody has to bring a cover into view. A
// sheet that can slide up over a balance can also stay below it. So a scroller's contents are also
// looked at with it as captured, at its start and at its end. Three modules ask about them there:
// - clearing.stet, whether a box can get clear of them all at once
// - reading.stet, whether a text can be read around them
// - traps.stet, where they hide an amount for good

import ./boxes { Boxes, Edges, Index }
import ./corners { has_place, is_under }
import ./geometry { Dimensions, Length, Rect, Span, max_coordinate }
import ./layout { Layer, Layout }

// Where a scroller is, along with all the scrollers inside it.
pub type Stop = captured | start | end

// What a layer sees of a node, with the scrollers inside it at a stop.
pub spec fn at_stop(layout: Layout, node: Int, layer: Int, stop: Stop) -> Rect? {
  decreases layout.layers.size - layer
  claim if result is some(rect) {
    0 <= node < layout.nodes.size
      and (rect.has_pixels() or not layout.nodes[node].frame.has_pixels())
      and (stop is not :captured or layout.nodes[node].frame.contains(rect))
  }

  inner = layout.layers.get(layer + 1) else return (try layout.nodes.get(node)).frame
  rect = try at_stop(layout, node, layer + 1, stop)
  if not inner.has(node) { return rect }
  match stop {
    :captured => moved(rect, 0, 0, inner.viewport)
    :start => moved(rect, inner.scroll.left, inner.scroll.up, inner.viewport)
    :end => moved(rect, -inner.scroll.right, -inner.scroll.down, inner.viewport)
  }
}

// A node that's looking for a clear place. `first_above` is the first node that can still cover it.
pub data Subject { node: Size, size: Dimensions, first_above: Size }

// An overlay that it isn't in is meant to cover it, and so is what's on that overlay.
pub fn Subject.minds(self, layout: Layout, node: Size) -> Bool {
  proved require node < layout.nodes.size

  node >= @first_above and layout.nodes[node].overlay_start <= @node
}

// Which nodes are on such an overlay is worked out from their numbers, and is as in the tree.
pub proof fn it_minds_all_but_overlays(layout: Layout, subject: Subject, node: Size) {
  require layout.is_of(layout.outline.screen), subject.node < layout.nodes.size
  require node < layout.nodes.size

  spec outline = layout.outline
  spec is_overlaid = any holder in outline.lineage(layout.sources.nodes[node]) {
    layout.sources.nodes[subject.node] < holder and outline.has_role(holder, :overlay)
  }

  claim subject.minds(layout, node) == (node >= subject.first_above and not is_overlaid)
}

// With its corner at x and y in the layer outside a scroller, it's under nothing that the scroller
// shows at this stop.
pub spec fn Subject.is_clear_of(
  self,
  layout: Layout,
  scroller: Int,
  stop: Stop,
  x: Int,
  y: Int,
) -> Bool {
  require layout.is_valid(), 0 < scroller < layout.layers.size

  Layer { start, end, outer, .. } = layout.layers[scroller]
  every node in start..end {
    if @minds(layout, node) and at_stop(layout, node, outer, stop) is some(cover) {
      not is_under(cover, @size, x, y)
    }
  }
}

// The scroller is directly in `layer`, and has the node.
pub spec fn is_outermost(layout: Layout, scroller: Int, layer: Int, node: Int) -> Bool {
  0 < scroller < layout.layers.size
    and layout.layers[scroller].outer == layer
    and layout.layers[scroller].has(node)
}

// What shows of a node.
data Cover { node: Size, rect: Rect }

// The view has just the nodes that a scroller shows at one stop.
spec fn is_view(view: [Cover], layout: Layout, scroller: Int, stop: Stop) -> Bool {
  Layer { start, end, outer, .. } = layout.layers.get(scroller) else return false
  (every cover in view {
    start <= cover.node < end and at_stop(layout, cover.node, outer, stop) == cover.rect
  })
    and every node in start..end {
      at_stop(layout, node, outer, stop) is none or any cover in view { cover.node == node }
    }
}

// A scroller that's as long as its page shows many covers, of which few are near any one box.
type View { covers: List<Cover>, index: Index }
  claim @index.boxes.blocks.size == @covers.size.ceil_div(boxes.lanes)
  claim every at, cover in @covers { @index.boxes.box(at) == Edges(cover.rect) }

simd fn View.new(take covers: List<Cover>) -> View {
  claim result.covers == covers

  var rects = Boxes()
  rects.fill(covers, cover => Edges(cover.rect))
  View { covers, index: Index(rects) }
}

// A long scroller may be over many boxes, so its views are kept once they've been worked out.
// `near` is scratch space.
pub type Stops { known: Map<(Size, Stop), View>, near: List<Size> = [] }

pub fn Stops.new() -> Stops { Stops { known: Map() } }

pub spec fn Stops.are_of(self, layout: Layout) -> Bool {
  every key, view in @known { is_view(view.covers, layout, key.0, key.1) }
}

// Those of the places where the subject is under nothing that a scroller shows at one stop.
pub inline fn Stops.clear_places(
  edit self,
  layout: Layout,
  subject: Subject,
  scroller: Size,
  stop: Stop,
  take places: List<Rect>,
) -> List<Rect> {
  proved require layout.is_valid(), @are_of(layout), 0 < scroller < layout.layers.size
  proved require subject.size.has_pixels(), corners.is_solid(places)

  var clear = places, culprits = List<Size>()
  @avoid(layout, subject, scroller, stop, edit clear, edit culprits)
  clear
}

// Takes away the places where the subject is under what a scroller shows at one stop, and adds the
// nodes that took any to the culprits.
pub fn Stops.avoid(
  edit self,
  layout: Layout,
  subject: Subject,
  scroller: Size,
  stop: Stop,
  edit places: List<Rect>,
  edit culprits: List<Size>,
) {
  proved require layout.is_valid(), @are_of(layout), 0 < scroller < layout.layers.size
  proved require subject.size.has_pixels(), corners.is_solid(places)

  claim @are_of(layout) and corners.is_solid(places)
  claim every node in culprits { node < layout.nodes.size or (old culprits).has(node) }
  claim every x: Int {
    every y: Int {
      has_place(places, x, y)
        == (has_place(old places, x, y) and subject.is_clear_of(layout, scroller, stop, x, y))
    }
  }

  area = corners.swept_area(places, subject.size) else return
  view = @known.get_or_insert_by((scroller, stop), () => View(view_at(layout, scroller, stop)))
  view.index.find_overlapping(Edges(area), 0, view.covers.size, edit @near)
  prove is_view(view.covers, layout, scroller, stop)
  prove every x: Int {
    every y: Int {
      every at, cover in view.covers {
        if has_place(places, x, y) and is_under(cover.rect, subject.size, x, y) { @near.has(at) }
      }
    }
  }

  for at, near in @near {
    invariant every x: Int {
      every y: Int {
        has_place(places, x, y)
          == (has_place(old places, x, y) and every done in 0..at {
            cover = view.covers[@near[done]]
            not (subject.minds(layout, cover.node) and is_under(cover.rect, subject.size, x, y))
          })
      }
    }

    cover = view.covers[near]
    if not subject.minds(layout, cover.node) { continue }
    hole = corners.touching(cover.rect, subject.size)
    if corners.remove(edit places, hole) { culprits.push(cover.node) }
  }
}

// The scroller that's directly in `layer`, and has the node.
pub fn outermost(layout: Layout, layer: Size, node: Size) -> Size {
  proved require layout.is_valid(), layer < layout.layers.size, node < layout.nodes.size
  proved require layout.layers[layer].has(node), layout.nodes[node].layer != layer

  claim every scroller: Int {
    is_outermost(layout, scroller, layer, node) == (scroller == result)
  }

  claim is_outermost(layout, result, layer, node)

  var scroller = layout.nodes[node].layer
  while layout.layers[scroller].outer > layer {
    invariant layer < scroller < layout.layers.size and layout.layers[scroller].has(node)
    decreases scroller

    scroller = layout.layers[scroller].outer
  }

  scroller
}

fn view_at(layout: Layout, scroller: Size, stop: Stop) -> List<Cover> {
  proved require layout.is_valid(), 0 < scroller < layout.layers.size

  claim is_view(result, layout, scroller, stop)

  Layer { start, end, outer, .. } = layout.layers[scroller]
  var view = List<Cover>()
  for node in start..end {
    if shown_at(layout, node, outer, stop) is some(rect) { view.push(Cover { node, rect }) }
  }

  view
}

// What can be seen of a node from a layer that has it.
fn shown_at(layout: Layout, node: Size, layer: Size, stop: Stop) -> Rect? {
  proved require layout.is_valid(), node < layout.nodes.size, layer < layout.layers.size
  proved require layout.layers[layer].has(node)

  claim result == at_stop(layout, node, layer, stop)

  var rect: Rect? = layout.nodes[node].frame, inner = layout.nodes[node].layer
  proof looks_the_same(layout, node, inner, layout.layers.size - 1, stop)
  while inner > layer {
    invariant layer <= inner < layout.layers.size and layout.layers[inner].has(node)
    invariant rect == at_stop(layout, node, inner, stop)
    decreases inner

    Layer { viewport, scroll, outer, .. } = layout.layers[inner]
    (right, down) = (stop.shift(scroll.left, scroll.right), stop.shift(scroll.up, scroll.down))
    rect = if rect is some(part) { moved(part, right, down, viewport) } else { none }
    inner = outer
  }

  rect
}

// A node looks the same from two layers, if none of those between them has it.
pub proof fn looks_the_same(layout: Layout, node: Int, outer: Int, inner: Int, stop: Stop) {
  require 0 <= outer <= inner < layout.layers.size
  require every between in outer + 1..=inner { not layout.layers[between].has(node) }
  decreases inner - outer

  claim at_stop(layout, node, outer, stop) == at_stop(layout, node, inner, stop)

  if outer < inner { looks_the_same(layout, node, outer + 1, inner, stop) }
}

// How far the contents are from where they were captured.
type Shift = Int where -2 * max_coordinate <= it <= 2 * max_coordinate

fn Stop.shift(self, back: Length, forward: Length) -> Shift {
  match self {
    :captured => 0
    :start => back
    :end => -forward
  }
}

// The part of a rectangle that's in the viewport once it has been shifted.
fn moved(rect: Rect, right: Shift, down: Shift, viewport: Rect) -> Rect? {
  claim if result is some(part) { part.has_pixels() }
  claim every x: Int {
    every y: Int {
      (result is some(part) and part.has(x, y))
        == (viewport.has(x, y) and rect.has(x - right, y - down))
    }
  }

  Rect { x: try moved_span(rect.x, right, viewport.x), y: try moved_span(rect.y, down, viewport.y) }
}

fn moved_span(span: Span, shift: Shift, viewport: Span) -> Span? {
  (start, end) = (max(span.start + shift, viewport.start), min(span.end + shift, viewport.end))
  if start < end { Span { start, end } } else { none }
}
