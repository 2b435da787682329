// A pair is measured where all of both boxes shows, but nobody has to bring a cover into view. A
// sheet that can slide up over a balance can also stay below it. So a box isn't covered by a
// scroller's contents if it's clear of them at one of the scroller's stops.
//
// It has to be clear of all of them at once. Any one row of a list can be scrolled off a total, but
// the next row takes its place. A text may do that a pixel at a time, but all at the same stop.

import ./boxes { Boxes, Edges, Index }
import ./corners { has_place, is_under }
import ./footprint { Footprint }
import ./geometry { Dimensions, Length, Pixel, Rect, Span, max_coordinate }
import ./layout { Layer, Layout }
import ./sweeps { Sweep, can_appear }

// Where a scroller is, along with all the scrollers inside it.
pub type Stop = captured | start | end

// What a layer sees of a node, with the scrollers inside it at a stop.
pub spec fn at_stop(layout: Layout, node: Int, layer: Int, stop: Stop) -> Rect? {
  decreases layout.layers.size - layer
  claim if result is some(rect) {
    0 <= node < layout.nodes.size
      and (rect.has_pixels() or not layout.nodes[node].frame.has_pixels())
      and (stop is not :captured or layout.nodes[node].frame.contains(rect))
  }

  inner = layout.layers.get(layer + 1) else return (try layout.nodes.get(node)).frame
  rect = try at_stop(layout, node, layer + 1, stop)
  if not inner.has(node) { return rect }
  match stop {
    :captured => moved(rect, 0, 0, inner.viewport)
    :start => moved(rect, inner.scroll.left, inner.scroll.up, inner.viewport)
    :end => moved(rect, -inner.scroll.right, -inner.scroll.down, inner.viewport)
  }
}

// A node that's looking for a clear place. `first_above` is the first node that can still cover it.
pub data Subject { node: Size, size: Dimensions, first_above: Size }

// An overlay that it isn't in is meant to cover it, and so is what's on that overlay.
pub fn Subject.minds(self, layout: Layout, node: Size) -> Bool {
  proved require node < layout.nodes.size

  node >= @first_above and layout.nodes[node].overlay_start <= @node
}

// Which nodes are on such an overlay is worked out from their numbers, and is as in the tree.
pub proof fn it_minds_all_but_overlays(layout: Layout, subject: Subject, node: Size) {
  require layout.is_of(layout.outline.screen), subject.node < layout.nodes.size
  require node < layout.nodes.size

  spec outline = layout.outline
  spec is_overlaid = any holder in outline.lineage(layout.sources.nodes[node]) {
    layout.sources.nodes[subject.node] < holder and outline.has_role(holder, :overlay)
  }

  claim subject.minds(layout, node) == (node >= subject.first_above and not is_overlaid)
}

// With its corner at x and y in the layer outside a scroller, it's under nothing that the scroller
// shows at this stop.
pub spec fn Subject.is_clear_of(
  self,
  layout: Layout,
  scroller: Int,
  stop: Stop,
  x: Int,
  y: Int,
) -> Bool {
  require layout.is_valid(), 0 < scroller < layout.layers.size

  Layer { start, end, outer, .. } = layout.layers[scroller]
  every node in start..end {
    if @minds(layout, node) and at_stop(layout, node, outer, stop) is some(cover) {
      not is_under(cover, @size, x, y)
    }
  }
}

// The upper node is in a scroller that the lower one can get clear of. `box` is the lower one's
// footprint in `layer`, where they meet.
pub spec fn is_clear_at_a_stop(
  layout: Layout,
  lower: Size,
  box: Footprint,
  layer: Int,
  upper: Int,
) -> Bool {
  opaque

  subject = Subject { node: lower, size: box.size(), first_above: lower }
  layout.is_valid() and any scroller in 1..layout.layers.size {
    is_outermost(layout, scroller, layer, upper) and any stop: Stop {
      any x: Int {
        any y: Int {
          box.x.can_start_at(x)
            and box.y.can_start_at(y)
            and subject.is_clear_of(layout, scroller, stop, x, y)
        }
      }
    }
  }
}

// The upper node is in a scroller that has a stop at which the text can be read.
pub spec fn is_readable_at_a_stop(layout: Layout, text: Size, layer: Int, upper: Int) -> Bool {
  opaque

  any scroller in 1..layout.layers.size {
    is_outermost(layout, scroller, layer, upper)
      and any stop: Stop { is_readable(layout, text, scroller, stop) }
  }
}

// Each pixel of the text that can show can be scrolled into view, under nothing that the scroller
// shows at this stop.
spec fn is_readable(layout: Layout, text: Size, scroller: Int, stop: Stop) -> Bool {
  layout.is_valid()
    and text < layout.nodes.size
    and 0 < scroller < layout.layers.size
    and every pixel: Pixel {
      not layout.nodes[text].frame.has(pixel.x, pixel.y) or any x: Int {
        any y: Int {
          can_appear(layout, text, pixel, layout.layers[scroller].outer, x, y)
            and pixel_of(text).is_clear_of(layout, scroller, stop, x, y)
        }
      }
    }
}

fn pixel_of(text: Size) -> Subject {
  Subject { node: text, size: Dimensions { width: 1, height: 1 }, first_above: text }
}

// The scroller is directly in `layer`, and has the node.
pub spec fn is_outermost(layout: Layout, scroller: Int, layer: Int, node: Int) -> Bool {
  0 < scroller < layout.layers.size
    and layout.layers[scroller].outer == layer
    and layout.layers[scroller].has(node)
}

// What shows of a node.
data Cover { node: Size, rect: Rect }

// The view has just the nodes that a scroller shows at one stop.
spec fn is_view(view: [Cover], layout: Layout, scroller: Int, stop: Stop) -> Bool {
  Layer { start, end, outer, .. } = layout.layers.get(scroller) else return false
  (every cover in view {
    start <= cover.node < end and at_stop(layout, cover.node, outer, stop) == cover.rect
  })
    and every node in start..end {
      at_stop(layout, node, outer, stop) is none or any cover in view { cover.node == node }
    }
}

// A scroller that's as long as its page shows many covers, of which few are near any one box.
type View { covers: List<Cover>, index: Index }
  claim @index.boxes.blocks.size == @covers.size.ceil_div(boxes.lanes)
  claim every at, cover in @covers { @index.boxes.box(at) == Edges(cover.rect) }

simd fn View.new(take covers: List<Cover>) -> View {
  claim result.covers == covers

  var rects = Boxes()
  rects.fill(covers, cover => Edges(cover.rect))
  View { covers, index: Index(rects) }
}

// A long scroller may be over many boxes, so its views are kept once they've been worked out.
// Many of its boxes may be over one text, so `readable` keeps the answer for each text and
// scroller. `near` is scratch space.
pub type Stops {
  known: Map<(Size, Stop), View>,
  readable: Map<(Size, Size), Bool>,
  near: List<Size> = [],
}

pub fn Stops.new() -> Stops { Stops { known: Map(), readable: Map() } }

pub spec fn Stops.are_of(self, layout: Layout) -> Bool {
  (every key, view in @known { is_view(view.covers, layout, key.0, key.1) })
    and every key, answer in @readable {
      answer == any stop: Stop { is_readable(layout, key.0, key.1, stop) }
    }
}

pub fn Stops.can_clear(
  edit self,
  layout: Layout,
  lower: Size,
  box: Footprint,
  layer: Size,
  upper: Size,
) -> Bool {
  proved require layout.is_valid(), @are_of(layout), box.x.size > 0, box.y.size > 0
  proved require layer < layout.layers.size, upper < layout.nodes.size
  proved require layout.layers[layer].has(upper)

  claim @are_of(layout) and result == is_clear_at_a_stop(layout, lower, box, layer, upper)

  if layout.nodes[upper].layer == layer { return false }
  scroller = outermost(layout, layer, upper)
  subject = Subject { node: lower, size: box.size(), first_above: lower }
  travel = Rect {
    x: Span { start: box.x.min_start, end: box.x.max_start + 1 },
    y: Span { start: box.y.min_start, end: box.y.max_start + 1 },
  }

  for at, stop in Stop.all {
    invariant every done in 0..at {
      every x: Int {
        every y: Int {
          not (travel.has(x, y) and subject.is_clear_of(layout, scroller, Stop.all[done], x, y))
        }
      }
    }

    places = @clear_places(layout, subject, scroller, stop, [travel])
    prove places.is_empty() or has_place(places, places[0].x.start, places[0].y.start)
    if not places.is_empty() { return true }
  }

  prove every stop: Stop { Stop.all.has(stop) }
  false
}

pub fn Stops.can_read(edit self, layout: Layout, text: Size, layer: Size, upper: Size) -> Bool {
  proved require layout.is_valid(), @are_of(layout), layer < layout.layers.size
  proved require text < layout.nodes.size, upper < layout.nodes.size
  proved require layout.layers[layer].has(text), layout.layers[layer].has(upper)

  claim @are_of(layout) and result == is_readable_at_a_stop(layout, text, layer, upper)

  if layout.nodes[upper].layer == layer { return false }
  scroller = outermost(layout, layer, upper)
  if @readable.get((text, scroller)) is some(answer) { return answer }

  answer = @has_readable_stop(layout, text, scroller)
  @readable[(text, scroller)] = answer
  answer
}

fn Stops.has_readable_stop(edit self, layout: Layout, text: Size, scroller: Size) -> Bool {
  proved require layout.is_valid(), @are_of(layout), 0 < scroller < layout.layers.size
  proved require text < layout.nodes.size, layout.layers[layout.layers[scroller].outer].has(text)

  claim @are_of(layout) and result == any stop: Stop { is_readable(layout, text, scroller, stop) }

  shown = layout.nodes[text].frame
  sweep = Sweep(layout, text, layout.layers[scroller].outer)
  for at, stop in Stop.all {
    invariant every done in 0..at { not is_readable(layout, text, scroller, Stop.all[done]) }

    clear = @clear_places(layout, pixel_of(text), scroller, stop, [sweep.area])
    is_read = sweeps.can_all_shift_to(clear, shown, sweep.range)
    prove is_read == is_readable(layout, text, scroller, stop) by {
      sweeping(layout, text, scroller, stop, sweep, clear)
    }

    if is_read { return true }
  }

  prove every stop: Stop { Stop.all.has(stop) }
  false
}

// `clear` has the places in the sweep's area that are under nothing at this stop.
proof fn sweeping(
  layout: Layout,
  text: Size,
  scroller: Int,
  stop: Stop,
  sweep: Sweep,
  clear: [Rect],
) {
  require layout.is_valid(), text < layout.nodes.size, 0 < scroller < layout.layers.size
  require sweep.is_of(layout, text, layout.layers[scroller].outer)
  require every x: Int {
    every y: Int {
      has_place(clear, x, y)
        == (sweep.area.has(x, y) and pixel_of(text).is_clear_of(layout, scroller, stop, x, y))
    }
  }

  claim is_readable(layout, text, scroller, stop) == every pixel: Pixel {
    not layout.nodes[text].frame.has(pixel.x, pixel.y)
      or sweeps.can_shift_to_one(clear, pixel, sweep.range)
  }
}

// Takes away the places where the subject is under a scroller's contents at each of its stops.
pub fn Stops.avoid_for_good(
  edit self,
  layout: Layout,
  subject: Subject,
  scroller: Size,
  edit places: List<Rect>,
) {
  proved require layout.is_valid(), @are_of(layout), 0 < scroller < layout.layers.size
  proved require subject.size.has_pixels(), corners.is_solid(places)

  claim @are_of(layout) and corners.is_solid(places)
  claim every x: Int {
    every y: Int {
      has_place(places, x, y)
        == (has_place(old places, x, y)
          and any stop: Stop { subject.is_clear_of(layout, scroller, stop, x, y) })
    }
  }

  // Working on one rectangle keeps the places from being cut up by covers that can leave.
  bounds = corners.bounds(places) else return
  var hidden: List<Rect> = [bounds]
  for at, stop in Stop.all {
    invariant every x: Int {
      every y: Int {
        has_place(hidden, x, y)
          == (bounds.has(x, y) and every done in 0..at {
            not subject.is_clear_of(layout, scroller, Stop.all[done], x, y)
          })
      }
    }

    clear = @clear_places(layout, subject, scroller, stop, hidden)
    corners.remove_all(edit hidden, clear)
  }

  prove every stop: Stop { Stop.all.has(stop) }
  corners.remove_all(edit places, hidden)
}

inline fn Stops.clear_places(
  edit self,
  layout: Layout,
  subject: Subject,
  scroller: Size,
  stop: Stop,
  take places: List<Rect>,
) -> List<Rect> {
  proved require layout.is_valid(), @are_of(layout), 0 < scroller < layout.layers.size
  proved require subject.size.has_pixels(), corners.is_solid(places)

  var clear = places, culprits = List<Size>()
  @avoid(layout, subject, scroller, stop, edit clear, edit culprits)
  clear
}

// Takes away the places where the subject is under what a scroller shows at one stop, and adds the
// nodes that took any to the culprits.
pub fn Stops.avoid(
  edit self,
  layout: Layout,
  subject: Subject,
  scroller: Size,
  stop: Stop,
  edit places: List<Rect>,
  edit culprits: List<Size>,
) {
  proved require layout.is_valid(), @are_of(layout), 0 < scroller < layout.layers.size
  proved require subject.size.has_pixels(), corners.is_solid(places)

  claim @are_of(layout) and corners.is_solid(places)
  claim every node in culprits { node < layout.nodes.size or (old culprits).has(node) }
  claim every x: Int {
    every y: Int {
      has_place(places, x, y)
        == (has_place(old places, x, y) and subject.is_clear_of(layout, scroller, stop, x, y))
    }
  }

  area = corners.swept_area(places, subject.size) else return
  view = @known.get_or_insert_by((scroller, stop), () => View(view_at(layout, scroller, stop)))
  view.index.find_overlapping(Edges(area), 0, view.covers.size, edit @near)
  prove is_view(view.covers, layout, scroller, stop)
  prove every x: Int {
    every y: Int {
      every at, cover in view.covers {
        if has_place(places, x, y) and is_under(cover.rect, subject.size, x, y) { @near.has(at) }
      }
    }
  }

  for at, near in @near {
    invariant every x: Int {
      every y: Int {
        has_place(places, x, y)
          == (has_place(old places, x, y) and every done in 0..at {
            cover = view.covers[@near[done]]
            not (subject.minds(layout, cover.node) and is_under(cover.rect, subject.size, x, y))
          })
      }
    }

    cover = view.covers[near]
    if not subject.minds(layout, cover.node) { continue }
    hole = corners.touching(cover.rect, subject.size)
    if corners.remove(edit places, hole) { culprits.push(cover.node) }
  }
}

// The scroller that's directly in `layer`, and has the node.
pub fn outermost(layout: Layout, layer: Size, node: Size) -> Size {
  proved require layout.is_valid(), layer < layout.layers.size, node < layout.nodes.size
  proved require layout.layers[layer].has(node), layout.nodes[node].layer != layer

  claim every scroller: Int {
    is_outermost(layout, scroller, layer, node) == (scroller == result)
  }

  claim is_outermost(layout, result, layer, node)

  var scroller = layout.nodes[node].layer
  while layout.layers[scroller].outer > layer {
    invariant layer < scroller < layout.layers.size and layout.layers[scroller].has(node)
    decreases scroller

    scroller = layout.layers[scroller].outer
  }

  scroller
}

fn view_at(layout: Layout, scroller: Size, stop: Stop) -> List<Cover> {
  proved require layout.is_valid(), 0 < scroller < layout.layers.size

  claim is_view(result, layout, scroller, stop)

  Layer { start, end, outer, .. } = layout.layers[scroller]
  var view = List<Cover>()
  for node in start..end {
    if shown_at(layout, node, outer, stop) is some(rect) { view.push(Cover { node, rect }) }
  }

  view
}

// What can be seen of a node from a layer that has it.
fn shown_at(layout: Layout, node: Size, layer: Size, stop: Stop) -> Rect? {
  proved require layout.is_valid(), node < layout.nodes.size, layer < layout.layers.size
  proved require layout.layers[layer].has(node)

  claim result == at_stop(layout, node, layer, stop)

  var rect: Rect? = layout.nodes[node].frame, inner = layout.nodes[node].layer
  proof looks_the_same(layout, node, inner, layout.layers.size - 1, stop)
  while inner > layer {
    invariant layer <= inner < layout.layers.size and layout.layers[inner].has(node)
    invariant rect == at_stop(layout, node, inner, stop)
    decreases inner

    Layer { viewport, scroll, outer, .. } = layout.layers[inner]
    (right, down) = (stop.shift(scroll.left, scroll.right), stop.shift(scroll.up, scroll.down))
    rect = if rect is some(part) { moved(part, right, down, viewport) } else { none }
    inner = outer
  }

  rect
}

// A node looks the same from two layers, if none of those between them has it.
pub proof fn looks_the_same(layout: Layout, node: Int, outer: Int, inner: Int, stop: Stop) {
  require 0 <= outer <= inner < layout.layers.size
  require every between in outer + 1..=inner { not layout.layers[between].has(node) }
  decreases inner - outer

  claim at_stop(layout, node, outer, stop) == at_stop(layout, node, inner, stop)

  if outer < inner { looks_the_same(layout, node, outer + 1, inner, stop) }
}

// How far the contents are from where they were captured.
type Shift = Int where -2 * max_coordinate <= it <= 2 * max_coordinate

fn Stop.shift(self, back: Length, forward: Length) -> Shift {
  match self {
    :captured => 0
    :start => back
    :end => -forward
  }
}

// The part of a rectangle that's in the viewport once it has been shifted.
fn moved(rect: Rect, right: Shift, down: Shift, viewport: Rect) -> Rect? {
  claim if result is some(part) { part.has_pixels() }
  claim every x: Int {
    every y: Int {
      (result is some(part) and part.has(x, y))
        == (viewport.has(x, y) and rect.has(x - right, y - down))
    }
  }

  Rect { x: try moved_span(rect.x, right, viewport.x), y: try moved_span(rect.y, down, viewport.y) }
}

fn moved_span(span: Span, shift: Shift, viewport: Span) -> Span? {
  (start, end) = (max(span.start + shift, viewport.start), min(span.end + shift, viewport.end))
  if start < end { Span { start, end } } else { none }
}
