// A pair is measured where all of both boxes shows, but nobody has to bring a cover into view. A
// sheet that can slide up over a balance can also stay below it. So a box isn't covered by a
// scroller's contents if it's clear of them at one of the scroller's stops.
//
// It has to be clear of all of them at once. Any one row of a list can be scrolled off a total, but
// the next row takes its place.

import ./corners { has_place, is_under }
import ./footprint { Footprint }
import ./geometry { Length, Rect, Span, max_coordinate }
import ./layout { Layer, Layout }

// Where a scroller is, along with all the scrollers inside it.
type Stop = captured | start | end

// The boxes that a scroller shows at one stop, apart from its overlays and what's on them.
type View = List<Rect>

// `box` is a footprint in `layer`, and the cover is in the layer `inner`, somewhere inside that.
pub spec fn is_clear_at_a_stop(layout: Layout, box: Footprint, layer: Int, inner: Int) -> Bool {
  opaque

  layout.is_valid()
    and 0 <= layer < inner < layout.layers.size
    and box.x.size > 0
    and box.y.size > 0
    and any view in views(layout, outermost(layout, inner, layer)) { has_clear_place(box, view) }
}

// A long scroller may be over many boxes, so its views are kept once they've been worked out.
pub type Stops { known: Map<Size, List<View>> }

pub fn Stops.new() -> Stops { Stops { known: Map() } }

pub spec fn Stops.are_of(self, layout: Layout) -> Bool {
  every scroller, known in @known {
    layout.is_valid() and 0 < scroller < layout.layers.size and known == views(layout, scroller)
  }
}

pub fn Stops.can_clear(
  edit self,
  layout: Layout,
  box: Footprint,
  layer: Size,
  inner: Size,
) -> Bool {
  proved require layout.is_valid(), @are_of(layout), inner < layout.layers.size
  proved require box.x.size > 0, box.y.size > 0

  claim @are_of(layout) and result == is_clear_at_a_stop(layout, box, layer, inner)

  if inner <= layer { return false }
  scroller = outermost(layout, inner, layer)
  @known
    .get_or_insert_by(scroller, () => views(layout, scroller))
    .any(view => can_get_clear(box, view))
}

// The scroller that's directly in `layer`, and is `inner` or holds it.
fn outermost(layout: Layout, inner: Size, layer: Size) -> Size {
  proved require layout.is_valid(), layer < inner < layout.layers.size

  claim layer < result <= inner and layout.layers[result].outer <= layer

  var scroller = inner
  while layout.layers[scroller].outer > layer {
    decreases scroller

    scroller = layout.layers[scroller].outer
  }

  scroller
}

fn views(layout: Layout, scroller: Size) -> List<View> {
  proved require layout.is_valid(), 0 < scroller < layout.layers.size

  [
    view_at(layout, scroller, :captured),
    view_at(layout, scroller, :start),
    view_at(layout, scroller, :end),
  ]
}

fn view_at(layout: Layout, scroller: Size, stop: Stop) -> View {
  proved require layout.is_valid(), 0 < scroller < layout.layers.size

  var shown = List<Rect>()
  for node in layout.layers[scroller].start..layout.layers[scroller].end {
    if layout.nodes[node].overlay_start >= layout.layers[scroller].start { continue }
    if shown_at(layout, node, scroller, stop) is some(rect) { shown.push(rect) }
  }

  shown
}

// What can be seen of a node from outside a scroller that holds it.
fn shown_at(layout: Layout, node: Size, scroller: Size, stop: Stop) -> Rect? {
  proved require layout.is_valid(), node < layout.nodes.size, scroller > 0

  var rect = layout.nodes[node].shown, inner = layout.nodes[node].layer
  while inner >= scroller {
    decreases inner

    Layer { viewport, scroll, outer, .. } = layout.layers[inner]
    rect = Rect {
      x: try moved(rect.x, stop.shift(scroll.left, scroll.right), viewport.x),
      y: try moved(rect.y, stop.shift(scroll.up, scroll.down), viewport.y),
    }

    inner = outer
  }

  rect
}

// How far the contents are from where they were captured.
type Shift = Int where -2 * max_coordinate <= it <= 2 * max_coordinate

fn Stop.shift(self, back: Length, forward: Length) -> Shift {
  match self {
    :captured => 0
    :start => back
    :end => -forward
  }
}

// The part of a span that's in the viewport once it has been shifted.
fn moved(span: Span, shift: Shift, viewport: Span) -> Span? {
  (start, end) = (max(span.start + shift, viewport.start), min(span.end + shift, viewport.end))
  if start < end { Span { start, end } } else { none }
}

// Whether a box can travel to a place where nothing in the view is over it.
pub fn can_get_clear(box: Footprint, view: [Rect]) -> Bool {
  require box.x.size > 0, box.y.size > 0

  claim result == has_clear_place(box, view)

  (across, down) = (box.x, box.y)
  var places: List<Rect> = [
    Rect {
      x: Span { start: across.min_start, end: across.max_start + 1 },
      y: Span { start: down.min_start, end: down.max_start + 1 },
    },
  ]

  for at, cover in view {
    invariant corners.is_solid(places)
    invariant every x: Int {
      every y: Int {
        has_place(places, x, y) == is_clear_at(box, view[..at], x, y)
      }
    }

    _ = corners.remove(edit places, corners.touching(cover, first_place(box)))
  }

  prove places.is_empty() or has_place(places, places[0].x.start, places[0].y.start)
  not places.is_empty()
}

spec fn has_clear_place(box: Footprint, view: [Rect]) -> Bool {
  any x: Int {
    any y: Int { is_clear_at(box, view, x, y) }
  }
}

spec fn is_clear_at(box: Footprint, view: [Rect], x: Int, y: Int) -> Bool {
  box.x.can_start_at(x)
    and box.y.can_start_at(y)
    and every cover in view { not is_under(cover, first_place(box), x, y) }
}

fn first_place(box: Footprint) -> Rect {
  Rect(box.x.min_start, box.y.min_start, box.x.size, box.y.size)
}
