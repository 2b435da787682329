// Decides whether scrolling can bring an amount clear of all its covers at once.
//
// walks.stet says how, and how this rule differs from a required element's. Each amount is walked
// by itself, since most need only a quick look.

part proofs/traps

import ./boxes { Boxes, Edges, Index }
import ./corners { can_shift, has_place, is_under, is_within }
import ./geometry { Length, Rect, Span }
import ./layout { Layer, Layout, display }
import ./stop_cache { StopCache }
import ./stops { Stop, is_outermost }
import ./subjects { Subject }
import ./walks { Walk }

// Whether the scrollers that don't hold the amount may be moved.
type Others = as_captured | at_any_stop

// No setting of the scrollers that hold the node has it clear of all its covers.
pub spec fn is_trapped(layout: Layout, amount: Size) -> Bool {
  opaque

  layout.is_valid() and amount < layout.nodes.size and not can_escape(layout, :at_any_stop, amount)
}

spec fn can_escape(layout: Layout, others: Others, amount: Size) -> Bool {
  require layout.is_valid(), amount < layout.nodes.size

  node = layout.nodes[amount]
  subject = Subject { node: amount, size: node.frame.size(), first_above: node.end }
  can_get_clear(layout, others, subject, node.layer, node.frame.x.start, node.frame.y.start)
}

// With its corner at x and y in a layer, the subject is clear of that layer's covers. The layer can
// then be scrolled to a place where it shows all that fits, and the same goes for the one outside.
spec fn can_get_clear(
  layout: Layout,
  others: Others,
  subject: Subject,
  layer: Int,
  x: Int,
  y: Int,
) -> Bool {
  require layout.is_valid(), 0 <= layer < layout.layers.size
  decreases layer

  Layer { viewport, scroll, outer, .. } = layout.layers[layer]
  outside = from_outside(subject, layout.layers[layer])
  is_clear(layout, others, subject, layer, x, y)
    and (layer == display or any to_x: Int {
      any to_y: Int {
        can_shift(scroll, to_x - x, to_y - y)
          and is_within(viewport, outside.size, to_x, to_y)
          and can_get_clear(layout, others, outside, outer, to_x, to_y)
      }
    })
}

// It's under none of the layer's own nodes, and each scroller in the layer can leave it clear.
spec fn is_clear(
  layout: Layout,
  others: Others,
  subject: Subject,
  layer: Int,
  x: Int,
  y: Int,
) -> Bool {
  require layout.is_valid(), 0 <= layer < layout.layers.size

  (every index, node in layout.nodes {
    not (node.layer == layer
      and subject.minds(layout, index)
      and is_under(node.frame, subject.size, x, y))
  })
    and every scroller in 1..layout.layers.size {
      layout.layers[scroller].outer != layer or can_pass(layout, others, subject, scroller, x, y)
    }
}

spec fn can_pass(
  layout: Layout,
  others: Others,
  subject: Subject,
  scroller: Int,
  x: Int,
  y: Int,
) -> Bool {
  require layout.is_valid(), 0 < scroller < layout.layers.size

  match others {
    :as_captured => subject.is_clear_of(layout, scroller, :captured, x, y)
    :at_any_stop => any stop: Stop { subject.is_clear_of(layout, scroller, stop, x, y) }
  }
}

// A subject that's longer than the viewport is taken to fill it.
fn from_outside(subject: Subject, layer: Layer) -> Subject {
  Subject { ..subject, size: subject.size.cut_to(layer.viewport.size()), first_above: layer.end }
}

// `near` is scratch space.
pub type Traps { frames: Index, cache: StopCache, near: List<Size> = [] }

pub spec fn Traps.are_of(self, layout: Layout) -> Bool {
  layout.has_boxes(:frame, @frames.boxes) and @cache.is_of(layout)
}

pub fn Traps.new(take frames: Boxes) -> Traps {
  Traps { frames: Index(frames), cache: StopCache() }
}

// If the amount is trapped, returns the nodes that between them hide it wherever it goes, with the
// other scrollers as captured.
pub fn Traps.culprits(edit self, layout: Layout, amount: Size) -> List<Size>? {
  proved require layout.is_valid(), @are_of(layout), amount < layout.nodes.size

  claim @are_of(layout) and (result is not none) == is_trapped(layout, amount)
  claim if result is some(nodes) { layout.has_nodes(nodes) }

  if @is_clear_in_the_middle(layout, amount) { return none }
  if not @walk(layout, :at_any_stop, amount).places.is_empty() { return none }
  @walk(layout, :as_captured, amount).culprits
}

// Most amounts have nothing near them once they're scrolled toward the middle of each viewport.
// Trying just that place is much quicker than keeping them all.
fn Traps.is_clear_in_the_middle(edit self, layout: Layout, amount: Size) -> Bool {
  proved require layout.is_valid(), @are_of(layout), amount < layout.nodes.size

  claim @are_of(layout) and (not result or can_escape(layout, :at_any_stop, amount))

  node = layout.nodes[amount]
  var index = node.layer, place = node.frame
  var subject = Subject { node: amount, size: node.frame.size(), first_above: node.end }
  loop {
    invariant index < layout.layers.size and @are_of(layout)
    invariant place.size() == subject.size
    invariant can_escape(layout, :at_any_stop, amount)
      or not can_get_clear(layout, :at_any_stop, subject, index, place.x.start, place.y.start)
    decreases index

    layer = layout.layers[index]
    @frames.find_overlapping(
      Edges(place),
      max(layer.start, subject.first_above),
      layer.end,
      edit @near,
    )
    if @near.any(other => subject.minds(layout, other)) { return false }
    prove is_clear(layout, :at_any_stop, subject, index, place.x.start, place.y.start) by {
      passing(layout, :at_any_stop, subject, index, place.x.start, place.y.start)
    }

    if index == display { return true }

    subject = from_outside(subject, layer)
    place = Rect {
      x: toward_middle(place.x, layer.viewport.x, layer.scroll.left, layer.scroll.right),
      y: toward_middle(place.y, layer.viewport.y, layer.scroll.up, layer.scroll.down),
    }

    index = layer.outer
  }
}

// The part of the viewport that a span takes up, when it's scrolled as near the middle as it goes.
fn toward_middle(span: Span, viewport: Span, back: Length, forward: Length) -> Span {
  proved require viewport.widened(back, forward).contains(span)

  claim viewport.contains(result) and result.size() == min(span.size(), viewport.size())
  claim -forward <= result.start - span.start <= back

  size = min(span.size(), viewport.size())
  middle = viewport.start + (viewport.size() - size) / 2
  start = max(span.start - forward, min(middle, span.start + back))
  Span { start, end: start + size }
}

fn subject_on(walk: Walk, amount: Size) -> Subject {
  Subject { node: amount, size: walk.size, first_above: walk.first_above }
}

// Takes an amount out to the display, or until it has no place left.
fn Traps.walk(edit self, layout: Layout, others: Others, amount: Size) -> Walk {
  proved require layout.is_valid(), @are_of(layout), amount < layout.nodes.size

  claim @are_of(layout) and layout.has_nodes(result.culprits)
  claim result.places.is_empty() != can_escape(layout, others, amount)

  node = layout.nodes[amount]
  var index = node.layer, walk = Walk(node.frame, node.end)
  loop {
    invariant can_succeed(layout, others, amount, walk, index) == can_escape(layout, others, amount)
    decreases index

    spec before = walk
    @avoid_covers(layout, others, amount, index, edit walk)
    prove walk.places.is_empty()
      or has_place(walk.places, walk.places[0].x.start, walk.places[0].y.start)
    if index == display or walk.places.is_empty() { return walk }

    spec clear = walk
    walk.leave(layout.layers[index])
    proof crossing(layout, others, amount, index, before, clear, walk)
    index = layout.layers[index].outer
  }
}

// Takes away the places where the amount isn't clear in a layer.
fn Traps.avoid_covers(
  edit self,
  layout: Layout,
  others: Others,
  amount: Size,
  layer: Size,
  edit walk: Walk,
) {
  proved require layout.is_valid(), @are_of(layout), layer < layout.layers.size
  proved require walk.is_valid(layout)

  claim @are_of(layout) and walk.is_valid(layout)
  claim walk.size == old walk.size and walk.first_above == old walk.first_above
  claim every x: Int {
    every y: Int {
      has_place(walk.places, x, y)
        == (has_place(old walk.places, x, y)
          and is_clear(layout, others, subject_on(walk, amount), layer, x, y))
    }
  }

  subject = subject_on(walk, amount)
  area = corners.swept_area(walk.places, subject.size) else return
  Layer { start, end, .. } = layout.layers[layer]
  @frames.find_overlapping(Edges(area), max(start, subject.first_above), end, edit @near)

  // A scroller that has nothing near the amount as captured can stay there.
  var passed: Size? = none
  for at, node in @near {
    invariant if passed is some(scroller) {
      0 < scroller < layout.layers.size and layout.layers[scroller].outer == layer
    }

    invariant every x: Int {
      every y: Int {
        if has_place(walk.places, x, y) {
          has_place(old walk.places, x, y)
            and (passed is not some(scroller) or can_pass(layout, others, subject, scroller, x, y))
            and every done in 0..at { is_past(layout, others, subject, layer, @near[done], x, y) }
        } else {
          not (has_place(old walk.places, x, y) and is_clear(layout, others, subject, layer, x, y))
        }
      }
    }

    if not subject.minds(layout, node) { continue }
    if layout.nodes[node].layer == layer {
      walk.avoid(node, layout.nodes[node].frame)
    } else if passed is not some(last)
        or not layout.layers[last].start <= node < layout.layers[last].end {
      scroller = stops.outermost(layout, layer, node)
      match others {
        :as_captured =>
          @cache.avoid(layout, subject, scroller, :captured, edit walk.places, edit walk.culprits)
        :at_any_stop => avoid_for_good(layout, subject, scroller, edit walk.places, edit @cache)
      }

      passed = scroller
    }
  }

  prove every x: Int {
    every y: Int {
      if has_place(walk.places, x, y) { is_clear(layout, others, subject, layer, x, y) }
    }
  } by {
    passing(layout, others, subject, layer, x, y)
  }
}

// Takes away the places where the subject is under a scroller's contents at each of its stops.
fn avoid_for_good(
  layout: Layout,
  subject: Subject,
  scroller: Size,
  edit places: List<Rect>,
  edit cache: StopCache,
) {
  proved require layout.is_valid(), cache.is_of(layout), 0 < scroller < layout.layers.size
  proved require subject.size.has_pixels(), corners.is_solid(places)

  claim cache.is_of(layout) and corners.is_solid(places)
  claim every x: Int {
    every y: Int {
      has_place(places, x, y)
        == (has_place(old places, x, y)
          and any stop: Stop { subject.is_clear_of(layout, scroller, stop, x, y) })
    }
  }

  // Working on one rectangle keeps the places from being cut up by covers that can leave.
  bounds = corners.bounds(places) else return
  var hidden: List<Rect> = [bounds]
  for at, stop in Stop.all {
    invariant every x: Int {
      every y: Int {
        has_place(hidden, x, y)
          == (bounds.has(x, y) and every done in 0..at {
            not subject.is_clear_of(layout, scroller, Stop.all[done], x, y)
          })
      }
    }

    clear = cache.clear_places(layout, subject, scroller, stop, hidden)
    corners.remove_all(edit hidden, clear)
  }

  prove every stop: Stop { Stop.all.has(stop) }
  corners.remove_all(edit places, hidden)
}
