// Decides whether scrolling can show all of a required element at once, with nothing over it.
//
// walks.stet says how, and how this rule differs from an amount's. For speed, all the required
// elements cross each layer together, so that one set of boxes can be clipped as they go.

part proofs/reach

import ./boxes { Boxes, Edges }
import ./corners { can_shift, has_place, is_under, is_within }
import ./geometry { Dimensions }
import ./layout { Layer, Layout, Required, display }
import ./stops { at_stop }
import ./walks { Walk }

// `covered_by` has the ids of the boxes that between them hide it wherever it goes.
pub type Obstacle = cut_off | covered_by(List<Text>)

// Whether some setting of the scrollers that hold a required element shows all of it, with nothing
// over it.
pub spec fn can_be_uncovered(layout: Layout, required: Required) -> Bool {
  frame = required.element.frame
  not required.is_clipped
    and not is_under_own_dialog(layout, required)
    and can_get_clear(
      layout,
      frame.size(),
      required.layer,
      required.end,
      frame.x.start,
      frame.y.start,
    )
}

// Its descendants scroll with it, so there's no getting clear of one that covers it.
pub spec fn is_under_own_dialog(layout: Layout, required: Required) -> Bool {
  any node in required.start..required.end { hides_its_holder(layout, required, node) }
}

// The descendant is an overlay that sticks out, and it or what's on it is over the element.
spec fn hides_its_holder(layout: Layout, required: Required, node: Int) -> Bool {
  (frame, layer) = (required.element.frame, required.layer)
  at_stop(layout, node, layer, :captured) is some(shown)
    and layout.nodes[node].element.role is :overlay
    and not frame.contains(shown)
    and any part in node..min(layout.nodes[node].end, required.end) {
      is_covered_by(layout, frame.size(), layer, part, frame.x.start, frame.y.start)
    }
}

// With its corner at x and y in a layer, a box is under none of that layer's nodes from
// `first_above` on. The layer can then be scrolled to a place where it shows all of the box, and
// the same goes for the layer outside it.
spec fn can_get_clear(
  layout: Layout,
  size: Dimensions,
  layer: Int,
  first_above: Int,
  x: Int,
  y: Int,
) -> Bool {
  decreases layer

  Layer { viewport, scroll, outer, end, .. } = layout.layers.get(layer) else return false
  is_clear(layout, size, layer, first_above, end, x, y)
    and (layer == display
      or outer < layer and any to_x: Int {
        any to_y: Int {
          can_shift(scroll, to_x - x, to_y - y)
            and is_within(viewport, size, to_x, to_y)
            and can_get_clear(layout, size, outer, end, to_x, to_y)
        }
      })
}

spec fn is_clear(
  layout: Layout,
  size: Dimensions,
  layer: Int,
  start: Int,
  end: Int,
  x: Int,
  y: Int,
) -> Bool {
  every node in start..end { not is_covered_by(layout, size, layer, node, x, y) }
}

spec fn is_covered_by(
  layout: Layout,
  size: Dimensions,
  layer: Int,
  node: Int,
  x: Int,
  y: Int,
) -> Bool {
  at_stop(layout, node, layer, :captured) is some(cover) and is_under(cover, size, x, y)
}

pub spec fn is_found(found: [(Size, Obstacle)], required: Int) -> Bool {
  any (index, _) in found { index == required }
}

pub spec fn are_all_stuck(layout: Layout, found: [(Size, Obstacle)]) -> Bool {
  every (index, _) in found {
    index < layout.required.size and not can_be_uncovered(layout, layout.required[index])
  }
}

// A required element's index, and how far it has got.
type Attempt { required: Size, walk: Walk }

// Returns the index of each required element that can't be uncovered, with the reason.
//
// `captured` starts as the nodes' frames. Each layer clips its own once it's finished, so that
// outer layers see what shows while the inner ones stay where they were captured.
pub fn unreachable(layout: Layout, take captured: Boxes) -> List<(Size, Obstacle)> {
  proved require layout.is_valid(), layout.has_boxes(:frame, captured)

  claim are_all_stuck(layout, result)
  claim every index, required in layout.required {
    can_be_uncovered(layout, required) or is_found(result, index)
  }

  var found = List<(Size, Obstacle)>(), covers = List<Size>()
  var waiting = List.filled_by(layout.layers.size, _ => List<Attempt>())
  for index, required in layout.required {
    invariant every done in 0..index { is_in_hand(layout, found, waiting, done) }

    if required.is_clipped {
      found.push((index, :cut_off))
      continue
    }

    attempt = Attempt { required: index, walk: Walk(required.element.frame, required.end) }
    wait(edit waiting, required.layer, attempt)
  }

  overlays = overlays_of(layout)
  for index, layer in reverse layout.layers {
    invariant are_all_stuck(layout, found) and are_waiting(layout, waiting, index)

    // No required element is dropped on the way out.
    invariant every required in 0..layout.required.size {
      is_in_hand(layout, found, waiting, required)
    }

    invariant index == 0 or is_as_captured(layout, captured, index - 1)

    var attempts = waiting[index].take()
    while attempts.pop() is some(next) {
      invariant every required in 0..layout.required.size {
        is_in_hand(layout, found, waiting, required) or has_attempt(attempts, required)
      }

      var attempt = next
      if attempt.cross(layout, index, captured, overlays, edit covers) is some(obstacle) {
        found.push((attempt.required, obstacle))
      } else if index != display {
        wait(edit waiting, layer.outer, attempt)
      }
    }

    if index != display { captured.clip(layer.start, layer.end, Edges(layer.viewport)) }
  }

  found
}

inline fn wait(edit waiting: List<List<Attempt>>, layer: Size, take attempt: Attempt) {
  proved require layer < waiting.size

  claim identical(waiting, (old waiting).with_item_at(layer, (old waiting)[layer] + [attempt]))
  claim is_waiting(waiting, attempt.required)
  claim every required: Size {
    if is_waiting(old waiting, required) { is_waiting(waiting, required) }
  }

  waiting[layer].push(attempt)
}

// Takes an attempt past a layer's boxes and out through its viewport, or says what stops it.
inline fn Attempt.cross(
  edit self,
  layout: Layout,
  index: Size,
  captured: Boxes,
  overlays: [Size],
  edit covers: List<Size>,
) -> Obstacle? {
  proved require layout.is_valid(), index < layout.layers.size, are_overlays_of(overlays, layout)
  proved require is_as_captured(layout, captured, index), @is_on_course(layout, index)

  claim @required == old @required
  claim if result is not none {
    not can_be_uncovered(layout, layout.required[@required])
  } else if index == display {
    can_be_uncovered(layout, layout.required[@required])
  } else {
    @is_on_course(layout, layout.layers[index].outer)
  }

  required = layout.required[@required]
  if index == required.layer
      and own_cover(layout, required, captured, overlays, edit covers) is some(cover) {
    @walk.places.clear()
    @walk.culprits.push(cover)
  }

  spec before = @walk
  layer = layout.layers[index]
  avoid_covers(captured, layer.end, edit @walk, edit covers, proof_only(layout), proof_only(index))
  if index == display {
    spec places = @walk.places
    prove places.is_empty() or has_place(places, places[0].x.start, places[0].y.start)
    if not @walk.places.is_empty() { return none }
    return :covered_by(@walk.culprits.map(node => layout.nodes[node].element.id))
  }

  // It goes on even with no place left, since being cut off further out is the reason to give.
  if not @walk.size.fits_in(layer.viewport.size()) { return :cut_off }
  spec clear = @walk
  @walk.leave(layer)
  proof crossing(layout, index, before, clear, @walk)
  none
}

fn overlays_of(layout: Layout) -> List<Size> {
  claim are_overlays_of(result, layout)

  var overlays = List<Size>()
  for index, node in layout.nodes {
    if node.element.role is :overlay { overlays.push(index) }
  }

  overlays
}

// The lowest of a required element's descendants that covers it. `covers` is scratch space.
fn own_cover(
  layout: Layout,
  required: Required,
  captured: Boxes,
  overlays: [Size],
  edit covers: List<Size>,
) -> Size? {
  proved require layout.is_valid(), are_overlays_of(overlays, layout)
  proved require is_as_captured(layout, captured, required.layer), required.end <= layout.nodes.size
  proved require required.element.frame.has_pixels()

  claim (result is not none) == is_under_own_dialog(layout, required)
  claim if result is some(cover) { cover < layout.nodes.size }

  frame = Edges(required.element.frame)
  first = overlays.partition_point(overlay => overlay < required.start)
  for at in first..overlays.size {
    invariant every done in first..at { not hides_its_holder(layout, required, overlays[done]) }

    overlay = overlays[at]
    if overlay >= required.end { break }
    if not captured.sticks_out(overlay, frame) { continue }
    captured.find_overlapping(
      frame,
      overlay,
      min(layout.nodes[overlay].end, required.end),
      edit covers,
    )
    if covers.first() is some(cover) { return cover }
  }

  none
}

// Takes away the places where a node of the layer would cover it. `covers` is scratch space.
fn avoid_covers(
  captured: Boxes,
  layer_end: Size,
  edit walk: Walk,
  edit covers: List<Size>,
  layout: ProofOnly<Layout>,
  layer: ProofOnly<Size>,
) {
  proved require layout.is_valid(),
    is_as_captured(layout, captured, layer),
    layer_end <= layout.nodes.size
  proved require walk.is_valid(layout)

  claim walk.is_valid(layout)
    and walk.size == old walk.size
    and walk.first_above == old walk.first_above
  claim every x: Int {
    every y: Int {
      has_place(walk.places, x, y)
        == (has_place(old walk.places, x, y)
          and is_clear(layout, walk.size, layer, walk.first_above, layer_end, x, y))
    }
  }

  area = corners.swept_area(walk.places, walk.size) else return
  captured.find_overlapping(Edges(area), walk.first_above, layer_end, edit covers)

  // The area is large enough that every node which covers one of the places is among those.
  prove every x: Int {
    every y: Int {
      every node in walk.first_above..layer_end {
        if has_place(walk.places, x, y) and is_covered_by(layout, walk.size, layer, node, x, y) {
          covers.has(node)
        }
      }
    }
  }

  for at, cover in covers {
    invariant every x: Int {
      every y: Int {
        has_place(walk.places, x, y)
          == (has_place(old walk.places, x, y) and every done in 0..at {
            not is_covered_by(layout, walk.size, layer, covers[done], x, y)
          })
      }
    }

    walk.avoid(cover, captured.rect(cover))
  }
}
