// Decides whether a box can get clear of a separate scroller's contents, at one of its stops.
//
// It has to be clear of all of them at once. Any one row of a list can be scrolled off a total, but
// the next row takes its place.

import ./corners { has_place }
import ./footprint { Footprint }
import ./geometry { Rect, Span }
import ./layout { Layout }
import ./stop_cache { StopCache }
import ./stops { Stop, is_outermost, outermost }
import ./subjects { Subject }

// The upper node is in a scroller that the lower one can get clear of. `box` is the lower one's
// footprint in `layer`, where they meet.
pub spec fn is_clear_at_a_stop(
  layout: Layout,
  lower: Size,
  box: Footprint,
  layer: Int,
  upper: Int,
) -> Bool {
  opaque

  subject = Subject { node: lower, size: box.size(), first_above: lower }
  layout.is_valid() and any scroller in 1..layout.layers.size {
    is_outermost(layout, scroller, layer, upper) and any stop: Stop {
      any x: Int {
        any y: Int {
          box.x.can_start_at(x)
            and box.y.can_start_at(y)
            and subject.is_clear_of(layout, scroller, stop, x, y)
        }
      }
    }
  }
}

pub fn can_clear(
  layout: Layout,
  lower: Size,
  box: Footprint,
  layer: Size,
  upper: Size,
  edit cache: StopCache,
) -> Bool {
  proved require layout.is_valid(), cache.is_of(layout), box.x.size > 0, box.y.size > 0
  proved require layer < layout.layers.size, upper < layout.nodes.size
  proved require layout.layers[layer].has(upper)

  claim cache.is_of(layout) and result == is_clear_at_a_stop(layout, lower, box, layer, upper)

  if layout.nodes[upper].layer == layer { return false }
  scroller = outermost(layout, layer, upper)
  subject = Subject { node: lower, size: box.size(), first_above: lower }
  travel = Rect {
    x: Span { start: box.x.min_start, end: box.x.max_start + 1 },
    y: Span { start: box.y.min_start, end: box.y.max_start + 1 },
  }

  for at, stop in Stop.all {
    invariant every done in 0..at {
      every x: Int {
        every y: Int {
          not (travel.has(x, y) and subject.is_clear_of(layout, scroller, Stop.all[done], x, y))
        }
      }
    }

    places = cache.clear_places(layout, subject, scroller, stop, [travel])
    prove places.is_empty() or has_place(places, places[0].x.start, places[0].y.start)
    if not places.is_empty() { return true }
  }

  prove every stop: Stop { Stop.all.has(stop) }
  false
}
