// Finds the places that a scroller leaves clear at a stop. A long scroller may be over many boxes,
// so what it shows there is kept once it has been worked out.

import ./boxes { Boxes, Edges, Index }
import ./corners { has_place, is_under }
import ./geometry { Rect }
import ./layout { Layer, Layout }
import ./stops { Stop, at_stop, shown_at }
import ./subjects { Subject }

// What shows of a node.
data Cover { node: Size, rect: Rect }

// The view has just the nodes that a scroller shows at one stop.
spec fn is_view(view: [Cover], layout: Layout, scroller: Int, stop: Stop) -> Bool {
  Layer { start, end, outer, .. } = layout.layers.get(scroller) else return false
  (every cover in view {
    start <= cover.node < end and at_stop(layout, cover.node, outer, stop) == cover.rect
  })
    and every node in start..end {
      at_stop(layout, node, outer, stop) is none or any cover in view { cover.node == node }
    }
}

fn view_at(layout: Layout, scroller: Size, stop: Stop) -> List<Cover> {
  proved require layout.is_valid(), 0 < scroller < layout.layers.size

  claim is_view(result, layout, scroller, stop)

  Layer { start, end, outer, .. } = layout.layers[scroller]
  var view = List<Cover>()
  for node in start..end {
    if shown_at(layout, node, outer, stop) is some(rect) { view.push(Cover { node, rect }) }
  }

  view
}

// A scroller that's as long as its page shows many covers, of which few are near any one box.
type View { covers: List<Cover>, index: Index }
  claim @index.boxes.blocks.size == @covers.size.ceil_div(boxes.lanes)
  claim every at, cover in @covers { @index.boxes.box(at) == Edges(cover.rect) }

simd fn View.new(take covers: List<Cover>) -> View {
  claim result.covers == covers

  var rects = Boxes()
  rects.fill(covers, cover => Edges(cover.rect))
  View { covers, index: Index(rects) }
}

// The views are by scroller and stop. `near` is scratch space.
pub type StopCache { views: Map<(Size, Stop), View>, near: List<Size> = [] }

pub fn StopCache.new() -> StopCache { StopCache { views: Map() } }

pub spec fn StopCache.is_of(self, layout: Layout) -> Bool {
  every key, view in @views { is_view(view.covers, layout, key.0, key.1) }
}

// Those of the places where the subject is under nothing that a scroller shows at one stop.
pub inline fn StopCache.clear_places(
  edit self,
  layout: Layout,
  subject: Subject,
  scroller: Size,
  stop: Stop,
  take places: List<Rect>,
) -> List<Rect> {
  proved require layout.is_valid(), @is_of(layout), 0 < scroller < layout.layers.size
  proved require subject.size.has_pixels(), corners.is_solid(places)

  var clear = places, culprits = List<Size>()
  @avoid(layout, subject, scroller, stop, edit clear, edit culprits)
  clear
}

// Takes away the places where the subject is under what a scroller shows at one stop, and adds the
// nodes that took any to the culprits.
pub fn StopCache.avoid(
  edit self,
  layout: Layout,
  subject: Subject,
  scroller: Size,
  stop: Stop,
  edit places: List<Rect>,
  edit culprits: List<Size>,
) {
  proved require layout.is_valid(), @is_of(layout), 0 < scroller < layout.layers.size
  proved require subject.size.has_pixels(), corners.is_solid(places)

  claim @is_of(layout) and corners.is_solid(places)
  claim every node in culprits { node < layout.nodes.size or (old culprits).has(node) }
  claim every x: Int {
    every y: Int {
      has_place(places, x, y)
        == (has_place(old places, x, y) and subject.is_clear_of(layout, scroller, stop, x, y))
    }
  }

  area = corners.swept_area(places, subject.size) else return
  view = @views.get_or_insert_by((scroller, stop), () => View(view_at(layout, scroller, stop)))
  view.index.find_overlapping(Edges(area), 0, view.covers.size, edit @near)
  prove is_view(view.covers, layout, scroller, stop)
  prove every x: Int {
    every y: Int {
      every at, cover in view.covers {
        if has_place(places, x, y) and is_under(cover.rect, subject.size, x, y) { @near.has(at) }
      }
    }
  }

  for at, near in @near {
    invariant every x: Int {
      every y: Int {
        has_place(places, x, y)
          == (has_place(old places, x, y) and every done in 0..at {
            cover = view.covers[@near[done]]
            not (subject.minds(layout, cover.node) and is_under(cover.rect, subject.size, x, y))
          })
      }
    }

    cover = view.covers[near]
    if not subject.minds(layout, cover.node) { continue }
    hole = corners.touching(cover.rect, subject.size)
    if corners.remove(edit places, hole) { culprits.push(cover.node) }
  }
}
