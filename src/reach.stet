// Decides whether scrolling can show all of a required element at once, with nothing over it.
//
// Pairs aren't enough for this: a button may get clear of a header, or of a keyboard, but never of
// both. So this keeps the set of places where the element's top left corner can be, and works
// outward from its own layer. Each layer's boxes take places away, and each scroller spreads out
// the ones that are left. The answer is exact, and its cost doesn't depend on the scroll ranges.

import ./boxes { Boxes, Edges }
import ./corners
import ./geometry { Rect }
import ./layout { Layout, display }

// `covered_by` has the ids of the boxes that between them hide it wherever it goes.
pub type Obstacle = cut_off | covered_by(List<Text>)

// A required element on its way outward. `first_above` is the first node that can still cover it.
type Attempt { required: Size, places: List<Rect>, culprits: List<Size> = [], first_above: Size }

// Returns the index of each required element that can't be uncovered, with the reason.
//
// `resting` starts as the nodes' shown rectangles. Each layer clips its own once it's finished, so
// that outer layers see what shows while the inner ones stay where they were captured.
pub fn unreachable(layout: Layout, take resting: Boxes) -> List<(Size, Obstacle)> {
  var found = List<(Size, Obstacle)>(), covers = List<Size>()
  var waiting = List.filled_by(layout.layers.size, _ => List<Attempt>())
  for index, required in layout.required {
    if required.is_clipped {
      found.push((index, :cut_off))
      continue
    }

    frame = required.element.frame
    places: List<Rect> = [Rect(frame.x.start, frame.y.start, 1, 1)]
    waiting[required.layer].push(Attempt { required: index, places, first_above: required.end })
  }

  for index, layer in reverse layout.layers {
    var attempts = waiting[index].take()
    while attempts.pop() is some(next) {
      var attempt = next
      frame = layout.required[attempt.required].element.frame
      attempt.avoid_covers(frame, resting, layer.end, edit covers)
      if index == display {
        if not attempt.places.is_empty() { continue }
        ids = attempt.culprits.map(node => layout.nodes[node].element.id)
        found.push((attempt.required, :covered_by(ids)))
      } else if corners.within_viewport(layer.viewport, frame) is some(inside) {
        attempt.places = corners.scrolled(attempt.places, layer.scroll, inside)
        attempt.first_above = layer.end
        waiting[layer.outer].push(attempt)
      } else {
        found.push((attempt.required, :cut_off))
      }
    }

    if index != display { resting.clip(layer.start, layer.end, Edges(layer.viewport)) }
  }

  found
}

// Takes away the places where a node of the layer would cover it. `covers` is scratch space.
fn Attempt.avoid_covers(
  edit self,
  frame: Rect,
  resting: Boxes,
  layer_end: Size,
  edit covers: List<Size>,
) {
  area = corners.swept_area(@places, frame) else return
  resting.find_overlapping(Edges(area), @first_above, layer_end, edit covers)
  for cover in covers {
    hole = corners.touching(resting.rect(cover), frame)
    if corners.remove(edit @places, hole) { @culprits.push(cover) }
  }
}
