// Decides whether scrolling can show all of a required element at once, with nothing over it.
//
// Pairs aren't enough for this: a button may get clear of a header, or of a keyboard, but never of
// both. So this keeps the set of places where the element's top left corner can be, and works
// outward from its own layer. Each layer's boxes take places away, and each scroller spreads out
// the ones that are left. The answer is exact, and its cost doesn't depend on the scroll ranges.

import ./boxes { Boxes, Edges }
import ./corners
import ./geometry { Rect }
import ./layout { Layout, Node, Required, display }

// `covered_by` has the ids of the boxes that between them hide it wherever it goes.
pub type Obstacle = cut_off | covered_by(List<Text>)

// Returns the reason, if the element can't be uncovered. `shown` has the nodes' rectangles.
pub fn obstacle(layout: Layout, shown: Boxes, required: Required) -> Obstacle? {
  if required.is_clipped { return :cut_off }

  frame = required.element.frame
  var places: List<Rect> = [Rect(frame.x.start, frame.y.start, 1, 1)]
  var culprits = List<Size>()
  var covers = List<Size>()
  var index = required.layer
  var first_above = required.end
  loop {
    layer = layout.layers[index]
    if corners.swept_area(places, frame) is some(area) {
      shown.find_overlapping(Edges(area), first_above, layer.end, edit covers)
      for cover in covers {
        rect = resting(layout, layout.nodes[cover], index) else continue
        if corners.remove(edit places, corners.touching(rect, frame)) { culprits.push(cover) }
        if places.is_empty() { break }
      }
    }

    if index == display { break }
    inside = corners.within_viewport(layer.viewport, frame) else return :cut_off
    places = corners.scrolled(places, layer.scroll, inside)
    (index, first_above) = (layer.outer, layer.end)
  }

  if places.is_empty() {
    :covered_by(culprits.map(node => layout.nodes[node].element.id))
  } else {
    none
  }
}

// What shows of a node in a layer, while the scrollers inside that stay where they were captured.
fn resting(layout: Layout, node: Node, layer: Size) -> Rect? {
  var rect = node.shown, inner = node.layer
  while inner != layer {
    rect = try rect.intersection(layout.layers[inner].viewport)
    inner = layout.layers[inner].outer
  }

  rect
}
