// Decides whether scrolling can show all of a required element at once, with nothing over it.
//
// Pairs aren't enough for this: a button may get clear of a header, or of a keyboard, but never of
// both. So this keeps the set of places where the element's top left corner can be, and works
// outward from its own layer. Each layer's boxes take places away, and each scroller spreads out
// the ones that are left. The answer is exact, and its cost doesn't depend on the scroll ranges.

import ./corners
import ./footprint { Footprint }
import ./geometry { Rect }
import ./layers { Layers, Member }
import ./layout { Node }
import ./scanner { Neighbor, Scanner }

// `covered_by` has the ids of the boxes that between them hide it wherever it goes.
pub type Obstacle = cut_off | covered_by(List<Text>)

// The boxes of one layer that show while its inner scrollers are at rest, in drawing order.
type Covers { nodes: List<Size>, rects: List<Rect>, scanner: Scanner }

fn Covers.new(members: [Member]) -> Covers {
  var nodes = List<Size>(), rects = List<Rect>()
  for member in members {
    rects.push(member.resting else continue)
    nodes.push(member.node)
  }

  Covers { scanner: Scanner(rects.map(rect => Footprint.fixed(rect))), nodes, rects }
}

// Returns the index of each required node that can't be uncovered, with the reason.
pub fn unreachable(nodes: [Node], all_layers: Layers) -> List<(Size, Obstacle)> {
  var covers = Map<Size?, Covers>(), found = List<(Size, Obstacle)>()
  for layer, members in all_layers { covers[layer] = Covers(members) }
  for index, node in nodes {
    if node.element.required and obstacle(nodes, covers, index) is some(reason) {
      found.push((index, reason))
    }
  }

  found
}

fn obstacle(nodes: [Node], all_covers: Map<Size?, Covers>, index: Size) -> Obstacle? {
  frame = nodes[index].element.frame
  if nodes[index].shown != frame { return :cut_off }

  var places: List<Rect> = [Rect(frame.x.start, frame.y.start, 1, 1)]
  var culprits = List<Size>(), neighbors = List<Neighbor>(), inner = index
  loop {
    layer = nodes[inner].scroller
    if all_covers.get(layer) is some(covers) and corners.swept_area(places, frame) is some(area) {
      first_above = covers.nodes.partition_point(node => node < nodes[inner].end)
      covers.scanner.find_neighbors(Footprint.fixed(area), first_above, 0, edit neighbors)
      for neighbor in neighbors {
        hole = corners.touching(covers.rects[neighbor.index], frame)
        if corners.remove(edit places, hole) { culprits.push(covers.nodes[neighbor.index]) }
      }
    }

    inner = layer else break
    (viewport, scroll) = layers.scrolling(nodes[inner])
    inside = corners.within_viewport(viewport, frame) else return :cut_off
    places = corners.scrolled(places, scroll, inside)
  }

  if places.is_empty() { :covered_by(culprits.map(node => nodes[node].element.id)) } else { none }
}
