// Decides whether scrolling can show all of a required element at once, with nothing over it.
//
// Pairs aren't enough for this: a button may get clear of a header, or of a keyboard, but never of
// both. So this keeps the set of places where the element's top left corner can be, and works
// outward from its own layer. Each layer's boxes take places away, and each scroller spreads out
// the ones that are left. The answer is exact, and its cost doesn't depend on the scroll ranges.

import ./footprint { Footprint }
import ./geometry { Length, Rect, Span, max_coordinate }
import ./layers { Layers, Member }
import ./layout { Node }
import ./scanner { Neighbor, Scanner }
import ./screen { Scroll }

// `covered_by` has the ids of the boxes that between them hide it wherever it goes.
pub type Obstacle = cut_off | covered_by(List<Text>)

// The boxes of one layer that show while its inner scrollers are at rest, in drawing order.
type Covers { nodes: List<Size>, rects: List<Rect>, scanner: Scanner }

fn Covers.new(members: [Member]) -> Covers {
  var nodes = List<Size>(), rects = List<Rect>()
  for member in members {
    rects.push(member.resting else continue)
    nodes.push(member.node)
  }

  Covers { scanner: Scanner(rects.map(rect => Footprint.fixed(rect))), nodes, rects }
}

// Returns the index of each required node that can't be uncovered, with the reason.
pub fn unreachable(nodes: [Node], all_layers: Layers) -> List<(Size, Obstacle)> {
  var covers = Map<Size?, Covers>(), found = List<(Size, Obstacle)>()
  for layer, members in all_layers { covers[layer] = Covers(members) }
  for index, node in nodes {
    if node.element.required and obstacle(nodes, covers, index) is some(reason) {
      found.push((index, reason))
    }
  }

  found
}

fn obstacle(nodes: [Node], all_covers: Map<Size?, Covers>, index: Size) -> Obstacle? {
  frame = nodes[index].element.frame
  if nodes[index].shown != frame { return :cut_off }

  var places: List<Rect> = [Rect(frame.x.start, frame.y.start, 1, 1)]
  var culprits = List<Size>(), neighbors = List<Neighbor>(), inner = index
  loop {
    layer = nodes[inner].scroller
    if all_covers.get(layer) is some(covers) and swept_area(places, frame) is some(area) {
      first_above = covers.nodes.partition_point(node => node < nodes[inner].end)
      covers.scanner.find_neighbors(Footprint.fixed(area), first_above, 0, edit neighbors)
      for neighbor in neighbors {
        hole = corners_touching(covers.rects[neighbor.index], frame)
        if remove(edit places, hole) { culprits.push(covers.nodes[neighbor.index]) }
      }
    }

    inner = layer else break
    (viewport, scroll) = layers.scrolling(nodes[inner])
    inside = corners_within(viewport, frame) else return :cut_off
    places = scrolled(places, scroll, inside)
  }

  if places.is_empty() { :covered_by(culprits.map(node => nodes[node].element.id)) } else { none }
}

// A rectangle that holds a box of the frame's size at each of the places, if there are any.
fn swept_area(places: [Rect], frame: Rect) -> Rect? {
  var bounds = try places.first()
  for place in places {
    bounds = Rect { x: bounds.x.hull(place.x), y: bounds.y.hull(place.y) }
  }

  Rect { x: bounds.x.widened(0, frame.x.size()), y: bounds.y.widened(0, frame.y.size()) }
}

// The corners at which a box of the frame's size overlaps the cover.
fn corners_touching(cover: Rect, frame: Rect) -> Rect {
  claim every x in -max_coordinate..max_coordinate {
    every y in -max_coordinate..max_coordinate {
      result.has(x, y)
        == (touches(x, frame.x.size(), cover.x) and touches(y, frame.y.size(), cover.y))
    }
  }

  Rect { x: cover.x.widened(frame.x.size() - 1, 0), y: cover.y.widened(frame.y.size() - 1, 0) }
}

spec fn touches(start: Int, size: Int, span: Span) -> Bool {
  start < span.end and span.start < start + size
}

// The corners at which a box of the frame's size is wholly in the viewport.
fn corners_within(viewport: Rect, frame: Rect) -> Rect? {
  claim every x: Int {
    every y: Int {
      (result is some(corners) and corners.has(x, y))
        == (fits(x, frame.x.size(), viewport.x) and fits(y, frame.y.size(), viewport.y))
    }
  }

  spare_width = try Length.of(viewport.x.size() - frame.x.size())
  spare_height = try Length.of(viewport.y.size() - frame.y.size())
  Rect(viewport.x.start, viewport.y.start, spare_width + 1, spare_height + 1)
}

spec fn fits(start: Int, size: Int, span: Span) -> Bool {
  span.start <= start and start + size <= span.end
}

// Where scrolling can take the places. The pieces are kept apart, or they'd multiply in each layer.
fn scrolled(places: [Rect], scroll: Scroll, inside: Rect) -> List<Rect> {
  var reached = List<Rect>()
  for place in places {
    swept = Rect {
      x: place.x.widened(scroll.right, scroll.left),
      y: place.y.widened(scroll.down, scroll.up),
    }

    piece = swept.intersection(inside) else continue
    _ = remove(edit reached, piece)
    reached.push(piece)
  }

  reached
}

// Cuts a hole out of the pieces, and returns whether that took anything away.
fn remove(edit pieces: List<Rect>, hole: Rect) -> Bool {
  if not pieces.any(piece => piece.intersection(hole) is not none) { return false }
  pieces = pieces.flat_map(piece => without(piece, hole))
  true
}

// What's left of a piece above, below, left and right of a hole.
fn without(piece: Rect, hole: Rect) -> List<Rect> {
  claim every x: Int {
    every y: Int {
      result.any(part => part.has(x, y)) == (piece.has(x, y) and not hole.has(x, y))
    }
  }

  cut = piece.intersection(hole) else return [piece]
  var parts = List<Rect>()
  if piece.y.start < cut.y.start {
    parts.push(Rect { x: piece.x, y: Span { start: piece.y.start, end: cut.y.start } })
  }

  if cut.y.end < piece.y.end {
    parts.push(Rect { x: piece.x, y: Span { start: cut.y.end, end: piece.y.end } })
  }

  if piece.x.start < cut.x.start {
    parts.push(Rect { x: Span { start: piece.x.start, end: cut.x.start }, y: cut.y })
  }

  if cut.x.end < piece.x.end {
    parts.push(Rect { x: Span { start: cut.x.end, end: piece.x.end }, y: cut.y })
  }

  parts
}
