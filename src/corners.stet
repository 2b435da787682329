// Sets of places where a box's top left corner can be, kept as rectangles that don't overlap.

import ./geometry { Length, Rect, Span, max_coordinate }
import ./screen { Scroll }

// A rectangle that holds a box of the frame's size at each of the places, if there are any.
pub fn swept_area(places: [Rect], frame: Rect) -> Rect? {
  var bounds = try places.first()
  for place in places {
    bounds = Rect { x: bounds.x.hull(place.x), y: bounds.y.hull(place.y) }
  }

  Rect { x: bounds.x.widened(0, frame.x.size()), y: bounds.y.widened(0, frame.y.size()) }
}

// The corners at which a box of the frame's size overlaps the cover.
pub fn touching(cover: Rect, frame: Rect) -> Rect {
  claim every x in -max_coordinate..max_coordinate {
    every y in -max_coordinate..max_coordinate {
      result.has(x, y)
        == (touches(x, frame.x.size(), cover.x) and touches(y, frame.y.size(), cover.y))
    }
  }

  Rect { x: cover.x.widened(frame.x.size() - 1, 0), y: cover.y.widened(frame.y.size() - 1, 0) }
}

spec fn touches(start: Int, size: Int, span: Span) -> Bool {
  start < span.end and span.start < start + size
}

// The corners at which a box of the frame's size is wholly in the viewport.
pub fn within_viewport(viewport: Rect, frame: Rect) -> Rect? {
  claim every x: Int {
    every y: Int {
      (result is some(corners) and corners.has(x, y))
        == (fits(x, frame.x.size(), viewport.x) and fits(y, frame.y.size(), viewport.y))
    }
  }

  spare_width = try Length.of(viewport.x.size() - frame.x.size())
  spare_height = try Length.of(viewport.y.size() - frame.y.size())
  Rect(viewport.x.start, viewport.y.start, spare_width + 1, spare_height + 1)
}

spec fn fits(start: Int, size: Int, span: Span) -> Bool {
  span.start <= start and start + size <= span.end
}

// Where scrolling can take the places. The pieces are kept apart, or they'd multiply in each layer.
pub fn scrolled(places: [Rect], scroll: Scroll, inside: Rect) -> List<Rect> {
  var reached = List<Rect>()
  for place in places {
    swept = Rect {
      x: place.x.widened(scroll.right, scroll.left),
      y: place.y.widened(scroll.down, scroll.up),
    }

    piece = swept.intersection(inside) else continue
    _ = remove(edit reached, piece)
    reached.push(piece)
  }

  reached
}

// Cuts a hole out of the pieces, and returns whether that took anything away.
pub fn remove(edit pieces: List<Rect>, hole: Rect) -> Bool {
  if not pieces.any(piece => piece.intersection(hole) is not none) { return false }
  pieces = pieces.flat_map(piece => without(piece, hole))
  true
}

// What's left of a piece above, below, left and right of a hole.
fn without(piece: Rect, hole: Rect) -> List<Rect> {
  claim every x: Int {
    every y: Int {
      result.any(part => part.has(x, y)) == (piece.has(x, y) and not hole.has(x, y))
    }
  }

  cut = piece.intersection(hole) else return [piece]
  var parts = List<Rect>()
  if piece.y.start < cut.y.start {
    parts.push(Rect { x: piece.x, y: Span { start: piece.y.start, end: cut.y.start } })
  }

  if cut.y.end < piece.y.end {
    parts.push(Rect { x: piece.x, y: Span { start: cut.y.end, end: piece.y.end } })
  }

  if piece.x.start < cut.x.start {
    parts.push(Rect { x: Span { start: piece.x.start, end: cut.x.start }, y: cut.y })
  }

  if cut.x.end < piece.x.end {
    parts.push(Rect { x: Span { start: cut.x.end, end: piece.x.end }, y: cut.y })
  }

  parts
}
