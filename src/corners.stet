// Sets of places where a box's top left corner can be, kept as rectangles that don't overlap.

import ./geometry { Dimensions, Rect, Span, max_coordinate }
import ./screen { Scroll }

pub spec fn has_place(places: [Rect], x: Int, y: Int) -> Bool {
  any place in places { place.has(x, y) }
}

// No piece is empty, so an empty set has no pieces.
pub spec fn is_solid(places: [Rect]) -> Bool {
  every place in places { place.has_pixels() }
}

// Whether a box of this size, with its corner at x and y, overlaps the cover.
pub spec fn is_under(cover: Rect, size: Dimensions, x: Int, y: Int) -> Bool {
  touches(x, size.width, cover.x) and touches(y, size.height, cover.y)
}

spec fn touches(start: Int, size: Int, span: Span) -> Bool {
  start < span.end and span.start < start + size
}

// Whether such a box is wholly in the viewport.
pub spec fn is_within(viewport: Rect, size: Dimensions, x: Int, y: Int) -> Bool {
  fits(x, size.width, viewport.x) and fits(y, size.height, viewport.y)
}

spec fn fits(start: Int, size: Int, span: Span) -> Bool {
  span.start <= start and start + size <= span.end
}

// Whether a scroller can move its contents this far to the right and down.
pub spec fn can_shift(scroll: Scroll, right: Int, down: Int) -> Bool {
  -scroll.right <= right <= scroll.left and -scroll.down <= down <= scroll.up
}

// A rectangle that holds the places, if there are any.
pub fn bounds(places: [Rect]) -> Rect? {
  claim (result is none) == places.is_empty()
  claim if result is some(area) {
    every place in places { area.contains(place) }
  }

  var area = try places.first()
  for place in places {
    area = Rect { x: area.x.hull(place.x), y: area.y.hull(place.y) }
  }

  area
}

// A rectangle that holds a box of this size at each of the places, if there are any.
pub fn swept_area(places: [Rect], size: Dimensions) -> Rect? {
  claim (result is none) == places.is_empty()
  claim if result is some(area) {
    every place in places {
      area.contains(place)
        and min(place.x.end + size.width, max_coordinate) <= area.x.end
        and min(place.y.end + size.height, max_coordinate) <= area.y.end
    }
  }

  Rect { x, y } = try bounds(places)
  Rect { x: x.widened(0, size.width), y: y.widened(0, size.height) }
}

// The corners at which a box of this size overlaps the cover.
pub fn touching(cover: Rect, size: Dimensions) -> Rect {
  require size.width > 0, size.height > 0

  claim every x in -max_coordinate..max_coordinate {
    every y in -max_coordinate..max_coordinate { result.has(x, y) == is_under(cover, size, x, y) }
  }

  Rect { x: cover.x.widened(size.width - 1, 0), y: cover.y.widened(size.height - 1, 0) }
}

// The corners at which a box of this size is wholly in the viewport.
pub fn within_viewport(viewport: Rect, size: Dimensions) -> Rect {
  require size.width > 0, size.height > 0, size.fits_in(viewport.size())

  claim every x: Int {
    every y: Int { result.has(x, y) == is_within(viewport, size, x, y) }
  }

  Rect { x, y } = viewport
  Rect(x.start, y.start, x.size() - size.width + 1, y.size() - size.height + 1)
}

// Whether scrolling can take one of the places to this one.
pub spec fn can_arrive(places: [Rect], scroll: Scroll, to_x: Int, to_y: Int) -> Bool {
  any x: Int {
    any y: Int {
      has_place(places, x, y) and can_shift(scroll, to_x - x, to_y - y)
    }
  }
}

proof fn arriving(places: [Rect], scroll: Scroll, to_x: Int, to_y: Int) {
  require is_solid(places)

  claim can_arrive(places, scroll, to_x, to_y)
    == any place in places { can_arrive_from(place, scroll, to_x, to_y) }

  // The pixel to start from is the piece's nearest.
  prove every place in places {
    (x, y) = (geometry.nearest(place.x, to_x), geometry.nearest(place.y, to_y))
    has_place(places, x, y)
      and can_arrive_from(place, scroll, to_x, to_y) == can_shift(scroll, to_x - x, to_y - y)
  }
}

// The same for the places in one piece.
spec fn can_arrive_from(piece: Rect, scroll: Scroll, x: Int, y: Int) -> Bool {
  piece.x.start - scroll.right <= x < piece.x.end + scroll.left
    and piece.y.start - scroll.down <= y < piece.y.end + scroll.up
}

// Where scrolling can take the places. The pieces are kept apart, or they'd multiply in each layer.
pub fn scrolled(places: [Rect], scroll: Scroll, inside: Rect) -> List<Rect> {
  proved require is_solid(places)

  claim is_solid(result)
  claim every x: Int {
    every y: Int {
      has_place(result, x, y) == (inside.has(x, y) and can_arrive(places, scroll, x, y))
    }
  } by {
    arriving(places, scroll, x, y)
  }

  var reached = List<Rect>()
  for at, place in places {
    invariant every x: Int {
      every y: Int {
        has_place(reached, x, y)
          == (inside.has(x, y)
            and any done in 0..at { can_arrive_from(places[done], scroll, x, y) })
      }
    }

    swept = Rect {
      x: place.x.widened(scroll.right, scroll.left),
      y: place.y.widened(scroll.down, scroll.up),
    }

    piece = swept.intersection(inside) else continue
    _ = remove(edit reached, piece)
    reached.push(piece)
  }

  reached
}

// Cuts a hole out of the pieces, and returns whether that took anything away.
pub fn remove(edit pieces: List<Rect>, hole: Rect) -> Bool {
  claim if is_solid(old pieces) { is_solid(pieces) }
  claim result == any piece in old pieces { piece.intersection(hole) is not none }
  claim every x: Int {
    every y: Int {
      has_place(pieces, x, y) == (has_place(old pieces, x, y) and not hole.has(x, y))
    }
  }

  if not pieces.any(piece => piece.intersection(hole) is not none) { return false }
  var left = List<Rect>()
  left.reserve(pieces.size + 3)
  for piece in pieces {
    if piece.intersection(hole) is none {
      left.push(piece)
    } else {
      left.extend(without(piece, hole))
    }
  }

  pieces = left
  true
}

pub fn remove_all(edit pieces: List<Rect>, holes: [Rect]) {
  claim if is_solid(old pieces) { is_solid(pieces) }
  claim every x: Int {
    every y: Int {
      has_place(pieces, x, y) == (has_place(old pieces, x, y) and not has_place(holes, x, y))
    }
  }

  for hole in holes { _ = remove(edit pieces, hole) }
}

// What's left of a piece above, below, left and right of a hole.
fn without(piece: Rect, hole: Rect) -> List<Rect> {
  claim if piece.has_pixels() { is_solid(result) }
  claim every x: Int {
    every y: Int {
      has_place(result, x, y) == (piece.has(x, y) and not hole.has(x, y))
    }
  }

  cut = piece.intersection(hole) else return [piece]
  var parts = List<Rect>()
  if piece.y.start < cut.y.start {
    parts.push(Rect { x: piece.x, y: Span { start: piece.y.start, end: cut.y.start } })
  }

  if cut.y.end < piece.y.end {
    parts.push(Rect { x: piece.x, y: Span { start: cut.y.end, end: piece.y.end } })
  }

  if piece.x.start < cut.x.start {
    parts.push(Rect { x: Span { start: piece.x.start, end: cut.x.start }, y: cut.y })
  }

  if cut.x.end < piece.x.end {
    parts.push(Rect { x: Span { start: cut.x.end, end: piece.x.end }, y: cut.y })
  }

  parts
}
