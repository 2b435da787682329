// Rectangles of whole pixels, and the overlaps and gaps between them.

// The difference of any two coordinates fits in a 32-bit vector lane.
pub const max_coordinate = 1_000_000_000

pub type Coordinate = Int where -max_coordinate <= it <= max_coordinate
pub type Length = Int where 0 <= it <= 2 * max_coordinate

// The pixels along one axis from `start` up to `end`, which is left out.
pub data Span { start: Coordinate, end: Coordinate } where start <= end

pub fn Span.size(self) -> Length { @end - @start }

pub spec fn Span.has(self, pixel: Int) -> Bool { @start <= pixel < @end }

// Returns the pixels that are in both spans, or none if there aren't any.
pub fn Span.intersection(self, other: Span) -> Span? {
  claim if result is some(both) { both.start < both.end }
  claim every pixel: Int {
    (result is some(both) and both.has(pixel)) == (@has(pixel) and other.has(pixel))
  }

  start = max(@start, other.start)
  end = min(@end, other.end)
  if start < end { Span { start, end } } else { none }
}

// The shortest span that holds both.
pub fn Span.hull(self, other: Span) -> Span {
  Span { start: min(@start, other.start), end: max(@end, other.end) }
}

// Adds pixels at each end. It stops at the edge of the plane, beyond which no box can lie.
pub fn Span.widened(self, before: Length, after: Length) -> Span {
  claim every pixel in -max_coordinate..max_coordinate {
    result.has(pixel) == (@start - before <= pixel < @end + after)
  }

  Span { start: max(@start - before, -max_coordinate), end: min(@end + after, max_coordinate) }
}

// The size of a box, wherever it is.
pub data Dimensions { width: Length, height: Length }

pub spec fn Dimensions.has_pixels(self) -> Bool { @width > 0 and @height > 0 }

pub fn Dimensions.fits_in(self, room: Dimensions) -> Bool {
  @width <= room.width and @height <= room.height
}

// As much of this size as fits in another.
pub fn Dimensions.cut_to(self, room: Dimensions) -> Dimensions {
  Dimensions { width: min(@width, room.width), height: min(@height, room.height) }
}

// x grows to the right, and y grows downward.
pub data Rect { x: Span, y: Span }

pub fn Rect.new(left: Coordinate, top: Coordinate, width: Length, height: Length) -> Rect {
  require left + width <= max_coordinate, top + height <= max_coordinate

  claim every x: Int {
    every y: Int {
      result.has(x, y) == (left <= x < left + width and top <= y < top + height)
    }
  }

  Rect { x: Span { start: left, end: left + width }, y: Span { start: top, end: top + height } }
}

internal fn Rect.size(self) -> Dimensions { Dimensions { width: @x.size(), height: @y.size() } }

pub spec fn Rect.has(self, x: Int, y: Int) -> Bool { @x.has(x) and @y.has(y) }

pub spec fn Rect.has_pixels(self) -> Bool { @x.start < @x.end and @y.start < @y.end }

pub spec fn Span.contains(self, inner: Span) -> Bool { @start <= inner.start and inner.end <= @end }

pub spec fn Rect.contains(self, inner: Rect) -> Bool {
  @x.contains(inner.x) and @y.contains(inner.y)
}

// Returns the pixels that are in both rectangles, or none if there aren't any.
pub fn Rect.intersection(self, other: Rect) -> Rect? {
  claim every x: Int {
    every y: Int {
      (result is some(both) and both.has(x, y)) == (@has(x, y) and other.has(x, y))
    }
  }

  Rect { x: try @x.intersection(other.x), y: try @y.intersection(other.y) }
}

// The pixels between two boxes along each axis. A negative number counts the pixels that they share
// along that axis, so they overlap if both numbers are negative.
pub data Spacing { x: i32, y: i32 }

pub fn Spacing.overlaps(self) -> Bool { @x < 0 and @y < 0 }

// Whether they overlap by more than `slack` pixels, both across and down.
pub fn Spacing.overlaps_beyond(self, slack: Length) -> Bool { @x < -slack and @y < -slack }

// The number of pixels that are in both boxes.
pub fn Spacing.overlap_area(self) -> Int {
  if @overlaps() { Int(@x) * Int(@y) } else { 0 }
}

// The width of the widest clear strip, across or down, that runs between the boxes.
pub fn Spacing.gap(self) -> Int { max(0, Int(max(@x, @y))) }

// The plain calculation, which every faster one has to match.
pub fn spacing(a: Rect, b: Rect) -> Spacing {
  claim result.overlaps() == (a.intersection(b) is not none)
  claim if a.intersection(b) is some(both) {
    (width, height) = (both.x.end - both.x.start, both.y.end - both.y.start)
    result.x == -width and result.y == -height and result.overlap_area() == width * height
  } else {
    result.overlap_area() == 0
  }

  Spacing { x: span_spacing(a.x, b.x), y: span_spacing(a.y, b.y) }
}

// Two pixels of the rectangles always have the gap between them, across or down, and the nearest
// two have no more.
pub proof fn the_gap_counts_the_pixels_between(a: Rect, b: Rect, p: Pixel, q: Pixel) {
  require a.has(p.x, p.y), b.has(q.x, q.y)

  spec measured = spacing(a, b)
  spec near_a = Pixel { x: nearest(a.x, b.x.start), y: nearest(a.y, b.y.start) }
  spec near_b = Pixel { x: nearest(b.x, near_a.x), y: nearest(b.y, near_a.y) }

  claim measured.gap() <= pixels_between(p, q)
  claim a.has(near_a.x, near_a.y) and b.has(near_b.x, near_b.y)
  claim measured.gap() == pixels_between(near_a, near_b)
}

pub spec data Pixel { x: Int, y: Int }

spec fn pixels_between(a: Pixel, b: Pixel) -> Int {
  max(0, max(max(a.x - b.x, b.x - a.x), max(a.y - b.y, b.y - a.y)) - 1)
}

pub spec fn nearest(span: Span, pixel: Int) -> Int { max(span.start, min(pixel, span.end - 1)) }

fn span_spacing(a: Span, b: Span) -> i32 {
  claim if a.end <= b.start { result == b.start - a.end }
  claim if b.end <= a.start { result == a.start - b.end }
  claim if a.intersection(b) is some(both) { result == -both.size() }

  i32(max(a.start, b.start) - min(a.end, b.end))
}
