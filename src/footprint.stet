// Where scrolling can put a box, and how far apart it can put two of them.

import ./geometry { Coordinate, Dimensions, Length, Rect, Spacing, Span, max_coordinate }

// Along one axis, a box of `size` pixels that can start anywhere from `min_start` to `max_start`.
pub data Travel { min_start: Coordinate, max_start: Coordinate, size: Length }
  where min_start <= max_start and max_start + size <= max_coordinate

pub fn Travel.fixed(span: Span) -> Travel {
  Travel { min_start: span.start, max_start: span.start, size: span.size() }
}

pub fn Travel.min_end(self) -> Coordinate { @min_start + @size }

pub spec fn Travel.can_start_at(self, start: Int) -> Bool { @min_start <= start <= @max_start }

pub spec fn Travel.stays_in(self, span: Span) -> Bool {
  span.start <= @min_start and @max_start + @size <= span.end
}

// It's no shorter than the other, and can't get further from anything.
pub spec fn Travel.holds(self, inner: Travel) -> Bool {
  @size >= inner.size and @max_start <= inner.max_start and @min_end() >= inner.min_end()
}

// Where a box that's in a scroller can be, as seen from outside it. Only positions that show all of
// it count, since a box isn't clear of another just because it has been scrolled out of sight. A
// box that's too long for that is taken to fill the viewport.
//
// This is the plain form. `scroll_axis` in suspects.stet is proved to do the same to 16 boxes at
// once.
pub fn Travel.scrolled(self, viewport: Span, back: Length, forward: Length) -> Travel {
  require viewport.start - back <= @min_start, @max_start + @size <= viewport.end + forward

  claim result.size == min(@size, viewport.size())
  claim result.stays_in(viewport)
  claim if @size <= viewport.size() {
    every start: Int {
      // If any of its places can be scrolled to this one, the nearest can.
      nearest = max(@min_start, min(start, @max_start))
      result.can_start_at(start)
        == (viewport.start <= start <= viewport.end - @size and -forward <= start - nearest <= back)
    }
  }

  if @size > viewport.size() { return Travel.fixed(viewport) }
  Travel {
    min_start: max(@min_start - forward, viewport.start),
    max_start: min(@max_start + back, viewport.end - @size),
    size: @size,
  }
}

pub data Footprint { x: Travel, y: Travel }

pub fn Footprint.fixed(rect: Rect) -> Footprint {
  Footprint { x: Travel.fixed(rect.x), y: Travel.fixed(rect.y) }
}

pub fn Footprint.size(self) -> Dimensions { Dimensions { width: @x.size, height: @y.size } }

pub spec fn Footprint.stays_in(self, rect: Rect) -> Bool {
  @x.stays_in(rect.x) and @y.stays_in(rect.y)
}

pub spec fn Footprint.holds(self, inner: Footprint) -> Bool {
  @x.holds(inner.x) and @y.holds(inner.y)
}

// Whether scrolling can put all of one box within another.
pub fn Footprint.can_get_inside(self, outer: Footprint) -> Bool {
  @x.can_get_inside(outer.x) and @y.can_get_inside(outer.y)
}

fn Travel.can_get_inside(self, outer: Travel) -> Bool {
  // If any of its places is inside one of the other's, this one is.
  spec nearest = max(@min_start, outer.min_start)

  claim not result or @is_inside_at(nearest, outer, min(nearest, outer.max_start))
  claim every start: Int {
    every outer_start: Int { result or not @is_inside_at(start, outer, outer_start) }
  }

  @size <= outer.size
    and outer.min_start <= @max_start
    and @min_end() <= outer.max_start + outer.size
}

spec fn Travel.is_inside_at(self, start: Int, outer: Travel, outer_start: Int) -> Bool {
  @can_start_at(start)
    and outer.can_start_at(outer_start)
    and outer_start <= start
    and start + @size <= outer_start + outer.size
}

// The spacing of two boxes once they've been scrolled as far apart as they go.
pub fn best_spacing(a: Footprint, b: Footprint) -> Spacing {
  claim is_best_spacing(result.x, a.x, b.x) and is_best_spacing(result.y, a.y, b.y)

  Spacing { x: best_axis_spacing(a.x, b.x), y: best_axis_spacing(a.y, b.y) }
}

fn best_axis_spacing(a: Travel, b: Travel) -> i32 {
  i32(max(max(a.max_start - b.min_end(), b.max_start - a.min_end()), -min(a.size, b.size)))
}

// Some position of the two boxes has this spacing, and none has more.
spec fn is_best_spacing(best: Int, a: Travel, b: Travel) -> Bool {
  (best == spacing_at(a, a.min_start, b, b.max_start)
      or best == spacing_at(a, a.max_start, b, b.min_start))
    and every a_start in a.min_start..=a.max_start {
      every b_start in b.min_start..=b.max_start { spacing_at(a, a_start, b, b_start) <= best }
    }
}

spec fn spacing_at(a: Travel, a_start: Int, b: Travel, b_start: Int) -> Int {
  max(a_start, b_start) - min(a_start + a.size, b_start + b.size)
}

pub proof fn fixed_boxes_have_their_plain_spacing(a: Rect, b: Rect) {
  claim best_spacing(Footprint.fixed(a), Footprint.fixed(b)) == geometry.spacing(a, b)
}
