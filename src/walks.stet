// Takes a box outward through the scrollers that hold it, to see if it can get clear of all its
// covers at once.
//
// Pairs aren't enough for this: a button may get clear of a header, or of a keyboard, but never of
// both. So a walk keeps the set of places where the box's top left corner can be. Each layer's
// covers take places away, and each scroller spreads out the ones that are left. The answer is
// exact, and its cost doesn't depend on the scroll ranges.
//
// reach.stet walks required elements, and traps.stet walks amounts. Their rules differ in just
// these ways, since all of a required element has to show, and an amount is judged as in a pair.
// - What's clipped, or longer than a viewport. A required element is then cut off. An amount goes
//   on as the part that shows, and is taken to fill the viewport.
// - Overlays. They cover a required element, and so does one of its own that sticks out. They
//   never cover an amount.
// - Scrollers that don't hold the box. They stay as captured for a required element. For an amount,
//   each may go to any of its stops.

import ./corners { has_place, is_within }
import ./geometry { Dimensions, Rect }
import ./layout { Layer, Layout }

pub data Walk {
  size: Dimensions,
  // The first node that can still cover the box.
  first_above: Size,
  places: List<Rect>,
  // The nodes that have each taken some of its places away.
  culprits: List<Size> = [],
}

pub spec fn Walk.is_valid(self, layout: Layout) -> Bool {
  @size.has_pixels() and corners.is_solid(@places) and layout.has_nodes(@culprits)
}

// It starts in the box's own layer, at the one place where it was captured.
pub inline fn Walk.new(frame: Rect, first_above: Size) -> Walk {
  proved require frame.has_pixels()

  Walk { size: frame.size(), first_above, places: [Rect(frame.x.start, frame.y.start, 1, 1)] }
}

// Takes away the places where the box is under `cover`, which is what shows of a node.
pub inline fn Walk.avoid(edit self, node: Size, cover: Rect) {
  proved require @size.has_pixels()

  if corners.remove(edit @places, corners.touching(cover, @size)) { @culprits.push(node) }
}

// Goes out through a scroller's viewport, to each place that shows as much of the box as fits.
pub inline fn Walk.leave(edit self, layer: Layer) {
  proved require @size.has_pixels(), layer.viewport.has_pixels(), corners.is_solid(@places)

  claim @has_left(old self, layer) and corners.is_solid(@places) and @culprits == old @culprits

  @size = @size.cut_to(layer.viewport.size())
  @first_above = layer.end
  @places = corners.scrolled(@places, layer.scroll, corners.within_viewport(layer.viewport, @size))
}

pub spec fn Walk.has_left(self, inside: Walk, layer: Layer) -> Bool {
  @size == inside.size.cut_to(layer.viewport.size())
    and @first_above == layer.end
    and every x: Int {
      every y: Int {
        has_place(@places, x, y)
          == (is_within(layer.viewport, @size, x, y)
            and corners.can_arrive(inside.places, layer.scroll, x, y))
      }
    }
}
