// Where its own scrollers can show each pixel of a node, which reading.stet asks of a text. To a
// single pixel, nested scrollers are the same as one that has all of their ranges.

part proofs/sweeps

import ./corners { can_shift, has_place }
import ./geometry { Length, Pixel, Rect, Span, max_coordinate }
import ./layout { Layer, Layout, scrolled_window }
import ./screen { Scroll }

// Whether the scrollers inside a layer that hold a node can show this pixel of it at x and y.
pub spec fn can_appear(
  layout: Layout,
  node: Int,
  pixel: Pixel,
  layer: Int,
  x: Int,
  y: Int,
) -> Bool {
  decreases layout.layers.size - layer

  inner = layout.layers.get(layer + 1) else return x == pixel.x and y == pixel.y
  if not inner.has(node) { return can_appear(layout, node, pixel, layer + 1, x, y) }
  inner.viewport.has(x, y) and any from_x: Int {
    any from_y: Int {
      can_appear(layout, node, pixel, layer + 1, from_x, from_y)
        and can_shift(inner.scroll, x - from_x, y - from_y)
    }
  }
}

// Each pixel can appear at just those places in `area` that `range` can shift it to.
pub data Sweep { area: Rect, range: Scroll }

pub spec fn Sweep.takes(self, pixel: Pixel, x: Int, y: Int) -> Bool {
  @area.has(x, y) and can_shift(@range, x - pixel.x, y - pixel.y)
}

pub spec fn Sweep.is_of(self, layout: Layout, node: Size, layer: Int) -> Bool {
  node < layout.nodes.size and every pixel: Pixel {
    every x: Int {
      every y: Int {
        if layout.nodes[node].frame.has(pixel.x, pixel.y) {
          @takes(pixel, x, y) == can_appear(layout, node, pixel, layer, x, y)
        }
      }
    }
  }
}

pub fn Sweep.new(layout: Layout, node: Size, layer: Size) -> Sweep {
  proved require layout.is_valid(), node < layout.nodes.size, layer < layout.layers.size
  proved require layout.layers[layer].has(node)

  claim result.area.has_pixels() and result.is_of(layout, node, layer)

  var sweep = Sweep { area: layout.nodes[node].frame, range: Scroll {} }
  var inner = layout.nodes[node].layer
  proof appears_the_same(layout, node, inner, layout.layers.size - 1)
  while inner > layer {
    invariant layer <= inner < layout.layers.size and layout.layers[inner].has(node)
    invariant sweep.area.has_pixels() and layout.layers[inner].window().contains(sweep.area)

    // So far it stands for the scrollers inside this one.
    invariant sweep.is_of(layout, node, inner)
    decreases inner

    proof crossing(layout, node, inner, sweep)
    sweep = sweep.through(layout.layers[inner])
    inner = layout.layers[inner].outer
  }

  sweep
}

fn Sweep.through(self, layer: Layer) -> Sweep {
  proved require @area.has_pixels(), layer.viewport.has_pixels(), layer.window().contains(@area)

  (viewport, scroll) = (layer.viewport, layer.scroll)
  Sweep {
    area: Rect {
      x: swept(@area.x, viewport.x, scroll.left, scroll.right),
      y: swept(@area.y, viewport.y, scroll.up, scroll.down),
    },
    range: Scroll {
      up: combined(@range.up, scroll.up),
      down: combined(@range.down, scroll.down),
      left: combined(@range.left, scroll.left),
      right: combined(@range.right, scroll.right),
    },
  }
}

// The part of the viewport that some of the span can be scrolled to.
fn swept(span: Span, viewport: Span, back: Length, forward: Length) -> Span {
  proved require viewport.widened(back, forward).contains(span)

  Span { start: max(span.start - forward, viewport.start), end: min(span.end + back, viewport.end) }
}

// No two pixels are further apart than the longest length, so more range would reach nothing new.
fn combined(a: Length, b: Length) -> Length { min(a + b, 2 * max_coordinate) }

// Whether the range can shift the pixel to one of the places.
pub spec fn can_shift_to_one(places: [Rect], pixel: Pixel, range: Scroll) -> Bool {
  any x: Int {
    any y: Int {
      has_place(places, x, y) and can_shift(range, x - pixel.x, y - pixel.y)
    }
  }
}

// Whether the range can shift each of the pixels to one of the places.
pub fn can_all_shift_to(places: [Rect], pixels: Rect, range: Scroll) -> Bool {
  proved require pixels.has_pixels(), corners.is_solid(places)

  claim result == every pixel: Pixel {
    not pixels.has(pixel.x, pixel.y) or can_shift_to_one(places, pixel, range)
  }

  var stranded: List<Rect> = [pixels]
  windows = places.map(place => scrolled_window(place, range))
  corners.remove_all(edit stranded, windows)
  prove every pixel: Pixel {
    not pixels.has(pixel.x, pixel.y)
      or has_place(windows, pixel.x, pixel.y) == can_shift_to_one(places, pixel, range)
  } by {
    shifting(places, pixel, range)
  }

  if stranded.first() is some(piece) {
    spec corner = Pixel { x: piece.x.start, y: piece.y.start }
    prove has_place(stranded, corner.x, corner.y) and not can_shift_to_one(places, corner, range)
  }

  stranded.is_empty()
}
