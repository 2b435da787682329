// Why one sweep stands for all the scrollers that hold a node.

part of sweeps

// A pixel appears at the same places in two layers, if none of those between them has its node.
proof fn appears_the_same(layout: Layout, node: Int, outer: Int, inner: Int) {
  require 0 <= outer <= inner < layout.layers.size
  require every between in outer + 1..=inner { not layout.layers[between].has(node) }
  decreases inner - outer

  claim every pixel: Pixel {
    every x: Int {
      every y: Int {
        can_appear(layout, node, pixel, outer, x, y) == can_appear(layout, node, pixel, inner, x, y)
      }
    }
  }

  if outer < inner { appears_the_same(layout, node, outer + 1, inner) }
}

proof fn crossing(layout: Layout, node: Size, inner: Int, sweep: Sweep) {
  require layout.is_valid(), node < layout.nodes.size, 0 < inner < layout.layers.size

  spec layer = layout.layers[inner]
  spec frame = layout.nodes[node].frame

  require layer.has(node), sweep.area.has_pixels(), layer.window().contains(sweep.area)
  require scrolled_window(sweep.area, sweep.range).contains(frame), sweep.is_of(layout, node, inner)

  spec after = sweep.through(layer)

  claim after.is_of(layout, node, layer.outer)

  prove every pixel: Pixel {
    every x: Int {
      every y: Int {
        if frame.has(pixel.x, pixel.y) {
          after.takes(pixel, x, y) == can_appear(layout, node, pixel, inner - 1, x, y)
        }
      }
    }
  } by {
    // If any of the pixel's places can be scrolled to this one, the nearest can.
    range = sweep.range
    from_x =
      geometry.nearest(sweep.area.x, max(pixel.x - range.right, min(x, pixel.x + range.left)))
    from_y = geometry.nearest(sweep.area.y, max(pixel.y - range.down, min(y, pixel.y + range.up)))
    prove if frame.has(pixel.x, pixel.y) {
      sweep.takes(pixel, from_x, from_y) and can_appear(layout, node, pixel, inner, from_x, from_y)
    }
  }

  appears_the_same(layout, node, layer.outer, inner - 1)
}

proof fn shifting(places: [Rect], pixel: Pixel, range: Scroll) {
  require corners.is_solid(places)

  claim if -max_coordinate <= pixel.x < max_coordinate
      and -max_coordinate <= pixel.y < max_coordinate {
    can_shift_to_one(places, pixel, range)
      == any place in places { scrolled_window(place, range).has(pixel.x, pixel.y) }
  }

  // The place to go to is the piece's nearest.
  prove every place in places {
    (x, y) = (geometry.nearest(place.x, pixel.x), geometry.nearest(place.y, pixel.y))
    has_place(places, x, y)
      and (not scrolled_window(place, range).has(pixel.x, pixel.y)
        or can_shift(range, x - pixel.x, y - pixel.y))
  }
}
