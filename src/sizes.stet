// The most of a tap area that can show at once, which says whether its control is too small.

import ./geometry { Dimensions, max_coordinate }
import ./layout { Layout, display }
import ./views { footprint_in, tap_on_display }

// For each layer, the most of its contents that its own viewport and those outside it show at once.
pub type Openings { by_layer: List<Dimensions> }

// What's on the display has been clipped to it already.
const unlimited = Dimensions { width: 2 * max_coordinate, height: 2 * max_coordinate }

pub spec fn Openings.are_of(self, layout: Layout) -> Bool {
  @by_layer.size == layout.layers.size and are_first_openings(@by_layer, layout)
}

spec fn are_first_openings(openings: [Dimensions], layout: Layout) -> Bool {
  openings.size <= layout.layers.size and every index, opening in openings {
    layer = layout.layers[index]
    if index == display {
      opening == unlimited
    } else {
      layer.outer < index and opening == layer.viewport.size().cut_to(openings[layer.outer])
    }
  }
}

pub fn Openings.new(layout: Layout) -> Openings {
  proved require layout.is_valid()

  claim result.are_of(layout)

  var by_layer = List<Dimensions>()
  by_layer.reserve(layout.layers.size)
  for index, layer in layout.layers {
    by_layer.push(
      if index == display { unlimited } else { layer.viewport.size().cut_to(by_layer[layer.outer]) }
    )
  }

  Openings { by_layer }
}

pub fn Openings.tap_size(self, layout: Layout, node: Size) -> Dimensions {
  proved require layout.is_valid(), @are_of(layout), node < layout.nodes.size

  claim result == tap_on_display(layout, node).size()

  layer = layout.nodes[node].layer
  proof {
    views.looks_the_same(layout, :tap, node, layer, layout.layers.size - 1)
    narrowing(self, layout, node, layer)
  }

  layout.nodes[node].tap.size().cut_to(@by_layer[layer])
}

// Going out to the display from a layer that has it cuts a tap area down to that layer's opening.
proof fn narrowing(openings: Openings, layout: Layout, node: Size, layer: Size) {
  require layout.is_valid(), openings.are_of(layout), node < layout.nodes.size
  require layer < layout.layers.size, layout.layers[layer].has(node)
  decreases layer

  claim tap_on_display(layout, node).size()
    == footprint_in(layout, :tap, node, layer).size().cut_to(openings.by_layer[layer])

  views.stays_in_its_window(layout, :tap, node, layer, layer)
  if layer != display {
    outer = layout.layers[layer].outer
    views.looks_the_same(layout, :tap, node, outer, layer - 1)
    narrowing(openings, layout, node, outer)
  }
}
