// Which covers a node has to get clear of, when scrollers that don't hold it may go to their stops.

import ./corners { is_under }
import ./geometry { Dimensions }
import ./layout { Layer, Layout }
import ./stops { Stop, at_stop }

// A node that's looking for a clear place. `first_above` is the first node that can still cover it.
pub data Subject { node: Size, size: Dimensions, first_above: Size }

// An overlay that it isn't in is meant to cover it, and so is what's on that overlay.
pub fn Subject.minds(self, layout: Layout, node: Size) -> Bool {
  proved require node < layout.nodes.size

  node >= @first_above and layout.nodes[node].overlay_start <= @node
}

// Which nodes are on such an overlay is worked out from their numbers, and is as in the tree.
pub proof fn it_minds_all_but_overlays(layout: Layout, subject: Subject, node: Size) {
  require layout.is_of(layout.outline.screen), subject.node < layout.nodes.size
  require node < layout.nodes.size

  spec outline = layout.outline
  spec is_overlaid = any holder in outline.lineage(layout.sources.nodes[node]) {
    layout.sources.nodes[subject.node] < holder and outline.has_role(holder, :overlay)
  }

  claim subject.minds(layout, node) == (node >= subject.first_above and not is_overlaid)
}

// With its corner at x and y in the layer outside a scroller, it's under nothing that the scroller
// shows at this stop.
pub spec fn Subject.is_clear_of(
  self,
  layout: Layout,
  scroller: Int,
  stop: Stop,
  x: Int,
  y: Int,
) -> Bool {
  require layout.is_valid(), 0 < scroller < layout.layers.size

  Layer { start, end, outer, .. } = layout.layers[scroller]
  every node in start..end {
    if @minds(layout, node) and at_stop(layout, node, outer, stop) is some(cover) {
      not is_under(cover, @size, x, y)
    }
  }
}
