// Text can be read a part at a time, so a paragraph needn't get clear of a floating button all at
// once. It's only covered if some pixel of it is hidden at every scroll position.

import ./footprint { Footprint, Travel }
import ./geometry { Length, Rect, Span }
import ./layout { Layer, Node }

// `cover` is a footprint in `layer`, which holds the text.
pub fn hides_part_for_good(layers: [Layer], text: Node, cover: Footprint, layer: Size) -> Bool {
  hidden_part(layers, text, cover, layer) is not none
}

fn hidden_part(layers: [Layer], text: Node, cover: Footprint, layer: Size) -> Rect? {
  var scrollers = List<Size>(), inner = text.layer
  while inner != layer {
    scrollers.push(inner)
    inner = layers[inner].outer
  }

  var hidden = Rect { x: try always_occupied(cover.x), y: try always_occupied(cover.y) }
  for scroller in reverse scrollers {
    (viewport, scroll) = (layers[scroller].viewport, layers[scroller].scroll)
    hidden = Rect {
      x: try hidden_contents(hidden.x, viewport.x, scroll.left, scroll.right),
      y: try hidden_contents(hidden.y, viewport.y, scroll.up, scroll.down),
    }
  }

  hidden.intersection(text.shown)
}

pub fn always_occupied(travel: Travel) -> Span? {
  claim every pixel: Int {
    (result is some(span) and span.has(pixel))
      == (travel.min_start <= pixel < travel.min_start + travel.size
        and travel.max_start <= pixel < travel.max_start + travel.size)
  }

  if travel.max_start < travel.min_end() {
    Span { start: travel.max_start, end: travel.min_end() }
  } else {
    none
  }
}

// The pixels of a scroller's contents that only ever appear within `hidden`.
pub fn hidden_contents(hidden: Span, viewport: Span, back: Length, forward: Length) -> Span? {
  blind = try hidden.intersection(viewport)
  contents = viewport.widened(back, forward)

  // A pixel can get out by an end of the blind part only if some of the viewport lies beyond it.
  start: Int = if blind.start == viewport.start { contents.start } else { blind.start + forward }
  end: Int = if blind.end == viewport.end { contents.end } else { blind.end - back }
  if start < end { Span { start, end } } else { none }
}
