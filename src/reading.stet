// Text can be read a part at a time, so a paragraph needn't get clear of a floating button all at
// once. It's only covered if some pixel of it is hidden at every scroll position.

import ./footprint { Footprint, Travel }
import ./geometry { Length, Rect, Span, max_coordinate }
import ./layout { Layer, Node }

// `cover` is a footprint in `layer`, which holds the text.
pub spec fn is_hidden_for_good(layers: [Layer], text: Node, cover: Footprint, layer: Int) -> Bool {
  hidden_in(layers, text.layer, cover, layer) is some(hidden)
    and hidden.intersection(text.frame) is not none
}

// The part of an inner layer's contents that the cover hides at every scroll position.
spec fn hidden_in(layers: [Layer], inner: Int, cover: Footprint, layer: Int) -> Rect? {
  decreases inner

  if inner <= layer { return always_under(cover) }
  scroller = try layers.get(inner)
  if scroller.outer >= inner { return none }
  hidden_inside(try hidden_in(layers, scroller.outer, cover, layer), scroller)
}

pub fn hides_part_for_good(layers: [Layer], text: Node, cover: Footprint, layer: Size) -> Bool {
  proved require text.layer < layers.size
  proved require every index in 1..layers.size { layers[index].outer < index }

  claim result == is_hidden_for_good(layers, text, cover, layer)

  var scrollers = List<Size>(), inner = text.layer
  while inner > layer {
    invariant inner < layers.size and leads_out(layers, scrollers, text.layer, inner, layer)
    decreases inner

    scrollers.push(inner)
    inner = layers[inner].outer
  }

  var hidden = always_under(cover)
  for at, scroller in reverse scrollers {
    invariant hidden == hidden_in(layers, scrollers.get(at) else inner, cover, layer)

    hidden = if hidden is some(part) { hidden_inside(part, layers[scroller]) } else { none }
  }

  hidden is some(part) and part.intersection(text.frame) is not none
}

// The scrollers go from the layer `first` outward, as far as `next`, and are all inside `layer`.
spec fn leads_out(layers: [Layer], scrollers: [Size], first: Int, next: Int, layer: Int) -> Bool {
  (scrollers.first() else next) == first and every at, scroller in scrollers {
    layer < scroller < layers.size and layers[scroller].outer == (scrollers.get(at + 1) else next)
  }
}

fn always_under(cover: Footprint) -> Rect? {
  Rect { x: try always_occupied(cover.x), y: try always_occupied(cover.y) }
}

fn hidden_inside(hidden: Rect, layer: Layer) -> Rect? {
  (viewport, scroll) = (layer.viewport, layer.scroll)
  Rect {
    x: try hidden_contents(hidden.x, viewport.x, scroll.left, scroll.right),
    y: try hidden_contents(hidden.y, viewport.y, scroll.up, scroll.down),
  }
}

pub fn always_occupied(travel: Travel) -> Span? {
  claim every pixel: Int {
    (result is some(span) and span.has(pixel))
      == (travel.min_start <= pixel < travel.min_start + travel.size
        and travel.max_start <= pixel < travel.max_start + travel.size)
  }

  if travel.max_start < travel.min_end() {
    Span { start: travel.max_start, end: travel.min_end() }
  } else {
    none
  }
}

// The pixels of a scroller's contents that only ever appear within `hidden`.
pub fn hidden_contents(hidden: Span, viewport: Span, back: Length, forward: Length) -> Span? {
  // A pixel appears everywhere from its first place in the viewport to its last.
  claim every pixel in -max_coordinate..max_coordinate {
    first = max(pixel - forward, viewport.start)
    last = min(pixel + back, viewport.end - 1)
    (result is some(span) and span.has(pixel))
      == (first <= last and hidden.has(first) and hidden.has(last))
  }

  blind = try hidden.intersection(viewport)
  contents = viewport.widened(back, forward)

  // A pixel can get out by an end of the blind part only if some of the viewport lies beyond it.
  start: Int = if blind.start == viewport.start { contents.start } else { blind.start + forward }
  end: Int = if blind.end == viewport.end { contents.end } else { blind.end - back }
  if start < end { Span { start, end } } else { none }
}
