// Decides whether a text can be read. It may be read a part at a time, so a paragraph needn't get
// clear of a floating button all at once. A box that overlaps it is let off in either of two ways.
// - Taken alone, the box hides no pixel of it at every scroll position. `hides_part_for_good` takes
//   what the box always hides inward, through the scrollers that hold the text.
// - The box is in a separate scroller, and at one of that scroller's stops each pixel can be
//   brought clear of all that it shows. `Readings.can_read` takes the pixels outward. sweeps.stet
//   says where each can appear, and stop_cache.stet says which of those places are clear.

import ./corners { has_place }
import ./footprint { Footprint, Travel }
import ./geometry { Dimensions, Length, Pixel, Rect, Span, max_coordinate }
import ./layout { Layer, Layout, Node }
import ./stop_cache { StopCache }
import ./stops { Stop, is_outermost, outermost }
import ./subjects { Subject }
import ./sweeps { Sweep, can_appear }

// `cover` is a footprint in `layer`, which holds the text.
pub spec fn is_hidden_for_good(layers: [Layer], text: Node, cover: Footprint, layer: Int) -> Bool {
  hidden_in(layers, text.layer, cover, layer) is some(hidden)
    and hidden.intersection(text.frame) is not none
}

// The part of an inner layer's contents that the cover hides at every scroll position.
spec fn hidden_in(layers: [Layer], inner: Int, cover: Footprint, layer: Int) -> Rect? {
  decreases inner

  if inner <= layer { return always_under(cover) }
  scroller = try layers.get(inner)
  if scroller.outer >= inner { return none }
  hidden_inside(try hidden_in(layers, scroller.outer, cover, layer), scroller)
}

pub fn hides_part_for_good(layers: [Layer], text: Node, cover: Footprint, layer: Size) -> Bool {
  proved require text.layer < layers.size
  proved require every index in 1..layers.size { layers[index].outer < index }

  claim result == is_hidden_for_good(layers, text, cover, layer)

  var scrollers = List<Size>(), inner = text.layer
  while inner > layer {
    invariant inner < layers.size and leads_out(layers, scrollers, text.layer, inner, layer)
    decreases inner

    scrollers.push(inner)
    inner = layers[inner].outer
  }

  var hidden = always_under(cover)
  for at, scroller in reverse scrollers {
    invariant hidden == hidden_in(layers, scrollers.get(at) else inner, cover, layer)

    hidden = if hidden is some(part) { hidden_inside(part, layers[scroller]) } else { none }
  }

  hidden is some(part) and part.intersection(text.frame) is not none
}

// The scrollers go from the layer `first` outward, as far as `next`, and are all inside `layer`.
spec fn leads_out(layers: [Layer], scrollers: [Size], first: Int, next: Int, layer: Int) -> Bool {
  (scrollers.first() else next) == first and every at, scroller in scrollers {
    layer < scroller < layers.size and layers[scroller].outer == (scrollers.get(at + 1) else next)
  }
}

fn always_under(cover: Footprint) -> Rect? {
  Rect { x: try always_occupied(cover.x), y: try always_occupied(cover.y) }
}

fn hidden_inside(hidden: Rect, layer: Layer) -> Rect? {
  (viewport, scroll) = (layer.viewport, layer.scroll)
  Rect {
    x: try hidden_contents(hidden.x, viewport.x, scroll.left, scroll.right),
    y: try hidden_contents(hidden.y, viewport.y, scroll.up, scroll.down),
  }
}

pub fn always_occupied(travel: Travel) -> Span? {
  claim every pixel: Int {
    (result is some(span) and span.has(pixel))
      == (travel.min_start <= pixel < travel.min_start + travel.size
        and travel.max_start <= pixel < travel.max_start + travel.size)
  }

  if travel.max_start < travel.min_end() {
    Span { start: travel.max_start, end: travel.min_end() }
  } else {
    none
  }
}

// The pixels of a scroller's contents that only ever appear within `hidden`.
pub fn hidden_contents(hidden: Span, viewport: Span, back: Length, forward: Length) -> Span? {
  // A pixel appears everywhere from its first place in the viewport to its last.
  claim every pixel in -max_coordinate..max_coordinate {
    first = max(pixel - forward, viewport.start)
    last = min(pixel + back, viewport.end - 1)
    (result is some(span) and span.has(pixel))
      == (first <= last and hidden.has(first) and hidden.has(last))
  }

  blind = try hidden.intersection(viewport)
  contents = viewport.widened(back, forward)

  // A pixel can get out by an end of the blind part only if some of the viewport lies beyond it.
  start: Int = if blind.start == viewport.start { contents.start } else { blind.start + forward }
  end: Int = if blind.end == viewport.end { contents.end } else { blind.end - back }
  if start < end { Span { start, end } } else { none }
}

// The upper node is in a scroller that has a stop at which the text can be read.
pub spec fn is_readable_at_a_stop(layout: Layout, text: Size, layer: Int, upper: Int) -> Bool {
  opaque

  any scroller in 1..layout.layers.size {
    is_outermost(layout, scroller, layer, upper)
      and any stop: Stop { is_readable(layout, text, scroller, stop) }
  }
}

// Each pixel of the text that can show can be scrolled into view, under nothing that the scroller
// shows at this stop.
spec fn is_readable(layout: Layout, text: Size, scroller: Int, stop: Stop) -> Bool {
  layout.is_valid()
    and text < layout.nodes.size
    and 0 < scroller < layout.layers.size
    and every pixel: Pixel {
      not layout.nodes[text].frame.has(pixel.x, pixel.y) or any x: Int {
        any y: Int {
          can_appear(layout, text, pixel, layout.layers[scroller].outer, x, y)
            and pixel_of(text).is_clear_of(layout, scroller, stop, x, y)
        }
      }
    }
}

fn pixel_of(text: Size) -> Subject {
  Subject { node: text, size: Dimensions { width: 1, height: 1 }, first_above: text }
}

// Many of a scroller's boxes may be over one text, so this keeps the answer for each text and
// scroller.
pub type Readings { answers: Map<(Size, Size), Bool> }

pub fn Readings.new() -> Readings { Readings { answers: Map() } }

pub spec fn Readings.are_of(self, layout: Layout) -> Bool {
  every key, answer in @answers {
    answer == any stop: Stop { is_readable(layout, key.0, key.1, stop) }
  }
}

pub fn Readings.can_read(
  edit self,
  layout: Layout,
  text: Size,
  layer: Size,
  upper: Size,
  edit cache: StopCache,
) -> Bool {
  proved require layout.is_valid(), @are_of(layout), cache.is_of(layout), layer < layout.layers.size
  proved require text < layout.nodes.size, upper < layout.nodes.size
  proved require layout.layers[layer].has(text), layout.layers[layer].has(upper)

  claim @are_of(layout) and cache.is_of(layout)
  claim result == is_readable_at_a_stop(layout, text, layer, upper)

  if layout.nodes[upper].layer == layer { return false }
  scroller = outermost(layout, layer, upper)
  if @answers.get((text, scroller)) is some(answer) { return answer }

  answer = has_readable_stop(layout, text, scroller, edit cache)
  @answers[(text, scroller)] = answer
  answer
}

fn has_readable_stop(layout: Layout, text: Size, scroller: Size, edit cache: StopCache) -> Bool {
  proved require layout.is_valid(), cache.is_of(layout), 0 < scroller < layout.layers.size
  proved require text < layout.nodes.size, layout.layers[layout.layers[scroller].outer].has(text)

  claim cache.is_of(layout)
    and result == any stop: Stop { is_readable(layout, text, scroller, stop) }

  frame = layout.nodes[text].frame
  sweep = Sweep(layout, text, layout.layers[scroller].outer)
  for at, stop in Stop.all {
    invariant every done in 0..at { not is_readable(layout, text, scroller, Stop.all[done]) }

    clear = cache.clear_places(layout, pixel_of(text), scroller, stop, [sweep.area])
    is_read = sweeps.can_all_shift_to(clear, frame, sweep.range)
    prove is_read == is_readable(layout, text, scroller, stop) by {
      sweeping(layout, text, scroller, stop, sweep, clear)
    }

    if is_read { return true }
  }

  prove every stop: Stop { Stop.all.has(stop) }
  false
}

// `clear` has the places in the sweep's area that are under nothing at this stop.
proof fn sweeping(
  layout: Layout,
  text: Size,
  scroller: Int,
  stop: Stop,
  sweep: Sweep,
  clear: [Rect],
) {
  require layout.is_valid(), text < layout.nodes.size, 0 < scroller < layout.layers.size
  require sweep.is_of(layout, text, layout.layers[scroller].outer)
  require every x: Int {
    every y: Int {
      has_place(clear, x, y)
        == (sweep.area.has(x, y) and pixel_of(text).is_clear_of(layout, scroller, stop, x, y))
    }
  }

  claim is_readable(layout, text, scroller, stop) == every pixel: Pixel {
    not layout.nodes[text].frame.has(pixel.x, pixel.y)
      or sweeps.can_shift_to_one(clear, pixel, sweep.range)
  }
}
