// Finds the pairs of nodes that are near enough to need judging.
//
// Scrolling moves everything in a layer together, so two nodes are compared in the innermost layer
// that has them both. The layers are searched from the inside out. Once one is finished, its nodes'
// footprints are changed in place to how they look from outside it, where they can travel.

import masks
import ./boxes { Bits, Block, Boxes, Row, lanes, lanes_between }
import ./footprint { Footprint, Travel }
import ./geometry { Length, Span, max_coordinate }
import ./layout { Layer, Node, display }
import ./rules

// A length in a lane.
type Distance = i32 where 0 <= it <= 2 * max_coordinate
type Distances = [Distance; lanes]

// What a block's edges don't say about its nodes.
type Details {
  width: Distances = [0; lanes],
  height: Distances = [0; lanes],
  // Two nodes can only be at fault if their spacing is less than both of their margins.
  margin: Distances = [0; lanes],
  // A mask of the nodes that can be at fault with a node above them.
  subjects: u64 = 0,
}

pub type Footprints { cores: Boxes, details: List<Details>, max_margin: Distance }

// `shown` has the nodes' rectangles.
pub simd fn Footprints.new(nodes: [Node], take shown: Boxes, control_margin: Length) -> Footprints {
  max_margin = i32(control_margin)
  var details = List.filled(shown.blocks.size, Details {})
  for at, edit detail in details {
    // An unused lane's edges are the wrong way round, and it's given no size.
    block = shown.blocks[at]
    for lane in 0..lanes {
      detail.width[lane] = max(block.right[lane] - block.left[lane], 0)
    }

    for lane in 0..lanes {
      detail.height[lane] = max(block.bottom[lane] - block.top[lane], 0)
    }

    part = nodes[at * lanes..]
    for lane in 0..min(part.size, lanes) {
      role = part[lane].element.role
      detail.margin[lane] = if role.is_control { max_margin } else { 0 }
      detail.subjects |= u64(Int(rules.needs_room(role))) << lane
    }
  }

  Footprints { cores: shown, details, max_margin }
}

// A node's footprint in the layer that's being searched.
pub fn Footprints.of(self, node: Size) -> Footprint {
  (at, lane) = (node / lanes, node % lanes)
  core = @cores.blocks[at].edges(lane)
  Footprint {
    x: travel(core.left, core.right, @details[at].width[lane]),
    y: travel(core.top, core.bottom, @details[at].height[lane]),
  }
}

fn travel(max_start: Int, min_end: Int, size: Int) -> Travel {
  Travel { min_start: min_end - size, max_start, size }
}

// Two nodes that may be at fault.
pub data Suspects { lower: Size, upper: Size }

// The nodes from `start` up to `end`, which are to be compared with the rest of their layer from
// `first_rival` on.
type Run { start: Size, end: Size, first_rival: Size }

// Passes each layer's suspects to `judge`, a batch at a time. A lower node's uppers come in order.
pub fn Footprints.search(edit self, layers: [Layer], judge: fn(Footprints, Size, [Suspects])) {
  // `finished` has the layers whose outer layers aren't, with the first to be drawn on top.
  var finished = List<Size>(), runs = List<Run>(), suspects = List<Suspects>()
  for index, layer in reverse layers {
    runs.clear()
    var start = layer.start
    while finished.last() is some(last) and layers[last].outer == index {
      decreases finished.size

      inner = layers[last]
      finished.pop()
      runs.push(Run { start, end: inner.start, first_rival: start })
      runs.push(Run { start: inner.start, end: inner.end, first_rival: inner.end })
      start = inner.end
    }

    runs.push(Run { start, end: layer.end, first_rival: start })
    for run in runs {
      if run.first_rival == layer.end { continue }
      for at in run.start / lanes..run.end.ceil_div(lanes) {
        @find_suspects(at, run, layer.end, edit suspects)
        if not suspects.is_empty() { judge(self, index, suspects) }
      }
    }

    if index != display { @see_from_outside(layer) }
    finished.push(index)
  }
}

// Replaces `suspects` with the pairs whose lower nodes are in both a block and a run. Each rival
// that's near the block is measured against all of it at once.
simd fn Footprints.find_suspects(
  self,
  at: Size,
  run: Run,
  layer_end: Size,
  edit suspects: List<Suspects>,
) {
  suspects.clear()
  first = at * lanes
  (block, margins) = (@cores.blocks[at], @details[at].margin)
  subjects = @details[at].subjects & lanes_between(run.start - first, run.end - first)
  if subjects == 0 { return }

  hull = block.only(subjects).hull()
  start = max(run.first_rival, first + 1)
  for other_at in @cores.near_blocks(hull, @max_margin, start / lanes, layer_end.ceil_div(lanes)) {
    spec done = _rest.done

    decreases layer_end - done

    other_first = other_at * lanes
    (other, other_margins) = (@cores.blocks[other_at], @details[other_at].margin)
    from_hull = other.clearances(hull)
    rivals = u64(masks.bitmask_x16(lane => from_hull[lane] < other_margins[lane]))
    for rival in Bits(rivals & lanes_between(start - other_first, layer_end - other_first)) {
      upper = other_first + rival
      gaps = block.clearances(other.edges(rival))
      near = u64(masks.bitmask_x16(lane => gaps[lane] < min(margins[lane], other_margins[rival])))
      for lane in Bits(near & subjects & lanes_between(0, upper - first)) {
        suspects.push(Suspects { lower: first + lane, upper })
      }
    }
  }
}

simd fn Footprints.see_from_outside(edit self, layer: Layer) {
  (viewport, scroll) = (layer.viewport, layer.scroll)
  for at in layer.start / lanes..layer.end.ceil_div(lanes) {
    inside = lanes_between(layer.start - at * lanes, layer.end - at * lanes)
    var block = copy @cores.blocks[at]
    edit detail = @details[at]
    scroll_axis(
      edit block.left,
      edit block.right,
      edit detail.width,
      inside,
      viewport.x,
      scroll.left,
      scroll.right,
    )
    scroll_axis(
      edit block.top,
      edit block.bottom,
      edit detail.height,
      inside,
      viewport.y,
      scroll.up,
      scroll.down,
    )
    @cores.replace(at, block)
  }
}

// `Travel.scrolled`, for the lanes in a mask. An edge moves by no more than the room that it has,
// which is the difference of two coordinates, so nothing overflows.
inline fn scroll_axis(
  edit max_start: Row,
  edit min_end: Row,
  edit size: Distances,
  mask: u64,
  viewport: Span,
  back: Length,
  forward: Length,
) {
  (start, end) = (i32(viewport.start), i32(viewport.end))
  for lane in 0..lanes {
    is_inside = boxes.has_lane(mask, lane)
    new_size = min(size[lane], end - start)
    later = min(i32(back), end - new_size - max_start[lane])
    earlier = min(i32(forward), min_end[lane] - (start + new_size))
    size[lane] = if is_inside { new_size } else { size[lane] }
    max_start[lane] = if is_inside { max_start[lane] + later } else { max_start[lane] }
    min_end[lane] = if is_inside { min_end[lane] - earlier } else { min_end[lane] }
  }
}
