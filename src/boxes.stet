// Boxes in blocks of 16, so that one vector instruction works on a whole block.

import masks { Lane16 }
import ./geometry { Rect, Span, max_coordinate }

pub const lanes = 16

// A coordinate in a lane. The difference of two fits in a lane too.
pub type Edge = i32 where -max_coordinate <= it <= max_coordinate
pub type Row = [Edge; lanes]

// A box that can travel has the edges of its core: the last places where it can start, and the
// first where it can end. Those may be the wrong way round.
pub data Edges { left: Edge, top: Edge, right: Edge, bottom: Edge }

pub fn Edges.new(rect: Rect) -> Edges {
  Edges {
    left: i32(rect.x.start),
    top: i32(rect.y.start),
    right: i32(rect.x.end),
    bottom: i32(rect.y.end),
  }
}

// How far two boxes can get from each other, which is negative if they always overlap.
pub spec fn clearance(a: Edges, b: Edges) -> Int {
  max(max(a.left - b.right, b.left - a.right), max(a.top - b.bottom, b.top - a.bottom))
}

pub spec fn Edges.encloses(self, inner: Edges) -> Bool {
  @left <= inner.left and @top <= inner.top and inner.right <= @right and inner.bottom <= @bottom
}

// An unused lane is as far away as a box can be.
pub const unused = Edges {
  left: max_coordinate,
  top: max_coordinate,
  right: -max_coordinate,
  bottom: -max_coordinate,
}

pub data Block {
  left: Row = [unused.left; lanes],
  top: Row = [unused.top; lanes],
  right: Row = [unused.right; lanes],
  bottom: Row = [unused.bottom; lanes],
}

pub inline fn Block.edges(self, lane: Lane16) -> Edges {
  Edges { left: @left[lane], top: @top[lane], right: @right[lane], bottom: @bottom[lane] }
}

pub inline fn Block.put(edit self, lane: Lane16, box: Edges) {
  @left[lane] = box.left
  @top[lane] = box.top
  @right[lane] = box.right
  @bottom[lane] = box.bottom
}

// The block with every lane outside the mask unused.
pub inline fn Block.only(self, mask: u64) -> Block {
  claim every lane in 0..lanes {
    result.edges(lane) == if has_bit(mask, lane) { @edges(lane) } else { unused }
  }

  var block = Block {}
  for lane in 0..lanes {
    is_kept = has_lane(mask, lane)
    block.left[lane] = if is_kept { @left[lane] } else { block.left[lane] }
    block.top[lane] = if is_kept { @top[lane] } else { block.top[lane] }
    block.right[lane] = if is_kept { @right[lane] } else { block.right[lane] }
    block.bottom[lane] = if is_kept { @bottom[lane] } else { block.bottom[lane] }
  }

  block
}

// Whatever is near one of the block's boxes is at least as near to this.
pub inline fn Block.hull(self) -> Edges {
  claim every lane in 0..lanes { result.encloses(@edges(lane)) }

  var hull = @edges(0)
  for lane in 0..lanes { hull.left = min(hull.left, @left[lane]) }
  for lane in 0..lanes { hull.top = min(hull.top, @top[lane]) }
  for lane in 0..lanes { hull.right = max(hull.right, @right[lane]) }
  for lane in 0..lanes { hull.bottom = max(hull.bottom, @bottom[lane]) }
  hull
}

pub inline fn Block.clearances(self, box: Edges) -> [i32; lanes] {
  claim every lane in 0..lanes { result[lane] == clearance(@edges(lane), box) }

  var row = [i32(0); lanes]
  for lane in 0..lanes {
    x = max(box.left - @right[lane], @left[lane] - box.right)
    y = max(box.top - @bottom[lane], @top[lane] - box.bottom)
    row[lane] = max(x, y)
  }

  row
}

pub inline fn Block.near_lanes(self, box: Edges, max_gap: i32) -> u64 {
  claim every lane in 0..64 {
    has_bit(result, lane) == (lane < lanes and clearance(@edges(lane), box) <= max_gap)
  }

  row = @clearances(box)
  u64(masks.bitmask_x16(lane => row[lane] <= max_gap))
}

// A mask of the lanes from `start` up to `end`, either of which may be outside the block.
pub inline fn lanes_between(start: Int, end: Int) -> u64 {
  claim every lane in 0..64 {
    has_bit(result, lane) == (lane < lanes and start <= lane < end)
  }

  ((u64(1) << end.clamp(0, lanes)) - 1) & ~((u64(1) << start.clamp(0, lanes)) - 1)
}

pub inline fn has_lane(mask: u64, lane: Lane16) -> Bool {
  claim result == has_bit(mask, lane)

  u32.wrap(mask) & (u32(1) << lane) != 0
}

pub inline fn each_lane(mask: u64, visit: fn(Lane16)) {
  var rest = mask & 0xffff
  while rest != 0 {
    decreases rest

    visit(masks.first_set_bit(rest))
    rest = masks.clear_first_set_bit(rest)
  }
}

// Each lane of `hulls` encloses a whole block, so one test can rule out 256 boxes. Boxes that are
// drawn one after another are usually near each other, which keeps those hulls tight.
pub type Boxes { pub readonly blocks: List<Block> = [], hulls: List<Block> = [] }

pub fn Boxes.new() -> Boxes { Boxes {} }

// Replaces the boxes with those of the items.
pub inline fn Boxes.fill<T: Any>(edit self, items: [T], edges: fn(T) -> Edges) {
  @blocks.clear()
  @blocks.grow_to(items.size.ceil_div(lanes), Block {})
  @hulls.clear()
  @hulls.grow_to(@blocks.size.ceil_div(lanes), Block {})
  for at, edit block in @blocks {
    part = items[at * lanes..]
    for lane in 0..min(part.size, lanes) { block.put(lane, edges(part[lane])) }
  }

  for at, block in @blocks { @hulls[at / lanes].put(at % lanes, block.hull()) }
}

pub inline fn Boxes.replace(edit self, at: Size, block: Block) {
  @blocks[at] = block
  @hulls[at / lanes].put(at % lanes, block.hull())
}

// One of the boxes, which has to be in use and unable to travel.
pub fn Boxes.rect(self, index: Size) -> Rect {
  box = @blocks[index / lanes].edges(index % lanes)
  Rect { x: Span { start: box.left, end: box.right }, y: Span { start: box.top, end: box.bottom } }
}

pub inline fn Boxes.hull(self, at: Size) -> Edges { @hulls[at / lanes].edges(at % lanes) }

// Visits in order the blocks from `start` up to `end` that may have a box within `max_gap` of
// `box`.
pub inline fn Boxes.each_near_block(
  self,
  box: Edges,
  max_gap: i32,
  start: Size,
  end: Size,
  visit: fn(Size),
) {
  for group in start / lanes..end.ceil_div(lanes) {
    near = @hulls[group].near_lanes(box, max_gap)
    if near == 0 { continue }

    first = group * lanes
    each_lane(near & lanes_between(start - first, end - first), lane => visit(first + lane))
  }
}

// Replaces `found` with the boxes from `start` up to `end` that overlap `box`, in order.
pub simd fn Boxes.find_overlapping(
  self,
  box: Edges,
  start: Size,
  end: Size,
  edit found: List<Size>,
) {
  found.clear()
  @each_near_block(box, -1, start / lanes, end.ceil_div(lanes), at => {
    first = at * lanes
    overlapping = @blocks[at].near_lanes(box, -1) & lanes_between(start - first, end - first)
    each_lane(overlapping, lane => found.push(first + lane))
  })
}

// Cuts the boxes from `start` up to `end` down to a window. One that's outside it becomes unused.
pub simd fn Boxes.clip(edit self, start: Size, end: Size, window: Edges) {
  for at in start / lanes..end.ceil_div(lanes) {
    chosen = lanes_between(start - at * lanes, end - at * lanes)
    outside = chosen & ~@blocks[at].near_lanes(window, -1)
    var block = copy @blocks[at]
    for lane in 0..lanes {
      is_chosen = has_lane(chosen, lane)
      block.left[lane] = if is_chosen {
        max(block.left[lane], window.left)
      } else {
        block.left[lane]
      }

      block.top[lane] = if is_chosen { max(block.top[lane], window.top) } else { block.top[lane] }
      block.right[lane] = if is_chosen {
        min(block.right[lane], window.right)
      } else {
        block.right[lane]
      }

      block.bottom[lane] = if is_chosen {
        min(block.bottom[lane], window.bottom)
      } else {
        block.bottom[lane]
      }
    }

    @replace(at, block.only(~outside))
  }
}
