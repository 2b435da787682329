// Boxes in blocks of 16, so that one vector instruction works on a whole block.

import masks { Lane16, Lane64 }
import ./geometry { Rect, Span, max_coordinate }

pub const lanes = 16

// A coordinate in a lane. The difference of two fits in a lane too.
pub type Edge = i32 where -max_coordinate <= it <= max_coordinate
pub type Row = [Edge; lanes]

// A box that can travel has the edges of its core: the last places where it can start, and the
// first where it can end. Those may be the wrong way round.
pub data Edges { left: Edge, top: Edge, right: Edge, bottom: Edge }

pub fn Edges.new(rect: Rect) -> Edges {
  Edges {
    left: i32(rect.x.start),
    top: i32(rect.y.start),
    right: i32(rect.x.end),
    bottom: i32(rect.y.end),
  }
}

// How far two boxes can get from each other, which is negative if they always overlap.
pub spec fn clearance(a: Edges, b: Edges) -> Int {
  max(max(a.left - b.right, b.left - a.right), max(a.top - b.bottom, b.top - a.bottom))
}

pub spec fn Edges.encloses(self, inner: Edges) -> Bool {
  @left <= inner.left and @top <= inner.top and inner.right <= @right and inner.bottom <= @bottom
}

// An unused lane is as far away as a box can be.
pub const unused = Edges {
  left: max_coordinate,
  top: max_coordinate,
  right: -max_coordinate,
  bottom: -max_coordinate,
}

pub data Block {
  left: Row = [unused.left; lanes],
  top: Row = [unused.top; lanes],
  right: Row = [unused.right; lanes],
  bottom: Row = [unused.bottom; lanes],
}

pub inline fn Block.edges(self, lane: Lane16) -> Edges {
  Edges { left: @left[lane], top: @top[lane], right: @right[lane], bottom: @bottom[lane] }
}

pub inline fn Block.put(edit self, lane: Lane16, box: Edges) {
  @left[lane] = box.left
  @top[lane] = box.top
  @right[lane] = box.right
  @bottom[lane] = box.bottom
}

// The block with every lane outside the mask unused.
pub inline fn Block.only(self, mask: u64) -> Block {
  claim every lane in 0..lanes {
    result.edges(lane) == if has_bit(mask, lane) { @edges(lane) } else { unused }
  }

  var block = Block {}
  for lane in 0..lanes {
    is_kept = has_lane(mask, lane)
    block.left[lane] = if is_kept { @left[lane] } else { block.left[lane] }
    block.top[lane] = if is_kept { @top[lane] } else { block.top[lane] }
    block.right[lane] = if is_kept { @right[lane] } else { block.right[lane] }
    block.bottom[lane] = if is_kept { @bottom[lane] } else { block.bottom[lane] }
  }

  block
}

// Whatever is near one of the block's boxes is at least as near to this.
pub inline fn Block.hull(self) -> Edges {
  claim every lane in 0..lanes { result.encloses(@edges(lane)) }

  var hull = @edges(0)
  for lane in 0..lanes { hull.left = min(hull.left, @left[lane]) }
  for lane in 0..lanes { hull.top = min(hull.top, @top[lane]) }
  for lane in 0..lanes { hull.right = max(hull.right, @right[lane]) }
  for lane in 0..lanes { hull.bottom = max(hull.bottom, @bottom[lane]) }
  hull
}

pub inline fn Block.clearances(self, box: Edges) -> [i32; lanes] {
  claim every lane in 0..lanes { result[lane] == clearance(@edges(lane), box) }

  var row = [i32(0); lanes]
  for lane in 0..lanes {
    x = max(box.left - @right[lane], @left[lane] - box.right)
    y = max(box.top - @bottom[lane], @top[lane] - box.bottom)
    row[lane] = max(x, y)
  }

  row
}

pub inline fn Block.near_lanes(self, box: Edges, max_gap: i32) -> u64 {
  claim every lane in 0..64 {
    has_bit(result, lane) == (lane < lanes and clearance(@edges(lane), box) <= max_gap)
  }

  row = @clearances(box)
  u64(masks.bitmask_x16(lane => row[lane] <= max_gap))
}

// A mask of the lanes from `start` up to `end`, either of which may be outside the block.
pub inline fn lanes_between(start: Int, end: Int) -> u64 {
  claim every lane in 0..64 {
    has_bit(result, lane) == (lane < lanes and start <= lane < end)
  }

  ((u64(1) << end.clamp(0, lanes)) - 1) & ~((u64(1) << start.clamp(0, lanes)) - 1)
}

pub inline fn has_lane(mask: u64, lane: Lane16) -> Bool {
  claim result == has_bit(mask, lane)

  u32.wrap(mask) & (u32(1) << lane) != 0
}

// The set bits of a mask, from the lowest up. Those below `done` have been visited.
pub type Bits { rest: u64, pub readonly mask: ProofOnly<u64>, pub readonly done: ProofOnly<Size> }
  claim every bit in 0..64 {
    has_bit(@rest, bit) == (@done <= bit and has_bit(@mask, bit))
  }

pub inline fn Bits.new(mask: u64) -> Bits {
  Bits { rest: mask, mask: proof_only(mask), done: proof_only(0) }
}

pub Bits is Iterator {
  inline fn next(edit self) -> Lane64? {
    claim @mask == old @mask
    claim if result is some(bit) {
      old @done <= bit and @done == bit + 1 and has_bit(@mask, bit)
    } else {
      @done == old @done
    }

    claim every bit in old @done..(result else 64) { not has_bit(@mask, bit) }

    if @rest == 0 { return none }
    bit = masks.first_set_bit(@rest)
    @rest = masks.clear_first_set_bit(@rest)
    @done = proof_only(bit + 1)
    bit
  }
}

// Each lane of `hulls` encloses a whole block, so one test can rule out 256 boxes. Boxes that are
// drawn one after another are usually near each other, which keeps those hulls tight.
pub type Boxes { pub readonly blocks: List<Block> = [], hulls: List<Block> = [] }
  claim @hulls.size == @blocks.size.ceil_div(lanes)
  claim every index in 0..@blocks.size * lanes {
    box_at(@hulls, index / lanes).encloses(box_at(@blocks, index))
  }

spec fn box_at(blocks: [Block], index: Int) -> Edges {
  if 0 <= index < blocks.size * lanes { blocks[index / lanes].edges(index % lanes) } else { unused }
}

pub spec fn Boxes.box(self, index: Int) -> Edges { box_at(@blocks, index) }

pub fn Boxes.new() -> Boxes { Boxes {} }

// Replaces the boxes with those of the items.
pub inline fn Boxes.fill<T: Any>(edit self, items: [T], edges: fn(T) -> Edges) {
  claim @blocks.size == items.size.ceil_div(lanes)
  claim every index, item in items { @box(index) == edges(item) }

  @blocks.clear()
  @blocks.grow_to(items.size.ceil_div(lanes), Block {})
  @hulls.clear()
  @hulls.grow_to(@blocks.size.ceil_div(lanes), Block {})
  for at, edit block in @blocks {
    part = items[at * lanes..]
    for lane in 0..min(part.size, lanes) { block.put(lane, edges(part[lane])) }
  }

  for at, block in @blocks { @hulls[at / lanes].put(at % lanes, block.hull()) }
}

pub inline fn Boxes.replace(edit self, at: Size, block: Block) {
  require at < @blocks.size

  claim @blocks == (old @blocks).with_item_at(at, block)

  @blocks[at] = block
  @hulls[at / lanes].put(at % lanes, block.hull())
}

// One of the boxes, which has to be in use and unable to travel.
pub fn Boxes.rect(self, index: Size) -> Rect {
  proved require index < @blocks.size * lanes
  proved require @box(index).left <= @box(index).right and @box(index).top <= @box(index).bottom

  claim Edges(result) == @box(index)

  box = @blocks[index / lanes].edges(index % lanes)
  Rect { x: Span { start: box.left, end: box.right }, y: Span { start: box.top, end: box.bottom } }
}

// Whether some of a box is outside a window. An unused one never is.
pub fn Boxes.sticks_out(self, index: Size, window: Edges) -> Bool {
  proved require index < @blocks.size * lanes

  claim result == not window.encloses(@box(index))

  Edges { left, top, right, bottom } = @blocks[index / lanes].edges(index % lanes)
  left < window.left or top < window.top or right > window.right or bottom > window.bottom
}

pub inline fn Boxes.hull(self, at: Size) -> Edges {
  require at < @blocks.size

  claim every index in at * lanes..(at + 1) * lanes { result.encloses(@box(index)) }

  @hulls[at / lanes].edges(at % lanes)
}

// Lists in order the blocks from `start` up to `end` that may have a box within `max_gap` of `box`.
pub inline fn Boxes.near_blocks(
  self,
  box: Edges,
  max_gap: i32,
  start: Size,
  end: Size,
) -> NearBlocks {
  require end <= @blocks.size

  claim result.is_for(self, box, max_gap, end) and result.done == start

  NearBlocks {
    boxes: self,
    box,
    max_gap,
    start,
    end,
    next_group: start - start % lanes,
    near: 0,
    done: proof_only(start),
  }
}

// The blocks before `done` have been listed or ruled out. `near` has the lanes that are left of the
// group before the one that starts at the block `next_group`.
pub type NearBlocks {
  boxes: read Boxes,
  box: Edges,
  max_gap: i32,
  start: Size,
  pub readonly end: Size,
  pub readonly next_group: Size,
  pub readonly near: u64,
  pub readonly done: ProofOnly<Size>,
}
  claim @end <= @boxes.blocks.size and @start <= @done
  claim @next_group % lanes == 0 and (@done == @start or @done <= @next_group)
  claim every lane in 0..64 {
    if has_bit(@near, lane) { lane < lanes and @done <= @next_group - lanes + lane < @end }
  }
  claim every at in @done..min(@next_group, @end) {
    clearance(box_at(@boxes.hulls, at), @box) > @max_gap
      or has_bit(@near, at - (@next_group - lanes))
  }

pub spec fn NearBlocks.is_for(self, boxes: Boxes, box: Edges, max_gap: Int, end: Int) -> Bool {
  identical(@boxes, boxes) and @box == box and @max_gap == max_gap and @end == end
}

pub NearBlocks is Iterator {
  inline fn next(edit self) -> Int? {
    claim @is_for(old @boxes, old @box, old @max_gap, old @end)
    claim if result is some(at) {
      old @done <= at < @end and @done == at + 1
    } else {
      @done == old @done
    }

    // No block is skipped if it has a box that's near.
    claim every index in (old @done) * lanes..(result else @end) * lanes {
      clearance(@boxes.box(index), @box) > @max_gap
    }

    while @near == 0 {
      decreases @end - @next_group + lanes

      first = @next_group
      if first >= @end { return none }
      near = @boxes.hulls[first / lanes].near_lanes(@box, @max_gap)
      if near != 0 { @near = near & lanes_between(@start - first, @end - first) }
      @next_group += lanes
    }

    at = @next_group - lanes + masks.first_set_bit(@near)
    @near = masks.clear_first_set_bit(@near)
    @done = proof_only(at + 1)
    at
  }
}

// Replaces `found` with the boxes from `start` up to `end` that overlap `box`, in order.
pub simd fn Boxes.find_overlapping(
  self,
  box: Edges,
  start: Size,
  end: Size,
  edit found: List<Size>,
) {
  require end <= @blocks.size * lanes

  claim every index in found { start <= index < end and clearance(@box(index), box) < 0 }
  claim every index in start..end { clearance(@box(index), box) >= 0 or found.has(index) }

  found.clear()
  var blocks = @near_blocks(box, -1, start / lanes, end.ceil_div(lanes))
  while blocks.next() is some(at) {
    spec done = blocks.done

    invariant every index in found { start <= index < end and clearance(@box(index), box) < 0 }
    invariant every index in start..min(done * lanes, end) {
      clearance(@box(index), box) >= 0 or found.has(index)
    }

    decreases (max(blocks.end - blocks.next_group, 0), blocks.near)

    first = at * lanes
    overlapping = @blocks[at].near_lanes(box, -1) & lanes_between(start - first, end - first)
    for lane in Bits(overlapping) {
      invariant every index in start..min(first + min(_rest.done, lanes), end) {
        clearance(@box(index), box) >= 0 or found.has(index)
      }

      found.push(first + lane)
    }
  }
}

const group_size = lanes * lanes

// Boxes that no longer move, and may be searched once for each of them. Each of `groups` encloses
// 256, and those have hulls in turn, so one test can rule out 65,536.
pub type Index { pub readonly boxes: Boxes, groups: Boxes }
  claim @boxes.blocks.size <= @groups.blocks.size * group_size
  claim every index in 0..@boxes.blocks.size * lanes {
    @groups.box(index / group_size).encloses(@boxes.box(index))
  }

pub simd fn Index.new(take boxes: Boxes) -> Index {
  claim identical(result.boxes, boxes)

  var groups = Boxes()
  groups.fill(boxes.hulls, hulls => hulls.hull())
  Index { boxes, groups }
}

// Replaces `found` with the boxes from `start` up to `end` that overlap `box`, in order.
pub fn Index.find_overlapping(self, box: Edges, start: Size, end: Size, edit found: List<Size>) {
  proved require end <= @boxes.blocks.size * lanes

  claim every index in found {
    start <= index < end and clearance(@boxes.box(index), box) < 0
  }

  claim every index in start..end { clearance(@boxes.box(index), box) >= 0 or found.has(index) }

  if end - start <= lanes * group_size {
    return @boxes.find_overlapping(box, start, end, edit found)
  }

  var near = List<Size>(), part = List<Size>()
  @groups.find_overlapping(box, start / group_size, end.ceil_div(group_size), edit near)
  found.clear()
  for at, group in near {
    invariant every index in start..end {
      clearance(@boxes.box(index), box) >= 0
        or found.has(index)
        or any later in at..near.size { near[later] == index / group_size }
    }

    first = group * group_size
    @boxes.find_overlapping(box, max(start, first), min(end, first + group_size), edit part)
    found.extend(part)
  }
}

pub spec fn Edges.clipped(self, window: Edges) -> Edges {
  if clearance(self, window) >= 0 { return unused }
  Edges {
    left: max(@left, window.left),
    top: max(@top, window.top),
    right: min(@right, window.right),
    bottom: min(@bottom, window.bottom),
  }
}

// Cuts the boxes from `start` up to `end` down to a window. One that's outside it becomes unused.
pub simd fn Boxes.clip(edit self, start: Size, end: Size, window: Edges) {
  require start <= end <= @blocks.size * lanes

  claim @blocks.size == old @blocks.size
  claim every index in 0..@blocks.size * lanes {
    @box(index)
      == if start <= index < end {
        (old self).box(index).clipped(window)
      } else {
        (old self).box(index)
      }
  }

  for at in start / lanes..end.ceil_div(lanes) {
    invariant every index in 0..@blocks.size * lanes {
      box = (old self).box(index)
      @box(index) == if start <= index < min(end, at * lanes) { box.clipped(window) } else { box }
    }

    chosen = lanes_between(start - at * lanes, end - at * lanes)
    outside = chosen & ~@blocks[at].near_lanes(window, -1)
    var block = copy @blocks[at]
    for lane in 0..lanes {
      is_chosen = has_lane(chosen, lane)
      block.left[lane] = if is_chosen {
        max(block.left[lane], window.left)
      } else {
        block.left[lane]
      }

      block.top[lane] = if is_chosen { max(block.top[lane], window.top) } else { block.top[lane] }
      block.right[lane] = if is_chosen {
        min(block.right[lane], window.right)
      } else {
        block.right[lane]
      }

      block.bottom[lane] = if is_chosen {
        min(block.bottom[lane], window.bottom)
      } else {
        block.bottom[lane]
      }
    }

    @replace(at, block.only(~outside))
  }
}
