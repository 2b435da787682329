// Measures one box against all the others with vector instructions.

import masks
import ./footprint { Footprint, Travel }
import ./geometry { Length, Spacing, max_coordinate }

const lanes = 16

type Row = [i32; lanes]

// One axis of 16 boxes, with a box in each lane. An unused lane is as far away as a box can be.
type Axis {
  max_start: Row = [i32(max_coordinate); lanes],
  min_end: Row = [i32(-max_coordinate); lanes],
  size: Row = [i32(0); lanes],
}

type Block { x: Axis = Axis {}, y: Axis = Axis {} }

// Each lane of `bounds` encloses a whole block, so one test can rule out 256 boxes. Boxes that are
// drawn one after another are usually near each other, which keeps those bounds tight.
pub type Scanner { size: Size, blocks: List<Block>, bounds: List<Block> }

pub data Neighbor { index: Size, spacing: Spacing }

pub fn Scanner.new(boxes: [Footprint]) -> Scanner {
  var blocks = List.filled(boxes.size.ceil_div(lanes), Block {})
  var bounds = List.filled(blocks.size.ceil_div(lanes), Block {})
  for index, box in boxes {
    at = index / lanes
    blocks[at].enclose(index % lanes, box)
    bounds[at / lanes].enclose(at % lanes, box)
  }

  Scanner { size: boxes.size, blocks, bounds }
}

fn Block.enclose(edit self, lane: masks.Lane16, box: Footprint) {
  @x.enclose(lane, box.x)
  @y.enclose(lane, box.y)
}

fn Axis.enclose(edit self, lane: masks.Lane16, travel: Travel) {
  @max_start[lane] = min(@max_start[lane], i32(travel.max_start))
  @min_end[lane] = max(@min_end[lane], i32(travel.min_end()))
  @size[lane] = max(@size[lane], i32(travel.size))
}

// Replaces `found` with the boxes, from index `first` on and in order, that scrolling can't put
// more than `max_gap` away from `box`.
pub simd fn Scanner.find_neighbors(
  self,
  box: Footprint,
  first: Size,
  max_gap: Length,
  edit found: List<Neighbor>,
) {
  found.clear()
  limit = i32(max_gap)
  first_block = first / lanes
  for group in first_block / lanes..@bounds.size {
    var near_blocks = @bounds[group].near_lanes(box, limit)
      & lanes_between(first_block - group * lanes, @blocks.size - group * lanes)
    while near_blocks != 0 {
      at = group * lanes + masks.first_set_bit(near_blocks)
      near_blocks = masks.clear_first_set_bit(near_blocks)

      block = @blocks[at]
      var near =
        block.near_lanes(box, limit) & lanes_between(first - at * lanes, @size - at * lanes)
      if near == 0 { continue }

      x = block.x.spacings(box.x)
      y = block.y.spacings(box.y)
      while near != 0 {
        lane = masks.first_set_bit(near)
        near = masks.clear_first_set_bit(near)
        found.push(Neighbor {
          index: at * lanes + lane,
          spacing: Spacing { x: x[lane], y: y[lane] },
        })
      }
    }
  }
}

// A mask of the lanes from `start` up to `end`, either of which may be outside the block.
inline fn lanes_between(start: Int, end: Int) -> u64 {
  ((u64(1) << end.clamp(0, lanes)) - 1) & ~((u64(1) << start.clamp(0, lanes)) - 1)
}

inline fn Block.near_lanes(self, box: Footprint, limit: i32) -> u64 {
  x = @x.clearances(box.x)
  y = @y.clearances(box.y)
  u64(masks.bitmask_x16(lane => max(x[lane], y[lane]) <= limit))
}

// How far each lane's box can get from the given one. The subtractions never wrap, since both sides
// are coordinates.
inline fn Axis.clearances(self, travel: Travel) -> Row {
  max_start = i32(travel.max_start)
  min_end = i32(travel.min_end())
  var row: Row = [0; lanes]
  for lane in 0..lanes {
    row[lane] = max(max_start -% @min_end[lane], @max_start[lane] -% min_end)
  }

  row
}

// Two boxes can't share more pixels than the smaller one has.
inline fn Axis.spacings(self, travel: Travel) -> Row {
  size = i32(travel.size)
  var row = @clearances(travel)
  for lane in 0..lanes { row[lane] = max(row[lane], 0 -% min(size, @size[lane])) }
  row
}
