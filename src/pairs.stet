// Finds the rectangles that are close to each other, with vector instructions.

part proofs/pairs

import masks { Lane16, Lane64 }
import ./boxes { Bits, Block, Boxes, Edges, clearance, lanes, lanes_between }
import ./geometry { Length, Rect, Spacing, spacing }

// Two rectangles by their indexes, of which `first` is the lower.
pub data Pair { first: Size, second: Size, spacing: Spacing }

pub spec fn are_close(rects: [Rect], max_gap: Int, first: Int, second: Int) -> Bool {
  0 <= first < second < rects.size and spacing(rects[first], rects[second]).gap() <= max_gap
}

spec fn Pair.is_before(self, first: Int, second: Int) -> Bool {
  @first < first or (@first == first and @second < second)
}

// The list has each close pair that comes before the given one, in order, and nothing else.
spec fn is_listed_up_to(
  pairs: [Pair],
  rects: [Rect],
  max_gap: Int,
  first: Int,
  second: Int,
) -> Bool {
  (every pair in pairs {
    are_close(rects, max_gap, pair.first, pair.second)
      and pair.spacing == spacing(rects[pair.first], rects[pair.second])
      and pair.is_before(first, second)
  })
    and (every later, pair in pairs {
      every earlier in 0..later { pairs[earlier].is_before(pair.first, pair.second) }
    })
    and every a in 0..=first {
      every b in 0..rects.size {
        if (a < first or b < second) and are_close(rects, max_gap, a, b) {
          any pair in pairs { pair.first == a and pair.second == b }
        }
      }
    }
}

// A block is seldom near more than this many from itself on, and their lanes fit in one mask.
const sheet_blocks = 4
const columns = sheet_blocks * lanes

// The spacings of one block's boxes, a line for each, from those of a few blocks that are near it.
// The pairs are only listed once the sheet is full. How many a box has is hard to predict, and a
// wrong guess costs far less if the processor doesn't have to wait for the vectors to find it out.
type Sheet {
  // The index of each column's box.
  seconds: [Size; columns] = [0; columns],
  x: [[i32; columns]; lanes] = [[0; columns]; lanes],
  y: [[i32; columns]; lanes] = [[0; columns]; lanes],
  close: [u64; lanes] = [0; lanes],
}

type Column = Int where 0 <= it <= columns - lanes

// The spacings of one box from each of a block's, and a mask of those that are close.
data Measures { x: [i32; lanes], y: [i32; lanes], close: u64 }

inline fn measure(box: Edges, block: Block, max_gap: i32) -> Measures {
  claim every lane in 0..lanes {
    result.x[lane] == across(box, block.edges(lane))
      and result.y[lane] == down(box, block.edges(lane))
  }

  claim every lane in 0..64 {
    has_bit(result.close, lane) == (lane < lanes and max(result.x[lane], result.y[lane]) <= max_gap)
  }

  var x = [i32(0); lanes], y = [i32(0); lanes]
  for lane in 0..lanes {
    x[lane] = max(block.left[lane], box.left) - min(block.right[lane], box.right)
    y[lane] = max(block.top[lane], box.top) - min(block.bottom[lane], box.bottom)
  }

  Measures { x, y, close: u64(masks.bitmask_x16(lane => max(x[lane], y[lane]) <= max_gap)) }
}

// Measures one block against another, in the 16 columns from `start` on.
inline fn Sheet.add(edit self, start: Column, block: Block, other: Block, max_gap: i32) {
  proved require every line in 0..lanes {
    every column in start..columns { not has_bit(@close[line], column) }
  }

  claim @seconds == old @seconds
  claim every line in 0..lanes {
    every column in 0..columns {
      if start <= column < start + lanes {
        @shows(line, column, block.edges(line), other.edges(column - start), max_gap)
      } else {
        @is_same_at(old self, line, column)
      }
    }
  }

  for line in 0..lanes {
    measures = measure(block.edges(line), other, max_gap)
    put_lanes(edit @x[line], start, measures.x)
    put_lanes(edit @y[line], start, measures.y)
    @close[line] = with_lanes(@close[line], measures.close, start)
  }
}

inline fn put_lanes(edit line: [i32; columns], start: Column, row: [i32; lanes]) {
  claim every column in 0..columns {
    line[column]
      == if start <= column < start + lanes { row[column - start] } else { (old line)[column] }
  }

  for lane in 0..lanes { line[start + lane] = row[lane] }
}

// Adds a block's mask to a line's, from the column `start` on.
inline fn with_lanes(mask: u64, added: u64, start: Column) -> u64 {
  claim every column in 0..columns {
    has_bit(result, column) == (has_bit(mask, column) or has_bit(added, column - start))
  }

  mask | (added <<% start)
}

// `used` has the columns that hold a box. `overflowing` has the lines that may be close to a box
// in a block that didn't fit, and those blocks are from `overflow_start` on.
data Extent { used: u64 = 0, overflowing: u64 = 0, overflow_start: Size }

// Measures the block `at` against itself and the later blocks that are near it.
inline fn Sheet.fill(edit self, all: Boxes, rects: [Rect], at: Size, max_gap: i32) -> Extent {
  require at < all.blocks.size
  proved require has_boxes_of(all, rects), max_gap >= 0

  claim at < result.overflow_start
  claim @is_right(result, all, rects.size, max_gap, at)
  claim @is_full(result, rects, max_gap, at, all.blocks.size)

  (block, hull) = (all.blocks[at], all.hull(at))
  var extent = Extent { overflow_start: at }, filled = 0
  @close = [0; lanes]
  var blocks = all.near_blocks(hull, max_gap, at, all.blocks.size)
  while blocks.next() is some(other_at) {
    spec done = blocks.done

    invariant blocks.is_for(all, hull, max_gap, all.blocks.size)
    invariant 0 <= filled <= sheet_blocks and at <= extent.overflow_start <= done
    invariant (filled == 0) == (extent.overflow_start == at)
    invariant filled == sheet_blocks or extent.overflow_start == done
    invariant every column in filled * lanes..columns { not has_bit(extent.used, column) }
    invariant every line in 0..lanes {
      every column in filled * lanes..columns { not has_bit(@close[line], column) }
    }

    invariant @is_right(extent, all, rects.size, max_gap, at)
    invariant @is_full(extent, rects, max_gap, at, done)
    decreases (max(blocks.end - blocks.next_group, 0), blocks.near)

    // The block is near itself, so it comes first. Those that were skipped have no close box.
    prove clearance(all.box(at * lanes), hull) <= 0
    prove (filled == 0) == (other_at == at)
    prove every first in at * lanes..(at + 1) * lanes {
      every second in done * lanes..other_at * lanes {
        not are_close(rects, max_gap, first, second)
      }
    }

    if filled >= sheet_blocks {
      near = block.near_lanes(all.hull(other_at), max_gap)
      prove every first in at * lanes..(at + 1) * lanes {
        every second in other_at * lanes..(other_at + 1) * lanes {
          if are_close(rects, max_gap, first, second) { has_bit(near, first - at * lanes) }
        }
      }

      extent.overflowing = with_lanes(extent.overflowing, near, 0)
      continue
    }

    spec (earlier, earlier_used) = (self, extent.used)
    start = filled * lanes
    @add(start, block, all.blocks[other_at], max_gap)
    for lane in 0..lanes { @seconds[start + lane] = other_at * lanes + lane }
    prove every column in 0..start { @seconds[column] == earlier.seconds[column] }
    prove every column in start..start + lanes {
      @seconds[column] == other_at * lanes + column - start
    }

    extent.used = with_lanes(extent.used, lanes_between(0, rects.size - other_at * lanes), start)
    extent.overflow_start = other_at + 1
    filled += 1
    prove every second in other_at * lanes..min((other_at + 1) * lanes, rects.size) {
      column = start + second - other_at * lanes
      has_bit(extent.used, column) and @seconds[column] == second
    }

    prove every second in 0..min((other_at + 1) * lanes, rects.size) {
      if second >= other_at * lanes or earlier.has_column(earlier_used, second) {
        @has_column(extent.used, second)
      }
    }
  }

  extent
}

// Lists a box's pairs that are on the sheet.
inline fn Sheet.list(
  self,
  extent: Extent,
  first: Size,
  edit pairs: List<Pair>,
  all: Boxes,
  rects: [Rect],
  max_gap: i32,
) {
  proved require has_boxes_of(all, rects), max_gap >= 0, first < rects.size
  proved require @is_right(extent, all, rects.size, max_gap, first / lanes)
  proved require @is_full(extent, rects, max_gap, first / lanes, all.blocks.size)
  proved require is_listed_up_to(pairs, rects, max_gap, first, 0)

  claim is_listed_up_to(pairs, rects, max_gap, first, extent.overflow_start * lanes)

  // The block itself has the first columns, where only the later boxes count.
  line = first % lanes
  close = @close[line] & extent.used & (~u64(1) <<% line)
  prove every column in 0..columns {
    has_bit(close, column)
      == (has_bit(extent.used, column) and are_close(rects, max_gap, first, @seconds[column]))
  }

  spec var listed = 0
  for column in Bits(close) {
    spec done = _rest.done

    invariant _rest.mask == close and (done == 0 or has_bit(close, done - 1))
    invariant listed == if done == 0 { 0 } else { @seconds[done - 1] + 1 }
    invariant is_listed_up_to(pairs, rects, max_gap, first, listed)

    measured = Spacing { x: @x[line][column], y: @y[line][column] }
    pair = Pair { first, second: @seconds[column], spacing: measured }

    // The columns that were skipped have no close box.
    prove every second in listed..pair.second { not are_close(rects, max_gap, first, second) }
    proof one_more(pairs, rects, max_gap, listed, pair)
    spec listed = pair.second + 1
    pairs.push(pair)
  }
}

// Lists a box's pairs with the boxes of the blocks from `start` on.
inline fn list_overflow(
  first: Size,
  start: Size,
  edit pairs: List<Pair>,
  all: Boxes,
  rects: [Rect],
  max_gap: i32,
) {
  proved require has_boxes_of(all, rects), max_gap >= 0, first < rects.size, first < start * lanes
  proved require is_listed_up_to(pairs, rects, max_gap, first, start * lanes)

  claim is_listed_up_to(pairs, rects, max_gap, first + 1, 0)

  box = all.blocks[first / lanes].edges(first % lanes)
  var blocks = all.near_blocks(box, max_gap, start, all.blocks.size)
  while blocks.next() is some(at) {
    spec done = blocks.done

    invariant blocks.is_for(all, box, max_gap, all.blocks.size) and start <= done
    invariant is_listed_up_to(pairs, rects, max_gap, first, done * lanes)
    decreases (max(blocks.end - blocks.next_group, 0), blocks.near)

    prove is_listed_up_to(pairs, rects, max_gap, first, at * lanes)
    measures = measure(box, all.blocks[at], max_gap)
    if measures.close == 0 { continue }

    close = measures.close & lanes_between(0, rects.size - at * lanes)
    spec var listed = at * lanes
    for lane in Bits(close) {
      invariant _rest.mask == close and _rest.done <= lanes and listed == at * lanes + _rest.done
      invariant is_listed_up_to(pairs, rects, max_gap, first, listed)

      measured = Spacing { x: measures.x[lane], y: measures.y[lane] }
      pair = Pair { first, second: at * lanes + lane, spacing: measured }
      proof one_more(pairs, rects, max_gap, listed, pair)
      spec listed = pair.second + 1
      pairs.push(pair)
    }
  }
}

pub simd fn find(rects: [Rect], max_gap: Length) -> List<Pair> {
  claim is_listed_up_to(result, rects, max_gap, rects.size, 0)

  limit = i32(max_gap)
  var all = Boxes(), sheet = Sheet {}, pairs = List<Pair>()
  all.fill(rects, rect => Edges(rect))

  // A box on a screen is usually close to several others. If not, the room is given back at the
  // end.
  pairs.reserve(min(8 * rects.size, 8192))
  for at in 0..all.blocks.size {
    invariant is_listed_up_to(pairs, rects, max_gap, min(at * lanes, rects.size), 0)

    extent = sheet.fill(all, rects, at, limit)

    // Counting by lines would have the compiler unroll this loop, which is slower.
    for first in at * lanes..min(rects.size, (at + 1) * lanes) {
      invariant is_listed_up_to(pairs, rects, max_gap, first, 0)

      sheet.list(extent, first, edit pairs, all, rects, limit)
      if boxes.has_lane(extent.overflowing, first % lanes) {
        list_overflow(first, extent.overflow_start, edit pairs, all, rects, limit)
      }
    }
  }

  if pairs.size < 2 * rects.size { pairs.shrink_to_fit() }
  pairs
}
