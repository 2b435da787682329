// Finds the rectangles that are close to each other, with vector instructions.

import masks
import ./boxes { Bits, Block, Boxes, Edges, lanes, lanes_between }
import ./geometry { Length, Rect, Spacing }

// Two rectangles by their indexes, of which `first` is the lower.
pub data Pair { first: Size, second: Size, spacing: Spacing }

// A block is seldom near more than this many from itself on, and their lanes fit in one mask.
const sheet_blocks = 4
const columns = sheet_blocks * lanes

// The spacings of one block's boxes, a line for each, from those of a few blocks that are near it.
// The pairs are only listed once the sheet is full. How many a box has is hard to predict, and a
// wrong guess costs far less if the processor doesn't have to wait for the vectors to find it out.
type Sheet {
  // The index of each column's box.
  seconds: [Size; columns] = [0; columns],
  x: [[i32; columns]; lanes] = [[0; columns]; lanes],
  y: [[i32; columns]; lanes] = [[0; columns]; lanes],
  close: [u64; lanes] = [0; lanes],
}

type Column = Int where 0 <= it <= columns - lanes

// Returns a mask of the block's boxes that are close to the given one.
inline fn Sheet.measure(
  edit self,
  line: masks.Lane16,
  column: Column,
  box: Edges,
  block: Block,
  max_gap: i32,
) -> u64 {
  var x = [i32(0); lanes], y = [i32(0); lanes]
  for lane in 0..lanes {
    x[lane] = max(block.left[lane], box.left) - min(block.right[lane], box.right)
    y[lane] = max(block.top[lane], box.top) - min(block.bottom[lane], box.bottom)
  }

  for lane in 0..lanes { @x[line][column + lane] = x[lane] }
  for lane in 0..lanes { @y[line][column + lane] = y[lane] }
  u64(masks.bitmask_x16(lane => max(x[lane], y[lane]) <= max_gap))
}

inline fn Sheet.spacing(self, line: masks.Lane16, column: masks.Lane64) -> Spacing {
  Spacing { x: @x[line][column], y: @y[line][column] }
}

pub simd fn find(rects: [Rect], max_gap: Length) -> List<Pair> {
  limit = i32(max_gap)
  var all = Boxes(), sheet = Sheet {}, pairs = List<Pair>()
  all.fill(rects, rect => Edges(rect))

  // A box on a screen is usually close to several others. If not, the room is given back at the
  // end.
  pairs.reserve(min(8 * rects.size, 8192))
  for at, block in all.blocks {
    // `used` has the columns that hold a box, and `overflowing` has the lines that may be close to
    // a box in a block that didn't fit.
    var filled = 0, used: u64 = 0, overflowing: u64 = 0, overflow_start: Size = 0
    sheet.close = [0; lanes]
    for other_at in all.near_blocks(all.hull(at), limit, at, all.blocks.size) {
      spec done = _rest.done

      decreases all.blocks.size - done

      if filled >= sheet_blocks {
        overflowing |= block.near_lanes(all.hull(other_at), limit)
        continue
      }

      column = filled * lanes
      other = all.blocks[other_at]
      for line in 0..lanes {
        sheet.close[line] |= sheet.measure(line, column, block.edges(line), other, limit) <<% column
      }

      for lane in 0..lanes { sheet.seconds[column + lane] = other_at * lanes + lane }
      used |= lanes_between(0, rects.size - other_at * lanes) <<% column
      filled += 1
      overflow_start = other_at + 1
    }

    // Counting by lines would have the compiler unroll this loop, which is slower.
    for first in at * lanes..min(rects.size, (at + 1) * lanes) {
      line = first % lanes

      // The block itself has the first columns, where only the later boxes count.
      for column in Bits(sheet.close[line] & used & (~u64(1) <<% line)) {
        pairs.push(Pair {
          first,
          second: sheet.seconds[column],
          spacing: sheet.spacing(line, column),
        })
      }

      if (overflowing >> line) & 1 == 0 { continue }
      box = block.edges(line)
      for other_at in all.near_blocks(box, limit, overflow_start, all.blocks.size) {
        spec done = _rest.done

        decreases all.blocks.size - done

        near = sheet.measure(line, 0, box, all.blocks[other_at], limit)
        if near == 0 { continue }
        for lane in Bits(near & lanes_between(0, rects.size - other_at * lanes)) {
          pairs.push(Pair {
            first,
            second: other_at * lanes + lane,
            spacing: sheet.spacing(line, lane),
          })
        }
      }
    }
  }

  if pairs.size < 2 * rects.size { pairs.shrink_to_fit() }
  pairs
}
