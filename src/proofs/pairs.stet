// What a sheet holds at each stage.

part of pairs

spec fn across(a: Edges, b: Edges) -> Int { max(a.left, b.left) - min(a.right, b.right) }

spec fn down(a: Edges, b: Edges) -> Int { max(a.top, b.top) - min(a.bottom, b.bottom) }

// The sheet has this spacing for two boxes, and marks it if it's close.
spec fn Sheet.shows(self, line: Lane16, column: Lane64, a: Edges, b: Edges, max_gap: Int) -> Bool {
  @x[line][column] == across(a, b)
    and @y[line][column] == down(a, b)
    and has_bit(@close[line], column) == (max(across(a, b), down(a, b)) <= max_gap)
}

spec fn Sheet.is_same_at(self, other: Sheet, line: Lane16, column: Lane64) -> Bool {
  @x[line][column] == other.x[line][column]
    and @y[line][column] == other.y[line][column]
    and has_bit(@close[line], column) == has_bit(other.close[line], column)
}

spec fn has_boxes_of(all: Boxes, rects: [Rect]) -> Bool {
  all.blocks.size == rects.size.ceil_div(lanes)
    and every index, rect in rects { all.box(index) == Edges(rect) }
}

// The columns have the block `at` and then later boxes, in order, each measured against that block.
spec fn Sheet.is_right(
  self,
  extent: Extent,
  all: Boxes,
  count: Int,
  max_gap: Int,
  at: Int,
) -> Bool {
  every column in 0..columns {
    second = @seconds[column]
    if has_bit(extent.used, column) {
      second < min(extent.overflow_start * lanes, count)
        and (if column < lanes {
          second == at * lanes + column
        } else {
          second >= (at + 1) * lanes
        })
        and (every earlier in 0..column {
          not has_bit(extent.used, earlier) or @seconds[earlier] < second
        })
        and every line in 0..lanes {
          @shows(line, column, all.box(at * lanes + line), all.box(second), max_gap)
        }
    }
  }
}

spec fn Sheet.has_column(self, used: u64, second: Int) -> Bool {
  any column in 0..columns { has_bit(used, column) and @seconds[column] == second }
}

// Each close pair of the block `at` with one before `done` is on the sheet, or left to the
// overflow.
spec fn Sheet.is_full(
  self,
  extent: Extent,
  rects: [Rect],
  max_gap: Int,
  at: Int,
  done: Int,
) -> Bool {
  every first in at * lanes..(at + 1) * lanes {
    every second in 0..done * lanes {
      if are_close(rects, max_gap, first, second) {
        if second < extent.overflow_start * lanes {
          @has_column(extent.used, second)
        } else {
          has_bit(extent.overflowing, first - at * lanes)
        }
      }
    }
  }
}

proof fn one_more(pairs: [Pair], rects: [Rect], max_gap: Int, listed: Int, pair: Pair) {
  require is_listed_up_to(pairs, rects, max_gap, pair.first, listed), listed <= pair.second
  require every second in listed..pair.second { not are_close(rects, max_gap, pair.first, second) }
  require are_close(rects, max_gap, pair.first, pair.second)
  require pair.spacing == spacing(rects[pair.first], rects[pair.second])

  claim is_listed_up_to(pairs + [pair], rects, max_gap, pair.first, pair.second + 1)
}
