import random
import /bench/bank

fn plain_close_pairs(rects: [Rect], max_gap: Length) -> List<Pair> {
  var pairs = List<Pair>()
  for first in 0..rects.size {
    for second in first + 1..rects.size {
      measured = spacing(rects[first], rects[second])
      if measured.gap() <= max_gap { pairs.push(Pair { first, second, spacing: measured }) }
    }
  }

  pairs
}

test "close pairs are those that a plain loop finds" (rects: List<Rect>, max_gap: Length) {
  expect close_pairs(rects, max_gap) == plain_close_pairs(rects, max_gap)
}

test "a gap of exactly the limit is close, and one more pixel isn't" {
  rects = [Rect(0, 0, 10, 10), Rect(14, 0, 10, 10), Rect(29, 0, 10, 10)]
  expect close_pairs(rects, 4) == [Pair { first: 0, second: 1, spacing: Spacing { x: 4, y: -10 } }]
}

test "close pairs are plain at the edges of blocks and groups, in order or scattered" {
  count = each(0, 1, 15, 16, 17, 64, 65, 255, 256, 257, 600)
  scatter = each(10, 100, 2_000)
  var rng = random.new(count)
  rects = List.filled_by(count, i => {
    Rect(rng.below(60) - 30, i + rng.below(scatter), rng.below(30), rng.below(30))
  })

  max_gap = each(0, 7, 2_000_000_000)
  expect close_pairs(rects, max_gap) == plain_close_pairs(rects, max_gap)
}

test "a bank's frames have the plain close pairs" {
  number = each(0..bank.screen_count)
  rects = bank.frames(bank.capture(number, bank.devices[number % 8], 160))
  expect close_pairs(rects, 40) == plain_close_pairs(rects, 40)
}

test "the widest gap is exact, and unused lanes are never found" {
  corners = [-1_000_000_000, 1_000_000_000].map(at => Rect(at, at, 0, 0))
  widest = Spacing { x: 2_000_000_000, y: 2_000_000_000 }
  expect close_pairs(corners, 2_000_000_000) == [Pair { first: 0, second: 1, spacing: widest }]
  expect close_pairs(corners, 1_999_999_999).is_empty()
}
