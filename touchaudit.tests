fn plain_close_pairs(rects: [Rect], max_gap: Length) -> List<Pair> {
  var pairs = List<Pair>()
  for first in 0..rects.size {
    for second in first + 1..rects.size {
      measured = spacing(rects[first], rects[second])
      if measured.gap() <= max_gap { pairs.push(Pair { first, second, spacing: measured }) }
    }
  }

  pairs
}

test "close pairs are those that a plain loop finds" (rects: List<Rect>, max_gap: Length) {
  expect close_pairs(rects, max_gap) == plain_close_pairs(rects, max_gap)
}

test "a gap of exactly the limit is close, and one more pixel isn't" {
  rects = [Rect(0, 0, 10, 10), Rect(14, 0, 10, 10), Rect(29, 0, 10, 10)]
  expect close_pairs(rects, 4) == [Pair { first: 0, second: 1, spacing: Spacing { x: 4, y: -10 } }]
}
