// Times the package. It has to be built with optimization for the numbers to mean anything.

import random
import touchaudit { Pair, Rect }
import extra/timing

const max_gap = 16

fn plain_close_pairs(rects: [Rect]) -> List<Pair> {
  var pairs = List<Pair>()
  for first, rect in rects {
    for second in first + 1..rects.size {
      spacing = touchaudit.spacing(rect, rects[second])
      if spacing.gap() <= max_gap { pairs.push(Pair { first, second, spacing }) }
    }
  }

  pairs
}

fn time_pairs(title: Str, rects: [Rect]) {
  if touchaudit.close_pairs(rects, max_gap) != plain_close_pairs(rects) {
    panic("the pairs differ")
  }

  inputs = timing.inputs([copy rects])
  report = timing.run((edit bench) => {
    bench.time("plain", inputs, input => plain_close_pairs(input))
    bench.time("vector", inputs, input => touchaudit.close_pairs(input, max_gap))
  })

  Console.print("{rects.size} rectangles {title}\n{report.comparison_text("plain")}")
}

fn main() {
  var rng = random.new(1)
  for count in [200, 5_000] {
    var rects = List.filled_by(count, i => Rect(i % 4 * 100, i / 4 * 60, 90, 48))
    time_pairs("in reading order", rects)
    rng.shuffle(edit rects)
    time_pairs("shuffled", rects)
  }
}
