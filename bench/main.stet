// Times the package. It has to be built with optimization for the numbers to mean anything.

import random
import touchaudit { Device, Element, Pair, Rect, Screen, Scroll }
import extra/timing

const max_gap = 16

fn plain_close_pairs(rects: [Rect]) -> List<Pair> {
  var pairs = List<Pair>()
  for first, rect in rects {
    for second in first + 1..rects.size {
      spacing = touchaudit.spacing(rect, rects[second])
      if spacing.gap() <= max_gap { pairs.push(Pair { first, second, spacing }) }
    }
  }

  pairs
}

fn time_pairs(title: Str, rects: [Rect]) {
  if touchaudit.close_pairs(rects, max_gap) != plain_close_pairs(rects) {
    panic("the pairs differ")
  }

  inputs = timing.inputs([copy rects])
  report = timing.run((edit bench) => {
    bench.time("plain", inputs, input => plain_close_pairs(input))
    bench.time("vector", inputs, input => touchaudit.close_pairs(input, max_gap))
  })

  Console.print("{rects.size} rectangles {title}\n{report.comparison_text("plain")}")
}

const display = Rect(0, 0, 400, 800)
const toolbar = Element { id: "toolbar", role: :panel, frame: Rect(0, 740, 400, 60) }

// A list of payments, of which only the last can't get clear of the toolbar.
fn statement(row_count: Size) -> Element {
  rows = List.filled_by(row_count, row => Element {
    id: "row {row}",
    role: :panel,
    frame: Rect(0, row * 80, 400, 80),
    children: [
      Element { id: "payee {row}", role: :text, frame: Rect(8, row * 80, 150, 18) },
      Element { id: "amount {row}", role: :amount, frame: Rect(170, row * 80, 100, 18) },
      Element {
        id: "repeat {row}",
        role: :risky_control,
        frame: Rect(340, row * 80, 48, 48),
        required: true,
      },
    ],
  })

  Element {
    id: "list",
    role: :panel,
    frame: display,
    scroll: Scroll { down: max(row_count * 80 - 800, 0) },
    children: rows,
  }
}

// Every panel overlaps every other, which is the worst case.
fn nested_panels(depth: Size, scroll: Scroll?) -> Element {
  var element = Element { id: "pay", role: :control, frame: Rect(0, 750, 48, 48), required: true }
  for level in 0..depth {
    element = Element {
      id: "panel {level}",
      role: :panel,
      frame: display,
      scroll,
      children: [take element],
    }
  }

  element
}

fn screen_of(take content: Element) -> List<Screen> {
  device = Device { name: "phone", width: 400, height: 800 }
  [Screen { name: "bench", device, elements: [take content, toolbar] }]
}

fn time_audit(title: Str, take content: Element, expected_findings: Size) {
  screens = screen_of(content)
  start = Clock.monotonic()
  findings = touchaudit.audit(screens)
  Console.print("audit of {title}: {Clock.monotonic() - start}")
  if findings.size != expected_findings { panic("{title} had {findings.size} findings") }
}

fn time_tiny_audit() {
  inputs = timing.inputs([screen_of(statement(2))])
  report = timing.run((edit bench) => {
    bench.time("audit", inputs, screens => touchaudit.audit(screens) catch _ {
      panic("ids repeat")
    })
  })

  Console.print("a list of 8 boxes\n{report.comparison_text("audit")}")
}

fn main() {
  time_tiny_audit()
  time_audit("a list of 1,000 boxes", statement(250), 2)
  time_audit("a list of 10,000 boxes", statement(2_500), 2)
  time_audit("a list of 100,000 boxes", statement(25_000), 2)
  time_audit("10,000 nested panels", nested_panels(10_000, none), 2)
  time_audit("1,000 nested scrollers", nested_panels(1_000, Scroll { down: 1 }), 0)

  var rng = random.new(1)
  for count in [4, 200, 5_000] {
    var rects = List.filled_by(count, i => Rect(i % 4 * 100, i / 4 * 60, 90, 48))
    time_pairs("in reading order", rects)
    rng.shuffle(edit rects)
    time_pairs("shuffled", rects)
  }
}
