import ./geometry { Rect, Spacing }
import ./helpers { box, capture, scroller }
import ./screen { Element, Scroll }

// Each node's footprint on the display.
fn on_display(element: Element) -> List<Footprint> {
  screen = capture([element])
  flat = layout.flatten(screen)
  var all = Footprints(flat, proof_only(Area.frame), flat.boxes_of(:frame), 16)
  for layer in reverse flat.layers[1..] { all.see_from_outside(layer) }
  List.filled_by(flat.nodes.size, node => all.of(node))
}

const viewport = Rect(0, 100, 320, 200)

test "a row travels as far as the range and the viewport let it" {
  rows = [box("first", :text, Rect(0, 100, 50, 20)), box("last", :text, Rect(0, 570, 50, 20))]
  footprints = on_display(scroller(viewport, Scroll { down: 300 }, rows))
  expect footprints[0].y == Travel { min_start: 100, max_start: 100, size: 20 }
  expect footprints[1].y == Travel { min_start: 270, max_start: 280, size: 20 }
}

test "a box that's taller than the viewport fills it" {
  footprints = on_display(scroller(viewport, Scroll { down: 300 }, [
    box("tall", :text, Rect(0, 150, 50, 400)),
  ]))
  expect footprints[0].y == Travel.fixed(viewport.y)
}

test "nested scrollers add up" {
  cards = [box("a", :image, Rect(400, 350, 50, 20)), box("b", :image, Rect(460, 350, 50, 20))]
  carousel = scroller(Rect(0, 350, 320, 20), Scroll { right: 200 }, cards)
  footprints = on_display(scroller(viewport, Scroll { down: 100 }, [carousel]))
  expect footprints[0].x == Travel { min_start: 200, max_start: 270, size: 50 }
  expect footprints[0].y == Travel { min_start: 250, max_start: 280, size: 20 }
}

test "the contents of a scroller are compared with each other there, and not outside it" {
  keys = [box("a", :control, Rect(0, 100, 50, 20)), box("b", :control, Rect(40, 100, 50, 20))]
  screen = capture([
    scroller(viewport, Scroll { down: 90 }, [scroller(viewport, Scroll { right: 90 }, keys)]),
  ])
  flat = layout.flatten(screen)
  expect search(flat, flat.boxes_of(:frame), rules.in_pixels(rules.Limits {}, 160))
    == [Verdict { lower: 0, upper: 1, kind: :crowded, spacing: Spacing { x: -10, y: -20 } }]
}
