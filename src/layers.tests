import ./geometry { Rect }
import ./helpers { box, phone, scroller }
import ./screen { Element, Scroll }

// Each node's footprint on the display, and the suspects of each layer.
fn searched(element: Element) -> (List<Footprint>, List<(Size, Suspects)>) {
  screen = phone([element])
  flat = layout.flatten(screen)
  var all = Footprints(flat, flat.shown_boxes(), 16), found = List<(Size, Suspects)>()
  all.search(flat.layers, (_, layer, suspects) => {
    for pair in suspects { found.push((layer, pair)) }
  })

  (List.filled_by(flat.nodes.size, node => all.of(node)), found)
}

fn on_display(element: Element) -> List<Footprint> { searched(element).0 }

const viewport = Rect(0, 100, 320, 200)

test "a row travels as far as the range and the viewport let it" {
  rows = [box("first", :text, Rect(0, 100, 50, 20)), box("last", :text, Rect(0, 570, 50, 20))]
  footprints = on_display(scroller(viewport, Scroll { down: 300 }, rows))
  expect footprints[0].y == Travel { min_start: 100, max_start: 100, size: 20 }
  expect footprints[1].y == Travel { min_start: 270, max_start: 280, size: 20 }
}

test "a box that's taller than the viewport fills it" {
  footprints = on_display(scroller(viewport, Scroll { down: 300 }, [
    box("tall", :text, Rect(0, 150, 50, 400)),
  ]))
  expect footprints[0].y == Travel.fixed(viewport.y)
}

test "nested scrollers add up" {
  cards = [box("a", :image, Rect(400, 350, 50, 20)), box("b", :image, Rect(460, 350, 50, 20))]
  carousel = scroller(Rect(0, 350, 320, 20), Scroll { right: 200 }, cards)
  footprints = on_display(scroller(viewport, Scroll { down: 100 }, [carousel]))
  expect footprints[0].x == Travel { min_start: 200, max_start: 270, size: 50 }
  expect footprints[0].y == Travel { min_start: 250, max_start: 280, size: 20 }
}

test "the contents of a scroller are compared with each other there, and not outside it" {
  texts = [box("a", :text, Rect(0, 100, 50, 20)), box("b", :text, Rect(40, 100, 50, 20))]
  nested = scroller(viewport, Scroll {}, [scroller(viewport, Scroll {}, texts)])
  expect searched(nested).1 == [(2, Suspects { lower: 0, upper: 1 })]
}
