import ./geometry { Rect }
import ./helpers { box, capture, clipper, full, scroller }
import ./screen { Element, Scroll }

fn obstacle_to_send(elements: List<Element>) -> Obstacle? {
  screen = capture(elements)
  flat = layout.flatten(screen)
  (try unreachable(flat, flat.boxes_of(:frame)).first()).1
}

const keyboard = box("keyboard", :panel, Rect(0, 300, 320, 268))

fn send_at(left: Int, top: Int) -> Element {
  Element { ..box("send", :risky_control, Rect(left, top, 100, 50)), required: true }
}

test "a control that's off the screen, clipped or empty is cut off" {
  expect obstacle_to_send([send_at(0, 518)]) is none
  expect obstacle_to_send([send_at(0, each(519, 900))]) == :cut_off
  expect obstacle_to_send([clipper(Rect(0, 0, 99, 50), [send_at(0, 0)])]) == :cut_off
  expect obstacle_to_send([Element { ..send_at(0, 0), frame: Rect(5, 5, 0, 50) }]) == :cut_off
}

test "a control that's taller than its viewport is cut off, though each part can be seen" {
  expect obstacle_to_send([scroller(Rect(0, 0, 320, 49), Scroll { down: 99 }, [send_at(0, 0)])])
    == :cut_off
}

test "the range has to be enough to clear the keyboard" {
  form = [send_at(0, 600)]
  expect obstacle_to_send([scroller(full, Scroll { down: 350 }, form), keyboard]) is none
  expect obstacle_to_send([scroller(full, Scroll { down: 349 }, form), keyboard])
    == :covered_by(["keyboard"])
}

test "two covers can trap a control that could get clear of either one" {
  form = scroller(full, Scroll { down: 900 }, [send_at(0, 600)])
  expect obstacle_to_send([form, box("header", :panel, Rect(0, 0, 320, 250)), keyboard]) is none
  expect obstacle_to_send([form, box("header", :panel, Rect(0, 0, 320, 251)), keyboard])
    == :covered_by(["header", "keyboard"])
}

test "nested scrollers can work together to reach the only opening" {
  left = box("left", :panel, Rect(0, 0, 220, 568))
  carousel = scroller(Rect(0, 600, 320, 50), Scroll { right: 1_000_000 }, [send_at(5000, 600)])
  page = scroller(full, Scroll { down: 1_000_000 }, [carousel])
  expect obstacle_to_send([page, left, keyboard]) is none
  expect obstacle_to_send([page, left, keyboard, box("menu", :overlay, Rect(319, 0, 1, 251))])
    is some(:covered_by(_))
}

test "what's beneath a control, and its own contents, don't cover it" {
  send = Element { ..send_at(0, 300), children: [box("label", :text, Rect(0, 300, 120, 50))] }
  expect obstacle_to_send([keyboard, send]) is none
}

test "a cover in the middle leaves a place on each side, and it takes both to trap a control" {
  form = scroller(full, Scroll { up: 900, down: 900 }, [send_at(0, 200)])
  banner = box("banner", :image, Rect(0, 200, 320, 80))
  above = box("above", :panel, Rect(0, 0, 320, 151))
  expect obstacle_to_send([form, banner, each(above, keyboard)]) is none
  expect obstacle_to_send([form, banner, above, keyboard])
    == :covered_by(["banner", "above", "keyboard"])
}

test "the last pixel of the viewport counts, and the one beyond it doesn't" {
  form = scroller(Rect(0, 0, 320, 200), Scroll { down: 900 }, [send_at(0, 600)])
  expect obstacle_to_send([form, box("header", :panel, Rect(0, 0, 320, 150))]) is none
  expect obstacle_to_send([form, box("header", :panel, Rect(0, 0, 320, 151))])
    == :covered_by(["header"])
}

test "a cover in another scroller counts where it was captured, as far as it shows there" {
  rows = [box("first", :text, Rect(0, 100, 50, 20)), box("last", :text, Rect(0, 300, 50, 20))]
  list = scroller(Rect(0, 100, 320, 200), Scroll { down: 300 }, rows)
  expect obstacle_to_send([send_at(0, 100), list]) == :covered_by(["first"])
  expect obstacle_to_send([send_at(0, 300), list]) is none
}
