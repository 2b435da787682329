import ./helpers { box, clipper, phone, scroller }

const square = Rect(0, 0, 10, 10)

test "siblings are stacked by z and then by order, each with its own children" {
  screen = phone([
    Element { ..box("top", :panel, square, [box("label", :text, square)]), z: 1 },
    box("first", :panel, square, [Element { ..box("raised", :text, square), z: 9 }]),
    box("second", :panel, square),
    Element { ..box("bottom", :panel, square), z: -1 },
  ])
  nodes = flatten(screen).nodes
  expect nodes.map(node => node.element.id)
    == ["bottom", "first", "raised", "second", "top", "label"]
  expect nodes.map(node => node.end) == [1, 3, 3, 4, 6, 6]
}

fn last_shown(element: Element) -> Rect? {
  screen = phone([element])
  (try flatten(screen).nodes.last_where(node => node.element.role is :text)).shown
}

test "a box is clipped by the display and by each ancestor that clips" {
  wide = box("wide", :text, Rect(-5, 0, 400, 20))
  expect last_shown(wide) == Rect(0, 0, 320, 20)
  expect last_shown(box("parent", :panel, square, [wide])) == Rect(0, 0, 320, 20)
  expect last_shown(clipper(square, [box("parent", :group, wide.frame, [wide])])) == square
  expect last_shown(clipper(Rect(0, 20, 10, 10), [wide])) is none
}

test "what scrolling can show isn't clipped away" {
  tall = box("tall", :text, Rect(0, -100, 10, 900))
  expect last_shown(scroller(square, Scroll { up: 3, down: 600 }, [tall])) == Rect(0, -3, 10, 613)
  expect last_shown(scroller(Rect(0, 480, 10, 10), Scroll { down: 600 }, [tall])) is none
}
