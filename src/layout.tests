import ./helpers { box, capture, clipper, scroller, tappable }

const square = Rect(0, 0, 10, 10)

test "siblings are stacked by z and then by order, each with its own children" {
  screen = capture([
    Element { ..box("top", :panel, square, [box("label", :text, square)]), z: 1 },
    box("first", :panel, square, [Element { ..box("raised", :text, square), z: 9 }]),
    box("second", :panel, square),
    Element { ..box("bottom", :panel, square), z: -1 },
  ])
  nodes = flatten(screen).nodes
  expect nodes.map(node => node.element.id)
    == ["bottom", "first", "raised", "second", "top", "label"]
  expect nodes.map(node => node.end) == [1, 3, 3, 4, 6, 6]
}

fn last_shown(element: Element) -> Rect? {
  screen = capture([element])
  (try flatten(screen).nodes.last_where(node => node.element.role is :text)).frame
}

test "a box is clipped by the display and by each ancestor that clips" {
  wide = box("wide", :text, Rect(-5, 0, 400, 20))
  expect last_shown(wide) == Rect(0, 0, 320, 20)
  expect last_shown(box("parent", :panel, square, [wide])) == Rect(0, 0, 320, 20)
  expect last_shown(clipper(square, [box("parent", :group, wide.frame, [wide])])) == square
  expect last_shown(clipper(Rect(0, 20, 10, 10), [wide])) is none
}

test "what scrolling can show isn't clipped away" {
  tall = box("tall", :text, Rect(0, -100, 10, 900))
  expect last_shown(scroller(square, Scroll { up: 3, down: 600 }, [tall])) == Rect(0, -3, 10, 613)
  expect last_shown(scroller(Rect(0, 568, 10, 10), Scroll { down: 600 }, [tall])) is none
}

const icon = box("icon", :control, Rect(20, 20, 10, 10))

fn taps(element: Element) -> List<Rect> {
  screen = capture([element])
  flatten(screen).nodes.map(node => node.tap)
}

test "a control's tap area holds the one that it's given, and its frame" {
  expect taps(tappable(icon, Rect(10, 10, 30, 30))) == [Rect(10, 10, 30, 30)]
  expect taps(tappable(icon, Rect(50, 0, 5, 25))) == [Rect(20, 0, 35, 30)]
  expect taps(tappable(icon, Rect(22, 22, 2, 2))) == [icon.frame]
}

test "it's the frame if none is given, if that has no pixels, and for any other role" {
  expect taps(icon) == [icon.frame]
  expect taps(tappable(icon, each(Rect(0, 0, 0, 90), Rect(0, 0, 90, 0)))) == [icon.frame]
  role = each(Role.all.filter(other => other.is_drawn and not other.is_control))
  expect taps(tappable(Element { ..icon, role }, Rect(0, 0, 90, 90))) == [icon.frame]
}

test "a tap area is clipped as its frame is, and goes when all of the frame does" {
  wide = tappable(icon, Rect(-10, -10, 400, 90))
  expect taps(wide) == [Rect(0, 0, 320, 80)]
  expect taps(clipper(Rect(5, 5, 16, 16), [wide])) == [Rect(5, 5, 16, 16)]
  expect taps(scroller(Rect(5, 5, 16, 16), Scroll { up: 7, down: 9 }, [wide]))
    == [Rect(5, -2, 16, 32)]
  expect taps(clipper(Rect(5, 5, 15, 16), [wide])).is_empty()

  // The part between the frame and a rectangle that's all clipped away still takes taps.
  expect taps(tappable(icon, Rect(-9, 20, 5, 10))) == [Rect(0, 20, 30, 10)]
}

test "a control that clips cuts its children at its frame" {
  area = Rect(0, 0, 90, 90)
  parent = Element { ..icon, clips: true, children: [box("child", :control, area)] }
  expect taps(tappable(parent, area)) == [area, icon.frame]
}
