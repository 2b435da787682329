// What the audit says of controls that have tap areas, or are too small.

import touchaudit { Device, Element, Limits, Rect, Screen, Scroll }
import /src/helpers { box, capture, clipper, full, scroller, tappable }
import ./sentences { line, said_of }

const edit_icon = box("edit", :control, Rect(224, 18, 24, 24))
const delete_icon = box("delete", :risky_control, Rect(272, 18, 24, 24))

test "two icons are too close if their tap areas touch" {
  expect said_of([edit_icon, delete_icon]).is_empty()
  expect said_of([
    tappable(edit_icon, Rect(212, 6, 48, 48)),
    tappable(delete_icon, Rect(260, 6, 48, 48)),
  ])
    == [
      "s: edit is too close to risky control delete (0 px apart, by tap area) on phone at 100% text",
    ]
}

test "a control with a large tap area isn't small, but it mustn't overlap another" {
  (a, b) = (box("a", :control, Rect(100, 100, 40, 40)), box("b", :control, Rect(144, 100, 40, 40)))
  expect said_of([a, b]) == ["s: a and b are crowded (4 px apart) on phone at 100% text"]

  large = tappable(a, Rect(94, 96, 48, 48))
  expect said_of([large, tappable(b, Rect(142, 96, 48, 48))]).is_empty()
  expect said_of([large, tappable(b, Rect(140, 96, 48, 48))])
    == ["s: a and b are crowded (2 by 48 px overlap, by tap area) on phone at 100% text"]
}

test "a tap area covers nothing, and needn't all show" {
  delete = Element { ..tappable(delete_icon, Rect(260, 6, 80, 48)), required: true }
  expect said_of([box("sum", :amount, Rect(200, 20, 64, 20)), delete]).is_empty()
}

test "a control stands for its label only if its frame overlaps" {
  b = box("b", :control, Rect(104, 100, 100, 48), [box("label", :text, Rect(90, 110, 60, 20))])
  expect said_of([box("a", :control, Rect(0, 100, 100, 48)), tappable(b, Rect(96, 100, 108, 48))])
    == [
      "s: label covers a (10 by 20 px overlap) on phone at 100% text",
      "s: a and b are crowded (4 by 48 px overlap, by tap area) on phone at 100% text",
    ]
}

test "the half that a badge may hide is of the frame" {
  badge = box("count", :badge, Rect(224, 18, 12, 24))
  expect said_of([tappable(edit_icon, Rect(212, 6, 48, 48)), badge])
    == ["s: count covers edit (12 by 24 px overlap) on phone at 100% text"]
}

test "a tap area may stick out of the row that holds its frame, and then meets the next row" {
  delete = tappable(box("delete", :risky_control, Rect(284, 30, 24, 24)), Rect(272, 18, 48, 48))
  row = box("row", :control, Rect(0, 0, 320, 60), [delete])
  next = box("next", :control, Rect(0, 70, 320, 60))
  expect said_of([row, next]) == [
    "s: next is too close to risky control delete (4 px apart, by tap area) on phone at 100% text",
  ]
  expect said_of([Element { ..row, clips: true }, next]) == [
    "s: next is too close to risky control delete (10 px apart, by tap area) on phone at 100% text",
  ]
}

test "a tap area scrolls with its control" {
  cancel = tappable(box("cancel", :control, Rect(16, 464, 142, 32)), Rect(16, 452, 142, 56))
  send = box("send", :risky_control, Rect(16, 512, 288, 48))
  expect said_of([scroller(full, Scroll { down: 11 }, [cancel]), send]) == [
    "s: cancel is too close to risky control send (15 px apart, by tap area) on phone at 100% text",
  ]
  expect said_of([scroller(full, Scroll { down: 12 }, [cancel]), send]).is_empty()
}

test "tap areas meet however far apart their frames are, on the screen and in drawing order" {
  between = List.filled_by(each(0, 20, 600), at => box("dot {at}", :image, Rect(150, 20, 1, 1)))
  top = tappable(box("top", :control, Rect(0, 0, 30, 30)), Rect(99, 99, 1, 1))
  bottom = tappable(box("bottom", :risky_control, Rect(290, 538, 30, 30)), Rect(103, 101, 1, 1))
  expect said_of([top] + between + [bottom]) == [
    "s: top is too close to risky control bottom (3 px apart, by tap area) on phone at 100% text",
  ]
}

const near_delete = box("edit", :control, Rect(240, 18, 24, 24))

fn marks_of(screens: [Screen]) -> List<List<Bool>> {
  touchaudit.audit(screens).map(finding => finding.sightings.map(sighting => sighting.by_tap_area))
}

test "a sighting is marked if either tap area is larger than its frame, even if that's clipped" {
  larger = tappable(delete_icon, Rect(272, 6, 48, 48))
  expect marks_of([capture(each([near_delete, larger], [larger, near_delete]))]) == [[true]]
  expect marks_of([capture([near_delete, clipper(larger.frame, [larger])])]) == [[true]]

  same = tappable(delete_icon, each(delete_icon.frame, Rect(280, 20, 4, 4), Rect(0, 0, 0, 90)))
  expect marks_of([capture([near_delete, same])]) == [[false]]
}

test "marked and unmarked sightings are one finding, and the mark only breaks a tie" {
  screens: List<Screen> = [
    capture([near_delete, tappable(delete_icon, Rect(272, 6, 48, 48))]),
    capture([near_delete, delete_icon]),
    capture([near_delete, tappable(delete_icon, Rect(271, 6, 48, 48))]),
  ]

  findings = touchaudit.audit(each(screens, screens.reversed()))
  expect findings.size == 1
  expect findings[0].sightings.map(sighting => (sighting.evidence, sighting.by_tap_area))
    == [(:gap(7), true), (:gap(8), false), (:gap(8), true)]
}

const close = box("close", :control, Rect(290, 10, 16, 16))

fn is_too_small(size: Str) -> Text { line("close is too small to tap ({size} px)") }

test "a lone control can be too small, unless the limit is 0" {
  expect said_of([close]) == ["s: close is too small to tap (16 by 16 px) on phone at 100% text"]
  expect touchaudit.audit([capture([close])], Limits { min_size: 0 }).is_empty()
  expect said_of([Element { ..close, role: each(:text, :image, :badge) }]).is_empty()
}

test "its size is that of its tap area, as far as that can show" {
  large = tappable(close, Rect(274, -6, 48, 48))
  expect said_of([each(large, tappable(close, Rect(282, 26, 24, 8)))]).is_empty()
  expect said_of([tappable(close, Rect(283, 26, 23, 8))]) == [is_too_small("23 by 24")]
  expect said_of([clipper(Rect(288, 0, 32, 20), [large])]) == [is_too_small("32 by 20")]
  expect said_of([clipper(Rect(0, 0, 288, 40), [large])]).is_empty()
}

test "it has to show at once, through every scroller that holds it" {
  large = tappable(close, Rect(274, 0, 46, 48))
  strip = scroller(Rect(0, 0, 320, 23), Scroll { down: 100 }, [large])
  expect said_of([strip]) == [is_too_small("46 by 23")]
  expect said_of([scroller(Rect(270, 0, 21, 568), Scroll { right: 100 }, [strip])])
    == [is_too_small("21 by 23")]
  expect said_of([scroller(Rect(0, 40, 320, 24), Scroll { up: 40 }, [large])]).is_empty()
}

test "a frame with no pixels has no tap area, and isn't too small" {
  empty = Element { ..close, frame: Rect(290, 10, 0, 16) }
  expect said_of([each(empty, tappable(empty, Rect(262, 10, 20, 20))), edit_icon]).is_empty()
}

test "it's too small inside a control, under an overlay and whatever else is said of it" {
  risky = Element { ..close, role: :risky_control }
  expect said_of([box("row", :control, full, [each(close, risky)]), box("menu", :overlay, full)])
    == [is_too_small("16 by 16")]

  said = touchaudit.audit([
    capture([
      box("title", :text, Rect(200, 10, 91, 16)),
      tappable(close, Rect(290, 10, 20, 16)),
      box("help", :control, Rect(280, 28, 40, 40)),
    ]),
  ])

  expect said.map(finding => (finding.kind, finding.other, finding.smallest().by_tap_area))
    == [(:crowded, "help", true), (:too_small, none, false), (:covered_text, "close", false)]
}

fn close_on(name: Str, width: touchaudit.Extent, height: touchaudit.Extent, frame: Rect) -> Screen {
  device = Device { name, width, height, density: 320 }
  Screen { name: "s", device, elements: [Element { ..close, frame }] }
}

test "a control that's too small is grouped like any finding" {
  screens = [
    close_on("tablet", 1536, 2048, Rect(10, 10, 40, 40)),
    close_on("mid", 750, 1334, Rect(10, 10, 47, 60)),
    close_on("small", 640, 1136, Rect(10, 10, 48, 48)),
  ]

  expect touchaudit.audit(screens).map(finding => "{finding}")
    == ["s: close is too small to tap (47 by 60 px) on mid at 100% text, and in 1 other capture"]
}
