// What the audit says of overlaps that are only rounding.

import touchaudit { Device, Element, Limits, Rect, Scroll }
import /src/helpers { box, full, scroller, tappable }
import ./sentences { line, said_of }

const one_pixel = Limits { slack: 1 }

test "two large controls may overlap by the slack, which is 0 unless it's set" {
  (a, b) = (box("a", :control, Rect(0, 0, 320, 57)), box("b", :control, Rect(0, 56, 320, 57)))
  expect said_of([a, b], one_pixel).is_empty()
  expect said_of([a, b], Limits {})
    == ["s: a and b are crowded (320 by 1 px overlap) on phone at 100% text"]
  expect said_of([a, box("b", :control, Rect(0, 55, 320, 57))], one_pixel)
    == [line("a and b are crowded (320 by 2 px overlap)")]
}

test "slack is in pixels, whatever the density" {
  sharp = Device { name: "phone", width: 960, height: 1704, density: 480 }
  (a, b) = (box("a", :control, Rect(0, 0, 960, 171)), box("b", :control, Rect(0, 169, 960, 171)))
  expect said_of([a, b], one_pixel, sharp) == [line("a and b are crowded (960 by 2 px overlap)")]
  expect said_of([a, b], Limits { slack: 2 }, sharp).is_empty()
}

test "a list whose rows are rounded to whole pixels has no finding" {
  device = Device { name: "phone", width: 1080, height: 2400, density: 420 }
  rows = List.filled_by(200, at => {
    box("row{at}", :control, Rect(0, (at * 57 * 420 + 80) / 160, 1080, 150))
  })

  list = scroller(Rect(0, 0, 1080, 2400), Scroll { down: 27_525 }, rows)
  expect said_of([list], Limits {}, device).size == 75
  expect said_of([list], one_pixel, device).is_empty()
}

test "a box doesn't cover by an overlap that's thin either way" {
  payee = box("payee", :text, Rect(16, 100, 120, 20))
  expect said_of([payee, box("logo", :image, Rect(135, 100, 32, 32))], one_pixel).is_empty()
  expect said_of([payee, box("logo", :image, Rect(134, 100, 32, 32))], one_pixel)
    == [line("logo covers payee (2 by 20 px overlap)")]

  row = box("row", :control, Rect(0, 200, 320, 56))
  expect said_of([row, box("divider", :panel, Rect(0, 255, 320, 1))], one_pixel).is_empty()
}

const small_a = box("a", :control, Rect(100, 100, 40, 40))
const small_b = box("b", :control, Rect(139, 100, 40, 40))
const cancel = box("cancel", :control, Rect(16, 500, 145, 48))
const send = box("send", :risky_control, Rect(160, 500, 144, 48))

test "a small or a risky control still needs its gap, and is told the real overlap" {
  expect said_of([small_a, small_b], one_pixel)
    == [line("a and b are crowded (1 by 40 px overlap)")]
  expect said_of([cancel, send], one_pixel)
    == [line("cancel is too close to risky control send (1 by 48 px overlap)")]
}

test "one that needs no gap passes as if it touched" {
  expect said_of([small_a, small_b], Limits { min_gap: 0, slack: 1 }).is_empty()
  expect said_of([cancel, send], Limits { min_risky_gap: 0, slack: 1 }).is_empty()

  risky_b = Element { ..small_b, role: :risky_control }
  expect said_of([small_a, risky_b], Limits { min_risky_gap: 0, slack: 1 })
    == [line("b and a are crowded (1 by 40 px overlap)")]
}

test "a wrong tap's overlap is between the tap areas" {
  a = tappable(box("a", :control, Rect(100, 100, 24, 24)), Rect(88, 88, 48, 48))
  b = tappable(box("b", :control, Rect(147, 100, 24, 24)), Rect(135, 88, 48, 48))
  expect said_of([a, b], one_pixel).is_empty()
  expect said_of([a, b], Limits { slack: 0 })
    == [line("a and b are crowded (1 by 48 px overlap, by tap area)")]
}

const card = box("card", :panel, Rect(0, 119, 320, 80), [box("pin", :image, Rect(20, 110, 16, 16))])

test "a box that overlaps by rounding doesn't stand for its contents" {
  note = box("note", :text, Rect(16, 100, 200, 20))
  expect said_of([note, card], one_pixel) == [line("pin covers note (16 by 10 px overlap)")]
  expect said_of([note, card], Limits { slack: 0 })
    == [line("card covers note (200 by 1 px overlap)")]
}

test "nor does a control whose frame does, even if it invites a wrong tap" {
  label = box("label", :text, Rect(130, 110, 40, 20))
  b = Element { ..small_b, children: [label] }
  covers = line("label covers a (10 by 20 px overlap)")
  crowded = line("a and b are crowded (1 by 40 px overlap)")
  expect said_of([small_a, b], Limits { slack: 0 }) == [crowded]
  expect said_of([small_a, b], one_pixel) == [covers, crowded]
  expect said_of([small_a, tappable(b, Rect(135, 96, 48, 48))], one_pixel)
    == [covers, line("a and b are crowded (5 by 40 px overlap, by tap area)")]
}

test "the overlap that counts is at the best scroll position" {
  more = box("more", :control, Rect(16, 474, 288, 48))
  bar = box("bar", :panel, Rect(0, 512, 320, 56))
  expect said_of([scroller(full, Scroll { down: 9 }, [more]), bar], one_pixel).is_empty()
  expect said_of([scroller(full, Scroll { down: 8 }, [more]), bar], one_pixel)
    == [line("bar covers more (288 by 2 px overlap)")]
}

test "a sheet that rests a pixel over a text is still measured where it's pulled into view" {
  note = box("note", :text, Rect(16, 481, 200, 20))
  sheet = box("sheet", :panel, Rect(0, 500, 320, 200))
  holder = scroller(full, Scroll { down: 132 }, [sheet])
  expect said_of([note, holder], Limits { slack: each(0, 1) })
    == [line("sheet covers note (200 by 20 px overlap)")]
}

test "gaps, sizes and lying inside an ancestor get no slack" {
  expect said_of([box("cancel", :control, Rect(16, 500, 129, 48)), send], one_pixel)
    == [line("cancel is too close to risky control send (15 px apart)")]
  expect said_of([box("close", :control, Rect(290, 10, 23, 24))], one_pixel)
    == [line("close is too small to tap (23 by 24 px)")]

  more = box("more", :control, Rect(260, 9, 48, 48))
  expect said_of([box("row", :control, Rect(0, 0, 320, 56), [more])], one_pixel)
    == [line("more and row are crowded (48 by 47 px overlap)")]
}

const sum = box("sum", :amount, Rect(16, 100, 120, 20))

test "a pixel over an amount gets no slack" {
  expect said_of([sum, box("logo", :image, Rect(135, 100, 32, 32))], one_pixel)
    == [line("logo covers sum (1 by 20 px overlap)")]
}

test "so a box that covers a pixel of one stands for its contents there" {
  expect said_of([sum, card], one_pixel) == [line("card covers sum (120 by 1 px overlap)")]
}

test "an amount that's over a text by rounding still passes" {
  expect said_of([box("payee", :text, Rect(135, 100, 32, 32)), sum], one_pixel).is_empty()
}

test "a required control that's always under a pixel is in no pair, but is still reported" {
  row = Element { ..box("row", :control, Rect(0, 200, 320, 56)), required: true }
  expect said_of([row, box("divider", :panel, Rect(0, 255, 320, 1))], one_pixel)
    == [line("row can't be scrolled fully into view (under divider)")]
}
