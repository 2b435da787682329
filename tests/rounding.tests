// What the audit says where a limit in points isn't a whole number of pixels.

import touchaudit { Density, Device, Element, Limits, Rect, Role, Scroll, Span }
import /src/helpers { box, phone, scroller }
import ./sentences { line, said_of }

fn phone_at(density: Density) -> Device {
  Device { name: "phone", width: 1080, height: 2340, density }
}

test "a row of 44 points isn't small, whichever way it's rounded" {
  a = box("a", :control, Rect(0, 0, 1080, 116))
  expect said_of([a, box("b", :control, Rect(0, 116, 1080, 115))], device: phone_at(420)).is_empty()
  expect said_of([a, box("b", :control, Rect(0, 116, 1080, 114))], device: phone_at(420))
    == [line("a and b are crowded (0 px apart)")]
}

test "so a list of them has no finding" {
  edges = List.filled_by(201, at => (at * 44 * 420 + 80) / 160)
  rows = List.filled_by(200, at => {
    box("row{at}", :control, Rect(0, edges[at], 1080, edges[at + 1] - edges[at]))
  })

  expect said_of(
    [scroller(Rect(0, 0, 1080, 2340), Scroll { down: 20_760 }, rows)],
    device: phone_at(420),
  ).is_empty()
}

test "a gap or a size fails only if it's a whole pixel under its limit" {
  (a, b) = (box("a", :control, Rect(100, 100, 67, 68)), box("b", :control, Rect(188, 100, 68, 68)))
  expect said_of([a, box("b", :control, Rect(189, 100, 68, 68))], device: phone_at(450)).is_empty()
  expect said_of([a, b], device: phone_at(450)) == [line("a and b are crowded (21 px apart)")]
  expect said_of([box("a", :control, Rect(100, 100, 66, 68)), b], device: phone_at(450))
    == [line("a is too small to tap (66 by 68 px)")]
}

test "so does the gap to a risky control" {
  cancel = box("cancel", :control, Rect(0, 100, 200, 100))
  expect said_of(
    [cancel, box("send", :risky_control, Rect(221, 100, 200, 100))],
    device: phone_at(213),
  ).is_empty()
  expect said_of(
    [cancel, box("send", :risky_control, Rect(220, 100, 200, 100))],
    device: phone_at(213),
  ) == [line("cancel is too close to risky control send (20 px apart)")]
}

test "a limit that comes to less than a pixel acts as 0" {
  (a, b) = (box("a", :control, Rect(0, 0, 25, 25)), box("b", :control, Rect(25, 0, 25, 25)))
  limits = Limits { min_gap: 1 }
  expect said_of([a, b], limits) == [line("a and b are crowded (0 px apart)")]
  expect said_of([a, b], limits, Device { ..phone, density: 159 }).is_empty()
}

// A layout is made in points, and a capture takes each edge to a pixel. `bias` is the 160ths of a
// pixel that are added before the fraction is dropped.
data Capture { density: Density, bias: Int }

fn Capture.span(self, start: Int, size: Int) -> Span {
  scale = Int(@density)
  Span { start: (start * scale + @bias) / 160, end: ((start + size) * scale + @bias) / 160 }
}

fn Capture.square(self, id: Str, role: Role, left: Int, top: Int, side: Int) -> Element {
  box(id, role, Rect { x: @span(left, side), y: @span(top, side) })
}

test "a layout that just meets each limit in points has no finding, however it's captured" (
  density: Density,
  bias: u8,
  start: u8,
  min_size: u8,
  extra: u8,
  min_gap: u8,
  min_risky_gap: u8,
) {
  limits = Limits { min_target: u16(min_size) + u16(extra), min_gap, min_risky_gap, min_size }
  capture = Capture { density, bias: Int(bias) % 160 }
  (left, small, large) = (Int(start), Int(min_size), Int(limits.min_target))
  elements: List<Element> = [
    capture.square("key", :control, left, 0, large),
    capture.square("next key", :control, left + large, 0, large),
    capture.square("icon", :control, left, 2_000, small),
    capture.square("next icon", :control, left + small + min_gap, 2_000, small),
    capture.square("cancel", :control, left, 4_000, large),
    capture.square("send", :risky_control, left + large + min_risky_gap, 4_000, large),
  ]

  device = Device { name: "wall", width: 10_000_000, height: 10_000_000, density }
  expect said_of(elements, limits, device).is_empty()
}
