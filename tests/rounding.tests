// What the audit says where a limit in points isn't a whole number of pixels.

import touchaudit { Density, Device, Element, Rect, Screen, Scroll }
import /src/helpers { box, scroller }

fn said_at(density: Density, elements: List<Element>) -> List<Text> {
  device = Device { name: "phone", width: 1080, height: 2340, density }
  touchaudit.audit([Screen { name: "s", device, elements }]).map(finding => "{finding}")
}

fn line(problem: Str) -> Text { "s: {problem} on phone at 100% text" }

test "a row of 44 points isn't small, whichever way it's rounded" {
  a = box("a", :control, Rect(0, 0, 1080, 116))
  expect said_at(420, [a, box("b", :control, Rect(0, 116, 1080, 115))]).is_empty()
  expect said_at(420, [a, box("b", :control, Rect(0, 116, 1080, 114))])
    == [line("a and b are crowded (0 px apart)")]
}

test "so a list of them has no finding" {
  edges = List.filled_by(201, at => (at * 44 * 420 + 80) / 160)
  rows = List.filled_by(200, at => {
    box("row{at}", :control, Rect(0, edges[at], 1080, edges[at + 1] - edges[at]))
  })

  expect said_at(420, [scroller(Rect(0, 0, 1080, 2340), Scroll { down: 20_760 }, rows)]).is_empty()
}

test "a gap or a size fails only if it's a whole pixel under its limit" {
  (a, b) = (box("a", :control, Rect(100, 100, 67, 68)), box("b", :control, Rect(188, 100, 68, 68)))
  expect said_at(450, [a, box("b", :control, Rect(189, 100, 68, 68))]).is_empty()
  expect said_at(450, [a, b]) == [line("a and b are crowded (21 px apart)")]
  expect said_at(450, [box("a", :control, Rect(100, 100, 66, 68)), b])
    == [line("a is too small to tap (66 by 68 px)")]
}

test "so does the gap to a risky control" {
  cancel = box("cancel", :control, Rect(0, 100, 200, 100))
  expect said_at(213, [cancel, box("send", :risky_control, Rect(221, 100, 200, 100))]).is_empty()
  expect said_at(213, [cancel, box("send", :risky_control, Rect(220, 100, 200, 100))])
    == [line("cancel is too close to risky control send (20 px apart)")]
}
