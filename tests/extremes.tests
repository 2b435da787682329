// Screens at the edges of what the types allow.

import random
import touchaudit { Device, Element, Limits, Rect, Role, Screen, Scroll, Span }
import ./plain

const edge = 1_000_000_000
const coordinates = [-edge, -edge + 1, -1, 0, 0, 1, 2, edge - 1, edge, edge]
const ranges = [0, 1, edge, 2 * edge]

fn pick(edit rng: random.Rng, choices: [Int]) -> Int { choices[rng.below(choices.size)] }

fn any_span(edit rng: random.Rng) -> Span {
  a = pick(edit rng, coordinates)
  b = pick(edit rng, coordinates)
  Span { start: min(a, b), end: max(a, b) }
}

fn any_element(edit rng: random.Rng, id: Str) -> Element {
  frame = Rect { x: any_span(edit rng), y: any_span(edit rng) }
  var element = Element { id, role: Role.all[rng.below(Role.all.size)], frame, required: true }
  if rng.below(2) == 0 {
    element.scroll = Scroll {
      up: pick(edit rng, ranges),
      down: pick(edit rng, ranges),
      left: pick(edit rng, ranges),
      right: pick(edit rng, ranges),
    }
  }

  if rng.below(2) == 0 {
    element.tap_area = Rect { x: any_span(edit rng), y: any_span(edit rng) }
  }

  if id.size < 4 {
    element.children = [0, 1, 2].map(child => any_element(edit rng, "{id}{child}"))
  }

  element
}

test "huge frames and ranges don't panic, and a clipped-away copy changes nothing" (
  seed: u32,
  drawn: Limits,
) {
  // A large slack lets most covers pass.
  limits = each(drawn, Limits { ..drawn, slack: 0 })
  var rng = random.new(seed)
  device = Device { name: "wall", width: edge, height: edge, density: each(1, 65_535) }
  elements: List<Element> = [any_element(edit rng, "a"), any_element(edit rng, "b")]
  screen = Screen { name: "huge", device, elements }
  findings = touchaudit.audit([screen, screen], limits)
  expect findings == plain.audit([screen, screen], limits)

  hidden = Element {
    id: "closed",
    role: :group,
    frame: Rect(0, 0, edge, 0),
    clips: true,
    children: [any_element(edit rng, "c")],
  }

  with_hidden = Screen { ..screen, elements: elements + [hidden] }
  (added, kept) = {
    all = touchaudit.audit([with_hidden, with_hidden], limits)
    (
      all.filter(finding => finding.subject.starts_with("c")),
      all.filter(finding => not finding.subject.starts_with("c")),
    )
  }

  expect kept == findings

  // All 40 of the hidden elements are required.
  expect added.size == 40 and added.all(finding => finding.kind is :unreachable)
}

test "a tree can be thousands of levels deep" {
  frame = Rect(0, 0, 50, 50)
  var element = Element { id: "total", role: :amount, frame }
  for _ in 0..5_000 {
    element = Element { id: "", role: :group, frame, children: [take element] }
  }

  screen = Screen {
    name: "deep",
    device: Device { name: "phone", width: 320, height: 480 },
    elements: [take element, Element { id: "ad", role: :image, frame }],
  }

  expect touchaudit.audit([take screen]).map(finding => finding.subject) == ["total"]
}
