import random
import ./geometry { Rect }
import ./helpers { box, capture }
import ./screen { Device }

const watch = Device { name: "watch", width: 400, height: 400, density: 320 }
const sharp_phone = Device { name: "sharp phone", width: 1170, height: 2532, density: 480 }
const tablet = Device { name: "tablet", width: 768, height: 1024 }

fn pay(device: Device, text_percent: u16, gap: Int) -> Screen {
  elements: List<screen.Element> = [
    box("cancel", :control, Rect(0, 0, 150, 150)),
    box("send", :risky_control, Rect(150 + gap, 0, 150, 150)),
  ]
  Screen { ..capture(elements, device), text_percent }
}

fn places(finding: Finding) -> List<Text> {
  finding.sightings.map(sighting => "{sighting.device.name} {sighting.text_percent}")
}

test "a problem is reported once, with the smallest device in points first" (seed: u8) {
  var screens: List<Screen> = [
    pay(tablet, 100, 15),
    pay(sharp_phone, 100, 48),
    pay(sharp_phone, 150, 47),
    pay(sharp_phone, 200, 0),
    pay(watch, 200, 32),
  ]
  var rng = random.new(seed)
  rng.shuffle(edit screens)

  findings = audit(screens, Limits {})
  expect findings.map(places) == [["sharp phone 150", "sharp phone 200", "tablet 100"]]
  expect findings[0].smallest()
    == Sighting { device: sharp_phone, text_percent: 150, evidence: :gap(47) }
}

test "of two devices with the same area, the narrower is smaller" {
  landscape = Device { name: "landscape", width: 1024, height: 768 }
  expect audit([pay(landscape, 100, 0), pay(tablet, 200, 0)], Limits {})[0].smallest().device
    == tablet
}

test "of two captures that tie, the worse sighting is first, whichever is passed first" {
  (near, far) = (pay(tablet, 100, 3), pay(tablet, 100, 9))
  findings = audit(each([near, far], [far, near]), Limits {})
  expect findings[0].sightings.map(sighting => sighting.evidence) == [:gap(3), :gap(9)]
}

test "of two devices that differ only in density, the coarser is first" {
  sharp = pay(Device { name: "tablet", width: 1536, height: 2048, density: 320 }, 100, 0)
  coarse = pay(tablet, 100, 9)
  expect audit(each([sharp, coarse], [coarse, sharp]), Limits {})[0].smallest().device == tablet
}

fn repeating(name: Str, id: Str) -> Screen {
  twin = box(id, :text, Rect(0, 0, 5, 5))
  Screen { ..capture([twin, twin]), name }
}

test "of captures that tie and repeat an id, the same one is named in any order" (seed: u8) {
  var screens: List<Screen> = [
    repeating("pay", "a"),
    repeating("login", "c"),
    repeating("login", "b"),
  ]
  var rng = random.new(seed)
  rng.shuffle(edit screens)
  expect audit(screens, Limits {}) fails DuplicateId { screen: "login", device: "phone", id: "b" }
}

test "a pair is one finding whichever is on top, but screens are kept apart" {
  keys: List<screen.Element> = [
    box("b", :control, Rect(0, 0, 20, 20)),
    box("a", :control, Rect(21, 0, 20, 20)),
  ]
  screens = [
    capture(keys),
    capture(keys.reversed()),
    Screen { ..capture(keys), name: "login" },
    pay(tablet, 100, 0),
  ]
  expect audit(screens, Limits {})
      .map(finding => "{finding.kind} {finding.screen} {finding.subject} {finding.sightings.size}")
    == [
      "risky_neighbor s send 1",
      "crowded login a 1",
      "crowded s a 2",
      "too_small login a 1",
      "too_small login b 1",
      "too_small s a 2",
      "too_small s b 2",
    ]
}

test "the limits can be changed" {
  expect audit([pay(tablet, 100, 15)], Limits { min_risky_gap: 15 }).is_empty()
  expect audit([pay(tablet, 100, 30)], Limits { min_target: 151, min_gap: 31 })
      .map(finding => finding.kind)
    == [:crowded]
}

test "only groups may share an id" {
  frame = Rect(0, 0, 5, 5)
  expect audit([capture([box("a", :group, frame), box("a", :group, frame)])], Limits {}).is_empty()
  expect audit(
    [capture([box("a", :text, frame, [box("a", :image, frame)])])],
    Limits {},
  ) fails DuplicateId { screen: "s", device: "phone", id: "a" }
}

test "no screens, and a screen with nothing on it, have no findings" {
  expect audit([], Limits {}).is_empty() and audit([capture([])], Limits {}).is_empty()
}

test "findings and failures read as sentences" {
  keys = capture([
    box("1", :control, Rect(0, 0, 20, 20)),
    box("2", :control, Rect(21, 0, 20, 20)),
    screen.Element { ..box("ok", :control, Rect(0, 558, 20, 20)), required: true },
  ])
  expect audit([keys], Limits {}).map(finding => "{finding}") == [
    "s: ok can't be scrolled fully into view (cut off) on phone at 100% text",
    "s: 1 and 2 are crowded (1 px apart) on phone at 100% text",
    "s: 1 is too small to tap (20 by 20 px) on phone at 100% text",
    "s: 2 is too small to tap (20 by 20 px) on phone at 100% text",
    "s: ok is too small to tap (20 by 10 px) on phone at 100% text",
  ]
  expect "{DuplicateId { screen: "pay", device: "phone", id: "ok" }}"
    == "pay on phone has two elements with the id ok"
}
