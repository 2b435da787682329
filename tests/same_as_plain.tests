// Compares whole answers with the plain audit's, on screens that are too large for the model.

import random
import touchaudit { Device, DuplicateId, Element, Finding, Limits, Rect, Role, Screen, Scroll }
import /bench/bank
import ./plain

type Answer = found(List<Finding>) | refused(DuplicateId)

fn answer(screens: [Screen], limits: Limits) -> Answer {
  Answer.found(touchaudit.audit(screens, limits)) catch e { :refused(e) }
}

fn expect_plain_answer(screens: [Screen], limits: Limits = Limits {}) {
  slow: Answer = Answer.found(plain.audit(screens, limits)) catch e { :refused(e) }
  expect answer(screens, limits) == slow
}

test "a bank's screens have the plain audit's findings" {
  set_time_limit(120s)

  first = 12 * each(0..10)
  has_tap_areas = each(false, true)
  var screens = List<Screen>()
  for number in first..first + 12 {
    for (device, text_percent) in [(number % 8, u16(130)), (1, 200)] {
      screens.push(bank.capture(number, bank.devices[device], text_percent, has_tap_areas))
    }
  }

  expect_plain_answer(screens)
}

// One in `scroller_odds` of the elements that have children scroll.
type Maker { rng: random.Rng, scroller_odds: Int, repeats_ids: Bool, count: Int = 0 }

fn Maker.range(edit self) -> Int { @rng.below(2) * @rng.below(150) }

fn Maker.id(edit self) -> Text {
  @count += 1
  number = if @repeats_ids and @rng.below(100) == 0 { @rng.below(@count) } else { @count }
  "{"a/".repeat(number % 23)}{number}{"/z".repeat(number % 19)}"
}

fn Maker.element(edit self, around: Rect, depth: Int) -> Element {
  child_count = if depth < 5 and @rng.below(3) == 0 { 1 + @rng.below(7) } else { 0 }
  spread = if child_count > 0 { 200 } else { 40 }
  left = around.x.start - 20 + @rng.below(around.x.size() + 30)
  top = around.y.start - 20 + @rng.below(around.y.size() + 30)
  var element = Element {
    id: @id(),
    role: Role.all[@rng.below(Role.all.size)],
    frame: Rect(left, top, @rng.below(spread), @rng.below(spread)),
    z: if @rng.below(6) == 0 { @rng.below(5) - 2 } else { 0 },
    clips: @rng.below(6) == 0,
    required: @rng.below(5) == 0,
  }

  if @rng.below(@scroller_odds) == 0 {
    element.scroll = Scroll { up: @range(), down: @range(), left: @range(), right: @range() }
  }

  // Most tap areas are around their frames, and some are anywhere.
  if @rng.below(3) == 0 {
    (reach, size) = (if @rng.below(6) == 0 { 300 } else { 20 }, @rng.below(spread + 30))
    (x, y) = (left + reach / 4 - @rng.below(reach), top + reach / 4 - @rng.below(reach))
    element.tap_area = Rect(x, y, size, @rng.below(spread + 30))
  }

  for _ in 0..child_count { element.children.push(@element(element.frame, depth + 1)) }
  element
}

// Captures often share a name, a device or a text size, and ids recur from one to the next.
fn any_large_screen(edit rng: random.Rng, max_count: Int, repeats_ids: Bool) -> Screen {
  var maker = Maker {
    rng: random.new(rng.below(1 << 32)),
    scroller_odds: 1 + rng.below(5),
    repeats_ids,
  }

  device = Device {
    name: "device {rng.below(2)}",
    width: 300 + 300 * rng.below(2),
    height: 300 + 300 * rng.below(2),
    density: u16(160 + 160 * rng.below(2)),
  }

  count = rng.below(max_count)
  var elements = List<Element>()
  while maker.count < count { elements.push(maker.element(Rect(0, 0, 400, 400), 0)) }
  Screen { name: "screen {rng.below(3)}", device, text_percent: u16(100 + rng.below(2)), elements }
}

test "random test runs have the plain audit's findings, or its failure" (seed: u32) {
  var rng = random.new(seed)
  repeats_ids = rng.below(4) == 0
  limits = Limits {
    min_target: u16(rng.below(50)),
    min_gap: u16(rng.below(3) * 5),
    min_risky_gap: u16(rng.below(3) * 8),
    min_size: u16(rng.below(3) * 12),
  }

  count = 1 + rng.below(8)
  screens = List.filled_by(count, _ => any_large_screen(edit rng, 80, repeats_ids))
  expect_plain_answer(screens, limits)
  expect_plain_answer(screens, Limits { ..limits, slack: 1 + rng.below(12) })
}

test "so do screens of hundreds of boxes" {
  set_time_limit(120s)

  var rng = random.new(each(0..20))
  expect_plain_answer([any_large_screen(edit rng, 900, false)])
}

test "and runs of hundreds of captures" {
  var rng = random.new(each(0..4))
  repeats_ids = each(false, true)
  expect_plain_answer(List.filled_by(300, _ => any_large_screen(edit rng, 8, repeats_ids)))
}

test "the order of the captures never changes the answer" (seed: u32) {
  var rng = random.new(seed)
  repeats_ids = rng.below(3) == 0
  var screens = List.filled_by(60, _ => any_large_screen(edit rng, 30, repeats_ids))
  before = answer(screens, Limits {})
  rng.shuffle(edit screens)
  expect answer(screens, Limits {}) == before
}
