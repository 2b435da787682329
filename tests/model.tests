// Compares the audit with a slow model that tries every scroll position of small, random screens.
// The model uses the package's types, but none of its calculations.

import random
import touchaudit { Device, Element, Limits, Rect, Role, Screen, Scroll }

const screen_size = 12
const limits = Limits { min_target: 3, min_gap: 2, min_risky_gap: 3 }

data Area { left: Int, top: Int, right: Int, bottom: Int }

fn area_of(rect: Rect) -> Area {
  Area { left: rect.x.start, top: rect.y.start, right: rect.x.end, bottom: rect.y.end }
}

fn Area.width(self) -> Int { @right - @left }
fn Area.height(self) -> Int { @bottom - @top }
fn Area.size(self) -> Int { max(@width(), 0) * max(@height(), 0) }
fn Area.has(self, x: Int, y: Int) -> Bool { @left <= x < @right and @top <= y < @bottom }

fn Area.moved(self, x: Int, y: Int) -> Area {
  Area { left: @left + x, top: @top + y, right: @right + x, bottom: @bottom + y }
}

// This has a negative width or height where there's a gap.
fn Area.common(self, other: Area) -> Area {
  Area {
    left: max(@left, other.left),
    top: max(@top, other.top),
    right: min(@right, other.right),
    bottom: min(@bottom, other.bottom),
  }
}

fn Area.joined(self, other: Area) -> Area {
  Area {
    left: min(@left, other.left),
    top: min(@top, other.top),
    right: max(@right, other.right),
    bottom: max(@bottom, other.bottom),
  }
}

// Items are listed in drawing order.
data Item { element: Element, ancestors: List<Int> }

fn add_items(edit items: List<Item>, siblings: [Element], ancestors: List<Int>) {
  for element in siblings.sorted_by(sibling => sibling.z) {
    items.push(Item { element, ancestors })
    add_items(edit items, element.children, ancestors + [items.size - 1])
  }
}

// How far each item has moved its contents.
type Position = List<(Int, Int)>

// Every way to set the given items' scrollers, with the others left alone.
fn positions(items: [Item], moving: [Int]) -> List<Position> {
  var all: List<Position> = [List.filled(items.size, (0, 0))]
  for index in moving {
    scroll = items[index].element.scroll else continue
    var more = List<Position>()
    for position in all {
      for x in -scroll.right..=scroll.left {
        for y in -scroll.down..=scroll.up {
          var next = copy position
          next[index] = (x, y)
          more.push(next)
        }
      }
    }

    all = more
  }

  all
}

fn shift(position: Position, scrollers: [Int]) -> (Int, Int) {
  (scrollers.sum(index => position[index].0), scrollers.sum(index => position[index].1))
}

fn placed(items: [Item], index: Int, position: Position) -> Area {
  (x, y) = shift(position, items[index].ancestors)
  area_of(items[index].element.frame).moved(x, y)
}

fn visible(items: [Item], index: Int, position: Position) -> Area {
  var area = placed(items, index, position)
    .common(Area { left: 0, top: 0, right: screen_size, bottom: screen_size })
  for ancestor in items[index].ancestors {
    element = items[ancestor].element
    if element.clips or element.scroll is not none {
      area = area.common(placed(items, ancestor, position))
    }
  }

  area
}

fn can_be_uncovered(items: [Item], index: Int) -> Bool {
  positions(items, items[index].ancestors).any(position => {
    area = visible(items, index, position)
    if area.size() == 0 or area != placed(items, index, position) { return false }
    for other in index + 1..items.size {
      can_cover = items[other].element.role is not :group and not items[other].ancestors.has(index)
      if can_cover and area.common(visible(items, other, position)).size() > 0 { return false }
    }

    true
  })
}

// What can be seen of an item for one setting of the scrollers that the other item isn't in, and
// where its frame then is. The scrollers that they share can't part them, so those only reveal.
data View { part: Area, frame: Area }

fn views(items: [Item], index: Int, other: Int) -> List<View> {
  shared = items[index].ancestors.filter(ancestor => items[other].ancestors.has(ancestor))
  own = items[index].ancestors.filter(ancestor => not shared.has(ancestor))
  var parts = Map<Position, View>()
  for position in positions(items, items[index].ancestors) {
    (x, y) = shift(position, shared)
    part = visible(items, index, position).moved(-x, -y)
    if part.size() == 0 { continue }

    frame = placed(items, index, position).moved(-x, -y)
    edit view = parts.get_or_insert(own.map(ancestor => position[ancestor]), View { part, frame })
    view.part = view.part.joined(part)
  }

  parts.values()
}

fn fullest(all: [View]) -> List<Area> {
  most = all.map(view => view.part.size()).max()
  all.filter(view => view.part.size() == most).map(view => view.part)
}

fn has_unreadable_pixel(text: [View], covers: [Area]) -> Bool {
  var seen = Set<(Int, Int)>(), uncovered = Set<(Int, Int)>()
  for view in text {
    for x in view.part.left..view.part.right {
      for y in view.part.top..view.part.bottom {
        pixel = (x - view.frame.left, y - view.frame.top)
        _ = seen.add(pixel)
        if covers.any(cover => not cover.has(x, y)) { _ = uncovered.add(pixel) }
      }
    }
  }

  uncovered.size < seen.size
}

fn is_control(role: Role) -> Bool { role is :control | :risky_control }

// Returns the kind of fault and its evidence.
fn pair_fault(items: [Item], lower: Int, upper: Int) -> (Text, Text)? {
  (low, high) = (items[lower].element.role, items[upper].element.role)
  for holder in items[upper].ancestors + [upper] {
    holds_lower = holder == lower or items[lower].ancestors.has(holder)
    if items[holder].element.role is :overlay and not holds_lower { return none }
  }

  lower_views = views(items, lower, upper)
  (lows, highs) = (fullest(lower_views), fullest(views(items, upper, lower)))
  meetings = lows.flat_map(a => highs.map(b => a.common(b)))
  width = try meetings.map(area => area.width()).min()
  height = try meetings.map(area => area.height()).min()
  overlaps = width > 0 and height > 0
  gap = max(0, max(-width, -height))
  evidence: Text = if overlaps { "{width}x{height}" } else { "{gap}" }

  is_descendant = items[upper].ancestors.has(lower)
  if is_descendant and width == highs[0].width() and height == highs[0].height() { return none }
  if is_control(low) and is_control(high) {
    if (low is :risky_control or high is :risky_control) and gap < 3 {
      return ("risky_neighbor", evidence)
    }

    is_small = [lows[0], highs[0]].any(area => area.width() < 3 or area.height() < 3)
    return if overlaps or (is_small and gap < 2) { ("crowded", evidence) } else { none }
  }

  if is_descendant or high is :group or not overlaps { return none }
  if low is :amount { return ("covered_amount", evidence) }
  if low is :text and has_unreadable_pixel(lower_views, highs) { return ("covered_text", evidence) }
  is_badged = high is :badge and 2 * width * height < lows[0].size()
  if is_control(low) and not is_badged { ("covered_control", evidence) } else { none }
}

fn line(kind: Str, subject: Str, other: Str, evidence: Str) -> Text {
  is_swapped = not kind.starts_with("covered") and other < subject
  if is_swapped {
    "{kind} {other} {subject} {evidence}"
  } else {
    "{kind} {subject} {other} {evidence}"
  }
}

fn model_lines(screen: Screen) -> List<Text> {
  var items = List<Item>(), lines = List<Text>()
  add_items(edit items, screen.elements, [])
  for lower, item in items {
    if item.element.required and not can_be_uncovered(items, lower) {
      lines.push(line("unreachable", item.element.id, "", ""))
    }

    var covers = List<Int>()
    for upper in lower + 1..items.size {
      (kind, evidence) = pair_fault(items, lower, upper) else continue
      if kind.starts_with("covered") {
        if items[upper].ancestors.any(ancestor => covers.has(ancestor)) { continue }
        covers.push(upper)
      }

      lines.push(line(kind, item.element.id, items[upper].element.id, evidence))
    }
  }

  lines.sorted()
}

fn audited_lines(screen: Screen) -> List<Text> {
  lines = touchaudit.audit([screen], limits).map(finding => {
    evidence: Text = match finding.smallest().evidence {
      :overlap(width, height) => "{width}x{height}"
      :gap(pixels) => "{pixels}"
      :obstacle(_) => ""
    }

    line(finding.kind.name, finding.subject, finding.other else "", evidence)
  })

  lines.sorted()
}

type Maker { rng: random.Rng, count: Int = 0 }

// Most children are near their parents, and most scrollers move along one axis, as on real screens.
fn Maker.element(edit self, around: Area, depth: Int) -> Element {
  @count += 1
  id = "e{@count}"
  has_children = depth < 3 and @rng.below(2) == 0
  (least, spread) = if has_children { (2, 10) } else { (@rng.below(10).sign(), 5) }
  left = around.left - 2 + @rng.below(around.width() + 2)
  top = around.top - 2 + @rng.below(around.height() + 2)
  frame = Rect(left, top, least + @rng.below(spread), least + @rng.below(spread))
  role = if @rng.below(3) == 0 { Role.control } else { Role.all[@rng.below(Role.all.size)] }
  var element = Element {
    id,
    role,
    frame,
    z: @rng.below(3) / 2,
    clips: @rng.below(4) == 0,
    required: @rng.below(2) == 0,
  }

  if not has_children { return element }

  element.scroll = match @rng.below(5) {
    0 => Scroll { up: @rng.below(3), down: @rng.below(6) }
    1 => Scroll { left: @rng.below(3), right: @rng.below(6) }
    2 => Scroll {
      up: @rng.below(2),
      down: @rng.below(2),
      left: @rng.below(2),
      right: @rng.below(2),
    }
    else => none
  }

  for _ in 0..=@rng.below(3) { element.children.push(@element(area_of(frame), depth + 1)) }
  element
}

fn any_screen(seed: Int) -> Screen {
  var maker = Maker { rng: random.new(seed) }, elements = List<Element>()
  middle = Area { left: 1, top: 1, right: 9, bottom: 9 }
  while maker.count < 8 { elements.push(maker.element(middle, 0)) }
  Screen {
    name: "random",
    device: Device { name: "tiny", width: screen_size, height: screen_size },
    elements,
  }
}

test "the audit agrees with trying every scroll position" (seed: u32) {
  screen = any_screen(seed)
  expect audited_lines(screen) == model_lines(screen)
}

test "it agrees on fixed seeds, which between them show every kind of fault" {
  set_time_limit(120s)

  var kinds = Set<Text>()
  for seed in 0..5_000 {
    screen = any_screen(seed)
    lines = audited_lines(screen)
    expect lines == model_lines(screen)
    for text in lines { _ = kinds.add(text.cut(' ').0) }
  }

  expect kinds.size == touchaudit.Kind.all.size
}
