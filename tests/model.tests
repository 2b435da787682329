// Compares the audit with a slow model that tries every scroll position of small, random screens.
// The model uses the package's types, but none of its calculations.

import random
import touchaudit {
  Device, Element, Evidence, Finding, Kind, Limits, Obstacle, Rect, Role, Screen, Scroll, Sighting,
}

const densities: [u16; 6] = [100, 160, 160, 213, 240, 320]
pub const limits = Limits { min_target: 3, min_gap: 2, min_risky_gap: 3, min_size: 2 }

data Area { left: Int, top: Int, right: Int, bottom: Int }

fn area_of(rect: Rect) -> Area {
  Area { left: rect.x.start, top: rect.y.start, right: rect.x.end, bottom: rect.y.end }
}

fn Area.width(self) -> Int { @right - @left }
fn Area.height(self) -> Int { @bottom - @top }
fn Area.size(self) -> Int { max(@width(), 0) * max(@height(), 0) }
fn Area.has(self, x: Int, y: Int) -> Bool { @left <= x < @right and @top <= y < @bottom }

fn Area.moved(self, x: Int, y: Int) -> Area {
  Area { left: @left + x, top: @top + y, right: @right + x, bottom: @bottom + y }
}

// This has a negative width or height where there's a gap.
fn Area.common(self, other: Area) -> Area {
  Area {
    left: max(@left, other.left),
    top: max(@top, other.top),
    right: min(@right, other.right),
    bottom: min(@bottom, other.bottom),
  }
}

fn Area.joined(self, other: Area) -> Area {
  Area {
    left: min(@left, other.left),
    top: min(@top, other.top),
    right: max(@right, other.right),
    bottom: max(@bottom, other.bottom),
  }
}

// Items are listed in drawing order.
data Item { element: Element, ancestors: List<Int> }

fn add_items(edit items: List<Item>, siblings: [Element], ancestors: List<Int>) {
  for element in siblings.sorted_by(sibling => sibling.z) {
    items.push(Item { element, ancestors })
    add_items(edit items, element.children, ancestors + [items.size - 1])
  }
}

// How far each item has moved its contents.
type Position = List<(Int, Int)>

// Every way to set the given items' scrollers, with the others left alone.
fn positions(items: [Item], moving: [Int]) -> List<Position> {
  var all: List<Position> = [List.filled(items.size, (0, 0))]
  for index in moving {
    scroll = items[index].element.scroll else continue
    var more = List<Position>()
    for position in all {
      for x in -scroll.right..=scroll.left {
        for y in -scroll.down..=scroll.up {
          var next = copy position
          next[index] = (x, y)
          more.push(next)
        }
      }
    }

    all = more
  }

  all
}

fn shift(position: Position, scrollers: [Int]) -> (Int, Int) {
  (scrollers.sum(index => position[index].0), scrollers.sum(index => position[index].1))
}

fn placed(items: [Item], index: Int, position: Position) -> Area {
  (x, y) = shift(position, items[index].ancestors)
  area_of(items[index].element.frame).moved(x, y)
}

fn visible(device: Device, items: [Item], index: Int, position: Position) -> Area {
  clipped(items, index, items[index].ancestors, position)
    .common(Area { left: 0, top: 0, right: device.width, bottom: device.height })
}

fn clipped(items: [Item], index: Int, ancestors: [Int], position: Position) -> Area {
  var area = placed(items, index, position)
  for ancestor in ancestors {
    element = items[ancestor].element
    if element.clips or element.scroll is not none {
      area = area.common(placed(items, ancestor, position))
    }
  }

  area
}

// The overlays inside an item of which some part can be seen outside it.
fn own_dialogs(device: Device, items: [Item], index: Int) -> List<Int> {
  List.filled_by(items.size, other => other).filter(other => {
    items[other].element.role is :overlay
      and items[other].ancestors.has(index)
      and positions(items, items[index].ancestors).any(position => {
        area = visible(device, items, other, position)
        area.common(placed(items, index, position)).size() < area.size()
      })
  })
}

// Why no position shows all of an item with nothing over it. The boxes to blame are the lowest
// cover at each position that shows all of it.
fn obstacle(device: Device, items: [Item], index: Int) -> Obstacle? {
  dialogs = own_dialogs(device, items, index)
  var blamed = Set<Int>()
  for position in positions(items, items[index].ancestors) {
    area = visible(device, items, index, position)
    if area.size() == 0 or area != placed(items, index, position) { continue }

    lowest = List.filled_by(items.size, other => other).find_where(other => {
      is_above = other > index and not items[other].ancestors.has(index)
      is_on_a_dialog = (items[other].ancestors + [other]).any(holder => dialogs.has(holder))
      (is_above or is_on_a_dialog)
        and items[other].element.role is not :group
        and area.common(visible(device, items, other, position)).size() > 0
    })

    _ = blamed.add(try lowest)
  }

  if blamed.is_empty() { return :cut_off }
  :covered_by(blamed.keys().sorted().map(other => items[other].element.id))
}

// What can be seen of an item for one setting of the scrollers that the other item isn't in, and
// where its frame then is. The scrollers that they share can't part them, so those only reveal.
data View { part: Area, frame: Area }

fn views(device: Device, items: [Item], index: Int, other: Int) -> List<View> {
  views_from(device, items, index, shared_depth(items, index, other)).values()
}

fn shared_depth(items: [Item], index: Int, other: Int) -> Int {
  items[index].ancestors.count(ancestor => items[other].ancestors.has(ancestor))
}

// The first `depth` ancestors are shared, and each view's key has the settings of the rest.
fn views_from(device: Device, items: [Item], index: Int, depth: Int) -> Map<Position, View> {
  (shared, own) = (items[index].ancestors[..depth], items[index].ancestors[depth..])
  var parts = Map<Position, View>()
  for position in positions(items, items[index].ancestors) {
    (x, y) = shift(position, shared)
    part = visible(device, items, index, position).moved(-x, -y)
    if part.size() == 0 { continue }

    frame = placed(items, index, position).moved(-x, -y)
    edit view = parts.get_or_insert(own.map(ancestor => position[ancestor]), View { part, frame })
    view.part = view.part.joined(part)
  }

  parts
}

fn fullest(all: [View]) -> List<Area> {
  most = all.map(view => view.part.size()).max()
  all.filter(view => view.part.size() == most).map(view => view.part)
}

// Whether some pixel of a text only ever shows at places that aren't clear.
fn has_unreadable_pixel(text: [View], is_clear: fn(Int, Int) -> Bool) -> Bool {
  var seen = Set<(Int, Int)>(), uncovered = Set<(Int, Int)>()
  for view in text {
    for x in view.part.left..view.part.right {
      for y in view.part.top..view.part.bottom {
        pixel = (x - view.frame.left, y - view.frame.top)
        _ = seen.add(pixel)
        if is_clear(x, y) { _ = uncovered.add(pixel) }
      }
    }
  }

  uncovered.size < seen.size
}

// A scroller and those inside it: as they were captured, at their starts and at their ends.
fn stops(items: [Item], scroller: Int) -> List<Position> {
  ranges = List.filled_by(items.size, index => {
    is_moved = index == scroller or items[index].ancestors.has(scroller)
    if is_moved { items[index].element.scroll else Scroll {} } else { Scroll {} }
  })

  [
    ranges.map(_ => (0, 0)),
    ranges.map(range => (Int(range.left), Int(range.up))),
    ranges.map(range => (-range.right, -range.down)),
  ]
}

// Whether the upper item is an overlay that the lower one isn't in, or is on one.
fn is_overlaid(items: [Item], lower: Int, upper: Int) -> Bool {
  (items[upper].ancestors + [upper]).any(holder => {
    holds_lower = holder == lower or items[lower].ancestors.has(holder)
    items[holder].element.role is :overlay and not holds_lower
  })
}

// If the upper item is in a scroller that the lower one isn't in, what that shows at each stop.
fn shown_at_stops(items: [Item], lower: Int, upper: Int) -> List<List<Area>> {
  is_own = List.filled_by(items.size, index => not items[lower].ancestors.has(index))
  scroller = items[upper].ancestors.first_where(
    index => is_own[index] and items[index].element.scroll is not none
  ) else return []

  stops(items, scroller).map(position => {
    var covers = List<Area>()
    for index, item in items {
      if item.element.role is :group or not item.ancestors.has(scroller) { continue }
      if is_overlaid(items, lower, index) { continue }
      covers.push(clipped(items, index, item.ancestors.filter(at => is_own[at]), position))
    }

    covers
  })
}

// Something above an amount, and the depth of the ancestors that they share. If it's in a separate
// scroller it has an area for each stop, and otherwise just the captured one.
data Cover { item: Int, depth: Int, scroller: Int?, areas: List<Area> }

fn covers_of(items: [Item], amount: Int) -> List<Cover> {
  var covers = List<Cover>()
  for item in amount + 1..items.size {
    if items[item].element.role is :group or items[item].ancestors.has(amount) { continue }
    if is_overlaid(items, amount, item) { continue }

    depth = shared_depth(items, amount, item)
    own = items[item].ancestors[depth..]
    scroller: Int? = own.first_where(ancestor => items[ancestor].element.scroll is not none)
    settings = if scroller is some(index) { stops(items, index) } else { positions(items, []) }
    areas = settings.map(position => clipped(items, item, own, position))
    covers.push(Cover { item, depth, scroller, areas })
  }

  covers
}

// Why no position that shows as much of an amount as can be shown has it clear of all its covers.
// The boxes to blame are the lowest cover at each, with the separate scrollers as captured.
fn trap(device: Device, items: [Item], amount: Int) -> Obstacle? {
  ancestors = items[amount].ancestors
  all_views = List.filled_by(ancestors.size + 1, depth => views_from(device, items, amount, depth))
  most = all_views.map(views => views.values().map(view => view.part.size()).max())
  covers = covers_of(items, amount)
  var blamed = Set<Int>()
  for position in positions(items, ancestors) {
    var parts = List<Area>()
    for depth, views in all_views {
      view = views.get(ancestors[depth..].map(ancestor => position[ancestor])) else break
      if view.part.size() == most[depth] { parts.push(view.part) }
    }

    if parts.size < all_views.size { continue }
    over = List.filled_by(3, stop => covers.filter(cover => {
      cover.areas.get(stop) is some(area) and area.common(parts[cover.depth]).size() > 0
    }))

    can_all_leave = over[0].all(cover => {
      cover.scroller is not none
        and over.any(at_stop => at_stop.all(other => other.scroller != cover.scroller))
    })

    if can_all_leave { return none }
    _ = blamed.add(over[0][0].item)
  }

  if blamed.is_empty() { return none }
  :covered_by(blamed.keys().sorted().map(other => items[other].element.id))
}

fn is_control(role: Role) -> Bool { role is :control | :risky_control }

// Whether it's a whole pixel or more under the limit.
fn is_under(device: Device, pixels: Int, points: Int) -> Bool {
  points * device.density - pixels * 160 >= 160
}

fn whole_tap_area(element: Element) -> Area {
  frame = area_of(element.frame)
  given = area_of(element.tap_area else element.frame)
  if is_control(element.role) and given.size() > 0 { frame.joined(given) } else { frame }
}

// The items with one's tap area in place of its frame. That's only right for looking at that one,
// since it still clips its children at its frame.
fn with_tap_as_frame(items: [Item], index: Int) -> List<Item> {
  area = whole_tap_area(items[index].element)
  var all = copy items
  all[index].element.frame = Rect(area.left, area.top, area.width(), area.height())
  all
}

// The least that two boxes share across and down, of all their places. A gap is negative.
fn least_shared(lows: [Area], highs: [Area]) -> (Int, Int)? {
  meetings = lows.flat_map(a => highs.map(b => a.common(b)))
  (try meetings.map(area => area.width()).min(), try meetings.map(area => area.height()).min())
}

fn is_rounding(width: Int, height: Int, slack: Int) -> Bool {
  width > 0 and height > 0 and (width <= slack or height <= slack)
}

fn wrong_tap(
  device: Device,
  items: [Item],
  lower: Int,
  upper: Int,
  slack: Int,
) -> (Kind, Evidence)? {
  lows = fullest(views(device, with_tap_as_frame(items, lower), lower, upper))
  highs = fullest(views(device, with_tap_as_frame(items, upper), upper, lower))
  (width, height) = try least_shared(lows, highs)
  overlaps = width > 0 and height > 0
  gap = max(0, max(-width, -height))
  evidence: Evidence = if overlaps { :overlap(width, height) } else { :gap(gap) }
  is_risky = [lower, upper].any(index => items[index].element.role is :risky_control)
  if is_risky and is_under(device, gap, limits.min_risky_gap) { return (:risky_neighbor, evidence) }

  is_small = [lows[0], highs[0]].any(
    area => is_under(device, min(area.width(), area.height()), limits.min_target)
  )
  is_tight = is_small and is_under(device, gap, limits.min_gap)
  is_shared = overlaps and not is_rounding(width, height, slack)
  if is_shared or is_tight { (:crowded, evidence) } else { none }
}

// The most of a control's tap area that any position shows, if that's too little.
fn too_small(device: Device, items: [Item], index: Int) -> Evidence? {
  if not is_control(items[index].element.role) { return none }
  all = positions(items, items[index].ancestors)
  if all.all(position => visible(device, items, index, position).size() == 0) { return none }

  tappable = with_tap_as_frame(items, index)
  areas = all.map(position => visible(device, tappable, index, position))
  most = try areas.max_by(area => area.size())
  if not is_under(device, min(most.width(), most.height()), limits.min_size) { return none }
  :size(most.width(), most.height())
}

fn frames_overlap(device: Device, items: [Item], lower: Int, upper: Int, slack: Int) -> Bool {
  lows = fullest(views(device, items, lower, upper))
  highs = fullest(views(device, items, upper, lower))
  (width, height) = least_shared(lows, highs) else return false
  width > 0 and height > 0 and not is_rounding(width, height, slack)
}

fn pair_fault(
  device: Device,
  items: [Item],
  lower: Int,
  upper: Int,
  slack: Int,
) -> (Kind, Evidence)? {
  (low, high) = (items[lower].element.role, items[upper].element.role)
  if low is :group | :panel | :overlay | :image | :badge { return none }
  if is_overlaid(items, lower, upper) { return none }

  lower_views = views(device, items, lower, upper)
  (lows, highs) = (fullest(lower_views), fullest(views(device, items, upper, lower)))
  (width, height) = try least_shared(lows, highs)
  is_descendant = items[upper].ancestors.has(lower)
  if is_descendant and highs.any(place => lows.any(area => place.common(area) == place)) {
    return none
  }

  if is_control(low) and is_control(high) { return wrong_tap(device, items, lower, upper, slack) }
  if is_descendant or high is :group or width <= 0 or height <= 0 { return none }
  if is_rounding(width, height, slack) { return none }

  evidence = Evidence.overlap(width, height)
  for covers in shown_at_stops(items, lower, upper) {
    if lows.any(place => covers.all(cover => place.common(cover).size() == 0)) { return none }
    if low is :text
        and not has_unreadable_pixel(
          lower_views,
          (x, y) => covers.all(cover => not cover.has(x, y)),
        ) {
      return none
    }
  }

  if low is :amount { return (:covered_amount, evidence) }
  if low is :text
      and has_unreadable_pixel(lower_views, (x, y) => highs.any(cover => not cover.has(x, y))) {
    return (:covered_text, evidence)
  }

  is_in_a_badge = (items[upper].ancestors + [upper]).any(holder => {
    items[holder].element.role is :badge and not items[lower].ancestors.has(holder)
  })

  is_badged = is_in_a_badge and 2 * width * height < lows[0].size()
  if is_control(low) and not is_badged { (:covered_control, evidence) } else { none }
}

data Fault {
  kind: Kind,
  subject: Text,
  other: Text?,
  evidence: Evidence,
  by_tap_area: Bool = false,
}

// A cover is named second. Of two controls, a lone risky one is named first, or else the lesser id.
fn is_named_first(kind: Kind, lower: Element, upper: Element) -> Bool {
  if kind is not :risky_neighbor | :crowded { return true }
  if lower.role == upper.role { lower.id < upper.id } else { lower.role is :risky_control }
}

fn model_faults(screen: Screen, slack: Int = 0) -> List<Fault> {
  var items = List<Item>(), faults = List<Fault>()
  add_items(edit items, screen.elements, [])
  for lower, item in items {
    low = item.element
    if low.required and obstacle(screen.device, items, lower) is some(reason) {
      faults.push(Fault {
        kind: :unreachable,
        subject: low.id,
        other: none,
        evidence: :obstacle(reason),
      })
    }

    if too_small(screen.device, items, lower) is some(evidence) {
      faults.push(Fault { kind: :too_small, subject: low.id, other: none, evidence })
    }

    allowed = if low.role is :amount { 0 } else { slack }
    var covers = List<Int>()
    for upper in lower + 1..items.size {
      (kind, evidence) = pair_fault(screen.device, items, lower, upper, allowed) else continue
      is_on_a_cover = items[upper].ancestors.any(ancestor => covers.has(ancestor))
      if kind.name.starts_with("covered") and is_on_a_cover { continue }
      if frames_overlap(screen.device, items, lower, upper, allowed) { covers.push(upper) }

      high = items[upper].element
      (subject, other) = if is_named_first(kind, low, high) {
        (low.id, high.id)
      } else {
        (high.id, low.id)
      }

      by_tap_area = kind is :risky_neighbor | :crowded
        and [low, high].any(
          control => whole_tap_area(control).size() > area_of(control.frame).size()
        )
      faults.push(Fault { kind, subject, other, evidence, by_tap_area })
    }

    if low.role is :amount
        and covers.is_empty()
        and trap(screen.device, items, lower) is some(reason) {
      faults.push(Fault {
        kind: :covered_amount,
        subject: low.id,
        other: none,
        evidence: :obstacle(reason),
      })
    }
  }

  in_order(faults)
}

fn in_order(faults: [Fault]) -> List<Fault> {
  faults.sorted_by(fault => (Int(fault.kind), fault.subject, fault.other else ""))
}

fn Fault.new(finding: Finding, sighting: Sighting) -> Fault {
  Fault {
    kind: finding.kind,
    subject: finding.subject,
    other: finding.other,
    evidence: sighting.evidence,
    by_tap_area: sighting.by_tap_area,
  }
}

fn audited_faults(screen: Screen, slack: Int = 0) -> List<Fault> {
  touchaudit.audit([screen], Limits { ..limits, slack })
    .map(finding => Fault(finding, finding.smallest()))
}

type Maker { rng: random.Rng, count: Int = 0 }

// Most children are near their parents, and most scrollers move along one axis, as on real screens.
fn Maker.element(edit self, around: Area, depth: Int) -> Element {
  @count += 1
  id = "e{@count}"
  has_children = depth < 3 and @rng.below(2) == 0
  (least, spread) = if has_children { (2, 10) } else { (@rng.below(10).sign(), 5) }
  left = around.left - 2 + @rng.below(around.width() + 2)
  top = around.top - 2 + @rng.below(around.height() + 2)
  frame = Rect(left, top, least + @rng.below(spread), least + @rng.below(spread))
  role = if @rng.below(3) == 0 { Role.control } else { Role.all[@rng.below(Role.all.size)] }
  var element = Element {
    id,
    role,
    frame,
    z: @rng.below(3) / 2,
    clips: @rng.below(4) == 0,
    required: @rng.below(2) == 0,
  }

  if not has_children { return element }

  element.scroll = match @rng.below(5) {
    0 => Scroll { up: @rng.below(3), down: @rng.below(6) }
    1 => Scroll { left: @rng.below(3), right: @rng.below(6) }
    2 => Scroll {
      up: @rng.below(2),
      down: @rng.below(2),
      left: @rng.below(2),
      right: @rng.below(2),
    }
    else => none
  }

  for _ in 0..=@rng.below(3) { element.children.push(@element(area_of(frame), depth + 1)) }
  element
}

// A required control in nested scrollers, each with several small covers after it.
fn Maker.maze(edit self, depth: Int) -> List<Element> {
  @count += 1
  id = "e{@count}"
  inner = if depth == 0 {
    frame = Rect(3 + @rng.below(4), 3 + @rng.below(4), 1 + @rng.below(3), 1 + @rng.below(3))
    Element { id, role: :control, frame, required: true }
  } else {
    Element {
      id,
      role: :group,
      frame: Rect(1 + @rng.below(4), 1 + @rng.below(4), 4 + @rng.below(4), 4 + @rng.below(4)),
      scroll: Scroll {
        up: @rng.below(2),
        down: @rng.below(3),
        left: @rng.below(2),
        right: @rng.below(3),
      },
      children: @maze(depth - 1),
    }
  }

  var elements: List<Element> = [inner]
  for cover in 0..@rng.below(1 + 3 * depth) {
    frame = Rect(1 + @rng.below(7), 1 + @rng.below(7), 1 + @rng.below(4), 1 + @rng.below(4))
    elements.push(Element { id: "{id} cover {cover}", role: :image, frame })
  }

  elements
}

fn Maker.frame(edit self, least: Int, spread: Int) -> Rect {
  (left, top) = (@rng.below(spread), @rng.below(spread))
  Rect(left, top, least + @rng.below(spread), least + @rng.below(spread))
}

fn Maker.scroller(edit self, take children: List<Element>) -> Element {
  @count += 1
  (across, along) = ([0, 1, 4][@rng.below(3)], [0, 1, 4][@rng.below(3)])
  (left, up) = (@rng.below(across + 1), @rng.below(along + 1))
  Element {
    id: "e{@count}",
    role: :group,
    frame: if @rng.below(2) == 0 { @frame(3, 4) } else { @frame(8, 2) },
    scroll: Scroll { left, right: across - left, up, down: along - up },
    children,
  }
}

// Boxes and overlays, which may be on each other or in scrollers.
fn Maker.covers(edit self, count: Int, depth: Int) -> List<Element> {
  var covers = List<Element>()
  for _ in 0..count {
    inner_count = @rng.below(3)
    if depth > 0 and @rng.below(2) == 0 {
      contents = @covers(inner_count + 1, depth - 1)
      covers.push(@scroller(contents))
      continue
    }

    children = if depth > 0 { @covers(inner_count / 2, depth - 1) } else { [] }
    @count += 1
    role = [Role.panel, Role.image, Role.badge, Role.overlay][@rng.below(4)]
    covers.push(Element { id: "e{@count}", role, frame: @frame(1, 7), children })
  }

  covers
}

// A box in `depth` scrollers, with covers inside it and over it at each level.
fn Maker.pile(edit self, depth: Int) -> List<Element> {
  (own_count, count) = (@rng.below(4) / 2, @rng.below(if depth == 0 { 2 } else { 4 }))
  if depth > 0 {
    contents = @pile(depth - 1)
    scroller = @scroller(contents)
    return [scroller] + @covers(count, 2)
  }

  subject = Element {
    id: "subject",
    role: [Role.amount, Role.amount, Role.amount, Role.text, Role.control][@rng.below(5)],
    frame: @frame(1, 6),
    required: @rng.below(2) == 0,
    children: @covers(own_count, 2),
  }

  [subject] + @covers(count, 3)
}

// A list that moves along one axis, far enough to take a small box off another.
fn Maker.list(edit self, take children: List<Element>) -> Element {
  (back, forward) = (@rng.below(3), 1 + @rng.below(3))
  scroll = if @rng.below(2) == 0 {
    Scroll { up: back, down: forward }
  } else {
    Scroll { left: back, right: forward }
  }

  Element { ..@scroller(children), scroll }
}

// Small boxes near the middle, some of which are in lists.
fn Maker.twigs(edit self, count: Int, depth: Int) -> List<Element> {
  var twigs = List<Element>()
  for _ in 0..count {
    if depth > 0 and @rng.below(3) == 0 {
      contents = @twigs(2 * depth + 1, depth - 1)
      twigs.push(@list(contents))
      continue
    }

    @count += 1
    frame = Rect(2 + @rng.below(7), 2 + @rng.below(7), 1 + @rng.below(2), 1 + @rng.below(2))
    role = if @rng.below(8) == 0 { Role.overlay } else { Role.image }
    twigs.push(Element { id: "e{@count}", role, frame })
  }

  twigs
}

// An amount in `depth` lists, with covers that it can mostly get clear of one at a time.
fn Maker.thicket(edit self, depth: Int) -> List<Element> {
  if depth == 0 {
    width = if @rng.below(6) == 0 { 7 } else { 1 + @rng.below(3) }
    frame = Rect(3 + @rng.below(3), 3 + @rng.below(3), width, 1 + @rng.below(3))
    contents = @twigs(8, 1)
    return [Element { id: "subject", role: :amount, frame }, @list(contents)]
  }

  contents = @thicket(depth - 1)
  list = @list(contents)
  [list] + @twigs(5, 2)
}

// A scroller with a panel that slides in from one side, and sometimes a few small boxes.
fn Maker.sheet(edit self) -> Element {
  (start, size, slide, back) = (3 + @rng.below(8), 2 + @rng.below(9), @rng.below(7), @rng.below(2))
  (frame, scroll) = match @rng.below(3) {
    0 => (Rect(0, start, 14, size), Scroll { up: back, down: slide })
    1 => (Rect(0, 10 - start - size, 14, size), Scroll { up: slide, down: back })
    else => (Rect(start, 0, size, 14), Scroll { left: back, right: slide })
  }

  @count += 1
  panel = Element { id: "e{@count}", role: :panel, frame }
  count = @rng.below(2) * @rng.below(5)
  contents = [panel] + @twigs(count, 1)
  Element { ..@scroller(contents), frame: Rect(0, 0, 14, 14), scroll }
}

// A text in `depth` lists, which is often longer than the room that the sheets over it leave.
fn Maker.article(edit self, depth: Int) -> List<Element> {
  var elements: List<Element> = if depth == 0 {
    frame = Rect(1 + @rng.below(4), 1 + @rng.below(4), 1 + @rng.below(8), 1 + @rng.below(8))
    [Element { id: "subject", role: :text, frame }]
  } else {
    contents = @article(depth - 1)
    [@list(contents)]
  }

  if @rng.below(2) == 0 { elements.push(@sheet()) }
  elements
}

// Small controls in `depth` lists.
fn Maker.chips(edit self, depth: Int) -> List<Element> {
  if depth > 0 {
    contents = @chips(depth - 1)
    return [@list(contents)]
  }

  var chips = List<Element>()
  for _ in 0..3 {
    @count += 1
    frame = Rect(1 + @rng.below(7), 1 + @rng.below(7), 1 + @rng.below(4), 1 + @rng.below(4))
    role = if @rng.below(3) == 0 { Role.risky_control } else { Role.control }
    chips.push(Element { id: "e{@count}", role, frame })
  }

  chips
}

pub fn any_screen(seed: Int) -> Screen {
  var maker = Maker { rng: random.new(seed) }, elements = List<Element>()
  middle = Area { left: 1, top: 1, right: 9, bottom: 9 }
  while maker.count < 8 { elements.push(maker.element(middle, 0)) }
  device = Device {
    name: "tiny",
    width: 10 + maker.rng.below(5),
    height: 10 + maker.rng.below(5),
    density: densities[maker.rng.below(densities.size)],
  }

  Screen { name: "random", device, elements }
}

fn any_maze(seed: Int) -> Screen {
  var maker = Maker { rng: random.new(seed) }
  Screen { ..any_screen(seed), elements: maker.maze(1 + seed % 2) }
}

pub fn any_pile(seed: Int) -> Screen {
  var maker = Maker { rng: random.new(seed) }
  Screen { ..any_screen(seed), elements: maker.pile(seed % 3) }
}

pub fn any_thicket(seed: Int) -> Screen {
  var maker = Maker { rng: random.new(seed) }
  Screen { ..any_screen(seed), elements: maker.thicket(seed % 3) }
}

pub fn any_article(seed: Int) -> Screen {
  var maker = Maker { rng: random.new(seed) }
  elements = maker.article(1 + seed % 2)
  Screen { ..any_screen(seed), elements: elements + [maker.sheet()] }
}

// A control that holds lists of others, which often stick out of it. It may be in a list itself.
pub fn any_card(seed: Int) -> Screen {
  var maker = Maker { rng: random.new(seed) }
  children = maker.chips(1 + seed % 2)
  card = Element { id: "card", role: :control, frame: maker.frame(4, 4), children }
  Screen { ..any_screen(seed), elements: [if seed % 3 == 0 { maker.list([card]) } else { card }] }
}

// Gives most elements a tap area, whatever their roles. It may be empty, or miss the frame.
fn Maker.tappable(edit self, elements: [Element]) -> List<Element> {
  var all = copy elements
  for edit element in all {
    element.children = @tappable(element.children)
    if @rng.below(4) == 0 { continue }

    Rect { x, y } = element.frame
    reach = if @rng.below(5) == 0 { 8 } else { 2 }
    (left, top) = (x.start + 1 - @rng.below(reach + 2), y.start + 1 - @rng.below(reach + 2))
    (width, height) = (@rng.below(x.size() + 2 * reach), @rng.below(y.size() + 2 * reach))
    element.tap_area = Rect(left, top, width, height)
  }

  all
}

pub fn with_tap_areas(screen: Screen, seed: Int) -> Screen {
  var maker = Maker { rng: random.new(seed) }
  Screen { ..screen, elements: maker.tappable(screen.elements) }
}

fn as_controls(elements: [Element]) -> List<Element> {
  elements.map(element => Element {
    ..element,
    role: match element.role {
      :image | :amount => Role.control
      :panel => Role.risky_control
      else => element.role
    },
    children: as_controls(element.children),
  })
}

// Controls in nested and separate scrollers.
pub fn any_keypad(seed: Int) -> Screen {
  pile = any_pile(seed)
  Screen { ..pile, elements: as_controls(pile.elements) }
}

test "the audit agrees with trying every scroll position" (seed: u32) {
  screen = each(any_screen(seed), any_maze(seed), with_tap_areas(any_screen(seed), seed))
  expect audited_faults(screen) == model_faults(screen)
}

test "it agrees on fixed seeds, which between them show every kind of fault and obstacle" {
  set_time_limit(120s)

  var kinds = Set<Kind>(), culprit_counts = Set<Int>()
  for seed in 0..6_000 {
    screen = if seed < 5_000 { any_screen(seed) } else { any_maze(seed) }
    faults = audited_faults(screen)
    expect faults == model_faults(screen)
    for fault in faults {
      _ = kinds.add(fault.kind)
      if fault.evidence is :obstacle(reason) {
        _ = culprit_counts.add(if reason is :covered_by(ids) { ids.size } else { 0 })
      }
    }
  }

  expect kinds.size == Kind.all.size
  expect [0, 1, 2, 3, 4].all(count => culprit_counts.has(count))
}

test "it agrees on piles of scrollers and overlays" {
  set_time_limit(120s)

  screen = any_pile(each(0..4_000))
  expect audited_faults(screen) == model_faults(screen)
}

test "it agrees on long texts under sheets" {
  set_time_limit(120s)

  screen = any_article(each(0..4_000))
  expect audited_faults(screen) == model_faults(screen)
}

test "it agrees on controls that scroll inside another" {
  set_time_limit(120s)

  seed = each(0..1_500)
  screen = each(any_card(seed), with_tap_areas(any_card(seed), seed))
  expect audited_faults(screen) == model_faults(screen)
}

test "it agrees on screens with tap areas" {
  set_time_limit(120s)

  seed = each(0..3_600)
  screen = with_tap_areas(if seed < 3_000 { any_screen(seed) } else { any_keypad(seed) }, seed)
  expect audited_faults(screen) == model_faults(screen)
}

// A screen of each sort in turn.
pub fn any_sort(seed: Int) -> Screen {
  match seed % 5 {
    0 => any_screen(seed)
    1 => with_tap_areas(any_screen(seed), seed)
    2 => with_tap_areas(any_keypad(seed), seed)
    3 => any_pile(seed)
    else => any_thicket(seed)
  }
}

test "it agrees with slack, which changes hundreds of the answers" {
  set_time_limit(120s)

  slack = each(1, 2)
  var changed = 0
  for seed in 0..3_000 {
    screen = any_sort(seed)
    faults = audited_faults(screen, slack)
    expect faults == model_faults(screen, slack)
    if faults != audited_faults(screen) { changed += 1 }
  }

  expect changed >= 500
}

test "it agrees on amounts among small covers, hundreds of which are trapped" {
  set_time_limit(120s)

  var culprit_counts = List<Int>()
  for seed in 0..10_000 {
    faults = model_faults(any_thicket(seed))
    expect audited_faults(any_thicket(seed)) == faults
    for fault in faults {
      if fault.evidence is :obstacle(:covered_by(ids)) { culprit_counts.push(ids.size) }
    }
  }

  expect culprit_counts.size >= 800 and [1, 2, 3, 4].all(count => culprit_counts.has(count))
}

// A background can't be at fault, but it moves the other boxes to other lanes, blocks and groups.
test "it agrees wherever the boxes fall among the vectors' lanes" {
  set_time_limit(120s)

  seed = each(0..300)
  screen = each(any_screen(seed), with_tap_areas(any_screen(seed), seed))
  expected = model_faults(screen)
  for count in [7, 11, 13, 15, 250, 253] {
    backgrounds = List.filled_by(count, at => Element {
      id: "background {at}",
      role: :panel,
      frame: Rect(0, 0, 1, 1),
      z: -1,
    })

    expect audited_faults(Screen { ..screen, elements: backgrounds + screen.elements }) == expected
  }
}

fn area_in_points(device: Device) -> F64 {
  F64(device.width * device.height * 160 * 160) / F64(Int(device.density) * Int(device.density))
}

test "a test run has each of the model's faults once, and names the smallest device" (seed: u32) {
  var rng = random.new(seed)
  layouts = List.filled_by(2, _ => any_screen(rng.below(1 << 32)).elements)
  screens = List.filled_by(8, at => Screen {
    name: "screen {rng.below(2)}",
    device: any_screen(rng.below(1 << 32)).device,
    text_percent: u16(100 + at),
    elements: layouts[rng.below(2)],
  })

  findings = touchaudit.audit(screens, limits)
  for screen in screens {
    var sighted = List<Fault>()
    for finding in findings {
      for sighting in finding.sightings {
        if sighting.text_percent != screen.text_percent { continue }
        expect finding.screen == screen.name and sighting.device == screen.device
        expect area_in_points(finding.smallest().device) <= area_in_points(screen.device)
        sighted.push(Fault(finding, sighting))
      }
    }

    expect sighted == model_faults(screen)
  }

  problems = findings.map(finding => (finding.screen, finding.kind, finding.subject, finding.other))
  expect Set.of(problems).size == findings.size
}
