// A slow model of the audit, which tries every scroll position of a small screen. It uses the
// package's types, but none of its calculations.

import touchaudit { Device, Element, Evidence, Kind, Obstacle, Rect, Role, Screen, Scroll }
import ./random_screens { limits }

data Area { left: Int, top: Int, right: Int, bottom: Int }

fn area_of(rect: Rect) -> Area {
  Area { left: rect.x.start, top: rect.y.start, right: rect.x.end, bottom: rect.y.end }
}

fn Area.width(self) -> Int { @right - @left }
fn Area.height(self) -> Int { @bottom - @top }
fn Area.size(self) -> Int { max(@width(), 0) * max(@height(), 0) }
fn Area.has(self, x: Int, y: Int) -> Bool { @left <= x < @right and @top <= y < @bottom }

fn Area.moved(self, x: Int, y: Int) -> Area {
  Area { left: @left + x, top: @top + y, right: @right + x, bottom: @bottom + y }
}

// This has a negative width or height where there's a gap.
fn Area.common(self, other: Area) -> Area {
  Area {
    left: max(@left, other.left),
    top: max(@top, other.top),
    right: min(@right, other.right),
    bottom: min(@bottom, other.bottom),
  }
}

fn Area.joined(self, other: Area) -> Area {
  Area {
    left: min(@left, other.left),
    top: min(@top, other.top),
    right: max(@right, other.right),
    bottom: max(@bottom, other.bottom),
  }
}

// Items are listed in drawing order.
data Item { element: Element, ancestors: List<Int> }

fn add_items(edit items: List<Item>, siblings: [Element], ancestors: List<Int>) {
  for element in siblings.sorted_by(sibling => sibling.z) {
    items.push(Item { element, ancestors })
    add_items(edit items, element.children, ancestors + [items.size - 1])
  }
}

// How far each item has moved its contents.
type Position = List<(Int, Int)>

// Every way to set the given items' scrollers, with the others left alone.
fn positions(items: [Item], moving: [Int]) -> List<Position> {
  var all: List<Position> = [List.filled(items.size, (0, 0))]
  for index in moving {
    scroll = items[index].element.scroll else continue
    var more = List<Position>()
    for position in all {
      for x in -scroll.right..=scroll.left {
        for y in -scroll.down..=scroll.up {
          var next = copy position
          next[index] = (x, y)
          more.push(next)
        }
      }
    }

    all = more
  }

  all
}

fn shift(position: Position, scrollers: [Int]) -> (Int, Int) {
  (scrollers.sum(index => position[index].0), scrollers.sum(index => position[index].1))
}

fn placed(items: [Item], index: Int, position: Position) -> Area {
  (x, y) = shift(position, items[index].ancestors)
  area_of(items[index].element.frame).moved(x, y)
}

fn visible(device: Device, items: [Item], index: Int, position: Position) -> Area {
  clipped(items, index, items[index].ancestors, position)
    .common(Area { left: 0, top: 0, right: device.width, bottom: device.height })
}

fn clipped(items: [Item], index: Int, ancestors: [Int], position: Position) -> Area {
  var area = placed(items, index, position)
  for ancestor in ancestors {
    element = items[ancestor].element
    if element.clips or element.scroll is not none {
      area = area.common(placed(items, ancestor, position))
    }
  }

  area
}

// The overlays inside an item of which some part can be seen outside it.
fn own_dialogs(device: Device, items: [Item], index: Int) -> List<Int> {
  List.filled_by(items.size, other => other).filter(other => {
    items[other].element.role is :overlay
      and items[other].ancestors.has(index)
      and positions(items, items[index].ancestors).any(position => {
        area = visible(device, items, other, position)
        area.common(placed(items, index, position)).size() < area.size()
      })
  })
}

// Why no position shows all of an item with nothing over it. The boxes to blame are the lowest
// cover at each position that shows all of it.
fn obstacle(device: Device, items: [Item], index: Int) -> Obstacle? {
  dialogs = own_dialogs(device, items, index)
  var blamed = Set<Int>()
  for position in positions(items, items[index].ancestors) {
    area = visible(device, items, index, position)
    if area.size() == 0 or area != placed(items, index, position) { continue }

    lowest = List.filled_by(items.size, other => other).find_where(other => {
      is_above = other > index and not items[other].ancestors.has(index)
      is_on_a_dialog = (items[other].ancestors + [other]).any(holder => dialogs.has(holder))
      (is_above or is_on_a_dialog)
        and items[other].element.role is not :group
        and area.common(visible(device, items, other, position)).size() > 0
    })

    _ = blamed.add(try lowest)
  }

  if blamed.is_empty() { return :cut_off }
  :covered_by(blamed.keys().sorted().map(other => items[other].element.id))
}

// What can be seen of an item for one setting of the scrollers that the other item isn't in, and
// where its frame then is. The scrollers that they share can't part them, so those only reveal.
data View { part: Area, frame: Area }

fn views(device: Device, items: [Item], index: Int, other: Int) -> List<View> {
  views_from(device, items, index, shared_depth(items, index, other)).values()
}

fn shared_depth(items: [Item], index: Int, other: Int) -> Int {
  items[index].ancestors.count(ancestor => items[other].ancestors.has(ancestor))
}

// The first `depth` ancestors are shared, and each view's key has the settings of the rest.
fn views_from(device: Device, items: [Item], index: Int, depth: Int) -> Map<Position, View> {
  (shared, own) = (items[index].ancestors[..depth], items[index].ancestors[depth..])
  var parts = Map<Position, View>()
  for position in positions(items, items[index].ancestors) {
    (x, y) = shift(position, shared)
    part = visible(device, items, index, position).moved(-x, -y)
    if part.size() == 0 { continue }

    frame = placed(items, index, position).moved(-x, -y)
    edit view = parts.get_or_insert(own.map(ancestor => position[ancestor]), View { part, frame })
    view.part = view.part.joined(part)
  }

  parts
}

fn fullest(all: [View]) -> List<Area> {
  most = all.map(view => view.part.size()).max()
  all.filter(view => view.part.size() == most).map(view => view.part)
}

// Whether some pixel of a text only ever shows at places that aren't clear.
fn has_unreadable_pixel(text: [View], is_clear: fn(Int, Int) -> Bool) -> Bool {
  var seen = Set<(Int, Int)>(), uncovered = Set<(Int, Int)>()
  for view in text {
    for x in view.part.left..view.part.right {
      for y in view.part.top..view.part.bottom {
        pixel = (x - view.frame.left, y - view.frame.top)
        _ = seen.add(pixel)
        if is_clear(x, y) { _ = uncovered.add(pixel) }
      }
    }
  }

  uncovered.size < seen.size
}

// A scroller and those inside it: as they were captured, at their starts and at their ends.
fn stops(items: [Item], scroller: Int) -> List<Position> {
  ranges = List.filled_by(items.size, index => {
    is_moved = index == scroller or items[index].ancestors.has(scroller)
    if is_moved { items[index].element.scroll else Scroll {} } else { Scroll {} }
  })

  [
    ranges.map(_ => (0, 0)),
    ranges.map(range => (Int(range.left), Int(range.up))),
    ranges.map(range => (-range.right, -range.down)),
  ]
}

// Whether the upper item is an overlay that the lower one isn't in, or is on one.
fn is_overlaid(items: [Item], lower: Int, upper: Int) -> Bool {
  (items[upper].ancestors + [upper]).any(holder => {
    holds_lower = holder == lower or items[lower].ancestors.has(holder)
    items[holder].element.role is :overlay and not holds_lower
  })
}

// If the upper item is in a scroller that the lower one isn't in, what that shows at each stop.
fn shown_at_stops(items: [Item], lower: Int, upper: Int) -> List<List<Area>> {
  is_own = List.filled_by(items.size, index => not items[lower].ancestors.has(index))
  scroller = items[upper].ancestors.first_where(
    index => is_own[index] and items[index].element.scroll is not none
  ) else return []

  stops(items, scroller).map(position => {
    var covers = List<Area>()
    for index, item in items {
      if item.element.role is :group or not item.ancestors.has(scroller) { continue }
      if is_overlaid(items, lower, index) { continue }
      covers.push(clipped(items, index, item.ancestors.filter(at => is_own[at]), position))
    }

    covers
  })
}

// Something above an amount, and the depth of the ancestors that they share. If it's in a separate
// scroller it has an area for each stop, and otherwise just the captured one.
data Cover { item: Int, depth: Int, scroller: Int?, areas: List<Area> }

fn covers_of(items: [Item], amount: Int) -> List<Cover> {
  var covers = List<Cover>()
  for item in amount + 1..items.size {
    if items[item].element.role is :group or items[item].ancestors.has(amount) { continue }
    if is_overlaid(items, amount, item) { continue }

    depth = shared_depth(items, amount, item)
    own = items[item].ancestors[depth..]
    scroller: Int? = own.first_where(ancestor => items[ancestor].element.scroll is not none)
    settings = if scroller is some(index) { stops(items, index) } else { positions(items, []) }
    areas = settings.map(position => clipped(items, item, own, position))
    covers.push(Cover { item, depth, scroller, areas })
  }

  covers
}

// Why no position that shows as much of an amount as can be shown has it clear of all its covers.
// The boxes to blame are the lowest cover at each, with the separate scrollers as captured.
fn trap(device: Device, items: [Item], amount: Int) -> Obstacle? {
  ancestors = items[amount].ancestors
  all_views = List.filled_by(ancestors.size + 1, depth => views_from(device, items, amount, depth))
  most = all_views.map(views => views.values().map(view => view.part.size()).max())
  covers = covers_of(items, amount)
  var blamed = Set<Int>()
  for position in positions(items, ancestors) {
    var parts = List<Area>()
    for depth, views in all_views {
      view = views.get(ancestors[depth..].map(ancestor => position[ancestor])) else break
      if view.part.size() == most[depth] { parts.push(view.part) }
    }

    if parts.size < all_views.size { continue }
    over = List.filled_by(3, stop => covers.filter(cover => {
      cover.areas.get(stop) is some(area) and area.common(parts[cover.depth]).size() > 0
    }))

    can_all_leave = over[0].all(cover => {
      cover.scroller is not none
        and over.any(at_stop => at_stop.all(other => other.scroller != cover.scroller))
    })

    if can_all_leave { return none }
    _ = blamed.add(over[0][0].item)
  }

  if blamed.is_empty() { return none }
  :covered_by(blamed.keys().sorted().map(other => items[other].element.id))
}

fn is_control(role: Role) -> Bool { role is :control | :risky_control }

// Whether it's a whole pixel or more under the limit.
fn is_under(device: Device, pixels: Int, points: Int) -> Bool {
  points * device.density - pixels * 160 >= 160
}

fn whole_tap_area(element: Element) -> Area {
  frame = area_of(element.frame)
  given = area_of(element.tap_area else element.frame)
  if is_control(element.role) and given.size() > 0 { frame.joined(given) } else { frame }
}

// The items with one's tap area in place of its frame. That's only right for looking at that one,
// since it still clips its children at its frame.
fn with_tap_as_frame(items: [Item], index: Int) -> List<Item> {
  area = whole_tap_area(items[index].element)
  var all = copy items
  all[index].element.frame = Rect(area.left, area.top, area.width(), area.height())
  all
}

// The least that two boxes share across and down, of all their places. A gap is negative.
fn least_shared(lows: [Area], highs: [Area]) -> (Int, Int)? {
  meetings = lows.flat_map(a => highs.map(b => a.common(b)))
  (try meetings.map(area => area.width()).min(), try meetings.map(area => area.height()).min())
}

fn is_rounding(width: Int, height: Int, slack: Int) -> Bool {
  width > 0 and height > 0 and (width <= slack or height <= slack)
}

fn wrong_tap(
  device: Device,
  items: [Item],
  lower: Int,
  upper: Int,
  slack: Int,
) -> (Kind, Evidence)? {
  lows = fullest(views(device, with_tap_as_frame(items, lower), lower, upper))
  highs = fullest(views(device, with_tap_as_frame(items, upper), upper, lower))
  (width, height) = try least_shared(lows, highs)
  overlaps = width > 0 and height > 0
  gap = max(0, max(-width, -height))
  evidence: Evidence = if overlaps { :overlap(width, height) } else { :gap(gap) }
  is_risky = [lower, upper].any(index => items[index].element.role is :risky_control)
  if is_risky and is_under(device, gap, limits.min_risky_gap) { return (:risky_neighbor, evidence) }

  is_small = [lows[0], highs[0]].any(
    area => is_under(device, min(area.width(), area.height()), limits.min_target)
  )
  is_tight = is_small and is_under(device, gap, limits.min_gap)
  is_shared = overlaps and not is_rounding(width, height, slack)
  if is_shared or is_tight { (:crowded, evidence) } else { none }
}

// The most of a control's tap area that any position shows, if that's too little.
fn too_small(device: Device, items: [Item], index: Int) -> Evidence? {
  if not is_control(items[index].element.role) { return none }
  all = positions(items, items[index].ancestors)
  if all.all(position => visible(device, items, index, position).size() == 0) { return none }

  tappable = with_tap_as_frame(items, index)
  areas = all.map(position => visible(device, tappable, index, position))
  most = try areas.max_by(area => area.size())
  if not is_under(device, min(most.width(), most.height()), limits.min_size) { return none }
  :size(most.width(), most.height())
}

fn frames_overlap(device: Device, items: [Item], lower: Int, upper: Int, slack: Int) -> Bool {
  lows = fullest(views(device, items, lower, upper))
  highs = fullest(views(device, items, upper, lower))
  (width, height) = least_shared(lows, highs) else return false
  width > 0 and height > 0 and not is_rounding(width, height, slack)
}

fn pair_fault(
  device: Device,
  items: [Item],
  lower: Int,
  upper: Int,
  slack: Int,
) -> (Kind, Evidence)? {
  (low, high) = (items[lower].element.role, items[upper].element.role)
  if low is :group | :panel | :overlay | :image | :badge { return none }
  if is_overlaid(items, lower, upper) { return none }

  lower_views = views(device, items, lower, upper)
  (lows, highs) = (fullest(lower_views), fullest(views(device, items, upper, lower)))
  (width, height) = try least_shared(lows, highs)
  is_descendant = items[upper].ancestors.has(lower)
  if is_descendant and highs.any(place => lows.any(area => place.common(area) == place)) {
    return none
  }

  if is_control(low) and is_control(high) { return wrong_tap(device, items, lower, upper, slack) }
  if is_descendant or high is :group or width <= 0 or height <= 0 { return none }
  if is_rounding(width, height, slack) { return none }

  evidence = Evidence.overlap(width, height)
  for covers in shown_at_stops(items, lower, upper) {
    if lows.any(place => covers.all(cover => place.common(cover).size() == 0)) { return none }
    if low is :text
        and not has_unreadable_pixel(
          lower_views,
          (x, y) => covers.all(cover => not cover.has(x, y)),
        ) {
      return none
    }
  }

  if low is :amount { return (:covered_amount, evidence) }
  if low is :text
      and has_unreadable_pixel(lower_views, (x, y) => highs.any(cover => not cover.has(x, y))) {
    return (:covered_text, evidence)
  }

  is_in_a_badge = (items[upper].ancestors + [upper]).any(holder => {
    items[holder].element.role is :badge and not items[lower].ancestors.has(holder)
  })

  is_badged = is_in_a_badge and 2 * width * height < lows[0].size()
  if is_control(low) and not is_badged { (:covered_control, evidence) } else { none }
}

pub data Fault {
  kind: Kind,
  subject: Text,
  other: Text?,
  evidence: Evidence,
  by_tap_area: Bool = false,
}

// A cover is named second. Of two controls, a lone risky one is named first, or else the lesser id.
fn is_named_first(kind: Kind, lower: Element, upper: Element) -> Bool {
  if kind is not :risky_neighbor | :crowded { return true }
  if lower.role == upper.role { lower.id < upper.id } else { lower.role is :risky_control }
}

pub fn model_faults(screen: Screen, slack: Int = 0) -> List<Fault> {
  var items = List<Item>(), faults = List<Fault>()
  add_items(edit items, screen.elements, [])
  for lower, item in items {
    low = item.element
    if low.required and obstacle(screen.device, items, lower) is some(reason) {
      faults.push(Fault {
        kind: :unreachable,
        subject: low.id,
        other: none,
        evidence: :obstacle(reason),
      })
    }

    if too_small(screen.device, items, lower) is some(evidence) {
      faults.push(Fault { kind: :too_small, subject: low.id, other: none, evidence })
    }

    allowed = if low.role is :amount { 0 } else { slack }
    var covers = List<Int>()
    for upper in lower + 1..items.size {
      (kind, evidence) = pair_fault(screen.device, items, lower, upper, allowed) else continue
      is_on_a_cover = items[upper].ancestors.any(ancestor => covers.has(ancestor))
      if kind.name.starts_with("covered") and is_on_a_cover { continue }
      if frames_overlap(screen.device, items, lower, upper, allowed) { covers.push(upper) }

      high = items[upper].element
      (subject, other) = if is_named_first(kind, low, high) {
        (low.id, high.id)
      } else {
        (high.id, low.id)
      }

      by_tap_area = kind is :risky_neighbor | :crowded
        and [low, high].any(
          control => whole_tap_area(control).size() > area_of(control.frame).size()
        )
      faults.push(Fault { kind, subject, other, evidence, by_tap_area })
    }

    if low.role is :amount
        and covers.is_empty()
        and trap(screen.device, items, lower) is some(reason) {
      faults.push(Fault {
        kind: :covered_amount,
        subject: low.id,
        other: none,
        evidence: :obstacle(reason),
      })
    }
  }

  in_order(faults)
}

fn in_order(faults: [Fault]) -> List<Fault> {
  faults.sorted_by(fault => (Int(fault.kind), fault.subject, fault.other else ""))
}
