// The audit in plain loops over every pair, for the fast one to be compared with. It shares the
// rule for one pair and the arithmetic on rectangles, which are checked against the model.

import touchaudit {
  Device, DuplicateId, Element, Evidence, Finding, Kind, Limits, Rect, Role, Screen, Scroll,
  Sighting, Span,
}
import /src/corners
import /src/footprint { Footprint, best_spacing }
import /src/geometry { Dimensions }
import /src/reading
import /src/rules { Party, PixelLimits, Relation }

// `scrollers` has the ancestors that scroll, from the innermost out.
type Node {
  element: read Element,
  shown: Rect?,
  tap: Rect?,
  scrollers: List<Size>,
  overlay: Size?,
  badge: Size?,
  end: Size = 0,
}

fn add_nodes(
  edit nodes: List<Node>,
  siblings: [Element],
  window: Rect?,
  scrollers: List<Size>,
  outer_overlay: Size?,
  outer_badge: Size?,
) {
  from siblings

  for position in List.filled_by(siblings.size, at => at).sorted_by(at => siblings[at].z) {
    (index, element) = (nodes.size, siblings[position])
    shown = if window is some(area) { element.frame.intersection(area) } else { none }
    tap = if window is some(area) { element.whole_tap_area().intersection(area) } else { none }
    overlay: Size? = if element.role is :overlay { index } else { outer_overlay }
    badge: Size? = if element.role is :badge { index } else { outer_badge }
    nodes.push(Node { element: siblings[position], shown, tap, scrollers, overlay, badge })
    children = siblings[position].children
    if element.scroll is some(scroll) {
      contents = shown.map(viewport => Rect {
        x: viewport.x.widened(scroll.left, scroll.right),
        y: viewport.y.widened(scroll.up, scroll.down),
      })

      var inner = copy scrollers
      inner.insert(0, index)
      add_nodes(edit nodes, children, contents, inner, overlay, badge)
    } else {
      window_inside = if element.clips { shown } else { window }
      add_nodes(edit nodes, children, window_inside, scrollers, overlay, badge)
    }

    nodes[index].end = nodes.size
  }
}

fn Node.viewport(self) -> Rect { @shown else panic("the scroller shows something") }
fn Node.scroll(self) -> Scroll { @element.scroll else panic("it's a scroller") }
fn Node.is_seen(self) -> Bool { @element.role.is_drawn and @shown is not none }
fn Node.is_overlaid(self, lower: Size) -> Bool { @overlay is some(overlay) and lower < overlay }

// The scrollers that move `node` but not `other`.
fn own_scrollers(node: Node, other: Node) -> List<Size> {
  node.scrollers.filter(scroller => not other.scrollers.has(scroller))
}

fn footprint_of(nodes: [Node], rect: Rect?, scrollers: [Size]) -> Footprint {
  var box = Footprint.fixed(rect else panic("the node is seen"))
  for index in scrollers {
    (viewport, scroll) = (nodes[index].viewport(), nodes[index].scroll())
    box = Footprint {
      x: box.x.scrolled(viewport.x, scroll.left, scroll.right),
      y: box.y.scrolled(viewport.y, scroll.up, scroll.down),
    }
  }

  box
}

fn resting(nodes: [Node], node: Node, scrollers: [Size]) -> Rect? {
  var rect = try node.shown
  for index in scrollers { rect = try rect.intersection(nodes[index].viewport()) }
  rect
}

// The overlays that stick out of a node, each followed by what's on it.
fn own_dialogs(nodes: [Node], index: Size) -> List<Node> {
  var found = List<Node>()
  for inner in index + 1..nodes[index].end {
    if nodes[inner].element.role is not :overlay { continue }
    rect = resting(nodes, nodes[inner], own_scrollers(nodes[inner], nodes[index])) else continue
    if rect.intersection(nodes[index].element.frame) != rect {
      found.extend(nodes[inner..nodes[inner].end])
    }
  }

  found
}

fn size_of(frame: Rect) -> Dimensions {
  Dimensions { width: frame.x.size(), height: frame.y.size() }
}

fn obstacle(nodes: [Node], index: Size) -> touchaudit.Obstacle? {
  node = nodes[index]
  frame = node.element.frame
  if node.shown != frame { return :cut_off }

  var places: List<Rect> = [Rect(frame.x.start, frame.y.start, 1, 1)]
  var culprits = List<Text>(), holders = node.scrollers[..]
  for cover in own_dialogs(nodes, index)
      + nodes[node.end..]
      + [Node { ..node, shown: none, scrollers: [] }] {
    while holders.first() is some(holder) and not cover.scrollers.has(holder) {
      viewport = nodes[holder].viewport()
      if frame.x.size() > viewport.x.size() or frame.y.size() > viewport.y.size() {
        return :cut_off
      }

      inside = corners.within_viewport(viewport, size_of(frame))
      places = corners.scrolled(places, nodes[holder].scroll(), inside)
      holders = holders[1..]
    }

    if not cover.is_seen() { continue }
    rect = resting(nodes, cover, own_scrollers(cover, node)) else continue
    if corners.remove(edit places, corners.touching(rect, size_of(frame))) {
      culprits.push(cover.element.id)
    }
  }

  if places.is_empty() { :covered_by(culprits) } else { none }
}

fn unreadable_part(nodes: [Node], text: Node, scrollers: [Size], cover: Footprint) -> Rect? {
  var x = try reading.always_occupied(cover.x), y = try reading.always_occupied(cover.y)
  for index in reverse scrollers {
    (viewport, scroll) = (nodes[index].viewport(), nodes[index].scroll())
    x = try reading.hidden_contents(x, viewport.x, scroll.left, scroll.right)
    y = try reading.hidden_contents(y, viewport.y, scroll.up, scroll.down)
  }

  Rect { x, y }.intersection(try text.shown)
}

fn shifted(span: Span, shift: Int, viewport: Span) -> Span? {
  (start, end) = (max(span.start + shift, viewport.start), min(span.end + shift, viewport.end))
  if start < end { Span { start, end } } else { none }
}

// What shows of a node when its scrollers go all the way back, all the way forward, or neither.
fn stopped(nodes: [Node], node: Node, scrollers: [Size], back: Int, forward: Int) -> Rect? {
  var rect = try node.shown
  for index in scrollers {
    (viewport, scroll) = (nodes[index].viewport(), nodes[index].scroll())
    rect = Rect {
      x: try shifted(rect.x, back * scroll.left - forward * scroll.right, viewport.x),
      y: try shifted(rect.y, back * scroll.up - forward * scroll.down, viewport.y),
    }
  }

  rect
}

const all_stops: List<(Int, Int)> = [(0, 0), (1, 0), (0, 1)]

// The places where a box is under none of the covers, with their own scrollers at one stop.
fn left_by(
  nodes: [Node],
  covers: [Node],
  low: Node,
  frame: Rect,
  places: [Rect],
  stop: (Int, Int),
) -> List<Rect> {
  var left = copy places
  for cover in covers {
    rect = stopped(nodes, cover, own_scrollers(cover, low), stop.0, stop.1) else continue
    _ = corners.remove(edit left, corners.touching(rect, size_of(frame)))
  }

  left
}

// Takes the clear part of the plane in through the text's own scrollers, one at a time.
fn is_readable(nodes: [Node], text: Node, scrollers: [Size], take clear: List<Rect>) -> Bool {
  for index in reverse scrollers {
    Scroll { up, down, left, right } = nodes[index].scroll()
    in_view = clear.filter_map(piece => piece.intersection(nodes[index].viewport()))
    clear =
      corners.scrolled(in_view, Scroll { up: down, down: up, left: right, right: left }, plane)
  }

  var unread: List<Rect> = [text.shown else panic("the text is seen")]
  corners.remove_all(edit unread, clear)
  unread.is_empty()
}

const plane = Rect(-1_000_000_000, -1_000_000_000, 2_000_000_000, 2_000_000_000)

fn is_clear_at_a_stop(nodes: [Node], lower: Size, low_box: Footprint, high: Node) -> Bool {
  low = nodes[lower]
  scroller = own_scrollers(high, low).last() else return false
  contents = nodes[scroller + 1..nodes[scroller].end].filter(
    node => node.is_seen() and not node.is_overlaid(lower)
  )
  Footprint { x, y } = low_box
  frame = Rect(x.min_start, y.min_start, x.size, y.size)
  travel = Rect {
    x: Span { start: x.min_start, end: x.max_start + 1 },
    y: Span { start: y.min_start, end: y.max_start + 1 },
  }

  all_stops.any(stop => {
    if not left_by(nodes, contents, low, frame, [travel], stop).is_empty() { return true }
    if low.element.role is not :text { return false }
    clear = left_by(nodes, contents, low, Rect(0, 0, 1, 1), [plane], stop)
    is_readable(nodes, low, own_scrollers(low, high), clear)
  })
}

// Takes an amount past its covers in turn, with one set of places for the capture and one for any
// stops. The covers that have the same scrollers to move are taken together.
fn trap(nodes: [Node], index: Size) -> touchaudit.Obstacle? {
  node = nodes[index]
  var frame = try node.shown, holders = node.scrollers[..], culprits = List<Text>()
  var captured: List<Rect> = [Rect(frame.x.start, frame.y.start, 1, 1)]
  var places = copy captured
  covers = nodes[node.end..].filter(cover => cover.is_seen() and not cover.is_overlaid(index))
  groups = covers.chunks_by(cover => {
    own = own_scrollers(cover, node)
    (cover.scrollers.size - own.size, own.last() else -1)
  })

  for group in groups {
    while holders.first() is some(holder) and not group[0].scrollers.has(holder) {
      Rect { x, y } = nodes[holder].viewport()
      (width, height) = (min(frame.x.size(), x.size()), min(frame.y.size(), y.size()))
      frame = Rect(x.start, y.start, width, height)
      inside = corners.within_viewport(Rect { x, y }, size_of(frame))
      captured = corners.scrolled(captured, nodes[holder].scroll(), inside)
      places = corners.scrolled(places, nodes[holder].scroll(), inside)
      holders = holders[1..]
    }

    for cover in group {
      left = left_by(nodes, [cover], node, frame, captured, (0, 0))
      if left != captured { culprits.push(cover.element.id) }
      captured = left
    }

    var clear = List<Rect>()
    for stop in all_stops {
      for piece in left_by(nodes, group, node, frame, places, stop) {
        _ = corners.remove(edit clear, piece)
        clear.push(piece)
      }
    }

    places = clear
  }

  if places.is_empty() { :covered_by(culprits) } else { none }
}

// The last part of the answer says whether the frames overlap by more than rounding.
fn pair_fault(
  nodes: [Node],
  lower: Size,
  upper: Size,
  limits: PixelLimits,
) -> (Kind, Evidence, Bool)? {
  low = nodes[lower]
  high = nodes[upper]
  if not low.is_seen() or not high.is_seen() { return none }

  (low_scrollers, high_scrollers) = (own_scrollers(low, high), own_scrollers(high, low))
  low_box = footprint_of(nodes, low.shown, low_scrollers)
  high_box = footprint_of(nodes, high.shown, high_scrollers)
  low_tap = footprint_of(nodes, low.tap, low_scrollers)
  high_tap = footprint_of(nodes, high.tap, high_scrollers)
  (frames, taps) = (best_spacing(low_box, high_box), best_spacing(low_tap, high_tap))
  relation: Relation = if high.is_overlaid(lower) {
    :overlaid
  } else if upper < low.end {
    :descendant
  } else {
    :unrelated
  }

  is_on_a_badge = high.badge is some(badge) and lower < badge and not high.element.role.is_control
  high_role = if is_on_a_badge { Role.badge } else { high.element.role }
  low_party = Party(low.element.role, low_box, low_tap)
  high_party = Party(high_role, high_box, high_tap)
  kind = try rules.judge(low_party, high_party, relation, frames, taps, limits)
  if kind is :covered_text { _ = try unreadable_part(nodes, low, low_scrollers, high_box) }
  if not kind.is_wrong_tap() and is_clear_at_a_stop(nodes, lower, low_box, high) { return none }
  spacing = if kind.is_wrong_tap() { taps } else { frames }
  is_cover = kind is :covered_amount or min(-Int(frames.x), -Int(frames.y)) > limits.slack
  if spacing.overlaps() {
    (kind, :overlap(-Int(spacing.x), -Int(spacing.y)), is_cover)
  } else {
    (kind, :gap(spacing.gap()), is_cover)
  }
}

data Fault {
  kind: Kind,
  subject: Text,
  other: Text?,
  evidence: Evidence,
  by_tap_area: Bool = false,
}

fn faults_of(screen: Screen, limits: Limits) -> List<Fault> {
  var nodes = List<Node>(), ids = Set<Text>(), faults = List<Fault>()
  display = Rect(0, 0, screen.device.width, screen.device.height)
  add_nodes(edit nodes, screen.elements, display, [], none, none)
  pixel_limits = rules.in_pixels(limits, screen.device.density)
  for lower, node in nodes {
    low = node.element
    if (low.role.is_drawn or low.required) and not ids.add(low.id) {
      fail DuplicateId { screen: screen.name, device: screen.device.name, id: low.id }
    }

    if low.required and obstacle(nodes, lower) is some(reason) {
      faults.push(Fault {
        kind: :unreachable,
        subject: low.id,
        other: none,
        evidence: :obstacle(reason),
      })
    }

    if low.role.is_control and node.is_seen() {
      Footprint { x, y } = footprint_of(nodes, node.tap, node.scrollers)
      if min(x.size, y.size) < pixel_limits.min_size {
        evidence = Evidence.size(x.size, y.size)
        faults.push(Fault { kind: :too_small, subject: low.id, other: none, evidence })
      }
    }

    var cover_end = 0
    for upper in lower + 1..nodes.size {
      (kind, evidence, is_cover) = pair_fault(nodes, lower, upper, pixel_limits) else continue
      high = nodes[upper].element
      if not kind.is_wrong_tap() and upper < cover_end { continue }
      if is_cover { cover_end = max(cover_end, nodes[upper].end) }

      is_swapped = kind.is_wrong_tap()
        and (high.role is :control, high.id[..]) < (low.role is :control, low.id[..])
      (subject, other) = if is_swapped { (high.id, low.id) } else { (low.id, high.id) }
      by_tap_area = kind.is_wrong_tap()
        and (low.whole_tap_area() != low.frame or high.whole_tap_area() != high.frame)
      faults.push(Fault { kind, subject, other, evidence, by_tap_area })
    }

    if low.role is :amount and cover_end == 0 and trap(nodes, lower) is some(reason) {
      faults.push(Fault {
        kind: :covered_amount,
        subject: low.id,
        other: none,
        evidence: :obstacle(reason),
      })
    }
  }

  faults
}

// Two fractions with denominators below 2^32 differ by more than 2^-64, so these keep their order.
fn size(device: Device, text_percent: u16) -> (i128, i128, u16, Text, u16) {
  (scale, density) = (i128(1) << 64, i128(device.density))
  area = i128(device.width * device.height) * scale / (density * density)
  (area, i128(device.width) * scale / density, text_percent, device.name, device.density)
}

fn mildness(evidence: Evidence) -> (List<Int>, List<Text>) {
  match evidence {
    :obstacle(:cut_off) => ([], [])
    :obstacle(:covered_by(ids)) => ([0], ids)
    :overlap(width, height) => ([-width, -height], [])
    :gap(pixels) => ([pixels], [])
    :size(width, height) => ([width, height], [])
  }
}

pub fn audit(screens: [Screen], limits: Limits) -> List<Finding> fails DuplicateId {
  var groups = Map<(Kind, Text, Text, Text?), List<Sighting>>()
  var refusals = List<(Size, DuplicateId)>()
  for index, screen in screens {
    faults = faults_of(screen, limits) catch duplicate {
      refusals.push((index, duplicate))
      continue
    }

    for fault in faults {
      groups.get_or_insert((fault.kind, screen.name, fault.subject, fault.other), [])
        .push(Sighting {
          device: screen.device,
          text_percent: screen.text_percent,
          evidence: fault.evidence,
          by_tap_area: fault.by_tap_area,
        })
    }
  }

  first_refusal = refusals.min_by(((index, duplicate)) => {
    (size(screens[index].device, screens[index].text_percent), duplicate.screen, duplicate.id)
  })

  if first_refusal is some((_, duplicate)) { fail duplicate }
  groups
    .map(((kind, screen, subject, other), sightings) => Finding {
      screen,
      kind,
      subject,
      other,
      sightings: sightings.sorted_by(seen => {
        (size(seen.device, seen.text_percent), mildness(seen.evidence), seen.by_tap_area)
      }),
    })
    .sorted_by(
      finding => (Int(finding.kind), finding.screen, finding.subject, finding.other else "")
    )
}
