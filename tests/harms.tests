// What a user should never be told, tried on small random screens. These look only at the
// tree and the findings, so they can't share a mistake in the rule with the model.

import touchaudit { Element, Finding, Limits, Rect, Screen, Scroll }
import ./random_screens {
  any_article, any_card, any_keypad, any_pile, any_screen, any_sort, any_thicket, limits,
  with_tap_areas,
}

fn audit(screen: Screen, slack: Int = 0) -> List<Finding> {
  touchaudit.audit([screen], Limits { ..limits, slack })
}

fn all_of(elements: [Element]) -> List<Element> {
  elements.flat_map(element => [element] + all_of(element.children))
}

fn holds(element: Element, id: Str) -> Bool {
  element.children.any(child => child.id == id or holds(child, id))
}

// The id of what covers the subject, if that's what the finding is about.
fn cover_in(finding: Finding) -> Text? {
  if finding.kind is :covered_amount | :covered_control | :covered_text {
    finding.other
  } else {
    none
  }
}

fn tells_of_overlap(finding: Finding, a: Str, b: Str) -> Bool {
  other = finding.other else return false
  finding.smallest().evidence is :overlap(_, _)
    and ((finding.subject == a and other == b) or (finding.subject == b and other == a))
}

test "once a box is reported over something, its contents aren't said to cover that too" {
  set_time_limit(120s)

  screen = any_screen(each(0..3_000))
  findings = audit(screen)
  for finding in findings {
    cover = cover_in(finding) else continue
    for holder in all_of(screen.elements) {
      if not holds(holder, cover) or holds(holder, finding.subject) { continue }
      expect not findings.any(other => tells_of_overlap(other, finding.subject, holder.id))
    }
  }
}

// Gives each drawn box a picture that fills it, beneath its other contents.
fn with_pictures(elements: [Element]) -> List<Element> {
  elements.map(element => {
    var children = with_pictures(element.children)
    if element.role.is_drawn {
      children.push(Element {
        id: "{element.id} picture",
        role: :image,
        frame: element.frame,
        z: -1,
      })
    }

    Element { ..element, children }
  })
}

test "a picture inside a box hides nothing that the box didn't, so it changes no finding" {
  set_time_limit(120s)

  screen = any_screen(each(0..3_000))
  expect audit(Screen { ..screen, elements: with_pictures(screen.elements) }) == audit(screen)
}

const everywhere = Rect(-100, -100, 200, 200)

// Puts a tooltip with a picture on it into each element, over all that it can reach.
fn with_tooltips(elements: [Element]) -> List<Element> {
  elements.map(element => {
    picture = Element { id: "{element.id} tooltip picture", role: :image, frame: everywhere }
    tooltip = Element {
      id: "{element.id} tooltip",
      role: :overlay,
      frame: everywhere,
      children: [picture],
    }

    Element { ..element, children: with_tooltips(element.children) + [tooltip] }
  })
}

test "an overlay is meant to cover the page, so it matters only to what's required" {
  set_time_limit(120s)

  seed = each(0..3_000)
  screen = each(any_screen(seed), any_pile(seed), any_thicket(seed))
  with_them = audit(Screen { ..screen, elements: with_tooltips(screen.elements) })
  expect with_them.filter(finding => finding.kind is not :unreachable)
    == audit(screen).filter(finding => finding.kind is not :unreachable)
}

// The required elements that a child could be seen to stick out of, on the left. Nothing is clipped
// from `left` on.
fn open_sided(elements: [Element], left: Int) -> List<Text> {
  elements.flat_map(element => {
    start = element.frame.x.start
    if element.clips or element.scroll is not none {
      return open_sided(element.children, max(left, start))
    }

    inner = open_sided(element.children, left)
    if element.required and left < start { inner + [element.id] } else { inner }
  })
}

// Opens a dialog over one element, either inside a group in it or as its next sibling.
fn with_dialog(elements: [Element], id: Str, is_inside: Bool) -> List<Element> {
  dialog = Element { id: "dialog", role: :overlay, frame: everywhere }
  elements.flat_map(element => {
    var children = with_dialog(element.children, id, is_inside), all = List<Element>()
    if element.id == id and is_inside {
      children.push(Element {
        id: "",
        role: :group,
        frame: element.frame,
        children: [dialog],
        z: 9,
      })
    }

    all.push(Element { ..element, children })
    if element.id == id and not is_inside { all.push(Element { ..dialog, z: element.z }) }
    all
  })
}

test "a dialog hides a required element just the same, whoever holds the dialog" {
  set_time_limit(120s)

  seed = each(0..1_500)
  screen = each(any_screen(seed), any_pile(seed))
  for id in open_sided(screen.elements, 0) {
    expect audit(Screen { ..screen, elements: with_dialog(screen.elements, id, true) })
      == audit(Screen { ..screen, elements: with_dialog(screen.elements, id, false) })
  }
}

fn is_inside(child: Rect, parent: Rect) -> Bool { child.intersection(parent) == child }

test "a child inside its parent is never named as what hides it" {
  set_time_limit(120s)

  seed = each(0..3_000)
  screen = each(any_screen(seed), any_pile(seed))
  for finding in audit(screen) {
    :obstacle(:covered_by(ids)) = finding.smallest().evidence else continue
    for parent in all_of(screen.elements).filter(element => element.id == finding.subject) {
      expect not parent.children.any(
        child => ids.has(child.id) and is_inside(child.frame, parent.frame)
      )
    }
  }
}

type Capture = same | at_the_start | at_the_end

// Captures the elements again with their scrollers moved, and makes them all required.
fn required_again(elements: [Element], capture: Capture, x: Int, y: Int) -> List<Element> {
  elements.map(element => {
    was = element.scroll else Scroll {}
    (across, along) = (was.left + was.right, was.up + was.down)
    now = match capture {
      :same => was
      :at_the_start => Scroll { right: across, down: along }
      :at_the_end => Scroll { left: across, up: along }
    }

    frame = element.frame
    Element {
      ..element,
      frame: Rect(frame.x.start + x, frame.y.start + y, frame.x.size(), frame.y.size()),
      scroll: element.scroll.map(_ => now),
      children: required_again(
        element.children,
        capture,
        x + was.left - now.left,
        y + was.up - now.up,
      ),
      required: true,
    }
  })
}

// Whether a required element can be uncovered is proved, and is worked out apart from the pairs.
test "what can be seen whole with nothing over it is never said to be covered" {
  set_time_limit(120s)

  seed = each(0..3_000)
  screen = each(any_screen(seed), any_pile(seed), any_thicket(seed))
  covered = audit(screen).filter(finding => finding.kind.name.starts_with("covered"))
  for capture in Capture.all {
    again = audit(Screen { ..screen, elements: required_again(screen.elements, capture, 0, 0) })
    for finding in covered {
      expect again.any(other => other.kind is :unreachable and other.subject == finding.subject)
    }
  }
}

// What shows of a drawn element, where its frame is, and the elements that hold it, ending with
// itself.
data Patch { area: Rect, frame: Rect, lineage: List<Text>, overlay: Text? }

// Draws a screen. `setting` is a number with a digit for each axis of each scroller.
type Painter { setting: Int, patches: List<Patch> = [] }

fn Painter.shift(edit self, back: Int, forward: Int) -> Int {
  digit = @setting % (back + forward + 1)
  @setting /= back + forward + 1
  if digit <= back { digit } else { back - digit }
}

fn Painter.draw(edit self, elements: [Element], x: Int, y: Int, window: Rect?, holder: Patch) {
  for element in elements.sorted_by(sibling => sibling.z) {
    frame = element.frame
    placed = Rect(frame.x.start + x, frame.y.start + y, frame.x.size(), frame.y.size())
    shown = if window is some(open) { placed.intersection(open) } else { none }
    patch = Patch {
      area: shown else placed,
      frame: placed,
      lineage: holder.lineage + [element.id],
      overlay: if element.role is :overlay { element.id } else { holder.overlay },
    }

    if element.role.is_drawn and shown is not none { @patches.push(patch) }
    scroll = element.scroll else Scroll {}
    right = @shift(scroll.left, scroll.right)
    down = @shift(scroll.up, scroll.down)
    inside = if element.clips or element.scroll is not none { shown } else { window }
    @draw(element.children, x + right, y + down, inside, patch)
  }
}

// What shows of an element at a setting, and the areas that are drawn after it, apart from overlays
// and its own contents. Setting 0 is the capture.
fn paint(screen: Screen, id: Str, setting: Int) -> (Patch, List<Rect>)? {
  display = Rect(0, 0, screen.device.width, screen.device.height)
  var painter = Painter { setting }
  root = Patch { area: display, frame: display, lineage: [], overlay: none }
  painter.draw(screen.elements, 0, 0, display, root)
  at = try painter.patches.find_where(patch => patch.lineage.last() == id)
  seen = painter.patches[at]
  covers = painter.patches[at + 1..].filter(patch => {
    not patch.lineage.has(id) and (patch.overlay is not some(overlay) or seen.lineage.has(overlay))
  })

  (seen, covers.map(patch => patch.area))
}

// How many pixels of an element show at a setting, and whether any of them is hidden.
fn look(screen: Screen, id: Str, setting: Int) -> (Int, Bool) {
  (seen, covers) = paint(screen, id, setting) else return (0, false)
  is_hidden = covers.any(cover => cover.intersection(seen.area) is not none)
  (seen.area.x.size() * seen.area.y.size(), is_hidden)
}

fn setting_count(screen: Screen) -> i128 {
  var count = i128(1)
  for element in all_of(screen.elements) {
    Scroll { up, down, left, right } = element.scroll else continue
    count = min(count * i128((up + down + 1) * (left + right + 1)), 1 << 60)
  }

  count
}

fn is_called_covered(findings: [Finding], id: Str) -> Bool {
  findings.any(finding => finding.kind is :covered_amount and finding.subject == id)
}

test "an amount that's partly hidden at every scroll position is always reported" {
  set_time_limit(120s)

  seed = each(0..4_000)
  screen = each(any_screen(seed), any_pile(seed), any_thicket(seed))
  count = setting_count(screen)
  if count > 250 { return }  // The model takes the screens with more.

  findings = audit(screen, slack: each(0, 2))
  for amount in all_of(screen.elements) {
    if amount.role is not :amount or is_called_covered(findings, amount.id) { continue }
    looks = List.filled_by(Int(count), setting => look(screen, amount.id, setting))
    expect looks.has((looks.map(((pixels, _)) => pixels).max() else 0, false))
  }
}

test "an amount that's captured whole with nothing over it is never called covered" {
  set_time_limit(120s)

  seed = each(0..4_000)
  screen = each(any_screen(seed), any_pile(seed), any_thicket(seed))
  findings = audit(screen, slack: each(0, 2))
  for amount in all_of(screen.elements) {
    if not is_called_covered(findings, amount.id) { continue }
    expect look(screen, amount.id, 0) != (amount.frame.x.size() * amount.frame.y.size(), false)
  }
}

// Leaves each scroller that doesn't hold this element where it was captured.
fn with_others_still(elements: [Element], id: Str) -> List<Element> {
  elements.map(element => Element {
    ..element,
    scroll: element.scroll.map(scroll => if holds(element, id) { scroll } else { Scroll {} }),
    children: with_others_still(element.children, id),
  })
}

// Whether its own scrollers can bring each pixel that can show into view with nothing over it.
fn can_be_read(screen: Screen, id: Str) -> Bool {
  still = Screen { ..screen, elements: with_others_still(screen.elements, id) }
  var shown = Set<(Int, Int)>(), clear = Set<(Int, Int)>()
  for setting in 0..Int(setting_count(still)) {
    (seen, covers) = paint(still, id, setting) else continue
    for x in seen.area.x.start..seen.area.x.end {
      for y in seen.area.y.start..seen.area.y.end {
        pixel = (x - seen.frame.x.start, y - seen.frame.y.start)
        _ = shown.add(pixel)
        if not covers.any(cover => is_inside(Rect(x, y, 1, 1), cover)) { _ = clear.add(pixel) }
      }
    }
  }

  clear.size == shown.size
}

test "a text that can be read a part at a time is never called covered" {
  set_time_limit(120s)

  seed = each(0..3_000)
  screen = each(any_screen(seed), any_pile(seed), any_article(seed))
  for finding in audit(screen, slack: each(0, 1)) {
    if finding.kind is :covered_text { expect not can_be_read(screen, finding.subject) }
  }
}

// Whether a setting shows all of one element, with its frame inside another's.
fn shows_inside(screen: Screen, id: Str, holder: Str, setting: Int) -> Bool {
  (inner, _) = paint(screen, id, setting) else return false
  (outer, _) = paint(screen, holder, setting) else return false
  inner.area == inner.frame and is_inside(inner.frame, outer.frame)
}

test "a control that can show whole inside its ancestor is never in a pair with it" {
  set_time_limit(120s)

  seed = each(0..2_000)
  screen = each(any_screen(seed), any_card(seed), with_tap_areas(any_card(seed), seed))
  elements = all_of(screen.elements)
  for finding in audit(screen) {
    other = finding.other else continue
    for (id, holder) in [(finding.subject, other), (other, finding.subject)] {
      if not elements.any(element => element.id == holder and holds(element, id)) { continue }
      for setting in 0..Int(min(setting_count(screen), 250)) {
        expect not shows_inside(screen, id, holder, setting)
      }
    }
  }
}

// Keeps the tap areas of just these elements.
fn with_taps_of(elements: [Element], ids: [Text]) -> List<Element> {
  elements.map(element => Element {
    ..element,
    tap_area: if ids.has(element.id) { element.tap_area } else { none },
    children: with_taps_of(element.children, ids),
  })
}

fn is_about_hiding(finding: Finding) -> Bool {
  finding.kind is :unreachable or finding.kind.name.starts_with("covered")
}

fn has_problem(findings: [Finding], finding: Finding) -> Bool {
  findings.any(other => {
    (other.kind, other.subject, other.other) == (finding.kind, finding.subject, finding.other)
  })
}

test "one more tap area hides nothing, excuses no risky neighbor and makes nothing too small" {
  set_time_limit(120s)

  seed = each(0..1_500)
  screen = with_tap_areas(each(any_screen(seed), any_pile(seed), any_keypad(seed)), seed)
  slack = each(0, 1)
  var ids = List<Text>()
  var before = audit(Screen { ..screen, elements: with_taps_of(screen.elements, ids) }, slack)
  for element in all_of(screen.elements) {
    ids.push(element.id)
    after = audit(Screen { ..screen, elements: with_taps_of(screen.elements, ids) }, slack)
    expect after.filter(is_about_hiding) == before.filter(is_about_hiding)
    expect before.all(finding => finding.kind is not :risky_neighbor or has_problem(after, finding))
    expect after.all(finding => finding.kind is not :too_small or has_problem(before, finding))
    expect element.role.is_control or after == before
    before = after
  }
}

test "the least size changes no other kind of finding, and at 0 nothing is too small" {
  set_time_limit(120s)

  seed = each(0..1_500)
  screen = with_tap_areas(each(any_screen(seed), any_keypad(seed)), seed)
  expect touchaudit.audit([screen], Limits { ..limits, min_size: 0 })
    == audit(screen).filter(finding => finding.kind is not :too_small)
}

fn is_thin(finding: Finding, slack: Int) -> Bool {
  finding.smallest().evidence is :overlap(width, height) and min(width, height) <= slack
}

test "slack takes away only thin overlaps, and no risky neighbor or hidden amount" {
  set_time_limit(120s)

  screen = any_sort(each(0..4_000))
  strict = audit(screen)
  for slack in [1, 2, 1_000] {
    findings = audit(screen, slack)
    for finding in strict {
      if finding.kind is :risky_neighbor or not is_thin(finding, slack) {
        expect findings.has(finding)
      }

      if finding.kind is :covered_amount { expect is_called_covered(findings, finding.subject) }
    }

    // All that it adds is another way to say that something's covered.
    for finding in findings {
      expect finding.kind is :covered_amount
        or not (is_about_hiding(finding) and is_thin(finding, slack))
      expect strict.has(finding) or finding.kind.name.starts_with("covered")
    }
  }
}

fn covered_amounts(screen: Screen, slack: Int) -> List<Finding> {
  audit(screen, slack).filter(finding => finding.kind is :covered_amount)
}

test "no slack changes what's said of an amount" {
  set_time_limit(120s)

  screen = any_sort(each(0..4_000))
  strict = covered_amounts(screen, 0)
  for slack in [1, 2, 1_000] { expect covered_amounts(screen, slack) == strict }
}

fn wrong_taps(screen: Screen, chosen: Limits) -> List<Finding> {
  touchaudit.audit([screen], chosen).filter(finding => finding.kind is :risky_neighbor | :crowded)
}

test "where every control is small, no slack changes a wrong tap" {
  set_time_limit(120s)

  screen = any_sort(each(0..4_000))
  strict = Limits { ..limits, min_target: 1_000 }
  expect wrong_taps(screen, Limits { ..strict, slack: 1_000 }) == wrong_taps(screen, strict)
}
