// What a user should never be told, tried on the model's random screens. These look only at the
// tree and the findings, so they can't share a mistake in the rule with the model.

import touchaudit { Element, Finding, Rect, Screen, Scroll }
import ./model { any_pile, any_screen, limits }

fn audit(screen: Screen) -> List<Finding> { touchaudit.audit([screen], limits) }

fn all_of(elements: [Element]) -> List<Element> {
  elements.flat_map(element => [element] + all_of(element.children))
}

fn holds(element: Element, id: Str) -> Bool {
  element.children.any(child => child.id == id or holds(child, id))
}

// The id of what covers the subject, if that's what the finding is about.
fn cover_in(finding: Finding) -> Text? {
  if finding.kind is :covered_amount | :covered_control | :covered_text {
    finding.other
  } else {
    none
  }
}

fn tells_of_overlap(finding: Finding, a: Str, b: Str) -> Bool {
  other = finding.other else return false
  finding.smallest().evidence is :overlap(_, _)
    and ((finding.subject == a and other == b) or (finding.subject == b and other == a))
}

test "once a box is reported over something, its contents aren't said to cover that too" {
  set_time_limit(120s)

  screen = any_screen(each(0..3_000))
  findings = audit(screen)
  for finding in findings {
    cover = cover_in(finding) else continue
    for holder in all_of(screen.elements) {
      if not holds(holder, cover) or holds(holder, finding.subject) { continue }
      expect not findings.any(other => tells_of_overlap(other, finding.subject, holder.id))
    }
  }
}

// Gives each drawn box a picture that fills it, beneath its other contents.
fn with_pictures(elements: [Element]) -> List<Element> {
  elements.map(element => {
    var children = with_pictures(element.children)
    if element.role.is_drawn {
      children.push(Element {
        id: "{element.id} picture",
        role: :image,
        frame: element.frame,
        z: -1,
      })
    }

    Element { ..element, children }
  })
}

test "a picture inside a box hides nothing that the box didn't, so it changes no finding" {
  set_time_limit(120s)

  screen = any_screen(each(0..3_000))
  expect audit(Screen { ..screen, elements: with_pictures(screen.elements) }) == audit(screen)
}

const everywhere = Rect(-100, -100, 200, 200)

// Puts a tooltip with a picture on it into each element, over all that it can reach.
fn with_tooltips(elements: [Element]) -> List<Element> {
  elements.map(element => {
    picture = Element { id: "{element.id} tooltip picture", role: :image, frame: everywhere }
    tooltip = Element {
      id: "{element.id} tooltip",
      role: :overlay,
      frame: everywhere,
      children: [picture],
    }

    Element { ..element, children: with_tooltips(element.children) + [tooltip] }
  })
}

test "an overlay is meant to cover the page, so it matters only to what's required" {
  set_time_limit(120s)

  seed = each(0..3_000)
  screen = each(any_screen(seed), any_pile(seed))
  with_them = audit(Screen { ..screen, elements: with_tooltips(screen.elements) })
  expect with_them.filter(finding => finding.kind is not :unreachable)
    == audit(screen).filter(finding => finding.kind is not :unreachable)
}

// The required elements that a child could be seen to stick out of, on the left. Nothing is clipped
// from `left` on.
fn open_sided(elements: [Element], left: Int) -> List<Text> {
  elements.flat_map(element => {
    start = element.frame.x.start
    if element.clips or element.scroll is not none {
      return open_sided(element.children, max(left, start))
    }

    inner = open_sided(element.children, left)
    if element.required and left < start { inner + [element.id] } else { inner }
  })
}

// Opens a dialog over one element, either inside a group in it or as its next sibling.
fn with_dialog(elements: [Element], id: Str, is_inside: Bool) -> List<Element> {
  dialog = Element { id: "dialog", role: :overlay, frame: everywhere }
  elements.flat_map(element => {
    var children = with_dialog(element.children, id, is_inside), all = List<Element>()
    if element.id == id and is_inside {
      children.push(Element {
        id: "",
        role: :group,
        frame: element.frame,
        children: [dialog],
        z: 9,
      })
    }

    all.push(Element { ..element, children })
    if element.id == id and not is_inside { all.push(Element { ..dialog, z: element.z }) }
    all
  })
}

test "a dialog hides a required element just the same, whoever holds the dialog" {
  set_time_limit(120s)

  seed = each(0..1_500)
  screen = each(any_screen(seed), any_pile(seed))
  for id in open_sided(screen.elements, 0) {
    expect audit(Screen { ..screen, elements: with_dialog(screen.elements, id, true) })
      == audit(Screen { ..screen, elements: with_dialog(screen.elements, id, false) })
  }
}

fn is_inside(child: Rect, parent: Rect) -> Bool { child.intersection(parent) == child }

test "a child inside its parent is never named as what hides it" {
  set_time_limit(120s)

  seed = each(0..3_000)
  screen = each(any_screen(seed), any_pile(seed))
  for finding in audit(screen) {
    :obstacle(:covered_by(ids)) = finding.smallest().evidence else continue
    for parent in all_of(screen.elements).filter(element => element.id == finding.subject) {
      expect not parent.children.any(
        child => ids.has(child.id) and is_inside(child.frame, parent.frame)
      )
    }
  }
}

type Capture = same | at_the_start | at_the_end

// Captures the elements again with their scrollers moved, and makes them all required.
fn required_again(elements: [Element], capture: Capture, x: Int, y: Int) -> List<Element> {
  elements.map(element => {
    was = element.scroll else Scroll {}
    (across, along) = (was.left + was.right, was.up + was.down)
    now = match capture {
      :same => was
      :at_the_start => Scroll { right: across, down: along }
      :at_the_end => Scroll { left: across, up: along }
    }

    frame = element.frame
    Element {
      ..element,
      frame: Rect(frame.x.start + x, frame.y.start + y, frame.x.size(), frame.y.size()),
      scroll: element.scroll.map(_ => now),
      children: required_again(
        element.children,
        capture,
        x + was.left - now.left,
        y + was.up - now.up,
      ),
      required: true,
    }
  })
}

// Whether a required element can be uncovered is proved, and is worked out apart from the pairs.
test "what can be seen whole with nothing over it is never said to be covered" {
  set_time_limit(120s)

  screen = any_screen(each(0..3_000))
  covered = audit(screen).filter(finding => cover_in(finding) is not none)
  for capture in Capture.all {
    again = audit(Screen { ..screen, elements: required_again(screen.elements, capture, 0, 0) })
    for finding in covered {
      expect again.any(other => other.kind is :unreachable and other.subject == finding.subject)
    }
  }
}
