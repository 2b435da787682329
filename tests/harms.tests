// What a user should never be told, tried on the model's random screens. These look only at the
// tree and the findings, so they can't share a mistake in the rule with the model.

import touchaudit { Element, Finding, Screen }
import ./model { any_screen, limits }

fn audit(screen: Screen) -> List<Finding> { touchaudit.audit([screen], limits) }

fn all_of(elements: [Element]) -> List<Element> {
  elements.flat_map(element => [element] + all_of(element.children))
}

fn holds(element: Element, id: Str) -> Bool {
  element.children.any(child => child.id == id or holds(child, id))
}

// The id of what covers the subject, if that's what the finding is about.
fn cover_in(finding: Finding) -> Text? {
  if finding.kind is :covered_amount | :covered_control | :covered_text {
    finding.other
  } else {
    none
  }
}

fn tells_of_overlap(finding: Finding, a: Str, b: Str) -> Bool {
  other = finding.other else return false
  finding.smallest().evidence is :overlap(_, _)
    and ((finding.subject == a and other == b) or (finding.subject == b and other == a))
}

test "once a box is reported over something, its contents aren't said to cover that too" {
  set_time_limit(120s)

  screen = any_screen(each(0..3_000))
  findings = audit(screen)
  for finding in findings {
    cover = cover_in(finding) else continue
    for holder in all_of(screen.elements) {
      if not holds(holder, cover) or holds(holder, finding.subject) { continue }
      expect not findings.any(other => tells_of_overlap(other, finding.subject, holder.id))
    }
  }
}

// Gives each drawn box a picture that fills it, beneath its other contents.
fn with_pictures(elements: [Element]) -> List<Element> {
  elements.map(element => {
    var children = with_pictures(element.children)
    if element.role.is_drawn {
      children.push(Element {
        id: "{element.id} picture",
        role: :image,
        frame: element.frame,
        z: -1,
      })
    }

    Element { ..element, children }
  })
}

test "a picture inside a box hides nothing that the box didn't, so it changes no finding" {
  set_time_limit(120s)

  screen = any_screen(each(0..3_000))
  expect audit(Screen { ..screen, elements: with_pictures(screen.elements) }) == audit(screen)
}
