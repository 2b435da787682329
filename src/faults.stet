// Finds the faults on one screen.

import ./geometry { Spacing }
import ./ids
import ./layers
import ./layout { Node }
import ./reach { Obstacle }
import ./rules { Kind, Limits }
import ./screen { Screen }

// Overlaps and gaps are in pixels, at the scroll position that's best for the two boxes.
pub type Evidence = overlap(Int, Int) | gap(Int) | obstacle(Obstacle)

pub data Fault { kind: Kind, subject: Text, other: Text?, evidence: Evidence }

// Two elements with one id would have their findings mixed up.
pub data DuplicateId { screen: Text, device: Text, id: Text }

DuplicateId is Shown {
  fn text(self) -> Text { "{@screen} on {@device} has two elements with the id {@id}" }
}

pub fn find(screen: Screen, limits: Limits) -> List<Fault> fails DuplicateId {
  flat = layout.flatten(screen)
  if ids.first_repeat(flat.ids) is some(id) {
    fail DuplicateId { screen: screen.name, device: screen.device.name, id }
  }

  shown = flat.shown_boxes()
  var faults = List<Fault>()
  for (index, obstacle) in reach.unreachable(flat, shown) {
    faults.push(Fault {
      kind: :unreachable,
      subject: flat.required[index].element.id,
      other: none,
      evidence: :obstacle(obstacle),
    })
  }

  for verdict in layers.search(flat, shown, rules.in_pixels(limits, screen.device.density)) {
    (lower, upper) = (flat.nodes[verdict.lower], flat.nodes[verdict.upper])
    faults.push(pair_fault(verdict.kind, lower, upper, verdict.spacing))
  }

  faults
}

fn pair_fault(kind: Kind, lower: Node, upper: Node, spacing: Spacing) -> Fault {
  evidence: Evidence = if spacing.overlaps() {
    :overlap(-Int(spacing.x), -Int(spacing.y))
  } else {
    :gap(spacing.gap())
  }

  if kind.is_wrong_tap() and naming_order(upper) < naming_order(lower) {
    Fault { kind, subject: upper.element.id, other: lower.element.id, evidence }
  } else {
    Fault { kind, subject: lower.element.id, other: upper.element.id, evidence }
  }
}

// The risky control is named first, or else the id that sorts first, so that a pair is grouped the
// same way whichever of them is on top.
fn naming_order(node: Node) -> (Bool, Str) {
  (node.element.role is not :risky_control, node.element.id[..])
}
