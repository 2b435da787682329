// Finds the faults on one screen.

import ./geometry { Spacing }
import ./ids
import ./layers { Member }
import ./layout { Node }
import ./reach { Obstacle }
import ./reading
import ./rules { Kind, Limits, Party, PixelLimits, Relation }
import ./scanner { Neighbor, Scanner }
import ./screen { Screen }

// Overlaps and gaps are in pixels, at the scroll position that's best for the two boxes.
pub type Evidence = overlap(Int, Int) | gap(Int) | obstacle(Obstacle)

pub data Fault { kind: Kind, subject: Text, other: Text?, evidence: Evidence }

// Two elements with one id would have their findings mixed up.
pub data DuplicateId { screen: Text, device: Text, id: Text }

DuplicateId is Shown {
  fn text(self) -> Text { "{@screen} on {@device} has two elements with the id {@id}" }
}

pub fn find(screen: Screen, limits: Limits) -> List<Fault> fails DuplicateId {
  nodes = layout.flatten(screen)
  if repeated_id(nodes) is some(id) {
    fail DuplicateId { screen: screen.name, device: screen.device.name, id }
  }

  pixel_limits = rules.in_pixels(limits, screen.device.density)
  all_layers = layers.split(nodes)
  var faults = List<Fault>()
  for (index, obstacle) in reach.unreachable(nodes, all_layers) {
    faults.push(Fault {
      kind: :unreachable,
      subject: nodes[index].element.id,
      other: none,
      evidence: :obstacle(obstacle),
    })
  }

  for layer, members in all_layers {
    add_pair_faults(edit faults, nodes, layer, members, pixel_limits)
  }

  faults
}

fn repeated_id(nodes: [Node]) -> Text? {
  var names = List<Str>()
  for node in nodes {
    if node.element.role.is_drawn or node.element.required { names.push(node.element.id) }
  }

  try ids.first_repeat(names)
}

fn add_pair_faults(
  edit faults: List<Fault>,
  nodes: [Node],
  layer: Size?,
  members: [Member],
  limits: PixelLimits,
) {
  scanner = Scanner(members.map(member => member.footprint))
  max_gap = max(limits.min_gap, limits.min_risky_gap)
  var neighbors = List<Neighbor>()
  for lower in members {
    scanner.find_neighbors(
      lower.footprint,
      layers.first_from(members, lower.first_rival),
      max_gap,
      edit neighbors,
    )

    // A card that covers an amount is one fault, however much is on the card.
    var cover_end = 0
    for neighbor in neighbors {
      upper = members[neighbor.index]
      kind = rules.judge(
        party(nodes, lower),
        party(nodes, upper),
        relation(nodes, lower.node, upper.node),
        neighbor.spacing,
        limits,
      ) else continue
      if kind is :covered_text
          and not reading.hides_part_for_good(nodes, nodes[lower.node], upper.footprint, layer) {
        continue
      }

      if not kind.is_wrong_tap() {
        if upper.node < cover_end { continue }
        cover_end = nodes[upper.node].end
      }

      faults.push(pair_fault(kind, nodes[lower.node], nodes[upper.node], neighbor.spacing))
    }
  }
}

fn party(nodes: [Node], member: Member) -> Party {
  Party(nodes[member.node].element.role, member.footprint)
}

fn relation(nodes: [Node], lower: Size, upper: Size) -> Relation {
  if nodes[upper].overlay is some(overlay) and lower < overlay { return :overlaid }
  if upper < nodes[lower].end { :descendant } else { :unrelated }
}

fn pair_fault(kind: Kind, lower: Node, upper: Node, spacing: Spacing) -> Fault {
  evidence: Evidence = if spacing.overlaps() {
    :overlap(-Int(spacing.x), -Int(spacing.y))
  } else {
    :gap(spacing.gap())
  }

  if kind.is_wrong_tap() and naming_order(upper) < naming_order(lower) {
    Fault { kind, subject: upper.element.id, other: lower.element.id, evidence }
  } else {
    Fault { kind, subject: lower.element.id, other: upper.element.id, evidence }
  }
}

// The risky control is named first, or else the id that sorts first, so that a pair is grouped the
// same way whichever of them is on top.
fn naming_order(node: Node) -> (Bool, Str) {
  (node.element.role is not :risky_control, node.element.id[..])
}
