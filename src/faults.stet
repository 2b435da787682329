// Finds the faults on one screen.

import ./boxes { Boxes }
import ./footprint { best_spacing }
import ./geometry { Spacing }
import ./ids
import ./layers { Footprints }
import ./layout { Layout, Node }
import ./reach { Obstacle }
import ./reading
import ./rules { Kind, Limits, Party, PixelLimits, Relation }
import ./screen { Screen }

// Overlaps and gaps are in pixels, at the scroll position that's best for the two boxes.
pub type Evidence = overlap(Int, Int) | gap(Int) | obstacle(Obstacle)

pub data Fault { kind: Kind, subject: Text, other: Text?, evidence: Evidence }

// Two elements with one id would have their findings mixed up.
pub data DuplicateId { screen: Text, device: Text, id: Text }

DuplicateId is Shown {
  fn text(self) -> Text { "{@screen} on {@device} has two elements with the id {@id}" }
}

pub fn find(screen: Screen, limits: Limits) -> List<Fault> fails DuplicateId {
  flat = layout.flatten(screen)
  if ids.first_repeat(flat.ids) is some(id) {
    fail DuplicateId { screen: screen.name, device: screen.device.name, id }
  }

  shown = flat.shown_boxes()
  var faults = List<Fault>()
  for (index, obstacle) in reach.unreachable(flat, shown) {
    faults.push(Fault {
      kind: :unreachable,
      subject: flat.required[index].element.id,
      other: none,
      evidence: :obstacle(obstacle),
    })
  }

  add_pair_faults(edit faults, flat, shown, rules.in_pixels(limits, screen.device.density))
  faults
}

fn add_pair_faults(edit faults: List<Fault>, flat: Layout, take shown: Boxes, limits: PixelLimits) {
  nodes = flat.nodes
  var all = Footprints(flat, shown, limits.control_margin())

  // A card that covers an amount is one fault, however much is on the card. So this has the end of
  // each node's latest cover.
  var cover_ends = List<Size>.filled(nodes.size, 0)
  all.search(flat.layers, (footprints, layer, suspects) => {
    for pair in suspects {
      lower = nodes[pair.lower]
      upper = nodes[pair.upper]
      (lower_box, upper_box) = (footprints.of(pair.lower), footprints.of(pair.upper))
      spacing = best_spacing(lower_box, upper_box)
      kind = rules.judge(
        Party(lower.element.role, lower_box),
        Party(upper.element.role, upper_box),
        relation(nodes, pair.lower, pair.upper),
        spacing,
        limits,
      ) else continue
      if kind is :covered_text
          and not reading.hides_part_for_good(flat.layers, lower, upper_box, layer) {
        continue
      }

      if not kind.is_wrong_tap() {
        if pair.upper < cover_ends[pair.lower] { continue }
        cover_ends[pair.lower] = upper.end
      }

      faults.push(pair_fault(kind, lower, upper, spacing))
    }
  })
}

fn relation(nodes: [Node], lower: Size, upper: Size) -> Relation {
  if lower < nodes[upper].overlay_start { return :overlaid }
  if upper < nodes[lower].end { :descendant } else { :unrelated }
}

fn pair_fault(kind: Kind, lower: Node, upper: Node, spacing: Spacing) -> Fault {
  evidence: Evidence = if spacing.overlaps() {
    :overlap(-Int(spacing.x), -Int(spacing.y))
  } else {
    :gap(spacing.gap())
  }

  if kind.is_wrong_tap() and naming_order(upper) < naming_order(lower) {
    Fault { kind, subject: upper.element.id, other: lower.element.id, evidence }
  } else {
    Fault { kind, subject: lower.element.id, other: upper.element.id, evidence }
  }
}

// The risky control is named first, or else the id that sorts first, so that a pair is grouped the
// same way whichever of them is on top.
fn naming_order(node: Node) -> (Bool, Str) {
  (node.element.role is not :risky_control, node.element.id[..])
}
