// Finds the faults on one screen.

import ./boxes { Boxes }
import ./geometry { Spacing }
import ./ids
import ./layers
import ./layout { Layout, Node }
import ./reach { Obstacle, can_be_uncovered }
import ./rules { Kind, Limits, PixelLimits }
import ./screen { Screen }
import ./sizes { Openings }
import ./traps { Traps, is_trapped }
import ./verdicts { Verdict, fault_between, spacing_between }
import ./views

// Overlaps and gaps are in pixels, at the scroll position that's best for the two boxes. A size is
// the width and height of the most of a tap area that can show at once.
pub type Evidence = overlap(Int, Int) | gap(Int) | size(Int, Int) | obstacle(Obstacle)

pub data Fault {
  kind: Kind,
  subject: Text,
  other: Text?,
  evidence: Evidence,
  by_tap_area: Bool = false,
}

// Two elements with one id would have their findings mixed up.
pub data DuplicateId { screen: Text, device: Text, id: Text }

DuplicateId is Shown {
  fn text(self) -> Text { "{@screen} on {@device} has two elements with the id {@id}" }
}

pub spec fn Fault.is_about(self, a: Str, b: Str) -> Bool {
  @other is some(other) and ((@subject == a and other == b) or (@subject == b and other == a))
}

pub spec fn Fault.is_unreachable(self, id: Str) -> Bool {
  @kind is :unreachable
    and @subject == id
    and @other is none
    and @evidence is :obstacle(_)
    and not @by_tap_area
}

pub spec fn Fault.is_trap_of(self, id: Str) -> Bool {
  @kind is :covered_amount
    and @subject == id
    and @other is none
    and @evidence is :obstacle(:covered_by(_))
    and not @by_tap_area
}

// The node is an amount that can't get clear of its covers, and is in no pair that says so.
pub spec fn is_only_trapped(layout: Layout, limits: PixelLimits, node: Size) -> Bool {
  node < layout.nodes.size
    and layout.nodes[node].element.role is :amount
    and is_trapped(layout, node)
    and every upper in node + 1..layout.nodes.size {
      fault_between(layout, limits, node, upper) is none
    }
}

pub spec fn is_too_small(layout: Layout, limits: PixelLimits, node: Size) -> Bool {
  if node >= layout.nodes.size or not layout.nodes[node].element.role.is_control { return false }
  tap = views.tap_on_display(layout, node)
  tap.x.size < limits.min_size or tap.y.size < limits.min_size
}

pub spec fn Fault.is_size_of(self, layout: Layout, node: Size) -> Bool {
  if node >= layout.nodes.size { return false }
  tap = views.tap_on_display(layout, node)
  @kind is :too_small
    and @subject == layout.nodes[node].element.id
    and @other is none
    and @evidence == :size(tap.x.size, tap.y.size)
    and not @by_tap_area
}

// The fault is the one between two nodes, with the plain calculation's pixels. A cover comes
// second.
pub spec fn Fault.is_between(
  self,
  layout: Layout,
  limits: PixelLimits,
  lower: Int,
  upper: Int,
) -> Bool {
  if not 0 <= lower < upper < layout.nodes.size { return false }
  (low, high) = (layout.nodes[lower].element, layout.nodes[upper].element)
  spacing = spacing_between(layout, verdicts.area_for(@kind), lower, upper)
  fault_between(layout, limits, lower, upper) == @kind
    and @is_about(low.id, high.id)
    and (@kind.is_wrong_tap() or @subject == low.id)
    and @by_tap_area
      == (@kind.is_wrong_tap()
        and (low.whole_tap_area() != low.frame or high.whole_tap_area() != high.frame))
    and match @evidence {
      :overlap(width, height) => spacing.overlaps() and width == -spacing.x and height == -spacing.y
      :gap(pixels) => not spacing.overlaps() and pixels == spacing.gap()
      :size(_, _) | :obstacle(_) => false
    }
}

pub spec fn Fault.is_real(self, layout: Layout, limits: PixelLimits) -> Bool {
  (any required in layout.required {
    @is_unreachable(required.element.id) and not can_be_uncovered(layout, required)
  })
    or (any index, node in layout.nodes {
      @is_trap_of(node.element.id) and is_only_trapped(layout, limits, index)
    })
    or (any node in 0..layout.nodes.size {
      @is_size_of(layout, node) and is_too_small(layout, limits, node)
    })
    or any upper in 0..layout.nodes.size {
      any lower in 0..upper { @is_between(layout, limits, lower, upper) }
    }
}

pub spec fn has_pair(
  faults: [Fault],
  layout: Layout,
  limits: PixelLimits,
  lower: Int,
  upper: Int,
) -> Bool {
  any fault in faults { fault.is_between(layout, limits, lower, upper) }
}

// Each fault is real, and none is missed. But a cover needn't be reported if its ancestor is, and
// its frame overlaps the same node's by more than rounding.
pub spec fn are_faults_of(faults: [Fault], layout: Layout, limits: PixelLimits) -> Bool {
  (every fault in faults { fault.is_real(layout, limits) })
    and (every required in layout.required {
      can_be_uncovered(layout, required)
        or any fault in faults { fault.is_unreachable(required.element.id) }
    })
    and (every index, node in layout.nodes {
      not is_only_trapped(layout, limits, index)
        or any fault in faults { fault.is_trap_of(node.element.id) }
    })
    and (every node in 0..layout.nodes.size {
      not is_too_small(layout, limits, node)
        or any fault in faults { fault.is_size_of(layout, node) }
    })
    and every upper in 0..layout.nodes.size {
      every lower in 0..upper {
        if fault_between(layout, limits, lower, upper) is some(kind) {
          has_pair(faults, layout, limits, lower, upper)
            or (not kind.is_wrong_tap() and any cover in 0..upper {
              upper < layout.nodes[cover].end
                and has_pair(faults, layout, limits, lower, cover)
                and spacing_between(layout, :frame, lower, cover)
                  .overlaps_beyond(limits.slack_over(layout.nodes[lower].element.role))
            })
        }
      }
    }
}

pub spec fn is_audit_of(faults: [Fault], screen: Screen, limits: Limits) -> Bool {
  opaque

  any flat: Layout {
    flat.is_valid()
      and flat.is_of(screen)
      and flat.outline.has_distinct_ids()
      and are_faults_of(faults, flat, rules.in_pixels(limits, screen.device.density))
  }
}

pub spec fn repeats_an_id(screen: Screen) -> Bool {
  opaque

  any flat: Layout { flat.is_of(screen) and not flat.outline.has_distinct_ids() }
}

pub fn find(screen: Screen, limits: Limits) -> List<Fault> fails DuplicateId {
  claim if succeeds { is_audit_of(result, screen, limits) } else { repeats_an_id(screen) }

  flat = layout.flatten(screen)
  if ids.first_repeat(flat.ids) is some(id) {
    fail DuplicateId { screen: screen.name, device: screen.device.name, id }
  }

  faults_of(flat, rules.in_pixels(limits, screen.device.density))
}

fn faults_of(flat: Layout, limits: PixelLimits) -> List<Fault> {
  proved require flat.is_valid()

  claim are_faults_of(result, flat, limits)

  frames = flat.boxes_of(:frame)
  stuck = reach.unreachable(flat, frames)
  spec reasons = stuck
  var faults = List<Fault>()
  for at, (index, obstacle) in take stuck {
    invariant faults.size == at
    invariant every done, fault in faults {
      fault.is_unreachable(flat.required[reasons[done].0].element.id)
    }

    faults.push(Fault {
      kind: :unreachable,
      subject: flat.required[index].element.id,
      other: none,
      evidence: :obstacle(obstacle),
    })
  }

  spec first = faults
  found = layers.search(flat, frames, limits)
  for at, verdict in found {
    invariant faults.size == first.size + at and first.is_prefix_of(faults)
    invariant every done in 0..at {
      faults[first.size + done].is_between(flat, limits, found[done].lower, found[done].upper)
    }

    (lower, upper) = (flat.nodes[verdict.lower], flat.nodes[verdict.upper])
    faults.push(pair_fault(verdict.kind, lower, upper, verdict.spacing))
  }

  prove every verdict in found { has_pair(faults, flat, limits, verdict.lower, verdict.upper) }
  faults + trapped_amounts(flat, frames, found, proof_only(limits)) + small_controls(flat, limits)
}

fn small_controls(flat: Layout, limits: PixelLimits) -> List<Fault> {
  proved require flat.is_valid()

  claim every fault in result { fault.is_real(flat, limits) }
  claim every node in 0..flat.nodes.size {
    not is_too_small(flat, limits, node) or any fault in result { fault.is_size_of(flat, node) }
  }

  openings = Openings(flat)
  var faults = List<Fault>()
  for index, node in flat.nodes {
    if not node.element.role.is_control { continue }
    size = openings.tap_size(flat, index)
    if min(size.width, size.height) >= limits.min_size { continue }
    faults.push(Fault {
      kind: :too_small,
      subject: node.element.id,
      other: none,
      evidence: :size(size.width, size.height),
    })
  }

  faults
}

// An amount that's in one of the verdicts has been reported already.
fn trapped_amounts(
  flat: Layout,
  take frames: Boxes,
  found: [Verdict],
  limits: ProofOnly<PixelLimits>,
) -> List<Fault> {
  proved require flat.is_valid(), flat.has_boxes(:frame, frames)
  proved require verdicts.are_right(found, flat, limits)
  proved require every upper in 0..flat.nodes.size {
    every lower in 0..upper { verdicts.deal_with(found, flat, limits, lower, upper) }
  }

  claim every fault in result { fault.is_real(flat, limits) }
  claim every index, node in flat.nodes {
    not is_only_trapped(flat, limits, index)
      or any fault in result { fault.is_trap_of(node.element.id) }
  }

  covered = Set.of(found.map(verdict => verdict.lower))
  var traps = Traps(frames), faults = List<Fault>()
  for index, node in flat.nodes {
    invariant traps.are_of(flat) and every fault in faults { fault.is_real(flat, limits) }

    if node.element.role is not :amount or covered.has(index) { continue }
    culprits = traps.culprits(flat, index) else continue
    faults.push(Fault {
      kind: :covered_amount,
      subject: node.element.id,
      other: none,
      evidence: :obstacle(:covered_by(culprits.map(cover => flat.nodes[cover].element.id))),
    })
  }

  faults
}

fn pair_fault(kind: Kind, lower: Node, upper: Node, spacing: Spacing) -> Fault {
  evidence: Evidence = if spacing.overlaps() {
    :overlap(-Int(spacing.x), -Int(spacing.y))
  } else {
    :gap(spacing.gap())
  }

  by_tap_area = kind.is_wrong_tap() and (has_larger_tap_area(lower) or has_larger_tap_area(upper))
  if kind.is_wrong_tap() and naming_order(upper) < naming_order(lower) {
    Fault { kind, subject: upper.element.id, other: lower.element.id, evidence, by_tap_area }
  } else {
    Fault { kind, subject: lower.element.id, other: upper.element.id, evidence, by_tap_area }
  }
}

fn has_larger_tap_area(node: Node) -> Bool { node.element.whole_tap_area() != node.element.frame }

// The risky control is named first, or else the id that sorts first, so that a pair is grouped the
// same way whichever of them is on top.
fn naming_order(node: Node) -> (Bool, Str) {
  (node.element.role is not :risky_control, node.element.id[..])
}
