// The promises about one capture, in terms of its tree. `faults.find` claims that its answer makes
// a right `Audit`, and `findings.audit` that the findings have just those faults.

import ./src/faults { Fault, are_faults_of }
import ./src/geometry { Rect, spacing }
import ./src/layout { Area, Layout, display }
import ./src/outline { Outline, top }
import ./src/reach
import ./src/rules { Kind, PixelLimits }
import ./src/traps
import ./src/verdicts { fault_between, fault_by }
import ./src/views { footprint_in, meeting_layer, tap_on_display }

pub spec data Audit { layout: Layout, limits: PixelLimits, faults: List<Fault> }

pub spec fn Audit.is_right(self) -> Bool {
  @layout.is_valid()
    and @layout.is_of(@layout.outline.screen)
    and @layout.outline.has_distinct_ids()
    and are_faults_of(@faults, @layout, @limits)
}

// No scroller holds the entry.
spec fn is_fixed(outline: Outline, entry: Int) -> Bool {
  every index, other in outline.entries {
    not outline.holds(index, entry) or other.element.scroll is none
  }
}

// Two elements that no scroller holds both show this pixel, and the upper is drawn over the lower
// without being part of it.
spec fn hides_pixel(outline: Outline, lower: Int, upper: Int, x: Int, y: Int) -> Bool {
  0 <= lower < upper < outline.entries.size
    and is_fixed(outline, lower)
    and is_fixed(outline, upper)
    and not outline.holds(lower, upper)
    and outline.entries[upper].element.role.is_drawn
    and [lower, upper].all(
      entry => outline.entries[entry].frame() is some(shown) and shown.has(x, y)
    )
}

// ## Children

// A child that lies inside its parent is never reported against it, however either of them is
// clipped or scrolled. Nor is any child of a parent that clips or scrolls.
pub proof fn a_child_inside_its_parent_is_no_fault(audit: Audit, entry: Int) {
  spec entries = audit.layout.outline.entries

  require audit.is_right(), 0 <= entry < entries.size, entries[entry].parent != top

  spec child = entries[entry].element
  spec parent = entries[entries[entry].parent].element

  require child.role.is_drawn and parent.role.is_drawn
  require parent.frame.contains(child.frame) or parent.clips or parent.scroll is not none

  claim every fault in audit.faults { not fault.is_about(parent.id, child.id) }

  layout = audit.layout
  prove every upper in 0..layout.nodes.size {
    every lower in 0..upper {
      if layout.sources.nodes[upper] == entry
          and layout.sources.nodes[lower] == entries[entry].parent {
        fault_between(layout, audit.limits, lower, upper) is none
      }
    }
  } by {
    child_is_inside(layout, audit.limits, lower, upper)
  }
}

proof fn child_is_inside(layout: Layout, limits: PixelLimits, lower: Int, upper: Int) {
  require layout.is_valid(),
    layout.is_of(layout.outline.screen),
    0 <= lower < upper < layout.nodes.size

  spec parent = layout.nodes[lower]
  spec child = layout.nodes[upper]

  require layout.outline.entries[layout.sources.nodes[upper]].parent == layout.sources.nodes[lower]
  require parent.element.frame.contains(child.element.frame)
    or parent.element.clips
    or parent.element.scroll is not none

  claim fault_between(layout, limits, lower, upper) is none

  prove upper < parent.end
  prove if parent.element.scroll is none {
    child.layer == parent.layer and parent.frame.contains(child.frame)
  } else {
    child.layer > display
      and layout.layers[child.layer].outer == parent.layer
      and layout.layers[child.layer].viewport == parent.frame
  }

  prove meeting_layer(layout, lower, upper) == parent.layer
  views.looks_the_same(layout, :frame, lower, parent.layer, layout.layers.size - 1)
  views.looks_the_same(layout, :frame, upper, child.layer, layout.layers.size - 1)
  if parent.element.scroll is not none {
    views.looks_the_same(layout, :frame, upper, parent.layer, child.layer - 1)
  }

  prove footprint_in(layout, :frame, upper, parent.layer).stays_in(parent.frame)
}

// An element that's captured whole in each viewport, and inside what shows of an ancestor, is never
// in a pair with that ancestor, wherever else it could be scrolled to.
pub proof fn what_is_captured_inside_an_ancestor_is_no_fault(
  layout: Layout,
  limits: PixelLimits,
  lower: Int,
  upper: Int,
) {
  require layout.is_valid(),
    layout.is_of(layout.outline.screen),
    0 <= lower < upper < layout.nodes.size

  spec ancestor = layout.nodes[lower]
  spec frame = layout.nodes[upper].frame

  require upper < ancestor.end, ancestor.frame.contains(frame)
  require every layer in layout.layers { not layer.has(upper) or layer.viewport.contains(frame) }

  claim fault_between(layout, limits, lower, upper) is none

  prove every layer in 0..layout.layers.size {
    not layout.layers[layer].has(lower) or layout.layers[layer].has(upper)
  } by {
    layout.ends_in_its_layer(lower, layer)
  }

  layer = meeting_layer(layout, lower, upper)
  views.looks_the_same(layout, :frame, lower, layer, layout.layers.size - 1)
  views.can_stay_as_captured(layout, upper, layer)
}

// ## Clipping

// An element that's all clipped away never covers, is covered by or crowds anything, and is never
// too small, whatever tap area it's given.
pub proof fn a_clipped_away_element_is_in_no_pair(audit: Audit, entry: Int) {
  spec entries = audit.layout.outline.entries

  require audit.is_right(), 0 <= entry < entries.size
  require entries[entry].is_named() and entries[entry].frame() is none

  spec id = entries[entry].element.id

  claim every fault in audit.faults {
    if fault.other is some(other) { fault.subject != id and other != id }
  }

  claim every fault in audit.faults { fault.kind is not :too_small or fault.subject != id }
}

// Two elements that scroll together, or not at all, are measured by just the parts that show.
pub proof fn only_the_shown_parts_are_measured(layout: Layout, area: Area, lower: Int, upper: Int) {
  require layout.is_valid(), 0 <= lower < upper < layout.nodes.size
  require layout.nodes[lower].layer == layout.nodes[upper].layer

  claim verdicts.spacing_between(layout, area, lower, upper)
    == spacing(layout.nodes[lower].rect(area), layout.nodes[upper].rect(area))

  layer = layout.nodes[lower].layer
  views.looks_the_same(layout, area, lower, layer, layout.layers.size - 1)
  views.looks_the_same(layout, area, upper, layer, layout.layers.size - 1)
}

// Where nothing scrolls, an element's window has just the pixels that are on the display and in
// each ancestor that clips.
pub proof fn clipping_keeps_the_pixels_in_every_clip(outline: Outline, entry: Int, x: Int, y: Int) {
  require outline.is_in_order(), 0 <= entry < outline.entries.size, is_fixed(outline, entry)
  decreases entry

  spec device = outline.screen.device

  claim (outline.entries[entry].window is some(window) and window.has(x, y))
    == (0 <= x < device.width and 0 <= y < device.height and every index, other in outline.entries {
      if outline.holds(index, entry) and other.element.clips { other.element.frame.has(x, y) }
    })

  parent = outline.entries[entry].parent
  if parent != top {
    clipping_keeps_the_pixels_in_every_clip(outline, parent, x, y)
  }
}

// ## Required elements

// Where nothing scrolls, one hidden pixel of a required element is enough to have it reported.
pub proof fn a_hidden_required_pixel_is_reported(
  audit: Audit,
  entry: Int,
  cover: Int,
  x: Int,
  y: Int,
) {
  require audit.is_right(), hides_pixel(audit.layout.outline, entry, cover, x, y)

  spec element = audit.layout.outline.entries[entry].element

  require element.required

  claim any fault in audit.faults { fault.is_unreachable(element.id) }

  layout = audit.layout
  required = layout.required[layout.sources.required.find(entry) else 0]
  node = layout.sources.nodes.find(cover) else 0
  prove required.layer == display and layout.nodes[node].layer == display and required.end <= node
  reach.is_stuck_under(layout, required, node)
}

// Where nothing scrolls, a required element is reported if its own dialog shows both over it and
// outside it.
pub proof fn a_required_element_under_its_dialog_is_reported(
  audit: Audit,
  entry: Int,
  dialog: Int,
) {
  spec outline = audit.layout.outline

  require audit.is_right(), 0 <= entry < dialog, outline.holds(entry, dialog)
  require is_fixed(outline, dialog), is_fixed(outline, entry), outline.has_role(dialog, :overlay)

  spec element = outline.entries[entry].element

  require element.required
  require outline.entries[dialog].frame() is some(shown)
    and shown.intersection(element.frame) is not none
    and not element.frame.contains(shown)

  claim any fault in audit.faults { fault.is_unreachable(element.id) }

  layout = audit.layout
  required = layout.required[layout.sources.required.find(entry) else 0]
  node = layout.sources.nodes.find(dialog) else 0
  prove layout.sources.nodes[node] == dialog
  prove required.layer == display and layout.nodes[node].layer == display
  prove required.start <= node < required.end and node < layout.nodes[node].end
  reach.is_stuck_under_own(layout, required, node)
}

// ## Amounts

// Where nothing scrolls, one hidden pixel of an amount is reported as a pair, with an overlap,
// whatever the slack. But a dialog or a menu is meant to cover it.
pub proof fn a_hidden_amount_pixel_is_reported(
  audit: Audit,
  entry: Int,
  cover: Int,
  x: Int,
  y: Int,
) {
  spec outline = audit.layout.outline

  require audit.is_right(), hides_pixel(outline, entry, cover, x, y)
  require outline.entries[entry].element.role is :amount
  require every holder in outline.lineage(cover) {
    holder <= entry or not outline.has_role(holder, :overlay)
  }

  claim any fault in audit.faults {
    fault.kind is :covered_amount
      and fault.subject == outline.entries[entry].element.id
      and fault.evidence is :overlap(_, _)
  }

  layout = audit.layout
  (lower, upper) =
    (layout.sources.nodes.find(entry) else 0, layout.sources.nodes.find(cover) else 0)
  prove lower < upper < layout.nodes.size
    and layout.sources.nodes[lower] == entry
    and layout.sources.nodes[upper] == cover
  prove layout.nodes[lower].layer == display and layout.nodes[upper].layer == display
  prove layout.nodes[upper].overlay_start <= lower and layout.nodes[lower].end <= upper
  only_the_shown_parts_are_measured(layout, :frame, lower, upper)
  prove fault_between(layout, audit.limits, lower, upper) == :covered_amount
  prove every other in 0..layout.nodes.size {
    if fault_between(layout, audit.limits, lower, other) is some(kind) { kind is :covered_amount }
  }

  prove any other in 0..layout.nodes.size {
    faults.has_pair(audit.faults, layout, audit.limits, lower, other)
  }
}

// An amount that's captured whole, with nothing over it but overlays and its own contents, is never
// called trapped.
pub proof fn an_amount_in_plain_view_is_not_trapped(audit: Audit, amount: Size) {
  require audit.is_right(), amount < audit.layout.nodes.size
  require traps.is_in_plain_view(audit.layout, amount)

  claim every fault in audit.faults { not fault.is_trap_of(audit.layout.nodes[amount].element.id) }

  traps.plain_view_is_no_trap(audit.layout, amount)
}

// Whatever is over an amount, the slack makes no difference to that pair.
pub proof fn slack_changes_no_cover_of_an_amount(
  layout: Layout,
  limits: PixelLimits,
  lower: Int,
  upper: Int,
) {
  require layout.is_valid(), 0 <= lower < upper < layout.nodes.size
  require layout.nodes[lower].element.role is :amount

  claim fault_between(layout, limits, lower, upper)
    == fault_between(layout, PixelLimits { ..limits, slack: 0 }, lower, upper)
}

// ## Tap areas and sizes

// Tap areas change no pair's cover, and excuse no risky neighbor.
pub proof fn tap_areas_change_only_wrong_taps(
  layout: Layout,
  limits: PixelLimits,
  lower: Int,
  upper: Int,
) {
  require layout.is_valid(), 0 <= lower < upper < layout.nodes.size

  spec by_taps = fault_between(layout, limits, lower, upper)
  spec by_frames = fault_by(layout, limits, :frame, lower, upper)

  claim every kind: Kind {
    kind.is_wrong_tap() or (by_taps == kind) == (by_frames == kind)
  }

  claim by_frames != :risky_neighbor or by_taps == :risky_neighbor

  // So a control that stands for its contents still does.
  claim if verdicts.spacing_between(layout, :frame, lower, upper).overlaps_beyond(limits.slack) {
    by_taps == by_frames
  }

  views.the_tap_area_holds_the_frame(layout, lower, meeting_layer(layout, lower, upper))
  views.the_tap_area_holds_the_frame(layout, upper, meeting_layer(layout, lower, upper))
}

// A control that's too small would be without its tap area too.
pub proof fn a_tap_area_makes_nothing_too_small(layout: Layout, limits: PixelLimits, node: Size) {
  require layout.is_valid(), node < layout.nodes.size, faults.is_too_small(layout, limits, node)

  spec frame = footprint_in(layout, :frame, node, display)

  claim min(frame.x.size, frame.y.size) < limits.min_size

  views.the_tap_area_holds_the_frame(layout, node, display)
}

// Where nothing scrolls, a control is called too small just when what shows of its tap area is.
pub proof fn a_fixed_control_is_judged_by_its_tap_area(audit: Audit, entry: Int, tap: Rect) {
  spec outline = audit.layout.outline

  require audit.is_right(), 0 <= entry < outline.entries.size, is_fixed(outline, entry)
  require outline.entries[entry].element.role.is_control, outline.entries[entry].tap() == tap

  claim (min(tap.x.size(), tap.y.size()) < audit.limits.min_size) == any fault in audit.faults {
    fault.kind is :too_small and fault.subject == outline.entries[entry].element.id
  }

  layout = audit.layout
  node = layout.sources.nodes.find(entry) else 0
  prove layout.sources.nodes[node] == entry and layout.nodes[node].layer == display
  views.looks_the_same(layout, :tap, node, display, layout.layers.size - 1)
  prove tap_on_display(layout, node).x.size == tap.x.size()
    and tap_on_display(layout, node).y.size == tap.y.size()
}

// Where nothing scrolls, a square that taps either of two controls is enough to have them reported,
// wherever their frames are, if it's one pixel larger than the slack. The upper isn't part of the
// lower, or on a dialog over it.
pub proof fn a_square_in_two_tap_areas_is_reported(
  audit: Audit,
  low: Int,
  high: Int,
  x: Int,
  y: Int,
) {
  spec outline = audit.layout.outline

  require audit.is_right(), 0 <= low < high < outline.entries.size, not outline.holds(low, high)
  require every entry in [low, high] {
    outline.entries[entry].element.role.is_control
      and is_fixed(outline, entry)
      and outline.entries[entry].tap() is some(tap)
      and tap.has(x, y)
      and tap.has(x + audit.limits.slack, y + audit.limits.slack)
  }

  require every holder in outline.lineage(high) {
    holder <= low or not outline.has_role(holder, :overlay)
  }

  claim any fault in audit.faults {
    fault.kind.is_wrong_tap()
      and fault.is_about(outline.entries[low].element.id, outline.entries[high].element.id)
  }

  layout = audit.layout
  (lower, upper) = (layout.sources.nodes.find(low) else 0, layout.sources.nodes.find(high) else 0)
  prove lower < upper < layout.nodes.size
    and layout.sources.nodes[lower] == low
    and layout.sources.nodes[upper] == high
  prove layout.nodes[lower].layer == display and layout.nodes[upper].layer == display
  prove layout.nodes[upper].overlay_start <= lower and layout.nodes[lower].end <= upper
  only_the_shown_parts_are_measured(layout, :tap, lower, upper)
  prove fault_between(layout, audit.limits, lower, upper) is some(kind) and kind.is_wrong_tap()
}

// ## Slack

// Beside the same rule with no slack, a pair is judged differently only if it overlaps by no more
// than the slack one way. Slack never makes a fault, and never lets such an overlap be a cover,
// except of an amount.
pub proof fn slack_lets_only_thin_overlaps_pass(
  layout: Layout,
  limits: PixelLimits,
  lower: Int,
  upper: Int,
) {
  require layout.is_valid(), 0 <= lower < upper < layout.nodes.size

  spec with_slack = fault_between(layout, limits, lower, upper)
  spec strict = fault_between(layout, PixelLimits { ..limits, slack: 0 }, lower, upper)

  claim if strict is some(kind) {
    measured = verdicts.spacing_between(layout, verdicts.area_for(kind), lower, upper)
    if kind is not :covered_amount and 0 < min(-measured.x, -measured.y) <= limits.slack {
      with_slack is not some(left) or left.is_wrong_tap()
    } else {
      with_slack == strict
    }
  } else {
    with_slack is none
  }
}

// However much slack there is, a risky or a small control is held to the gap that it needs.
pub proof fn slack_excuses_no_gap(layout: Layout, limits: PixelLimits, lower: Int, upper: Int) {
  require layout.is_valid(), 0 <= lower < upper < layout.nodes.size

  spec with_slack = fault_between(layout, limits, lower, upper)
  spec strict = fault_between(layout, PixelLimits { ..limits, slack: 0 }, lower, upper)
  spec has_a_small_one = any node in [lower, upper] {
    tap = footprint_in(layout, :tap, node, meeting_layer(layout, lower, upper))
    min(tap.x.size, tap.y.size) < limits.min_target
  }

  claim if strict == :risky_neighbor and limits.min_risky_gap > 0 { with_slack == strict }
  claim if strict is some(kind) and kind.is_wrong_tap() and has_a_small_one and limits.min_gap > 0 {
    with_slack is some(left) and left.is_wrong_tap()
  }
}
