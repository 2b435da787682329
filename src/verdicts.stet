// Judges the pairs of nodes that the search finds, and keeps those that are at fault.

import ./clearing
import ./footprint { Footprint, best_spacing }
import ./geometry { Spacing }
import ./layout { Area, Layout, Node }
import ./reading { Readings }
import ./rules { Kind, Party, PixelLimits, Relation }
import ./screen { Role }
import ./stop_cache { StopCache }
import ./views { footprint_in, meeting_layer }

// Two nodes that are at fault, and their spacing at the scroll position that's best for them.
pub data Verdict { lower: Size, upper: Size, kind: Kind, spacing: Spacing }

// What a kind of fault is measured between.
pub spec fn area_for(kind: Kind) -> Area {
  if kind.is_wrong_tap() { :tap } else { :frame }
}

// The plain calculation for any two nodes.
pub spec fn spacing_between(layout: Layout, area: Area, lower: Int, upper: Int) -> Spacing {
  require 0 <= lower < upper < layout.nodes.size

  layer = meeting_layer(layout, lower, upper)
  best_spacing(footprint_in(layout, area, lower, layer), footprint_in(layout, area, upper, layer))
}

pub spec fn fault_between(layout: Layout, limits: PixelLimits, lower: Int, upper: Int) -> Kind? {
  opaque

  fault_by(layout, limits, :tap, lower, upper)
}

// With `:frame` for `taps`, it's what the fault would be if no control had been given a tap area.
pub spec fn fault_by(
  layout: Layout,
  limits: PixelLimits,
  taps: Area,
  lower: Int,
  upper: Int,
) -> Kind? {
  if not 0 <= lower < upper < layout.nodes.size { return none }
  layer = meeting_layer(layout, lower, upper)
  (low, high) = (layout.nodes[lower], layout.nodes[upper])
  low_frame = footprint_in(layout, :frame, lower, layer)
  high_frame = footprint_in(layout, :frame, upper, layer)
  low_tap = footprint_in(layout, taps, lower, layer)
  high_tap = footprint_in(layout, taps, upper, layer)
  kind = try rules.judge(
    Party(low.element.role, low_frame, low_tap),
    Party(role_over(high, lower), high_frame, high_tap),
    relation(low, lower, high, upper),
    best_spacing(low_frame, high_frame),
    best_spacing(low_tap, high_tap),
    limits,
  )

  if kind is :covered_text
      and not reading.is_hidden_for_good(layout.layers, low, high_frame, layer) {
    return none
  }

  if not kind.is_wrong_tap()
      and clearing.is_clear_at_a_stop(layout, lower, low_frame, layer, upper) {
    return none
  }

  if kind is :covered_text and reading.is_readable_at_a_stop(layout, lower, layer, upper) {
    return none
  }

  kind
}

// Most near pairs are a control and its own label, and those needn't be measured.
pub inline fn is_own_content(layout: Layout, lower: Size, upper: Size) -> Bool {
  proved require lower < upper < layout.nodes.size

  claim not result
    or every limits: PixelLimits { fault_between(layout, limits, lower, upper) is none }

  upper < layout.nodes[lower].end and not layout.nodes[upper].element.role.is_control
}

fn relation(low: Node, lower: Size, high: Node, upper: Size) -> Relation {
  if lower < high.overlay_start { return :overlaid }
  if upper < low.end { :descendant } else { :unrelated }
}

// To a box beneath a badge, the badge's count or icon is a badge too. A control can still be
// tapped.
fn role_over(high: Node, lower: Size) -> Role {
  if lower < high.badge_start and not high.element.role.is_control {
    :badge
  } else {
    high.element.role
  }
}

// The relation and the role that are worked out from two nodes' numbers are those in the tree.
pub proof fn relation_is_the_trees(layout: Layout, lower: Size, upper: Size) {
  require layout.is_of(layout.outline.screen), lower < upper < layout.nodes.size

  spec outline = layout.outline
  spec low = layout.sources.nodes[lower]
  spec high = layout.sources.nodes[upper]
  spec found = relation(layout.nodes[lower], lower, layout.nodes[upper], upper)
  spec role = outline.entries[high].element.role
  spec is_on_a_badge = any holder in outline.lineage(high) {
    low < holder and outline.has_role(holder, :badge)
  }

  claim (found is :overlaid)
    == any holder in outline.lineage(high) { low < holder and outline.has_role(holder, :overlay) }
  claim found is :overlaid or (found is :descendant) == outline.holds(low, high)
  claim role_over(layout.nodes[upper], lower)
    == if is_on_a_badge and not role.is_control { :badge } else { role }
}

// Each verdict is the plain calculation's, and no pair has two.
pub spec fn are_right(verdicts: [Verdict], layout: Layout, limits: PixelLimits) -> Bool {
  every at, verdict in verdicts {
    verdict.lower < verdict.upper < layout.nodes.size
      and fault_between(layout, limits, verdict.lower, verdict.upper) == verdict.kind
      and verdict.spacing
        == spacing_between(layout, area_for(verdict.kind), verdict.lower, verdict.upper)
      and every earlier in 0..at {
        verdicts[earlier].lower != verdict.lower or verdicts[earlier].upper < verdict.upper
      }
  }
}

// If the pair is at fault, it has a verdict. A card that covers an amount is one fault, however
// much is on the card, so the verdict on a box whose frame overlaps by more than rounding stands
// for its descendants' covers.
pub spec fn deal_with(
  verdicts: [Verdict],
  layout: Layout,
  limits: PixelLimits,
  lower: Int,
  upper: Int,
) -> Bool {
  kind = fault_between(layout, limits, lower, upper) else return true
  any verdict in verdicts {
    verdict.lower == lower
      and (verdict.upper == upper
        or (not kind.is_wrong_tap() and verdict.upper < upper < cover_end(verdict, layout, limits)))
  }
}

spec fn cover_end(verdict: Verdict, layout: Layout, limits: PixelLimits) -> Int {
  if not verdict.lower < verdict.upper < layout.nodes.size { return 0 }
  frames = spacing_between(layout, :frame, verdict.lower, verdict.upper)
  slack = limits.slack_over(layout.nodes[verdict.lower].element.role)
  if frames.overlaps_beyond(slack) { layout.nodes[verdict.upper].end } else { 0 }
}

// For each node, `cover_ends` has the furthest end of the boxes that were found at fault over it.
pub type Judge {
  pub readonly verdicts: List<Verdict> = [],
  cover_ends: List<Size>,
  cache: StopCache,
  readings: Readings,
}

pub spec fn Judge.is_right(self, layout: Layout, limits: PixelLimits) -> Bool {
  are_right(@verdicts, layout, limits)
    and @cache.is_of(layout)
    and @readings.are_of(layout)
    and @cover_ends.size == layout.nodes.size
    and every lower, end in @cover_ends {
      end == 0 or any verdict in @verdicts {
        verdict.lower == lower and cover_end(verdict, layout, limits) == end
      }
    }
}

pub fn Judge.new(layout: Layout) -> Judge {
  claim result.verdicts.is_empty() and every limits: PixelLimits { result.is_right(layout, limits) }

  Judge { cover_ends: List.filled(layout.nodes.size, 0), cache: StopCache(), readings: Readings() }
}

pub fn Judge.into_verdicts(take self) -> List<Verdict> { take @verdicts }

// A node, with the footprints of its frame and its tap area in the layer where it meets another.
pub data Side { node: Size, frame: Footprint, tap: Footprint }

spec fn Side.is_in(self, layout: Layout, layer: Int) -> Bool {
  @node < layout.nodes.size
    and @frame == footprint_in(layout, :frame, @node, layer)
    and @tap == footprint_in(layout, :tap, @node, layer)
}

pub inline fn Judge.hear(
  edit self,
  layout: Layout,
  limits: PixelLimits,
  layer: Size,
  lower: Side,
  upper: Side,
) {
  proved require layout.is_valid(), @is_right(layout, limits)
  proved require lower.node < upper.node < layout.nodes.size
  proved require layer == meeting_layer(layout, lower.node, upper.node)
  proved require lower.is_in(layout, layer), upper.is_in(layout, layer)
  proved require every verdict in @verdicts {
    verdict.lower != lower.node or verdict.upper < upper.node
  }

  claim @is_right(layout, limits) and deal_with(@verdicts, layout, limits, lower.node, upper.node)
  claim (old @verdicts).is_prefix_of(@verdicts)
  claim every at in old @verdicts.size..@verdicts.size {
    @verdicts[at].lower == lower.node and @verdicts[at].upper == upper.node
  }

  (low, high) = (layout.nodes[lower.node], layout.nodes[upper.node])
  spacing = best_spacing(lower.frame, upper.frame)
  tap_spacing = best_spacing(lower.tap, upper.tap)
  kind = rules.judge(
    Party(low.element.role, lower.frame, lower.tap),
    Party(role_over(high, lower.node), upper.frame, upper.tap),
    relation(low, lower.node, high, upper.node),
    spacing,
    tap_spacing,
    limits,
  ) else return
  if kind is :covered_text
      and not reading.hides_part_for_good(layout.layers, low, upper.frame, layer) {
    return
  }

  if not kind.is_wrong_tap()
      and clearing.can_clear(layout, lower.node, lower.frame, layer, upper.node, edit @cache) {
    return
  }

  if kind is :covered_text
      and @readings.can_read(layout, lower.node, layer, upper.node, edit @cache) {
    return
  }

  prove fault_between(layout, limits, lower.node, upper.node) == kind
  covered_to = @cover_ends[lower.node]
  if not kind.is_wrong_tap() and upper.node < covered_to { return }

  // A control whose frame overlaps another's is a cover too, and it may be inside an earlier one.
  if spacing.overlaps_beyond(limits.slack_over(low.element.role)) {
    @cover_ends[lower.node] = max(covered_to, high.end)
  }

  measured = if kind.is_wrong_tap() { tap_spacing } else { spacing }
  @verdicts.push(Verdict { lower: lower.node, upper: upper.node, kind, spacing: measured })
}
