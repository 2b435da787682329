// Decides whether one overlap or gap is intended.

import ./footprint { Footprint }
import ./geometry { Length, Spacing }
import ./screen { Density, Role }

// The kinds of fault, with the most serious first.
pub type Kind =
  | unreachable
  | covered_amount
  | risky_neighbor
  | covered_control
  | crowded
  | too_small
  | covered_text

pub fn Kind.is_wrong_tap(self) -> Bool { self is :risky_neighbor | :crowded }

// All but `slack` are in points, so they're the same size under a finger on every device. Each
// is rounded down to whole pixels.
pub data Limits {
  // A control that's narrower or shorter than this is small.
  min_target: u16 = 44,
  // The space that a small control needs between it and any other.
  min_gap: u16 = 8,
  // The space that a risky control needs between it and any other, whatever their sizes.
  min_risky_gap: u16 = 16,
  // A control that's narrower or shorter than this is too small to tap, even on its own.
  min_size: u16 = 24,
  // A pair's overlap that's no wider or no taller than this many pixels is only rounding, and the
  // two are judged as if they just touched. What's over an amount gets no slack.
  slack: Length = 0,
}

pub data PixelLimits {
  min_target: Length,
  min_gap: Length,
  min_risky_gap: Length,
  min_size: Length,
  slack: Length,
}

pub fn in_pixels(limits: Limits, density: Density) -> PixelLimits {
  claim is_limit_for(result.min_target, limits.min_target, density)
  claim is_limit_for(result.min_gap, limits.min_gap, density)
  claim is_limit_for(result.min_risky_gap, limits.min_risky_gap, density)
  claim is_limit_for(result.min_size, limits.min_size, density)
  claim result.slack == limits.slack

  PixelLimits {
    min_target: pixels(limits.min_target, density),
    min_gap: pixels(limits.min_gap, density),
    min_risky_gap: pixels(limits.min_risky_gap, density),
    min_size: pixels(limits.min_size, density),
    slack: limits.slack,
  }
}

// A capture can't say what a fraction of a pixel was, so a size or a gap fails just if it's a whole
// pixel or more under the points.
spec fn is_limit_for(limit: Int, points: Int, density: Int) -> Bool {
  every measured: Int {
    (measured < limit) == ((measured + 1) * 160 <= points * density)
  }
}

fn pixels(points: u16, density: Density) -> Length { Int(points) * Int(density) / 160 }

// One of the two boxes, with where its frame can be and the shorter side of its tap area. What's
// clipped is left out of both.
pub data Party { role: Role, frame: Footprint, tap_side: Length }

pub fn Party.new(role: Role, frame: Footprint, tap: Footprint) -> Party {
  // The code and the claims both call this, and a control is small if either side is short.
  claim every limit: Int {
    (result.tap_side < limit) == (tap.x.size < limit or tap.y.size < limit)
  }

  Party { role, frame, tap_side: min(tap.x.size, tap.y.size) }
}

// What the upper box is to the lower one. `overlaid` means that it's in an overlay and the lower
// one isn't in that overlay.
pub type Relation = descendant | overlaid | unrelated

// Whether a box can be at fault with one that's above it.
pub fn needs_room(role: Role) -> Bool { role is :text | :amount | :control | :risky_control }

// The gap from which on two controls are never at fault.
pub fn PixelLimits.control_margin(self) -> Length { max(@min_gap, @min_risky_gap) }

// The overlap that's only rounding, over a box with this role. Every pixel of an amount matters.
pub fn PixelLimits.slack_over(self, role: Role) -> Length {
  if role is :amount { 0 } else { @slack }
}

// `spacing` is between the frames, and `tap_spacing` is between the tap areas.
pub fn judge(
  lower: Party,
  upper: Party,
  relation: Relation,
  spacing: Spacing,
  tap_spacing: Spacing,
  limits: PixelLimits,
) -> Kind? {
  // No role or slack lets a box off for hiding an amount.
  claim if relation is :unrelated and lower.role is :amount and upper.role is not :group {
    (result == :covered_amount) == spacing.overlaps()
  }

  // Nor does any size or slack let a control off for being too near a risky one.
  claim if relation is :unrelated and tap_spacing.gap() < limits.min_risky_gap {
    if (lower.role is :risky_control and upper.role.is_control)
        or (upper.role is :risky_control and lower.role.is_control) {
      result == :risky_neighbor
    }
  }

  // Two other controls are crowded if they overlap by more than rounding, or if one is small and
  // they're too near.
  claim if relation is :unrelated and lower.role is :control and upper.role is :control {
    least = min(lower.tap_side, upper.tap_side)
    (result == :crowded)
      == (tap_spacing.overlaps_beyond(limits.slack)
        or (least < limits.min_target and tap_spacing.gap() < limits.min_gap))
  }

  // Only two controls can invite a wrong tap.
  claim if result is some(kind) {
    kind is not :unreachable | :too_small
      and kind.is_wrong_tap() == (lower.role.is_control and upper.role.is_control)
  }

  // The search doesn't have to find any other pairs.
  claim if result is not none { needs_room(lower.role) }
  claim if result is some(kind) {
    if kind.is_wrong_tap() {
      tap_spacing.overlaps() or tap_spacing.gap() < limits.control_margin()
    } else {
      spacing.overlaps()
    }
  }

  if relation is :overlaid
      or (relation is :descendant and upper.frame.can_get_inside(lower.frame)) {
    return none
  }

  if lower.role.is_control and upper.role.is_control {
    return judge_taps(lower, upper, tap_spacing, limits)
  }

  // A descendant that sticks out is still its ancestor's content, and so doesn't cover it.
  if relation is :descendant or not upper.role.is_drawn { return none }
  if not spacing.overlaps_beyond(limits.slack_over(lower.role)) { return none }
  match lower.role {
    :amount => :covered_amount
    :text => :covered_text
    :control | :risky_control => if is_corner_badge(upper, lower, spacing) {
      none
    } else {
      :covered_control
    }
    :group | :panel | :overlay | :image | :badge => none
  }
}

fn judge_taps(a: Party, b: Party, spacing: Spacing, limits: PixelLimits) -> Kind? {
  // An overlap that's only rounding still leaves a gap of 0.
  overlaps = spacing.overlaps_beyond(limits.slack)
  if a.role is :risky_control or b.role is :risky_control {
    if overlaps or spacing.gap() < limits.min_risky_gap { return :risky_neighbor }
  }

  // Large controls may touch, as the rows of a list and the keys of a keypad do.
  needs_gap = is_small(a, limits) or is_small(b, limits)
  if overlaps or (needs_gap and spacing.gap() < limits.min_gap) { :crowded } else { none }
}

fn is_small(party: Party, limits: PixelLimits) -> Bool { party.tap_side < limits.min_target }

// A badge may hide less than half of a control.
fn is_corner_badge(upper: Party, control: Party, spacing: Spacing) -> Bool {
  Footprint { x, y } = control.frame
  upper.role is :badge and spacing.overlap_area() < (x.size * y.size).ceil_div(2)
}

// Two controls whose tap areas overlap by no more than the slack, across or down, are judged as two
// that touch would be with none.
pub proof fn rounding_is_judged_as_touching(
  lower: Party,
  upper: Party,
  relation: Relation,
  frames: Spacing,
  taps: Spacing,
  limits: PixelLimits,
) {
  require lower.role.is_control, upper.role.is_control
  require 0 < min(-Int(taps.x), -Int(taps.y)) <= limits.slack

  spec touching = Spacing { x: 0, y: taps.y }

  claim judge(lower, upper, relation, frames, taps, limits)
    == judge(lower, upper, relation, frames, touching, PixelLimits { ..limits, slack: 0 })
}
