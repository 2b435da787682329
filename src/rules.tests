import ./geometry { Rect }

// Judges two squares of the same size that are side by side.
fn side_by_side(lower: Role, upper: Role, size: Length, gap: i32) -> Kind? {
  spacing = Spacing { x: gap, y: i32(-size) }
  judge(
    Party { role: lower, frame: Footprint.fixed(Rect(0, 0, size, size)), tap_side: size },
    Party { role: upper, frame: Footprint.fixed(Rect(size + gap, 0, size, size)), tap_side: size },
    :unrelated,
    spacing,
    spacing,
    in_pixels(Limits {}, 160),
  )
}

test side_by_side {
  :control, :control, 43, 7        => :crowded
  :control, :control, 43, 8        => none
  :control, :control, 44, 0        => none
  :control, :control, 44, -1       => :crowded
  :control, :risky_control, 90, 15 => :risky_neighbor
  :risky_control, :control, 90, 15 => :risky_neighbor
  :risky_control, :control, 20, 16 => none
  :risky_control, :text, 20, 0     => none
  :amount, :badge, 20, -1          => :covered_amount
  :amount, :panel, 20, 0           => none
  :amount, :group, 20, -20         => none
  :text, :amount, 20, -1           => :covered_text
  :control, :panel, 20, -1         => :covered_control
  :control, :badge, 20, -9         => none
  :control, :badge, 20, -10        => :covered_control
  :panel, :amount, 20, -20         => none
  :image, :control, 20, -20        => none
}

test "a limit is rounded down to whole pixels, and slack is in pixels already" {
  expect in_pixels(Limits { min_gap: 7, slack: 2 }, 420)
    == PixelLimits { min_target: 115, min_gap: 18, min_risky_gap: 42, min_size: 63, slack: 2 }
}
