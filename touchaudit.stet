// Audits app screens for covered amounts, crowded buttons and risky neighbors.

pub module

import ./src/geometry

pub type Coordinate = geometry.Coordinate
pub type Length = geometry.Length
pub type Span = geometry.Span
pub type Rect = geometry.Rect
pub type Spacing = geometry.Spacing

// Measures the overlap or the gap between two rectangles.
pub fn spacing(a: Rect, b: Rect) -> Spacing { geometry.spacing(a, b) }
