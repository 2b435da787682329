// Audits app screens for covered amounts, crowded buttons and risky neighbors.

pub module

import ./src/footprint { Footprint }
import ./src/geometry
import ./src/scanner { Neighbor, Scanner }

pub type Coordinate = geometry.Coordinate
pub type Length = geometry.Length
pub type Span = geometry.Span
pub type Rect = geometry.Rect
pub type Spacing = geometry.Spacing

// Measures the overlap or the gap between two rectangles.
pub fn spacing(a: Rect, b: Rect) -> Spacing { geometry.spacing(a, b) }

// Two rectangles by their indexes, of which `first` is the lower.
pub data Pair { first: Size, second: Size, spacing: Spacing }

// Measures every rectangle against every other, and returns in order the pairs that overlap or are
// at most `max_gap` pixels apart.
pub fn close_pairs(rects: [Rect], max_gap: Length) -> List<Pair> {
  boxes = rects.map(rect => Footprint.fixed(rect))
  others = Scanner(boxes)
  var pairs = List<Pair>(), neighbors = List<Neighbor>()
  for first, box in boxes {
    others.find_neighbors(box, first + 1, max_gap, edit neighbors)
    for neighbor in neighbors {
      pairs.push(Pair { first, second: neighbor.index, spacing: neighbor.spacing })
    }
  }

  pairs
}
