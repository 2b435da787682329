// Audits app screens for covered amounts, crowded buttons and risky neighbors.

pub module

import ./src/faults
import ./src/findings
import ./src/footprint { Footprint }
import ./src/geometry
import ./src/reach
import ./src/rules
import ./src/scanner { Neighbor, Scanner }
import ./src/screen

pub type Coordinate = geometry.Coordinate
pub type Length = geometry.Length
pub type Span = geometry.Span
pub type Rect = geometry.Rect
pub type Spacing = geometry.Spacing

pub type Role = screen.Role
pub type Scroll = screen.Scroll
pub type Element = screen.Element
pub type Extent = screen.Extent
pub type Density = screen.Density
pub type Device = screen.Device
pub type Screen = screen.Screen
pub type Limits = rules.Limits

pub type Kind = rules.Kind
pub type Obstacle = reach.Obstacle
pub type Evidence = faults.Evidence
pub type Sighting = findings.Sighting
pub type Finding = findings.Finding
pub type DuplicateId = faults.DuplicateId

// Audits each capture of each screen. Captures with the same name are the same screen, and share
// their findings. The most serious kinds come first.
pub fn audit(screens: [Screen], limits: Limits = Limits {}) -> List<Finding> fails DuplicateId {
  findings.audit(screens, limits)
}

// Measures the overlap or the gap between two rectangles.
pub fn spacing(a: Rect, b: Rect) -> Spacing { geometry.spacing(a, b) }

// Two rectangles by their indexes, of which `first` is the lower.
pub data Pair { first: Size, second: Size, spacing: Spacing }

// Measures every rectangle against every other, and returns in order the pairs that overlap or are
// at most `max_gap` pixels apart.
pub fn close_pairs(rects: [Rect], max_gap: Length) -> List<Pair> {
  boxes = rects.map(rect => Footprint.fixed(rect))
  others = Scanner(boxes)
  var pairs = List<Pair>(), neighbors = List<Neighbor>()
  for first, box in boxes {
    others.find_neighbors(box, first + 1, max_gap, edit neighbors)
    for neighbor in neighbors {
      pairs.push(Pair { first, second: neighbor.index, spacing: neighbor.spacing })
    }
  }

  pairs
}
