// Audits app screens for covered amounts, crowded buttons and risky neighbors.

pub module

must only panic explicitly
must terminate

import ./src/faults
import ./src/findings
import ./src/geometry
import ./src/grouping
import ./src/pairs
import ./src/reach
import ./src/rules
import ./src/screen
import ./src/sightings

pub type Coordinate = geometry.Coordinate
pub type Length = geometry.Length
pub type Span = geometry.Span
pub type Rect = geometry.Rect
pub type Spacing = geometry.Spacing
pub type Pair = pairs.Pair

pub type Role = screen.Role
pub type Scroll = screen.Scroll
pub type Element = screen.Element
pub type Extent = screen.Extent
pub type Density = screen.Density
pub type Device = screen.Device
pub type Screen = screen.Screen
pub type Limits = rules.Limits

pub type Kind = rules.Kind
pub type Obstacle = reach.Obstacle
pub type Evidence = faults.Evidence
pub type Sighting = sightings.Sighting
pub type Finding = findings.Finding
pub type DuplicateId = faults.DuplicateId

// Audits each capture of each screen. Captures with the same name are the same screen, and share
// their findings. The most serious kinds come first.
pub fn audit(screens: [Screen], limits: Limits = Limits {}) -> List<Finding> fails DuplicateId {
  // The findings have each fault of each capture and nothing else. proved.stet draws the promises
  // about children, clipping and required elements from that.
  claim if succeeds {
    any captures: List<grouping.Capture> {
      findings.are_captures_of(captures, screens, limits)
        and grouping.are_findings_of(result, captures)
    }
  } else {
    any capture in screens { faults.repeats_an_id(capture) }
  }

  claim if succeeds {
    every finding in result {
      every sighting in finding.sightings {
        sightings.is_no_larger(finding.smallest().device, sighting.device)
      }
    }
  }

  findings.audit(screens, limits)
}

// Measures the overlap or the gap between two rectangles.
pub fn spacing(a: Rect, b: Rect) -> Spacing { geometry.spacing(a, b) }

// Measures every rectangle against every other, and returns in order the pairs that overlap or are
// at most `max_gap` pixels apart.
pub fn close_pairs(rects: [Rect], max_gap: Length) -> List<Pair> {
  // Each pair has the plain calculation's numbers.
  claim every pair in result {
    pair.first < pair.second < rects.size
      and pair.spacing == spacing(rects[pair.first], rects[pair.second])
      and pair.spacing.gap() <= max_gap
  }

  // No close pair is missed.
  claim every second in 0..rects.size {
    every first in 0..second {
      spacing(rects[first], rects[second]).gap() > max_gap
        or any pair in result { pair.first == first and pair.second == second }
    }
  }

  // They're in order, and none comes twice.
  claim every later, pair in result {
    every earlier in result[..later] {
      earlier.first < pair.first or (earlier.first == pair.first and earlier.second < pair.second)
    }
  }

  pairs.find(rects, max_gap)
}
