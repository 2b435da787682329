// Puts the captures that show a problem in order, starting with the smallest device.

import ./faults { Evidence }
import ./screen { Density, Device }

// One device and text size on which a problem shows.
pub data Sighting { device: Device, text_percent: u16, evidence: Evidence }

// Only equal sightings tie, so the order of the captures can't show in a sorted list.
pub fn Sighting.comes_before(self, other: Sighting) -> Bool {
  mine = size_beside(@device, @text_percent, other.device.density)
  theirs = size_beside(other.device, other.text_percent, @device.density)
  if mine == theirs { severity(@evidence) < severity(other.evidence) } else { mine < theirs }
}

// Compares areas in points, since a small phone may have more pixels than a tablet. Ties go to the
// narrower device, and then to the smaller text. Multiplying by the other density compares as
// dividing by its own would, with no rounding.
pub fn size_beside(
  device: Device,
  text_percent: u16,
  other_density: Density,
) -> (i128, Int, u16, Str, u16) {
  (width, height) = (device.width * Int(other_density), device.height * Int(other_density))
  (i128(width) * i128(height), width, text_percent, device.name[..], device.density)
}

// The worst sorts first.
fn severity(evidence: Evidence) -> (Int, i128, i128, List<Text>) {
  match evidence {
    :obstacle(:cut_off) => (0, 0, 0, [])
    :obstacle(:covered_by(ids)) => (1, 0, 0, ids)
    :overlap(width, height) => (2, -i128(width), -i128(height), [])
    :gap(pixels) => (3, pixels, 0, [])
  }
}
