// Puts the captures that show a problem in order, starting with the smallest device.

import ./faults { Evidence }
import ./screen { Density, Device }

// One device and text size on which a problem shows.
pub data Sighting {
  device: Device,
  text_percent: u16,
  evidence: Evidence,
  // Whether it's a wrong tap, and either control's tap area is larger than its frame before
  // clipping. The pixels may then not match a screenshot.
  by_tap_area: Bool = false,
}

// Whether one device has no more area in points than another. That's its pixels divided twice by
// its density.
pub spec fn is_no_larger(a: Device, b: Device) -> Bool {
  a.width * a.height * b.density * b.density <= b.width * b.height * a.density * a.density
}

pub spec fn are_in_order(sightings: [Sighting]) -> Bool {
  every later, sighting in sightings {
    every earlier in 0..later {
      is_no_larger(sightings[earlier].device, sighting.device)
        and not sighting.comes_before(sightings[earlier])
    }
  }
}

pub fn sort(edit sightings: List<Sighting>) {
  claim is_permutation(sightings, old sightings) and are_in_order(sightings)

  prove every a in sightings {
    every b in sightings {
      every c in sightings {
        not a.comes_before(c) or a.comes_before(b) or b.comes_before(c)
      }
    }
  } by {
    is_an_order(a, b, c)
  }

  prove every a in sightings {
    every b in sightings {
      not (a.comes_before(b) and b.comes_before(a))
        and (b.comes_before(a) or is_no_larger(a.device, b.device))
    }
  }

  sightings.sort_with((a, b) => a.comes_before(b))
}

pub fn Sighting.comes_before(self, other: Sighting) -> Bool {
  mine = size_beside(@device, @text_percent, other.device.density)
  theirs = size_beside(other.device, other.text_percent, @device.density)
  if mine != theirs { return mine < theirs }
  (severity(@evidence), @by_tap_area) < (severity(other.evidence), other.by_tap_area)
}

// Compares areas in points, since a small phone may have more pixels than a tablet. Ties go to the
// narrower device, and then to the smaller text. Multiplying by the other density compares as
// dividing by its own would, with no rounding.
pub fn size_beside(
  device: Device,
  text_percent: u16,
  other_density: Density,
) -> (i128, Int, u16, Str, u16) {
  (width, height) = (device.width * Int(other_density), device.height * Int(other_density))
  (i128(width) * i128(height), width, text_percent, device.name[..], device.density)
}

// The worst sorts first.
fn severity(evidence: Evidence) -> (Int, i128, i128, List<Text>) {
  match evidence {
    :obstacle(:cut_off) => (0, 0, 0, [])
    :obstacle(:covered_by(ids)) => (1, 0, 0, ids)
    :overlap(width, height) => (2, -i128(width), -i128(height), [])
    :gap(pixels) => (3, pixels, 0, [])
    :size(width, height) => (4, width, height, [])
  }
}

// So the order of the captures can't show in a sorted list.
pub proof fn only_equals_tie(a: Sighting, b: Sighting) {
  claim not (a.comes_before(b) and b.comes_before(a))
  claim a.comes_before(b) or b.comes_before(a) or a == b
  claim b.comes_before(a) or is_no_larger(a.device, b.device)
}

proof fn is_an_order(a: Sighting, b: Sighting, c: Sighting) {
  claim not a.comes_before(c) or a.comes_before(b) or b.comes_before(c)

  (x, y, z) = (a.device, b.device, c.device)
  (p, q, r) = (Int(x.density), Int(y.density), Int(z.density))
  fractions_chain(z.width, r, y.width, q, x.width, p)
  fractions_chain(z.width * z.height, r * r, y.width * y.height, q * q, x.width * x.height, p * p)
}

// If a / p <= b / q <= c / r, then a / p <= c / r, and they're only equal if all three are.
proof fn fractions_chain(a: Int, p: Int, b: Int, q: Int, c: Int, r: Int) {
  require p > 0, q > 0, r > 0

  claim if a * q <= b * p and b * r <= c * q {
    a * r <= c * p and (a * r == c * p) == (a * q == b * p and b * r == c * q)
  }
}
