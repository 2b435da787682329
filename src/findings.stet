// Groups the faults from all the devices and text sizes.

import parallel
import ./faults { DuplicateId, Evidence, Fault }
import ./rules { Kind, Limits }
import ./screen { Device, Screen }

// One device and text size on which a problem shows.
pub data Sighting { device: Device, text_percent: u16, evidence: Evidence }

// One problem on one screen. `subject` is the id of what's covered or unreachable, or of the risky
// control, and `other` is its cover or its neighbor. The smallest device is the first sighting.
pub data Finding {
  screen: Text,
  kind: Kind,
  subject: Text,
  other: Text?,
  sightings: List<Sighting>,
} where not sightings.is_empty()

// The smallest device that shows the problem, at the smallest text size that does so there.
pub fn Finding.smallest(self) -> read Sighting { @sightings[0] }

data Capture { screen: read Screen, faults: List<Fault> }
type Outcome = checked(List<Fault>) | refused(DuplicateId)

pub fn audit(screens: [Screen], limits: Limits) -> List<Finding> fails DuplicateId {
  outcomes = parallel.map(screens, screen => {
    Outcome.checked(faults.find(screen, limits)) catch e { :refused(e) }
  })

  // Of several captures that repeat an id, the smallest is named.
  var by_name = Map<Str, List<Capture>>(), refusal: (Size, DuplicateId)? = none
  for index, outcome in take outcomes {
    match take outcome {
      :checked(found) => if not found.is_empty() {
        by_name.get_or_insert(screens[index].name, [])
          .push(Capture { screen: screens[index], faults: found })
      }
      :refused(duplicate) => if refusal is not some((other, _))
          or is_smaller(screens[index], screens[other]) {
        refusal = (index, duplicate)
      }
    }
  }

  if refusal is some((_, duplicate)) { fail duplicate }

  var groups = List<List<Capture>>(), findings = List<Finding>()
  for _, captures in take by_name { groups.push(captures) }
  groups.sort_by(captures => captures[0].screen.name[..])
  for found in take parallel.map(groups, screen_findings) { findings.append(found) }
  findings.sort_by_int(finding => Int(finding.kind))
  findings
}

// Groups the faults of one screen's captures, and sorts them by their ids.
fn screen_findings(captures: [Capture]) -> List<Finding> {
  var order = List.filled_by(captures.size, index => index)
  order.sort_with((a, b) => is_smaller(captures[a].screen, captures[b].screen))

  var groups = Map<(Kind, Str, Str?), List<Sighting>>()
  for index in order {
    screen = captures[index].screen
    for fault in captures[index].faults {
      sighting = Sighting {
        device: screen.device,
        text_percent: screen.text_percent,
        evidence: fault.evidence,
      }

      groups.get_or_insert((fault.kind, fault.subject[..], fault.other.map(id => id[..])), [])
        .push(sighting)
    }
  }

  var findings = List<Finding>()
  for (kind, subject, other), sightings in take groups {
    findings.push(Finding { screen: captures[0].screen.name, kind, subject, other, sightings })
  }

  findings.sort_by(finding => (finding.subject[..], finding.other else ""))
  findings
}

// Compares areas in points, since a small phone may have more pixels than a tablet. Ties go to the
// narrower device, and then to the smaller text.
fn is_smaller(a: Screen, b: Screen) -> Bool {
  size_beside(a, b.device.density) < size_beside(b, a.device.density)
}

// Multiplying by the other density compares as dividing by its own would, with no rounding.
fn size_beside(screen: Screen, other_density: Int) -> (i128, Int, u16, Str) {
  device = screen.device
  width = device.width * other_density
  (i128(width) * i128(device.height * other_density), width, screen.text_percent, device.name[..])
}

Finding is Shown {
  fn text(self) -> Text {
    smallest = @smallest()
    others = @sightings.size - 1
    elsewhere: Text = if others == 0 {
      ""
    } else {
      ", and in {others.with_noun("other capture", "other captures")}"
    }

    "{@screen}: {@problem()} ({describe(smallest.evidence)}) on {smallest.device.name} at {smallest.text_percent}% text{elsewhere}"
  }
}

fn Finding.problem(self) -> Text {
  other = @other else return "{@subject} can't be scrolled fully into view"
  if @kind is :risky_neighbor { return "{other} is too close to risky control {@subject}" }
  if @kind is :crowded { "{@subject} and {other} are crowded" } else { "{other} covers {@subject}" }
}

fn describe(evidence: Evidence) -> Text {
  match evidence {
    :overlap(width, height) => "{width} by {height} px overlap"
    :gap(pixels) => "{pixels} px apart"
    :obstacle(:cut_off) => "cut off"
    :obstacle(:covered_by(ids)) => "under {ids.join(", ")}"
  }
}
