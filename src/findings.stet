// Groups the faults from all the devices and text sizes.

import parallel
import ./faults { DuplicateId, Evidence, Fault }
import ./rules { Kind, Limits }
import ./screen { Screen }
import ./sightings { Sighting, size_beside }

// One problem on one screen. `subject` is the id of what's covered or unreachable, or of the risky
// control, and `other` is its cover or its neighbor. The smallest device is the first sighting.
pub data Finding {
  screen: Text,
  kind: Kind,
  subject: Text,
  other: Text?,
  sightings: List<Sighting>,
} where not sightings.is_empty()

// The smallest device that shows the problem, at the smallest text size that does so there.
pub fn Finding.smallest(self) -> read Sighting { @sightings[0] }

data Capture { screen: read Screen, faults: List<Fault> }
type Outcome = checked(List<Fault>) | refused(DuplicateId)

pub fn audit(screens: [Screen], limits: Limits) -> List<Finding> fails DuplicateId {
  outcomes = parallel.map(screens, screen => {
    Outcome.checked(faults.find(screen, limits)) catch e { :refused(e) }
  })

  var by_name = Map<Str, List<Capture>>(), refusal: (Size, DuplicateId)? = none
  for index, outcome in take outcomes {
    match take outcome {
      :checked(found) => if not found.is_empty() {
        by_name.get_or_insert(screens[index].name, [])
          .push(Capture { screen: screens[index], faults: found })
      }
      :refused(duplicate) => if refusal is not some((other, earlier))
          or is_named_first(screens[index], duplicate, screens[other], earlier) {
        refusal = (index, duplicate)
      }
    }
  }

  if refusal is some((_, duplicate)) { fail duplicate }

  var groups = List<List<Capture>>(), findings = List<Finding>()
  for _, captures in take by_name { groups.push(captures) }
  groups.sort_by(captures => captures[0].screen.name[..])
  for found in take parallel.map(groups, screen_findings) { findings.append(found) }
  findings.sort_by_int(finding => Int(finding.kind))
  findings
}

// Groups the faults of one screen's captures, and sorts them by their ids.
fn screen_findings(captures: [Capture]) -> List<Finding> {
  var groups = Map<(Kind, Str, Str?), List<Sighting>>()
  for capture in captures {
    screen = capture.screen
    for fault in capture.faults {
      sighting = Sighting {
        device: screen.device,
        text_percent: screen.text_percent,
        evidence: fault.evidence,
      }

      groups.get_or_insert((fault.kind, fault.subject[..], fault.other.map(id => id[..])), [])
        .push(sighting)
    }
  }

  var findings = List<Finding>()
  for (kind, subject, other), found in take groups {
    var sorted = found
    sightings.sort(edit sorted)
    findings.push(Finding {
      screen: captures[0].screen.name,
      kind,
      subject,
      other,
      sightings: sorted,
    })
  }

  findings.sort_by(finding => (finding.subject[..], finding.other else ""))
  findings
}

// Of several captures that repeat an id, the smallest is named. The names break any tie.
fn is_named_first(a: Screen, a_repeat: DuplicateId, b: Screen, b_repeat: DuplicateId) -> Bool {
  a_size = size_beside(a.device, a.text_percent, b.device.density)
  b_size = size_beside(b.device, b.text_percent, a.device.density)
  (a_size, a_repeat.screen[..], a_repeat.id[..]) < (b_size, b_repeat.screen[..], b_repeat.id[..])
}

Finding is Shown {
  fn text(self) -> Text {
    smallest = @smallest()
    others = @sightings.size - 1
    elsewhere: Text = if others == 0 {
      ""
    } else {
      ", and in {others.with_noun("other capture", "other captures")}"
    }

    "{@screen}: {@problem()} ({describe(smallest.evidence)}) on {smallest.device.name} at {smallest.text_percent}% text{elsewhere}"
  }
}

fn Finding.problem(self) -> Text {
  other = @other else return "{@subject} can't be scrolled fully into view"
  if @kind is :risky_neighbor { return "{other} is too close to risky control {@subject}" }
  if @kind is :crowded { "{@subject} and {other} are crowded" } else { "{other} covers {@subject}" }
}

fn describe(evidence: Evidence) -> Text {
  match evidence {
    :overlap(width, height) => "{width} by {height} px overlap"
    :gap(pixels) => "{pixels} px apart"
    :obstacle(:cut_off) => "cut off"
    :obstacle(:covered_by(ids)) => "under {ids.join(", ")}"
  }
}
