// Audits a test run's captures, and words the findings.

import parallel
import ./faults { DuplicateId, Evidence, Fault, is_audit_of, repeats_an_id }
import ./grouping { Capture }
import ./rules { Kind, Limits }
import ./screen { Screen }
import ./sightings { Sighting, size_beside }

// One problem on one screen. `subject` is the id of what's covered, unreachable or too small, or of
// the risky control, and `other` is its cover or its neighbor. Where no one box is at fault there's
// no `other`, and the evidence names any covers. The smallest device is the first sighting.
pub data Finding {
  screen: Text,
  kind: Kind,
  subject: Text,
  other: Text?,
  sightings: List<Sighting>,
} where not sightings.is_empty()

// The smallest device that shows the problem, at the smallest text size that does so there.
pub fn Finding.smallest(self) -> read Sighting { @sightings[0] }

type Outcome = checked(List<Fault>) | refused(DuplicateId)

pub fn audit(screens: [Screen], limits: Limits) -> List<Finding> fails DuplicateId {
  claim if succeeds {
    any captures: List<Capture> {
      are_captures_of(captures, screens, limits) and grouping.are_findings_of(result, captures)
    }
  } else {
    any screen in screens { repeats_an_id(screen) }
  }

  outcomes = parallel.map(screens, screen => check(screen, limits))
  var captures = List<Capture>(), refusal: (Size, DuplicateId)? = none
  captures.reserve(screens.size)
  for index, outcome in take outcomes {
    invariant if refusal is some((other, _)) {
      other < index and repeats_an_id(screens[other])
    } else {
      are_captures_of(captures, screens[..index], limits)
    }

    match take outcome {
      :checked(found) => captures.push(Capture { screen: screens[index], faults: found })
      :refused(duplicate) => if refusal is not some((other, earlier))
          or is_named_first(screens[index], duplicate, screens[other], earlier) {
        refusal = (index, duplicate)
      }
    }
  }

  if refusal is some((_, duplicate)) { fail duplicate }
  grouping.group(captures)
}

// Each screen has a capture, with just its faults.
pub spec fn are_captures_of(captures: [Capture], screens: [Screen], limits: Limits) -> Bool {
  captures.size == screens.size and every index, capture in captures {
    identical(capture.screen, screens[index])
      and is_audit_of(capture.faults, screens[index], limits)
  }
}

fn check(screen: Screen, limits: Limits) -> Outcome {
  claim match result {
    :checked(found) => is_audit_of(found, screen, limits)
    :refused(_) => repeats_an_id(screen)
  }

  Outcome.checked(faults.find(screen, limits)) catch e { :refused(e) }
}

// Of several captures that repeat an id, the smallest is named. The names break any tie.
fn is_named_first(a: Screen, a_repeat: DuplicateId, b: Screen, b_repeat: DuplicateId) -> Bool {
  a_size = size_beside(a.device, a.text_percent, b.device.density)
  b_size = size_beside(b.device, b.text_percent, a.device.density)
  (a_size, a_repeat.screen[..], a_repeat.id[..]) < (b_size, b_repeat.screen[..], b_repeat.id[..])
}

Finding is Shown {
  fn text(self) -> Text {
    smallest = @smallest()
    mark = if smallest.by_tap_area { ", by tap area" } else { "" }
    others = @sightings.size - 1
    elsewhere: Text = if others == 0 {
      ""
    } else {
      ", and in {others.with_noun("other capture", "other captures")}"
    }

    "{@screen}: {@problem()} ({describe(smallest.evidence)}{mark}) on {smallest.device.name} at {smallest.text_percent}% text{elsewhere}"
  }
}

fn Finding.problem(self) -> Text {
  if @kind is :unreachable { return "{@subject} can't be scrolled fully into view" }
  if @kind is :too_small { return "{@subject} is too small to tap" }
  other = @other else return "{@subject} can't be scrolled clear"
  if @kind is :risky_neighbor { return "{other} is too close to risky control {@subject}" }
  if @kind is :crowded { "{@subject} and {other} are crowded" } else { "{other} covers {@subject}" }
}

fn describe(evidence: Evidence) -> Text {
  match evidence {
    :overlap(width, height) => "{width} by {height} px overlap"
    :gap(pixels) => "{pixels} px apart"
    :size(width, height) => "{width} by {height} px"
    :obstacle(:cut_off) => "cut off"
    :obstacle(:covered_by(ids)) => "under {ids.join(", ")}"
  }
}
