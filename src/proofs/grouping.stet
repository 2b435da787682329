// What each step of the grouping leaves.

part of grouping

spec fn has_capture(captures: [Capture], capture: Capture) -> Bool {
  any other in captures { identical(other, capture) }
}

spec fn Group.is_part_of(self, captures: [Capture]) -> Bool {
  every capture in @captures {
    capture.screen.name == @name and has_capture(captures, capture)
  }
}

spec fn Group.has_one_name(self) -> Bool {
  every capture in @captures { capture.screen.name == @name }
}

spec fn is_made_from(finding: Finding, screen: Str, problem: Problem, seen: [Sighting]) -> Bool {
  finding.screen == screen
    and Problem { kind: finding.kind, subject: finding.subject, other: finding.other } == problem
    and is_permutation(finding.sightings, seen)
    and sightings.are_in_order(finding.sightings)
}

spec fn has_only_faults(problems: Map<Problem, List<Sighting>>, captures: [Capture]) -> Bool {
  every problem, seen in problems {
    seen.size > 0 and every sighting in seen {
      any capture in captures {
        any fault in capture.faults {
          problem == Problem(fault) and sighting == capture.sighting(fault)
        }
      }
    }
  }
}

spec fn has_fault(problems: Map<Problem, List<Sighting>>, capture: Capture, fault: Fault) -> Bool {
  problems.get(Problem(fault)) is some(seen) and seen.has(capture.sighting(fault))
}
