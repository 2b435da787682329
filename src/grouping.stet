// Groups the faults from all the devices and text sizes into findings.

part proofs/grouping

import parallel
import ./faults { Fault }
import ./findings { Finding }
import ./rules { Kind }
import ./screen { Screen }
import ./sightings { Sighting }

pub data Capture { screen: read Screen, faults: List<Fault> }

fn Capture.sighting(self, fault: Fault) -> Sighting {
  Sighting {
    device: @screen.device,
    text_percent: @screen.text_percent,
    evidence: fault.evidence,
    by_tap_area: fault.by_tap_area,
  }
}

// What makes two faults of a screen the same problem.
data Problem { kind: Kind, subject: Str, other: Str? }

spec fn is_problem(kind: Kind, subject: Str, other: Str?, fault: Fault) -> Bool {
  kind == fault.kind and subject == fault.subject and other == fault.other
}

// The finding has this fault of this capture among its sightings.
pub spec fn tells_of(finding: Finding, capture: Capture, fault: Fault) -> Bool {
  finding.screen == capture.screen.name
    and is_problem(finding.kind, finding.subject, finding.other, fault)
    and finding.sightings.has(capture.sighting(fault))
}

// One of the captures has this sighting of the finding's problem.
spec fn is_seen(finding: Finding, sighting: Sighting, captures: [Capture]) -> Bool {
  any capture in captures {
    capture.screen.name == finding.screen and any fault in capture.faults {
      is_problem(finding.kind, finding.subject, finding.other, fault)
        and sighting == capture.sighting(fault)
    }
  }
}

// Each sighting is some capture's fault, and the smallest device comes first.
spec fn is_founded(finding: Finding, captures: [Capture]) -> Bool {
  sightings.are_in_order(finding.sightings)
    and every sighting in finding.sightings { is_seen(finding, sighting, captures) }
}

spec fn is_told(capture: Capture, findings: [Finding]) -> Bool {
  every fault in capture.faults {
    any finding in findings { tells_of(finding, capture, fault) }
  }
}

spec fn are_distinct(findings: [Finding]) -> Bool {
  every later, a in findings {
    every earlier in 0..later {
      b = findings[earlier]
      not (a.screen == b.screen
        and a.kind == b.kind
        and a.subject == b.subject
        and a.other == b.other)
    }
  }
}

// The findings have every fault of the captures and nothing else, with each problem once.
pub spec fn are_findings_of(findings: [Finding], captures: [Capture]) -> Bool {
  (every finding in findings { is_founded(finding, captures) })
    and (every capture in captures { is_told(capture, findings) })
    and are_distinct(findings)
}

// The captures of one screen.
data Group { name: Str, captures: List<Capture> }

// The findings are in order of their kinds, and then of their screens and ids.
pub fn group(take captures: List<Capture>) -> List<Finding> {
  claim are_findings_of(result, captures)

  spec all = captures
  groups = by_screen(captures)
  parts = parallel.map(groups, screen_findings)
  prove every at, part in parts {
    are_findings_of(part, groups[at].captures)
      and every finding in part { finding.screen == groups[at].name }
  }

  spec made = parts
  var findings = List<Finding>()
  for at, part in take parts {
    invariant are_distinct(findings)
    invariant every finding in findings {
      any done in 0..at { made[done].has(finding) }
    }

    invariant every done in 0..at {
      every finding in made[done] { findings.has(finding) }
    }

    findings.append(part)
  }

  prove every finding in findings { is_founded(finding, all) }
  prove every capture in all { is_told(capture, findings) }
  findings.sort_by_int(finding => Int(finding.kind))
  findings
}

// Leaves out the captures that have no faults, and sorts the groups by name.
fn by_screen(take captures: List<Capture>) -> List<Group> {
  from captures

  claim every group in result { group.is_part_of(captures) }
  claim every capture in captures {
    capture.faults.is_empty() or any group in result { has_capture(group.captures, capture) }
  }

  claim every later, group in result {
    every earlier in 0..later { result[earlier].name != group.name }
  }

  spec all = captures
  var by_name = Map<Str, List<Capture>>()
  for at, capture in take captures {
    invariant every name, members in by_name { Group { name, captures: members }.is_part_of(all) }
    invariant every done in 0..at {
      all[done].faults.is_empty()
        or (by_name.get(all[done].screen.name) is some(members) and has_capture(members, all[done]))
    }

    if not capture.faults.is_empty() {
      by_name.get_or_insert(capture.screen.name, []).push(capture)
    }
  }

  var groups = List<Group>()
  for name, members in take by_name { groups.push(Group { name, captures: members }) }
  groups.sort_by(group => group.name)
  groups
}

// Groups the faults of one screen's captures, and sorts them by their ids.
fn screen_findings(group: Group) -> List<Finding> {
  claim every finding in result { finding.screen == group.name }
  claim not group.has_one_name() or are_findings_of(result, group.captures)

  problems = sightings_by_problem(group.captures)
  spec entries = problems.entry_list()
  var findings = List<Finding>()
  for problem, seen in take problems {
    invariant findings.size <= entries.size and every at, finding in findings {
      is_made_from(finding, group.name, entries[at].key, entries[at].value)
    }

    var sorted = seen
    sightings.sort(edit sorted)
    findings.push(Finding {
      screen: group.name,
      kind: problem.kind,
      subject: problem.subject,
      other: problem.other,
      sightings: sorted,
    })
  }

  prove are_distinct(findings)
  prove not group.has_one_name()
    or every finding in findings { is_founded(finding, group.captures) }
  prove not group.has_one_name() or every capture in group.captures { is_told(capture, findings) }
  findings.sort_by(
    finding => (finding.subject[..], finding.other is not none, finding.other else "")
  )
  findings
}

fn Problem.new(fault: Fault) -> Problem {
  Problem {
    kind: fault.kind,
    subject: fault.subject,
    other: if fault.other is some(id) { id[..] } else { none },
  }
}

fn sightings_by_problem(captures: [Capture]) -> Map<Problem, List<Sighting>> {
  claim has_only_faults(result, captures)
  claim every capture in captures {
    every fault in capture.faults { has_fault(result, capture, fault) }
  }

  var problems = Map<Problem, List<Sighting>>()
  for at, capture in captures {
    invariant has_only_faults(problems, captures)
    invariant every done in 0..at {
      every fault in captures[done].faults { has_fault(problems, captures[done], fault) }
    }

    for index, fault in capture.faults {
      invariant has_only_faults(problems, captures)
      invariant every done in 0..at {
        every earlier in captures[done].faults { has_fault(problems, captures[done], earlier) }
      }

      invariant every done in 0..index { has_fault(problems, capture, capture.faults[done]) }

      problems.get_or_insert(Problem(fault), []).push(capture.sighting(fault))
    }
  }

  problems
}
