// Compares the audit with the slow model, on small random screens.

import random
import touchaudit { Device, Element, Finding, Kind, Limits, Rect, Screen, Sighting }
import ./model { Fault, model_faults }
import ./random_screens {
  any_article, any_card, any_keypad, any_maze, any_pile, any_screen, any_sort, any_thicket, limits,
  with_tap_areas,
}

fn fault_in(finding: Finding, sighting: Sighting) -> Fault {
  Fault {
    kind: finding.kind,
    subject: finding.subject,
    other: finding.other,
    evidence: sighting.evidence,
    by_tap_area: sighting.by_tap_area,
  }
}

fn audited_faults(screen: Screen, slack: Int = 0) -> List<Fault> {
  touchaudit.audit([screen], Limits { ..limits, slack })
    .map(finding => fault_in(finding, finding.smallest()))
}

test "the audit agrees with trying every scroll position" (seed: u32) {
  screen = each(any_screen(seed), any_maze(seed), with_tap_areas(any_screen(seed), seed))
  expect audited_faults(screen) == model_faults(screen)
}

test "it agrees on fixed seeds, which between them show every kind of fault and obstacle" {
  set_time_limit(120s)

  var kinds = Set<Kind>(), culprit_counts = Set<Int>()
  for seed in 0..6_000 {
    screen = if seed < 5_000 { any_screen(seed) } else { any_maze(seed) }
    faults = audited_faults(screen)
    expect faults == model_faults(screen)
    for fault in faults {
      _ = kinds.add(fault.kind)
      if fault.evidence is :obstacle(reason) {
        _ = culprit_counts.add(if reason is :covered_by(ids) { ids.size } else { 0 })
      }
    }
  }

  expect kinds.size == Kind.all.size
  expect [0, 1, 2, 3, 4].all(count => culprit_counts.has(count))
}

test "it agrees on piles of scrollers and overlays" {
  set_time_limit(120s)

  screen = any_pile(each(0..4_000))
  expect audited_faults(screen) == model_faults(screen)
}

test "it agrees on long texts under sheets" {
  set_time_limit(120s)

  screen = any_article(each(0..4_000))
  expect audited_faults(screen) == model_faults(screen)
}

test "it agrees on controls that scroll inside another" {
  set_time_limit(120s)

  seed = each(0..1_500)
  screen = each(any_card(seed), with_tap_areas(any_card(seed), seed))
  expect audited_faults(screen) == model_faults(screen)
}

test "it agrees on screens with tap areas" {
  set_time_limit(120s)

  seed = each(0..3_600)
  screen = with_tap_areas(if seed < 3_000 { any_screen(seed) } else { any_keypad(seed) }, seed)
  expect audited_faults(screen) == model_faults(screen)
}

test "it agrees with slack, which changes hundreds of the answers" {
  set_time_limit(120s)

  slack = each(1, 2)
  var changed = 0
  for seed in 0..3_000 {
    screen = any_sort(seed)
    faults = audited_faults(screen, slack)
    expect faults == model_faults(screen, slack)
    if faults != audited_faults(screen) { changed += 1 }
  }

  expect changed >= 500
}

test "it agrees on amounts among small covers, hundreds of which are trapped" {
  set_time_limit(120s)

  var culprit_counts = List<Int>()
  for seed in 0..10_000 {
    faults = model_faults(any_thicket(seed))
    expect audited_faults(any_thicket(seed)) == faults
    for fault in faults {
      if fault.evidence is :obstacle(:covered_by(ids)) { culprit_counts.push(ids.size) }
    }
  }

  expect culprit_counts.size >= 800 and [1, 2, 3, 4].all(count => culprit_counts.has(count))
}

// A background can't be at fault, but it moves the other boxes to other lanes, blocks and groups.
test "it agrees wherever the boxes fall among the vectors' lanes" {
  set_time_limit(120s)

  seed = each(0..300)
  screen = each(any_screen(seed), with_tap_areas(any_screen(seed), seed))
  expected = model_faults(screen)
  for count in [7, 11, 13, 15, 250, 253] {
    backgrounds = List.filled_by(count, at => Element {
      id: "background {at}",
      role: :panel,
      frame: Rect(0, 0, 1, 1),
      z: -1,
    })

    expect audited_faults(Screen { ..screen, elements: backgrounds + screen.elements }) == expected
  }
}

fn area_in_points(device: Device) -> F64 {
  F64(device.width * device.height * 160 * 160) / F64(Int(device.density) * Int(device.density))
}

test "a test run has each of the model's faults once, and names the smallest device" (seed: u32) {
  var rng = random.new(seed)
  layouts = List.filled_by(2, _ => any_screen(rng.below(1 << 32)).elements)
  screens = List.filled_by(8, at => Screen {
    name: "screen {rng.below(2)}",
    device: any_screen(rng.below(1 << 32)).device,
    text_percent: u16(100 + at),
    elements: layouts[rng.below(2)],
  })

  findings = touchaudit.audit(screens, limits)
  for screen in screens {
    var sighted = List<Fault>()
    for finding in findings {
      for sighting in finding.sightings {
        if sighting.text_percent != screen.text_percent { continue }
        expect finding.screen == screen.name and sighting.device == screen.device
        expect area_in_points(finding.smallest().device) <= area_in_points(screen.device)
        sighted.push(fault_in(finding, sighting))
      }
    }

    expect sighted == model_faults(screen)
  }

  problems = findings.map(finding => (finding.screen, finding.kind, finding.subject, finding.other))
  expect Set.of(problems).size == findings.size
}
