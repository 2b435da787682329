// Times ten audits of a banking app's test run, each with the close pairs of every capture. The
// answers go to standard output, so that two builds can be compared, and the times go to the log.
// With --tap-areas, every control is given one. With --slack, a pixel of rounding passes.

import touchaudit { Limits }
import ./bank

const repeats = 10
const close_points = 16

fn main() {
  screens = bank.test_run(has_tap_areas: Env.args().any(arg => arg == "--tap-areas"))
  limits = Limits { slack: if Env.args().any(arg => arg == "--slack") { 1 } else { 0 } }
  var auditing = 0s, pairing = 0s
  for repeat in 0..repeats {
    start = Clock.monotonic()
    findings = touchaudit.audit(screens, limits)
    auditing += Clock.monotonic() - start

    var box_count = 0, pair_count = 0
    for screen in screens {
      frames = bank.frames(screen)
      pairs_start = Clock.monotonic()
      pairs = touchaudit.close_pairs(frames, close_points * Int(screen.device.density) / 160)
      pairing += Clock.monotonic() - pairs_start
      box_count += frames.size
      pair_count += pairs.size
    }

    if repeat == 0 {
      for finding in findings { Console.print("{finding}") }
    }

    sighting_count = findings.sum(finding => finding.sightings.size)
    Console.print("{screens.size} captures, {box_count} boxes and {pair_count} close pairs")
    Console.print("{findings.size} findings, with {sighting_count} sightings")
  }

  Log.line("each repeat: audit {auditing / repeats}, close pairs {pairing / repeats}")
}
