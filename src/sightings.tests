import random
import ./reach { Obstacle }

test "on one device at one text size, the worst sighting comes first" (seed: u8) {
  worst_first: List<Evidence> = [
    :obstacle(Obstacle.cut_off),
    :obstacle(:covered_by(["bar"])),
    :obstacle(:covered_by(["keyboard"])),
    :overlap(9, 1),
    :overlap(2, 30),
    :overlap(2, 29),
    :gap(0),
    :gap(7),
    :size(3, 90),
    :size(4, 5),
    :size(4, 6),
  ]
  device = Device { name: "phone", width: 320, height: 480 }
  var sightings = worst_first.map(evidence => Sighting { device, text_percent: 100, evidence })
  var rng = random.new(seed)
  rng.shuffle(edit sightings)

  sort(edit sightings)
  expect sightings.map(sighting => sighting.evidence) == worst_first
}
