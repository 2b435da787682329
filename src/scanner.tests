import random
import ./footprint { best_spacing }
import ./geometry { Rect }

fn plain_neighbors(
  boxes: [Footprint],
  box: Footprint,
  first: Size,
  max_gap: Length,
) -> List<Neighbor> {
  var found = List<Neighbor>()
  for index in first..boxes.size {
    spacing = best_spacing(box, boxes[index])
    if spacing.gap() <= max_gap { found.push(Neighbor { index, spacing }) }
  }

  found
}

fn neighbors(boxes: [Footprint], box: Footprint, first: Size, max_gap: Length) -> List<Neighbor> {
  tested claim same as plain_neighbors

  var found = List<Neighbor>()
  Scanner(boxes).find_neighbors(box, first, max_gap, edit found)
  found
}

fn any_travel(edit rng: random.Rng, near: Int) -> Travel {
  min_start = near + rng.below(40)
  Travel { min_start, max_start: min_start + rng.below(2) * rng.below(20), size: rng.below(30) }
}

test "the scanner matches a plain loop at the edges of blocks and groups" {
  count = each(0, 1, 15, 16, 17, 255, 256, 257, 600)
  var rng = random.new(count)
  boxes = List.filled_by(count, i => Footprint {
    x: any_travel(edit rng, -20),
    y: any_travel(edit rng, i),
  })

  for index, box in boxes {
    first = rng.below(2) * (index + 1)
    max_gap = rng.below(12)
    expect neighbors(boxes, box, first, max_gap) == plain_neighbors(boxes, box, first, max_gap)
  }
}

test "the widest gap is exact, and unused lanes are never found" {
  corners = [-max_coordinate, max_coordinate].map(at => Footprint.fixed(Rect(at, at, 0, 0)))
  widest = Spacing { x: 2_000_000_000, y: 2_000_000_000 }
  expect neighbors(corners, corners[0], 1, 2_000_000_000)
    == [Neighbor { index: 1, spacing: widest }]
  expect neighbors(corners, corners[0], 1, 1_999_999_999).is_empty()
}
