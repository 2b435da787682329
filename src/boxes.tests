import random

test "overlapping boxes are those that a plain loop finds, at the edges of blocks and groups" {
  count = each(0, 1, 15, 16, 17, 255, 256, 257, 600)
  var rng = random.new(count)
  rects = List.filled_by(count, i => {
    Rect(rng.below(40) - 20, i + rng.below(40), 1 + rng.below(30), 1 + rng.below(30))
  })

  var all = Boxes(), found = List<Size>()
  all.fill(rects, rect => Edges(rect))
  for index, rect in rects {
    start = rng.below(2) * (index + 1)
    end = if rng.below(2) == 0 { count } else { min(index + 1 + rng.below(20), count) }
    all.find_overlapping(Edges(rect), start, end, edit found)
    expect found == List
      .filled_by(end - start, i => start + i)
      .filter(other => rect.intersection(rects[other]) is not none)
  }
}

test "clipping changes just the boxes that it's told to, and those outside are never found" {
  var rng = random.new(each(0..50))
  rects =
    List.filled_by(40, _ => Rect(rng.below(20), rng.below(20), 1 + rng.below(9), 1 + rng.below(9)))
  (start, end, window) = (rng.below(20), 20 + rng.below(21), Rect(8, 6, 7, 9))
  var all = Boxes(), found = List<Size>()
  all.fill(rects, rect => Edges(rect))
  all.clip(start, end, Edges(window))
  all.find_overlapping(Edges(Rect(0, 0, 30, 30)), 0, rects.size, edit found)

  var expected = List<(Size, Rect)>()
  for index, rect in rects {
    expected.push(
      (index, if start <= index < end { rect.intersection(window) else continue } else { rect })
    )
  }

  expect found.map(index => (index, all.rect(index))) == expected
}

test "an index finds the same boxes in the same order, at the edges of its groups" {
  count = each(0, 4_096, 4_097, 65_536, 65_537, 70_000)
  var rng = random.new(count)
  rects = List.filled_by(count, i => {
    Rect(
      rng.below(40),
      if rng.below(500) == 0 { rng.below(count) } else { i },
      9,
      1 + rng.below(30),
    )
  })

  var all = Boxes(), expected = List<Size>(), found = List<Size>()
  all.fill(rects, rect => Edges(rect))
  index = Index(all)
  for _ in 0..200 {
    box = Edges(Rect(rng.below(40), rng.below(count + 1), 20, rng.below(600)))
    (start, end) =
      (rng.below(2) * rng.below(count + 1), count - rng.below(2) * rng.below(count + 1))
    all.find_overlapping(box, start, end, edit expected)
    index.find_overlapping(box, start, end, edit found)
    expect found == expected
  }
}
