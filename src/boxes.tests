import random

test "overlapping boxes are those that a plain loop finds, at the edges of blocks and groups" {
  count = each(0, 1, 15, 16, 17, 255, 256, 257, 600)
  var rng = random.new(count)
  rects = List.filled_by(count, i => {
    Rect(rng.below(40) - 20, i + rng.below(40), 1 + rng.below(30), 1 + rng.below(30))
  })

  var all = Boxes(), found = List<Size>()
  all.fill(rects, rect => Edges(rect))
  for index, rect in rects {
    start = rng.below(2) * (index + 1)
    end = if rng.below(2) == 0 { count } else { min(index + 1 + rng.below(20), count) }
    all.find_overlapping(Edges(rect), start, end, edit found)
    expect found == List
      .filled_by(end - start, i => start + i)
      .filter(other => rect.intersection(rects[other]) is not none)
  }
}
