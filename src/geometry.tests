test spacing {
  Rect(0, 0, 10, 10), Rect(13, 0, 10, 10) => Spacing { x: 3, y: -10 }
  Rect(0, 0, 10, 10), Rect(10, 10, 5, 5)  => Spacing { x: 0, y: 0 }
  Rect(0, 0, 10, 10), Rect(8, 7, 10, 10)  => Spacing { x: -2, y: -3 }
  Rect(0, 0, 10, 10), Rect(2, 2, 4, 5)    => Spacing { x: -4, y: -5 }
}

test "the far corners of the plane are measured without overflow" {
  top_left = Rect(-max_coordinate, -max_coordinate, 0, 0)
  bottom_right = Rect(max_coordinate, max_coordinate, 0, 0)
  expect spacing(top_left, bottom_right).gap() == 2_000_000_000

  plane = Rect(-max_coordinate, -max_coordinate, 2 * max_coordinate, 2 * max_coordinate)
  expect spacing(plane, plane).overlap_area() == 4_000_000_000_000_000_000
}

type Small = Int where 0 <= it <= 6
data SmallRect { left: Small, top: Small, width: Small, height: Small }

fn SmallRect.rect(self) -> Rect { Rect(@left, @top, @width, @height) }

fn SmallRect.pixels(self) -> List<(Int, Int)> {
  var pixels = List<(Int, Int)>()
  for x in @left..@left + @width {
    for y in @top..@top + @height { pixels.push((x, y)) }
  }

  pixels
}

test "overlaps and gaps are what counting pixels gives" (a: SmallRect, b: SmallRect) {
  measured = spacing(a.rect(), b.rect())
  expect measured.overlap_area() == a.pixels().count(pixel => b.pixels().has(pixel))

  var steps = List<Int>()
  for (x, y) in a.pixels() {
    for (other_x, other_y) in b.pixels() {
      steps.push(max((x - other_x).abs(), (y - other_y).abs()))
    }
  }

  if steps.min() is some(fewest) { expect measured.gap() == max(fewest - 1, 0) }
}
