fn depth(elements: [Element]) -> Int {
  elements.map(element => 1 + depth(element.children)).max() else 0
}

fn has_long_ids(elements: [Element]) -> Bool {
  elements.all(element => 20 <= element.id.size <= 60 and has_long_ids(element.children))
}

test "each screen has 100 to 1,000 boxes, 5 to 12 levels, and ids of 20 to 60 characters" {
  screen = capture(each(0..screen_count), devices[0], 100)
  expect 100 <= frames(screen).size <= 1_000
  expect 5 <= depth(screen.elements) <= 12
  expect has_long_ids(screen.elements)
}
