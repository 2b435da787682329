import ./footprint { Travel }
import ./helpers { box, phone, scroller }
import ./screen { Element }

fn on_display(element: Element) -> List<Member> { split(layout.flatten(phone([element])))[none] }

const viewport = Rect(0, 100, 320, 200)

test "a row travels as far as the range and the viewport let it" {
  rows = [box("first", :text, Rect(0, 100, 50, 20)), box("last", :text, Rect(0, 570, 50, 20))]
  members = on_display(scroller(viewport, Scroll { down: 300 }, rows))
  expect members[0].footprint.y == Travel { min_start: 100, max_start: 100, size: 20 }
  expect members[1].footprint.y == Travel { min_start: 270, max_start: 280, size: 20 }
  expect members[0].resting == Rect(0, 100, 50, 20) and members[1].resting is none
}

test "a box that's taller than the viewport fills it" {
  members = on_display(scroller(viewport, Scroll { down: 300 }, [
    box("tall", :text, Rect(0, 150, 50, 400)),
  ]))
  expect members[0].footprint.y == Travel.fixed(viewport.y)
}

test "nested scrollers add up, and their contents aren't rivals outside them" {
  cards = [box("a", :image, Rect(400, 350, 50, 20)), box("b", :image, Rect(460, 350, 50, 20))]
  carousel = scroller(Rect(0, 350, 320, 20), Scroll { right: 200 }, cards)
  members = on_display(scroller(viewport, Scroll { down: 100 }, [carousel]))
  expect members[0].footprint.x == Travel { min_start: 200, max_start: 270, size: 50 }
  expect members[0].footprint.y == Travel { min_start: 250, max_start: 280, size: 20 }
  expect first_from(members, members[0].first_rival) == members.size
}
