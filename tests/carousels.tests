// What the audit says of controls that scroll inside a tappable card.

import touchaudit { Element, Rect, Scroll }
import /src/helpers { box, capture, scroller }
import ./sentences { said_of }

// The strip runs from edge to edge, past both sides of the card.
fn card_with(range: Scroll, chips: List<Element>) -> Element {
  box("card", :control, Rect(16, 100, 288, 120), [scroller(Rect(0, 160, 320, 48), range, chips)])
}

test "a chip that's inside its card is no fault, though it could be scrolled partly out" {
  chip = box("chip", each(:control, :risky_control), Rect(24, 160, 80, 48))
  expect said_of([card_with(Scroll { right: 200 }, [chip])]).is_empty()
}

test "one that can never get inside is measured where it's furthest out" {
  expect said_of([card_with(Scroll { right: 200 }, [box("chip", :control, Rect(8, 160, 80, 48))])])
    == ["s: card and chip are crowded (64 by 48 px overlap) on phone at 100% text"]
}

test "it needn't be inside as captured, but all of it has to get there" {
  chips = List.filled_by(5, at => box("chip{at}", :control, Rect(24 + 96 * at, 160, 80, 48)))
  expect said_of([card_with(Scroll { right: 184 }, chips)]).is_empty()
  expect said_of([card_with(Scroll { right: 183 }, chips)])
    == ["s: card and chip4 are crowded (64 by 48 px overlap) on phone at 100% text"]
}

test "scrolling its overhang out of sight doesn't put it inside" {
  strip = scroller(Rect(16, 160, 304, 48), Scroll { right: 200 }, [
    box("chip", :control, Rect(16, 160, 290, 48)),
  ])
  card = box("card", :control, Rect(16, 100, 288, 120), [strip])
  expect touchaudit.audit([capture([card])]).map(found => found.kind) == [:crowded]
}
