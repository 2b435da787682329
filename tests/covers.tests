// What the audit says of boxes that share a small phone with lists, sheets and dialogs.

import touchaudit { Device, Element, Rect, Screen, Scroll }
import /src/helpers { box, scroller }

const full = Rect(0, 0, 320, 568)

fn capture(elements: List<Element>) -> Screen {
  Screen { name: "s", device: Device { name: "phone", width: 320, height: 568 }, elements }
}

fn said_of(elements: List<Element>) -> List<Text> {
  touchaudit.audit([capture(elements)]).map(finding => "{finding}")
}

test "a tooltip doesn't make a sheet cover what's above it" {
  balance = box("balance", each(:amount, :text, :control), Rect(16, 60, 200, 40))
  card = box("card", :panel, Rect(0, 200, 320, 568))
  tip = box("tip", :overlay, Rect(16, 50, 100, 140))
  expect said_of([balance, scroller(full, Scroll { down: 200 }, [card])]).is_empty()
  expect said_of([balance, scroller(full, Scroll { down: 200 }, [card, tip])]).is_empty()
}
