// What the audit says of boxes that share a small phone with lists, sheets and dialogs.

import touchaudit { Device, Element, Rect, Screen, Scroll }
import /src/helpers { box, scroller }

const full = Rect(0, 0, 320, 568)

fn capture(elements: List<Element>) -> Screen {
  Screen { name: "s", device: Device { name: "phone", width: 320, height: 568 }, elements }
}

fn said_of(elements: List<Element>) -> List<Text> {
  touchaudit.audit([capture(elements)]).map(finding => "{finding}")
}

test "a tooltip doesn't make a sheet cover what's above it" {
  balance = box("balance", each(:amount, :text, :control), Rect(16, 60, 200, 40))
  card = box("card", :panel, Rect(0, 200, 320, 568))
  tip = box("tip", :overlay, Rect(16, 50, 100, 140))
  expect said_of([balance, scroller(full, Scroll { down: 200 }, [card])]).is_empty()
  expect said_of([balance, scroller(full, Scroll { down: 200 }, [card, tip])]).is_empty()
}

test "the scrollers inside a scroller go to the same stop" {
  total = box("total", :amount, Rect(16, 60, 200, 40))
  inner = scroller(full, Scroll { down: 300 }, [box("card", :panel, Rect(0, 0, 320, 300))])
  expect said_of([total, scroller(full, Scroll { down: 10 }, [inner])]).is_empty()
}

fn list_of(count: Size) -> Element {
  rows = List.filled_by(count, row => box("r{row}", :panel, Rect(0, 100 * row, 320, 100)))
  scroller(full, Scroll { down: 100 * count - 568 }, rows)
}

test "a list's last row counts at its end, however long the list is" {
  count = each(10, 256, 257, 300, 5_000, 70_000)
  expect said_of([box("total", :amount, Rect(16, 520, 200, 40)), list_of(count)])
    == ["s: r{count - 1} covers total (200 by 40 px overlap) on phone at 100% text"]
}

const send_frame = Rect(16, 500, 288, 48)

fn send_with(children: List<Element>) -> Element {
  Element { ..box("send", :risky_control, send_frame, children), required: true }
}

test "a required control is unreachable under its own dialog, as it is under a sibling" {
  confirm = box("confirm", :overlay, full)
  expect said_of(each([send_with([confirm])], [send_with([]), confirm]))
    == ["s: send can't be scrolled fully into view (under confirm) on phone at 100% text"]
}

test "what's on its own dialog covers it too" {
  menu = box("menu", :overlay, Rect(16, 300, 200, 200), [box("arrow", :image, Rect(30, 495, 9, 9))])
  expect said_of([send_with([menu])])
    == ["s: send can't be scrolled fully into view (under arrow) on phone at 100% text"]
}

test "but not an overlay that stays inside it or is clipped to it, nor a label that overflows" {
  with_dialog = send_with([box("confirm", :overlay, full)])
  send = each(
    send_with([box("confirm", :overlay, send_frame)]),
    send_with([box("confirm", :overlay, send_frame, [box("label", :text, full)])]),
    send_with([box("confirm", :text, full)]),
    send_with([scroller(send_frame, Scroll { up: 500 }, with_dialog.children)]),
    Element { ..with_dialog, clips: true },
    Element { ..with_dialog, scroll: Scroll { up: 500 } },
  )

  expect said_of([send]).is_empty()
}
