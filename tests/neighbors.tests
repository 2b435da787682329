// What the audit says of controls that are near a risky one.

import touchaudit { Device, Element, Rect, Screen, Scroll }
import /src/helpers { box, capture, phone, scroller }
import ./sentences { line, said_of }

test "an overlay excuses only what's drawn before it" {
  frame = Rect(16, 100, 200, 48)
  menu = box("menu", :overlay, frame, [box("item", :control, frame)])
  delete = box("delete", :risky_control, Rect(16, 150, 200, 48))
  expect said_of([menu, delete]) == [line("item is too close to risky control delete (2 px apart)")]
  expect said_of([Element { ..menu, z: 1 }, delete]).is_empty()
}

fn swipe_row(number: Int, top: Int) -> Element {
  delete = box("delete{number}", :risky_control, Rect(320, top, 80, 56))
  scroller(Rect(0, top, 320, 56), Scroll { right: 80 }, [delete])
}

test "a swipe action is measured where it's pulled into view, even against another row's" {
  expect said_of([swipe_row(0, 0), swipe_row(1, 56)])
    == [line("delete1 is too close to risky control delete0 (0 px apart)")]
  expect said_of([swipe_row(0, 0), swipe_row(1, 72)]).is_empty()
}

test "two risky controls are one finding whichever is on top, and the device's name breaks a tie" {
  wipe = box("wipe", :risky_control, Rect(0, 0, 100, 48))
  send = box("send", :risky_control, Rect(110, 0, 100, 48))
  screens: List<Screen> = [
    capture([wipe, send], Device { ..phone, name: "pixel" }),
    capture([send, wipe], Device { ..phone, name: "galaxy" }),
  ]

  expect touchaudit.audit(each(screens, screens.reversed())).map(finding => "{finding}") == [
    "s: wipe is too close to risky control send (10 px apart) on galaxy at 100% text, and in 1 other capture",
  ]
}
