// Audits a bank's transfer screen on three devices at three text sizes. A real interface test would
// read the frames from its toolkit. Here `transfer_screen` lays them out, with three mistakes that
// only show when the text is large, and two with its icons that always do.

import touchaudit { Device, Element, Rect, Role, Screen, Scroll }

const devices: List<Device> = [
  Device { name: "tablet", width: 1536, height: 2048, density: 320 },
  Device { name: "large phone", width: 1170, height: 2532, density: 480 },
  Device { name: "small phone", width: 640, height: 1136, density: 320 },
]

// An icon that's drawn in the middle of its tap area.
fn icon_button(id: Str, role: Role, tap_area: Rect, inset: Int) -> Element {
  Rect { x, y } = tap_area
  frame = Rect(x.start + inset, y.start + inset, x.size() - 2 * inset, y.size() - 2 * inset)
  Element { id, role, frame, tap_area }
}

fn transfer_screen(device: Device, text_percent: u16) -> Screen {
  point = Int(device.density) / 160
  margin = 16 * point
  line = 22 * point * text_percent / 100

  // The amount grows toward an icon that stays where it is.
  amount = Element { id: "amount", role: :amount, frame: Rect(margin, margin, 6 * line, 2 * line) }
  icon = Element {
    id: "currency",
    role: :image,
    frame: Rect(device.width - 64 * point, margin, 48 * point, 48 * point),
  }

  // The first two icons look well apart, but the squares in which they take taps touch. The third
  // was never given a square.
  icons_top = margin + 4 * line
  icons: List<Element> = [
    icon_button("edit", :control, Rect(margin, icons_top, 48 * point, 48 * point), 12 * point),
    icon_button(
      "delete",
      :risky_control,
      Rect(margin + 48 * point, icons_top, 48 * point, 48 * point),
      12 * point,
    ),
    Element {
      id: "help",
      role: :control,
      frame: Rect(200 * point, icons_top, 16 * point, 16 * point),
    },
  ]

  // The form scrolls just far enough for a bar of the usual height, but the bar grows with its
  // text.
  consent_top = margin + 14 * line
  consent = Element {
    id: "consent",
    role: :control,
    frame: Rect(margin, consent_top, 200 * point, 2 * line),
    required: true,
  }

  form_height = consent_top + 2 * line + 80 * point
  form = Element {
    id: "form",
    role: :panel,
    frame: Rect(0, 0, device.width, device.height),
    scroll: Scroll { down: max(form_height - device.height, 0) },
    children: [amount, icon, consent] + icons,
  }

  // The buttons grow toward each other from the two margins.
  bar_top = device.height - 2 * line - 2 * margin
  width = 3 * line + 10 * point
  cancel = Element {
    id: "cancel",
    role: :control,
    frame: Rect(margin, bar_top + margin, width, 2 * line),
  }

  send = Element {
    id: "send",
    role: :risky_control,
    frame: Rect(device.width - margin - width, bar_top + margin, width, 2 * line),
    required: true,
  }

  bar = Element {
    id: "bar",
    role: :panel,
    frame: Rect(0, bar_top, device.width, device.height - bar_top),
    children: [cancel, send],
  }

  Screen { name: "transfer", device, text_percent, elements: [form, bar] }
}

fn main() {
  var screens = List<Screen>()
  for device in devices {
    for text_percent in [u16(100), 150, 200] { screens.push(transfer_screen(device, text_percent)) }
  }

  for finding in touchaudit.audit(screens) { Console.print("{finding}") }
}
