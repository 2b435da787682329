// Audits a bank's transfer screen on three devices at three text sizes. A real interface test would
// read the frames from its toolkit. Here `transfer_screen` lays them out, with three mistakes that
// only show when the text is large.

import touchaudit { Device, Element, Rect, Screen, Scroll }

const devices: List<Device> = [
  Device { name: "tablet", width: 1536, height: 2048, density: 320 },
  Device { name: "large phone", width: 1170, height: 2532, density: 480 },
  Device { name: "small phone", width: 640, height: 1136, density: 320 },
]

fn transfer_screen(device: Device, text_percent: u16) -> Screen {
  point = Int(device.density) / 160
  margin = 16 * point
  line = 22 * point * text_percent / 100

  // The amount grows toward an icon that stays where it is.
  amount = Element { id: "amount", role: :amount, frame: Rect(margin, margin, 6 * line, 2 * line) }
  icon = Element {
    id: "currency",
    role: :image,
    frame: Rect(device.width - 64 * point, margin, 48 * point, 48 * point),
  }

  // The form scrolls just far enough for a bar of the usual height, but the bar grows with its
  // text.
  consent_top = margin + 14 * line
  consent = Element {
    id: "consent",
    role: :control,
    frame: Rect(margin, consent_top, 200 * point, 2 * line),
    required: true,
  }

  form_height = consent_top + 2 * line + 80 * point
  form = Element {
    id: "form",
    role: :panel,
    frame: Rect(0, 0, device.width, device.height),
    scroll: Scroll { down: max(form_height - device.height, 0) },
    children: [amount, icon, consent],
  }

  // The buttons grow toward each other from the two margins.
  bar_top = device.height - 2 * line - 2 * margin
  width = 3 * line + 10 * point
  cancel = Element {
    id: "cancel",
    role: :control,
    frame: Rect(margin, bar_top + margin, width, 2 * line),
  }

  send = Element {
    id: "send",
    role: :risky_control,
    frame: Rect(device.width - margin - width, bar_top + margin, width, 2 * line),
    required: true,
  }

  bar = Element {
    id: "bar",
    role: :panel,
    frame: Rect(0, bar_top, device.width, device.height - bar_top),
    children: [cancel, send],
  }

  Screen { name: "transfer", device, text_percent, elements: [form, bar] }
}

fn main() {
  var screens = List<Screen>()
  for device in devices {
    for text_percent in [u16(100), 150, 200] { screens.push(transfer_screen(device, text_percent)) }
  }

  for finding in touchaudit.audit(screens) { Console.print("{finding}") }
}
