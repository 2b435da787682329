// What the audit says of one capture, as a user would read it.

import touchaudit { Device, Element, Limits }
import /src/helpers { capture, phone }

pub fn said_of(
  elements: List<Element>,
  limits: Limits = Limits {},
  device: Device = phone,
) -> List<Text> {
  touchaudit.audit([capture(elements, device)], limits).map(finding => "{finding}")
}

// The whole sentence that `said_of` gives for a problem.
pub fn line(problem: Str) -> Text { "s: {problem} on phone at 100% text" }
