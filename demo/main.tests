import system { FakeLog, FakeStdout }

test "the demo finds its five mistakes, on the small phone" {
  var stdout = FakeStdout.new()
  code = with Console = edit stdout, Log = FakeLog.new() { main() }
  expect code == 0
  expect stdout.out.utf8_lossy().lines() == [
    "transfer: consent can't be scrolled fully into view (under bar) on small phone at 150% text, and in 1 other capture",
    "transfer: currency covers amount (48 by 96 px overlap) on small phone at 200% text",
    "transfer: edit is too close to risky control delete (0 px apart, by tap area) on small phone at 100% text, and in 8 other captures",
    "transfer: cancel is too close to risky control send (8 px apart) on small phone at 200% text",
    "transfer: consent is too close to risky control send (42 by 4 px overlap) on small phone at 150% text, and in 1 other capture",
    "transfer: bar covers consent (400 by 36 px overlap) on small phone at 150% text, and in 1 other capture",
    "transfer: cancel and consent are crowded (218 by 4 px overlap) on small phone at 150% text, and in 1 other capture",
    "transfer: help is too small to tap (32 by 32 px) on small phone at 100% text, and in 8 other captures",
  ]
}
