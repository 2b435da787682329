import ./geometry { Rect }
import ./helpers { box, capture, clipper, full, scroller }
import ./screen { Element, Role, Scroll }

fn faults_in(elements: List<Element>) -> List<Fault> { find(capture(elements), Limits {}) }

const amount = box("amount", :amount, Rect(10, 10, 100, 20))

test "only what's on top covers" {
  card = box("card", :panel, Rect(100, 0, 100, 100))
  expect faults_in([card, amount]).is_empty()
  covered = Fault {
    kind: :covered_amount,
    subject: "amount",
    other: "card",
    evidence: :overlap(10, 20),
  }

  expect faults_in([amount, card]) == [covered]
  expect faults_in([Element { ..card, z: 1 }, amount]) == [covered]
}

test "a cover is reported without its contents" {
  card = box("card", :panel, full, [box("photo", :image, full)])
  expect faults_in([amount, card, box("banner", :image, full)]).map(fault => fault.other)
    == ["card", "banner"]
}

test "a control that overlaps another is reported without its label" {
  cancel = box("cancel", :control, Rect(0, 0, 100, 48))
  send =
    box("send", :risky_control, Rect(80, 0, 100, 48), [box("label", :text, Rect(88, 8, 84, 32))])

  expect faults_in([cancel, send]) == [
    Fault { kind: :risky_neighbor, subject: "send", other: "cancel", evidence: :overlap(20, 48) },
  ]
}

test "a control on a cover still invites a wrong tap, and the rest of the cover is left out" {
  send = box("send", :risky_control, Rect(80, 0, 100, 48))
  bar = box("bar", :panel, full, [send, box("logo", :image, Rect(0, 0, 20, 20))])
  expect faults_in([box("cancel", :control, Rect(0, 0, 100, 48)), bar]).map(fault => fault.kind)
    == [:covered_control, :risky_neighbor]
}

test "a label that reaches over a control is reported if its own button is only near" {
  send =
    box("send", :risky_control, Rect(104, 0, 100, 48), [box("label", :text, Rect(90, 8, 128, 32))])

  expect faults_in([box("cancel", :control, Rect(0, 0, 100, 48)), send]).map(fault => fault.kind)
    == [:risky_neighbor, :covered_control]
}

test "a child inside its parent is no fault, whatever their roles" {
  child = box("child", each(Role.all), each(Rect(0, 0, 20, 20), Rect(5, 5, 5, 5)))
  parent = box("parent", each(Role.all), Rect(0, 0, 20, 20), [child])
  expect find(capture([parent]), Limits { min_size: 0 }).is_empty()
}

test "a control that has left its parent is a neighbor like any other" {
  delete = box("delete", :risky_control, Rect(102, 0, 50, 50))
  expect faults_in([box("chip", :control, Rect(0, 0, 100, 50), [delete])])
    == [Fault { kind: :risky_neighbor, subject: "delete", other: "chip", evidence: :gap(2) }]
}

test "a dialog may cover the page, but not its own contents" {
  expect faults_in([amount, box("dialog", :overlay, full, [box("logo", :image, full)])]).is_empty()
  expect faults_in([box("dialog", :overlay, full, [amount, box("logo", :image, full)])]).size == 1
}

const bell = box("bell", :control, Rect(0, 10, 48, 48))

fn badge_with(content: Element) -> Element { box("badge", :badge, Rect(36, 4, 18, 18), [content]) }

test "a badge may have a count on it" {
  expect faults_in([bell, badge_with(box("count", :text, Rect(40, 6, 10, 14)))]).is_empty()
}

test "a count that outgrows its badge may hide less than half of the control, as a badge may" {
  expect faults_in([bell, badge_with(box("count", :text, Rect(25, 4, 40, 60)))]).is_empty()
  expect faults_in([bell, badge_with(box("count", :text, Rect(24, 4, 40, 60)))]) == [
    Fault { kind: :covered_control, subject: "bell", other: "count", evidence: :overlap(24, 48) },
  ]
}

test "a badge doesn't excuse a control on it, or a cover of its own control" {
  corner = Rect(40, 6, 10, 14)
  expect faults_in([bell, badge_with(box("close", :control, corner))]).map(fault => fault.kind)
    == [:crowded, :too_small]
  expect faults_in([box("tag", :badge, full, [bell, box("count", :text, corner)])])
      .map(fault => fault.kind)
    == [:covered_control]
}

test "clipped parts don't cover and don't crowd" {
  send = box("send", :risky_control, Rect(0, 100, 100, 50))
  cancel = box("cancel", :control, full)
  expect faults_in([amount, send, clipper(Rect(116, 0, 100, 568), [cancel])]).is_empty()
  expect faults_in([send, clipper(Rect(115, 0, 100, 568), [cancel])]).map(fault => fault.evidence)
    == [:gap(15)]
}

test "buttons below the fold count if scrolling can show them" {
  buttons = [
    box("send", :risky_control, Rect(0, 688, 100, 50)),
    box("cancel", :control, Rect(103, 688, 100, 50)),
  ]
  expect faults_in([scroller(full, Scroll { down: 120 }, buttons)]).is_empty()
  expect faults_in([scroller(full, Scroll { down: 121 }, buttons)]).map(fault => fault.evidence)
    == [:gap(3), :size(100, 1), :size(100, 1)]
}

test "a row that scrolls under a fixed button is a fault only if it can't get clear" {
  rows = [box("cancel", :control, Rect(0, 538, 320, 50))]
  send = box("send", :risky_control, Rect(0, 518, 320, 50))
  expect faults_in([scroller(full, Scroll { down: 86 }, rows), send]).is_empty()
  expect faults_in([scroller(full, Scroll { down: 85 }, rows), send]).map(fault => fault.evidence)
    == [:gap(15)]
}

const balance = box("balance", :amount, Rect(16, 60, 200, 40))

// A sheet that starts below the balance, and slides up over it.
fn sheet(height: Int, scrolled: Int) -> Element {
  range = 200 + height - 568
  scroller(full, Scroll { up: scrolled, down: range - scrolled }, [
    box("sheet", :panel, Rect(0, 200 - scrolled, 320, height)),
  ])
}

test "a sheet that can slide over an amount doesn't cover it" {
  expect faults_in([balance, sheet(each(488, 1_088), each(0, 120))]).is_empty()
}

test "but one that can't slide far enough off it does" {
  (tall, content) = (Rect(0, 0, 320, 1_088), Scroll { up: 99, down: 520 })
  expect faults_in([balance, scroller(full, content, [box("sheet", :panel, tall)])])
      .map(fault => fault.kind)
    == [:covered_amount]
  expect faults_in([
    balance,
    scroller(full, Scroll { ..content, up: 100 }, [box("sheet", :panel, tall)]),
  ]).is_empty()
}

test "a list covers a total unless it can get all of its rows off it" {
  total = box("total", :amount, Rect(16, 528, 200, 30))
  rows = List.filled_by(20, row => box("row {row}", :panel, Rect(0, 50 * row, 320, 50)))
  expect faults_in([total, scroller(full, Scroll { down: 471 }, rows)]).map(fault => fault.other)
    == ["row 19"]
  expect faults_in([total, scroller(full, Scroll { down: 472 }, rows)]).is_empty()
}

test "long text may pass under a floating button, but an amount has to be seen whole" {
  page = Rect(0, 0, 320, 988)
  button = box("help", :control, Rect(250, 518, 50, 50))
  terms = [box("terms", :text, page)]
  expect faults_in([scroller(full, Scroll { down: 470 }, terms), button]).is_empty()
  expect faults_in([scroller(full, Scroll { down: 469 }, terms), button]).map(fault => fault.kind)
    == [:covered_text]

  total = [box("total", :amount, page)]
  expect faults_in([scroller(full, Scroll { down: 500 }, total), button]).map(fault => fault.kind)
    == [:covered_amount]
}
