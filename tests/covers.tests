// What the audit says of boxes that share a small phone with lists, sheets and dialogs.

import touchaudit { DuplicateId, Element, Kind, Rect, Role, Screen, Scroll }
import /src/helpers { box, capture, full, scroller }
import ./sentences { line, said_of }

test "a tooltip doesn't make a sheet cover what's above it" {
  balance = box("balance", each(:amount, :text, :control), Rect(16, 60, 200, 40))
  card = box("card", :panel, Rect(0, 200, 320, 568))
  tip = box("tip", :overlay, Rect(16, 50, 100, 140))
  expect said_of([balance, scroller(full, Scroll { down: 200 }, [card])]).is_empty()
  expect said_of([balance, scroller(full, Scroll { down: 200 }, [card, tip])]).is_empty()
}

test "the scrollers inside a scroller go to the same stop" {
  total = box("total", :amount, Rect(16, 60, 200, 40))
  inner = scroller(full, Scroll { down: 300 }, [box("card", :panel, Rect(0, 0, 320, 300))])
  expect said_of([total, scroller(full, Scroll { down: 10 }, [inner])]).is_empty()
}

fn list_of(count: Size) -> Element {
  rows = List.filled_by(count, row => box("r{row}", :panel, Rect(0, 100 * row, 320, 100)))
  scroller(full, Scroll { down: 100 * count - 568 }, rows)
}

test "a list's last row counts at its end, however long the list is" {
  count = each(10, 256, 257, 300, 5_000, 70_000)
  expect said_of([box("total", :amount, Rect(16, 520, 200, 40)), list_of(count)])
    == ["s: r{count - 1} covers total (200 by 40 px overlap) on phone at 100% text"]
}

const terms = box("terms", :text, Rect(16, 16, 288, 1_000))

const bottom_sheet =
  scroller(full, Scroll { down: 340 }, [box("sheet", :panel, Rect(0, 508, 320, 400))])

const sheet_covers_terms = "s: sheet covers terms (288 by 400 px overlap) on phone at 100% text"

test "a long text isn't covered by a sheet that can stay below it" {
  expect said_of([scroller(full, Scroll { down: each(548, 508) }, [terms]), bottom_sheet])
    .is_empty()
}

test "but it is if its last pixel stays under the sheet" {
  expect said_of([scroller(full, Scroll { down: 507 }, [terms]), bottom_sheet])
    == [sheet_covers_terms]
}

test "an amount or a control still has to get clear of the sheet all at once" {
  (role, kind) = each((Role.amount, Kind.covered_amount), (Role.control, Kind.covered_control))
  page = scroller(full, Scroll { down: 548 }, [Element { ..terms, role }])
  expect touchaudit.audit([capture([page, bottom_sheet])]).map(found => (found.kind, "{found}"))
    == [(kind, sheet_covers_terms)]
}

test "a fixed text is covered by a list that has a row over it at each stop" {
  expect said_of([box("note", :text, Rect(16, 520, 200, 40)), list_of(10)])
    == ["s: r9 covers note (200 by 40 px overlap) on phone at 100% text"]
}

test "all of a text has to be read at one stop" {
  note = box("note", :text, Rect(16, 100, 200, 40))
  above = box("above", :panel, Rect(0, 100, 320, 20))
  below = box("below", :panel, Rect(0, 420, 320, 40))

  // The lower half is clear as captured, and the upper half at the end.
  holder = scroller(Rect(0, 100, 320, 468), Scroll { down: 300 }, [above, below])
  expect said_of([note, Element { ..holder, children: [above] }]).is_empty()
  expect said_of([note, holder])
    == ["s: above covers note (200 by 20 px overlap) on phone at 100% text"]
}

const send_frame = Rect(16, 500, 288, 48)

fn send_with(children: List<Element>) -> Element {
  Element { ..box("send", :risky_control, send_frame, children), required: true }
}

test "a required control is unreachable under its own dialog, as it is under a sibling" {
  confirm = box("confirm", :overlay, full)
  expect said_of(each([send_with([confirm])], [send_with([]), confirm]))
    == ["s: send can't be scrolled fully into view (under confirm) on phone at 100% text"]
}

test "what's on its own dialog covers it too" {
  menu = box("menu", :overlay, Rect(16, 300, 200, 200), [box("arrow", :image, Rect(30, 495, 9, 9))])
  expect said_of([send_with([menu])])
    == ["s: send can't be scrolled fully into view (under arrow) on phone at 100% text"]
}

test "but not an overlay that stays inside it or is clipped to it, nor a label that overflows" {
  with_dialog = send_with([box("confirm", :overlay, full)])
  send = each(
    send_with([box("confirm", :overlay, send_frame)]),
    send_with([box("confirm", :overlay, send_frame, [box("label", :text, full)])]),
    send_with([box("confirm", :text, full)]),
    send_with([scroller(send_frame, Scroll { up: 500 }, with_dialog.children)]),
    Element { ..with_dialog, clips: true },
    Element { ..with_dialog, scroll: Scroll { up: 500 } },
  )

  expect said_of([send]).is_empty()
}

test "a control on its own dialog can hide it from inside its frame, but is in no pair with it" {
  undo = box("undo", :control, Rect(24, 500, 48, 48))
  menu = box("menu", :overlay, Rect(16, 300, 200, 200), [undo])
  expect said_of([send_with([menu])])
    == [line("send can't be scrolled fully into view (under undo)")]
  expect said_of([send_with([Element { ..menu, role: :panel }])]).is_empty()
}

test "a required group has to be uncovered too, and needs an id of its own" {
  name = box("name", :text, Rect(16, 100, 288, 20))
  form = Element { ..box("form", :group, Rect(16, 100, 288, 200), [name]), required: true }
  dot = box("dot", :badge, Rect(303, 299, 8, 8))
  expect said_of([form, dot]) == [line("form can't be scrolled fully into view (under dot)")]
  expect said_of([form, Element { ..dot, id: "form" }]) fails DuplicateId {
    screen: "s",
    device: "phone",
    id: "form",
  }
}

test "a pager counts as able to rest between its pages" {
  send = Element { ..box("send", :risky_control, Rect(248, 496, 56, 56)), required: true }
  chat = box("chat", :image, send.frame)
  expect said_of([scroller(full, Scroll { right: each(320, 56) }, [send]), chat]).is_empty()
  expect said_of([scroller(full, Scroll { right: 55 }, [send]), chat]) == [
    line("send can't be scrolled fully into view (under chat)"),
    line("chat covers send (1 by 56 px overlap)"),
  ]
}

test "two badges may each hide just under half of a control" {
  bell = box("bell", :control, Rect(100, 100, 48, 48))
  right = box("right", :badge, Rect(125, 100, 23, 48))
  expect said_of([bell, box("left", :badge, Rect(100, 100, 23, 48)), right]).is_empty()
  expect said_of([bell, box("left", :badge, Rect(100, 100, 24, 48)), right])
    == [line("left covers bell (24 by 48 px overlap)")]
}

const add = box("add", :control, Rect(248, 447, 56, 56))
const tabs = box("tabs", :panel, Rect(0, 519, 320, 49))
const sum_is_trapped = "s: sum can't be scrolled clear (under add, tabs) on phone at 100% text"

fn list_with_sum(height: Int, required: Bool = false) -> Element {
  sum = Element { ..box("sum", :amount, Rect(230, 900, 74, height)), required }
  scroller(full, Scroll { down: 420 }, [sum])
}

test "an amount that scrolls out from under one cover and under the next is reported" {
  expect said_of([list_with_sum(each(17, 20)), add, tabs]) == [sum_is_trapped]
  expect said_of([list_with_sum(20, required: true), add, tabs]) == [
    "s: sum can't be scrolled fully into view (under add, tabs) on phone at 100% text",
    sum_is_trapped,
  ]
}

test "but not if it just fits between them, or one of them is an overlay" {
  expect said_of([list_with_sum(16), add, tabs]).is_empty()
  expect said_of([list_with_sum(20), Element { ..add, role: :overlay }, tabs]).is_empty()
}

test "a fixed amount under the middle of a list is reported" {
  expect said_of([box("total", :amount, Rect(16, 280, 200, 40)), list_of(10)])
    == ["s: total can't be scrolled clear (under r2) on phone at 100% text"]
}

test "a text or a control is still judged against each cover alone" {
  expect said_of([box("note", each(:text, :control), Rect(16, 280, 200, 40)), list_of(10)])
    .is_empty()
}

test "each separate scroller goes to its own stop" {
  total = box("total", :amount, Rect(16, 280, 200, 40))
  rising = scroller(full, Scroll { down: 40 }, [box("rising", :panel, Rect(0, 0, 320, 320))])
  falling = scroller(full, Scroll { up: 40 }, [box("falling", :panel, Rect(0, 280, 320, 288))])
  expect said_of([total, rising, falling]).is_empty()
}

test "an amount that's longer than its viewport is taken to fill it" {
  long =
    scroller(full, Scroll { down: 32, right: 100 }, [box("sum", :amount, Rect(110, 0, 200, 600))])

  right = box("right", :panel, Rect(220, 0, 100, 1))
  expect said_of([long, box("left", :panel, Rect(0, 567, 20, 1)), right]).is_empty()
  expect said_of([long, box("left", :panel, Rect(0, 567, 21, 1)), right])
    == ["s: sum can't be scrolled clear (under left, right) on phone at 100% text"]
}

test "a trapped amount is grouped, and comes before its pairs from other captures" {
  trapped = capture([list_with_sum(20), add, tabs])
  covered = capture([list_with_sum(20), box(each("", "ad"), :image, full)])
  screens: List<Screen> = [covered, Screen { ..trapped, text_percent: 200 }, trapped]
  findings = touchaudit.audit(each(screens, screens.reversed()))
  expect findings.map(finding => (finding.kind, finding.other is none, finding.sightings.size))
    == [(:covered_amount, true, 2), (:covered_amount, false, 1)]
  expect "{findings[0]}" == "{sum_is_trapped}, and in 1 other capture"
}

// If each amount were tried against each cell, these would run far past a test's time limit.
const many = 50_000

fn column(name: Str, role: Role, left: Int) -> List<Element> {
  List.filled_by(many, row => box("{name}{row}", role, Rect(left, 50 * row, 80, 20)))
}

test "each amount of a long list is trapped between a header and a keyboard" {
  list = scroller(full, Scroll { up: 568, down: 50 * many }, column("a", :amount, 230))
  bars: List<Element> = [
    box("header", :panel, Rect(0, 0, 320, 280)),
    box("keyboard", :panel, Rect(0, 299, 320, 269)),
  ]

  said = said_of([list] + bars)
  expect said.size == many
  expect said.all(line => line.contains("can't be scrolled clear (under header, keyboard)"))
}

test "each text of a long list can be read above a sheet that has many boxes" {
  posts = List.filled_by(2_000, row => box("p{row}", :text, Rect(16, 600 * row, 288, 600)))
  page = scroller(full, Scroll { down: 600 * 2_000 - 508 }, posts)
  rows = List.filled_by(100, row => box("r{row}", :panel, Rect(0, 508 + 600 * row, 320, 600)))
  expect said_of([page, scroller(full, Scroll { down: 600 * 100 }, rows)]).is_empty()
}

test "a long table's cells can slide off a long column of amounts" {
  cells = scroller(Rect(0, 0, 320, 50 * many), Scroll { right: 80 }, column("c", :panel, 230))
  page = scroller(full, Scroll { down: 50 * many }, column("a", :amount, 230) + [cells])
  expect said_of([page]).is_empty()
}
