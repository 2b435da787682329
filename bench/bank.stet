// Lays out a banking app's whole test run: 120 screens, on 8 devices at 5 text sizes.

import random
import touchaudit { Device, Element, Rect, Role, Screen, Scroll }

pub const screen_count = 120
pub const text_sizes: List<u16> = [85, 100, 130, 160, 200]

pub const devices: List<Device> = [
  Device { name: "large phone", width: 1290, height: 2796, density: 480 },
  Device { name: "small phone", width: 640, height: 1136, density: 320 },
  Device { name: "tablet", width: 1640, height: 2360, density: 320 },
  Device { name: "budget phone", width: 720, height: 1520, density: 320 },
  Device { name: "medium phone", width: 1080, height: 2400, density: 420 },
  Device { name: "folding phone", width: 1768, height: 2208, density: 420 },
  Device { name: "compact phone", width: 750, height: 1334, density: 320 },
  Device { name: "large tablet", width: 2048, height: 2732, density: 320 },
]

const areas: List<Text> = ["accounts", "payments", "transfers", "statements", "investments"]

pub fn test_run(has_tap_areas: Bool) -> List<Screen> {
  var screens = List<Screen>()
  for device in devices {
    for text_percent in text_sizes {
      for number in 0..screen_count {
        screens.push(capture(number, device, text_percent, has_tap_areas))
      }
    }
  }

  screens
}

// The number alone decides what's on a screen, and the device and text size decide where it goes.
pub fn capture(
  number: Int,
  device: Device,
  text_percent: u16,
  has_tap_areas: Bool = false,
) -> Screen {
  name = "{areas[number % areas.size]}_{number.zero_pad(3)}"
  var toolkit = Toolkit {
    rng: random.new(number),
    density: device.density,
    text_percent,
    width: device.width * 160 / device.density,
    height: device.height * 160 / device.density,
    has_tap_areas,
  }

  Screen { name, device, text_percent, elements: [toolkit.page("bank/{name}")] }
}

// Every frame on a screen, with each parent before its children.
pub fn frames(screen: Screen) -> List<Rect> {
  var rects = List<Rect>()
  add_frames(edit rects, screen.elements)
  rects
}

fn add_frames(edit rects: List<Rect>, elements: [Element]) {
  for element in elements {
    rects.push(element.frame)
    add_frames(edit rects, element.children)
  }
}

// A frame in points.
data Area { left: Int, top: Int, width: Int, height: Int }

// Its sizes are in points.
type Toolkit {
  rng: random.Rng,
  density: Int,
  text_percent: Int,
  width: Int,
  height: Int,
  // Whether each control takes taps from 4 points around its frame.
  has_tap_areas: Bool,
  box_count: Int = 0,
}

fn Toolkit.one_in(edit self, count: Int) -> Bool { @rng.below(count) == 0 }
fn Toolkit.scaled(self, points: Int) -> Int { points * @text_percent / 100 }
fn Toolkit.pixels(self, points: Int) -> Int { (points * @density).floor_div(160) }

fn Toolkit.text_width(edit self, least: Int, spread: Int) -> Int {
  points = least + @rng.below(spread)
  @scaled(points)
}

fn Toolkit.box(
  edit self,
  take id: Text,
  role: Role,
  area: Area,
  take children: List<Element> = [],
) -> Element {
  @box_count += 1
  (left, top) = (@pixels(area.left), @pixels(area.top))
  (right, bottom) = (@pixels(area.left + area.width), @pixels(area.top + area.height))
  Element { id, role, frame: Rect(left, top, right - left, bottom - top), children }
}

fn Toolkit.button(edit self, id: Str, role: Role, area: Area) -> Element {
  inside = Area {
    left: area.left + 4,
    top: area.top + 8,
    width: area.width - 8,
    height: area.height - 16,
  }

  var button = @box(id, role, area, [@box("{id}/label", :text, inside)])
  if @has_tap_areas {
    (Rect { x, y }, margin) = (button.frame, @pixels(4))
    button.tap_area = Rect { x: x.widened(margin, margin), y: y.widened(margin, margin) }
  }

  button
}

// Toolkits put their content inside several groups of the same size.
fn Toolkit.wrapped(
  edit self,
  path: Str,
  levels: Int,
  area: Area,
  take content: List<Element>,
) -> List<Element> {
  for level in 0..levels {
    content = [@box("{path}/stack_{level}", :group, area, take content)]
  }

  content
}

fn Toolkit.page(edit self, path: Str) -> Element {
  share = @rng.below(1000)
  box_target = 100 + share * share * 860 / 1_000_000 + share / 40
  (page_levels, row_levels) = (@rng.below(4), @rng.below(5))
  (header_height, bar_height) = (36 + @scaled(20), 52 + @scaled(20))
  var fixed: List<Element> = [@header("{path}/header", header_height)]
  fixed.push(@bar("{path}/bar", bar_height))
  if @one_in(10) {
    fixed.push(@keyboard("{path}/keyboard", @height - bar_height))
  }

  if @one_in(12) { fixed.push(@dialog("{path}/dialog")) }

  (has_carousels, has_cards, has_badges) = (@one_in(4), @one_in(3), @one_in(3))
  var rows = List<Element>(), top = header_height + 8
  while @box_count < box_target {
    id = "{path}/list/row_{rows.size}"
    var row = if has_carousels and @one_in(12) {
      @carousel(id, top)
    } else {
      @row(id, top, row_levels, has_badges)
    }

    row.clips = has_cards
    top += (row.frame.y.size() * 160).ceil_div(@density) + if has_cards { 8 } else { 0 }
    rows.push(row)
  }

  // The list runs under the header and the bar, and leaves room for a bar of the usual height.
  display = Area { left: 0, top: 0, width: @width, height: @height }
  var list = @box("{path}/list", :group, display, rows)
  list.scroll = Scroll { down: @pixels(max(top + 80 - @height, 0)) }
  var parts: List<Element> = []
  if @one_in(3) {
    for edit part in fixed { part.z = 1 }
    parts.append(fixed)
    parts.push(list)
  } else {
    parts.push(list)
    parts.append(fixed)
  }

  @box("{path}/page", :panel, display, @wrapped(path, page_levels, display, parts))
}

fn Toolkit.header(edit self, path: Str, height: Int) -> Element {
  title = Area { left: 60, top: 18, width: min(@scaled(120), @width - 100), height: @scaled(20) }
  @box(path, :panel, Area { left: 0, top: 0, width: @width, height }, [
    @button("{path}/back", :control, Area { left: 4, top: 6, width: 44, height: 44 }),
    @box("{path}/title", :text, title),
    @button("{path}/help", :control, Area { left: @width - 48, top: 6, width: 44, height: 44 }),
  ])
}

fn Toolkit.bar(edit self, path: Str, height: Int) -> Element {
  top = @height - height
  cancel = Area { left: 16, top: top + 14, width: 20 + @scaled(62), height: height - 28 }
  send_area = Area { ..cancel, left: @width - 16 - cancel.width }
  var send = @button("{path}/send", :risky_control, send_area)
  send.required = true
  @box(path, :panel, Area { left: 0, top, width: @width, height }, [
    @button("{path}/cancel", :control, cancel),
    send,
  ])
}

fn Toolkit.keyboard(edit self, path: Str, bottom: Int) -> Element {
  (width, top) = (@width / 3, bottom - 192)
  var keys = List<Element>()
  for key in 0..12 {
    area = Area { left: key % 3 * width, top: top + key / 3 * 48, width, height: 48 }
    keys.push(@button("{path}/key_{key}", :control, area))
  }

  @box(path, :panel, Area { left: 0, top, width: @width, height: 192 }, keys)
}

fn Toolkit.dialog(edit self, path: Str) -> Element {
  area = Area { left: @width / 2 - 140, top: @height / 3, width: 280, height: 90 + @scaled(60) }
  message = Area { left: area.left + 16, top: area.top + 16, width: 248, height: @scaled(60) }
  no = Area { ..message, top: area.top + area.height - 60, width: 20 + @scaled(50), height: 44 }
  var confirm =
    @button("{path}/confirm", :risky_control, Area { ..no, left: area.left + 264 - no.width })

  confirm.required = true
  @box(path, :overlay, area, [
    @box("{path}/message", :text, message),
    @button("{path}/dismiss", :control, no),
    confirm,
  ])
}

// The texts grow from the left and the amount from the right, so they meet on a narrow screen.
fn Toolkit.row(edit self, path: Str, top: Int, levels: Int, has_badges: Bool) -> Element {
  line = @scaled(18)
  area = Area { left: 0, top, width: @width, height: 2 * line + 28 }
  var parts: List<Element> = [
    @box("{path}/icon", :image, Area { left: 12, top: top + 12, width: 32, height: 32 }),
  ]
  if has_badges and @one_in(4) {
    var badge = @box("{path}/badge", :badge, Area { left: 36, top: top + 6, width: 14, height: 14 })
    badge.z = 1
    parts.push(badge)
  }

  title = Area { left: 52, top: top + 12, width: @text_width(30, 36), height: line }
  var texts: List<Element> = [@box("{path}/details/title", :text, title)]
  if not @one_in(4) {
    subtitle = Area { ..title, top: title.top + line + 2, width: @text_width(30, 40) }
    texts.push(@box("{path}/details/description", :text, subtitle))
  }

  details = Area { ..title, width: @scaled(70), height: 2 * line + 2 }
  parts.push(@box("{path}/details", :group, details, texts))

  has_delete = @one_in(3)
  more = Area { left: @width - 52, top: top + 10, width: 44, height: 44 }
  delete = Area { ..more, left: more.left - 60 }
  amount_width = @text_width(32, 24)
  amount_end = if has_delete { delete.left - 4 } else { more.left - 4 }
  amount = Area { ..title, left: amount_end - amount_width, width: amount_width }
  parts.push(@box("{path}/amount", :amount, amount))
  if has_delete { parts.push(@button("{path}/delete", :risky_control, delete)) }

  var button = @button("{path}/more", :control, more)
  button.required = @one_in(12)
  parts.push(button)
  @box(path, :panel, area, @wrapped(path, levels, area, parts))
}

fn Toolkit.carousel(edit self, path: Str, top: Int) -> Element {
  (width, line) = (60 + @scaled(80), @scaled(18))
  var cards = List<Element>()
  for number in 0..3 + @rng.below(4) {
    id = "{path}/card_{number}"
    area = Area { left: 12 + number * (width + 12), top: top + 8, width, height: 2 * line + 76 }
    title = Area { left: area.left + 8, top: top + 16, width: @scaled(80), height: line }
    open = Area { ..title, top: top + 2 * line + 28, height: 44 }
    var card = @box(id, :panel, area, [
      @box("{id}/title", :text, title),
      @box("{id}/balance", :amount, Area { ..title, top: title.top + line + 4 }),
      @button("{id}/open", :control, open),
    ])

    card.clips = true
    cards.push(card)
  }

  scroll = Scroll { right: @pixels(max(12 + cards.size * (width + 12) - @width, 0)) }
  var strip = @box(path, :group, Area { left: 0, top, width: @width, height: 2 * line + 92 }, cards)
  strip.scroll = scroll
  strip
}
