// Random screens that are small enough to try at every scroll position. A seed always gives the
// same one.

import random
import touchaudit { Device, Element, Limits, Rect, Role, Screen, Scroll }

// These are to scale with the screens, which are about a dozen pixels across.
pub const limits = Limits { min_target: 3, min_gap: 2, min_risky_gap: 3, min_size: 2 }

const densities: [u16; 6] = [100, 160, 160, 213, 240, 320]

type Maker { rng: random.Rng, count: Int = 0 }

// Most children are near their parents, and most scrollers move along one axis, as on real screens.
fn Maker.element(edit self, around: Rect, depth: Int) -> Element {
  @count += 1
  id = "e{@count}"
  has_children = depth < 3 and @rng.below(2) == 0
  (least, spread) = if has_children { (2, 10) } else { (@rng.below(10).sign(), 5) }
  left = around.x.start - 2 + @rng.below(around.x.size() + 2)
  top = around.y.start - 2 + @rng.below(around.y.size() + 2)
  frame = Rect(left, top, least + @rng.below(spread), least + @rng.below(spread))
  role = if @rng.below(3) == 0 { Role.control } else { Role.all[@rng.below(Role.all.size)] }
  var element = Element {
    id,
    role,
    frame,
    z: @rng.below(3) / 2,
    clips: @rng.below(4) == 0,
    required: @rng.below(2) == 0,
  }

  if not has_children { return element }

  element.scroll = match @rng.below(5) {
    0 => Scroll { up: @rng.below(3), down: @rng.below(6) }
    1 => Scroll { left: @rng.below(3), right: @rng.below(6) }
    2 => Scroll {
      up: @rng.below(2),
      down: @rng.below(2),
      left: @rng.below(2),
      right: @rng.below(2),
    }
    else => none
  }

  for _ in 0..=@rng.below(3) { element.children.push(@element(frame, depth + 1)) }
  element
}

// A required control in nested scrollers, each with several small covers after it.
fn Maker.maze(edit self, depth: Int) -> List<Element> {
  @count += 1
  id = "e{@count}"
  inner = if depth == 0 {
    frame = Rect(3 + @rng.below(4), 3 + @rng.below(4), 1 + @rng.below(3), 1 + @rng.below(3))
    Element { id, role: :control, frame, required: true }
  } else {
    Element {
      id,
      role: :group,
      frame: Rect(1 + @rng.below(4), 1 + @rng.below(4), 4 + @rng.below(4), 4 + @rng.below(4)),
      scroll: Scroll {
        up: @rng.below(2),
        down: @rng.below(3),
        left: @rng.below(2),
        right: @rng.below(3),
      },
      children: @maze(depth - 1),
    }
  }

  var elements: List<Element> = [inner]
  for cover in 0..@rng.below(1 + 3 * depth) {
    frame = Rect(1 + @rng.below(7), 1 + @rng.below(7), 1 + @rng.below(4), 1 + @rng.below(4))
    elements.push(Element { id: "{id} cover {cover}", role: :image, frame })
  }

  elements
}

fn Maker.frame(edit self, least: Int, spread: Int) -> Rect {
  (left, top) = (@rng.below(spread), @rng.below(spread))
  Rect(left, top, least + @rng.below(spread), least + @rng.below(spread))
}

fn Maker.scroller(edit self, take children: List<Element>) -> Element {
  @count += 1
  (across, along) = ([0, 1, 4][@rng.below(3)], [0, 1, 4][@rng.below(3)])
  (left, up) = (@rng.below(across + 1), @rng.below(along + 1))
  Element {
    id: "e{@count}",
    role: :group,
    frame: if @rng.below(2) == 0 { @frame(3, 4) } else { @frame(8, 2) },
    scroll: Scroll { left, right: across - left, up, down: along - up },
    children,
  }
}

// Boxes and overlays, which may be on each other or in scrollers.
fn Maker.covers(edit self, count: Int, depth: Int) -> List<Element> {
  var covers = List<Element>()
  for _ in 0..count {
    inner_count = @rng.below(3)
    if depth > 0 and @rng.below(2) == 0 {
      contents = @covers(inner_count + 1, depth - 1)
      covers.push(@scroller(contents))
      continue
    }

    children = if depth > 0 { @covers(inner_count / 2, depth - 1) } else { [] }
    @count += 1
    role = [Role.panel, Role.image, Role.badge, Role.overlay][@rng.below(4)]
    covers.push(Element { id: "e{@count}", role, frame: @frame(1, 7), children })
  }

  covers
}

// A box in `depth` scrollers, with covers inside it and over it at each level.
fn Maker.pile(edit self, depth: Int) -> List<Element> {
  (own_count, count) = (@rng.below(4) / 2, @rng.below(if depth == 0 { 2 } else { 4 }))
  if depth > 0 {
    contents = @pile(depth - 1)
    scroller = @scroller(contents)
    return [scroller] + @covers(count, 2)
  }

  subject = Element {
    id: "subject",
    role: [Role.amount, Role.amount, Role.amount, Role.text, Role.control][@rng.below(5)],
    frame: @frame(1, 6),
    required: @rng.below(2) == 0,
    children: @covers(own_count, 2),
  }

  [subject] + @covers(count, 3)
}

// A list that moves along one axis, far enough to take a small box off another.
fn Maker.list(edit self, take children: List<Element>) -> Element {
  (back, forward) = (@rng.below(3), 1 + @rng.below(3))
  scroll = if @rng.below(2) == 0 {
    Scroll { up: back, down: forward }
  } else {
    Scroll { left: back, right: forward }
  }

  Element { ..@scroller(children), scroll }
}

// Small boxes near the middle, some of which are in lists.
fn Maker.twigs(edit self, count: Int, depth: Int) -> List<Element> {
  var twigs = List<Element>()
  for _ in 0..count {
    if depth > 0 and @rng.below(3) == 0 {
      contents = @twigs(2 * depth + 1, depth - 1)
      twigs.push(@list(contents))
      continue
    }

    @count += 1
    frame = Rect(2 + @rng.below(7), 2 + @rng.below(7), 1 + @rng.below(2), 1 + @rng.below(2))
    role = if @rng.below(8) == 0 { Role.overlay } else { Role.image }
    twigs.push(Element { id: "e{@count}", role, frame })
  }

  twigs
}

// An amount in `depth` lists, with covers that it can mostly get clear of one at a time.
fn Maker.thicket(edit self, depth: Int) -> List<Element> {
  if depth == 0 {
    width = if @rng.below(6) == 0 { 7 } else { 1 + @rng.below(3) }
    frame = Rect(3 + @rng.below(3), 3 + @rng.below(3), width, 1 + @rng.below(3))
    contents = @twigs(8, 1)
    return [Element { id: "subject", role: :amount, frame }, @list(contents)]
  }

  contents = @thicket(depth - 1)
  list = @list(contents)
  [list] + @twigs(5, 2)
}

// A scroller with a panel that slides in from one side, and sometimes a few small boxes.
fn Maker.sheet(edit self) -> Element {
  (start, size, slide, back) = (3 + @rng.below(8), 2 + @rng.below(9), @rng.below(7), @rng.below(2))
  (frame, scroll) = match @rng.below(3) {
    0 => (Rect(0, start, 14, size), Scroll { up: back, down: slide })
    1 => (Rect(0, 10 - start - size, 14, size), Scroll { up: slide, down: back })
    else => (Rect(start, 0, size, 14), Scroll { left: back, right: slide })
  }

  @count += 1
  panel = Element { id: "e{@count}", role: :panel, frame }
  count = @rng.below(2) * @rng.below(5)
  contents = [panel] + @twigs(count, 1)
  Element { ..@scroller(contents), frame: Rect(0, 0, 14, 14), scroll }
}

// A text in `depth` lists, which is often longer than the room that the sheets over it leave.
fn Maker.article(edit self, depth: Int) -> List<Element> {
  var elements: List<Element> = if depth == 0 {
    frame = Rect(1 + @rng.below(4), 1 + @rng.below(4), 1 + @rng.below(8), 1 + @rng.below(8))
    [Element { id: "subject", role: :text, frame }]
  } else {
    contents = @article(depth - 1)
    [@list(contents)]
  }

  if @rng.below(2) == 0 { elements.push(@sheet()) }
  elements
}

// Small controls in `depth` lists.
fn Maker.chips(edit self, depth: Int) -> List<Element> {
  if depth > 0 {
    contents = @chips(depth - 1)
    return [@list(contents)]
  }

  var chips = List<Element>()
  for _ in 0..3 {
    @count += 1
    frame = Rect(1 + @rng.below(7), 1 + @rng.below(7), 1 + @rng.below(4), 1 + @rng.below(4))
    role = if @rng.below(3) == 0 { Role.risky_control } else { Role.control }
    chips.push(Element { id: "e{@count}", role, frame })
  }

  chips
}

pub fn any_screen(seed: Int) -> Screen {
  var maker = Maker { rng: random.new(seed) }, elements = List<Element>()
  middle = Rect(1, 1, 8, 8)
  while maker.count < 8 { elements.push(maker.element(middle, 0)) }
  device = Device {
    name: "tiny",
    width: 10 + maker.rng.below(5),
    height: 10 + maker.rng.below(5),
    density: densities[maker.rng.below(densities.size)],
  }

  Screen { name: "random", device, elements }
}

pub fn any_maze(seed: Int) -> Screen {
  var maker = Maker { rng: random.new(seed) }
  Screen { ..any_screen(seed), elements: maker.maze(1 + seed % 2) }
}

pub fn any_pile(seed: Int) -> Screen {
  var maker = Maker { rng: random.new(seed) }
  Screen { ..any_screen(seed), elements: maker.pile(seed % 3) }
}

pub fn any_thicket(seed: Int) -> Screen {
  var maker = Maker { rng: random.new(seed) }
  Screen { ..any_screen(seed), elements: maker.thicket(seed % 3) }
}

pub fn any_article(seed: Int) -> Screen {
  var maker = Maker { rng: random.new(seed) }
  elements = maker.article(1 + seed % 2)
  Screen { ..any_screen(seed), elements: elements + [maker.sheet()] }
}

// A control that holds lists of others, which often stick out of it. It may be in a list itself.
pub fn any_card(seed: Int) -> Screen {
  var maker = Maker { rng: random.new(seed) }
  children = maker.chips(1 + seed % 2)
  card = Element { id: "card", role: :control, frame: maker.frame(4, 4), children }
  Screen { ..any_screen(seed), elements: [if seed % 3 == 0 { maker.list([card]) } else { card }] }
}

// Gives most elements a tap area, whatever their roles. It may be empty, or miss the frame.
fn Maker.tappable(edit self, elements: [Element]) -> List<Element> {
  var all = copy elements
  for edit element in all {
    element.children = @tappable(element.children)
    if @rng.below(4) == 0 { continue }

    Rect { x, y } = element.frame
    reach = if @rng.below(5) == 0 { 8 } else { 2 }
    (left, top) = (x.start + 1 - @rng.below(reach + 2), y.start + 1 - @rng.below(reach + 2))
    (width, height) = (@rng.below(x.size() + 2 * reach), @rng.below(y.size() + 2 * reach))
    element.tap_area = Rect(left, top, width, height)
  }

  all
}

pub fn with_tap_areas(screen: Screen, seed: Int) -> Screen {
  var maker = Maker { rng: random.new(seed) }
  Screen { ..screen, elements: maker.tappable(screen.elements) }
}

fn as_controls(elements: [Element]) -> List<Element> {
  elements.map(element => Element {
    ..element,
    role: match element.role {
      :image | :amount => Role.control
      :panel => Role.risky_control
      else => element.role
    },
    children: as_controls(element.children),
  })
}

// Controls in nested and separate scrollers.
pub fn any_keypad(seed: Int) -> Screen {
  pile = any_pile(seed)
  Screen { ..pile, elements: as_controls(pile.elements) }
}

// A screen of each sort in turn.
pub fn any_sort(seed: Int) -> Screen {
  match seed % 5 {
    0 => any_screen(seed)
    1 => with_tap_areas(any_screen(seed), seed)
    2 => with_tap_areas(any_keypad(seed), seed)
    3 => any_pile(seed)
    else => any_thicket(seed)
  }
}
