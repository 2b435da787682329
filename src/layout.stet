// Flattens a screen's tree into the order that it's drawn in, and clips each element.

part meaning, proofs/layout, proofs/sources, proofs/pending

import ./boxes { Boxes, Edges }
import ./geometry { Rect }
import ./outline { Entry, Outline, is_beneath, top }
import ./screen { Element, Role, Screen, Scroll }

// An element that's drawn, and isn't all clipped away. Nodes are listed from the bottom of the
// stack to the top, so a node's descendants come straight after it.
pub data Node {
  element: read Element,
  // The part of the element's frame that some scroll position shows.
  frame: Rect,
  // The same of the tap area.
  tap: Rect,
  layer: Size,
  // The first node in the nearest overlay, which may be this one, or 0 if there's no overlay.
  overlay_start: Size,
  // The same for the nearest badge.
  badge_start: Size,
  // One past the last descendant.
  end: Size,
}

// Wrong taps go by a node's tap area, and all else by its frame.
pub type Area = frame | tap

pub inline fn Node.rect(self, area: Area) -> Rect {
  if area is :tap { @tap } else { @frame }
}

// The display, or the contents of a scroller. It has the nodes from `start` up to `end`, some of
// which may be in layers inside it.
pub data Layer { viewport: Rect, scroll: Scroll, outer: Size, start: Size, end: Size }

pub spec fn Layer.has(self, node: Int) -> Bool { @start <= node < @end }

// The part of the contents that can be brought into the viewport.
pub fn Layer.window(self) -> Rect { scrolled_window(@viewport, @scroll) }

// The display is the first layer, and the rest are in drawing order.
pub const display = 0

// A required element, which needn't be a node. Its descendants are the nodes from `start` up to
// `end`.
pub data Required { element: read Element, is_clipped: Bool, layer: Size, start: Size, end: Size }

pub data Layout {
  nodes: List<Node> = [],
  layers: List<Layer> = [],
  required: List<Required> = [],
  // The ids that a finding could name, in drawing order.
  ids: List<Str> = [],
  outline: ProofOnly<Outline>,
  sources: ProofOnly<Sources> = proof_only(Sources {}),
}

// The layers nest, and each node is in the innermost one that has it, where scrolling can show it.
pub spec fn Layout.is_valid(self) -> Bool {
  are_nested(@layers, @nodes.size)
    and (every index, node in @nodes {
      node.layer < @layers.size
        and @layers[node.layer].has(index)
        and (every later in node.layer + 1..@layers.size { not @layers[later].has(index) })
        and node.frame.has_pixels()
        and node.tap.contains(node.frame)
        and @layers[node.layer].window().contains(node.tap)
    })
    and every required in @required { @is_required_valid(required) }
}

pub spec fn are_nested(layers: [Layer], node_count: Int) -> Bool {
  layers.size > 0
    and layers[display].start == 0
    and layers[display].end == node_count
    and every index in 1..layers.size {
      layer = layers[index]
      layer.outer < index
        and layers[layer.outer].start <= layer.start <= layer.end <= layers[layer.outer].end
        and layer.end <= node_count
        and layer.viewport.has_pixels()
        and layers[layer.outer].window().contains(layer.viewport)
        and every between in layer.outer + 1..index {
          layers[between].end <= layer.start and layers[between].outer >= layer.outer
        }
    }
}

spec fn Layout.is_required_valid(self, required: Required) -> Bool {
  required.layer < @layers.size
    and required.end <= @nodes.size
    and (required.is_clipped or required.element.frame.has_pixels())
}

pub spec fn Layout.has_nodes(self, nodes: [Size]) -> Bool {
  every node in nodes { node < @nodes.size }
}

pub spec fn Layout.has_boxes(self, area: Area, all: Boxes) -> Bool {
  all.blocks.size == @nodes.size.ceil_div(boxes.lanes)
    and every index, node in @nodes { all.box(index) == Edges(node.rect(area)) }
}

pub simd fn Layout.boxes_of(self, area: Area) -> Boxes {
  claim @has_boxes(area, result)

  // Asking each node for its `rect` would test the area inside the loop, which is slower.
  var all = Boxes()
  match area {
    :frame => all.fill(@nodes, node => Edges(node.frame))
    :tap => all.fill(@nodes, node => Edges(node.tap))
  }

  all
}

// What an element's ancestors do to it. Most elements pass their own scope on to their children.
type Scope {
  // All that the ancestors can ever show, which may be nothing.
  window: Rect,
  layer: Size,
  overlay_start: Size,
  badge_start: Size,
  // The nearest ancestor that's required.
  required: Size?,
}

const nothing = Rect(0, 0, 0, 0)

// Siblings that are yet to be listed. `holder` is their nearest ancestor that's a node, counting
// from 1, or 0 if there's none.
type Pending { elements: [Element], scope: Size, holder: Size, origin: ProofOnly<Origin> }

pub fn flatten(screen: Screen) -> Layout {
  claim result.is_valid() and result.is_of(screen)

  var layout = Layout { outline: proof_only(Outline { screen }) }
  var scopes = List<Scope>(), stack = List<Pending>()
  drawn_count = fetch(screen.elements)
  layout.nodes.reserve(drawn_count)
  layout.ids.reserve(drawn_count)

  viewport = Rect(0, 0, screen.device.width, screen.device.height)
  layout.layers.push(Layer { viewport, scroll: Scroll {}, outer: display, start: 0, end: 0 })
  scopes.push(Scope {
    window: viewport,
    layer: display,
    overlay_start: 0,
    badge_start: 0,
    required: none,
  })

  push_siblings(edit stack, Pending {
    elements: screen.elements,
    scope: 0,
    holder: 0,
    origin: proof_only(Origin { scope: scopes[0], parent: top, first: 0 }),
  })

  while stack.pop() is some(siblings) {
    invariant layout.is_growing(scopes, stack) and layout.is_traced(stack)
    invariant identical(layout.outline.screen, screen) and is_walking(stack, layout.outline)
    decreases pending_work(stack)

    layout.add(siblings, edit scopes, edit stack)
  }

  layout
}

// Brings a tree into the cache, and returns how many of its elements are drawn. Going depth first
// waits for each list of children in turn, but a level at a time, many can be on their way at once.
// The count only says how much room to reserve, so it may wrap.
fn fetch(roots: [Element]) -> u32 {
  var queue = List<[Element]>(), at = 0, drawn_count: u32 = 0
  queue.push(roots)
  while at < queue.size {
    decreases queue[at..].sum(elements => 1 + work(elements))

    spec later = queue[at + 1..].sum(elements => 1 + work(elements))
    siblings = queue[at]
    for index, element in siblings {
      invariant queue[at + 1..].sum(elements => 1 + work(elements))
        <= later + work(siblings[..index])

      // Reading an element's role and children doesn't bring in the rest of it.
      siblings.prefetch(index + 2)
      drawn_count +%= u32(Int(element.role.is_drawn))
      if element.children.is_empty() { continue }

      queue.push(element.children)
      element.children.prefetch(0)
      element.children.prefetch(1)
    }

    at += 1
  }

  drawn_count
}

// Lists the siblings as far as the first that has children, and leaves the rest on the stack.
inline fn Layout.add(
  edit self,
  take siblings: Pending,
  edit scopes: List<Scope>,
  edit stack: List<Pending>,
) {
  spec open = old stack + [old siblings]

  proved require @is_growing(scopes, stack + [siblings])
  proved require is_walking(stack + [siblings], @outline), @is_traced(stack + [siblings])

  claim @is_growing(scopes, stack) and @is_traced(stack)
  claim identical(@outline.screen, old @outline.screen) and is_walking(stack, @outline)
  claim pending_work(stack) < pending_work(open)

  for index, element in siblings.elements {
    invariant identical(stack, old stack)
    invariant @is_growing(scopes, open) and @is_traced(open)
    invariant identical(@outline.screen, old @outline.screen)
    invariant is_walking(stack + [siblings.without(index)], @outline)

    spec (outline, below, current) = (@outline, stack, siblings.without(index))
    children = @visit(element, proof_only(current), siblings, edit scopes, proof_only(stack))
    if not element.children.is_empty() {
      stack.push(Pending {
        ..siblings,
        elements: siblings.elements[index + 1..],
        origin: proof_only(siblings.without(index + 1).origin),
      })

      push_siblings(edit stack, children)
      proof {
        visiting(outline, below, current, stack)
        descending(self, scopes, below, siblings, children, stack)
        entering(self, below, siblings, children, stack)
        splitting(siblings.elements, index)
      }

      return
    }

    proof visiting(outline, below, current, below + [siblings.without(index + 1)])
  }

  proof finishing(@outline, stack, siblings.without(siblings.elements.size))
  @finish(siblings, scopes, proof_only(stack))
}

// Lists one of the siblings, and returns its children.
inline fn Layout.visit(
  edit self,
  take element: read Element,
  current: ProofOnly<Pending>,
  siblings: Pending,
  edit scopes: List<Scope>,
  stack: ProofOnly<List<Pending>>,
) -> Pending {
  from element

  proved require @is_growing(scopes, stack + [siblings]), @is_traced(stack + [siblings])
  proved require is_walking(stack + [current], @outline), current.is_like(siblings)
  proved require current.elements.size > 0 and identical(element, current.elements[0])

  claim @is_growing(scopes, stack + [siblings]) and @can_follow(scopes, result, siblings)
  claim @is_traced(stack + [siblings]) and @lists_entries() and @is_home_of(result)
  claim @outline.lineage(result.origin.parent)
    == (old @outline).lineage(siblings.origin.parent) + [result.origin.parent]
  claim @outline.lineage(siblings.origin.parent) == (old @outline).lineage(siblings.origin.parent)
  claim @outline.entries.size == old @outline.entries.size + 1
  claim identical(@outline, with_first(old @outline, current))
  claim identical(result.elements, element.children)
  claim result.origin.parent == old @outline.entries.size and result.origin.first == 0

  spec before = self
  var holder = siblings.holder, scope = siblings.scope
  start = @nodes.size
  if element.role.is_drawn {
    @add_id(element.id)
    outer = scopes[scope]
    if element.frame.intersection(outer.window) is some(frame)
        and element.whole_tap_area().intersection(outer.window) is some(tap) {
      prove tap.contains(frame) and @layers[outer.layer].window().contains(tap)
      overlay_start = if element.role is :overlay { start } else { outer.overlay_start }
      badge_start = if element.role is :badge { start } else { outer.badge_start }
      @nodes.push(Node {
        element,
        frame,
        tap,
        layer: outer.layer,
        overlay_start,
        badge_start,
        end: start + 1,
      })

      holder = start + 1
    }
  }

  is_meant_to_cover = element.role is :overlay | :badge
  if element.clips | element.required | (element.scroll is not none) | is_meant_to_cover {
    scope = scopes.size
    scopes.push(@open_scope(element, start, scopes[siblings.scope]))
  }

  spec origin = Origin { scope: scopes[scope], parent: @outline.entries.size, first: 0 }
  @sources = proof_only(@sources_with(origin.parent))
  @outline = proof_only(with_first(@outline, current))
  children = Pending { elements: element.children, scope, holder, origin: proof_only(origin) }
  proof {
    next_entry(before.outline, stack, current)
    listing(before, self, stack, siblings, children)
    growing(before, self, old scopes, stack, siblings)
  }

  children
}

// An ancestor's own children are the last to finish, so they have the last word on its end.
inline fn Layout.finish(
  edit self,
  siblings: Pending,
  scopes: [Scope],
  stack: ProofOnly<List<Pending>>,
) {
  proved require @is_growing(scopes, stack + [siblings]), @is_traced(stack + [siblings])
  proved require ends_inside(@outline, siblings.origin.parent)

  claim @is_growing(scopes, stack) and @is_traced(stack) and identical(@outline, old @outline)

  spec before = self

  (scope, end) = (scopes[siblings.scope], @nodes.size)
  @layers[scope.layer].end = end
  if scope.required is some(required) { @required[required].end = end }
  if siblings.holder > 0 { @nodes[siblings.holder - 1].end = end }
  proof closing(before, self, stack, siblings)
}

// The id's bytes can come from memory while the rest of the tree is listed.
inline fn Layout.add_id(edit self, take id: Str) {
  id.bytes.prefetch(0)
  id.bytes.prefetch(id.size - 1)
  @ids.push(id)
}

inline fn push_siblings(edit stack: List<Pending>, take siblings: Pending) {
  proved require siblings.origin.first == 0

  claim is_pushed(stack, old stack, siblings)
  claim has_children(stack, old stack.size, siblings.origin.parent, siblings.elements)

  elements = siblings.elements
  for index in 1..elements.size {
    invariant every upper in 0..min(index, elements.size) {
      every lower in 0..upper { elements[lower].z <= elements[upper].z }
    }

    if elements[index - 1].z > elements[index].z { return push_by_z(edit stack, siblings) }
  }

  stack.push(siblings)
}

// Pushes the topmost sibling first, so that it's the last to be popped.
fn push_by_z(edit stack: List<Pending>, take siblings: Pending) {
  require siblings.elements.size > 0
  proved require siblings.origin.first == 0

  claim is_pushed(stack, old stack, siblings)
  claim has_children(stack, old stack.size, siblings.origin.parent, siblings.elements)

  spec count = siblings.elements.size
  first = stack.size
  for index in reverse 0..siblings.elements.size {
    invariant stack.size == first + count - index and identical(stack[..first], old stack)

    // Each sibling gets a piece of its own, starting with the last.
    invariant every at, pending in stack[first..] {
      identical(pending, siblings.only(count - 1 - at))
    }

    invariant stack[first..].sum(pending => work(pending.elements))
      == work(siblings.elements[index..])

    stack.push(Pending {
      ..siblings,
      elements: siblings.elements[index..index + 1],
      origin: proof_only(siblings.only(index).origin),
    })
  }

  spec unsorted = stack[first..]
  stack[first..].sort_with((a, b) => a.lowest_z() > b.lowest_z())
  proof sorting(siblings, unsorted, stack[first..])
  proof stacking(siblings, old stack, stack[first..])
}

// The siblings are in order, so the first is the lowest.
fn Pending.lowest_z(self) -> Int { @elements.first()?.z else Int.max_value() }

// Notes an element that's required or scrolls, and returns the scope of its children. `start` is
// where its nodes start, including its own.
fn Layout.open_scope(edit self, take element: read Element, start: Size, outer: Scope) -> Scope {
  var scope = outer
  shown = element.frame.intersection(outer.window)
  end = @nodes.size
  if element.role is :overlay { scope.overlay_start = start }
  if element.role is :badge { scope.badge_start = start }
  if element.required {
    if not element.role.is_drawn { @add_id(element.id) }
    scope.required = @required.size
    @required.push(Required {
      element,
      is_clipped: shown != element.frame,
      layer: outer.layer,
      start: end,
      end,
    })
  }

  if element.clips or element.scroll is not none { scope.window = shown else nothing }
  if element.scroll is some(scroll) and shown is some(viewport) {
    scope.window = scrolled_window(viewport, scroll)
    scope.layer = @layers.size
    @layers.push(Layer { viewport, scroll, outer: outer.layer, start: end, end })
  }

  scope
}

// The part of a scroller's contents that can be brought into its viewport.
pub fn scrolled_window(viewport: Rect, scroll: Scroll) -> Rect {
  Rect {
    x: viewport.x.widened(scroll.left, scroll.right),
    y: viewport.y.widened(scroll.up, scroll.down),
  }
}
