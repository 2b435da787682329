// What's true of a layout while it's being made.

part of layout

// A layer is open while some of its siblings are pending, and until then its end may be too small.
spec fn is_open(stack: [Pending], layer: Int) -> Bool {
  any pending in stack { pending.origin.scope.layer == layer }
}

// The pending siblings' layers lead from the display inward, with none left out.
spec fn Layout.leads_inward(self, scopes: [Scope], stack: [Pending]) -> Bool {
  every at, pending in stack {
    scope = pending.origin.scope
    scopes.get(pending.scope) == scope
      and pending.holder <= @nodes.size
      and @has_scope(scope)
      and (every below in 0..at { stack[below].origin.scope.layer <= scope.layer })
      and if at == 0 {
        scope.layer == display
      } else {
        below = stack[at - 1].origin.scope.layer
        below == scope.layer or below == @layers[scope.layer].outer
      }
  }
}

spec fn Layout.has_scope(self, scope: Scope) -> Bool {
  scope.layer < @layers.size
    and (not scope.window.has_pixels() or @layers[scope.layer].window().contains(scope.window))
    and (scope.required else -1) < @required.size
}

// `is_valid`, with the ends of the open layers left out.
spec fn Layout.is_valid_so_far(self, stack: [Pending]) -> Bool {
  @layers.size > 0
    and @layers[display].start == 0
    and (is_open(stack, display) or @layers[display].end == @nodes.size)
    and (every index, layer in @layers {
      layer.start <= layer.end <= @nodes.size
        and (index == display or @is_layer_valid_so_far(stack, index))
    })
    and (every index in 0..@nodes.size { @is_node_valid_so_far(stack, index) })
    and (every required in @required { @is_required_valid(required) })
    and every pending in stack {
      every later in pending.origin.scope.layer + 1..@layers.size {
        @layers[later].outer >= pending.origin.scope.layer
      }
    }
}

spec fn Layout.is_layer_valid_so_far(self, stack: [Pending], index: Int) -> Bool {
  require 0 < index < @layers.size

  layer = @layers[index]
  layer.outer < index
    and @layers[layer.outer].start <= layer.start
    and (is_open(stack, layer.outer)
      or (not is_open(stack, index) and layer.end <= @layers[layer.outer].end))
    and layer.viewport.has_pixels()
    and @layers[layer.outer].window().contains(layer.viewport)
    and every between in layer.outer + 1..index {
      not is_open(stack, between)
        and @layers[between].end <= layer.start
        and @layers[between].outer >= layer.outer
    }
}

spec fn Layout.is_node_valid_so_far(self, stack: [Pending], index: Int) -> Bool {
  require 0 <= index < @nodes.size

  node = @nodes[index]
  node.layer < @layers.size
    and @layers[node.layer].start <= index
    and (is_open(stack, node.layer) or index < @layers[node.layer].end)
    and node.frame.has_pixels()
    and node.tap.contains(node.frame)
    and @layers[node.layer].window().contains(node.tap)
    and every later in node.layer + 1..@layers.size {
      index < @layers[later].start or (not is_open(stack, later) and @layers[later].end <= index)
    }
}

spec fn Layout.is_growing(self, scopes: [Scope], stack: [Pending]) -> Bool {
  opaque

  @leads_inward(scopes, stack) and @is_valid_so_far(stack)
}

// The children can go on the stack above their parent's siblings.
spec fn Layout.can_follow(self, scopes: [Scope], children: Pending, siblings: Pending) -> Bool {
  (scope, outer) = (children.origin.scope, siblings.origin.scope.layer)
  scopes.get(children.scope) == scope
    and children.holder <= @nodes.size
    and @has_scope(scope)
    and (scope.layer == outer
      or (scope.layer == @layers.size - 1
        and @layers[scope.layer].outer == outer
        and @layers[scope.layer].start == @nodes.size
        and outer < scope.layer))
}

// An element adds at most a node and a layer to its siblings' layer, and both are in its window.
proof fn growing(
  before: Layout,
  after: Layout,
  scopes: [Scope],
  below: [Pending],
  siblings: Pending,
) {
  spec stack = below + [siblings]
  spec outer = siblings.origin.scope.layer

  require before.is_growing(scopes, stack), outer < before.layers.size
  require before.nodes.size <= after.nodes.size <= before.nodes.size + 1
  require before.layers.size <= after.layers.size <= before.layers.size + 1
  require identical(after.nodes[..before.nodes.size], before.nodes)
  require identical(after.layers[..before.layers.size], before.layers)
  require every node in after.nodes[before.nodes.size..] {
    node.layer == outer
      and node.frame.has_pixels()
      and node.tap.contains(node.frame)
      and before.layers[outer].window().contains(node.tap)
  }

  require every layer in after.layers[before.layers.size..] {
    layer.outer == outer
      and layer.start == after.nodes.size
      and layer.end == after.nodes.size
      and layer.viewport.has_pixels()
      and before.layers[outer].window().contains(layer.viewport)
  }

  require every required in after.required { after.is_required_valid(required) }

  claim after.is_valid_so_far(stack)
}

proof fn descending(
  layout: Layout,
  scopes: [Scope],
  below: [Pending],
  siblings: Pending,
  children: Pending,
  stack: [Pending],
) {
  require layout.is_growing(scopes, below + [siblings]),
    layout.can_follow(scopes, children, siblings)
  require is_pushed_on(stack, below, siblings, children)

  claim layout.is_growing(scopes, stack)

  before = below + [siblings]
  prove every layer in 0..layout.layers.size {
    is_open(stack, layer) == (is_open(before, layer) or layer == children.origin.scope.layer)
  }
}

// The rest of the siblings are on the stack, with the children above them.
spec fn is_pushed_on(
  stack: [Pending],
  below: [Pending],
  siblings: Pending,
  children: Pending,
) -> Bool {
  stack.size > below.size + 1
    and identical(stack[..below.size], below)
    and stack[below.size].is_like(siblings)
    and every at in below.size + 1..stack.size { stack[at].is_like(children) }
}

proof fn splitting(elements: [Element], index: Int) {
  require 0 <= index < elements.size

  spec children = elements[index].children

  claim work(elements) >= 1 + children.size + work(children) + work(elements[index + 1..])
}

// The steps that it takes to list the elements, at most.
spec fn work(elements: [Element]) -> Int {
  claim result >= 0

  elements.sum(element => 1 + element.children.size + work(element.children))
}

spec fn pending_work(stack: [Pending]) -> Int {
  stack.size + stack.sum(pending => work(pending.elements))
}

spec fn Pending.is_like(self, other: Pending) -> Bool {
  @scope == other.scope
    and @holder == other.holder
    and @origin.scope == other.origin.scope
    and @origin.parent == other.origin.parent
}

// The siblings are on top of the stack, in one piece or several.
spec fn is_pushed(stack: [Pending], before: [Pending], siblings: Pending) -> Bool {
  stack.size > before.size
    and identical(stack[..before.size], before)
    and (every at in before.size..stack.size { stack[at].is_like(siblings) })
    and pending_work(stack)
      <= pending_work(before) + max(siblings.elements.size, 1) + work(siblings.elements)
}
