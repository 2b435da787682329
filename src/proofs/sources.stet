// Why each node, layer and required element stands for the right part of the tree.

part of layout

spec fn has_children_pending(stack: [Pending], entry: Int) -> Bool {
  any pending in stack { pending.origin.parent == entry }
}

// `has_right_ends`, with the entries that have children pending left out.
spec fn Layout.has_right_ends_so_far(self, stack: [Pending]) -> Bool {
  require @lists_entries()

  (every index, entry in @sources.nodes {
    has_children_pending(stack, entry) or @is_end(@nodes[index].end, entry)
  })
    and (every index in 1..@layers.size {
      entry = @sources.layers[index]
      has_children_pending(stack, entry) or @is_end(@layers[index].end, entry)
    })
    and every index, entry in @sources.required {
      has_children_pending(stack, entry) or @is_end(@required[index].end, entry)
    }
}

// The scope and the holder are those of the siblings' parent.
spec fn Layout.is_home_of(self, pending: Pending) -> Bool {
  require @lists_entries()

  (scope, parent) = (pending.origin.scope, pending.origin.parent)
  lineage = @outline.lineage(parent)
  scope.window == (@outline.window_in(parent) else nothing)
    and @is_layer_under(scope.layer, lineage)
    and @is_start_of(:overlay, scope.overlay_start, lineage)
    and @is_start_of(:badge, scope.badge_start, lineage)
    and is_nearest(@sources.nodes, pending.holder - 1, lineage, parent)
    and is_nearest(@sources.required, scope.required else -1, lineage, parent)
    and (every layer in 1..@layers.size {
      @sources.layers[layer] != parent or layer == scope.layer
    })
}

// The source at `index`, unless that's -1, is one of the lineage. It's the parent if that's a
// source.
spec fn is_nearest(sources: [Int], index: Int, lineage: [Int], parent: Int) -> Bool {
  (index == -1 or (0 <= index < sources.size and lineage.has(sources[index])))
    and every other, entry in sources { entry != parent or other == index }
}

spec fn Layout.is_traced(self, stack: [Pending]) -> Bool {
  opaque

  @lists_entries()
    and @has_right_holders()
    and @has_right_ends_so_far(stack)
    and every at, pending in stack {
      top <= pending.origin.parent < @outline.entries.size
        and @is_home_of(pending)
        and every ancestor in @outline.lineage(pending.origin.parent) {
          0 <= ancestor <= pending.origin.parent
            and any below in 0..=at { stack[below].origin.parent == ancestor }
        }
    }
}

// The sources, with `entry` for whatever has just been added to the layout.
spec fn Layout.sources_with(self, entry: Int) -> Sources {
  Sources {
    nodes: grown(@sources.nodes, @nodes.size, entry),
    layers: grown(@sources.layers, @layers.size, entry),
    required: grown(@sources.required, @required.size, entry),
    ids: grown(@sources.ids, @ids.size, entry),
  }
}

spec fn grown(sources: [Int], size: Int, entry: Int) -> [Int] {
  if size > sources.size { sources + [entry] } else { sources }
}

spec fn is_one_more(sources: [Int], before: [Int], entry: Int, is_added: Bool) -> Bool {
  sources == if is_added { before + [entry] } else { before }
}

// What `visit` does to a layout, for the last entry of its outline.
spec fn Layout.is_visited(self, before: Layout, siblings: Pending, children: Pending) -> Bool {
  require extends(@outline, before.outline, siblings.origin.parent)

  (index, end) = (before.outline.entries.size, @nodes.size)
  entry = @outline.entries[index]
  (outer, inner) = (siblings.origin.scope, children.origin.scope)
  is_node = entry.element.role.is_drawn and entry.frame() is not none
  is_layer = entry.element.scroll is not none and entry.frame() is not none
  is_required = entry.element.required
  children.origin.parent == index
    and is_one_more(@sources.nodes, before.sources.nodes, index, is_node)
    and is_one_more(@sources.layers, before.sources.layers, index, is_layer)
    and is_one_more(@sources.required, before.sources.required, index, is_required)
    and is_one_more(@sources.ids, before.sources.ids, index, entry.is_named())
    and @ids.size == before.ids.size + Int(entry.is_named())
    and @ids[..before.ids.size] == before.ids
    and (every id in @ids[before.ids.size..] { id == entry.element.id })
    and @nodes.size == before.nodes.size + Int(is_node)
    and @layers.size == before.layers.size + Int(is_layer)
    and @required.size == before.required.size + Int(is_required)
    and identical(@nodes[..before.nodes.size], before.nodes)
    and identical(@layers[..before.layers.size], before.layers)
    and identical(@required[..before.required.size], before.required)
    and inner.window == (entry.inner_window() else nothing)
    and inner.overlay_start
      == (if entry.element.role is :overlay { before.nodes.size } else { outer.overlay_start })
    and inner.badge_start
      == (if entry.element.role is :badge { before.nodes.size } else { outer.badge_start })
    and children.holder == (if is_node { end } else { siblings.holder })
    and inner.layer == (if is_layer { before.layers.size } else { outer.layer })
    and (inner.required else -1)
      == (if is_required { before.required.size } else { outer.required else -1 })
    and (every node in @nodes[before.nodes.size..] {
      node.stands_for(entry)
        and node.layer == outer.layer
        and node.overlay_start == inner.overlay_start
        and node.badge_start == inner.badge_start
        and node.end == end
    })
    and (every layer in @layers[before.layers.size..] {
      layer.stands_for(entry)
        and layer.outer == outer.layer
        and layer.start == end
        and layer.end == end
    })
    and every required in @required[before.required.size..] {
      required.stands_for(entry)
        and required.layer == outer.layer
        and required.start == end
        and required.end == end
    }
}

proof fn listing(
  before: Layout,
  after: Layout,
  below: [Pending],
  siblings: Pending,
  children: Pending,
) {
  require before.is_traced(below + [siblings]), before.outline.is_in_order()
  require extends(after.outline, before.outline, siblings.origin.parent)
  require after.is_visited(before, siblings, children)

  claim after.is_traced(below + [siblings]) and after.lists_entries() and after.is_home_of(children)

  stack = below + [siblings]
  (parent, index) = (siblings.origin.parent, before.outline.entries.size)
  prove identical(stack[below.size], siblings)
  prove before.lists_entries()
    and before.has_right_holders()
    and before.has_right_ends_so_far(stack)
  prove before.is_home_of(siblings) and top <= parent < index
  prove every ancestor in before.outline.lineage(parent) { has_children_pending(stack, ancestor) }
  prove every entry in top..index {
    after.outline.lineage(entry) == before.outline.lineage(entry)
      and after.outline.window_in(entry) == before.outline.window_in(entry)
      and every role: Role {
        after.outline.has_role(entry, role) == before.outline.has_role(entry, role)
      }
  }

  prove after.lists_entries()
  prove every entry in top..index {
    every start: Size {
      every role: Role {
        if before.is_start_of(role, start, before.outline.lineage(entry)) {
          after.is_start_of(role, start, after.outline.lineage(entry))
        }
      }
    }
  }

  prove after.is_start_of(
    :overlay,
    children.origin.scope.overlay_start,
    after.outline.lineage(index),
  )
  prove after.is_start_of(:badge, children.origin.scope.badge_start, after.outline.lineage(index))
  prove after.has_right_holders()
  prove after.has_right_ends_so_far(stack)
  prove every pending in stack { after.is_home_of(pending) }
}

proof fn entering(
  layout: Layout,
  below: [Pending],
  siblings: Pending,
  children: Pending,
  stack: [Pending],
) {
  require layout.is_traced(below + [siblings]), layout.lists_entries(), layout.is_home_of(children)
  require is_pushed_on(stack, below, siblings, children)
  require siblings.origin.parent < children.origin.parent < layout.outline.entries.size
  require layout.outline.lineage(children.origin.parent)
    == layout.outline.lineage(siblings.origin.parent) + [children.origin.parent]

  claim layout.is_traced(stack)

  prove layout.has_right_ends_so_far(stack)
}

// What `finish` does to a layout.
spec fn Layout.is_finished(self, before: Layout, siblings: Pending) -> Bool {
  (scope, end) = (siblings.origin.scope, @nodes.size)
  identical(@outline, before.outline)
    and identical(@sources, before.sources)
    and @ids == before.ids
    and @nodes.size == before.nodes.size
    and @layers.size == before.layers.size
    and @required.size == before.required.size
    and (every index, node in before.nodes {
      identical(
        @nodes[index],
        if index == siblings.holder - 1 { Node { ..node, end } } else { node },
      )
    })
    and (every index, layer in before.layers {
      identical(@layers[index], if index == scope.layer { Layer { ..layer, end } } else { layer })
    })
    and every index, required in before.required {
      identical(
        @required[index],
        if index == (scope.required else -1) { Required { ..required, end } } else { required },
      )
    }
}

proof fn closing(before: Layout, after: Layout, below: [Pending], siblings: Pending) {
  require before.is_traced(below + [siblings]), ends_inside(before.outline, siblings.origin.parent)
  require after.is_finished(before, siblings)

  claim after.is_traced(below)

  stack = below + [siblings]
  parent = siblings.origin.parent
  prove before.lists_entries()
    and before.has_right_holders()
    and before.has_right_ends_so_far(stack)
  prove before.is_home_of(siblings)
  prove every ancestor in before.outline.lineage(parent) {
    ancestor == parent or has_children_pending(below, ancestor)
  }

  prove parent == top or after.is_end(after.nodes.size, parent)
  prove after.has_right_ends_so_far(below)
}
