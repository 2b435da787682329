// What a layout has to say about its screen's tree.

part of layout

// The outline's entry for each node, layer, required element and id. The display's is `top`.
pub spec data Sources {
  nodes: List<Int> = [],
  layers: List<Int> = [top],
  required: List<Int> = [],
  ids: List<Int> = [],
}

// The layout is exactly that of the screen's tree.
pub spec fn Layout.is_of(self, screen: Screen) -> Bool {
  identical(@outline.screen, screen)
    and @outline.is_whole()
    and @lists_entries()
    and @has_right_holders()
    and @has_right_ends()
}

pub spec fn is_rising(entries: [Int]) -> Bool {
  every later, entry in entries {
    every earlier in 0..later { entries[earlier] < entry }
  }
}

// The lists have the entries that belong there, each once and in order, and as they're clipped.
pub spec fn Layout.lists_entries(self) -> Bool {
  entries = @outline.entries
  @sources.nodes.size == @nodes.size
    and @sources.layers.size == @layers.size
    and @sources.required.size == @required.size
    and @sources.ids.size == @ids.size
    and is_rising(@sources.ids)
    and is_rising(@sources.nodes)
    and is_rising(@sources.layers)
    and is_rising(@sources.required)
    and @layers.size > 0
    and @sources.layers[display] == top
    and @layers[display].viewport == @outline.window_in(top)
    and @layers[display].scroll == Scroll {}
    and (every index, entry in @sources.nodes {
      0 <= entry < entries.size and @nodes[index].stands_for(entries[entry])
    })
    and (every index in 1..@layers.size {
      entry = @sources.layers[index]
      0 <= entry < entries.size and @layers[index].stands_for(entries[entry])
    })
    and (every index, entry in @sources.required {
      0 <= entry < entries.size and @required[index].stands_for(entries[entry])
    })
    and (every index, entry in @sources.ids {
      0 <= entry < entries.size
        and entries[entry].is_named()
        and @ids[index] == entries[entry].element.id
    })
    and every index, entry in entries {
      (element, shows) = (entry.element, entry.frame() is not none)
      (not (element.role.is_drawn and shows) or @sources.nodes.has(index))
        and (not (element.scroll is not none and shows) or @sources.layers.has(index))
        and (not element.required or @sources.required.has(index))
        and (not entry.is_named() or @sources.ids.has(index))
    }
}

spec fn Node.stands_for(self, entry: Entry) -> Bool {
  identical(@element, entry.element)
    and @element.role.is_drawn
    and entry.frame() == @frame
    and entry.tap() == @tap
}

spec fn Layer.stands_for(self, entry: Entry) -> Bool {
  entry.element.scroll == @scroll and entry.frame() == @viewport
}

spec fn Required.stands_for(self, entry: Entry) -> Bool {
  identical(@element, entry.element)
    and @element.required
    and @is_clipped == (entry.frame() != @element.frame)
}

// Each is in the layer of its nearest ancestor that scrolls, and a node knows its nearest overlay
// and badge.
pub spec fn Layout.has_right_holders(self) -> Bool {
  require @lists_entries()

  entries = @outline.entries
  (every index, entry in @sources.nodes {
    @is_layer_under(@nodes[index].layer, entries[entry].ancestors)
      and @is_start_of(:overlay, @nodes[index].overlay_start, @outline.lineage(entry))
      and @is_start_of(:badge, @nodes[index].badge_start, @outline.lineage(entry))
  })
    and (every index in 1..@layers.size {
      entry = @sources.layers[index]
      @is_layer_under(@layers[index].outer, entries[entry].ancestors)
        and @layers[index].start <= @nodes.size
        and every node, its in @sources.nodes { (node < @layers[index].start) == (its <= entry) }
    })
    and every index, entry in @sources.required {
      @is_layer_under(@required[index].layer, entries[entry].ancestors)
        and @required[index].start <= @nodes.size
        and every node, its in @sources.nodes { (node < @required[index].start) == (its <= entry) }
    }
}

spec fn Layout.is_layer_under(self, layer: Int, ancestors: [Int]) -> Bool {
  0 <= layer < @sources.layers.size
    and (layer == display or ancestors.has(@sources.layers[layer]))
    and every later in layer + 1..@sources.layers.size { not ancestors.has(@sources.layers[later]) }
}

// The nodes before `start` are those that are drawn before some entry of the lineage with this
// role.
spec fn Layout.is_start_of(self, role: Role, start: Int, lineage: [Int]) -> Bool {
  start <= @sources.nodes.size and every node, its in @sources.nodes {
    (node < start) == any entry in lineage { its < entry and @outline.has_role(entry, role) }
  }
}

pub spec fn Layout.has_right_ends(self) -> Bool {
  require @lists_entries()

  (every index, entry in @sources.nodes { @is_end(@nodes[index].end, entry) })
    and (every index in 1..@layers.size { @is_end(@layers[index].end, @sources.layers[index]) })
    and every index, entry in @sources.required { @is_end(@required[index].end, entry) }
}

// The nodes from `end` on are those that are drawn after an entry, and aren't its descendants.
spec fn Layout.is_end(self, end: Int, entry: Int) -> Bool {
  end <= @sources.nodes.size and every node, its in @sources.nodes {
    (node >= end) == (its > entry and not @outline.holds(entry, its))
  }
}

// A layer that has a node has its descendants too.
pub proof fn Layout.ends_in_its_layer(self, node: Int, layer: Int) {
  require @is_valid(), @is_of(@outline.screen)
  require 0 <= node < @nodes.size, 0 <= layer < @layers.size

  claim not @layers[layer].has(node) or @nodes[node].end <= @layers[layer].end

  (sources, end) = (@sources, @layers[layer].end)
  if layer != display and @layers[layer].has(node) and end < @nodes.size {
    outline.holding_chains(@outline, sources.layers[layer], sources.nodes[node], sources.nodes[end])
  }
}
