// What a screen's tree means, for claims to use: the order that its elements are drawn in, which of
// them hold which, and what's clipped away.

import ./geometry { Rect }
import ./screen { Element, Role, Screen }

// The parent of the screen's own elements.
pub const top = -1

// An element, by its parent's entry and its position among that parent's children. `window` is all
// that its ancestors can ever show.
pub spec data Entry {
  element: Element,
  parent: Int,
  position: Int,
  ancestors: List<Int>,
  window: Rect?,
}

// The part of the element's frame that some scroll position shows. The rest is clipped away.
pub spec fn Entry.frame(self) -> Rect? { @element.frame.intersection(try @window) }

// The same of the tap area. There's none if the frame is all clipped away.
pub spec fn Entry.tap(self) -> Rect? {
  if @frame() is none { none } else { @element.whole_tap_area().intersection(try @window) }
}

// Whether a finding could name it.
pub spec fn Entry.is_named(self) -> Bool { @element.role.is_drawn or @element.required }

pub spec fn Entry.inner_window(self) -> Rect? {
  scroll = @element.scroll else return if @element.clips { @frame() } else { @window }
  viewport = try @frame()
  Rect {
    x: viewport.x.widened(scroll.left, scroll.right),
    y: viewport.y.widened(scroll.up, scroll.down),
  }
}

pub spec data Outline { screen: Screen, entries: List<Entry> = [] }

pub spec fn Outline.children(self, parent: Int) -> [Element] {
  if 0 <= parent < @entries.size { @entries[parent].element.children } else { @screen.elements }
}

pub spec fn Outline.child(self, parent: Int, position: Int) -> Entry {
  require top <= parent < @entries.size, 0 <= position < @children(parent).size

  Entry {
    element: @children(parent)[position],
    parent,
    position,
    ancestors: @lineage(parent),
    window: @window_in(parent),
  }
}

// An entry and its ancestors.
pub spec fn Outline.lineage(self, entry: Int) -> [Int] {
  if 0 <= entry < @entries.size { @entries[entry].ancestors + [entry] } else { [] }
}

pub spec fn Outline.window_in(self, parent: Int) -> Rect? {
  if 0 <= parent < @entries.size { return @entries[parent].inner_window() }
  Rect(0, 0, @screen.device.width, @screen.device.height)
}

pub spec fn Outline.holds(self, ancestor: Int, entry: Int) -> Bool {
  0 <= entry < @entries.size and @entries[entry].ancestors.has(ancestor)
}

pub spec fn Outline.has_role(self, entry: Int, role: Role) -> Bool {
  0 <= entry < @entries.size and @entries[entry].element.role == role
}

// Of two siblings, the one with the higher z is on top, or else the later one.
pub spec fn is_beneath(siblings: [Element], lower: Int, upper: Int) -> Bool {
  0 <= lower < siblings.size
    and 0 <= upper < siblings.size
    and (siblings[lower].z < siblings[upper].z
      or (siblings[lower].z == siblings[upper].z and lower < upper))
}

// Each entry is a child of an earlier one. Between the two come just the siblings that are beneath
// it, and their descendants.
pub spec fn Outline.is_in_order(self) -> Bool {
  every index, entry in @entries {
    top <= entry.parent < index
      and 0 <= entry.position < @children(entry.parent).size
      and identical(entry, @child(entry.parent, entry.position))
      and (every ancestor in entry.ancestors { 0 <= ancestor <= entry.parent })
      and every between in entry.parent + 1..index {
        other = @entries[between]
        (entry.parent == top or @holds(entry.parent, between))
          and (other.parent != entry.parent
            or is_beneath(@children(entry.parent), other.position, entry.position))
      }
  }
}

// An element holds whatever its descendants do.
pub proof fn holding_chains(outline: Outline, outer: Int, middle: Int, inner: Int) {
  require outline.is_in_order(), 0 <= inner < outline.entries.size
  decreases inner

  claim if outline.holds(outer, middle) and outline.holds(middle, inner) {
    outline.holds(outer, inner)
  }

  parent = outline.entries[inner].parent
  if parent != top { holding_chains(outline, outer, middle, parent) }
}

pub spec fn Outline.has_child(self, parent: Int, position: Int) -> Bool {
  any entry in @entries { entry.parent == parent and entry.position == position }
}

// No two elements that a finding could name have the same id.
pub spec fn Outline.has_distinct_ids(self) -> Bool {
  every later, entry in @entries {
    every earlier in 0..later {
      other = @entries[earlier]
      not (entry.is_named() and other.is_named() and entry.element.id == other.element.id)
    }
  }
}

// The entries are all the screen's elements, each once, from the bottom of the stack to the top.
pub spec fn Outline.is_whole(self) -> Bool {
  @is_in_order() and every parent in top..@entries.size {
    every position in 0..@children(parent).size { @has_child(parent, position) }
  }
}
