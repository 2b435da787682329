// Why the stack of pending siblings visits each element once, in drawing order.

part of layout

// Where some pending siblings come from: their parent's entry and the first one's position there.
// `scope` is the one that they have the index of.
spec data Origin { scope: Scope, parent: Int, first: Int }

spec fn Pending.has(self, parent: Int, position: Int) -> Bool {
  @origin.parent == parent and @origin.first <= position < @origin.first + @elements.size
}

// The siblings are a run of their parent's children, and the first is the lowest.
spec fn Pending.is_run_of(self, children: [Element]) -> Bool {
  (first, end) = (@origin.first, @origin.first + @elements.size)
  0 <= first
    and end <= children.size
    and identical(@elements, children[first..end])
    and every upper in first..end {
      every lower in first..upper { children[lower].z <= children[upper].z }
    }
}

// The siblings that are nearer the top of the stack are drawn first.
spec fn Pending.comes_before(self, other: Pending, children: [Element]) -> Bool {
  every lower in @origin.first..@origin.first + @elements.size {
    every upper in other.origin.first..other.origin.first + other.elements.size {
      is_beneath(children, lower, upper)
    }
  }
}

spec fn is_pending(stack: [Pending], parent: Int, position: Int) -> Bool {
  any pending in stack { pending.has(parent, position) }
}

// The stack has the siblings in order, and they all come after the entries so far.
spec fn follows(stack: [Pending], outline: Outline) -> Bool {
  every at, pending in stack {
    parent = pending.origin.parent
    children = outline.children(parent)
    top <= parent < outline.entries.size
      and pending.is_run_of(children)
      and (every below in 0..at {
        stack[below].origin.parent < parent
          or (stack[below].origin.parent == parent and pending.comes_before(stack[below], children))
      })
      and every later in parent + 1..outline.entries.size {
        entry = outline.entries[later]
        (parent == top or outline.holds(parent, later)) and every position in 0..children.size {
          if entry.parent == parent and pending.has(parent, position) {
            is_beneath(children, entry.position, position)
          }
        }
      }
  }
}

spec fn loses_nothing(stack: [Pending], outline: Outline) -> Bool {
  every parent in top..outline.entries.size {
    every position in 0..outline.children(parent).size {
      outline.has_child(parent, position) or is_pending(stack, parent, position)
    }
  }
}

spec fn is_walking(stack: [Pending], outline: Outline) -> Bool {
  opaque
  outline.is_in_order() and follows(stack, outline) and loses_nothing(stack, outline)
}

// All of a parent's children are on top of the stack from `base` on, in one piece or several.
spec fn has_children(stack: [Pending], base: Int, parent: Int, children: [Element]) -> Bool {
  0 <= base
    and (every at in base..stack.size {
      stack[at].origin.parent == parent
        and stack[at].is_run_of(children)
        and every below in base..at { stack[at].comes_before(stack[below], children) }
    })
    and every position in 0..children.size {
      any at in base..stack.size { stack[at].has(parent, position) }
    }
}

spec fn Pending.without(self, count: Int) -> Pending {
  require 0 <= count <= @elements.size

  Pending {
    ..self,
    elements: @elements[count..],
    origin: proof_only(Origin { ..@origin, first: @origin.first + count }),
  }
}

spec fn Pending.only(self, index: Int) -> Pending {
  require 0 <= index < @elements.size

  Pending { ..@without(index), elements: @elements[index..index + 1] }
}

spec fn with_first(outline: Outline, pending: Pending) -> Outline {
  (parent, position) = (pending.origin.parent, pending.origin.first)
  if not (top <= parent < outline.entries.size and 0 <= position < outline.children(parent).size) {
    return outline
  }

  Outline { ..outline, entries: outline.entries + [outline.child(parent, position)] }
}

// All the entries after this one are its descendants.
spec fn ends_inside(outline: Outline, entry: Int) -> Bool {
  entry == top or every later in entry + 1..outline.entries.size { outline.holds(entry, later) }
}

// Visiting an element swaps it for its children.
proof fn visiting(outline: Outline, below: [Pending], current: Pending, stack: [Pending]) {
  require is_walking(below + [current], outline), current.elements.size > 0
  require stack.size > below.size, identical(stack[..below.size], below)
  require identical(stack[below.size], current.without(1))
  require has_children(stack, below.size + 1, outline.entries.size, current.elements[0].children)

  claim is_walking(stack, with_first(outline, current))

  before = below + [current]
  next = with_first(outline, current)
  prove outline.is_in_order() and follows(before, outline) and loses_nothing(before, outline)
  prove next.entries.size == outline.entries.size + 1
  prove every parent in top..outline.entries.size {
    identical(next.children(parent), outline.children(parent))
  }

  prove identical(next.children(outline.entries.size), current.elements[0].children)
  prove next.is_in_order()
  prove loses_nothing(stack, next)
}

proof fn finishing(outline: Outline, below: [Pending], current: Pending) {
  require is_walking(below + [current], outline), current.elements.is_empty()

  claim is_walking(below, outline) and ends_inside(outline, current.origin.parent)
}

proof fn next_entry(outline: Outline, below: [Pending], current: Pending) {
  require is_walking(below + [current], outline), current.elements.size > 0

  spec parent = current.origin.parent
  spec entries = with_first(outline, current).entries

  claim outline.is_in_order() and extends(with_first(outline, current), outline, parent)
  claim identical(entries[outline.entries.size].element, current.elements[0])
}

// The outline has one more entry than before, which is a child of `parent`.
spec fn extends(outline: Outline, before: Outline, parent: Int) -> Bool {
  count = before.entries.size
  identical(outline.screen, before.screen)
    and outline.entries.size == count + 1
    and identical(outline.entries[..count], before.entries)
    and outline.entries[count].ancestors == before.lineage(parent)
    and outline.entries[count].window == before.window_in(parent)
}

// Each sibling is in a piece of its own, with the topmost first.
spec fn are_split_by_z(pieces: [Pending], siblings: Pending) -> Bool {
  count = siblings.elements.size
  pieces.size == count
    and (every at, piece in pieces {
      0 <= piece.origin.first < count
        and identical(piece, siblings.only(piece.origin.first))
        and every below in 0..at {
          is_beneath(siblings.elements, piece.origin.first, pieces[below].origin.first)
        }
    })
    and (every position in 0..count { has_piece(pieces, position) })
    and pieces.sum(piece => work(piece.elements)) == work(siblings.elements)
}

spec fn has_piece(pieces: [Pending], position: Int) -> Bool {
  any piece in pieces { piece.origin.first == position }
}

// The sort is stable, so of two siblings with one z, the later is still nearer the bottom.
proof fn sorting(siblings: Pending, unsorted: [Pending], pieces: [Pending]) {
  spec count = siblings.elements.size

  require siblings.origin.first == 0, unsorted.size == count, pieces.size == count
  require every at, piece in unsorted { identical(piece, siblings.only(count - 1 - at)) }
  require unsorted.sum(piece => work(piece.elements)) == work(siblings.elements)
  require keeps_ties(pieces, unsorted, (a, b) => a.lowest_z() > b.lowest_z())
  require every at, piece in pieces {
    every below in 0..at { pieces[below].lowest_z() >= piece.lowest_z() }
  }

  claim are_split_by_z(pieces, siblings)

  // The sort loses no piece, and makes none up.
  prove every position in 0..count { has_piece(pieces, position) } by {
    prove any piece in pieces { identical(piece, unsorted[count - 1 - position]) }
  }
}

proof fn stacking(siblings: Pending, below: [Pending], pieces: [Pending]) {
  require siblings.origin.first == 0, siblings.elements.size > 0, are_split_by_z(pieces, siblings)

  claim is_pushed(below + pieces, below, siblings)
  claim has_children(below + pieces, below.size, siblings.origin.parent, siblings.elements)
}
