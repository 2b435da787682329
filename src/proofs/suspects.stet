// What the lanes stand for, and which pairs they may rule out.

part of layers

spec fn is_travel(travel: Travel, max_start: Int, min_end: Int, size: Int) -> Bool {
  travel.max_start == max_start and travel.min_end() == min_end and travel.size == size
}

spec fn Footprints.has_room_for(self, count: Int) -> Bool {
  @cores.blocks.size == count.ceil_div(lanes) and @details.size == @cores.blocks.size
}

spec fn Footprints.holds(self, node: Int, box: Footprint) -> Bool {
  detail = @details.get(node / lanes) else return false
  core = @cores.box(node)
  node >= 0
    and is_travel(box.x, core.left, core.right, detail.width[node % lanes])
    and is_travel(box.y, core.top, core.bottom, detail.height[node % lanes])
}

// The lanes have the nodes as this layer sees them.
spec fn Footprints.are_in(self, layout: Layout, area: Area, layer: Int) -> Bool {
  @has_room_for(layout.nodes.size)
    and every node in 0..layout.nodes.size { @holds(node, footprint_in(layout, area, node, layer)) }
}

spec fn Details.has_role(self, lane: masks.Lane16, role: Role, control_margin: Int) -> Bool {
  @margin[lane] == (if role.is_control { control_margin } else { 0 })
    and has_bit(@subjects, lane) == rules.needs_room(role)
}

spec fn Footprints.have_roles(self, layout: Layout, control_margin: Int) -> Bool {
  @has_room_for(layout.nodes.size)
    and @max_margin == control_margin
    and every index, node in layout.nodes {
      @details[index / lanes].has_role(index % lanes, node.element.role, control_margin)
    }
}

// Whether the lanes leave it open that two nodes are at fault.
spec fn Footprints.are_near(self, lower: Int, upper: Int) -> Bool {
  low = @details.get(lower / lanes) else return false
  high = @details.get(upper / lanes) else return false
  0 <= lower < upper
    and has_bit(low.subjects, lower % lanes)
    and clearance(@cores.box(lower), @cores.box(upper))
      < min(low.margin[lower % lanes], high.margin[upper % lanes])
    and high.margin[upper % lanes] <= @max_margin
}

spec fn has_pair(suspects: [Suspects], lower: Int, upper: Int) -> Bool {
  any pair in suspects { pair.lower == lower and pair.upper == upper }
}

spec fn Suspects.is_before(self, lower: Int, upper: Int) -> Bool {
  @upper < upper or (@upper == upper and @lower < lower)
}

spec fn are_in_order(suspects: [Suspects]) -> Bool {
  every at, pair in suspects {
    every earlier in 0..at { suspects[earlier].is_before(pair.lower, pair.upper) }
  }
}

// The suspects are pairs of a node in both the block and the run with one of its rivals. They're in
// order, and have every such pair that's near and comes before the given one.
spec fn Footprints.has_listed(
  self,
  suspects: [Suspects],
  at: Int,
  run: Run,
  layer_end: Int,
  next_lower: Int,
  next_upper: Int,
) -> Bool {
  (start, end) = (max(at * lanes, run.start), min((at + 1) * lanes, run.end))
  are_in_order(suspects)
    and (every pair in suspects {
      start <= pair.lower < end
        and max(pair.lower + 1, run.first_rival) <= pair.upper < layer_end
        and pair.is_before(next_lower, next_upper)
    })
    and every lower in start..end {
      every upper in run.first_rival..layer_end {
        if (upper < next_upper or (upper == next_upper and lower < next_lower))
            and @are_near(lower, upper) {
          has_pair(suspects, lower, upper)
        }
      }
    }
}

// The layer's nodes before `done` have been taken out through it, and nothing else has changed.
spec fn Footprints.is_moved(self, before: Footprints, layer: Layer, done: Int) -> Bool {
  @cores.blocks.size == before.cores.blocks.size
    and @details.size == before.details.size
    and @max_margin == before.max_margin
    and (every at, detail in @details {
      detail.margin == before.details[at].margin and detail.subjects == before.details[at].subjects
    })
    and every node in 0..@details.size * lanes {
      every box: Footprint {
        if before.holds(node, box) {
          if layer.start <= node < done {
            not box.stays_in(layer.window()) or @holds(node, from_outside(box, layer))
          } else {
            @holds(node, box)
          }
        }
      }
    }
}
