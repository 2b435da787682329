// Finds the pairs of nodes that are near enough to need judging.
//
// Scrolling moves everything in a layer together, so two nodes are compared in the innermost layer
// that has them both. The layers are searched from the inside out. Once one is finished, its nodes'
// footprints are changed in place to how they look from outside it, where they can travel.

part proofs/layers

import masks
import ./boxes { Bits, Block, Boxes, Edges, Row, clearance, lanes, lanes_between }
import ./footprint { Footprint, Travel }
import ./geometry { Length, Span, max_coordinate }
import ./layout { Layer, Layout, Node, display }
import ./rules { PixelLimits }
import ./screen { Role }
import ./verdicts { Judge, Side, Verdict, deal_with, fault_between }
import ./views { footprint_in, from_outside, meeting_layer }

// A length in a lane.
type Distance = i32 where 0 <= it <= 2 * max_coordinate
type Distances = [Distance; lanes]

// What a block's edges don't say about its nodes.
type Details {
  width: Distances = [0; lanes],
  height: Distances = [0; lanes],
  // Two nodes can only be at fault if their spacing is less than both of their margins.
  margin: Distances = [0; lanes],
  // A mask of the nodes that can be at fault with a node above them.
  subjects: u64 = 0,
}

pub type Footprints { cores: Boxes, details: List<Details>, max_margin: Distance }

spec fn is_travel(travel: Travel, max_start: Int, min_end: Int, size: Int) -> Bool {
  travel.max_start == max_start and travel.min_end() == min_end and travel.size == size
}

spec fn Footprints.has_room_for(self, count: Int) -> Bool {
  @cores.blocks.size == count.ceil_div(lanes) and @details.size == @cores.blocks.size
}

spec fn Footprints.holds(self, node: Int, box: Footprint) -> Bool {
  detail = @details.get(node / lanes) else return false
  core = @cores.box(node)
  node >= 0
    and is_travel(box.x, core.left, core.right, detail.width[node % lanes])
    and is_travel(box.y, core.top, core.bottom, detail.height[node % lanes])
}

// The lanes have the nodes as this layer sees them.
pub spec fn Footprints.are_in(self, layout: Layout, layer: Int) -> Bool {
  @has_room_for(layout.nodes.size)
    and every node in 0..layout.nodes.size { @holds(node, footprint_in(layout, node, layer)) }
}

spec fn Details.has_role(self, lane: masks.Lane16, role: Role, control_margin: Int) -> Bool {
  @margin[lane] == (if role.is_control { control_margin } else { 0 })
    and has_bit(@subjects, lane) == rules.needs_room(role)
}

pub spec fn Footprints.have_roles(self, layout: Layout, control_margin: Int) -> Bool {
  @has_room_for(layout.nodes.size)
    and @max_margin == control_margin
    and every index, node in layout.nodes {
      @details[index / lanes].has_role(index % lanes, node.element.role, control_margin)
    }
}

pub simd fn Footprints.new(
  layout: Layout,
  take shown: Boxes,
  control_margin: Length,
) -> Footprints {
  proved require layout.has_shown_boxes(shown)

  claim result.are_in(layout, layout.layers.size - 1) and result.have_roles(layout, control_margin)

  max_margin = i32(control_margin)
  var details = List.filled(shown.blocks.size, Details {})
  for at in 0..details.size {
    invariant details.size == shown.blocks.size
    invariant every index, node in layout.nodes {
      (detail, lane) = (details[index / lanes], index % lanes)
      if index < at * lanes {
        detail.width[lane] == node.shown.x.size()
          and detail.height[lane] == node.shown.y.size()
          and detail.has_role(lane, node.element.role, max_margin)
      }
    }

    details[at] = Details(shown.blocks[at], layout.nodes[at * lanes..], max_margin)
  }

  Footprints { cores: shown, details, max_margin }
}

// The details of a block, which has the first of the nodes.
inline fn Details.new(block: Block, nodes: [Node], max_margin: Distance) -> Details {
  claim every lane in 0..min(nodes.size, lanes) {
    result.width[lane] == max(block.right[lane] - block.left[lane], 0)
      and result.height[lane] == max(block.bottom[lane] - block.top[lane], 0)
      and result.has_role(lane, nodes[lane].element.role, max_margin)
  }

  // An unused lane's edges are the wrong way round, and it's given no size.
  var width: Distances = [0; lanes], height: Distances = [0; lanes]
  for lane in 0..lanes { width[lane] = max(block.right[lane] - block.left[lane], 0) }
  for lane in 0..lanes { height[lane] = max(block.bottom[lane] - block.top[lane], 0) }

  var detail = Details { width, height }
  for lane in 0..min(nodes.size, lanes) {
    invariant detail.width == width and detail.height == height
    invariant every done in 0..lane { detail.has_role(done, nodes[done].element.role, max_margin) }
    invariant every later in lane..lanes { not has_bit(detail.subjects, later) }

    role = nodes[lane].element.role
    detail.margin[lane] = if role.is_control { max_margin } else { 0 }
    detail.subjects |= if rules.needs_room(role) { u64(1) <<% lane } else { 0 }
  }

  detail
}

// A node's footprint in the layer that's being searched.
pub fn Footprints.of(self, node: Size) -> Footprint {
  proved require node < @cores.blocks.size * lanes, any box: Footprint { @holds(node, box) }

  claim every box: Footprint {
    if @holds(node, box) { result == box }
  }

  (at, lane) = (node / lanes, node % lanes)
  core = @cores.blocks[at].edges(lane)
  Footprint {
    x: travel(core.left, core.right, @details[at].width[lane]),
    y: travel(core.top, core.bottom, @details[at].height[lane]),
  }
}

inline fn travel(max_start: boxes.Edge, min_end: boxes.Edge, size: Distance) -> Travel {
  Travel { min_start: Int(min_end) - Int(size), max_start, size }
}

// Two nodes that may be at fault.
pub data Suspects { lower: Size, upper: Size }

// The nodes from `start` up to `end`, which are to be compared with the rest of their layer from
// `first_rival` on.
type Run { start: Size, end: Size, first_rival: Size }

// Returns the pairs of nodes that are at fault. `shown` has the nodes' rectangles.
pub fn search(layout: Layout, take shown: Boxes, limits: PixelLimits) -> List<Verdict> {
  proved require layout.is_valid(), layout.has_shown_boxes(shown)

  claim verdicts.are_right(result, layout, limits)
  claim every upper in 0..layout.nodes.size {
    every lower in 0..upper { deal_with(result, layout, limits, lower, upper) }
  }

  var footprints = Footprints(layout, shown, limits.control_margin()), judge = Judge(layout)
  var finished = List<Size>(), runs = List<Run>(), suspects = List<Suspects>()
  for index, layer in reverse layout.layers {
    invariant index == 0 or footprints.are_in(layout, index - 1)
    invariant footprints.have_roles(layout, limits.control_margin())
    invariant index == 0 or are_finished(finished, layout.layers, index, index)
    invariant has_searched(judge, layout, limits, index - 1, 0)

    split(layout, index, edit finished, edit runs)
    for at, run in runs {
      invariant has_searched(
        judge,
        layout,
        limits,
        index,
        if at < runs.size { runs[at].start } else { layer.end },
      )

      footprints.search_run(layout, limits, index, run, edit suspects, edit judge)
    }

    prove has_searched(judge, layout, limits, index - 1, 0)
    if index != display {
      prove every node in layer.start..layer.end {
        footprint_in(layout, node, index).stays_in(layer.window())
      } by {
        views.stays_in_its_window(layout, node, index, index)
      }

      footprints.see_from_outside(layer)
    }

    finished.push(index)
  }

  judge.into_verdicts()
}

// Replaces `runs` with a layer's. `finished` has the layers whose outer layers aren't, with the
// first to be drawn on top, and loses those that are in this one.
inline fn split(layout: Layout, index: Size, edit finished: List<Size>, edit runs: List<Run>) {
  proved require layout.is_valid(), index < layout.layers.size
  proved require are_finished(finished, layout.layers, index + 1, index + 1)

  claim are_finished(finished, layout.layers, index + 1, index)
  claim runs.size > 0 and lead_up_to(runs, layout, index, layout.layers[index].end)

  (layers, layer) = (layout.layers, layout.layers[index])
  runs.clear()
  var start = layer.start
  spec var next = index + 1
  while finished.last() is some(last) and layers[last].outer == index {
    invariant index < next and are_finished(finished, layers, next, index + 1)
    invariant lead_up_to(runs, layout, index, start) and layer.start <= start <= layer.end
    invariant every other in index + 1..layers.size {
      if other < next { layers[other].outer >= index }
        and if layers[other].outer == index {
          if other < next { layers[other].end <= start } else { start <= layers[other].start }
        }
    }

    decreases finished.size

    inner = layers[last]
    prove every other in next..last { layers[other].outer > index }
    proof {
      own_run(layout, index, start, inner.start)
      inner_run(layout, last)
    }

    finished.pop()
    runs.push(Run { start, end: inner.start, first_rival: start })
    runs.push(Run { start: inner.start, end: inner.end, first_rival: inner.end })
    start = inner.end
    spec next = last + 1
  }

  prove every other in finished { layers[other].outer < index }
  proof own_run(layout, index, start, layer.end)
  runs.push(Run { start, end: layer.end, first_rival: start })
}

// Has the judge hear a run's suspects, a block at a time. `suspects` is scratch space.
inline fn Footprints.search_run(
  self,
  layout: Layout,
  limits: PixelLimits,
  layer: Size,
  run: Run,
  edit suspects: List<Suspects>,
  edit judge: Judge,
) {
  proved require layout.is_valid(), layer < layout.layers.size, run.is_in(layout, layer)
  proved require @are_in(layout, layer), @have_roles(layout, limits.control_margin())
  proved require has_searched(judge, layout, limits, layer, run.start)

  claim has_searched(judge, layout, limits, layer, run.end)

  layer_end = layout.layers[layer].end
  if run.first_rival == layer_end { return }
  for at in run.start / lanes..run.end.ceil_div(lanes) {
    invariant has_searched(judge, layout, limits, layer, min(max(at * lanes, run.start), run.end))

    spec (start, end) = (max(at * lanes, run.start), min((at + 1) * lanes, run.end))
    @find_suspects(at, run, layer_end, edit suspects)
    prove every lower in start..end {
      every upper in lower + 1..layout.nodes.size {
        if meeting_layer(layout, lower, upper) == layer {
          fault_between(layout, limits, lower, upper) is none or has_pair(suspects, lower, upper)
        }
      }
    } by {
      if meeting_layer(layout, lower, upper) == layer {
        faults_are_near(self, layout, limits, lower, upper)
      }
    }

    @bring(layout, limits, layer, suspects, edit judge, proof_only(start), proof_only(end))
  }
}

// The suspects have all the faults of this layer whose lower nodes are from `start` up to `end`.
inline fn Footprints.bring(
  self,
  layout: Layout,
  limits: PixelLimits,
  layer: Size,
  suspects: [Suspects],
  edit judge: Judge,
  start: ProofOnly<Size>,
  end: ProofOnly<Size>,
) {
  proved require layout.is_valid(), @are_in(layout, layer), start <= end
  proved require has_searched(judge, layout, limits, layer, start), are_in_order(suspects)
  proved require every pair in suspects {
    start <= pair.lower < end
      and pair.lower < pair.upper < layout.nodes.size
      and meeting_layer(layout, pair.lower, pair.upper) == layer
  }

  proved require every lower in start..end {
    every upper in lower + 1..layout.nodes.size {
      if meeting_layer(layout, lower, upper) == layer {
        fault_between(layout, limits, lower, upper) is none or has_pair(suspects, lower, upper)
      }
    }
  }

  claim has_searched(judge, layout, limits, layer, end)

  for at, pair in suspects {
    invariant judge.is_right(layout, limits) and (old judge.verdicts).is_prefix_of(judge.verdicts)
    invariant every new in old judge.verdicts.size..judge.verdicts.size {
      has_pair(suspects[..at], judge.verdicts[new].lower, judge.verdicts[new].upper)
    }

    invariant every done in 0..at {
      deal_with(judge.verdicts, layout, limits, suspects[done].lower, suspects[done].upper)
    }

    lower = Side { node: pair.lower, box: @of(pair.lower) }
    upper = Side { node: pair.upper, box: @of(pair.upper) }
    judge.hear(layout, limits, layer, lower, upper)
  }
}

// Whether the lanes leave it open that two nodes are at fault.
spec fn Footprints.are_near(self, lower: Int, upper: Int) -> Bool {
  low = @details.get(lower / lanes) else return false
  high = @details.get(upper / lanes) else return false
  0 <= lower < upper
    and has_bit(low.subjects, lower % lanes)
    and clearance(@cores.box(lower), @cores.box(upper))
      < min(low.margin[lower % lanes], high.margin[upper % lanes])
    and high.margin[upper % lanes] <= @max_margin
}

spec fn has_pair(suspects: [Suspects], lower: Int, upper: Int) -> Bool {
  any pair in suspects { pair.lower == lower and pair.upper == upper }
}

spec fn Suspects.is_before(self, lower: Int, upper: Int) -> Bool {
  @upper < upper or (@upper == upper and @lower < lower)
}

spec fn are_in_order(suspects: [Suspects]) -> Bool {
  every at, pair in suspects {
    every earlier in 0..at { suspects[earlier].is_before(pair.lower, pair.upper) }
  }
}

// The suspects are pairs of a node in both the block and the run with one of its rivals. They're in
// order, and have every such pair that's near and comes before the given one.
spec fn Footprints.has_listed(
  self,
  suspects: [Suspects],
  at: Int,
  run: Run,
  layer_end: Int,
  next_lower: Int,
  next_upper: Int,
) -> Bool {
  (start, end) = (max(at * lanes, run.start), min((at + 1) * lanes, run.end))
  are_in_order(suspects)
    and (every pair in suspects {
      start <= pair.lower < end
        and max(pair.lower + 1, run.first_rival) <= pair.upper < layer_end
        and pair.is_before(next_lower, next_upper)
    })
    and every lower in start..end {
      every upper in run.first_rival..layer_end {
        if (upper < next_upper or (upper == next_upper and lower < next_lower))
            and @are_near(lower, upper) {
          has_pair(suspects, lower, upper)
        }
      }
    }
}

// Replaces `suspects` with the pairs whose lower nodes are in both a block and a run. Each rival
// that's near the block is measured against all of it at once.
simd fn Footprints.find_suspects(
  self,
  at: Size,
  run: Run,
  layer_end: Size,
  edit suspects: List<Suspects>,
) {
  require at < @details.size,
    @details.size == @cores.blocks.size,
    layer_end <= @details.size * lanes

  claim @has_listed(suspects, at, run, layer_end, 0, layer_end)

  suspects.clear()
  first = at * lanes
  (block, margins) = (@cores.blocks[at], @details[at].margin)
  subjects = @details[at].subjects & lanes_between(run.start - first, run.end - first)
  if subjects == 0 { return }

  hull = block.only(subjects).hull()
  prove every lower in max(first, run.start)..min(first + lanes, run.end) {
    every upper in 0..layer_end {
      if @are_near(lower, upper) {
        has_bit(subjects, lower - first)
          and clearance(@cores.box(upper), hull) < @details[upper / lanes].margin[upper % lanes]
      }
    }
  }

  start = max(run.first_rival, first + 1)
  var blocks = @cores.near_blocks(hull, @max_margin, start / lanes, layer_end.ceil_div(lanes))
  while blocks.next() is some(other_at) {
    spec done = blocks.done

    invariant blocks.is_for(@cores, hull, @max_margin, layer_end.ceil_div(lanes))
    invariant @has_listed(suspects, at, run, layer_end, 0, done * lanes)
    decreases (max(blocks.end - blocks.next_group, 0), blocks.near)

    other_first = other_at * lanes
    (other, other_margins) = (@cores.blocks[other_at], @details[other_at].margin)
    from_hull = other.clearances(hull)
    near_hull = u64(masks.bitmask_x16(lane => from_hull[lane] < other_margins[lane]))
    rivals = near_hull & lanes_between(start - other_first, layer_end - other_first)
    for rival in Bits(rivals) {
      invariant _rest.mask == rivals and _rest.done <= lanes
      invariant @has_listed(suspects, at, run, layer_end, 0, other_first + _rest.done)

      upper = other_first + rival
      gaps = block.clearances(other.edges(rival))
      near = u64(masks.bitmask_x16(lane => gaps[lane] < min(margins[lane], other_margins[rival])))
      lowers = near & subjects & lanes_between(0, upper - first)
      prove every lower in max(first, run.start)..min(first + lanes, run.end) {
        not @are_near(lower, upper) or has_bit(lowers, lower - first)
      }

      for lane in Bits(lowers) {
        invariant _rest.mask == lowers
        invariant @has_listed(suspects, at, run, layer_end, first + _rest.done, upper)

        suspects.push(Suspects { lower: first + lane, upper })
      }
    }
  }
}

// The layer's nodes before `done` have been taken out through it, and nothing else has changed.
spec fn Footprints.is_moved(self, before: Footprints, layer: Layer, done: Int) -> Bool {
  @cores.blocks.size == before.cores.blocks.size
    and @details.size == before.details.size
    and @max_margin == before.max_margin
    and (every at, detail in @details {
      detail.margin == before.details[at].margin and detail.subjects == before.details[at].subjects
    })
    and every node in 0..@details.size * lanes {
      every box: Footprint {
        if before.holds(node, box) {
          if layer.start <= node < done {
            not box.stays_in(layer.window()) or @holds(node, from_outside(box, layer))
          } else {
            @holds(node, box)
          }
        }
      }
    }
}

simd fn Footprints.see_from_outside(edit self, layer: Layer) {
  proved require layer.start <= layer.end <= @cores.blocks.size * lanes,
    @details.size == @cores.blocks.size

  claim @is_moved(old self, layer, layer.end)

  (viewport, scroll) = (layer.viewport, layer.scroll)
  for at in layer.start / lanes..layer.end.ceil_div(lanes) {
    invariant @is_moved(old self, layer, min(at * lanes, layer.end))

    inside = lanes_between(layer.start - at * lanes, layer.end - at * lanes)
    var block = copy @cores.blocks[at]
    edit detail = @details[at]
    scroll_axis(
      edit block.left,
      edit block.right,
      edit detail.width,
      inside,
      viewport.x,
      scroll.left,
      scroll.right,
    )
    scroll_axis(
      edit block.top,
      edit block.bottom,
      edit detail.height,
      inside,
      viewport.y,
      scroll.up,
      scroll.down,
    )
    @cores.replace(at, block)
  }
}

// `Travel.scrolled`, for the lanes in a mask. An edge moves by no more than the room that it has,
// which is the difference of two coordinates, so nothing overflows.
inline fn scroll_axis(
  edit max_start: Row,
  edit min_end: Row,
  edit size: Distances,
  mask: u64,
  viewport: Span,
  back: Length,
  forward: Length,
) {
  claim every lane in 0..lanes {
    every before: Travel {
      if is_travel(before, (old max_start)[lane], (old min_end)[lane], (old size)[lane]) {
        if has_bit(mask, lane) {
          not before.stays_in(viewport.widened(back, forward))
            or is_travel(
              before.scrolled(viewport, back, forward),
              max_start[lane],
              min_end[lane],
              size[lane],
            )
        } else {
          is_travel(before, max_start[lane], min_end[lane], size[lane])
        }
      }
    }
  }

  (start, end) = (i32(viewport.start), i32(viewport.end))
  for lane in 0..lanes {
    is_inside = boxes.has_lane(mask, lane)
    new_size = min(size[lane], end - start)
    later = min(i32(back), end - new_size - max_start[lane])
    earlier = min(i32(forward), min_end[lane] - (start + new_size))
    size[lane] = if is_inside { new_size } else { size[lane] }
    max_start[lane] = if is_inside { max_start[lane] + later } else { max_start[lane] }
    min_end[lane] = if is_inside { min_end[lane] - earlier } else { min_end[lane] }
  }
}
